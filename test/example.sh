#!/bin/sh
# Runs the examples in README.md.
set -eu

example=$(dirname "$0")/../example
code=0
"$PROGRAM" "$example/positions.csv" "$example/directory.csv" --glossary "$example/glossary.csv" \
  --assignments "$example/assignments.csv" --on 2027-01-08 > report.txt || code=$?
[ $code = 1 ]
diff "$example/report.txt" report.txt

code=0
"$PROGRAM" "$example/positions.csv" "$example/published.csv" --by-name \
  --aliases "$example/aliases.csv" --glossary "$example/glossary.csv" \
  --assignments "$example/assignments.csv" --on 2027-01-08 > report.txt || code=$?
[ $code = 1 ]
diff "$example/report_by_name.txt" report.txt

code=0
"$PROGRAM" "$example/positions.csv" "$example/marked.csv" --keep note \
  --glossary "$example/glossary.csv" --assignments "$example/assignments.csv" --on 2027-01-08 \
  > report.txt || code=$?
[ $code = 1 ]
diff "$example/report_kept.txt" report.txt
