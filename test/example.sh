#!/bin/sh
# Runs the example in README.md.
set -eu

example=$(dirname "$0")/../example
code=0
"$PROGRAM" "$example/positions.csv" "$example/directory.csv" --glossary "$example/glossary.csv" \
  --assignments "$example/assignments.csv" --on 2027-01-08 > report.txt || code=$?
[ $code = 1 ]
diff "$example/report.txt" report.txt
