#!/bin/sh
# Reconciles 200,000 positions with kept rows, as a bushy tree and as one long chain, by number and
# by name.
set -eu

# Each team of ten has a manager, who reports to the manager of team (n - 1) / $1. In one team of
# five each: a student is kept, a move is kept, a change is held back, and one waits for a leaver.
generate() {
  awk -v fanout="$1" '
    function list(n, label, boss, note) {
      print n ",Person " n "," label "," boss "," note > "directory.csv"
      print "Person " n "," label "," (boss == "" ? "" : "Person " boss) "," note > "named.csv"
    }
    BEGIN {
      print "position,reports_to,team,employee,name" > "positions.csv"
      print "employee,name,team,manager,note" > "directory.csv"
      print "name,team,manager,note" > "named.csv"
      for (n = 0; n < 200000; n++) {
        team = int(n / 10)
        kind = team % 5
        seat = n % 10
        boss = n == 0 ? "" : seat == 0 ? int((team - 1) / fanout) * 10 : seat == 2 ? n - 1 : n - seat
        print n "," boss ",Team " team "," n ",Person " n > "positions.csv"

        note = ""
        if (kind == 1 && seat == 0) list(1000000 + n, "Team " team, n, "student")
        if (kind == 2 && seat == 0) { boss = 1; note = "late" }
        if (kind == 3 && seat == 1) { boss = n + 1; note = "late" }
        if (kind == 4 && seat == 1) { boss = 1000000 + n; note = "late"; list(boss, "Team " team, n + 1, "") }
        if (kind >= 3 && seat == 2) boss = n - 2
        list(n, "Team " team, boss, note)
      }
    }'
}

run() { "$PROGRAM" positions.csv --on 2027-01-08 --keep note "$@"; }

check() {
  directory=$1
  shift
  run "$directory" "$@" > report || [ $? = 1 ]
  grep -qx 'Headcount: 200,000' report
  [ "$(grep -c '^  [0-9]*\. ' report)" = 8000 ]
  [ "$(grep -c 'a kept row would make that a loop' report)" = 4000 ]
  grep -q 'Kept as listed, though the personnel system differs (16,000 people)' report

  run "$directory" "$@" --corrected > corrected.csv || [ $? = 1 ]
  grep '[^,]$' "$directory" > marked
  grep '[^,]$' corrected.csv | cmp - marked
  run corrected.csv "$@" > report
}

generate 6
check directory.csv
check named.csv --by-name
generate 1
check directory.csv
