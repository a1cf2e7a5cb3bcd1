#!/bin/sh
# Reconciles 200,000 positions, as a bushy tree and as one long chain, with a mistake in most teams.
set -eu

# Each team of ten has a manager, who reports to the manager of team (n - 1) / $1.
generate() {
  awk -v fanout="$1" 'BEGIN {
    print "position,reports_to,team,employee,name" > "positions.csv"
    print "employee,name,team,manager" > "directory.csv"
    print "employee,kind,position,start,end" > "assignments.csv"
    for (n = 0; n < 200000; n++) {
      team = int(n / 10)
      is_manager = n % 10 == 0
      boss = n == 0 ? "" : is_manager ? int((team - 1) / fanout) * 10 : team * 10
      print n "," boss ",Team " team "," n ",Person " n > "positions.csv"

      label = team % 5 == 1 ? "Old " team : n % 2 ? "Team " team : "Équipe " team
      if (team % 5 == 2 && is_manager) boss = n + 10
      if (team % 5 == 3 && n % 10 == 1) print n ",acting," team * 10 ",2026-01-01,2026-12-31" > "assignments.csv"
      if (team % 5 == 3 && n % 10 == 2) boss = n - 1
      print n ",Person " n "," label "," boss > "directory.csv"
    }
  }'
}

run() {
  directory=$1
  shift
  "$PROGRAM" positions.csv "$directory" --glossary glossary.csv --assignments assignments.csv \
    --on 2027-01-08 "$@"
}

printf 'english,french\nTeam,Équipe\n' > glossary.csv
for fanout in 6 1; do
  generate $fanout
  run directory.csv > report || [ $? = 1 ]
  grep -qx 'Headcount: 200,000' report
  [ "$(grep -c '^  [0-9]*\. ' report)" = 12000 ]
  [ "$(grep -c 'Outdated: ' report)" = 4000 ]
  [ "$(grep -c 'Moved: 10 people' report)" = 4000 ]
  [ "$(grep -c 'ended on 2026-12-31' report)" = 4000 ]

  run directory.csv --corrected > corrected.csv || [ $? = 1 ]
  run corrected.csv > report
done
