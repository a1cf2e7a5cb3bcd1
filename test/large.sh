#!/bin/sh
# Reconciles 200,000 positions, as a bushy tree and as one long chain, with a mistake in most teams.
# Then does so with 10,000 teams of one name, and with one team of 20,000 sections.
set -eu

# Each team of ten has a manager, who reports to the manager of team (n - 1) / $1.
generate() {
  awk -v fanout="$1" 'BEGIN {
    print "position,reports_to,team,employee,name" > "positions.csv"
    print "employee,name,team,manager" > "directory.csv"
    print "employee,kind,position,start,end" > "assignments.csv"
    for (n = 0; n < 200000; n++) {
      team = int(n / 10)
      is_manager = n % 10 == 0
      boss = n == 0 ? "" : is_manager ? int((team - 1) / fanout) * 10 : team * 10
      print n "," boss ",Team " team "," n ",Person " n > "positions.csv"

      label = team % 5 == 1 ? "Old " team : n % 2 ? "Team " team : "Équipe " team
      if (team % 5 == 2 && is_manager) boss = n + 10
      if (team % 5 == 3 && n % 10 == 1) print n ",acting," team * 10 ",2026-01-01,2026-12-31" > "assignments.csv"
      if (team % 5 == 3 && n % 10 == 2) boss = n - 1
      print n ",Person " n "," label "," boss > "directory.csv"
    }
  }'
}

# Each branch of twenty has ten people of its own, and ten in a team called Administration.
generate_namesakes() {
  awk 'BEGIN {
    print "position,reports_to,team,employee,name" > "positions.csv"
    print "employee,name,team,manager" > "directory.csv"
    print "employee,kind,position,start,end" > "assignments.csv"
    for (n = 0; n < 200000; n++) {
      branch = int(n / 20)
      seat = n % 20
      boss = n == 0 ? "" : seat == 0 ? 0 : seat <= 10 ? n - seat : n - seat + 10
      label = seat < 10 ? "Team " branch : "Administration"
      print n "," boss "," label "," n ",Person " n > "positions.csv"

      if (branch % 5 == 1 && seat >= 10) label = "Office Support"
      if (branch % 5 == 2 && seat == 10) boss = n + 20
      if (branch % 5 == 3 && seat == 11) {
        boss = n - 61
        print n ",loan," boss ",2027-01-01,2027-12-31" > "assignments.csv"
      }
      if (branch % 5 == 4 && seat >= 10) label = "Old " branch
      print n ",Person " n "," label "," boss > "directory.csv"
    }
  }'
}

# Each section has ten people, under position 0. The directory has dropped every leading zero.
generate_sections() {
  awk 'BEGIN {
    print "position,reports_to,team,employee,name\n0,,Office,0000000,Head" > "positions.csv"
    print "employee,name,team,manager\n0,Head,Office," > "directory.csv"
    print "employee,kind,position,start,end" > "assignments.csv"
    for (n = 10; n < 200010; n++) {
      section = int(n / 10)
      seat = n % 10
      boss = seat == 0 ? 0 : n - seat
      printf "%d,%d,Administration,%07d,Person %d\n", n, boss, n, n > "positions.csv"

      if (section % 5 == 1 && seat == 0) boss = n + 10
      if (section % 5 == 3 && seat > 0) boss = 1000000 + section
      if (section % 5 == 4 && seat == 1) print "0" n ",loan," n - 31 ",2027-01-01,2027-12-31" > "assignments.csv"
      print n ",Person " n ",Administration," boss > "directory.csv"
    }
  }'
}

run() {
  directory=$1
  shift
  "$PROGRAM" positions.csv "$directory" --glossary glossary.csv --assignments assignments.csv \
    --on 2027-01-08 "$@"
}

printf 'english,french\nTeam,Équipe\n' > glossary.csv
for fanout in 6 1; do
  generate $fanout
  run directory.csv > report || [ $? = 1 ]
  grep -qx 'Headcount: 200,000' report
  [ "$(grep -c '^  [0-9]*\. ' report)" = 12000 ]
  [ "$(grep -c 'Outdated: ' report)" = 4000 ]
  [ "$(grep -c 'Moved: 10 people' report)" = 4000 ]
  [ "$(grep -c 'ended on 2026-12-31' report)" = 4000 ]

  run directory.csv --corrected > corrected.csv || [ $? = 1 ]
  run corrected.csv > report
done

generate_namesakes
run directory.csv > report || [ $? = 1 ]
[ "$(grep -c '^  [0-9]*\. ' report)" = 4001 ]
[ "$(grep -c 'Outdated: "Office Support" .* List 20,000 people' report)" = 1 ]
[ "$(grep -c 'Outdated: "Old .* List 10 people' report)" = 2000 ]
[ "$(grep -c 'Moved: 10 people in "Administration"' report)" = 2000 ]
[ "$(grep -c 'is on loan under' report)" = 2000 ]

run directory.csv --corrected > corrected.csv || [ $? = 1 ]
run corrected.csv > report

generate_sections
run directory.csv > report || [ $? = 1 ]
grep -qx 'Headcount: 200,001' report
[ "$(grep -c '^  [0-9]*\. ' report)" = 8000 ]
[ "$(grep -c 'Moved: 10 people in "Administration", .* to Head (0000000)' report)" = 4000 ]
[ "$(grep -c 'New manager: 10 people in "Administration", .* 9 of them' report)" = 4000 ]

run directory.csv --corrected > corrected.csv || [ $? = 1 ]
run corrected.csv > report
