#!/bin/sh
# Reconciles 200,000 positions by name: with names of their own, with a tenth under nicknames, and
# with names that 10,000 people share.
set -eu

# Each branch of twenty has ten people of its own, and ten in a team called Administration. With
# $1 = shared, everyone but its head has the name of those in the same seat in the other branches.
generate() {
  awk -v kind="$1" '
    function name(n) {
      if (n == "") return ""
      return kind == "shared" && n % 20 > 0 ? "Marie Roy" n % 20 : "Person " n
    }
    BEGIN {
      print "position,reports_to,team,employee,name" > "positions.csv"
      print "employee,name,team,manager" > "by_number.csv"
      print "name,team,manager" > "directory.csv"
      for (n = 0; n < 200000; n++) {
        branch = int(n / 20)
        seat = n % 20
        boss = n == 0 ? "" : seat == 0 ? 0 : seat <= 10 ? n - seat : n - seat + 10
        label = seat < 10 || (kind == "shared" && seat > 10) ? "Team " branch : "Administration"
        print n "," boss "," label "," n "," name(n) > "positions.csv"

        if (branch % 5 == 1 && seat == 0) boss = n + 20
        if (branch % 5 == 2 && seat == 2) boss = n - 1
        print n "," name(n) "," label "," boss > "by_number.csv"

        listed = kind == "nicknames" && seat % 10 == 9 ? "Person Nick" n : name(n)
        print listed "," label "," name(boss) > "directory.csv"
      }
    }'
}

run() { "$PROGRAM" positions.csv --on 2027-01-08 "$@"; }

check_second_run() {
  run directory.csv --by-name --corrected > corrected.csv || [ $? = 1 ]
  run corrected.csv --by-name > report
}

for kind in own shared; do
  generate $kind
  run by_number.csv > expected || [ $? = 1 ]
  run directory.csv --by-name > report || [ $? = 1 ]
  [ "$(grep -c '^  [0-9]*\. ' report)" = 4000 ]
  cmp expected report
  check_second_run
done

# In Administration, too many of those to be added are called Person.
generate nicknames
run directory.csv --by-name > report || [ $? = 1 ]
[ "$(grep -c 'They hold no position' report)" = 20000 ]
[ "$(grep -c 'add an alias instead' report)" = 10000 ]
check_second_run
