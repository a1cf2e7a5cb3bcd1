# orgdiff

Reconciles a department's official position tree with its bilingual staff directory. It reports the teams that moved, merged, split or are outdated, and then the individual corrections that remain. Vacancies, acting appointments and loans are allowed for. It changes no file.

Build it with `stet build`, and run the example:

    tmp/main example/positions.csv example/directory.csv --glossary example/glossary.csv \
      --assignments example/assignments.csv --on 2027-01-08

It prints:

    The directory against the personnel system on 2027-01-08
    Headcount: 15

    Teams
      1. Outdated: "Pay Office" has the members of "Payroll". List 3 people under that name.
      2. Merged: "Web Team" and "Help Desk" are one team. List 4 people under "Digital Services".
      3. Moved: 3 people in "Vérification interne", from Omar Haddad (102) to Hélène Gagnon (101). Change the manager of 3 of them.

    Individual corrections
      4. Nina Okafor (112): change manager from Hélène Gagnon (101) to Sara Wolfe (109). The directory skips a level that isn't vacant.
      5. Zoé Martin (115): remove the duplicate on line 17.
      6. Gil Fortin (099): remove line 18. They hold no position.

    Explained, with nothing to correct
      Raj Patel (114) is acting in POL-1 from 2026-11-02 to 2027-02-26 (2 people).
      Paul Dubois (116) is on loan to another department from 2026-09-01 to 2027-08-31 (1 person).

    Make the changes in the order of their numbers, so that none creates a reporting loop.

`--on` defaults to today. `--corrected` prints the corrected directory in place of the report, with its other columns untouched. Redirect that to a new file, and not to the directory itself. The exit code is 0 if there's nothing to correct, 1 if there is, and 2 for a bad file or option.

## The files
Each is CSV in UTF-8, with a header row. Semicolons or tabs will do too, and other columns are ignored.

| File | Columns | |
|-|-|-|
| Positions | `position`, `reports_to`, `team`, `employee`, `name` | `reports_to` is a position, or blank at the top. `employee` is blank for a vacancy. |
| Directory | `employee`, `name`, `team`, `manager` | `manager` is an employee number, or blank at the top. |
| Glossary (optional) | `english`, `french` | Words, phrases or whole names. Give each form of a word, such as a plural, its own row. |
| Assignments (optional) | `employee`, `kind`, `position`, `start`, `end` | `kind` is `acting` or `loan`. `position` is the one acted in, or the one that a borrowed person reports to. It's blank for a loan to another department. Someone who comes from another department also needs a `name`. |

Separate teams may share a name, as when each branch has its own "Administration". They're told apart by where their positions are in the tree, and each is judged on its own people. If someone is acting or on loan from one such team in another, and their listing could be for either, they count in their usual one.

If a correct translation is reported as outdated or merged, add it to the glossary. NOTES.md has the finer rules.

## What's proved, and what's tested
Proved:
- The chart of who reports to whom after the corrections has a place for everyone, and no loop (src/chart.stet). It needs the people in top-down order, which is checked on every run. That the numbered steps lead to that chart, with no loop on the way, is only tested.
- The list of people that the headcount is taken from has no employee number twice (src/staffing.stet). Who is on it and who counts is only tested.
- Nobody on that list has an acting appointment or a loan outside its dates (src/staffing.stet). Which differences an assignment explains is only tested.

Tested on random departments (src/rules.tests), with and without teams that share a name, as well as by examples:
- A team that moved intact is reported once, with its own number of people.
- With no assignments, and only managers wrong, sharing names changes no finding. An old name for several teams of one name is one outdated finding.
- An assignment outside its dates changes no correction, and with none in force, the corrected directory matches the personnel system.
- The corrected directory lists nobody twice, and a second run finds nothing to correct.
- A directory that agrees gets no corrections, in either language, and whether it shows all the assignments or none.

Which positions form a team is tested on random trees (src/positions.tests). The glossary, the telling apart of merged, split and outdated teams, and the report's wording are tested by examples. test/large.sh runs 200,000 positions, also with 10,000 teams of one name, which take a second or two.
