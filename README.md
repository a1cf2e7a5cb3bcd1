# orgdiff

Reconciles a department's official position tree with its bilingual staff directory. It reports the teams that moved, merged, split or are outdated, and then the individual corrections that remain. Vacancies, acting appointments and loans are allowed for. It changes no file.

Build it with `stet build`, and run the example:

    tmp/main example/positions.csv example/directory.csv --glossary example/glossary.csv \
      --assignments example/assignments.csv --on 2027-01-08

It prints:

    The directory against the personnel system on 2027-01-08
    Headcount: 15

    Teams
      1. Outdated: "Pay Office" has the members of "Payroll". List 3 people under that name.
      2. Merged: "Web Team" and "Help Desk" are one team. List 4 people under "Digital Services".
      3. Moved: 3 people in "Vérification interne", from Omar Haddad (102) to Hélène Gagnon (101). Change the manager of 3 of them.

    Individual corrections
      4. Nina Okafor (112): change manager from Hélène Gagnon (101) to Sara Wolfe (109). The directory skips a level that isn't vacant.
      5. Zoé Martin (115): remove the duplicate on line 17.
      6. Gil Fortin (099): remove line 18. They hold no position.

    Explained, with nothing to correct
      Raj Patel (114) is acting in POL-1 from 2026-11-02 to 2027-02-26 (2 people).
      Paul Dubois (116) is on loan to another department from 2026-09-01 to 2027-08-31 (1 person).

    Make the changes in the order of their numbers, so that none creates a reporting loop.
    Line numbers are those of the original file, so blank a line and don't delete it.

That last line is only there if the report names a line to remove.

`--on` defaults to today. `--corrected` prints the corrected directory in place of the report, with its other columns untouched. Redirect that to a new file, and not to the directory itself. The exit code is 0 if there's nothing to correct, 1 if there is, and 2 for a bad file or option, or if the files can't show who is meant.

## The files
Each is CSV in UTF-8, with a header row. Semicolons or tabs will do too, and other columns are ignored, apart from one that `--keep` names. Employee numbers that are all digits are the same if they differ only in leading zeros, as 099 and 99 do. Other numbers, such as E07 and E7, and position codes, are compared as text.

| File | Columns | |
|-|-|-|
| Positions | `position`, `reports_to`, `team`, `employee`, `name` | `reports_to` is a position, or blank at the top. `employee` is blank for a vacancy. |
| Directory | `employee`, `name`, `team`, `manager` | `manager` is an employee number, or blank at the top. With `--by-name` it's a name, and `employee` is just another column. |
| Aliases (optional) | `employee`, `name` | Only with `--by-name`. One further name to a row. A row for anyone who holds no position, and isn't acting or on loan here that day, is ignored. |
| Glossary (optional) | `english`, `french` | Words, phrases or whole names. Give each form of a word, such as a plural, its own row. |
| Assignments (optional) | `employee`, `kind`, `position`, `start`, `end` | `kind` is `acting` or `loan`. `position` is the one acted in, or the one that a borrowed person reports to. It's blank for a loan to another department. Someone who comes from another department also needs a `name`. |

Of several rows with one number, at most one stays, and the others are removed as its duplicates. If one of those has a name that shares no word with the name in the row that stays, they may be two people. The command then prints no report, exits with 2, and names each such line:

    orgdiff: directory.csv: line 5: Tom Singh has the same number as Mei Chen on line 6
    orgdiff: directory.csv: line 6: Mei Chen has the same number as Tom Singh on line 5

To get past that, give each person a number of their own. A marked student or contractor can have a made-up one, such as C1 or C2 in place of N/A. If it is one person, who has changed their name, remove a row or give both the same name.

Some mistyped numbers still go unnoticed:
- If the two names share a word, as Tom Singh and Mei Singh do, or "Sam Lee (student)" and "Kim Park (student)", one row is removed as a duplicate.
- If it's the number of someone on the staff who has no other row, the row is taken for theirs, since its name isn't compared with the personnel system's.
- If it's nobody's number, the row is removed unless it's marked, and the person is added again without their other columns.
- In `manager`, it's just a wrong manager. In the assignments, with a name beside it, it's someone from another department, who adds to the headcount.

During an acting appointment or a loan, a row may show the usual job or the temporary one, but its team and its manager have to fit the same job. If its team is right for just one, the manager is corrected to that job's. The team only changes too if that manager would make a loop.

Separate teams may share a name, as when each branch has its own "Administration". They're told apart by where their positions are in the tree, and each is judged on its own people. If someone is acting or on loan from one such team in another, and their listing could be for either, they count in their usual one.

Teams of one name directly under the same position are sections of one team. A section of two or more people can move on its own, and a move doesn't count one that stayed. That has a limit: if two such teams both have no manager's position, nothing tells their people apart. Three who moved beside two who stayed read as "Moved: 5 people", and two beside two get individual corrections. So does a team of one that moved beside one of its name.

Linking words such as "of", "de" and "à" are ignored, so "Soutien à domicile" is "Home Support". Without its accent, "a" may also be a team's letter, so "Soutien a domicile" could be taken for a team called "Home Support A".

If a correct translation is reported as outdated or merged, add it to the glossary. NOTES.md has the finer rules.

## A directory with no employee numbers
`--by-name` matches people by their names, and then all the usual rules apply:

    tmp/main example/positions.csv example/published.csv --by-name --aliases example/aliases.csv \
      --glossary example/glossary.csv --assignments example/assignments.csv --on 2027-01-08

It prints:

    The directory against the personnel system on 2027-01-08
    Headcount: 15

    Teams
      1. Outdated: "Pay Office" has the members of "Payroll". List 3 people under that name.
      2. Merged: "Web Team" and "Help Desk" are one team. List 4 people under "Digital Services".
      3. Moved: 3 people in "Vérification interne", from Omar Haddad (102) to Hélène Gagnon (101). Change the manager of 3 of them.

    Individual corrections
      4. Nina Okafor (112): change manager from Hélène Gagnon (101) to Sara Wolfe (109). The directory skips a level that isn't vacant.
      5. Zoé Martin (115): add to "Strategic Policy", reporting to Raj Patel (114).
      6. Zo Martin: remove line 16. They hold no position. If this is Zoé Martin (115), add an alias instead.
      7. Gil Fortin: remove line 17. They hold no position.

    Explained, with nothing to correct
      Raj Patel (114) is acting in POL-1 from 2026-11-02 to 2027-02-26 (1 person).
      Paul Dubois (116) is on loan to another department from 2026-09-01 to 2027-08-31 (1 person).

    Make the changes in the order of their numbers, so that none creates a reporting loop.
    Line numbers are those of the original file, so blank a line and don't delete it.

Names are the same if they have the same words, in any order. Case and accents don't matter, and punctuation counts as a space. So "GAGNON, Helene" is Hélène Gagnon, but "H. Gagnon" needs an alias. A name that matches nobody is taken for someone who has left. `--corrected` writes names, and never an employee number.

If several people share a row's name, its team decides, then its manager, and then who has no other row. If several still remain, the command prints no report, exits with 2, and names each such line:

    orgdiff: directory.csv: line 5: Marie Roy could be employee 521 or 531

Names have limits:
- A leaver can't be told from someone of their name who stayed.
- A move between two managers of one name can't be seen.
- Two people with the same name, team and manager are refused, even on a second run, until the directory and the aliases give each a name of their own. Any team or manager that's right for them counts, such as an assignment's.

## Leaving marked rows as they are
Students and contractors hold no position, and late paperwork puts a listing ahead of the personnel system. To stop such rows being removed or corrected, mark them in any other column of the directory, and name it with `--keep`. It works with or without `--by-name`.

    tmp/main example/positions.csv example/marked.csv --keep note --glossary example/glossary.csv \
      --assignments example/assignments.csv --on 2027-01-08

There Tom Singh's row is marked, and so is a student's. It prints:

    The directory against the personnel system on 2027-01-08
    Headcount: 15

    Teams
      1. Outdated: "Pay Office" has the members of "Payroll". List 2 people under that name.
      2. Merged: "Web Team" and "Help Desk" are one team. List 4 people under "Digital Services".
      3. Moved: 3 people in "Vérification interne", from Omar Haddad (102) to Hélène Gagnon (101). Change the manager of 3 of them.

    Individual corrections
      4. Nina Okafor (112): change manager from Hélène Gagnon (101) to Sara Wolfe (109). The directory skips a level that isn't vacant.
      5. Zoé Martin (115): remove the duplicate on line 17.
      6. Gil Fortin (099): remove line 18. They hold no position.

    Explained, with nothing to correct
      Raj Patel (114) is acting in POL-1 from 2026-11-02 to 2027-02-26 (2 people).
      Paul Dubois (116) is on loan to another department from 2026-09-01 to 2027-08-31 (1 person).
      Kept as listed, though the personnel system differs (2 people).

    Make the changes in the order of their numbers, so that none creates a reporting loop.
    Line numbers are those of the original file, so blank a line and don't delete it.

The column is matched like any heading, so one with no letter or digit, such as `#` or `*`, has to be given exactly. If its name is blank, or it's missing, repeated or one that the directory needs anyway, the command exits with 2. A row with anything but spaces there is marked, even "no".

A person's first marked row is kept. It's neither changed nor removed, even if its team is renamed or its manager has left, and by number, their other rows are removed as duplicates. Being kept doesn't add anyone to the headcount, or make them a right manager. Kept rows count in what happened to a team and in its size, but not in what a step says to change. A step with nothing left to change is dropped, and if none is left the exit code is 0. "Kept as listed" counts the kept rows that would otherwise have been changed or removed.

By name, a run is refused if two rows are taken for one person and either is marked, since one may be a student's or a contractor's:

    orgdiff: directory.csv: line 5: Tom Singh may not be the same person as Tom Singh on line 7, and one is marked
    orgdiff: directory.csv: line 7: Tom Singh may not be the same person as Tom Singh on line 5, and one is marked

If they're two people, give one a name of their own in the directory, such as "Tom Singh (student)", and add an alias for it if they're on the staff. If they're one person, remove a row.

A correction never closes a loop through a kept row. If Lucie's row is kept under Tom, and Tom belongs under Lucie, he stays under the manager that he has, or if he can't, goes to the nearest one above her. The explained differences then include:

    Tom Singh (104) can't be listed under Lucie Roy (103), since a kept row would make that a loop.

By name, the run is refused if such a loop would run through a name that several people share, since the files can't show who is in it:

    orgdiff: directory.csv: line 4: a loop through this kept row would run through Marie Roy, a name that's shared

To get past that, give each of those people a name of their own in the aliases. Use it in their row, adding one if they have none, and in the `manager` cells under them, including the kept row's. Or else correct the kept row's manager by hand, or remove its mark.

Keeping rows has limits:
- A loop through a kept row stays, unreported, if the directory already has it and its other lines are right.
- By name, a student with the name of someone on the staff still goes unnoticed in two cases. If that person has no row, the student's is taken for theirs, so they aren't added. If neither row is marked, or there's no `--keep`, one is removed as a duplicate.
- By name, someone whose row is marked under a nickname is added beside it, unless they have that alias.

## What's proved, and what's tested
The proofs start from the files as they were read, and are about runs that finish. Reading files, refusing a run, finding the marks, matching names to people, wording the report and writing the corrected file are only tested, except where a rule below says otherwise. So by name, "a person" below is whoever a name was matched to, rightly or not.

Proved of the numbered changes, made in order (src/outcome.stet):
- No change creates a reporting loop, even in the middle of a step. Any loop that's left at the end goes through a kept row. With kept rows, every run checks each step for a loop, and puts it off if it would make one. That a safe order is always found is only tested.
- Each person's first marked row is kept (src/directory.stet), and no change touches it.
- At the end, nobody is listed twice. Every row is either kept, or is for someone who holds a position or is acting or on loan here.
- At the end, everyone who holds a position is listed, unless they're on loan to another department.
- If no row is kept, everyone ends under their manager in the personnel system, skipping vacancies. The exception is when they, that manager or the one they end under is acting or on loan that day (src/plan.stet).

Only tested:
- That everyone ends in the right team, and under a manager who is listed and fits the same job.
- Which managers an acting appointment or a loan allows, and that a row with one of those is left alone unless it would be in a loop.
- Once any row is kept, that the other rows end under the right managers. The proof lets anyone be held back, meaning left under a wrong manager, without showing that a loop calls for it or that the report says so.

Proved of the headcount and the dates (src/staffing.stet and src/staffing_rules.stet):
- The headcount counts each employee number once, for exactly those who work here that day. They're the people who hold a position and aren't on loan to another department, and those from elsewhere who are acting or on loan here.
- Someone is only treated as acting or on loan if a row of their own says so and covers the day, and only in the place that it names. That no such row inside the department is overlooked is only tested.

Proved of reading and writing cells:
- An employee number that's all digits loses its leading zeros, down to one digit, and no other number is changed (src/employees.stet). That every file's numbers are read that way is only tested.
- By name, a correction only writes a blank, its team or someone's name (src/corrected.stet). That those are read from the right columns, and so aren't employee numbers, is only tested.

Tested on random departments, most with and without teams that share a name, as well as by examples:
- Teams that moved intact are each reported once, with their own number of people, and again if they were renamed (src/intact.tests). There are up to five moves among 40 positions, and each assignment is either shown in full or not at all. Of those between teams of one name, only a loan with one move is tried as shown (src/rules.tests). A team that moves beside one of its name is tried with two sections among 20 positions. More sections, and shown assignments between them, are tested by examples (src/sections.tests).
- A wrong line inside a team is part of one "New manager" finding just if enough others need the same change (src/promotions.tests, which has assignments and sections only in its examples).
- Merged, split and outdated teams are told apart, and each has its own people (src/regrouping.tests, with no assignments).
- Each step's wording and numbers agree with what it does to the file, and the report warns about line numbers just if it names one (src/wording.tests).
- A line is corrected just if a plain model of the rules doesn't allow it that day, or there's a loop to break (src/rules.tests, as are the next five).
- With no assignments, and only managers wrong, sharing names changes no finding. An old name for several teams of one name is one outdated finding.
- An assignment outside its dates changes no correction, and with none in force, the corrected directory matches the personnel system.
- An assignment that the directory shows is named as explained, and a team that moved under a shown acting manager goes to them.
- A second run finds nothing to correct.
- A directory that agrees gets no corrections, in either language, and whether it shows all the assignments or none.
- The glossary matches two names just if they have the same terms, in any order, case or language, and tells "Sector A" from "Sector D". With one move and no assignments, teams that share a translation get the same findings as in English (src/translation.tests). Phrases that overlap aren't tried.
- Names that are linked by "à", with or without its accent, get the same report as with "de", also beside a sector's letter (src/linking.tests).
- Leading zeros, in any cell, change nothing in the report or the corrected file but how a number is written (src/zeros.tests).
- Where nobody shares a name, the report and the corrected file by name are those by number, with names in place of the file's numbers and the leavers'. A second run finds nothing (src/by_name.tests).
- Where many share names, each row and manager means whom a plain model says, and a run is refused just if several remain. Otherwise a directory that agrees gets no corrections, a move that can be seen is reported once, and a second run finds the same people and nothing to correct (src/shared_names.tests). Aliases and the suggestions to add one are tested by examples.
- With marked rows, the kept ones are the same at the end, byte for byte, the headcount is unchanged, and the count is that of the rows which a usual run changes. With no assignments and no marked duplicates, the steps make the usual changes without the kept rows, in the usual order, unless those would close a loop. With or without marks, a right line or team only changes if it would otherwise be in a loop. A second run finds nothing, by name too, and whoever shares a name, unless it's refused (src/marks.tests). With no row marked, nothing changes. The wording of steps around kept rows is tested by examples (src/keeping.tests).
- Where rows mix a usual job with a temporary one, each ends up fitting one of them, and a right team stays unless there may be a loop (src/jobs.tests).
- A run is refused for a false duplicate just if a plain model says so, and names just those lines (src/duplicates.tests).
- The corrected file keeps its layout and its other columns, byte for byte (src/layout.tests).

Which positions form a team is tested on random trees (src/positions.tests). The numbers in the report's explained differences, and most of its reasons, are tested by examples. test/large.sh runs 200,000 positions, also with 10,000 teams of one name and with one team of 20,000 sections, which take a second or two. test/large_by_name.sh runs as many by name, also with names that 10,000 people share, and test/large_kept.sh with 16,000 kept rows, which takes about three seconds.
