# orgdiff

A department's personnel system lists positions, while its staff directory lists people under team names in English or French. Over time the two drift apart. orgdiff compares them, and tells an administrator how to correct the directory. It reports each team that has moved, merged, split or is outdated just once, and then the individual corrections that remain. It allows for vacant positions, acting appointments and loans. The personnel system is always taken to be right, and no file is changed.

## Running it
From the top of the project, build the program and run it on the example:

    stet build
    tmp/main example/positions.csv example/directory.csv --glossary example/glossary.csv \
      --assignments example/assignments.csv --on 2027-01-08

It prints:

    The directory against the personnel system on 2027-01-08
    Headcount: 15

    Teams
      1. Outdated: "Pay Office" has the members of "Payroll". List 3 people under that name.
      2. Merged: "Web Team" and "Help Desk" are one team. List 4 people under "Digital Services".
      3. Moved: 3 people in "Vérification interne", from Omar Haddad (102) to Hélène Gagnon (101). Change the manager of 3 of them.

    Individual corrections
      4. Nina Okafor (112): change manager from Hélène Gagnon (101) to Sara Wolfe (109). The directory skips a level that isn't vacant.
      5. Zoé Martin (115): remove the duplicate on line 17.
      6. Gil Fortin (099): remove line 18. They hold no position.

    Explained, with nothing to correct
      Raj Patel (114) is acting in POL-1 from 2026-11-02 to 2027-02-26 (2 people).
      Paul Dubois (116) is on loan to another department from 2026-09-01 to 2027-08-31 (1 person).

    Make the changes in the order of their numbers, so that none creates a reporting loop.
    Line numbers are those of the original file, so blank a line and don't delete it.

`--on` is the day to compare, and defaults to today. The exit code is 0 if there's nothing to correct, 1 if there is, and 2 if the run is refused.

With `--corrected`, it prints the corrected directory in place of the report, with the other columns untouched. Redirect that to a new file, and not to the directory itself.

## Acting on the report
Make the changes in the order of their numbers, which run through both sections. To remove a line, blank it, so that the later line numbers stay right.

| Finding | What it means | What to do |
|-|-|-|
| Outdated, "has the members of" | The team has a new name. | Give its people that name in `team`. |
| Outdated, "matches no official team" | The team no longer exists. | Remove any lines that it names. Anyone who is left has an individual correction. |
| Merged | Several of the directory's teams are now one. | Give their people the one name. |
| Split | One of the directory's teams has people from separate ones. | Give each group its own name. The report only counts them, and `--corrected` shows who goes where. |
| Moved | The team now reports to someone else. | Change `manager` for the person that it names, or for those of the team who are under the old manager. The rest follow them. |
| New manager | The team's own manager has changed. | Change `manager` in the same way. |
| An individual correction | One person's row is wrong, missing or not needed. | Add, change or remove the row as it says. |
| Explained | A vacancy, an assignment or a kept row accounts for a difference. | Nothing has to be done. |

If a correct translation is reported as outdated or merged, add it to the glossary and run again.

## The files
Each file is CSV in UTF-8, with a header row. Semicolons or tabs will do too, and other columns are ignored.

| File | Columns | Notes |
|-|-|-|
| Positions | `position`, `reports_to`, `team`, `employee`, `name` | `reports_to` is a position, or blank at the top. `employee` is blank for a vacancy. |
| Directory | `employee`, `name`, `team`, `manager` | `manager` is an employee number, or blank at the top. |
| `--glossary` | `english`, `french` | A row may have words, phrases or whole names. Give each form of a word, such as a plural, its own row. |
| `--assignments` | `employee`, `kind`, `position`, `start`, `end` | `kind` is `acting` or `loan`. `position` is the one acted in, or the one that a borrowed person reports to. It's blank for a loan to another department. Someone who comes from another department also needs a `name`. |
| `--aliases` | `employee`, `name` | Each row gives someone one more name. It's only for `--by-name`. |

People are matched by their employee numbers. Leading zeros don't matter in a number that's all digits, so 099 is 99, but E07 isn't E7. Position codes are compared as text.

During an acting appointment or a loan, a row may show the usual job or the temporary one, so long as its team and its manager fit the same job. Separate teams may share a name, as when each branch has its own "Administration". NOTES.md has the finer rules.

## A directory with no employee numbers
With `--by-name`, the directory only needs `name`, `team` and `manager`, and `manager` is a name. This prints example/report_by_name.txt:

    tmp/main example/positions.csv example/published.csv --by-name --aliases example/aliases.csv \
      --glossary example/glossary.csv --assignments example/assignments.csv --on 2027-01-08

Two names are the same if they have the same words, in any order. Case and accents don't matter, and punctuation counts as a space. So "GAGNON, Helene" is Hélène Gagnon, but "H. Gagnon" needs an alias. A name that matches nobody is taken for someone who has left. If several people share a row's name, its team and its manager decide among them.

## Leaving marked rows as they are
Students and contractors hold no position, and late paperwork can put a row ahead of the personnel system. Mark such rows in a spare column of the directory, and give its heading to `--keep`, with or without `--by-name`. This prints example/report_kept.txt:

    tmp/main example/positions.csv example/marked.csv --keep note --glossary example/glossary.csv \
      --assignments example/assignments.csv --on 2027-01-08

Anything but spaces is a mark, even "no". A person's first marked row is *kept*: it's neither changed nor removed, even if its team is renamed or its manager has left. If someone's right manager would make a loop through a kept row, they're left under another, and the report says so.

## If a run is refused
The command prints no report, and names the file and line at fault. Most messages say what to mend, such as a missing column. These four mean that the files can't show who is meant.

- **"Tom Singh has the same number as Mei Chen on line 6"**. Two rows have one number, and their names share no word. Give each person a number of their own. A marked student or contractor can have a made-up one, such as C1 or C2 in place of N/A. If it's one person who has changed their name, remove a row or give both the same name.
- **"Marie Roy could be employee 521 or 531"**. By name, the row fits several people. Correct its team and manager by hand, or give each person a name of their own, in both the directory and the aliases. Only the names will do if the same team and manager are right for both, counting their assignments, and then even a corrected directory is refused.
- **"Tom Singh may not be the same person as Tom Singh on line 7, and one is marked"**. By name, one row may be a student's or a contractor's. If they're two people, give one a name of their own, such as "Tom Singh (student)", and add an alias for it if they're on the staff. If they're one person, remove a row.
- **"a loop through this kept row would run through Marie Roy, a name that's shared"**. Give each of those people a name of their own in the aliases. Use it in their row, adding one if they have none, and in the `manager` cells under them, including the kept row's. Or else correct the kept row's manager by hand, or remove its mark.

## Limits
Rows and numbers:
- If a cell has several lines, a line number in a report or a refusal isn't the spreadsheet's row number.
- Some mistyped numbers go unnoticed, since a row's name isn't compared with the personnel system's.
  - If two rows then have one number and their names share a word, as Tom Singh and Mei Singh do, one is removed as a duplicate.
  - If it's the number of someone on the staff who has no other row, the row is taken for theirs.
  - If it's nobody's, the row is removed unless it's marked, and the person is added again without their other columns.
  - In `manager`, it's just a wrong manager. In the assignments, with a name beside it, it's someone from another department, who adds to the headcount.

Team names:
- Word order and linking words, such as "of", "de" and "à", are ignored within one language too. So "Region 2 Unit 1" passes for "Region 1 Unit 2".
- Official names that differ only in those ways, such as "Policy and Planning" and "Policy & Planning", can't share a translation, and get a false split.
- Glossary phrases that overlap, such as "Gestion des ressources" and "Ressources humaines", can make a right name outdated, until the whole name has a row.
- Without its accent, "à" may be a team's letter, so "Soutien a domicile" could be taken for a team called "Home Support A".

Moves:
- A move can be missed or misreported if the team's acting head comes from a team with the same translation, and is listed under that translation.
- If two teams of one name are under the same position, and neither has a manager's position, nothing tells their people apart. Three who moved beside two who stayed read as "Moved: 5 people", and two beside two get individual corrections. So does a team of one that moved beside one of its name.

With `--by-name`:
- Someone who has left can't be told from someone of their name who stayed.
- A move between two managers of one name can't be seen.
- A student with the name of someone on the staff is taken for that person if they have no row. If both have rows and neither is kept, one is removed as a duplicate.
- Someone whose row is marked under a nickname is added beside it, unless they have that alias.

With `--keep`:
- By number, a marked row still needs a number.
- A loop through a kept row stays, unreported, if the directory already has it and its other lines are right.

## What's proved, and what's only tested
The proofs start from the files as they were read, and cover the runs that finish. By name, "a person" is whoever a name was matched to, rightly or not.

These are proved of the numbered changes, made in order (src/outcome.stet):
- No change creates a reporting loop, even in the middle of a step, and any loop that's left goes through a kept row. With kept rows, every run checks each step for a loop, and puts it off if it would make one. That a safe order is always found is only tested.
- Each person's first marked row is kept (src/directory.stet), and no change touches it.
- At the end, nobody is listed twice. Every row is either kept, or is for someone who holds a position or is acting or on loan here.
- At the end, everyone who holds a position is listed, unless they're on loan to another department.
- If no row is kept, everyone ends under their manager in the personnel system, skipping vacancies. The exception is when they, that manager or the one they end under is acting or on loan that day (src/plan.stet).

These are proved of the headcount and the dates (src/staffing.stet and src/staffing_rules.stet):
- The headcount counts each employee number once, for exactly those who work here that day. They're the people who hold a position and aren't on loan to another department, and those from elsewhere who are acting or on loan here.
- Someone is only treated as acting or on loan if a row of their own says so and covers the day, and only in the place that it names. That no such row inside the department is overlooked is only tested.

These are proved of single cells:
- An employee number that's all digits loses its leading zeros, down to one digit, and no other number is changed (src/employees.stet). That every file's numbers are read that way is only tested.
- By name, a correction only writes a blank, its team or someone's name (src/corrected.stet). That those are read from the right columns, and so aren't employee numbers, is only tested.

Everything else is only tested, by examples and on small random departments. That includes:
- Which teams moved, merged, split or are outdated, and that an intact move is reported once. The random mergers and splits have no assignments, and the random moves have at most two teams of one name side by side.
- That everyone ends in the right team, under a manager who is listed and fits the same job, and that a second run finds nothing.
- Which managers an assignment allows, and that a right line only changes for a loop.
- Once any row is kept, that the other rows end under the right managers.
- Reading the files, translating team names, matching people by name, finding the marks, refusing a run, wording the report and writing the corrected file.

`stet prove` checks the proofs, and `stet test --scripts` runs the tests. Its scripts run the three examples above, and departments of 200,000 positions, which take a few seconds each.
