# Reviews

## 2027-01-09, of d08d57e
I tried the built program on 400,000 random small departments: by number, by name and with shared names, with assignments and marked rows. I looked for panics, new loops, changed kept rows, people listed twice, differences from a run without `--keep`, and second runs that find more. By hand, I tried accents and ligatures, odd headings, CR LF and a byte-order mark, cells of several lines, files that are cut short or doubled, a link, a full disk, piping `--corrected` back in, and 200,000 positions. Nothing panicked, no correction made a loop, and no kept row changed. I found two bugs, both with `--keep`.

Every run below has `--on 2027-01-08`.

### Bug 1: a kept row gets someone else's right line changed, for a loop that isn't there
positions.csv:

    position,reports_to,team,employee,name
    DM,,Office,1,Dana Fox
    F,DM,Finance,2,Omar Haddad
    F1,F,Finance,6,Al Wu
    P,DM,Payroll,5,Mei Chen
    P1,P,Payroll,3,Lucie Roy
    P2,P1,Payroll,4,Tom Singh

directory.csv:

    employee,name,team,manager,note
    1,Dana Fox,Office,,
    2,Omar Haddad,Payroll,3,
    6,Al Wu,Finance,2,
    5,Mei Chen,Payroll,1,
    3,Lucie Roy,Payroll,4,late
    4,Tom Singh,Payroll,5,

assignments.csv:

    employee,kind,position,start,end,name
    2,loan,P1,2027-01-01,2027-03-31,

Run `orgdiff positions.csv directory.csv --assignments assignments.csv --keep note`.

**The right answer** is nothing to correct, and exit 0. Al is under Omar, as in the personnel system, and NOTES.md accepts the usual arrangement during a loan. A run without `--keep` leaves Al alone, and the ticket has the rest corrected by the usual rules. Tom is held back, so there's never a loop: the lines go Al, Omar, Lucie, Tom, Mei, Dana.

**The program** holds Tom back, but exits with 1, and `--corrected` puts Al under Dana:

    1. Al Wu (6): change manager from Omar Haddad (2) to Dana Fox (1). Their usual line would lead into a loop while an assignment lasts.

With the two Finance rows at the end of positions.csv, it gives the right answer. If Tom is already listed under Lucie, Al gets the same correction, and that loop stays.

### Bug 2: `--keep` takes another column for a missing one, if neither name has a letter or digit
positions.csv:

    position,reports_to,team,employee,name
    DM,,Office,1,Dana Fox
    P,DM,Payroll,4,Tom Singh

directory.csv, whose first column numbers the rows:

    #,employee,name,team,manager
    1,1,Dana Fox,Office,
    2,99,Gil Fortin,Payroll,1
    3,4,Tom Singh,Payroll,99

Run `orgdiff positions.csv directory.csv --keep '*'`, or `--keep ''`, as a script does if its variable isn't set.

**The right answer** is a refusal, with exit 2. The file has no such column, and the ticket and README.md refuse a missing one. Punctuation doesn't matter in a heading, but no owner would take `*`, or nothing at all, to name the column `#`.

**The program** takes every row as marked, so Gil, who has left, stays as Tom's manager. It prints "Kept as listed, though the personnel system differs (2 people)" and "There's nothing to correct", and exits with 0. A blank first heading does the same. And if a file has both `#` and `*`, then `--keep '*'` is refused with "two columns have the same name".

### For the owner to decide
README.md, NOTES.md or the ticket allows each of these, but I saw each one, and it could hurt a user. The worst are first.

1. **By name, a marked row can cost someone else their row.** Mark a student called Lucie Roy, and the staff member Lucie Roy loses her correct row, as "the duplicate". It also happens with late paperwork: if Marie Roy of Finance is marked and already listed in Payroll, under another manager than Payroll's own Marie Roy, the second Marie's row is removed, and the first is added to Finance. The removed row's other columns, such as a phone number, go with it. Should such a run be refused, or warn?
2. **Marked rows of different people are removed as duplicates.** By number, a student with no number is refused. If students and contractors are all given `N/A`, all but the first are removed, whatever their names: "Kim Park (N/A): remove the duplicate on line 8". By name, so is the second of two students called Sam Lee, even in another team. Should a marked row need a number?
3. **By name, someone can be held back for a loop that wouldn't exist.** Lucie's row is kept in Finance, under "Marie Roy", the only one listed there. Another Marie Roy belongs under Lucie in Payroll, and is missing. She's added under Lucie's boss, "since a kept row would make that a loop", and later runs exit with 0. By number, or without `--keep`, she goes under Lucie. NOTES.md has this rule, but it departs from the ticket, and isn't among the open questions.
4. **By name, such a run may never settle.** If the Marie who is held back lands in the team and under the manager of the other Marie, each later run removes her new row as the other's duplicate, adds it again, and exits with 1. Two such people are otherwise refused. This is the second open question in NOTES.md. Second runs found more in 11 of my 100,000 departments with shared names.
5. **A marked row under a nickname lists its person twice.** With "Tommy Singh" marked, Tom Singh is added beside him, and later runs exit with 0. Without `--keep`, the report suggests an alias. With it, nothing does.
6. **A loop through a kept row isn't mentioned.** With Lucie kept under Tom, and Tom rightly under Lucie, the report says "There's nothing to correct". A line under "Explained" would tell the administrator.

### Slow, but only on input that no department would have
By name with `--keep`, 25,000 positions took 286 s when about ten people shared every name, every manager was random and 30% of the rows were marked. 50,000 took over five minutes, against 1.5 s without `--keep`. With names that repeat as real ones might, 200,000 took under 5 s, even with those managers and marks. So I don't count it as a bug.

## 2027-01-09, second review, of 91965df
The code is the same as in the review above, so its two bugs stand. I looked where it didn't: the glossary, the team findings, aliases and dates.

I ran the built program on 60,000 random bilingual departments, against a model of my own, and again with the rows translated or shuffled. I ran 120,000 by name with aliases, and about 100,000 with one team moved or renamed, with assignments both shown and not. By hand, I tried linking words, phrases that overlap, mistyped numbers, far dates, time zones, other encodings and line endings, and blank lines. I timed 18 shapes of 50,000 positions, by number and by name, such as a shifted manager column, 310,000 assignments and 200,000 glossary rows. None took over 1.2 s.

Nothing panicked. In the first 60,000, everyone ended under a right manager who is listed. There and with aliases, no second run found more to correct. I found two bugs, both with a French name that has "à" in it, as "Soutien à domicile" and "Accès à distance" do. A glossary row for the whole name avoids each.

Both use this glossary.csv, and `orgdiff positions.csv directory.csv --glossary glossary.csv --on 2027-01-08`.

    english,french
    Home,domicile
    Support,Soutien

### Bug 1: a team that was renamed and moved is called merged, and its move is missed
positions.csv:

    position,reports_to,team,employee,name
    DM,,Office,1,Dana Fox
    F,DM,Finance,2,Omar Haddad
    C,DM,Community Care,3,Lucie Roy
    C1,C,Community Care,4,Tom Singh
    C2,C,Community Care,5,Mei Chen

directory.csv, which has the team's old name in both languages:

    employee,name,team,manager
    1,Dana Fox,Office,
    2,Omar Haddad,Finance,1
    3,Lucie Roy,Home Support,2
    4,Tom Singh,Soutien à domicile,3
    5,Mei Chen,Soutien à domicile,3

**The right answer** is one "Outdated" finding, and "Moved: 3 people in "Community Care", from Omar Haddad (2) to Dana Fox (1)". SPEC.md and rule 1 of NOTES.md report a team that moved intact once, with its own number of people, and one that was also renamed has a finding for each. The two names are one: the program takes them so if the official name is still "Home Support". It also gives the right answer with "de" in place of "à".

**The program** reports a merger that never happened, and no move:

    Teams
      1. Merged: "Home Support" and "Soutien à domicile" are one team. List 3 people under "Community Care".

    Individual corrections
      2. Lucie Roy (3): change manager from Omar Haddad (2) to Dana Fox (1).

If Tom is listed in English too, it says "Merged" and "Moved: 2 people", for a team of three. The file from `--corrected` is right.

### Bug 2: a directory that agrees is told to split a team, if the personnel system has its name in both languages
positions.csv, in which two regions each have the team:

    position,reports_to,team,employee,name
    DM,,Office,1,Dana Fox
    W,DM,West,2,Omar Haddad
    W1,W,Home Support,3,Lucie Roy
    W2,W1,Home Support,4,Tom Singh
    Q,DM,Quebec,5,Mei Chen
    Q1,Q,Soutien à domicile,6,Al Wu
    Q2,Q1,Soutien à domicile,7,Zoé Martin

directory.csv, which is all in English:

    employee,name,team,manager
    1,Dana Fox,Office,
    2,Omar Haddad,West,1
    3,Lucie Roy,Home Support,2
    4,Tom Singh,Home Support,3
    5,Mei Chen,Quebec,1
    6,Al Wu,Home Support,5
    7,Zoé Martin,Home Support,6

**The right answer** is nothing to correct, and exit 0. By rule 6 of NOTES.md, a directory that agrees in either language gets no corrections, also where teams share a name. The program gives that answer if both official names are "Soutien à domicile", or with "de" in place of "à". NOTES.md only takes a lone letter for a linking word "if nothing else matches", which could be read to allow this. But rule 6 must always hold, and Al's listing shouldn't become wrong because of what another region's team is called.

**The program** exits with 1, and `--corrected` puts Al's and Zoé's team into French:

    1. Split: "Home Support" combines separate teams. List 2 people under "Soutien à domicile".

With "Soutien à domicile" for all four, it puts Lucie's and Tom's into English.

### For the owner to decide
README.md or NOTES.md allows each of these, but I saw each one, and it could hurt a user. The worst are first.

1. **One mistyped number in the directory can remove someone else.** Type Tom Singh's 104 as 105, which is his teammate Mei Chen's. The report adds Tom, and removes Mei's correct row as "the duplicate". The corrected file has two rows for Tom Singh and none for Mei, her phone number is gone, and later runs exit with 0. Should it warn when a row's name shares no word with the official one?
2. **One mistyped number in the assignments counts someone twice.** If the `name` column is filled in, an appointment for "140, Tom Singh" in place of 104 is taken for someone from another department. A department of four gets "Headcount: 5" and exit 0, and the report doesn't mention him. Should it name everyone who is counted from elsewhere?
3. **Line numbers aren't a spreadsheet's row numbers if a cell has several lines.** With a two-line address in each row, "remove line 4" is for the spreadsheet's row 3, and its row 4 is someone who should stay. The step for a team that matches no official team gives line numbers and no names to check them by. Should the report give the row too?
4. **Some renamed teams are never reported.** Word order and linking words are ignored even within one language. So "Region 2 Unit 1" is right for "Region 1 Unit 2", "Translation English to French" for "Translation French to English", and "LA Office" for "TO Office". Each run exits with 0.
5. **Official names that differ only in a linking word can't share a translation.** If one branch has "Policy and Planning" and another "Policy & Planning", a directory with "Politiques et planification" for both is told to split it, against rule 6. Glossary rows for the whole names don't help.
6. **Glossary phrases that overlap make a right name outdated.** With rows for "Ressources humaines", "Gestion" and "Gestion des ressources", "Gestion des ressources humaines" is reported as an outdated name for "Human Resources Management". README.md says that such phrases aren't tried.
7. **A move is missed if an acting head comes from a team with the same translation.** Lucie of Safety acts as head of Security, which moved with its three people. Listed as "Security", they're "Moved: 3 people". Listed as "Sécurité", Lucie counts in her usual team and gets an individual correction, against rule 1.
8. **A correction can mix the usual and the acting arrangement.** Tom of Payroll acts in Audit, and is listed in Payroll under a wrong manager. He's left in Payroll and put under his manager in Audit, which is true of neither job. Such a row is accepted either way round.
9. **A split doesn't say who goes.** It says "List 2 people under "Law"", of a team of four. Whoever makes the changes by hand has to find them in the personnel system, or compare the file with `--corrected`.
