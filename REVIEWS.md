# Reviews

## 2027-01-09, of d08d57e
I tried the built program on 400,000 random small departments: by number, by name and with shared names, with assignments and marked rows. I looked for panics, new loops, changed kept rows, people listed twice, differences from a run without `--keep`, and second runs that find more. By hand, I tried accents and ligatures, odd headings, CR LF and a byte-order mark, cells of several lines, files that are cut short or doubled, a link, a full disk, piping `--corrected` back in, and 200,000 positions. Nothing panicked, no correction made a loop, and no kept row changed. I found two bugs, both with `--keep`.

Every run below has `--on 2027-01-08`.

### Bug 1: a kept row gets someone else's right line changed, for a loop that isn't there
positions.csv:

    position,reports_to,team,employee,name
    DM,,Office,1,Dana Fox
    F,DM,Finance,2,Omar Haddad
    F1,F,Finance,6,Al Wu
    P,DM,Payroll,5,Mei Chen
    P1,P,Payroll,3,Lucie Roy
    P2,P1,Payroll,4,Tom Singh

directory.csv:

    employee,name,team,manager,note
    1,Dana Fox,Office,,
    2,Omar Haddad,Payroll,3,
    6,Al Wu,Finance,2,
    5,Mei Chen,Payroll,1,
    3,Lucie Roy,Payroll,4,late
    4,Tom Singh,Payroll,5,

assignments.csv:

    employee,kind,position,start,end,name
    2,loan,P1,2027-01-01,2027-03-31,

Run `orgdiff positions.csv directory.csv --assignments assignments.csv --keep note`.

**The right answer** is nothing to correct, and exit 0. Al is under Omar, as in the personnel system, and NOTES.md accepts the usual arrangement during a loan. A run without `--keep` leaves Al alone, and the ticket has the rest corrected by the usual rules. Tom is held back, so there's never a loop: the lines go Al, Omar, Lucie, Tom, Mei, Dana.

**The program** holds Tom back, but exits with 1, and `--corrected` puts Al under Dana:

    1. Al Wu (6): change manager from Omar Haddad (2) to Dana Fox (1). Their usual line would lead into a loop while an assignment lasts.

With the two Finance rows at the end of positions.csv, it gives the right answer. If Tom is already listed under Lucie, Al gets the same correction, and that loop stays.

### Bug 2: `--keep` takes another column for a missing one, if neither name has a letter or digit
positions.csv:

    position,reports_to,team,employee,name
    DM,,Office,1,Dana Fox
    P,DM,Payroll,4,Tom Singh

directory.csv, whose first column numbers the rows:

    #,employee,name,team,manager
    1,1,Dana Fox,Office,
    2,99,Gil Fortin,Payroll,1
    3,4,Tom Singh,Payroll,99

Run `orgdiff positions.csv directory.csv --keep '*'`, or `--keep ''`, as a script does if its variable isn't set.

**The right answer** is a refusal, with exit 2. The file has no such column, and the ticket and README.md refuse a missing one. Punctuation doesn't matter in a heading, but no owner would take `*`, or nothing at all, to name the column `#`.

**The program** takes every row as marked, so Gil, who has left, stays as Tom's manager. It prints "Kept as listed, though the personnel system differs (2 people)" and "There's nothing to correct", and exits with 0. A blank first heading does the same. And if a file has both `#` and `*`, then `--keep '*'` is refused with "two columns have the same name".

### For the owner to decide
README.md, NOTES.md or the ticket allows each of these, but I saw each one, and it could hurt a user. The worst are first.

1. **By name, a marked row can cost someone else their row.** Mark a student called Lucie Roy, and the staff member Lucie Roy loses her correct row, as "the duplicate". It also happens with late paperwork: if Marie Roy of Finance is marked and already listed in Payroll, under another manager than Payroll's own Marie Roy, the second Marie's row is removed, and the first is added to Finance. The removed row's other columns, such as a phone number, go with it. Should such a run be refused, or warn?
2. **Marked rows of different people are removed as duplicates.** By number, a student with no number is refused. If students and contractors are all given `N/A`, all but the first are removed, whatever their names: "Kim Park (N/A): remove the duplicate on line 8". By name, so is the second of two students called Sam Lee, even in another team. Should a marked row need a number?
3. **By name, someone can be held back for a loop that wouldn't exist.** Lucie's row is kept in Finance, under "Marie Roy", the only one listed there. Another Marie Roy belongs under Lucie in Payroll, and is missing. She's added under Lucie's boss, "since a kept row would make that a loop", and later runs exit with 0. By number, or without `--keep`, she goes under Lucie. NOTES.md has this rule, but it departs from the ticket, and isn't among the open questions.
4. **By name, such a run may never settle.** If the Marie who is held back lands in the team and under the manager of the other Marie, each later run removes her new row as the other's duplicate, adds it again, and exits with 1. Two such people are otherwise refused. This is the second open question in NOTES.md. Second runs found more in 11 of my 100,000 departments with shared names.
5. **A marked row under a nickname lists its person twice.** With "Tommy Singh" marked, Tom Singh is added beside him, and later runs exit with 0. Without `--keep`, the report suggests an alias. With it, nothing does.
6. **A loop through a kept row isn't mentioned.** With Lucie kept under Tom, and Tom rightly under Lucie, the report says "There's nothing to correct". A line under "Explained" would tell the administrator.

### Slow, but only on input that no department would have
By name with `--keep`, 25,000 positions took 286 s when about ten people shared every name, every manager was random and 30% of the rows were marked. 50,000 took over five minutes, against 1.5 s without `--keep`. With names that repeat as real ones might, 200,000 took under 5 s, even with those managers and marks. So I don't count it as a bug.
