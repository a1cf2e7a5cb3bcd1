# Notes
There's no open question about the spec.

## Rules that must always hold
README.md's limits give the known exceptions to rules 1 and 6.

1. A team that moved intact is reported once, as moved, with its own number of people and no finding for each member, whatever other teams are called, and even beside one of its name.
2. An acting appointment or a loan explains a difference only between its dates, both included.
3. Corrections never create a reporting loop, even partway through them.
4. Nobody is counted twice in the headcount, or listed twice in the corrected directory.
5. The corrections are complete: once they're made, a second run finds nothing to correct. By name, it may be refused for people who can't be told apart.
6. A directory that agrees with the personnel system, in either language, gets no corrections, also where teams share a name.
7. Adding or dropping leading zeros changes nothing but how a number is written.
8. Where nobody shares a name, a directory gets the same corrections by name as it would by number, in the same order, unless either run is refused.
9. Corrections by name never write an employee number into the directory.
10. A kept row is the same in the corrected directory, byte for byte.
11. With no row marked, `--keep` changes no answer. Without `--keep`, marks change none.
12. By number, a row is only removed as a duplicate if its name shares a word with that of the row that stays. By name, it only is if neither is marked. Otherwise the run is refused.
13. Once corrected, a row's team and manager fit the same job, usual or temporary, unless it's kept or its person is held back for a kept row.
14. A right line only changes if it would otherwise be in a loop, with or without `--keep`. Being under a loop isn't enough.

## Other rules
A *line* is who someone is listed under. *Namesakes* are separate teams that share a name.

### Managers and jobs
- A level may be skipped if its position is vacant, or its holder is acting elsewhere or on loan. Someone on loan to another department may be left out of the directory, but then can't be anyone's manager. Someone from another department has to be listed only if people report to them.
- If a row's team is right for just one of its person's two jobs, its manager is corrected to that job's. If it's right for both, either job's manager is accepted, and an individual's wrong one is corrected to the temporary job's.
- If it's right for neither, and the person goes with a team that's outdated, merged or split, the row is judged in its new team. Otherwise a manager who is right for either job stays, and decides the team. If both or neither fit that manager, the temporary job does.
- An individual is corrected to whoever is doing the manager's job that day. If that's themselves, it's that position's holder, or the next one up if the holder is missing or away.
- If right lines form a loop, as when someone acts above their own boss, the most senior person in it gets that day's manager, until no loop is left. They're corrected alone, even if their team has a finding. If the manager is their other job's, their team changes too, and a step that renames the old one leaves them out.

### Team names
- Case and accents don't matter, and punctuation counts as a space. So "I.T." isn't "IT".
- A directory name that's spelled like an official one stands for it, and otherwise the glossary is tried. The name is then right for the members of every team that has it.
- Glossary rows chain: two terms that share a translation mean the same. The longest term wins, from the left, so a phrase doesn't also match word by word. With a row for "Internal Audit" and "Audit interne", "Vérification interne" needs a row too.
- Between two words, "à" links them, as "de" does. A lone "a" there may be that or the letter A, unless the glossary shows that the name is English. The name then matches either way, and its members decide, with a tie going to the letter. Among names that match no official one, it's "à" if another of them is its translation, or is the same with the accent.
- Any other lone A, D, L or S inside a name is only taken for a linking word if nothing else matches, and then in just one of the two names. So "Sector A Support" isn't right for "Sector D Support", though "Sector Support" is.
- A name that translates several official ones is right for the members of each, as "Sécurité" is for "Safety" and "Security". If those only differ in word order or linking words, the members decide on one. An official name is only right for another if the glossary has them in different languages.
- Under such a name, someone who works in both teams counts in the one that allows their line, or else the one spelled so, or else their usual one. A manager who has left counts with the first person under them.
- A correction names a team, and all its namesakes, by the first name that the directory has for it, or else by its official one.

### Teams that are outdated, merged or split
- Positions whose team names are spelled alike are one official team if one reports directly to the other, both report directly to the same position, or both are at the top. These links chain, and vacant positions count. Otherwise they're namesakes. Linked positions with some in English and some in French are two teams, and either name is accepted for the people of both.
- People change teams as a group if they're more than half of their directory team, or more than half of their official team's listed people. That takes at least two, unless the directory's name matches no official team.
- A directory team that goes as a whole to one official team is outdated, or merged if another directory team has that team's people too. One that keeps people of its own, or goes to several teams, is split.
- Each namesake is judged and counted on its own people, and sharing a name never makes teams merged or split. One old name that covers several is one outdated finding, even if each has one person, but any that also has people under another name is reported as merged. Those that are merged from the same directory teams share a finding, and a split gives one number for them all.
- Someone who is acting or on loan in a team of another name counts for the one that their listing names. If it names neither, they count for the one that more of their directory team work in, and in a tie for neither.
- Someone who is acting or on loan in a namesake of their usual team, or in another of its sections, counts in the usual one, unless the directory shows them at the other: only the assignment allows their line, or else only the other has someone listed just as they are, or rightly under them. A line that a usual colleague also has, and has to change, shows nothing.

### Moves and new managers
- A team has moved if more than half of the lines that lead out of it need the same change of manager. Teams with the same change share a finding. One person is a team only if nobody else in their official team is listed.
- A *section* is a position that reports outside its team, filled or vacant, with the team's positions under it. So a team with no manager's position is all sections of one. Sections only matter for changes of manager, and those of one team that need the same change share one finding and one number.
  - One with two or more listed people moves on its own if more than half of the lines that lead out of it need the same change, and with its team if just half need the team's. Otherwise it stayed: a move doesn't count its people, and its wrong lines are individual corrections.
  - One with one person joins a larger one that needs the same change. Otherwise a team's sections of one go together, and move if two or more lines lead out of them and all need the same change. They're counted with their team's finding, unless that's a move that none of them needs, and one of their lines shows that they stayed.
- A line to one of the team's own people who is shown away on assignment doesn't lead out of it, unless they're acting above it, or those who need the change could report to that person too.
- The finding is called "New manager" if the old or the new manager is in the team itself, and not in a namesake or, for the old one, in a section that doesn't share the finding. If only one person needs such a change, it's an individual correction. An old manager who has left or is in the wrong team is placed by whom they're listed under.
- A new manager who is already listed in the team gets one "New manager" finding if at least two of its people need the same change, and they're more than half of its people listed under the old manager, not counting the new one. Its number is the team's, with the new manager, and without the sections of two or more that have no part in it. It may come as well as a move.
- A team that moved goes to an acting manager if the directory shows them acting: their listing needs the appointment, or it fits the appointment and someone is listed under them because of it.
- A team hasn't moved intact if an assignment mixes up who is in it and who is above it: its old manager now acts in it, one of its people acts above it, or some are listed under an acting head who is still listed in another team. It may then get a "New manager" finding or individual corrections.
- A team that was both renamed and moved has a finding for each. But if all of its people also work in one other team, nothing says which team it was, and they're corrected one by one.

### Rows, numbers and the report
- Of a person's rows, in either language, the one that stays is the first marked, or else the one with the right team, then the right manager for that team, then the first. The others are duplicates.
- A lost or extra zero needs no correction. The report, and any cell that's changed or added, write a number as the positions file does, or else as the assignment in force does, unless it's ignored, or else as the directory does. There the person's first listing decides, or else the first listing under them.
- The report is in English, and only ends with the warning about line numbers if it names a line to remove.

### By name
- A name can match anyone who holds a position, or is acting or on loan here that day. They go by their position's name, or else their assignment's, and by their aliases. An alias for anyone else is ignored. A word that's repeated in a name has to be repeated as often.
- A row whose name matches several people is narrowed to those for whom its team is right, then its manager, from the same job, and then to those whom no other row matches alone after those two steps. A step that would leave nobody is skipped.
  - There, a shared name in `manager` is right if any of its people is, and so is a manager who is left out for a loan to another department.
  - Such rows have no say in which official name a team's name stands for, and in a tie it's right for each.
- A shared name in `manager` means one who is right for that person, from either job. If several are, we prefer one who fits the row's team, then one who is listed, then one who makes no loop, and then one who needs no explanation.
  - If none is, it means the only one listed in the row's team, under any of its names, unless that would close a loop inside the team. Otherwise it matches nobody. So a team that has a Marie Roy, and moved from another Marie Roy, is reported as moved.
- The report gives a name that matches nobody alone, as its first listing spells it, or else the first listing under it. A past or future assignment gives a reason if its own row has that name. The row's removal suggests an alias if exactly one of the people to be added has the row's team as a right one, and shares a word with its name, counting their aliases.
- How a name is written needs no correction. An added row has the name that the report uses, and a changed or added `manager` cell has the name in the manager's own row.

### Kept rows
- By number, the other rows of someone who is kept are duplicates. If they hold no position, each has its own step, with no reason.
- Being kept doesn't add anyone to the headcount, or make them a right manager. But someone from another department is added if a kept row is under them, and not if it only should be.
- Kept rows count in what happened to a team, in its size and in the explained differences, but not in what a step says to change. A step or a part of a split with nothing left is dropped. So is a team that matches no official team, if every line that it would remove is kept, or all of its rows are.
- "Kept as listed" counts the kept rows that a run without `--keep` would change or remove. That includes a marked duplicate that's right.
- Steps are in the order that they'd have without `--keep`, but one that would close a loop at its turn waits until after the rest.
- A loop through a kept row is dealt with in one of three ways.
  - If a correction would close it, that correction gives way, and nobody's right line does. The person gets another right manager who makes no loop, trying their other job's last, which changes their team too. Otherwise they're *held back*, which the report says, and which doesn't by itself make the exit code 1. They stay under the manager that they have, if that's nobody, or is one of the staff who is listed in the end and makes no loop. Failing that, they go to the nearest one above their own manager that day who makes no loop, or else to nobody. By name, those last two choices pass over anyone whose name is shared.
  - If the directory already has it, and its other lines are right, it stays. It's only broken if its most senior person isn't kept, and their manager that day makes no other loop.
  - By name, the run is refused if a correction would close or break it, and it has a shared name in a `name` or `manager` cell, or in a row to be added. One that the directory may already have, and that no correction depends on, isn't refused. A kept row under a shared name counts as under everyone of that name, unless just one of them is right for it. Loops that overlap count as one, and the line given is that of its first kept row.

### Input
- Case, accents and punctuation don't matter in a heading, but one with no letter or digit only matches itself, apart from the spaces around it. A file is refused if it has a needed column twice, or a row that isn't blank and has more or fewer cells than the header.
- `--keep` is refused if its heading is blank, missing, repeated or one that the directory needs anyway. With `--by-name`, `employee` isn't needed.
- The positions file is refused if it has a loop, a repeated position, an unknown `reports_to`, or one employee in two positions.
- An assignment needs both dates. One in force is refused if it names an unknown position, or shares its person or its acting position with another in force.
- An acting appointment in the person's own position is ignored, and so is a loan to another department of someone who holds no position.
