# Notes

## Open questions about the spec
- **Does "a right line should change only for a loop that would otherwise be there" hold without `--keep` too?** The ticket says it under kept rows. We apply it to every run (rule 14), since the same needless correction happened there: someone who was only under a loop was given that day's manager.
- **By name, should a loop that the directory may already have be refused too?** Say Lucie's row is kept under "Marie Roy", and one of the two Maries is rightly listed under Lucie. We take the ticket's "would run through a shared name" to be about loops that a correction would close or break. No correction depends on this one, so the run goes ahead, as it does for any loop that stays. Refusing would stop a run whenever a kept manager has a namesake of their own manager somewhere under them.

## Rules that must always hold
1. A team that moved intact is reported once, as moved, with its own number of people and no finding for each member, whatever other teams are called, and even beside one of its name. README.md gives the limits, where the files can't show who moved.
2. An acting appointment or a loan explains a difference only between its dates, both included.
3. Corrections never create a reporting loop, even partway through them.
4. Nobody is counted twice in the headcount, or listed twice in the corrected directory.
5. The corrections are complete: once they're made, a second run finds nothing to correct. By name, it may be refused for people who can't be told apart.
6. A directory that agrees with the personnel system, in either language, gets no corrections, also where teams share a name.
7. Adding or dropping leading zeros changes nothing but how a number is written.
8. Where nobody shares a name, a directory gets the same corrections by name as it would by number, in the same order, unless either run is refused.
9. Corrections by name never write an employee number into the directory.
10. A kept row is the same in the corrected directory, byte for byte.
11. With no row marked, `--keep` changes no answer. Without `--keep`, marks change none.
12. By number, a row is only removed as a duplicate if its name shares a word with that of the row that stays. By name, it only is if neither is marked. Otherwise the run is refused.
13. Once corrected, a row's team and manager fit the same job, usual or temporary, unless it's kept or its person is held back for a kept row.
14. A right line only changes if it would otherwise be in a loop, with or without kept rows.

## Other rules
Authority
- The personnel system is the authority, so every correction is to the directory.
- A skipped level is allowed when the skipped manager's position is vacant, or its holder is acting elsewhere or on loan. Skipping a manager who is there gets a correction.
- The directory needn't show an acting appointment or a loan. Between its dates, either the temporary or the usual arrangement is accepted, but not a mix of them.
- If a row's team is right for just one of its person's two jobs, its manager is corrected to that job's. If it's right for both, as between namesakes, either job's manager is accepted, and an individual's wrong one is corrected to the temporary job's.
- If it's right for neither, and the person goes with a team that's outdated, merged or split, the row is judged in its new team. Otherwise a manager who is right for either job stays, and decides the team. If both or neither fit that manager, the temporary job does.

Names
- Case and accents don't matter in a team's name, except that "à" between two words is never the letter A. Punctuation counts as a space. So "I.T." isn't "IT".
- Glossary rows chain: two terms that share a translation mean the same.
- A phrase in the glossary doesn't also match word by word: the longest term wins, from the left. So with a row for "Internal Audit" and "Audit interne", "Vérification interne" needs a row too, even if both of its words have one.
- Positions with the same team name are one official team if one reports directly to the other, both report directly to the same position, or both are at the top. These links chain, and vacant positions count. Otherwise they're separate teams that share a name, which we call namesakes.
- Official names are compared by spelling. So linked positions with some in English and some in French are judged and counted as two teams. Either name is accepted for the people of both.
- A directory name that's spelled like an official one stands for it. Otherwise the glossary is tried, ignoring word order and linking words such as "of" and "de". The name is then right for the members of every team that has it.
- "à" between two words links them, as "de" does. Without its accent it may be a link or the letter A, unless the glossary shows that the name is English. The name then matches either way, and its members decide, with a tie going to the letter. Among names that match no official one, it's a link if another of them is its translation, or is the same with the accent.
- Any other lone A, D, L or S inside a name is part of it. It's only taken for a linking word if nothing else matches, and then in just one of the two names. So "Sector A Support" isn't right for "Sector D Support", though "Sector Support" is.
- A name that translates several official ones is right for the members of each, as "Sécurité" is for "Safety" and "Security". If those only differ in word order or linking words, the members decide on one. An official name is only right for another if the glossary has them in different languages. Under such a name, someone who works in both teams counts in the one that allows their line, or else the one spelled so, or else their usual one, and a manager who has left counts with the first person under them.
- A correction names a team by the first name that the directory has for it, or else by its official one. Namesakes are all called the same. The report is in English.

Teams
- People change teams as a group if they're more than half of their directory team, or more than half of their official team's listed people. That takes at least two, unless the directory's name matches no official team.
- Someone who is acting or on loan in a team of another name counts for the one that their listing names. If it names neither, they count for the one that more of their directory team work in, and in a tie for neither.
- A directory team that goes as a whole to one official team is outdated, or merged if another directory team has that team's people too. One that keeps people of its own, or goes to several teams, is split.
- Each namesake is judged and counted on its own people, and sharing a name never makes teams merged or split. One old name that covers several is one outdated finding, even if each has one person. Those that are merged from the same directory teams share a finding too, and a split gives one number for them all.
- If one old name covers several namesakes, and one of them also has people under another name, that one is reported as merged, and the rest as one outdated finding.
- A team has moved if more than half of the lines that lead out of it need the same change of manager. Teams with the same change share a finding. One person is a team only if nobody else in their official team is listed.
- A position that reports outside its team, filled or vacant, is a section, with the team's positions under it. For names, merges and splits, the sections are one team.
- A section with two or more listed people moves on its own if more than half of the lines that lead out of it need the same change, and with its team if just half need the team's. Otherwise it stayed: a move doesn't count its people, and its wrong lines are individual corrections. Sections of one team that need the same change share one finding and one number.
- A section of one person joins a larger one that needs the same change. Otherwise a team's sections of one go together. They move if two or more lines lead out of them and all need the same change. They're counted with their team's finding, unless that's a move that none of them needs, and one of their lines shows that they stayed.
- A team with no manager's position is all sections of one. So two such teams of one name under the same position are judged together, and a team of one that moved beside one of its name gets an individual correction.
- A line to one of the team's own people who is shown away on assignment doesn't lead out of it, unless they're acting above it, or those who need the change could report to that person too.
- That finding is called "New manager" if the old or the new manager is in the team itself, and not in a namesake. An old manager in a section that doesn't share the finding is outside it too. If only one person needs a "New manager" change, it's an individual correction. An old manager who has left or is in the wrong team is placed among namesakes and sections by whom they're listed under.
- A new manager who is already listed in the team gets one "New manager" finding if at least two of its people need the same change, and they're more than half of its people listed under the old manager, not counting the new one. Its number is the team's, with the new manager, and without the sections of two or more that have no part in it. It may come as well as a move of that team.
- A team hasn't moved intact if an assignment mixes up who is in it and who is above it: its old manager now acts in it, one of its people acts above it, or some are listed under an acting head who is still listed in another team. These rules apply as usual, and may give a "New manager" finding or individual corrections.
- A team that was both renamed and moved has a finding for each. But if all of its people also work in one other team, nothing says which team it was, and they're corrected one by one.
- A team that moved goes to an acting manager if the directory shows them acting: their listing needs the appointment, or it fits the appointment and someone is listed under them because of it. An individual is corrected to whoever is doing the manager's job that day. If that's themselves, it's that position's holder, or the next one up if the holder is missing or away.

People
- Without `--by-name`, a person is recognized by an employee number that both files have. Names are only compared between rows with one number, and never with the personnel system's.
- A lost or extra zero needs no correction, and the corrected directory leaves that cell alone.
- The report, and any cell that's changed or added, write a number as the positions file does, or else as the assignment in force does, unless it's ignored, or else as the directory does. There the person's first listing decides, or else the first listing under them.
- A second listing is a duplicate, even if it's in the other language.
- The headcount is the people who work in the department that day: those on loan from elsewhere count, and those on loan to elsewhere don't.
- Of a person's listings, the one that stays is the first marked, or else the one with the right team, then the right manager for that team, then the first.
- Someone who is acting or on loan in a namesake of their usual team, or in another of its sections, counts in the usual one, unless the directory shows them at the other: only the assignment allows their line, or else only the other team has someone listed just as they are, or rightly under them. A line that a usual colleague also has, and has to change, shows nothing.
- Someone on loan to another department may be left out of the directory, but then can't be anyone's manager. Someone from another department has to be listed only if people report to them.
- If lines that are each acceptable form a loop, as when someone acts above their own boss, the most senior person in the loop gets that day's manager, until no loop is left. They're corrected one by one, even if their team has a finding. If the manager is their other job's, their team changes too, and a step that renames the old one leaves them out. Someone who is only under the loop keeps their line.
- Steps are numbered in one safe order across both sections.

By name
- Two names are the same if they have the same words, each as often, in any order. Case and accents don't matter, and punctuation counts as a space.
- A name can match anyone who holds a position, or is acting or on loan here that day. They go by their position's name, or else their assignment's, and by their aliases.
- A row whose name matches several people is narrowed to those for whom its team is right, then its manager, from the same job, and then to those whom no other row matches alone after those two steps. A step that would leave nobody is skipped. If several remain, the run is refused.
- In those steps, a shared name in `manager` is right if any of its people is. Rows with shared names have no say in which official name a team's name stands for, and in a tie it's right for each.
- A shared name in `manager` means one who is right for that person, or else the only one listed in the row's team, under any of its names, or else nobody. One from either of the person's jobs will do. If several are right, we prefer one who fits the row's team, then one who is listed, then one who makes no loop, and then one who needs no explanation.
- Such a name isn't read as the only one in the row's team where that would close a loop inside the team. It matches nobody there, so a team that has a Marie Roy, and moved from another Marie Roy, is reported as moved.
- In matching, a manager who is left out for a loan to another department still counts as right. The line is then corrected as usual.
- A name that matches nobody is one person who has left. The report gives the name alone, as their first listing spells it, or else the first listing under them. A past or future assignment gives a reason if its own row has that name.
- The removal of such a row suggests an alias if exactly one of the people to be added has the row's team as a right one and shares a word with its name. The words of their aliases count.
- How a name is written needs no correction. An added row has the name that the report uses, and a changed or added `manager` cell has the name in the manager's own row.

Kept rows
- `--keep` takes a heading, and never a column's number. With `--by-name`, `employee` isn't needed, so it may be that column. A marked row needs the same cells as any other.
- By number, a person's first marked row is kept, and their other rows are duplicates. If they hold no position, each duplicate has its own step, with no reason.
- Being kept doesn't add anyone to the headcount, or make them a right manager. But someone from another department is added if a kept row is under them, and not if it only should be.
- Kept rows count as usual in deciding what happened to a team, in its size, and in the explained differences. What a step says to change leaves them out, and a step or a part of a split with nothing left is dropped.
- A team that matches no official team isn't reported if every line that it would remove is kept, or if all of its rows are.
- "Kept as listed" counts the kept rows that a run without `--keep` would change or remove. That includes a marked duplicate that's right.
- A correction that would close a loop through a kept row isn't made, and that alone doesn't make the exit code 1. The person gets another right manager, if one makes no loop. Their other job's managers are tried last, and change their team too. Otherwise the report names them, and they stay under the manager that they have, if that's nobody, or is one of the staff who is listed in the end and makes no loop. Failing that, they go to the nearest one above their own manager that day who makes no loop, or else to nobody. By name, those last two choices pass over anyone whose name is shared.
- In looking for such loops by name, a kept row under a shared name is under everyone of that name, unless just one of them is right for it.
- By name, a run is refused if a right manager is passed over for a loop through a kept row, and that loop has a shared name in a `name` or `manager` cell, or in a row to be added. Loops that overlap count as one, and the line given is that of its first kept row.
- A loop through a kept row stays if the directory already has it and its other lines are right. It's only broken if its most senior person isn't kept, and their manager that day makes no other loop. Nobody's right line gives way for a loop through a kept row that only a correction would close.
- Steps are in the order that they'd have without `--keep`, but one that would close a loop at its turn waits until after the rest.

Input
- Case, accents and punctuation don't matter in a heading, but one with no letter or digit only matches itself, apart from the spaces around it. A file is refused if it has a needed column twice, or a row that isn't blank and has more or fewer cells than the header.
- The positions file is refused if it has a loop, a repeated position, an unknown `reports_to`, or one employee in two positions.
- An assignment needs both dates. One in force is refused if it names an unknown position, or shares its person or its acting position with another in force.
- An acting appointment in the person's own position is ignored, and so is a loan to another department of someone who holds no position.
