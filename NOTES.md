# Notes

## Open questions about the spec
- **How do sections of one person move?** Only a section of two or more can move on its own, but a team with no manager's position is all sections of one. We judge those together (see Teams below). So rule 1 holds for such a team beside a larger section, but not beside another team like it, since nothing tells their people apart: three who moved beside two who stayed read as "Moved: 5 people", and two beside two get individual corrections. So does a team of one that moved beside one of its name. The alternative is to count only the sections that need the change, which would alter the number for any such team that's partly corrected.
- **Whom does a promotion count in a team of several sections?** We leave out the sections of two or more that have no part in it, as we do for a new manager from another team. The alternative is to count the whole team.

## Rules that must always hold
1. A team that moved intact is reported once, as moved, with its own number of people and no finding for each member, whatever other teams are called, and even beside one of its name.
2. An acting appointment or a loan explains a difference only between its dates, both included.
3. Corrections never create a reporting loop, even partway through them.
4. Nobody is counted twice in the headcount, or listed twice in the corrected directory.
5. The corrections are complete: once they're made, a second run finds nothing to correct.
6. A directory that agrees with the personnel system, in either language, gets no corrections, also where teams share a name.
7. Adding or dropping leading zeros changes nothing but how a number is written.

## Other rules
Authority
- The personnel system is the authority, so every correction is to the directory.
- A skipped level is allowed when the skipped manager's position is vacant, or its holder is acting elsewhere or on loan. Skipping a manager who is there gets a correction.
- The directory needn't show an acting appointment or a loan. Between its dates, either the temporary or the usual arrangement is accepted.

Names
- Case and accents never matter in a team's name, and punctuation counts as a space. So "I.T." isn't "IT".
- Glossary rows chain: two terms that share a translation mean the same.
- A phrase in the glossary doesn't also match word by word: the longest term wins, from the left. So with a row for "Internal Audit" and "Audit interne", "Vérification interne" needs a row too, even if both of its words have one.
- Positions with the same team name are one official team if one reports directly to the other, both report directly to the same position, or both are at the top. These links chain, and vacant positions count. Otherwise they're separate teams that share a name, which we call namesakes.
- Official names are compared by spelling. So linked positions with some in English and some in French are judged and counted as two teams. Either name is accepted for the people of both.
- A directory name that's spelled like an official one stands for it. Otherwise the glossary is tried, ignoring word order and linking words such as "of" and "de". The name is then right for the members of every team that has it.
- A lone A, D, L or S inside a name is part of it. It's only taken for a linking word if nothing else matches, and then in just one of the two names. So "Sector A Support" isn't right for "Sector D Support", though "Sector Support" is.
- A name that translates several official ones is right for the members of each, as "Sécurité" is for "Safety" and "Security". If those only differ in word order or linking words, the members decide on one. An official name is only right for another if the glossary has them in different languages. Under such a name, someone who works in both teams counts in the one that allows their line, or else the one spelled so, or else their usual one, and a manager who has left counts with the first person under them.
- A correction names a team by the first name that the directory has for it, or else by its official one. Namesakes are all called the same. The report is in English.

Teams
- People change teams as a group if they're more than half of their directory team, or more than half of their official team's listed people. That takes at least two, unless the directory's name matches no official team.
- Someone who is acting or on loan in a team of another name counts for the one that their listing names. If it names neither, they count for the one that more of their directory team work in, and in a tie for neither.
- A directory team that goes as a whole to one official team is outdated, or merged if another directory team has that team's people too. One that keeps people of its own, or goes to several teams, is split.
- Each namesake is judged and counted on its own people, and sharing a name never makes teams merged or split. One old name that covers several is one outdated finding, even if each has one person. Those that are merged from the same directory teams share a finding too, and a split gives one number for them all.
- If one old name covers several namesakes, and one of them also has people under another name, that one is reported as merged, and the rest as one outdated finding.
- A team has moved if more than half of the lines that lead out of it need the same change of manager. Teams with the same change share a finding. One person is a team only if nobody else in their official team is listed.
- A position that reports outside its team, filled or vacant, is a section, with the team's positions under it. For names, merges and splits, the sections are one team.
- A section with two or more listed people moves on its own if more than half of the lines that lead out of it need the same change, and with its team if just half need the team's. Otherwise it stayed: a move doesn't count its people, and its wrong lines are individual corrections. Sections of one team that need the same change share one finding and one number.
- A section of one person joins a larger one that needs the same change. Otherwise a team's sections of one go together. They move if two or more lines lead out of them and all need the same change. They're counted with their team's finding, unless that's a move that none of them needs, and one of their lines shows that they stayed.
- A line to one of the team's own people who is shown away on assignment doesn't lead out of it, unless they're acting above it, or those who need the change could report to that person too.
- That finding is called "New manager" if the old or the new manager is in the team itself, and not in a namesake. An old manager in a section that doesn't share the finding is outside it too. If only one person needs a "New manager" change, it's an individual correction. An old manager who has left or is in the wrong team is placed among namesakes and sections by whom they're listed under.
- A new manager who is already listed in the team gets one "New manager" finding if at least two of its people need the same change, and they're more than half of its people listed under the old manager, not counting the new one. Its number is the team's, with the new manager. It may come as well as a move of that team.
- A team hasn't moved intact if an assignment mixes up who is in it and who is above it: its old manager now acts in it, one of its people acts above it, or some are listed under an acting head who is still listed in another team. These rules apply as usual, and may give a "New manager" finding or individual corrections.
- A team that was both renamed and moved has a finding for each. But if all of its people also work in one other team, nothing says which team it was, and they're corrected one by one.
- A team that moved goes to an acting manager if the directory shows them acting: their listing needs the appointment, or it fits the appointment and someone is listed under them because of it. An individual is corrected to whoever is doing the manager's job that day.

People
- A person is recognized by an employee number that both files have. Names aren't compared.
- A lost or extra zero needs no correction, and the corrected directory leaves that cell alone.
- The report, and any cell that's changed or added, write a number as the positions file does, or else as the assignment in force does, unless it's ignored, or else as the directory does. There the person's first listing decides, or else the first listing under them.
- A second listing is a duplicate, even if it's in the other language.
- The headcount is the people who work in the department that day: those on loan from elsewhere count, and those on loan to elsewhere don't.
- Of a person's listings, we keep the one with the right team, then the right manager, then the first.
- Someone who is acting or on loan in a namesake of their usual team, or in another of its sections, counts in the usual one, unless the directory shows them at the other: only the assignment allows their line, or else only the other team has someone listed just as they are, or rightly under them. A line that a usual colleague also has, and has to change, shows nothing.
- Someone on loan to another department may be left out of the directory, but then can't be anyone's manager. Someone from another department has to be listed only if people report to them.
- If lines that are each acceptable form a loop, as when someone acts above their own boss, people in or under the loop get that day's managers, the most senior first, until it's broken. They're corrected one by one, even if their team has a finding.
- Steps are numbered in one safe order across both sections.

Input
- Case, accents and punctuation don't matter in a heading. A file is refused if it has a needed column twice, or a row that isn't blank and has more or fewer cells than the header.
- The positions file is refused if it has a loop, a repeated position, an unknown `reports_to`, or one employee in two positions.
- An assignment needs both dates. One in force is refused if it names an unknown position, or shares its person or its acting position with another in force.
- An acting appointment in the person's own position is ignored, and so is a loan to another department of someone who holds no position.
