# Notes

## Open questions about the spec
- **Which version is right?** We take the personnel system as the authority, so every correction is to the directory.
- **Is a skipped level an error?** We allow it when the skipped manager's position is vacant, or its holder is acting elsewhere or on loan. Skipping a manager who is there gets a correction.
- **Must the directory show an acting appointment or a loan?** We say no. Between its dates, either the temporary or the usual arrangement is accepted.
- **How is a person recognized in both files?** By an employee number that both have. Names aren't compared.
- **Who is in the headcount?** The people who work in the department that day: those on loan from elsewhere count, and those on loan to elsewhere don't.

## Rules that must always hold
1. A team that moved intact is reported once, with no finding for each member.
2. An acting appointment or a loan explains a difference only between its dates, both included.
3. Corrections never create a reporting loop, even partway through them.
4. Nobody is counted twice in the headcount, or listed twice in the corrected directory.
5. The corrections are complete: once they're made, a second run finds nothing to correct.
6. A directory that agrees with the personnel system, in either language, gets no corrections.
