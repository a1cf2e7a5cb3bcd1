The directory against the personnel system on 2027-01-08
Headcount: 15

Teams
  1. Outdated: "Pay Office" has the members of "Payroll". List 2 people under that name.
  2. Merged: "Web Team" and "Help Desk" are one team. List 4 people under "Digital Services".
  3. Moved: 3 people in "Vérification interne", from Omar Haddad (102) to Hélène Gagnon (101). Change the manager of 3 of them.

Individual corrections
  4. Nina Okafor (112): change manager from Hélène Gagnon (101) to Sara Wolfe (109). The directory skips a level that isn't vacant.
  5. Zoé Martin (115): remove the duplicate on line 17.
  6. Gil Fortin (099): remove line 18. They hold no position.

Explained, with nothing to correct
  Raj Patel (114) is acting in POL-1 from 2026-11-02 to 2027-02-26 (2 people).
  Paul Dubois (116) is on loan to another department from 2026-09-01 to 2027-08-31 (1 person).
  Kept as listed, though the personnel system differs (2 people).

Make the changes in the order of their numbers, so that none creates a reporting loop.
Line numbers are those of the original file, so blank a line and don't delete it.
