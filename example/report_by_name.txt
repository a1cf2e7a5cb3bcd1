The directory against the personnel system on 2027-01-08
Headcount: 15

Teams
  1. Outdated: "Pay Office" has the members of "Payroll". List 3 people under that name.
  2. Merged: "Web Team" and "Help Desk" are one team. List 4 people under "Digital Services".
  3. Moved: 3 people in "Vérification interne", from Omar Haddad (102) to Hélène Gagnon (101). Change the manager of 3 of them.

Individual corrections
  4. Nina Okafor (112): change manager from Hélène Gagnon (101) to Sara Wolfe (109). The directory skips a level that isn't vacant.
  5. Zoé Martin (115): add to "Strategic Policy", reporting to Raj Patel (114).
  6. Zo Martin: remove line 16. They hold no position. If this is Zoé Martin (115), add an alias instead.
  7. Gil Fortin: remove line 17. They hold no position.

Explained, with nothing to correct
  Raj Patel (114) is acting in POL-1 from 2026-11-02 to 2027-02-26 (1 person).
  Paul Dubois (116) is on loan to another department from 2026-09-01 to 2027-08-31 (1 person).

Make the changes in the order of their numbers, so that none creates a reporting loop.
Line numbers are those of the original file, so blank a line and don't delete it.
