import ./runs { run_by_name }
import ./samples { named_files }
import ./worlds { Files }

test "names match in any order, case and accents, for visitors too" {
  files = named_files(
    "H,E,Pay,,\nM1,H,Pay,11,Bea Wu\nM2,H,Pay,12,Cy Ng",
    "",
    "11,acting,H,2026-11-01,2027-03-31,\n900,loan,W,2026-11-01,2027-03-31,Vi Singh",
  )
  listed = """
    name,team,manager
    "GAGNON, Helene",Office,
    "HADDAD, Omar",East,Hélène Gagnon
    "COTE, Jean Luc",West,helene gagnon
    "WU, Bea",Paie,Omar Haddad
    "NG, Cy",Pay,Bea Wu
    "SINGH, Vi",West,Jean-Luc Côté
    """
  expect run_by_name(Files { ..files, directory: listed }).printed == """
    The directory against the personnel system on 2027-01-08
    Headcount: 6

    Explained, with nothing to correct
      Bea Wu (11) is acting in H from 2026-11-01 to 2027-03-31 (1 person).
      Vi Singh (900) is on loan under W from 2026-11-01 to 2027-03-31 (1 person).
      Levels skipped for a vacancy in H (1 person).

    There's nothing to correct.

    """
}

const pay = "H,E,Pay,11,Bea Wu\nM1,H,Pay,12,Cy Ng"

test "a leaver is spelled as in their first listing, or else the first listing under them" {
  listings = """
    Bea Wu,Pay,ROY Al
    Cy Ng,Pay,FORTIN Gil
    Al Roy,East,Gil Fortin
    al roy,West,
    """
  expect run_by_name(named_files(pay, listings)).numbered() == [
    `Moved: 2 people in "Pay", from Al Roy to Omar Haddad (2). Change the manager of Bea Wu (11).`,
    "Cy Ng (12): change manager from FORTIN Gil to Bea Wu (11).",
    "Al Roy: remove line 7. They hold no position.",
    "Al Roy: remove line 8. They hold no position.",
  ]
}

test "a name is never taken for an employee number" {
  expect run_by_name(named_files(pay, "Bea Wu,Pay,Omar Haddad\nCy Ng,Pay,11")).numbered()
    == ["Cy Ng (12): change manager from 11 to Bea Wu (11)."]
}

test "a corrected manager is spelled as in the row that stays, and no number is written" {
  listed = """
    name;team;manager;employee
    Helene Gagnon;Office;;
    omar haddad;West;GAGNON Helene;2
    Haddad, Omar;East;GAGNON Helene;7
    Jean-Luc Côté;West;Hélène Gagnon;7
    NG Cy;Pay;Al Roy;

    """
  done = run_by_name(Files { ..named_files(pay, ""), directory: listed })
  expect done.corrected_file() == """
    name;team;manager;employee
    Helene Gagnon;Office;;
    Haddad, Omar;East;GAGNON Helene;7
    Jean-Luc Côté;West;Hélène Gagnon;7
    NG Cy;Pay;Bea Wu;
    Bea Wu;Pay;Haddad, Omar;

    """
}

test "moves, duplicates and leavers are found by name, and a past loan gives its reason" {
  positions = "A,W,Audit,21,Di Lund\nA1,A,Audit,22,Ed Bello\n{pay}\nM2,H,Pay,13,Mei Chen"
  listings = """
    Di Lund,Audit,Omar Haddad
    Ed Bello,Audit,Di Lund
    Al Roy,Pay,Omar Haddad
    Bea Wu,Pay,"ROY, Al"
    Cy Ng,Pay,Al Roy
    Mei Chen,Pay,al roy
    "Bello, Ed",Audit,Di Lund
    Vi Singh,West,Jean-Luc Côté
    """
  loan = "900,loan,W,2026-06-01,2026-12-31,{each("Vi Singh", "SINGH Vi")}"
  expect run_by_name(named_files(positions, listings, loan)).printed == """
    The directory against the personnel system on 2027-01-08
    Headcount: 8

    Teams
      2. Moved: 2 people in "Audit", from Omar Haddad (2) to Jean-Luc Côté (3). Change the manager of Di Lund (21).
      3. New manager: 3 people in "Pay", from Al Roy to Bea Wu (11). Change the manager of 2 of them.

    Individual corrections
      1. Bea Wu (11): change manager from Al Roy to Omar Haddad (2).
      4. Ed Bello (22): remove the duplicate on line 11.
      5. Al Roy: remove line 7. They hold no position.
      6. Vi Singh: remove line 12. They hold no position. The loan of Vi Singh ended on 2026-12-31.

    Make the changes in the order of their numbers, so that none creates a reporting loop.
    Line numbers are those of the original file, so blank a line and don't delete it.

    """
}

test "the future appointment of a manager who matches nobody is given as the reason" {
  acting = "900,acting,H,2027-02-01,2027-02-28,Vi Singh"
  expect run_by_name(named_files(pay, "Bea Wu,Pay,Omar Haddad\nCy Ng,Pay,SINGH Vi", acting))
      .numbered()
    == [
      "Cy Ng (12): change manager from SINGH Vi to Bea Wu (11). "
        + "The acting appointment of SINGH Vi doesn't start until 2027-02-01.",
    ]
}
