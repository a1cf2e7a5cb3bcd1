import ./runs { run_by_name }
import ./samples { named_files }
import ./worlds { Files }

test "names match in any order, case and accents, for visitors too" {
  files = named_files(
    "H,E,Pay,,\nM1,H,Pay,11,Bea Wu\nM2,H,Pay,12,Cy Ng",
    "",
    "11,acting,H,2026-11-01,2027-03-31,\n900,loan,W,2026-11-01,2027-03-31,Vi Singh",
  )
  listed = """
    name,team,manager
    "GAGNON, Helene",Office,
    "HADDAD, Omar",East,Hélène Gagnon
    "COTE, Jean Luc",West,helene gagnon
    "WU, Bea",Paie,Omar Haddad
    "NG, Cy",Pay,Bea Wu
    "SINGH, Vi",West,Jean-Luc Côté
    """
  expect run_by_name(Files { ..files, directory: listed }).printed == """
    The directory against the personnel system on 2027-01-08
    Headcount: 6

    Explained, with nothing to correct
      Bea Wu (11) is acting in H from 2026-11-01 to 2027-03-31 (1 person).
      Vi Singh (900) is on loan under W from 2026-11-01 to 2027-03-31 (1 person).
      Levels skipped for a vacancy in H (1 person).

    There's nothing to correct.

    """
}

const pay = "H,E,Pay,11,Bea Wu\nM1,H,Pay,12,Cy Ng"

test "a leaver is spelled as in their first listing, or else the first listing under them" {
  listings = """
    Bea Wu,Pay,ROY Al
    Cy Ng,Pay,FORTIN Gil
    Al Roy,East,Gil Fortin
    al roy,West,
    """
  expect run_by_name(named_files(pay, listings)).numbered() == [
    `Moved: 2 people in "Pay", from Al Roy to Omar Haddad (2). Change the manager of Bea Wu (11).`,
    "Cy Ng (12): change manager from FORTIN Gil to Bea Wu (11).",
    "Al Roy: remove line 7. They hold no position.",
    "Al Roy: remove line 8. They hold no position.",
  ]
}

test "a name is never taken for an employee number" {
  expect run_by_name(named_files(pay, "Bea Wu,Pay,Omar Haddad\nCy Ng,Pay,11")).numbered()
    == ["Cy Ng (12): change manager from 11 to Bea Wu (11)."]
}

test "a corrected manager is spelled as in the row that's kept, and no number is written" {
  listed = """
    name;team;manager;employee
    Helene Gagnon;Office;;
    omar haddad;West;GAGNON Helene;2
    Haddad, Omar;East;GAGNON Helene;7
    Jean-Luc Côté;West;Hélène Gagnon;7
    NG Cy;Pay;Al Roy;

    """
  done = run_by_name(Files { ..named_files(pay, ""), directory: listed })
  expect done.corrected_file() == """
    name;team;manager;employee
    Helene Gagnon;Office;;
    Haddad, Omar;East;GAGNON Helene;7
    Jean-Luc Côté;West;Hélène Gagnon;7
    NG Cy;Pay;Bea Wu;
    Bea Wu;Pay;Haddad, Omar;

    """
}
