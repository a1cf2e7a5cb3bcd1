import ./samples { compare, january }

fn report_on(changes: [Str], assigned: Str) -> Text {
  both = compare(changes, assigned)
  render(both, plan.make(both))
}

test "the report has teams, then individuals, then what's explained" {
  changes = ["cy,Cy,Payroll,ivy", "di", "ed,Ed,Policy,ann", "jo,Jo,Policy,ed", "x,X,Audit,bo"]
  expect report_on(changes, "ed,acting,POL,{january},\ndi,loan,,{january},") == """
    The directory against the personnel system on 2027-01-08
    Headcount: 9

    Teams
      1. Moved: 1 person in "Payroll", from Ivy (ivy) to Bo (bo). Change the manager of Cy (cy).

    Individual corrections
      2. X (x): remove line 11. They hold no position.

    Explained, with nothing to correct
      Ed (ed) is acting in POL from 2027-01-01 to 2027-01-31 (2 people).
      Di (di) is on loan to another department from 2027-01-01 to 2027-01-31 (1 person).
      Levels skipped for a vacancy in AUD (3 people).

    Make the changes in the order of their numbers, so that none creates a reporting loop.
    Line numbers are those of the original file, so blank a line and don't delete it.

    """
}

test "an assignment that the directory doesn't show has nothing to explain" {
  expect not report_on([], "ed,acting,POL,{january},").contains("acting")
}

test "a report that names a line to remove ends by saying not to delete it" {
  // The line is a leaver's, a duplicate, or that of a team that no longer exists.
  changes = each(
    ["x,X,Audit,bo", "y,Y,Audit,bo"],
    ["ed,Ed,Payroll,cy", "ed,Ed,Paie,cy"],
    ["x,X,Y2K,bo", "y,Y,Y2K,bo"],
  )
  expect report_on(changes, "").ends_with("""

    Make the changes in the order of their numbers, so that none creates a reporting loop.
    Line numbers are those of the original file, so blank a line and don't delete it.

    """)
}
