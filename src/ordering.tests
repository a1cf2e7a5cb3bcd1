import server/scenarios
import ./commands { on_machine, reported, run_on }
import ./runs { keeping }

test "the steps are in their usual order, wherever a kept row is listed" {
  others: List<Str> = ["di,Di,Payroll,ed", "jo,Jo,Policy,bo", "zed,Zed,Policy,ivy"]
  manager = each("", "ann", "jo", "zed")
  expect keeping(others + ["cy,Cy,Payroll,{manager},keep"]).numbered() == keeping(others).numbered()
}

test "a change waits for the removal of a leaver who would be in its loop" {
  done = keeping(["cy,Cy,Payroll,zed,keep", "zed,Zed,Policy,di", "di,Di,Payroll,ivy"])
  expect done.numbered() == [
    "Zed (zed): remove line 12. They hold no position.",
    "Di (di): change manager from Ivy (ivy) to Cy (cy).",
  ]
}

test "a team that moved waits as a whole for a correction further down" {
  done = keeping([
    "bo,Bo,Financial Services,di,keep",
    "di,Di,Payroll,gus",
    "cy,Cy,Payroll,,keep",
    "flo,Flo,Audit,ivy",
    "gus,Gus,Audit,ivy",
    "hal,Hal,Audit,ivy",
  ])

  expect done.numbered() == [
    "Di (di): change manager from Gus (gus) to Cy (cy).",
    `Moved: 3 people in "Audit", from Ivy (ivy) to Bo (bo). Change the manager of 3 of them.`,
  ]
}

test "a removal comes first if a kept row under that leaver would put a correction in a loop"
    with scenarios {
  official = """
    position,reports_to,team,employee,name
    DM,,Office,1,Dana Fox
    F,DM,Finance,2,Omar Haddad
    P,F,Payroll,3,Lucie Roy
    P1,P,Payroll,4,Tom Singh
    P2,P,Payroll,5,Mei Chen
    """
  listed = """
    employee,name,team,manager,note
    1,Dana Fox,Office,,
    2,Omar Haddad,Finance,1,
    3,Lucie Roy,Payroll,99,late
    4,Tom Singh,Payroll,1,
    5,Mei Chen,Payroll,3,
    99,Gil Fortin,Finance,4,
    """
  body = """
    Individual corrections
      1. Gil Fortin (99): remove line 7. They hold no position.
      2. Tom Singh (4): change manager from Dana Fox (1) to Lucie Roy (3). The directory skips a level that isn't vacant.

    Explained, with nothing to correct
      Kept as listed, though the personnel system differs (1 person).

    Make the changes in the order of their numbers, so that none creates a reporting loop.
    Line numbers are those of the original file, so blank a line and don't delete it.
    """

  on_machine(() => {
    expect run_on(official, listed, "--keep note") == reported(1, 5, body)
  })
}
