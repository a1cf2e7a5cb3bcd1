import server/scenarios { write_file }
import ./commands { on_machine, reported, run_on }
import ./samples { findings, january }

test "an acting manager who is shown too early or too late is named, with the date" {
  changes = ["ed,Ed,Policy,ann", "jo,Jo,Policy,ed"]
  assigned = "ed,acting,POL,2020-01-01,2020-06-30,\ned,acting,POL,{january},"
  expect findings(changes, assigned, each("2027-01-01", "2027-01-31")).is_empty()

  (day, when) =
    each(("2026-12-31", "doesn't start until 2027-01-01"), ("2027-02-01", "ended on 2027-01-31"))
  expect findings(changes, assigned, day) == [
    "Jo (jo): change manager from Ed (ed) to Ivy (ivy). The acting appointment of Ed (ed) {when}.",
    "Ed (ed): change team from \"Policy\" to \"Payroll\"; change manager from Ann (ann) to Cy (cy). "
      + "The acting appointment of Ed (ed) {when}.",
  ]
}

test "a loan that has ended is named, whichever way it went" {
  expect findings(
    ["di", "zed,Zed,Policy,ivy"],
    "di,loan,,{january},\nzed,loan,POL,{january},Zed",
    "2027-02-01",
  )
    == [
      `Di (di): add to "Payroll", reporting to Cy (cy). The loan of Di (di) ended on 2027-01-31.`,
      "Zed (zed): remove line 11. They hold no position. The loan of employee zed ended on 2027-01-31.",
    ]
}

test "an old assignment that has nothing to do with a difference isn't named" {
  assigned = "ed,acting,AUD,{january},\njo,acting,GONE,{january},"
  expect findings(["jo,Jo,Policy,ed"], assigned, "2027-02-01")
    == ["Jo (jo): change manager from Ed (ed) to Ivy (ivy)."]
}

test "an old assignment isn't named for a team that's right anyway, and changes for a loop" {
  assigned = "di,acting,FIN,{january},\ndi,acting,PAY,2026-01-01,2026-01-31,"
  expect findings(["cy,Cy,Payroll,di"], assigned) is [only]
    and only.ends_with("(ann). Their usual line would lead into a loop while an assignment lasts.")
}

test "a line that skips a manager who is there says so" {
  expect findings(["jo,Jo,Policy,ann"]) == [
    "Jo (jo): change manager from Ann (ann) to Ivy (ivy). The directory skips a level that isn't vacant.",
  ]
}

test "a loan explains a line on its first day, and an appointment explains none the day before"
    with scenarios {
  official = """
    position,reports_to,team,employee,name
    DM,,Office,1,Dana Fox
    F,DM,Finance,2,Omar Haddad
    P,F,Payroll,3,Lucie Roy
    P1,P,Payroll,4,Tom Singh
    P2,P,Payroll,5,Mei Chen
    P3,P,Payroll,6,Al Wu
    P4,P,Payroll,7,Zoé Martin
    """
  listed = """
    employee,name,team,manager
    1,Dana Fox,Office,
    2,Omar Haddad,Finance,1
    4,Tom Singh,Payroll,2
    5,Mei Chen,Payroll,2
    6,Al Wu,Payroll,1
    7,Zoé Martin,Payroll,4
    """
  assigned = """
    employee,kind,position,start,end
    3,loan,,2027-01-08,2027-06-30
    4,acting,P,2027-01-09,2027-06-30
    """
  body = """
    Individual corrections
      1. Al Wu (6): change manager from Dana Fox (1) to Omar Haddad (2). The directory skips a level that isn't vacant.
      2. Zoé Martin (7): change manager from Tom Singh (4) to Omar Haddad (2). The acting appointment of Tom Singh (4) doesn't start until 2027-01-09.

    Explained, with nothing to correct
      Lucie Roy (3) is on loan to another department from 2027-01-08 to 2027-06-30 (3 people).

    Make the changes in the order of their numbers, so that none creates a reporting loop.
    """

  on_machine(() => {
    write_file("assignments.csv", assigned)
    expect run_on(official, listed, "--assignments assignments.csv") == reported(1, 6, body)
  })
}
