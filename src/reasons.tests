import ./samples { findings, january }

test "an acting manager who is shown too early or too late is named, with the date" {
  changes = ["ed,Ed,Policy,ann", "jo,Jo,Policy,ed"]
  assigned = "ed,acting,POL,2020-01-01,2020-06-30,\ned,acting,POL,{january},"
  expect findings(changes, assigned, each("2027-01-01", "2027-01-31")).is_empty()

  (day, when) =
    each(("2026-12-31", "doesn't start until 2027-01-01"), ("2027-02-01", "ended on 2027-01-31"))
  expect findings(changes, assigned, day) == [
    "Jo (jo): change manager from Ed (ed) to Ivy (ivy). The acting appointment of Ed (ed) {when}.",
    "Ed (ed): change team from \"Policy\" to \"Payroll\"; change manager from Ann (ann) to Cy (cy). "
      + "The acting appointment of Ed (ed) {when}.",
  ]
}

test "a loan that has ended is named, whichever way it went" {
  expect findings(
    ["di", "zed,Zed,Policy,ivy"],
    "di,loan,,{january},\nzed,loan,POL,{january},Zed",
    "2027-02-01",
  )
    == [
      `Di (di): add to "Payroll", reporting to Cy (cy). The loan of Di (di) ended on 2027-01-31.`,
      "Zed (zed): remove line 11. They hold no position. The loan of employee zed ended on 2027-01-31.",
    ]
}

test "an old assignment that has nothing to do with a difference isn't named" {
  assigned = "ed,acting,AUD,{january},\njo,acting,GONE,{january},"
  expect findings(["jo,Jo,Policy,ed"], assigned, "2027-02-01")
    == ["Jo (jo): change manager from Ed (ed) to Ivy (ivy)."]
}

test "nor is one that would allow a team which is right anyway, and changes for a loop" {
  assigned = "di,acting,FIN,{january},\ndi,acting,PAY,2026-01-01,2026-01-31,"
  expect findings(["cy,Cy,Payroll,di"], assigned) is [only]
    and only.ends_with("(ann). Their usual line would lead into a loop while an assignment lasts.")
}

test "a line that skips a manager who is there says so" {
  expect findings(["jo,Jo,Policy,ann"]) == [
    "Jo (jo): change manager from Ann (ann) to Ivy (ivy). The directory skips a level that isn't vacant.",
  ]
}
