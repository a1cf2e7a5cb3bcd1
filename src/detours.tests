import ./keeping { keeping, with_notes }
import ./runs { run_by_name }
import ./samples { january, named_files }

const cy_under_di = "cy,Cy,Payroll,di,keep"

const di_held_back =
  "  Di (di) can't be listed under Cy (cy), since a kept row would make that a loop.\n"

test "a change that would close a loop through a kept row is held back, and the report says so" {
  done = keeping([cy_under_di, each("di,Di,Payroll,bo", "di,Di,Payroll,ivy", "di,Di,Payroll,")])
  expect done.steps.is_empty()
  expect done.printed.contains("{di_held_back}  Kept as listed, ")
}

test "that's so too if the loop would go through a kept row for someone who doesn't work here" {
  done = keeping(["cy,Cy,Payroll,zed,keep", "zed,Zed,Payroll,di,keep", "di,Di,Payroll,bo"])
  expect done.steps.is_empty() and done.printed.contains(di_held_back)
}

test "the rest of the row is corrected, and so is the rest of a team that moved" {
  expect keeping([cy_under_di, "di,Di,Policy,ivy"]).numbered()
    == [`Di (di): change team from "Policy" to "Payroll".`]
  expect keeping([
    "bo,Bo,Financial Services,flo,keep",
    "flo,Flo,Audit,ivy",
    "gus,Gus,Audit,ivy",
    "hal,Hal,Audit,ivy",
  ]).numbered()
    == [`Moved: 3 people in "Audit", from Ivy (ivy) to Bo (bo). Change the manager of 2 of them.`]
}

test "someone who can't stay where they are goes to the nearest manager above who makes no loop" {
  expect keeping([cy_under_di, "di"]).numbered()
    == [`Di (di): add to "Payroll", reporting to Bo (bo).`]
  expect keeping([cy_under_di, "di,Di,Payroll,zed"]).numbered()
    == ["Di (di): change manager from employee zed to Bo (bo)."]
  expect keeping([cy_under_di, "di,Di,Payroll,ed"]).numbered()
    == ["Di (di): change manager from Ed (ed) to Bo (bo)."]
  expect keeping(["ann,Ann,Head Office,di,keep", "di"]).numbered()
    == [`Di (di): add to "Payroll", reporting to nobody.`]
}

test "by name, that passes over a manager whose name is shared" {
  files = named_files(
    "E1,E,East,4,Al Roy\nE2,E1,East,5,Mei Chen\nW1,W,West,6,Omar Haddad",
    "Al Roy,East,Mei Chen,keep\nOmar Haddad,West,Jean-Luc Côté",
  )

  expect run_by_name(with_notes(files), keep: "note").numbered()
    == [`Mei Chen (5): add to "East", reporting to Hélène Gagnon (1).`]
}

test "another manager who is right is used if there is one" {
  done = keeping(["jo,Jo,Policy,cy,keep", "cy,Cy,Payroll,ed"], "jo,acting,FIN,{january},")
  expect done.numbered() == ["Cy (cy): change manager from Ed (ed) to Bo (bo)."]
  expect not done.printed.contains("can't be listed")
}

test "a loop that's already there stays if its other lines are right" {
  expect keeping([cy_under_di, each("di,Di,Payroll,cy", "di,Di,Payroll,cy,keep")]).steps.is_empty()
}

test "someone who acts above their own boss is only corrected if the boss's row leads to them" {
  acting = "di,acting,FIN,{january},"
  expect keeping(["cy,Cy,Payroll,ivy,keep"], acting).steps.is_empty()
  expect keeping([cy_under_di], acting).numbered() == [
    `Di (di): change team from "Paie" to "Services financiers"; change manager from Cy (cy) to Ann (ann). `
      + "Their usual line would lead into a loop while an assignment lasts.",
  ]
}

test "someone who can't make their team's move tries that day's manager, as on a second run" {
  done = keeping(["ann,Ann,Head Office,di,keep", "cy,Cy,Payroll,ivy"], "di,acting,FIN,{january},")
  expect done.numbered() == [
    "Di (di): change manager from Cy (cy) to nobody. Their usual line would lead into a loop while an assignment lasts.",
    "Cy (cy): change manager from Ivy (ivy) to Di (di).",
  ]
}

test "by name, a kept row under a shared name that isn't right is under each of its people" {
  positions = "E1,E,East,4,Al Roy\nE2,E1,East,5,Mei Chen\nE3,E2,East,6,Li Wu\nE4,E,East,7,Li Wu"
  listings = "Al Roy,East,Li Wu,keep\nMei Chen,East,Omar Haddad\nLi Wu,East,Mei Chen"

  // At first the name is read as the only one in the team, and once the other is added it isn't.
  done = run_by_name(
    with_notes(named_files(positions, listings + each("", "\nLi Wu,East,Omar Haddad"))),
    keep: "note",
  )
  expect done.printed.contains("Mei Chen (5) can't be listed under Al Roy (4)")
}
