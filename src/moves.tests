import ./samples { findings, january }

const audit_under_ivy: [Str] = [
  "flo,Flo,Audit,ivy", "gus,Gus,Vérification,ivy", "hal,Hal,Audit,ivy",
]

test "a team that moved with its manager is reported once" {
  expect findings(["cy,Cy,Payroll,ivy"])
    == [`Moved: 3 people in "Payroll", from Ivy (ivy) to Bo (bo). Change the manager of Cy (cy).`]
}

test "so is a team with no manager, in two languages, even if someone is acting in it" {
  assigned = each(
    "",
    "flo,acting,AUD,{january},",
    "flo,acting,PAY,{january},",
    "zed,acting,AUD,{january},Zed",
  )
  expect findings(audit_under_ivy, assigned)
    == [`Moved: 3 people in "Audit", from Ivy (ivy) to Bo (bo). Change the manager of 3 of them.`]
}

test "so is a team of one" {
  expect findings(["bo,Bo,Financial Services,ivy"]) == [
    `Moved: 1 person in "Financial Services", from Ivy (ivy) to Ann (ann). Change the manager of Bo (bo).`,
  ]
}

test "teams that took the same route are one finding" {
  expect findings(audit_under_ivy + ["cy,Cy,Payroll,ivy"]) == [
    `Moved: 3 people in "Payroll" and 3 people in "Audit", from Ivy (ivy) to Bo (bo). Change the manager of 4 of them.`,
  ]
}

test "what a move doesn't explain remains as an individual correction" {
  expect findings(["cy,Cy,Payroll,ivy", "di,Di,Payroll,jo"]) == [
    `Moved: 3 people in "Payroll", from Ivy (ivy) to Bo (bo). Change the manager of Cy (cy).`,
    "Di (di): change manager from Jo (jo) to Cy (cy).",
  ]
}

test "a minority hasn't moved the team" {
  expect findings(["flo,Flo,Audit,ivy"]) == ["Flo (flo): change manager from Ivy (ivy) to Bo (bo)."]
}

test "a team whose manager has left gets one finding, and hasn't moved" {
  expect findings(["flo,Flo,Audit,x", "gus,Gus,Audit,x", "hal,Hal,Audit,x", "x,X,Audit,bo"]) == [
    `New manager: 3 people in "Audit", from employee x to Bo (bo). Change the manager of 3 of them.`,
    "X (x): remove line 12. They hold no position.",
  ]
}

test "a move waits for the correction that keeps it from closing a loop" {
  expect findings(["cy,Cy,Payroll,ann", "bo,Bo,Policy,di"]).map(step => step[..5])
    == ["Bo (b", "Moved"]
}
