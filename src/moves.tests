import server/scenarios { CommandResult, write_file }
import ./commands { on_machine, run_on }
import ./runs { run_files }
import ./samples { files_of, findings, january }

const audit_under_ivy: [Str] = [
  "flo,Flo,Audit,ivy", "gus,Gus,Vérification,ivy", "hal,Hal,Audit,ivy",
]

test "a team that moved with its manager is reported once" {
  expect findings(["cy,Cy,Payroll,ivy"])
    == [`Moved: 3 people in "Payroll", from Ivy (ivy) to Bo (bo). Change the manager of Cy (cy).`]
}

test "a team with no manager moves as one, in two languages, even if someone is acting in it" {
  assigned = each(
    "",
    "flo,acting,AUD,{january},",
    "flo,acting,PAY,{january},",
    "zed,acting,AUD,{january},Zed",
  )
  expect findings(audit_under_ivy, assigned)
    == [`Moved: 3 people in "Audit", from Ivy (ivy) to Bo (bo). Change the manager of 3 of them.`]
}

test "a team that moved under the position in which one of its members acts is reported once" {
  expect findings(audit_under_ivy, "flo,acting,FIN,{january},")
    == [`Moved: 3 people in "Audit", from Ivy (ivy) to Bo (bo). Change the manager of 3 of them.`]
  expect findings(["cy,Cy,Payroll,ivy"], "di,acting,FIN,{january},")
    == [`Moved: 3 people in "Payroll", from Ivy (ivy) to Bo (bo). Change the manager of Cy (cy).`]
}

test "a team goes to an acting manager whom the directory shows" {
  expect findings(["cy,Cy,Payroll,ivy", "jo,Jo,Financial Services,ann"], "jo,acting,FIN,{january},")
    == [`Moved: 3 people in "Payroll", from Ivy (ivy) to Jo (jo). Change the manager of Cy (cy).`]

  // Flo's line, to Ann, only shows that she's acting if her team does too.
  (team, size, to) = each(("Financial Services", 2, "Flo (flo)"), ("Audit", 3, "Bo (bo)"))
  changes: List<Str> = ["flo,Flo,{team},ann", "gus,Gus,Audit,ann", "hal,Hal,Audit,ann"]
  expect findings(changes, "flo,acting,FIN,{january},").map(step => copy step.cut('.').0)
    == ["Moved: {size} people in \"Audit\", from Ann (ann) to {to}"]
}

test "a member whose line only fits their job elsewhere moves with the team that they're listed in" {
  changes = ["flo,Flo,Audit,ann", "gus,Gus,Audit,ann", "hal,Hal,Audit,ann"]
  assigned = "flo,acting,POL,{january},\ngus,loan,DM,{january},"
  expect findings(changes, assigned).map(step => copy step.cut('.').0)
    == [`Moved: 3 people in "Audit", from Ann (ann) to Bo (bo)`]
}

test "a line to a colleague who is listed elsewhere for an assignment doesn't count against a move" {
  // Di and Ed are still listed under Cy, and Cy is listed at Policy.
  official = """
    position,reports_to,team,employee,name
    A,,Office,ann,Ann
    B,A,Policy,bo,Bo
    P,A,Pay,,
    C,P,Pay,cy,Cy
    D,C,Pay,di,Di
    E,C,Pay,ed,Ed
    F,P,Pay,flo,Flo
    G,P,Pay,gus,Gus
    """
  listed = """
    employee,name,team,manager
    ann,Ann,Office,
    bo,Bo,Policy,ann
    cy,Cy,Policy,bo
    di,Di,Pay,cy
    ed,Ed,Pay,cy
    flo,Flo,Pay,bo
    gus,Gus,Pay,bo
    """
  expect run_files(files_of(official, listed, "cy,loan,B,{january},")).numbered()
    == [`Moved: 4 people in "Pay", from Bo (bo) to Ann (ann). Change the manager of 2 of them.`]
}

test "a line to the team's own manager counts against a move, though they're listed elsewhere" {
  expect findings(["cy,Cy,Policy,ivy", "di,Di,Payroll,jo"], "cy,loan,POL,{january},")
    == ["Di (di): change manager from Jo (jo) to Bo (bo)."]
}

test "a line to the team's acting manager counts against a move, if they aren't listed in it yet" {
  changes = ["cy,Cy,Payroll,ivy", "di,Di,Payroll,jo", "ed,Ed,Payroll,jo"]
  expect findings(changes, "jo,acting,PAY,{january},")
    == ["Cy (cy): change manager from Ivy (ivy) to Bo (bo)."]
}

test "a unit of one person can move" {
  expect findings(["bo,Bo,Financial Services,ivy"]) == [
    `Moved: 1 person in "Financial Services", from Ivy (ivy) to Ann (ann). Change the manager of Bo (bo).`,
  ]
}

test "teams that took the same route are one finding" {
  expect findings(audit_under_ivy + ["cy,Cy,Payroll,ivy"]) == [
    `Moved: 3 people in "Payroll" and 3 people in "Audit", from Ivy (ivy) to Bo (bo). Change the manager of 4 of them.`,
  ]
}

test "what a move doesn't explain remains as an individual correction" {
  expect findings(["cy,Cy,Payroll,ivy", "di,Di,Payroll,jo"]) == [
    `Moved: 3 people in "Payroll", from Ivy (ivy) to Bo (bo). Change the manager of Cy (cy).`,
    "Di (di): change manager from Jo (jo) to Cy (cy).",
  ]
}

test "someone who is listed in another team isn't counted in the move" {
  expect findings(["cy,Cy,Payroll,ivy", "ed,Ed,Policy,cy"]) == [
    `Moved: 2 people in "Payroll", from Ivy (ivy) to Bo (bo). Change the manager of Cy (cy).`,
    `Ed (ed): change team from "Policy" to "Payroll".`,
  ]
}

test "a minority hasn't moved the team" {
  expect findings(["flo,Flo,Audit,ivy"]) == ["Flo (flo): change manager from Ivy (ivy) to Bo (bo)."]
}

test "a team whose manager has left gets one finding, and hasn't moved" {
  expect findings(["flo,Flo,Audit,x", "gus,Gus,Audit,x", "hal,Hal,Audit,x", "x,X,Audit,bo"]) == [
    `New manager: 3 people in "Audit", from employee x to Bo (bo). Change the manager of 3 of them.`,
    "X (x): remove line 12. They hold no position.",
  ]
}

test "a move waits for the correction that keeps it from closing a loop" {
  expect findings(["cy,Cy,Payroll,ann", "bo,Bo,Policy,di"]).map(step => step[..5])
    == ["Bo (b", "Moved"]
}

test "a team goes to an acting manager who is listed under another acting manager" {
  // Flo acts as the head of Audit, and Gus as her deputy, to whom Pay now reports.
  official = """
    position,reports_to,team,employee,name
    A,,Office,ann,Ann
    HEAD,A,Audit,,
    DEPUTY,HEAD,Audit,,
    F,HEAD,Audit,flo,Flo
    H,HEAD,Audit,hal,Hal
    G,H,Audit,gus,Gus
    C,DEPUTY,Pay,cy,Cy
    """
  listed = """
    employee,name,team,manager
    ann,Ann,Office,
    flo,Flo,Audit,ann
    gus,Gus,Audit,flo
    hal,Hal,Audit,flo
    cy,Cy,Pay,hal
    """
  assigned = "flo,acting,HEAD,{january},\ngus,acting,DEPUTY,{january},"
  printed = run_files(files_of(official, listed, assigned)).printed
  expect printed.contains(`1. Moved: 1 person in "Pay", from Hal (hal) to Gus (gus).`)
  expect printed.contains("Gus (gus) is acting in DEPUTY")
}

test "a team goes to someone who acts as their own team's head, and has its people listed under them" {
  official = samples.department.replace("POL,DM", "POL,AUD")
  listed = samples.directory_with(["gus,Gus,Audit,flo", "hal,Hal,Audit,flo"])
  files = files_of(official, listed, "flo,acting,AUD,{january},", samples.terms)
  expect run_files(files).numbered().map(step => copy step.cut('.').0)
    == [`Moved: 2 people in "Policy", from Ann (ann) to Flo (flo)`]
}

test "a move is found though the acting head's usual manager is the team's old one" with scenarios {
  official = """
    position,reports_to,team,employee,name
    DM,,Office,1,Dana Fox
    E,DM,East,2,Omar Haddad
    E1,E,East,6,Al Wu
    W,DM,West,3,Lucie Roy
    A,W,Audit,,
    A1,A,Audit,4,Tom Singh
    A2,A,Audit,5,Mei Chen
    """
  listed = """
    employee,name,team,manager
    1,Dana Fox,Office,
    2,Omar Haddad,East,1
    3,Lucie Roy,West,1
    6,Al Wu,Audit,2
    4,Tom Singh,Audit,6
    5,Mei Chen,Audit,6
    """
  printed = """
    The directory against the personnel system on 2027-01-08
    Headcount: 6

    Teams
      1. Moved: 3 people in "Audit", from Omar Haddad (2) to Lucie Roy (3). Change the manager of Al Wu (6).

    Explained, with nothing to correct
      Al Wu (6) is acting in A from 2027-01-01 to 2027-03-31 (3 people).

    Make the changes in the order of their numbers, so that none creates a reporting loop.

    """

  on_machine(() => {
    write_file("acting.csv", "employee,kind,position,start,end\n6,acting,A,2027-01-01,2027-03-31\n")
    expect run_on(official, listed, "--assignments acting.csv")
      == CommandResult { exit_code: 1, stdout: printed }

    // It's found under an old name too.
    renamed = run_on(official, listed.replace("Audit", "Review"), "--assignments acting.csv").stdout
    expect renamed.contains(`1. Outdated: "Review" has the members of "Audit". List 3 people `)
    expect renamed.contains(`2. Moved: 3 people in "Audit", from Omar Haddad (2) to Lucie Roy (3).`)
  })
}
