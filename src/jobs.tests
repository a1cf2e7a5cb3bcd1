// A row has to fit one job, usual or temporary. Tries examples, and then random departments.
import server/scenarios { write_file }
import ./commands { led_payroll, on_machine, reported, run_on }
import ./loops { allowed_lines, looping_lines }
import ./runs { run, run_files }
import ./samples { branch_files, findings, january }
import ./worlds { World, mixed_world }

// Ed of Payroll acts in Policy, under Ivy.
fn for_ed(rows: [Str]) -> List<Text> { findings(rows, "ed,acting,POL1,{january},") }

test "if the team is right for one job, the manager is corrected to that job's" {
  expect for_ed([each("ed,Ed,Payroll,cy", "ed,Ed,Politiques,ivy")]).is_empty()
  expect for_ed(["ed,Ed,Paie,ivy"]) == ["Ed (ed): change manager from Ivy (ivy) to Cy (cy)."]
  expect for_ed(["ed,Ed,Policy,cy"]) == ["Ed (ed): change manager from Cy (cy) to Ivy (ivy)."]
  expect for_ed(["ed,Ed,Payroll,bo"]) == [
    "Ed (ed): change manager from Bo (bo) to Cy (cy). The directory skips a level that isn't vacant.",
  ]
}

test "a team that's right for neither job follows a right manager, or else both are today's" {
  expect for_ed(["ed,Ed,Audit,cy"]) == [`Ed (ed): change team from "Audit" to "Payroll".`]
  expect for_ed(["ed,Ed,Audit,ivy"]) == [`Ed (ed): change team from "Audit" to "Policy".`]
  expect for_ed(["ed,Ed,Audit,di"])
    == [`Ed (ed): change team from "Audit" to "Policy"; change manager from Di (di) to Ivy (ivy).`]
}

test "someone who goes with a renamed team gets that job's manager, and no loop is blamed" {
  expect for_ed(["cy,Cy,Old,bo", "di,Di,Old,cy", "ed,Ed,Old,ivy"]) == [
    `Outdated: "Old" has the members of "Payroll". List 3 people under that name.`,
    "Ed (ed): change manager from Ivy (ivy) to Cy (cy).",
  ]
}

test "a team that's right for both jobs takes either manager, and a wrong one becomes today's" {
  (east, west, label) = each(("Pay", "Pay", "Pay"), ("Safety", "Security", "Sécurité"))
  for (manager, expected) in [("2", 0), ("3", 0), ("9", 1)] {
    var files = branch_files(
      "A,E,{east},4,Al\nB,W,{west},,\nA1,E,{east},5,Bo",
      "4,Al,{label},{manager}\n5,Bo,{label},2",
      "4,acting,B,{january},",
    )
    files.glossary.add("Safety,Sécurité\nSecurity,Sécurité\n")
    expect run_files(files).numbered()
      == List<Text>.filled(expected, "Al (4): change manager from employee 9 to Sara (3).")
  }
}

test "of two rows, the one that fits a job stays" {
  expect for_ed(["ed,Ed,Payroll,ivy", "ed,Ed,Payroll,cy"])
    == ["Ed (ed): remove the duplicate on line 6."]
}

test "someone who acts as their own manager, and is listed in their usual team, goes to the next" {
  expect findings(["di,Di,Payroll,jo"], "di,acting,FIN,{january},\ncy,loan,,{january},")
    == ["Di (di): change manager from Jo (jo) to Bo (bo)."]
}

test "someone whose team has to change for a loop doesn't also go with their renamed one" {
  expect findings(["cy,Cy,Old,di", "di,Di,Old,cy", "ed,Ed,Old,cy"], "di,acting,FIN,{january},") == [
    `Outdated: "Old" has the members of "Payroll". List 2 people under that name.`,
    `Di (di): change team from "Old" to "Services financiers"; change manager from Cy (cy) to Ann (ann). `
      + "Their usual line would lead into a loop while an assignment lasts.",
  ]
}

test "someone who is listed in their usual team is corrected to their usual manager"
    with scenarios {
  listed = """
    employee,name,team,manager
    1,Dana Fox,Office,
    2,Omar Haddad,Finance,1
    3,Lucie Roy,Payroll,1
    4,Tom Singh,Payroll,5
    5,Mei Chen,Payroll,3
    """
  body = """
    Individual corrections
      1. Tom Singh (4): change manager from Mei Chen (5) to Lucie Roy (3).

    Make the changes in the order of their numbers, so that none creates a reporting loop.
    """

  on_machine(() => {
    write_file("acting.csv", "employee,kind,position,start,end\n4,acting,A,2027-01-01,2027-03-31\n")
    expect run_on("{led_payroll}\nA,F,Audit,,", listed, "--assignments acting.csv")
      == reported(1, 5, body)
  })
}

test "every corrected row fits one job, and a second run finds nothing" (seed: u64) {
  world = mixed_world(seed)
  after = World { ..world, entries: run(world).result() }
  expect after.entries.all(entry => after.is_right_team(entry) and after.is_right(entry))
  expect run(after).steps.is_empty()
}

test "a right team stays, and so does a manager of the same job, unless there may be a loop" (
  seed: u64,
) {
  world = mixed_world(seed)
  if not looping_lines(allowed_lines(world)).is_empty() { return }

  for row in run(world).result() {
    [before] = world.entries.filter(entry => entry.employee == row.employee) else continue
    if not world.is_right_team(before) { continue }

    expect row.team == before.team
    expect (row.manager == before.manager) == world.is_right(before)
  }
}
