// Examples of what a run does with kept rows. A row that ends in ",keep" is marked.
import server/scenarios { CommandResult }
import ./commands { led_payroll, on_machine, reported, run_on, vacant_payroll }
import ./refusals { Refusal }
import ./runs { keeping, run_by_name }
import ./samples { january, named_files, with_notes }

test "a kept row stays, though its person or its manager has left" {
  done = keeping(["jo,Jo,Old,zed,keep", "zed,Zed,Policy,ivy", "yan,Yan,Policy,zed,keep"])
  expect done.numbered() == ["Zed (zed): remove line 12. They hold no position."]
  expect done.printed.contains("Headcount: 10\n")
}

test "being kept doesn't make someone a right manager" {
  expect keeping(["di,Di,Payroll,zed", "zed,Zed,Payroll,cy,keep"]).numbered()
    == ["Di (di): change manager from employee zed to Cy (cy)."]
}

test "a kept person's other rows are duplicates, even if they're right or marked" {
  done = keeping(
    [
      "jo,Jo,Policy,ivy", "jo,Jo,Audit,bo,keep", "zed,Zed,Policy,ivy", "zed,Zed,Audit,bo,keep",
      "zed,Zed,Audit,bo,keep",
    ],
    "zed,loan,POL,2026-01-01,2026-12-31,Zed",
  )

  expect done.numbered() == [
    "Jo (jo): remove the duplicate on line 11.",
    "Zed (zed): remove the duplicate on line 13.",
    "Zed (zed): remove the duplicate on line 15.",
  ]
}

test "by name, a second row for a kept student is refused" {
  files = named_files("E1,E,East,4,Robert Roy", "Bob Roy,East,Omar Haddad\nROY Bob,East,,keep")
  expect run_by_name(with_notes(files), keep: "note") fails Refusal(refusal)
    and refusal.problems.map(each => each.line) == [5, 6]
}

test "kept rows count towards a move and its size, but not in what it changes" {
  expect keeping(["flo,Flo,Audit,ivy,keep", "gus,Gus,Audit,ivy,keep", "hal,Hal,Audit,ivy"])
      .numbered()
    == [`Moved: 3 people in "Audit", from Ivy (ivy) to Bo (bo). Change the manager of Hal (hal).`]
  expect keeping(["cy,Cy,Payroll,ivy,keep"]).steps.is_empty()
}

test "a new manager is still the team's finding if only one row is left to change" {
  expect keeping(["di,Di,Payroll,zed,keep", "ed,Ed,Payroll,zed"]).numbered() == [
    `New manager: 3 people in "Payroll", from employee zed to Cy (cy). Change the manager of Ed (ed).`,
  ]
}

test "kept rows count towards a merger, but not in what it changes" {
  expect keeping(["flo,Flo,A,bo,keep", "gus,Gus,B,bo", "hal,Hal,B,bo"]).numbered()
    == [`Merged: "A" and "B" are one team. List 2 people under "Audit".`]
  expect keeping(["flo,Flo,A,bo,keep"]).steps.is_empty()
}

test "a split leaves out a part that's all kept" {
  policy: List<Str> = ["ivy,Ivy,Old,ann,keep", "jo,Jo,Old,ivy,keep"]
  expect keeping(policy + ["di,Di,Old,cy,keep", "ed,Ed,Old,cy"]).numbered()
    == [`Split: "Old" combines separate teams. List 1 person under "Payroll".`]
  expect keeping(policy + ["di,Di,Old,cy,keep", "ed,Ed,Old,cy,keep"]).steps.is_empty()
}

test "a team that matches none is only reported if there's something left to change" {
  expect keeping(["yan,Yan,Old,bo,keep", "zed,Zed,Old,bo"]).numbered() == [
    `Outdated: "Old" matches no official team. Remove line 13, for people who have left or are listed elsewhere.`,
  ]

  change = `Ed (ed): change team from "Old" to "Payroll".`
  expect keeping(["yan,Yan,Old,bo,keep", "ed,Ed,Old,cy"]).numbered() == [change]
  expect keeping(["flo,Flo,Old,bo,keep", "ed,Ed,Old,cy"]).numbered()
    == [`Outdated: "Old" matches no official team. Its people are corrected one by one.`, change]
  expect keeping(["flo,Flo,Old,bo,keep", "ed,Ed,Old,cy,keep"]).steps.is_empty()
}

test "a visitor is added if a kept row is under them, and not if it only should be" {
  acting = "zed,acting,POL,{january},Zed"
  expect keeping([each("jo,Jo,Policy,zed,keep", "yan,Yan,Policy,zed,keep")], acting).numbered()
    == [`Zed (zed): add to "Policy", reporting to Ann (ann).`]
  expect keeping(["jo,Jo,Policy,bo,keep"], acting).steps.is_empty()
}

test "a kept row that a vacancy explains is counted with the others" {
  expect keeping(["flo,Flo,Audit,bo,keep"]).printed == keeping([]).printed
}

fn kept_line(people: Str) -> Text {
  "  Kept as listed, though the personnel system differs ({people}).\n\n"
}

test "the explained differences end with the kept rows that would have been changed or removed" {
  done = keeping(["di,Di,Payroll,cy,keep", "ed,Ed,Policy,ivy,keep", "zed,Zed,Policy,ivy,keep"])
  expect done.printed.ends_with("(3 people).\n{kept_line("2 people")}There's nothing to correct.\n")
}

test "a kept row that's right is counted if it would have been the duplicate" {
  expect keeping(["jo,Jo,Policy,ivy", "jo,Jo,Policy,ivy,keep"]).printed
    .contains(kept_line("1 person"))
  expect not keeping(["jo,Jo,Policy,ivy,keep", "jo,Jo,Policy,ivy"]).printed.contains("Kept")
}

test "students and contractors are kept, and a space isn't a mark" with scenarios {
  listed = """
    employee,name,team,manager,note
    1,Dana Fox,Office,,
    2,Omar Haddad,Finance,1,
    3,Lucie Roy,Payroll,1,
    4,Tom Singh,Payroll,3,
    5,Mei Chen,Payroll,3,
    901,Sam Lee,Payroll,3,student
    99,Gil Fortin,Finance,2, 
    902,Kim Park,Finance,2,contractor
    """
  body = """
    Individual corrections
      1. Gil Fortin (99): remove line 8. They hold no position.

    Explained, with nothing to correct
      Kept as listed, though the personnel system differs (2 people).

    Make the changes in the order of their numbers, so that none creates a reporting loop.
    Line numbers are those of the original file, so blank a line and don't delete it.
    """

  on_machine(() => {
    expect run_on(led_payroll, listed, "--keep note") == reported(1, 5, body)
  })
}

test "if only kept rows differ, there's nothing to correct" with scenarios {
  listed = """
    employee,name,team,manager,Catégorie
    1,Dana Fox,Office,,
    2,Omar Haddad,Finance,1,checked
    3,Lucie Roy,Payroll,1,
    4,Tom Singh,Payroll,1,
    5,Mei Chen,Payroll,1,
    901,Sam Lee,Summer Students,2,student
    902,Kim Park,Summer Students,2,student
    """
  body = """
    Explained, with nothing to correct
      Levels skipped for a vacancy in P (3 people).
      Kept as listed, though the personnel system differs (2 people).

    There's nothing to correct.
    """

  on_machine(() => {
    expect run_on(vacant_payroll, listed, "--keep categorie") == reported(0, 5, body)
  })
}

test "a team that was renamed and moved is corrected around a kept row" with scenarios {
  listed = """
    employee,name,team,manager,note
    1,Dana Fox,Office,,
    2,Omar Haddad,Finance,1,
    3,Lucie Roy,Pay Office,2,
    4,Tom Singh,Pay Office,2,late paperwork
    5,Mei Chen,Pay Office,2,
    """
  body = """
    Teams
      1. Outdated: "Pay Office" has the members of "Payroll". List 2 people under that name.
      2. Moved: 3 people in "Payroll", from Omar Haddad (2) to Dana Fox (1). Change the manager of 2 of them.

    Explained, with nothing to correct
      Kept as listed, though the personnel system differs (1 person).

    Make the changes in the order of their numbers, so that none creates a reporting loop.
    """
  after = """
    employee,name,team,manager,note
    1,Dana Fox,Office,,
    2,Omar Haddad,Finance,1,
    3,Lucie Roy,Payroll,1,
    4,Tom Singh,Pay Office,2,late paperwork
    5,Mei Chen,Payroll,1,
    """

  on_machine(() => {
    expect run_on(vacant_payroll, listed, "--keep note") == reported(1, 5, body)
    expect run_on(vacant_payroll, listed, "--keep note --corrected")
      == CommandResult { exit_code: 1, stdout: "{after}\n" }
  })
}

test "by name, a kept row stays though its manager is removed" with scenarios {
  listed = """
    name,team,manager,note
    Dana Fox,Office,,
    Omar Haddad,Finance,Dana Fox,
    Lucie Roy,Payroll,Dana Fox,
    Tom Singh,Payroll,Kim Park,
    Mei Chen,Payroll,Lucie Roy,
    Gil Fortin,Finance,Omar Haddad,
    "PARK, Kim",Finance,Gil Fortin,contractor
    """
  after = """
    name,team,manager,note
    Dana Fox,Office,,
    Omar Haddad,Finance,Dana Fox,
    Lucie Roy,Payroll,Dana Fox,
    Tom Singh,Payroll,Lucie Roy,
    Mei Chen,Payroll,Lucie Roy,
    "PARK, Kim",Finance,Gil Fortin,contractor
    """

  on_machine(() => {
    expect run_on(led_payroll, listed, "--keep note --by-name --corrected")
      == CommandResult { exit_code: 1, stdout: "{after}\n" }
  })
}

test "the other rows of someone who is kept are duplicates" with scenarios {
  listed = """
    employee,name,team,manager,note
    1,Dana Fox,Office,,
    2,Omar Haddad,Finance,1,
    3,Lucie Roy,Payroll,1,
    4,Tom Singh,Payroll,3,
    5,Mei Chen,Payroll,3,
    5,Mei Chen,Finance,2,late paperwork
    901,Sam Lee,Payroll,3,student
    901,Sam Lee,Finance,2,student
    """
  body = """
    Individual corrections
      1. Mei Chen (5): remove the duplicate on line 6.
      2. Sam Lee (901): remove the duplicate on line 9.

    Explained, with nothing to correct
      Kept as listed, though the personnel system differs (2 people).

    Make the changes in the order of their numbers, so that none creates a reporting loop.
    Line numbers are those of the original file, so blank a line and don't delete it.
    """

  on_machine(() => {
    expect run_on(led_payroll, listed, "--keep note") == reported(1, 5, body)
  })
}

test "someone is corrected to a manager whose own row is kept" with scenarios {
  listed = """
    employee,name,team,manager,note
    1,Dana Fox,Office,,
    2,Omar Haddad,Finance,1,
    3,Lucie Roy,Payroll,2,late paperwork
    4,Tom Singh,Payroll,3,
    5,Mei Chen,Payroll,2,
    """
  body = """
    Individual corrections
      1. Mei Chen (5): change manager from Omar Haddad (2) to Lucie Roy (3).

    Explained, with nothing to correct
      Kept as listed, though the personnel system differs (1 person).

    Make the changes in the order of their numbers, so that none creates a reporting loop.
    """

  on_machine(() => {
    expect run_on(led_payroll, listed, "--keep note") == reported(1, 5, body)
  })
}
