import server/scenarios { CommandResult, write_file }
import ./commands { on_machine, refused, reported, run_on }
import ./refusals { Refusal }
import ./runs { keeping, run_by_name, run_files }
import ./samples { january, named_files, with_notes }
import ./worlds { Files }

const cy_under_di = "cy,Cy,Payroll,di,keep"

const di_held_back =
  "  Di (di) can't be listed under Cy (cy), since a kept row would make that a loop.\n"

test "a change that would close a loop through a kept row is held back, and the report says so" {
  done = keeping([cy_under_di, each("di,Di,Payroll,bo", "di,Di,Payroll,ivy", "di,Di,Payroll,")])
  expect done.steps.is_empty()
  expect done.printed.contains("{di_held_back}  Kept as listed, ")
}

test "a change is held back if its loop would go through a kept row for someone who doesn't work here" {
  done = keeping(["cy,Cy,Payroll,zed,keep", "zed,Zed,Payroll,di,keep", "di,Di,Payroll,bo"])
  expect done.steps.is_empty() and done.printed.contains(di_held_back)
}

test "when someone is held back, the rest of their row and of their team's move is still corrected" {
  expect keeping([cy_under_di, "di,Di,Policy,ivy"]).numbered()
    == [`Di (di): change team from "Policy" to "Payroll".`]
  expect keeping([
    "bo,Bo,Financial Services,flo,keep",
    "flo,Flo,Audit,ivy",
    "gus,Gus,Audit,ivy",
    "hal,Hal,Audit,ivy",
  ]).numbered()
    == [`Moved: 3 people in "Audit", from Ivy (ivy) to Bo (bo). Change the manager of 2 of them.`]
}

test "someone who can't stay where they are goes to the nearest manager above who makes no loop" {
  expect keeping([cy_under_di, "di"]).numbered()
    == [`Di (di): add to "Payroll", reporting to Bo (bo).`]
  expect keeping([cy_under_di, "di,Di,Payroll,zed"]).numbered()
    == ["Di (di): change manager from employee zed to Bo (bo)."]
  expect keeping([cy_under_di, "di,Di,Payroll,ed"]).numbered()
    == ["Di (di): change manager from Ed (ed) to Bo (bo)."]
  expect keeping(["ann,Ann,Head Office,di,keep", "di"]).numbered()
    == [`Di (di): add to "Payroll", reporting to nobody.`]
}

test "by name, someone who is held back isn't put under a manager whose name is shared" {
  files = named_files(
    "E1,E,East,4,Al Roy\nE2,E1,East,5,Mei Chen\nW1,W,West,6,Omar Haddad",
    "Al Roy,East,Mei Chen,keep\nOmar Haddad,West,Jean-Luc Côté",
  )

  expect run_by_name(with_notes(files), keep: "note").numbered()
    == [`Mei Chen (5): add to "East", reporting to Hélène Gagnon (1).`]
}

test "nobody is held back who has another right manager that makes no loop" {
  done = keeping(["jo,Jo,Policy,cy,keep", "cy,Cy,Payroll,ed"], "jo,acting,FIN,{january},")
  expect done.numbered() == ["Cy (cy): change manager from Ed (ed) to Bo (bo)."]
  expect not done.printed.contains("can't be listed")
}

test "a loop that's already there stays if its other lines are right" {
  expect keeping([cy_under_di, each("di,Di,Payroll,cy", "di,Di,Payroll,cy,keep")]).steps.is_empty()
}

test "someone who acts above their own boss is only corrected if the boss's row leads to them" {
  acting = "di,acting,FIN,{january},"
  expect keeping(["cy,Cy,Payroll,ivy,keep"], acting).steps.is_empty()
  expect keeping([cy_under_di], acting).numbered() == [
    `Di (di): change team from "Paie" to "Services financiers"; change manager from Cy (cy) to Ann (ann). `
      + "Their usual line would lead into a loop while an assignment lasts.",
  ]
}

test "someone who can't make their team's move tries that day's manager, as on a second run" {
  done = keeping(["ann,Ann,Head Office,di,keep", "cy,Cy,Payroll,ivy"], "di,acting,FIN,{january},")
  expect done.numbered() == [
    "Di (di): change manager from Cy (cy) to nobody. Their usual line would lead into a loop while an assignment lasts.",
    "Cy (cy): change manager from Ivy (ivy) to Di (di).",
  ]
}

test "by name, a kept row under a shared name that isn't right is under each of its people" {
  positions = "E1,E,East,4,Al Roy\nE2,E1,East,5,Mei Chen\nE3,E2,East,6,Li Wu\nE4,E,East,7,Li Wu"
  listings = "Al Roy,East,Li Wu,keep\nMei Chen,East,Omar Haddad\nLi Wu,East,Mei Chen"

  // At first the name is read as the only one in the team, and once the other is added it isn't.
  files = named_files(positions, listings + each("", "\nLi Wu,East,Omar Haddad"))
  expect refused_for(files) == ["5 Li Wu"]
}

// Returns the line and the name in each refusal for a loop.
fn refused_for(files: Files) -> List<Text> {
  _ = run_by_name(with_notes(files), keep: "note") catch Refusal(refusal) {
    return refusal.problems.map(
      each => "{each.line} {(each.problem.cut_text("run through ").1 else "").cut(',').0}"
    )
  }

  []
}

test "a loop is refused for a shared name anywhere in it, and not for one beside it" {
  chain = "E1,E,East,4,Al Roy\nE2,E1,East,5,Li Wu\nE3,E2,East,6,Mei Chen"
  listings = "Al Roy,East,Mei Chen,keep\nLi Wu,East,Al Roy\nMei Chen,East,Omar Haddad"
  (name, expected) = each(("Al Roy", 1), ("Li Wu", 1), ("Mei Chen", 1), ("Omar Haddad", 0))
  files = named_files("{chain}\nW1,W,West,7,{name}", "{listings}\n{name},West,Jean-Luc Côté")
  expect refused_for(files) == List<Text>.filled(expected, "5 {name}")
}

test "a loop through either of two right managers of one name is refused" {
  positions = "A,E,Pay,4,Al Roy\nB,A,Pay,5,Li Wu\nW1,W,West,6,Al Roy"
  listings = "Al Roy,Pay,Omar Haddad\nAl Roy,West,Li Wu,keep\nLi Wu,Pay,Omar Haddad"
  expect refused_for(named_files(positions, listings, "6,acting,A,{january},")) == ["6 Al Roy"]
}

test "a loop with a shared name isn't refused if it may be there already and no correction depends on it" {
  positions = "E1,E,East,4,Al Roy\nE2,E1,East,5,Li Wu\nW1,W,West,6,Li Wu"
  listings = "Al Roy,East,Li Wu,keep\nLi Wu,East,Al Roy\nLi Wu,West,Jean-Luc Côté"
  expect run_by_name(with_notes(named_files(positions, listings)), keep: "note").steps.is_empty()
}

test "under a loop that stays, a shared name is still read as the manager who makes no other" {
  // Mei may be under either Al Roy, but the one in Tax is on loan under her.
  positions = "A,E,Pay,4,Al Roy\nA1,A,Pay,8,Li Wu\nB,A,Tax,5,Al Roy\nC,B,Law,6,Mei Chen"
  listings = "Al Roy,Pay,Li Wu,keep\nLi Wu,Pay,Al Roy\nAl Roy,Law,Mei Chen\nMei Chen,Law,Al Roy"
  files = named_files(positions, listings, "5,loan,C,{january},")
  expect run_by_name(with_notes(files), keep: "note").steps.is_empty()
}

test "a right line doesn't give way so that someone else needn't be held back" {
  // Bo is on loan under Jo, whose kept row is under Flo, who belongs under Bo.
  rows: List<Str> = ["bo,Bo,Policy,jo", "jo,Jo,Policy,flo,keep", "flo,Flo,Audit,ann"]
  expect keeping(rows, "bo,loan,POL1,{january},").steps.is_empty()

  // Ed acts as Jo's manager, and is listed in his usual job, under Cy's kept row.
  done = keeping(["cy,Cy,Payroll,jo,keep", "jo,Jo,Policy,gus"], "ed,acting,POL,{january},")
  expect done.numbered() == ["Jo (jo): change manager from Gus (gus) to Ivy (ivy)."]
}

test "a loop that's already there stays if that day's manager would only make another" {
  rows: List<Str> = ["ann,Ann,Head Office,di,keep", cy_under_di]
  expect keeping(rows, "di,acting,FIN,{january},").steps.is_empty()
}

// Position n is held by employee n, unless it has no name. `tree` has each as "n>parent:team:name",
// `assigned` has "employee,kind,position", and `rows` has "employee,name,team,manager,note".
fn small_files(tree: Str, assigned: Str, rows: Str) -> Files {
  positions = tree.words().map(word => {
    cells = word.replace(">", ":").split(':').map(cell => copy cell)
    employee = if cells[3] == "" { "" } else { cells[0] }
    "{cells[0]},{cells[1]},{cells[2]},{employee},{cells[3]}"
  })

  assignments = assigned.words().map(row => "{row},{january},Vi")
  Files {
    positions: "position,reports_to,team,employee,name\n{positions.join("\n")}",
    assignments: "employee,kind,position,start,end,name\n{assignments.join("\n")}",
    directory: "employee,name,team,manager,note\n{rows.words().list().join("\n")}\n",
    glossary: "english,french\n",
  }
}

test "a second run finds nothing, whatever it then tries for someone who is held back" {
  files = each(
    // It sees a move for 3.
    small_files(
      "0>:A:Al 1>0:B:Bo 3>1:A:Cy 4>0:A:Di 7>3:A:Ed",
      "3,acting,7 4,acting,3 7,acting,0",
      "0,Al,A,, 1,Bo,B,7, 3,Cy,A,7, 4,Di,A,3,keep 7,Ed,A,3,",
    ),
    // The manager who is due for 3 isn't the one whom they had.
    small_files(
      "0>:A:Al 1>0:A:Bo 2>1:A:Cy 3>2:B:Di 4>1:A:",
      "8,acting,2 3,acting,4 2,loan,4 0,loan,1",
      "0,Al,A,1, 1,Bo,A,3,keep 2,Cy,A,3, 3,Di,B,2,",
    ),
    // Breaking the loop of 0 and 2 by moving 4 would make room for 7.
    small_files(
      "0>:A:Al 1>0:A:Bo 2>0:A:Cy 3>2:B:Di 4>3:C:Ed 5>0:A:Flo 6>4:C:Gus",
      "0,loan,3 4,acting,0 5,loan, 7,acting,6",
      "0,Al,A,2,keep 1,Bo,A,7,keep 2,Cy,A,0, 3,Di,B,5,keep 4,Ed,C,6, 5,Flo,A,1,keep 6,Gus,C,6,keep",
    ),
  )

  again = Files { ..files, directory: run_files(files, keep: "note").corrected_file() }
  expect run_files(again, keep: "note").steps.is_empty()
}

test "by name, a loop that would be broken by a line to the same name is refused" {
  files = small_files(
    "0>:A:Al 1>0:A:Al 2>1:A:Cy 3>0:A:Di",
    "1,loan,2",
    ",Al,A,Di,keep ,Al,A,Cy,keep ,Cy,A,Al, ,Di,A,Al,",
  )

  expect run_by_name(files, keep: "note") fails Refusal(refusal)
    and refusal.problems.all(each => each.problem.contains("would run through Al"))
}

test "by name, a loop is refused even if it's only there until a line which gave way is put back" {
  files = small_files(
    "0>:A:Vi 1>0:A:Bo 2>1:A:Cy 3>2:A:Di 4>2:B:Di 6>2:A:Ed",
    "7,acting,2 6,acting,0 0,acting,4",
    ",Vi,B,Vi, ,Bo,A,Vi, ,Cy,A,Di,keep ,Di,A,Vi, ,Di,B,Cy,keep ,Ed,A,Cy,",
  )

  expect run_by_name(files, keep: "note") fails Refusal(refusal)
    and refusal.problems.any(each => each.problem.contains("would run through Vi"))
}

test "a right line isn't changed for a loop that it's only under" with scenarios {
  official = """
    position,reports_to,team,employee,name
    DM,,Office,1,Dana Fox
    F,DM,Finance,2,Omar Haddad
    F1,F,Finance,6,Al Wu
    P,DM,Payroll,5,Mei Chen
    P1,P,Payroll,3,Lucie Roy
    P2,P1,Payroll,4,Tom Singh
    """
  listed = """
    employee,name,team,manager,note
    1,Dana Fox,Office,,
    2,Omar Haddad,Payroll,3,
    6,Al Wu,Finance,2,
    5,Mei Chen,Payroll,1,
    3,Lucie Roy,Payroll,4,late
    4,Tom Singh,Payroll,5,
    """
  printed = """
    The directory against the personnel system on 2027-01-08
    Headcount: 6

    Explained, with nothing to correct
      Omar Haddad (2) is on loan under P1 from 2027-01-01 to 2027-03-31 (1 person).
      Tom Singh (4) can't be listed under Lucie Roy (3), since a kept row would make that a loop.
      Kept as listed, though the personnel system differs (1 person).

    There's nothing to correct.

    """

  options = "--assignments loans.csv --keep note"
  on_machine(() => {
    write_file("loans.csv", "employee,kind,position,start,end\n2,loan,P1,2027-01-01,2027-03-31\n")
    expect run_on(official, listed, options) == CommandResult { exit_code: 0, stdout: printed }

    // Nor is it if that loop is already there, since it would stay.
    looping = listed.replace("Tom Singh,Payroll,5", "Tom Singh,Payroll,3")
    expect run_on(official, looping, options).exit_code == 0
  })
}

test "by name, a loop through a kept row and a shared name is refused" with scenarios {
  official = """
    position,reports_to,team,employee,name
    DM,,Office,1,Dana Fox
    F,DM,Payroll,6,Marie Roy
    P,DM,Payroll,3,Lucie Roy
    P1,P,Payroll,7,Marie Roy
    """
  listed = """
    name,team,manager,note
    Dana Fox,Office,,
    Marie Roy,Payroll,Dana Fox,
    Lucie Roy,Payroll,Marie Roy,late
    """

  on_machine(() => {
    expect run_on(official, listed, "--by-name --keep note") == refused([
      "line 4: a loop through this kept row would run through Marie Roy, a name that's shared",
    ])

    // README.md gives this way past the refusal.
    write_file("aliases.csv", "employee,name\n6,Marie A. Roy\n7,Marie B. Roy\n")
    for above in ["Marie A. Roy", "Marie B. Roy"] {
      renamed = listed
          .replace("Marie Roy,late", "{above},late")
          .replace("Marie Roy", "Marie A. Roy")
        + "\nMarie B. Roy,Payroll,Dana Fox,"
      done = run_on(official, renamed, "--by-name --keep note --aliases aliases.csv")
      expect done.exit_code == if above == "Marie A. Roy" { 1 } else { 0 }
    }
  })
}

test "someone who is held back from under a leaver goes to the manager above the kept row"
    with scenarios {
  official = """
    position,reports_to,team,employee,name
    DM,,Office,1,Dana Fox
    F,DM,Finance,2,Omar Haddad
    P,F,Payroll,3,Lucie Roy
    P1,P,Payroll,4,Tom Singh
    P2,P,Payroll,5,Mei Chen
    """
  listed = """
    employee,name,team,manager,note
    1,Dana Fox,Office,,
    2,Omar Haddad,Finance,1,
    3,Lucie Roy,Payroll,4,late
    4,Tom Singh,Payroll,99,
    5,Mei Chen,Payroll,3,
    """
  body = """
    Individual corrections
      1. Tom Singh (4): change manager from employee 99 to Omar Haddad (2).

    Explained, with nothing to correct
      Tom Singh (4) can't be listed under Lucie Roy (3), since a kept row would make that a loop.
      Kept as listed, though the personnel system differs (1 person).

    Make the changes in the order of their numbers, so that none creates a reporting loop.
    """

  on_machine(() => {
    expect run_on(official, listed, "--keep note") == reported(1, 5, body)
  })
}

test "by name, a loop through a kept row and a shared name is left if no correction depends on it"
    with scenarios {
  official = """
    position,reports_to,team,employee,name
    DM,,Office,1,Dana Fox
    F,DM,Finance,2,Omar Haddad
    F1,F,Finance,7,Marie Roy
    P,F,Payroll,3,Lucie Roy
    P1,P,Payroll,6,Marie Roy
    """
  listed = """
    name,team,manager,note
    Dana Fox,Office,,
    Omar Haddad,Finance,Dana Fox,
    Marie Roy,Finance,Omar Haddad,
    Lucie Roy,Payroll,Marie Roy,late
    Marie Roy,Payroll,Lucie Roy,
    """
  body = """
    Explained, with nothing to correct
      Kept as listed, though the personnel system differs (1 person).

    There's nothing to correct.
    """

  on_machine(() => {
    expect run_on(official, listed, "--by-name --keep note") == reported(0, 5, body)
  })
}
