// These tests run the real main on a simulated machine.
import server/scenarios { CommandResult, run_command, write_file }
import ./samples { department, directory_with, january, terms }

fn with_files(changes: [Str], scene: fn()) {
  scenarios.run(main, autostart: false, () => {
    write_file("positions.csv", department)
    write_file("directory.csv", directory_with(changes))
    write_file("glossary.csv", terms)
    write_file("assignments.csv", "employee,kind,position,start,end\ncy,acting,POL,{january}\n")
    scene()
  })
}

const all_files =
  "positions.csv directory.csv --glossary glossary.csv --assignments assignments.csv"

test "the exit code says whether there's anything to correct on the day" with scenarios {
  with_files(["jo,Jo,Policy,cy"], () => {
    during = run_command("{all_files} --on 2027-01-31")
    expect during.exit_code == 0 and during.stdout.ends_with("\nThere's nothing to correct.\n")

    after = run_command("{all_files} --on 2027-02-01")
    expect after.exit_code == 1
    expect after.stdout.starts_with("The directory against the personnel system on 2027-02-01\n")
    expect after.stdout.contains("Headcount: 10\n")
    expect after.stdout.contains("  1. Jo (jo): change manager from Cy (cy) to Ivy (ivy).")
  })
}

test "the corrected directory needs no more corrections" with scenarios {
  with_files(["cy,Cy,Payroll,ivy", "jo", "x,X,Y2K,ann"], () => {
    first = run_command("{all_files} --on 2027-02-01 --corrected")
    expect first == CommandResult { exit_code: 1, stdout: directory_with([]) }

    write_file("directory.csv", first.stdout)
    expect run_command("{all_files} --on 2027-02-01").exit_code == 0
  })
}

test "without a date, the day is today" with scenarios {
  with_files([], () => {
    printed = run_command("positions.csv directory.csv --glossary glossary.csv").stdout
    expect printed.starts_with(
      "The directory against the personnel system on {time.date(Clock.now())}\n"
    )
  })
}

test "a name can't send control characters to the terminal" with scenarios {
  with_files(["zed,Z\u{1b}[2Jed,Policy,ivy"], () => {
    expect run_command(all_files).stdout.contains("Z\u{fffd}[2Jed (zed)")
  })
}

test "trouble is reported with its file and line, and exits with 2" with scenarios {
  with_files(["di,Di,,cy"], () => {
    expect run_command("nowhere.csv directory.csv")
      == CommandResult { exit_code: 2, stderr: "orgdiff: nowhere.csv: no such file or folder\n" }
    expect run_command(all_files)
      == CommandResult { exit_code: 2, stderr: "orgdiff: directory.csv: line 5: team is blank\n" }
    expect run_command("{all_files} --on 2027-02-30").exit_code == 2

    write_file("assignments.csv", "employee,kind,position,start,end\ncy,acting,OLD,{january}\n")
    expect run_command("{all_files} --on 2027-01-08").stderr
      == "orgdiff: assignments.csv: line 2: there's no position OLD\n"
  })
}

const named_directory = """
  name,team,manager
  ANN,Head Office,
  Bo,Financial Services,Ann
  Cy,Payroll,Bo
  Di,Payroll,Cy
  Ed,Payroll,Cy
  Flo,Audit,Bo
  Gus,Audit,Bo
  Hal,Audit,Bo
  Ivy,Policy,Ann
  Jo,Policy,Ivy
  """

test "a directory with no numbers is only accepted with --by-name" with scenarios {
  with_files([], () => {
    write_file("directory.csv", named_directory)
    expect run_command("{all_files} --by-name").exit_code == 0
    expect run_command(all_files) == CommandResult {
      exit_code: 2,
      stderr: "orgdiff: directory.csv: line 1: there's no column called employee\n",
    }
  })
}

test "aliases are read with --by-name, and refused without it" with scenarios {
  with_files([], () => {
    write_file("aliases.csv", "employee,name\ncy,Cyril\n")
    refused = run_command("{all_files} --aliases aliases.csv")
    expect refused.exit_code == 2 and refused.stdout == ""
    expect refused.stderr.contains("--aliases needs --by-name")

    write_file("directory.csv", named_directory.replace("Cy", "Cyril"))
    expect run_command("{all_files} --by-name").exit_code == 1
    expect run_command("{all_files} --by-name --aliases aliases.csv").exit_code == 0

    write_file("aliases.csv", "employee,name\ncy,\n")
    expect run_command("{all_files} --by-name --aliases aliases.csv")
      == CommandResult { exit_code: 2, stderr: "orgdiff: aliases.csv: line 2: name is blank\n" }
  })
}

test "every row that could be for several people is named, and nothing is printed" with scenarios {
  with_files([], () => {
    write_file("directory.csv", named_directory.replace("Gus", "Flo"))
    write_file("positions.csv", department.replace("Gus", "FLO"))
    expect run_command("{all_files} --by-name{each("", " --corrected")}") == CommandResult {
      exit_code: 2,
      stderr: "orgdiff: directory.csv: line 7: Flo could be employee flo or gus\n"
        + "orgdiff: directory.csv: line 8: Flo could be employee flo or gus\n",
    }
  })
}

const led_payroll = """
  position,reports_to,team,employee,name
  DM,,Office,1,Dana Fox
  F,DM,Finance,2,Omar Haddad
  P,DM,Payroll,3,Lucie Roy
  P1,P,Payroll,4,Tom Singh
  P2,P,Payroll,5,Mei Chen
  """

const vacant_payroll = """
  position,reports_to,team,employee,name
  DM,,Office,1,Dana Fox
  F,DM,Finance,2,Omar Haddad
  P,DM,Payroll,,
  P1,P,Payroll,3,Lucie Roy
  P2,P,Payroll,4,Tom Singh
  P3,P,Payroll,5,Mei Chen
  """

fn run_on(positions_file: Str, directory_file: Str, options: Str) -> CommandResult {
  write_file("positions.csv", "{positions_file}\n")
  write_file("directory.csv", "{directory_file}\n")
  run_command("positions.csv directory.csv --on 2027-01-08 {options}")
}

fn payroll_report(exit_code: u8, body: Str) -> CommandResult {
  heading = "The directory against the personnel system on 2027-01-08\nHeadcount: 5"
  CommandResult { exit_code, stdout: "{heading}\n\n{body}\n" }
}

test "students and contractors are kept, and a space isn't a mark" with scenarios {
  listed = """
    employee,name,team,manager,note
    1,Dana Fox,Office,,
    2,Omar Haddad,Finance,1,
    3,Lucie Roy,Payroll,1,
    4,Tom Singh,Payroll,3,
    5,Mei Chen,Payroll,3,
    901,Sam Lee,Payroll,3,student
    99,Gil Fortin,Finance,2, 
    902,Kim Park,Finance,2,contractor
    """
  body = """
    Individual corrections
      1. Gil Fortin (99): remove line 8. They hold no position.

    Explained, with nothing to correct
      Kept as listed, though the personnel system differs (2 people).

    Make the changes in the order of their numbers, so that none creates a reporting loop.
    Line numbers are those of the original file, so blank a line and don't delete it.
    """

  scenarios.run(main, autostart: false, () => {
    expect run_on(led_payroll, listed, "--keep note") == payroll_report(1, body)
  })
}

test "if only kept rows differ, there's nothing to correct" with scenarios {
  listed = """
    employee,name,team,manager,Catégorie
    1,Dana Fox,Office,,
    2,Omar Haddad,Finance,1,checked
    3,Lucie Roy,Payroll,1,
    4,Tom Singh,Payroll,1,
    5,Mei Chen,Payroll,1,
    901,Sam Lee,Summer Students,2,student
    902,Kim Park,Summer Students,2,student
    """
  body = """
    Explained, with nothing to correct
      Levels skipped for a vacancy in P (3 people).
      Kept as listed, though the personnel system differs (2 people).

    There's nothing to correct.
    """

  scenarios.run(main, autostart: false, () => {
    expect run_on(vacant_payroll, listed, "--keep categorie") == payroll_report(0, body)
  })
}

test "a team that was renamed and moved is corrected around a kept row" with scenarios {
  listed = """
    employee,name,team,manager,note
    1,Dana Fox,Office,,
    2,Omar Haddad,Finance,1,
    3,Lucie Roy,Pay Office,2,
    4,Tom Singh,Pay Office,2,late paperwork
    5,Mei Chen,Pay Office,2,
    """
  body = """
    Teams
      1. Outdated: "Pay Office" has the members of "Payroll". List 2 people under that name.
      2. Moved: 3 people in "Payroll", from Omar Haddad (2) to Dana Fox (1). Change the manager of 2 of them.

    Explained, with nothing to correct
      Kept as listed, though the personnel system differs (1 person).

    Make the changes in the order of their numbers, so that none creates a reporting loop.
    """
  after = """
    employee,name,team,manager,note
    1,Dana Fox,Office,,
    2,Omar Haddad,Finance,1,
    3,Lucie Roy,Payroll,1,
    4,Tom Singh,Pay Office,2,late paperwork
    5,Mei Chen,Payroll,1,
    """

  scenarios.run(main, autostart: false, () => {
    expect run_on(vacant_payroll, listed, "--keep note") == payroll_report(1, body)
    expect run_on(vacant_payroll, listed, "--keep note --corrected")
      == CommandResult { exit_code: 1, stdout: "{after}\n" }
  })
}

test "by name, a kept row stays though its manager is removed" with scenarios {
  listed = """
    name,team,manager,note
    Dana Fox,Office,,
    Omar Haddad,Finance,Dana Fox,
    Lucie Roy,Payroll,Dana Fox,
    Tom Singh,Payroll,Kim Park,
    Mei Chen,Payroll,Lucie Roy,
    Gil Fortin,Finance,Omar Haddad,
    "PARK, Kim",Finance,Gil Fortin,contractor
    """
  after = """
    name,team,manager,note
    Dana Fox,Office,,
    Omar Haddad,Finance,Dana Fox,
    Lucie Roy,Payroll,Dana Fox,
    Tom Singh,Payroll,Lucie Roy,
    Mei Chen,Payroll,Lucie Roy,
    "PARK, Kim",Finance,Gil Fortin,contractor
    """

  scenarios.run(main, autostart: false, () => {
    expect run_on(led_payroll, listed, "--keep note --by-name --corrected")
      == CommandResult { exit_code: 1, stdout: "{after}\n" }
  })
}

test "the other rows of someone who is kept are duplicates" with scenarios {
  listed = """
    employee,name,team,manager,note
    1,Dana Fox,Office,,
    2,Omar Haddad,Finance,1,
    3,Lucie Roy,Payroll,1,
    4,Tom Singh,Payroll,3,
    5,Mei Chen,Payroll,3,
    5,Mei Chen,Finance,2,late paperwork
    901,Sam Lee,Payroll,3,student
    901,Sam Lee,Finance,2,student
    """
  body = """
    Individual corrections
      1. Mei Chen (5): remove the duplicate on line 6.
      2. Sam Lee (901): remove the duplicate on line 9.

    Explained, with nothing to correct
      Kept as listed, though the personnel system differs (2 people).

    Make the changes in the order of their numbers, so that none creates a reporting loop.
    Line numbers are those of the original file, so blank a line and don't delete it.
    """

  scenarios.run(main, autostart: false, () => {
    expect run_on(led_payroll, listed, "--keep note") == payroll_report(1, body)
  })
}

test "someone is corrected to a manager whose own row is kept" with scenarios {
  listed = """
    employee,name,team,manager,note
    1,Dana Fox,Office,,
    2,Omar Haddad,Finance,1,
    3,Lucie Roy,Payroll,2,late paperwork
    4,Tom Singh,Payroll,3,
    5,Mei Chen,Payroll,2,
    """
  body = """
    Individual corrections
      1. Mei Chen (5): change manager from Omar Haddad (2) to Lucie Roy (3).

    Explained, with nothing to correct
      Kept as listed, though the personnel system differs (1 person).

    Make the changes in the order of their numbers, so that none creates a reporting loop.
    """

  scenarios.run(main, autostart: false, () => {
    expect run_on(led_payroll, listed, "--keep note") == payroll_report(1, body)
  })
}

test "a column that's missing or needed can't mark rows" with scenarios {
  scenarios.run(main, autostart: false, () => {
    listed = "employee,name,team,manager,note\n1,Dana Fox,Office,,"
    expect run_on(led_payroll, listed, "--keep status") == CommandResult {
      exit_code: 2,
      stderr: "orgdiff: directory.csv: line 1: there's no column called status\n",
    }

    expect run_on(led_payroll, listed, "--keep employee").exit_code == 2
    expect run_on(led_payroll, listed, "--keep Team --by-name").exit_code == 2
    expect run_on(led_payroll, listed, "--keep employee --by-name").exit_code == 1
  })
}

fn refusal(problems: [Str]) -> CommandResult {
  lines = problems.map(problem => "orgdiff: directory.csv: {problem}\n")
  CommandResult { exit_code: 2, stderr: lines.join("") }
}

test "a number that's mistyped as a colleague's is refused" with scenarios {
  listed = """
    employee,name,team,manager
    1,Dana Fox,Office,
    2,Omar Haddad,Finance,1
    3,Lucie Roy,Payroll,1
    5,Tom Singh,Payroll,3
    5,Mei Chen,Payroll,3
    """

  scenarios.run(main, autostart: false, () => {
    expect run_on(led_payroll, listed, each("", "--corrected")) == refusal([
      "line 5: Tom Singh has the same number as Mei Chen on line 6",
      "line 6: Mei Chen has the same number as Tom Singh on line 5",
    ])
  })
}

test "so are contractors who share a number, if one of them would be kept" with scenarios {
  listed = """
    employee,name,team,manager,note
    N/A,Sam Lee,Payroll,3,
    N/A,Kim Park,Finance,2,contractor
    N/A,"PARK, K.",Finance,2,contractor
    N/A,Gil Fortin,Finance,2,contractor
    """

  scenarios.run(main, autostart: false, () => {
    expect run_on(led_payroll, listed, "--keep note") == refusal([
      "line 2: Sam Lee has the same number as Kim Park on line 3",
      "line 3: Kim Park has the same number as Sam Lee on line 2",
      "line 5: Gil Fortin has the same number as Kim Park on line 3",
    ])
    expect run_on(led_payroll, listed, "").exit_code == 1
  })
}

test "by name, so is a marked student with the name of someone on the staff" with scenarios {
  listed = """
    name,team,manager,note
    Dana Fox,Office,,
    Omar Haddad,Finance,Dana Fox,
    Lucie Roy,Payroll,Dana Fox,
    Tom Singh,Payroll,Lucie Roy,
    Mei Chen,Payroll,Lucie Roy,
    Tom Singh,Finance,Omar Haddad,student
    """

  scenarios.run(main, autostart: false, () => {
    expect run_on(led_payroll, listed, "--by-name --keep note") == refusal([
      "line 5: Tom Singh may not be the same person as Tom Singh on line 7, and one is marked",
      "line 7: Tom Singh may not be the same person as Tom Singh on line 5, and one is marked",
    ])

    // README.md gives this way past the refusal.
    renamed = listed.replace("Tom Singh,Finance", "Tom Singh (student),Finance")
    expect run_on(led_payroll, renamed, "--by-name --keep note").exit_code == 0
  })
}

test "someone who is listed in their usual team is corrected to their usual manager"
    with scenarios {
  listed = """
    employee,name,team,manager
    1,Dana Fox,Office,
    2,Omar Haddad,Finance,1
    3,Lucie Roy,Payroll,1
    4,Tom Singh,Payroll,5
    5,Mei Chen,Payroll,3
    """
  body = """
    Individual corrections
      1. Tom Singh (4): change manager from Mei Chen (5) to Lucie Roy (3).

    Make the changes in the order of their numbers, so that none creates a reporting loop.
    """

  scenarios.run(main, autostart: false, () => {
    write_file("acting.csv", "employee,kind,position,start,end\n4,acting,A,2027-01-01,2027-03-31\n")
    expect run_on("{led_payroll}\nA,F,Audit,,", listed, "--assignments acting.csv")
      == payroll_report(1, body)
  })
}

test "a move is found though the acting head's usual manager is the team's old one" with scenarios {
  official = """
    position,reports_to,team,employee,name
    DM,,Office,1,Dana Fox
    E,DM,East,2,Omar Haddad
    E1,E,East,6,Al Wu
    W,DM,West,3,Lucie Roy
    A,W,Audit,,
    A1,A,Audit,4,Tom Singh
    A2,A,Audit,5,Mei Chen
    """
  listed = """
    employee,name,team,manager
    1,Dana Fox,Office,
    2,Omar Haddad,East,1
    3,Lucie Roy,West,1
    6,Al Wu,Audit,2
    4,Tom Singh,Audit,6
    5,Mei Chen,Audit,6
    """
  printed = """
    The directory against the personnel system on 2027-01-08
    Headcount: 6

    Teams
      1. Moved: 3 people in "Audit", from Omar Haddad (2) to Lucie Roy (3). Change the manager of Al Wu (6).

    Explained, with nothing to correct
      Al Wu (6) is acting in A from 2027-01-01 to 2027-03-31 (3 people).

    Make the changes in the order of their numbers, so that none creates a reporting loop.

    """

  scenarios.run(main, autostart: false, () => {
    write_file("acting.csv", "employee,kind,position,start,end\n6,acting,A,2027-01-01,2027-03-31\n")
    expect run_on(official, listed, "--assignments acting.csv")
      == CommandResult { exit_code: 1, stdout: printed }

    // It's found under an old name too.
    renamed = run_on(official, listed.replace("Audit", "Review"), "--assignments acting.csv").stdout
    expect renamed.contains(`1. Outdated: "Review" has the members of "Audit". List 3 people `)
    expect renamed.contains(`2. Moved: 3 people in "Audit", from Omar Haddad (2) to Lucie Roy (3).`)
  })
}

test "a French name with à and its translation are one name, official or not" with scenarios {
  official = """
    position,reports_to,team,employee,name
    DM,,Office,1,Dana Fox
    W,DM,West,2,Omar Haddad
    W1,W,Home Support,3,Lucie Roy
    W2,W1,Home Support,4,Tom Singh
    Q,DM,Quebec,5,Mei Chen
    Q1,Q,Soutien à domicile,6,Al Wu
    Q2,Q1,Soutien à domicile,7,Zoé Martin
    N,DM,Networks,8,Raj Patel
    N1,N,Networks,9,Sara Wolfe
    N2,N,Networks,10,Nina Okafor
    """
  listed = """
    employee,name,team,manager
    1,Dana Fox,Office,
    2,Omar Haddad,West,1
    3,Lucie Roy,Home Support,2
    4,Tom Singh,Home Support,3
    5,Mei Chen,Quebec,1
    6,Al Wu,Home Support,5
    7,Zoé Martin,Home Support,6
    8,Raj Patel,Remote Access,2
    9,Sara Wolfe,Accès à distance,8
    10,Nina Okafor,Accès à distance,8
    """
  printed = """
    The directory against the personnel system on 2027-01-08
    Headcount: 10

    Teams
      1. Outdated: "Remote Access" / "Accès à distance" has the members of "Networks". List 3 people under that name.
      2. Moved: 3 people in "Networks", from Omar Haddad (2) to Dana Fox (1). Change the manager of Raj Patel (8).

    Make the changes in the order of their numbers, so that none creates a reporting loop.

    """

  link = each("à", "a")
  scenarios.run(main, autostart: false, () => {
    write_file(
      "terms.csv",
      "english,french\nHome,domicile\nSupport,Soutien\nRemote,distance\nAccess,Accès\n",
    )
    expect run_on(official.replace("à", link), listed.replace("à", link), "--glossary terms.csv")
      == CommandResult { exit_code: 1, stdout: printed.replace("à", link) }
  })
}

test "a right line isn't changed for a loop that it's only under" with scenarios {
  official = """
    position,reports_to,team,employee,name
    DM,,Office,1,Dana Fox
    F,DM,Finance,2,Omar Haddad
    F1,F,Finance,6,Al Wu
    P,DM,Payroll,5,Mei Chen
    P1,P,Payroll,3,Lucie Roy
    P2,P1,Payroll,4,Tom Singh
    """
  listed = """
    employee,name,team,manager,note
    1,Dana Fox,Office,,
    2,Omar Haddad,Payroll,3,
    6,Al Wu,Finance,2,
    5,Mei Chen,Payroll,1,
    3,Lucie Roy,Payroll,4,late
    4,Tom Singh,Payroll,5,
    """
  printed = """
    The directory against the personnel system on 2027-01-08
    Headcount: 6

    Explained, with nothing to correct
      Omar Haddad (2) is on loan under P1 from 2027-01-01 to 2027-03-31 (1 person).
      Tom Singh (4) can't be listed under Lucie Roy (3), since a kept row would make that a loop.
      Kept as listed, though the personnel system differs (1 person).

    There's nothing to correct.

    """

  options = "--assignments loans.csv --keep note"
  scenarios.run(main, autostart: false, () => {
    write_file("loans.csv", "employee,kind,position,start,end\n2,loan,P1,2027-01-01,2027-03-31\n")
    expect run_on(official, listed, options) == CommandResult { exit_code: 0, stdout: printed }

    // Nor is it if that loop is already there, since it would stay.
    looping = listed.replace("Tom Singh,Payroll,5", "Tom Singh,Payroll,3")
    expect run_on(official, looping, options).exit_code == 0
  })
}

test "by name, a loop through a kept row and a shared name is refused" with scenarios {
  official = """
    position,reports_to,team,employee,name
    DM,,Office,1,Dana Fox
    F,DM,Payroll,6,Marie Roy
    P,DM,Payroll,3,Lucie Roy
    P1,P,Payroll,7,Marie Roy
    """
  listed = """
    name,team,manager,note
    Dana Fox,Office,,
    Marie Roy,Payroll,Dana Fox,
    Lucie Roy,Payroll,Marie Roy,late
    """

  scenarios.run(main, autostart: false, () => {
    expect run_on(official, listed, "--by-name --keep note") == refusal([
      "line 4: a loop through this kept row would run through Marie Roy, a name that's shared",
    ])

    // README.md gives this way past the refusal.
    write_file("aliases.csv", "employee,name\n6,Marie A. Roy\n7,Marie B. Roy\n")
    for above in ["Marie A. Roy", "Marie B. Roy"] {
      renamed = listed
          .replace("Marie Roy,late", "{above},late")
          .replace("Marie Roy", "Marie A. Roy")
        + "\nMarie B. Roy,Payroll,Dana Fox,"
      done = run_on(official, renamed, "--by-name --keep note --aliases aliases.csv")
      expect done.exit_code == if above == "Marie A. Roy" { 1 } else { 0 }
    }
  })
}

test "a column with no letter or digit in its heading isn't taken for another" with scenarios {
  listed = """
    #,employee,name,team,manager
    1,1,Dana Fox,Office,
    2,99,Gil Fortin,Payroll,1
    3,4,Tom Singh,Payroll,99
    """

  scenarios.run(main, autostart: false, () => {
    expect run_on(led_payroll, listed, "--keep '*'")
      == refusal(["line 1: there's no column called *"])
    for file in [copy listed, listed.replace("#", "")] {
      expect run_on(led_payroll, file, "--keep ''")
        == refusal(["line 1: a column with a blank name can't mark rows"])
    }

    expect run_on(led_payroll, listed, "--keep '#'").stdout.contains("Kept as listed")
  })
}
