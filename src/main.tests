// These tests run the real main on a simulated machine.
import server/scenarios { CommandResult, run_command, write_file }
import ./samples { department, directory_with, january, terms }

fn with_files(changes: [Str], scene: fn()) {
  scenarios.run(main, autostart: false, () => {
    write_file("positions.csv", department)
    write_file("directory.csv", directory_with(changes))
    write_file("glossary.csv", terms)
    write_file("assignments.csv", "employee,kind,position,start,end\ncy,acting,POL,{january}\n")
    scene()
  })
}

const all_files =
  "positions.csv directory.csv --glossary glossary.csv --assignments assignments.csv"

test "the exit code says whether there's anything to correct on the day" with scenarios {
  with_files(["jo,Jo,Policy,cy"], () => {
    during = run_command("{all_files} --on 2027-01-31")
    expect during.exit_code == 0 and during.stdout.ends_with("\nThere's nothing to correct.\n")

    after = run_command("{all_files} --on 2027-02-01")
    expect after.exit_code == 1
    expect after.stdout.starts_with("The directory against the personnel system on 2027-02-01\n")
    expect after.stdout.contains("Headcount: 10\n")
    expect after.stdout.contains("  1. Jo (jo): change manager from Cy (cy) to Ivy (ivy).")
  })
}

test "the corrected directory needs no more corrections" with scenarios {
  with_files(["cy,Cy,Payroll,ivy", "jo", "x,X,Y2K,ann"], () => {
    first = run_command("{all_files} --on 2027-02-01 --corrected")
    expect first == CommandResult { exit_code: 1, stdout: directory_with([]) }

    write_file("directory.csv", first.stdout)
    expect run_command("{all_files} --on 2027-02-01").exit_code == 0
  })
}

test "without a date, the day is today" with scenarios {
  with_files([], () => {
    printed = run_command("positions.csv directory.csv --glossary glossary.csv").stdout
    expect printed.starts_with(
      "The directory against the personnel system on {time.date(Clock.now())}\n"
    )
  })
}

test "a name can't send control characters to the terminal" with scenarios {
  with_files(["zed,Z\u{1b}[2Jed,Policy,ivy"], () => {
    expect run_command(all_files).stdout.contains("Z\u{fffd}[2Jed (zed)")
  })
}

test "trouble is reported with its file and line, and exits with 2" with scenarios {
  with_files(["di,Di,,cy"], () => {
    expect run_command("nowhere.csv directory.csv")
      == CommandResult { exit_code: 2, stderr: "orgdiff: nowhere.csv: no such file or folder\n" }
    expect run_command(all_files)
      == CommandResult { exit_code: 2, stderr: "orgdiff: directory.csv: line 5: team is blank\n" }
    expect run_command("{all_files} --on 2027-02-30").exit_code == 2

    write_file("assignments.csv", "employee,kind,position,start,end\ncy,acting,OLD,{january}\n")
    expect run_command("{all_files} --on 2027-01-08").stderr
      == "orgdiff: assignments.csv: line 2: there's no position OLD\n"
  })
}

const named_directory = """
  name,team,manager
  ANN,Head Office,
  Bo,Financial Services,Ann
  Cy,Payroll,Bo
  Di,Payroll,Cy
  Ed,Payroll,Cy
  Flo,Audit,Bo
  Gus,Audit,Bo
  Hal,Audit,Bo
  Ivy,Policy,Ann
  Jo,Policy,Ivy
  """

test "a directory with no numbers is only accepted with --by-name" with scenarios {
  with_files([], () => {
    write_file("directory.csv", named_directory)
    expect run_command("{all_files} --by-name").exit_code == 0
    expect run_command(all_files) == CommandResult {
      exit_code: 2,
      stderr: "orgdiff: directory.csv: line 1: there's no column called employee\n",
    }
  })
}

test "aliases are read with --by-name, and refused without it" with scenarios {
  with_files([], () => {
    write_file("aliases.csv", "employee,name\ncy,Cyril\n")
    refused = run_command("{all_files} --aliases aliases.csv")
    expect refused.exit_code == 2 and refused.stdout == ""
    expect refused.stderr.contains("--aliases needs --by-name")

    write_file("directory.csv", named_directory.replace("Cy", "Cyril"))
    expect run_command("{all_files} --by-name").exit_code == 1
    expect run_command("{all_files} --by-name --aliases aliases.csv").exit_code == 0

    write_file("aliases.csv", "employee,name\ncy,\n")
    expect run_command("{all_files} --by-name --aliases aliases.csv")
      == CommandResult { exit_code: 2, stderr: "orgdiff: aliases.csv: line 2: name is blank\n" }
  })
}

test "every row that could be for several people is named, and nothing is printed" with scenarios {
  with_files([], () => {
    write_file("directory.csv", named_directory.replace("Gus", "Flo"))
    write_file("positions.csv", department.replace("Gus", "FLO"))
    expect run_command("{all_files} --by-name{each("", " --corrected")}") == CommandResult {
      exit_code: 2,
      stderr: "orgdiff: directory.csv: line 7: Flo could be employee flo or gus\n"
        + "orgdiff: directory.csv: line 8: Flo could be employee flo or gus\n",
    }
  })
}
