// Employee numbers that a spreadsheet has given more or fewer leading zeros.
import random { Rng }
import ./runs { Run, run, run_files }
import ./samples { branch_files }
import ./worlds { Files, World, messy_world }

test "someone whose assignment lost a zero is counted once" {
  files = branch_files(
    "P,E,Pay,,\nP1,P,Pay,099,Gil",
    "099,Gil,Pay,2",
    "99,acting,P,2026-11-01,2027-03-31,Gil",
  )
  expect run_files(files).printed == """
    The directory against the personnel system on 2027-01-08
    Headcount: 4

    Explained, with nothing to correct
      Levels skipped for a vacancy in P (1 person).

    There's nothing to correct.

    """
}

fn directory_with_other_zeros() -> Run {
  positions = """
    P,E,Pay,099,Gil
    P1,P,Pay,011,Bea
    P2,P,Pay,012,Cal
    P3,P,Pay,13,Dee
    P4,P,Pay,E07,Eli
    """
  listings = """
    99,Gil,Pay,02
    11,Bea,Pay,99
    12,Cal,Pay,3
    0013,Dee,Pay,0099
    13,Dee,Pay,99
    E7,Eli,Pay,99
    """
  run_files(branch_files(positions, listings))
}

test "zeros in the directory need no correction, unless the number has a letter" {
  done = directory_with_other_zeros()
  expect done.printed.lines()[1] == "Headcount: 8"
  expect done.numbered() == [
    "Cal (012): change manager from Sara (3) to Gil (099).",
    "Dee (13): remove the duplicate on line 9.",
    `Eli (E07): add to "Pay", reporting to Gil (099).`,
    "Eli (E7): remove line 10. They hold no position.",
  ]
}

test "only a cell that is changed or added gets the zeros of the positions file" {
  expect directory_with_other_zeros().corrected_file() == """
    employee,name,team,manager
    1,Hélène,Head Office,
    2,Omar,East,1
    3,Sara,West,1
    99,Gil,Pay,02
    11,Bea,Pay,99
    12,Cal,Pay,099
    0013,Dee,Pay,0099
    E07,Eli,Pay,099

    """
}

test "other zeros don't let someone hold two positions, or have two assignments" {
  expect run_files(branch_files("P,E,Pay,099,Gil\nP1,P,Pay,99,Gil", "099,Gil,Pay,2")) fails held
    and "{held}".contains("employee 99 already holds position P")

  loans = "07,loan,E,{samples.january},Zed\n007,loan,W,{samples.january},Zed"
  expect run_files(branch_files("", "", loans)) fails lent
    and "{lent}".contains("employee 007 has another assignment then")
}

// The rest rewrites a random department's employees, e0, e1 and so on, as numbers.
type Rows = List<List<Text>>

fn rows_in(file: Str) -> Rows {
  file.lines().map(line => line.split(',').map(cell => copy cell))
}

fn file_of(rows: Rows) -> Text { rows.map(row => "{row.join(",")}\n").join("") }

// Gives each cell that has an employee its own number of zeros, and then `start` and their digits.
fn with_zeros(file: Str, start: Str, edit rng: Rng) -> Rows {
  var rows = rows_in(file)
  for edit row in rows {
    for edit cell in row {
      if cell.strip_prefix("e")?.to_u64() is some(number) {
        cell = "{"0".repeat(rng.below(4))}{start}{number}"
      }
    }
  }

  rows
}

// Returns how each employee should be written, from the first place that has them.
fn spellings(world: World, positions: Rows, assigned: Rows, listed: Rows) -> Map<Text, Text> {
  var found = Map<Text, Text>()
  for at, job in world.jobs {
    if job.is_filled { found["e{at}"] = positions[at + 1][3] }
  }

  for at, posting in world.postings {
    if world.posting_of(posting.employee) != posting { continue }
    _ = found.get_or_insert(posting.employee, assigned[at + 1][0])
  }

  for at, entry in world.entries { _ = found.get_or_insert(entry.employee, listed[at + 1][0]) }
  for at, entry in world.entries { _ = found.get_or_insert(entry.manager, listed[at + 1][3]) }

  found[""] = ""
  found
}

fn respelled(report: Str, written: Map<Text, Text>) -> Text {
  var text = copy report
  for (before, after) in [("(", ")"), ("employee ", " ")] {
    for employee, number in written {
      text = text.replace("{before}{employee}{after}", "{before}{number}{after}")
    }
  }

  text
}

test "leading zeros, in any cell, change nothing but how a number is written" (seed: u64) {
  var rng = random.new(seed)
  world = messy_world(seed, has_namesakes: seed % 2 == 0)
  files = world.files()
  start = each("", "10", "1234567890123456789012345678901234567890")
  positions = with_zeros(files.positions, start, edit rng)
  assigned = with_zeros(files.assignments, start, edit rng)
  listed = with_zeros(files.directory, start, edit rng)
  written = spellings(world, positions, assigned, listed)

  plain = run(world)
  done = run_files(Files {
    ..files,
    positions: file_of(positions),
    assignments: file_of(assigned),
    directory: file_of(listed),
  })

  expect done.printed == respelled(plain.printed, written)

  // A cell keeps its own zeros unless it needs correcting anyway.
  expected = rows_in(plain.corrected_file())[1..].map(row => {
    [employee, name, team, manager] = row else panic("a row has four cells")
    line = name.strip_prefix("Line ")?.to_int()
      else return [written[employee], name, team, written[manager]].join(",")
    is_unchanged = world.entries[line - 2].manager == manager
    was = listed[line - 1]
    [was[0], name, team, if is_unchanged { was[3] } else { written[manager] }].join(",")
  })

  expect done.corrected_file().lines()[1..].map(line => copy line) == expected
}
