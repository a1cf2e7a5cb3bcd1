// Employee numbers that a spreadsheet has given more or fewer leading zeros.
import ./runs { Run, run_files }
import ./samples { branch_files }

test "someone whose assignment lost a zero is counted once" {
  files = branch_files(
    "P,E,Pay,,\nP1,P,Pay,099,Gil",
    "099,Gil,Pay,2",
    "99,acting,P,2026-11-01,2027-03-31,Gil",
  )
  expect run_files(files).printed == """
    The directory against the personnel system on 2027-01-08
    Headcount: 4

    Explained, with nothing to correct
      Levels skipped for a vacancy in P (1 person).

    There's nothing to correct.

    """
}

fn directory_with_other_zeros() -> Run {
  positions = """
    P,E,Pay,099,Gil
    P1,P,Pay,011,Bea
    P2,P,Pay,012,Cal
    P3,P,Pay,13,Dee
    P4,P,Pay,E07,Eli
    """
  listings = """
    99,Gil,Pay,02
    11,Bea,Pay,99
    12,Cal,Pay,3
    0013,Dee,Pay,0099
    13,Dee,Pay,99
    E7,Eli,Pay,99
    """
  run_files(branch_files(positions, listings))
}

test "zeros in the directory need no correction, unless the number has a letter" {
  done = directory_with_other_zeros()
  expect done.printed.lines()[1] == "Headcount: 8"
  expect done.numbered() == [
    "Cal (012): change manager from Sara (3) to Gil (099).",
    "Dee (13): remove the duplicate on line 9.",
    `Eli (E07): add to "Pay", reporting to Gil (099).`,
    "Eli (E7): remove line 10. They hold no position.",
  ]
}

test "only a cell that is changed or added gets the zeros of the positions file" {
  expect directory_with_other_zeros().corrected_file() == """
    employee,name,team,manager
    1,Hélène,Head Office,
    2,Omar,East,1
    3,Sara,West,1
    99,Gil,Pay,02
    11,Bea,Pay,99
    12,Cal,Pay,099
    0013,Dee,Pay,0099
    E07,Eli,Pay,099

    """
}

test "other zeros don't let someone hold two positions, or have two assignments" {
  expect run_files(branch_files("P,E,Pay,099,Gil\nP1,P,Pay,99,Gil", "099,Gil,Pay,2")) fails held
    and "{held}".contains("employee 99 already holds position P")

  loans = "07,loan,E,{samples.january},Zed\n007,loan,W,{samples.january},Zed"
  expect run_files(branch_files("", "", loans)) fails lent
    and "{lent}".contains("employee 007 has another assignment then")
}
