import ./samples { date }
import ./sheet { InvalidInput }

fn read_rows(rows: Str) -> List<Assignment> { parse("employee,kind,position,start,end\n{rows}") }

test "a loan with no position is to another department" {
  all = read_rows(
    "1,Acting,A,2027-01-01,2027-01-01\n2,loan,B,2027-01-01,2027-01-02\n3,loan,,2027-01-01,2027-01-02"
  )
  expect all.map(assignment => assignment.role)
    == [:acting_in("A"), :lent_under("B"), :lent_outside]
}

test "an assignment is in force on its first and last days, and no others" {
  all = read_rows("1,acting,A,2026-12-31,2027-02-01")
  day = each("2026-12-31", "2027-01-15", "2027-02-01")
  expect in_force(all, date(day)) == all
  other_day = each("2026-12-30", "2027-02-02", "2026-01-15", "9999-01-15")
  expect in_force(all, date(other_day)).is_empty()
}

test "an assignment that makes no sense is refused" {
  expect read_rows("1,acting,,2027-01-01,2027-01-02") fails InvalidInput {
    line: 2,
    problem: "position is blank",
  }

  expect read_rows("1,leave,A,2027-01-01,2027-01-02") fails InvalidInput {
    line: 2,
    problem: "kind has to be acting or loan",
  }

  expect read_rows("1,loan,A,2027-01-02,2027-01-01") fails InvalidInput {
    line: 2,
    problem: "it ends before it starts",
  }

  expect read_rows("1,acting,A,2027-01-02,") fails InvalidInput { line: 2, problem: "end is blank" }
}
