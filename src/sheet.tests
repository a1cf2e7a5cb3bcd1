import server/scenarios { CommandResult }
import ./commands { led_payroll, on_machine, refused, run_on }

fn start_dates(text: Str) -> List<Text> {
  var found = List<Text>()
  each_row(text, ["who", "start_date"], row => {
    found.push("{row.line} {row.required("who")} {row.date("start_date")}")
  })

  found
}

test "a spreadsheet's export is read, whatever its separator, headings and blank rows" {
  text = "\u{feff}Phone;Start Date; WHO\r\n1;2027-01-02;\" Roy; Ann \"\r\n;;\r\n2;2027-03-04;Bo\r\n"
  expect start_dates(text) == ["2 Roy; Ann 2027-01-02", "4 Bo 2027-03-04"]
}

test "a mistake is reported with its line" {
  expect start_dates("") fails InvalidInput { line: 1, problem: "there's no column called who" }
  expect start_dates("who,start_date\n ,2027-01-01") fails InvalidInput {
    line: 2,
    problem: "who is blank",
  }

  expect start_dates("who,start_date\nAnn,2027-02-30") fails InvalidInput {
    line: 2,
    problem: "start_date isn't a date such as 2027-03-31",
  }

  expect start_dates("who,start_date\n\nAnn,2027-01-01,x") fails InvalidInput { line: 3, .. }
}

test "other columns may have headings that read alike, but a needed one may not" {
  expect start_dates("Region,who,Région,start_date\nEast,Ann,Est,2027-01-02")
    == ["2 Ann 2027-01-02"]
  expect start_dates("Who,WHO,start_date\nAnn,Bo,2027-01-02") fails InvalidInput {
    line: 1,
    problem: "two columns have the same name",
  }
}

test "other columns are ignored, even if they share a heading or are full of commas" {
  text = each(
    "Phone,who,Phone,start_date\n1,Ann,2,2027-01-02",
    "who;start_date;Room, floor, building, city\nAnn;2027-01-02;B, 2nd, Main, Hull",
  )
  expect start_dates(text) == ["2 Ann 2027-01-02"]
}

fn marked_lines(text: Str, heading: Str) -> List<Int> {
  var lines = List<Int>()
  each_row_with_marks(text, ["who"], copy heading, row => {
    if row.is_marked { lines.push(row.line) }
  })

  lines
}

test "anything but spaces marks a row, in a column that's matched like any other" {
  text = "who;À garder?\nAnn;\nBo;no\nCy; \t\u{a0}\nDi; 0\nEd;\"\"\n"
  expect marked_lines(text, each("a_garder", "A GARDER", "À garder?")) == [3, 5]
}

test "the column of marks can't be missing, repeated or needed anyway" {
  text = "Who,Note,NOTE\n"
  expect marked_lines(text, "Status") fails InvalidInput {
    line: 1,
    problem: "there's no column called Status",
  }

  expect marked_lines(text, "1") fails InvalidInput {
    line: 1,
    problem: "there's no column called 1",
  }

  expect marked_lines(text, "note") fails InvalidInput {
    line: 1,
    problem: "two columns have the same name, note",
  }

  expect marked_lines(text, "WHO") fails InvalidInput {
    line: 1,
    problem: "the column WHO is needed, so it can't mark rows",
  }
}

// The headings in each group are the same, and no others are.
const heading_groups: List<List<Text>> = [
  ["Note", " NOTE? "],
  ["# 1", "1"],
  ["No"],
  ["#", " # "],
  ["*", "*\u{a0}"],
  ["**"],
  ["* *"],
  ["_"],
  ["№"],
  ["✓"],
  ["✗"],
  ["", " "],
]

test "of any two columns, a name finds just the one with its heading, and a blank one finds none" {
  groups = heading_groups.size
  (first, second, asked) = (each(0..groups), each(0..groups), each(0..groups))
  text = "who,{heading_groups[first][0]},{heading_groups[second].last() else ""}\nAnn,x,\nBo,,x\n"
  for name in heading_groups[asked] {
    if name.is_blank() or (asked == first) == (asked == second) {
      expect marked_lines(text, name) fails InvalidInput { line: 1, .. }
    } else {
      expect marked_lines(text, name) == [if asked == first { 2 } else { 3 }]
    }
  }
}

test "a column that's missing or needed can't mark rows" with scenarios {
  on_machine(() => {
    listed = "employee,name,team,manager,note\n1,Dana Fox,Office,,"
    expect run_on(led_payroll, listed, "--keep status") == CommandResult {
      exit_code: 2,
      stderr: "orgdiff: directory.csv: line 1: there's no column called status\n",
    }

    expect run_on(led_payroll, listed, "--keep employee").exit_code == 2
    expect run_on(led_payroll, listed, "--keep Team --by-name").exit_code == 2
    expect run_on(led_payroll, listed, "--keep employee --by-name").exit_code == 1
  })
}

test "a column with no letter or digit in its heading isn't taken for another" with scenarios {
  listed = """
    #,employee,name,team,manager
    1,1,Dana Fox,Office,
    2,99,Gil Fortin,Payroll,1
    3,4,Tom Singh,Payroll,99
    """

  on_machine(() => {
    expect run_on(led_payroll, listed, "--keep '*'")
      == refused(["line 1: there's no column called *"])
    for file in [copy listed, listed.replace("#", "")] {
      expect run_on(led_payroll, file, "--keep ''")
        == refused(["line 1: a column with a blank name can't mark rows"])
    }

    expect run_on(led_payroll, listed, "--keep '#'").stdout.contains("Kept as listed")
  })
}
