// Reads the CSV files that all the inputs come in.
import csv
import time
import unicode
import ./names

// A mistake in an input file. Its lines are counted from 1.
pub data InvalidInput { line: Int, problem: Text }

// One row of a file. `line` is where it starts, and `number` is what a spreadsheet shows beside it.
pub type Row {
  pub readonly line: Int,
  pub readonly number: Size,
  pub readonly is_marked: Bool,
  headings: [Text],
  cells: [Text],
}

// Returns a cell without the space around it, or none if it's blank.
pub fn Row.optional(self, column: Str) -> Text? {
  cell = unicode.trim(@cells[try @headings.find_where(heading => heading == column)])
  if cell.is_empty() { none } else { copy cell }
}

pub fn Row.required(self, column: Str) -> Text {
  @optional(column) else fail @invalid("{column} is blank")
}

pub fn Row.date(self, column: Str) -> time.Date {
  time.Date.parse(@required(column)) else fail @invalid("{column} isn't a date such as 2027-03-31")
}

pub fn Row.invalid(self, problem: Str) -> InvalidInput { InvalidInput { line: @line, problem } }

// Returns a heading such as "Reports To" as reports_to. One with no words, such as "#", is only
// trimmed.
fn column_name(heading: Str) -> Text {
  words = names.words(heading)
  if words.is_empty() { unicode.trim(heading) } else { words.join("_") }
}

// Returns the columns' names, and moves past them.
fn read_headings(edit rows: csv.Reader) -> List<Text> {
  if rows.next() { rows.row.map(heading => column_name(heading)) } else { [] }
}

pub data Layout { separator: csv.Separator, headings: List<Text> }

// The separator is the one that gives the header most of `columns`, since the other columns can
// mislead a guess.
pub fn layout(text: Str, columns: [Str]) -> Layout {
  separators: List<csv.Separator> = [csv.guess_separator(text), ',', ';', '\t']
  layouts = separators.map(separator => {
    var rows = csv.reader(text, separator)

    // Quotes can make a header unreadable with the wrong separator.
    headings = read_headings(edit rows) catch csv.ParseError(_) { [] }
    Layout { separator, headings }
  })

  layouts.max_by(each => columns.count(column => each.headings.any(heading => heading == column)))
    else panic("there's a layout for each separator")
}

// Calls `visit` with each row that isn't blank. The file must have each of `columns` once, and may
// have any others.
pub fn each_row(text: Str, columns: [Str], visit: fn(Row) fails InvalidInput) {
  each_row_with_marks(text, columns, none, visit)
}

// The same, where a row is marked if it has anything but spaces under the heading `marks`.
pub fn each_row_with_marks(
  text: Str,
  columns: [Str],
  marks: Text?,
  visit: fn(Row) fails InvalidInput,
) {
  {
    var rows = csv.reader(text, layout(text, columns).separator)
    headings = read_headings(edit rows)
    for column in columns {
      match headings.count(heading => heading == column) {
        0 => fail InvalidInput { line: rows.line, problem: "there's no column called {column}" }
        1 => {}
        else => fail InvalidInput { line: rows.line, problem: "two columns have the same name" }
      }
    }

    marks_at = marks.map(heading => find_marks(headings, columns, heading, rows.line))
    while rows.next() {
      if rows.row.all(cell => unicode.trim(cell).is_empty()) { continue }

      if rows.row.size != headings.size {
        fail InvalidInput {
          line: rows.line,
          problem: "a row has a different number of cells than the header",
        }
      }

      is_marked = marks_at is some(at) and not unicode.trim(rows.row[at]).is_empty()
      visit(Row { line: rows.line, number: rows.row_number, is_marked, headings, cells: rows.row })
    }
  } catch csv.ParseError(e) {
    fail InvalidInput { line: e.line, problem: "{e.kind.message()}" }
  }
}

fn find_marks(headings: [Text], needed: [Str], heading: Str, line: Int) -> Size {
  name = column_name(heading)
  if name.is_empty() {
    fail InvalidInput { line, problem: "a column with a blank name can't mark rows" }
  }

  if needed.any(column => column == name) {
    fail InvalidInput { line, problem: "the column {heading} is needed, so it can't mark rows" }
  }

  if headings.count(each => each == name) > 1 {
    fail InvalidInput { line, problem: "two columns have the same name, {heading}" }
  }

  headings.find(name) else fail InvalidInput { line, problem: "there's no column called {heading}" }
}
