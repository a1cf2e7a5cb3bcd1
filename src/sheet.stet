// Reads the CSV files that all the inputs come in.
import csv
import time
import unicode
import ./names

// A mistake in an input file. Its lines are counted from 1.
pub data InvalidInput { line: Int, problem: Text }

// One row of a file. `line` is where it starts, and `number` is what a spreadsheet shows beside it.
pub type Row { pub readonly line: Int, pub readonly number: Size, reader: read csv.Reader }

// Returns a cell without the space around it, or none if it's blank.
pub fn Row.optional(self, column: Str) -> Text? {
  cell = unicode.trim(try @reader.get(column))
  if cell.is_empty() { none } else { copy cell }
}

pub fn Row.required(self, column: Str) -> Text {
  @optional(column) else fail @invalid("{column} is blank")
}

pub fn Row.date(self, column: Str) -> time.Date {
  time.Date.parse(@required(column)) else fail @invalid("{column} isn't a date such as 2027-03-31")
}

pub fn Row.invalid(self, problem: Str) -> InvalidInput { InvalidInput { line: @line, problem } }

// Returns a reader that's past the header, and knows a heading such as "Reports To" as reports_to.
// Headings may read alike, as "Region" and "Région" do, unless they're `required`. The first
// counts.
pub fn reader(text: Str, required: [Str] = []) -> csv.Reader {
  var rows = csv.named_reader(text, csv.guess_separator(text)), seen = Set<Text>()
  rows.rename_columns(heading => {
    name = names.words(heading).join("_")
    if seen.add(name) or required.has(name) { name } else { "" }
  })

  rows
}

// Calls `visit` with each row that isn't blank. The file must have `columns`, and may have others.
pub fn each_row(text: Str, columns: [Str], visit: fn(Row) fails InvalidInput) {
  {
    var rows = reader(text, columns)
    for column in columns {
      if not rows.names.any(name => name == column) {
        fail InvalidInput { line: rows.line, problem: "there's no column called {column}" }
      }
    }

    while rows.next() {
      if rows.row.all(cell => unicode.trim(cell).is_empty()) { continue }
      visit(Row { line: rows.line, number: rows.row_number, reader: rows })
    }
  } catch csv.ParseError(e) {
    fail InvalidInput { line: e.line, problem: "{e.kind.message()}" }
  }
}
