// Writes the directories of random departments as a spreadsheet might, with other columns, and
// expects the corrected file to differ only in the cells and rows that are corrected.
import random { Rng }
import ./runs { run, run_files }
import ./worlds { Files }

// `columns` has the file's order for the four usual columns, numbered from 0, and the others.
type Layout { separator: Text, line_end: Text, start: Text, columns: List<Int> }

const usual_headings: List<Text> = ["Employee", "NAME", " team", "Manager"]

const other_headings: List<Text> = [
  "Region", "Région", "", "#", "a,b,c,d,e,f,g,h,i", "a;b;c;d;e;f;g;h;i",
]

const other_values: List<Text> = [
  "", "555-0100", " padded ", "a,b", "a;b", "a\tb", "two\nlines", "say \"hi\"", "=1+1", "007",
]

fn any_layout(edit rng: Rng) -> Layout {
  var columns = List.filled_by(4 + rng.below(5), at => at)
  rng.shuffle(edit columns)
  Layout {
    separator: [",", ";", "\t"][rng.below(3)],
    line_end: ["\n", "\r\n"][rng.below(2)],
    start: ["", "\u{feff}"][rng.below(2)],
    columns,
  }
}

fn Layout.row(self, cells: [Text]) -> Text {
  @columns.map(at => cells[at]).join(@separator) + @line_end
}

// Returns a row's other cells as they're written. Some have quotes that they don't need.
fn Layout.other_cells(self, edit rng: Rng, values: [Text]) -> List<Text> {
  List.filled_by(4, _ => {
    value = values[rng.below(values.size)]
    needs_quotes = value.contains(@separator) or value.bytes.any(byte => byte is '\n' | '"')
    if needs_quotes or rng.below(4) == 0 { "\"{value.replace("\"", "\"\"")}\"" } else { value }
  })
}

fn rows_in(plain_file: Str) -> List<List<Text>> {
  plain_file.lines()[1..].map(line => line.split(',').map(cell => copy cell))
}

test "the corrected file keeps its layout and its other columns, byte for byte" (seed: u64) {
  var rng = random.new(seed)
  world = worlds.messy_world(seed, has_namesakes: each(false, true))
  layout = any_layout(edit rng)
  plain = run(world)
  corrected_rows = rows_in(plain.corrected_file())

  headings = usual_headings + layout.other_cells(edit rng, other_headings)
  var file = layout.start + layout.row(headings), expected = copy file, lines = List<Int>()
  for cells in rows_in(plain.file) {
    gap = ["", "", layout.line_end, layout.row(List<Text>.filled(8, ""))][rng.below(4)]
    others = layout.other_cells(edit rng, other_values)
    file.add(gap)
    lines.push(file.count("\n") + 1)
    file.add(layout.row(cells + others))

    expected.add(gap)
    if corrected_rows.first_where(row => row[1] == cells[1]) is some(row) {
      expected.add(layout.row(row + others))
    }
  }

  for row in corrected_rows.filter(each => not each[1].starts_with("Line ")) {
    expected.add(layout.row(row + List<Text>.filled(4, "")))
  }

  done = run_files(Files { ..world.files(), directory: file })
  expect done.corrected_file() == expected
  expect done.both.directory.listings.map(listing => listing.line) == lines
  expect done.lines_named() == plain.lines_named().map(line => lines[line - 2])
}
