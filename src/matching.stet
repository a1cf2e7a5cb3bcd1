// Reads a directory that has names and no employee numbers, and works out whom each name means.
import ./directory { Directory, Listing }
import ./employees { Number }
import ./glossary { Glossary }
import ./known_names { KnownNames, Name }
import ./sheet { InvalidInput }
import ./staffing { PersonId, Staffing }

// A name in a cell, and whom it has been found to mean.
data Mention { written: Text, name: Name, person: PersonId? }

data Row { line: Int, number: Size, own: Mention, label: Text, manager: Mention? }

pub fn parse(text: Str, staff: Staffing, glossary: Glossary, known: KnownNames) -> Directory {
  rows = read_rows(text, known)
  for row in rows {
    if is_shared(known, row.own) {
      fail InvalidInput { line: row.line, problem: "several people are called {row.own.written}" }
    }
  }

  Directory(:full_name(known), listings(staff, rows), unmatched_names(rows), staff, glossary)
}

// At first, a name only means someone if nobody else goes by it.
fn read_rows(text: Str, known: KnownNames) -> List<Row> {
  var rows = List<Row>()
  sheet.each_row(text, directory.columns_by_name, row => {
    rows.push(Row {
      line: row.line,
      number: row.number,
      own: Mention(known, row.required("name")),
      label: row.required("team"),
      manager: row.optional("manager").map(cell => Mention(known, cell)),
    })
  })

  rows
}

fn Mention.new(known: KnownNames, written: Str) -> Mention {
  name = Name.of(written)
  Mention { written, name, person: if known.people_called(name) is [only] { only } else { none } }
}

fn is_shared(known: KnownNames, mention: Mention) -> Bool {
  known.people_called(mention.name).size > 1
}

fn Mention.employee(self, staff: Staffing) -> Number {
  staff.people[@person else return @name.stand_in()].employee
}

fn listings(staff: Staffing, rows: [Row]) -> List<Listing> {
  rows.map(row => Listing {
    line: row.line,
    row_number: row.number,
    employee: row.own.employee(staff),
    name: row.own.written,
    label: row.label,
    manager: row.manager.map(manager => manager.employee(staff)),
  })
}

// Returns how each name that matches nobody is spelled in its first listing, or else in the first
// listing under it.
fn unmatched_names(rows: [Row]) -> Map<Number, Text> {
  var spellings = Map<Number, Text>()
  for row in rows { row.own.note_if_unmatched(edit spellings) }
  for row in rows {
    if row.manager is some(manager) { manager.note_if_unmatched(edit spellings) }
  }

  spellings
}

fn Mention.note_if_unmatched(self, edit spellings: Map<Number, Text>) {
  if @person is none { _ = spellings.get_or_insert(@name.stand_in(), @written) }
}
