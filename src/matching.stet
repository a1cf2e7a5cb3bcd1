// Reads a directory that has names and no employee numbers, and works out whom each name means.
import ./directory { Directory, Identifier, Listing }
import ./employees { Number }
import ./glossary { Glossary }
import ./known_names { KnownNames, Name }
import ./labels
import ./managers
import ./narrowing
import ./sheet { InvalidInput }
import ./staffing { PersonId, Staffing }

// A name in a cell, and whom it has been found to mean.
pub data Mention { written: Text, name: Name, is_shared: Bool, person: PersonId? }

pub data Row {
  line: Int,
  number: Size,
  own: Mention,
  label: Text,
  manager: Mention?,
  is_marked: Bool,
}

// The rows that could each be for several people.
pub data UnclearRows { problems: List<InvalidInput> }

pub fn parse(
  text: Str,
  staff: Staffing,
  glossary: Glossary,
  known: KnownNames,
  keep: Text? = none,
) -> Directory {
  var rows = read_rows(text, known, keep)
  right_teams = labels.right_teams(staff, glossary, listings(staff, rows))
  match_shared_rows(edit rows, staff, narrowing.narrow(staff, known, right_teams, rows))
  managers.match_if_right(
    edit rows,
    staff,
    known,
    labels.fit_all(staff, glossary, listings(staff, rows)),
  )

  // The teams depend on the managers, so they're worked out again if those may have changed.
  identifier = Identifier.full_name(known, right_teams)
  draft = to_directory(rows, staff, glossary, identifier)
  if rows.all(row => managers.open_name(known, row) is none) { return draft }

  managers.match_in_team(edit rows, known, draft)
  to_directory(rows, staff, glossary, identifier)
}

fn to_directory(
  rows: [Row],
  staff: Staffing,
  glossary: Glossary,
  identifier: Identifier,
) -> Directory {
  Directory(identifier, listings(staff, rows), unmatched_names(rows), staff, glossary)
}

// At first, a name only means someone if nobody else goes by it.
fn read_rows(text: Str, known: KnownNames, keep: Text?) -> List<Row> {
  var rows = List<Row>()
  sheet.each_row_with_marks(text, directory.columns_by_name, keep, row => {
    rows.push(Row {
      line: row.line,
      number: row.number,
      own: Mention(known, row.required("name")),
      label: row.required("team"),
      manager: row.optional("manager").map(cell => Mention(known, cell)),
      is_marked: row.is_marked,
    })
  })

  rows
}

fn Mention.new(known: KnownNames, written: Str) -> Mention {
  name = Name.of(written)
  Mention {
    written,
    name,
    is_shared: known.is_shared(name),
    person: if known.people_called(name) is [only] { only } else { none },
  }
}

// Fails if several people remain for any row.
fn match_shared_rows(edit rows: List<Row>, staff: Staffing, remaining: Map<Size, List<PersonId>>) {
  var problems = List<InvalidInput>()
  for at, people in remaining {
    edit row = rows[at]
    if people is [only] {
      row.own.person = only
    } else {
      numbers = people.map(person => staff.people[person].written).join(" or ")
      problems.push(InvalidInput {
        line: row.line,
        problem: "{row.own.written} could be employee {numbers}",
      })
    }
  }

  if not problems.is_empty() { fail UnclearRows { problems } }
}

fn Mention.employee(self, staff: Staffing) -> Number {
  staff.people[@person else return @name.placeholder()].employee
}

fn listings(staff: Staffing, rows: [Row]) -> List<Listing> {
  rows.map(row => Listing {
    line: row.line,
    row_number: row.number,
    employee: row.own.employee(staff),
    name: row.own.written,
    label: row.label,
    manager: row.manager.map(manager => manager.employee(staff)),
    shared_manager: if row.manager is some(manager) and manager.is_shared {
      manager.name
    } else {
      none
    },
    is_marked: row.is_marked,
  })
}

// Returns how each name that matches nobody is spelled in its first listing, or else in the first
// listing under it.
fn unmatched_names(rows: [Row]) -> Map<Number, Text> {
  var spellings = Map<Number, Text>()
  for row in rows { row.own.note_if_unmatched(edit spellings) }
  for row in rows {
    if row.manager is some(manager) { manager.note_if_unmatched(edit spellings) }
  }

  spellings
}

fn Mention.note_if_unmatched(self, edit spellings: Map<Number, Text>) {
  if @person is none { _ = spellings.get_or_insert(@name.placeholder(), @written) }
}
