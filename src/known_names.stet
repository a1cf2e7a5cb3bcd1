// The names that the staff go by, for a directory that has no employee numbers.
import ./assignments { Assignment }
import ./employees { Number }
import ./names
import ./sheet
import ./staffing { PersonId, Staffing }

// A person's name in the form that's compared: its words, sorted. It isn't for showing.
pub data Name { words: Text }

pub fn Name.of(written: Str) -> Name { Name { words: names.words(written).sorted().join(" ") } }

// Returns what serves as the employee number of a name that isn't matched to anyone. Cells are
// trimmed, so no real number starts with a space.
pub fn Name.placeholder(self) -> Number { " {@words}" }

pub fn is_placeholder(employee: Str) -> Bool { employee.starts_with(" ") }

pub type KnownNames {
  people: Map<Name, List<PersonId>> = Map(),
  names: Map<PersonId, List<Name>> = Map(),
  shared: Map<Name, Text> = Map(),  // How each name that's shared is written.
  other_days: Map<Number, List<Assignment>> = Map(),
}

pub fn KnownNames.new(staff: Staffing) -> KnownNames {
  var known = KnownNames {}
  for id: PersonId, person in staff.people { known.add(id, person.name) }

  for assignment in staff.other_days.values().join([]) {
    employee = Name.of(assignment.name else continue).placeholder()
    known.other_days.get_or_insert(employee, []).push(Assignment { ..assignment, employee })
  }

  known
}

// Returns the official names, and those in an aliases file.
pub fn with_aliases(staff: Staffing, text: Str) -> KnownNames {
  var known = KnownNames(staff)
  sheet.each_row(text, ["employee", "name"], row => {
    person = staff.find(employees.number(row.required("employee"))) else return
    known.add(person, row.required("name"))
  })

  known
}

// A name that someone is given twice isn't shared.
fn KnownNames.add(edit self, person: PersonId, written: Str) {
  name = Name.of(written)
  edit own = @names.get_or_insert(person, [])
  if own.has(name) { return }

  own.push(name)
  @people.get_or_insert(name, []).push(person)
  if @is_shared(name) { _ = @shared.get_or_insert(name, written) }
}

pub fn KnownNames.people_called(self, name: Name) -> [PersonId] { @people.get(name) else [] }

pub fn KnownNames.is_shared(self, name: Name) -> Bool { @people_called(name).size > 1 }

// Returns the number of the only person who goes by a name, or else its placeholder.
pub fn KnownNames.number_for(self, staff: Staffing, name: Name) -> Number {
  if @people_called(name) is [only] { staff.people[only].employee } else { name.placeholder() }
}

// Returns a name as the positions or the aliases have it, if it's shared.
pub fn KnownNames.written_if_shared(self, name: Name) -> Text? { @shared.get(name) }

pub fn KnownNames.names_of(self, person: PersonId) -> [Name] { @names[person] }

// Returns the past and future assignments that have a name, with its placeholder as their employee.
pub fn KnownNames.not_in_force(self, placeholder: Str) -> [Assignment] {
  @other_days.get(placeholder) else []
}

expect Name.of(each("GAGNON, Helene", " gagnon-hélène.")) == Name.of("Hélène Gagnon")
expect Name.of(each("H. Gagnon", "Gagnon", "HélèneGagnon")) != Name.of("Hélène Gagnon")
expect Name.of("Li Li") != Name.of("Li")
