// Who works where on one day, by the personnel system and the assignments in force.
import time { Date }
import ./assignments { Assignment }
import ./employees { Number }
import ./positions { NameId, PositionId, Tree, UnitId }
import ./sheet { InvalidInput }
import ./staffing_rules {
  acts_in, first_holder, has_own_assignment, has_rightful_seats, holds_position, is_assigned,
  is_explained, is_explained_from, is_within_dates, works_here,
}

pub type PersonId = index of Staffing.people

// A place to work: a unit, and the position that the person reports to there. Someone on loan
// fills no position.
pub data Seat { position: PositionId?, unit: UnitId, under: PositionId?, is_temporary: Bool }

// A person has a second seat while they act or are on loan inside the department. It comes first.
pub data Person {
  employee: Number,
  written: Text,  // The number as their position has it, or else their assignment.
  name: Text,
  seats: List<Seat>,
  assignment: Assignment?,
}

pub fn Person.current_seat(self) -> Seat { @seats[0] }

pub fn Person.seat_in(self, unit: UnitId) -> Seat? { @seats.first_where(seat => seat.unit == unit) }

// Returns true if they come from another department, and so hold no position.
pub fn Person.is_visitor(self) -> Bool { @seats.all(seat => seat.is_temporary) }

pub fn Person.is_lent_outside(self) -> Bool { @assignment?.role is some(:lent_outside) }

// The people are in order from the top down, so each comes after their current manager.
pub type Staffing {
  pub readonly tree: Tree,
  pub readonly day: Date,
  pub readonly people: List<Person>,
  by_employee: Map<Text, PersonId>,
  actors: Map<PositionId, Text>,
  pub readonly other_days: Map<Number, List<Assignment>>,
}
  // Nobody is here twice, so the headcount can't count anyone twice.
  claim @people.all_distinct(person => person.employee)
  // An employee number finds that person, and nobody else.
  claim is_index(@by_employee, @people)
  // Nobody is acting or on loan outside the assignment's dates.
  claim every person in @people { is_within_dates(person, @day) }
  // Each seat is the person's own position, or is where that assignment puts them.
  claim every person in @people { has_rightful_seats(@tree, person) }
  // Whoever is on record as acting in a position has that appointment.
  claim every position, employee in @actors {
    @by_employee.get(employee) is some(id) and acts_in(@tree, @people[id], position)
  }

spec fn is_index(by_employee: Map<Text, PersonId>, people: [Person]) -> Bool {
  (every employee, id in by_employee {
    Int(id) < people.size and people[Int(id)].employee == employee
  })
    and every at, person in people {
      by_employee.get(person.employee) is some(id) and Int(id) == at
    }
}

spec fn is_sound(tree: Tree, people: Map<Text, Person>, all: [Assignment], day: Date) -> Bool {
  every employee, person in people {
    person.employee == employee
      and is_within_dates(person, day)
      and has_rightful_seats(tree, person)
      and has_own_assignment(person, all)
  }
}

spec fn has_holders_and_visitors(tree: Tree, people: Map<Text, Person>) -> Bool {
  (every position in tree.positions {
    if position.holder is some(holder) {
      people.get(holder.employee) is some(person) and not person.is_visitor()
    }
  })
    and every _, person in people {
      if person.is_visitor() {
        person.assignment is some(visit) and visit.role is not :lent_outside
      }
    }
}

// An assignment is either the person's, or makes no difference to whether they work here.
spec fn is_taken_in(tree: Tree, people: Map<Text, Person>, assignment: Assignment) -> Bool {
  people.get(assignment.employee)?.assignment == assignment
    or holds_position(tree, assignment.employee) != (assignment.role is :lent_outside)
}

proof fn counts_if_at_work(
  tree: Tree,
  people: Map<Text, Person>,
  all: [Assignment],
  day: Date,
  employee: Text,
) {
  require is_sound(tree, people, all, day) and has_holders_and_visitors(tree, people)
  require every row in all {
    if row.start <= day <= row.end { is_taken_in(tree, people, row) }
  }

  claim works_here(tree, all, day, employee)
    == (people.get(employee) is some(person) and not person.is_lent_outside())
}

// Fails, with a line of the assignments file, if those in force on `day` can't all be true.
pub fn Staffing.new(take tree: Tree, all: [Assignment], day: Date) -> Staffing {
  claim if succeeds { result.day == day and identical(result.tree, old tree) }

  // A person's assignment is one of their own rows in the file.
  claim if succeeds {
    every person in result.people { has_own_assignment(person, all) }
  }

  claim if succeeds {
    every person in result.people {
      person.is_visitor() != holds_position(result.tree, person.employee)
    }
  }

  // So that a leaver's loan to another department can't keep them in the directory.
  claim if succeeds {
    every person in result.people {
      holds_position(result.tree, person.employee)
        or works_here(result.tree, all, day, person.employee)
    }
  }

  // Those who count are just those who work here.
  claim if succeeds {
    every employee: Text {
      works_here(result.tree, all, day, employee) == any person in result.people {
        person.employee == employee and not person.is_lent_outside()
      }
    }
  }

  var people = holders(tree), actors = Map<PositionId, Text>()
  in_force = assignments.in_force(all, day)
  for at, assignment in in_force {
    invariant has_holders_and_visitors(tree, people)
    invariant every earlier in in_force[..at] { is_taken_in(tree, people, earlier) }
    invariant is_sound(tree, people, all, day)
    invariant every position, employee in actors {
      people.get(employee) is some(person) and acts_in(tree, person, position)
    }

    if is_superseded(tree, people, assignment) { continue }

    assign(edit people, tree, assignment)
    if assignment.role is :acting_in(code) {
      position = tree.find(code) else panic("assign checks the position")
      if actors.get(position) is some(other) {
        actor = people[other].written
        fail invalid(assignment, "employee {actor} is already acting in position {code} on {day}")
      }

      actors[position] = assignment.employee
    }
  }

  top_down = sorted_top_down(people)
  prove every row in all {
    if row.start <= day <= row.end { is_taken_in(tree, people, row) }
  }

  prove every employee: Text {
    works_here(tree, all, day, employee)
      == any person in top_down { person.employee == employee and not person.is_lent_outside() }
  } by {
    counts_if_at_work(tree, people, all, day, employee)
    prove if people.get(employee) is some(person) { top_down.has(person) }
    prove every person in top_down { people.get(person.employee) == person }
  }

  by_employee = index_by_employee(top_down)
  other_days = all.filter(each => not each.covers(day)).group_by(each => each.employee)
  Staffing { tree, day, people: top_down, by_employee, actors, other_days }
}

// A manager's seat is under an earlier position than those of the people who report to them.
fn sorted_top_down(people: Map<Text, Person>) -> List<Person> {
  proved require every employee, person in people { person.employee == employee }
  claim result.all_distinct(person => person.employee)
  claim is_permutation(result, people.values())

  people.values().sorted_by(person => person.current_seat().under.map(id => Int(id)) else -1)
}

fn index_by_employee(people: [Person]) -> Map<Text, PersonId> {
  proved require people.all_distinct(person => person.employee)
  claim is_index(result, people)

  var by_employee = Map<Text, PersonId>()
  for at, person in people { by_employee[person.employee] = PersonId(at) }

  by_employee
}

fn holders(tree: Tree) -> Map<Text, Person> {
  claim every employee, person in result {
    person.employee == employee and person.assignment is none and has_rightful_seats(tree, person)
  }

  claim has_holders_and_visitors(tree, result)

  var people = Map<Text, Person>()
  for id: PositionId, position in tree.positions {
    holder = position.holder else continue
    people[holder.employee] = Person {
      employee: holder.employee,
      written: holder.written,
      name: holder.name,
      seats: [seat_at(tree, id, is_temporary: false)],
      assignment: none,
    }
  }

  people
}

// An assignment's dates may outlast it: the person was given the position that they acted in, or
// left for good while on loan.
fn is_superseded(tree: Tree, people: Map<Text, Person>, assignment: Assignment) -> Bool {
  match assignment.role {
    :acting_in(code) => tree.find(code) is some(id) and id.holder?.employee == assignment.employee
    :lent_under(_) => false
    :lent_outside => (people.get(assignment.employee) else return true).is_visitor()
  }
}

fn assign(edit people: Map<Text, Person>, tree: Tree, assignment: Assignment) {
  (employee, written) = (assignment.employee, assignment.written)
  if not people.has(employee) {
    // Without this, a mistyped employee number would add a person to the headcount.
    name = assignment.name else fail invalid(
      assignment,
      "employee {written} holds no position. If they're from another department, give their name",
    )
    people[employee] = Person { employee, written, name, seats: [], assignment: none }
  }

  edit person = people[employee]
  if person.assignment is some(other) {
    fail invalid(assignment, "employee {written} has another assignment then, on line {other.line}")
  }

  person.assignment = assignment
  if assignment.role is :acting_in(code) | :lent_under(code) {
    seat =
      temporary_seat(tree, assignment) else fail invalid(assignment, "there's no position {code}")
    person.seats.insert(0, seat)
  }
}

// Returns none for a loan to another department, or a position that doesn't exist.
pub fn temporary_seat(tree: Tree, assignment: Assignment) -> Seat? {
  match assignment.role {
    :acting_in(code) => seat_at(tree, try tree.find(code), is_temporary: true)
    :lent_under(code) => {
      host = try tree.find(code)
      Seat { position: none, unit: host.unit, under: host, is_temporary: true }
    }
    :lent_outside => none
  }
}

fn seat_at(tree: Tree, position: PositionId, is_temporary: Bool) -> Seat {
  Seat { position, unit: position.unit, under: position.parent, is_temporary }
}

fn invalid(assignment: Assignment, problem: Str) -> InvalidInput {
  InvalidInput { line: assignment.line, problem }
}

pub fn Staffing.find(self, employee: Str) -> PersonId? {
  claim match result {
    some(id) => @people.get(Int(id)) is some(person) and person.employee == employee
    none => every person in @people { person.employee != employee }
  }

  @by_employee.get(employee)
}

pub fn Staffing.ids(self) -> List<PersonId> { List.filled_by(@people.size, at => PersonId(at)) }

// Returns true if a person has a seat in any unit of that name.
pub fn Staffing.works_in(self, person: PersonId, name: NameId) -> Bool {
  @people[person].seats.any(seat => @tree.name_of(seat.unit) == name)
}

// Returns an employee's past and future assignments.
pub fn Staffing.not_in_force(self, employee: Str) -> [Assignment] {
  @other_days.get(employee) else []
}

pub fn Staffing.section_of(self, seat: Seat) -> PositionId {
  position = seat.position else seat.under else panic("a loan is under a position")
  @tree.positions[position].section
}

pub fn Staffing.holder_of(self, position: PositionId) -> PersonId? {
  @by_employee[try position.holder?.employee]
}

pub fn Staffing.actor_in(self, position: PositionId) -> PersonId? {
  @by_employee[try @actors.get(position)]
}

// Returns whoever is doing a position's job today.
pub fn Staffing.head_of(self, position: PositionId) -> PersonId? {
  if @actor_in(position) is some(actor) { return actor }
  holder = try @holder_of(position)
  if holder.assignment is none { holder } else { none }
}

// Returns the first person who is doing a job at or above `start`.
pub fn Staffing.first_head(self, start: PositionId?) -> PersonId? {
  claim is_explained_from(self, start, result)

  var next = start
  while next is some(position) {
    invariant first_holder(@tree, next) == first_holder(@tree, start)
      or is_assigned(self, first_holder(@tree, start))

    if @head_of(position) is some(head) { return head }
    next = position.parent
  }

  none
}

pub fn Staffing.current_manager(self, person: PersonId) -> PersonId? {
  claim is_explained(self, person, result)

  @first_head(@people[person].current_seat().under)
}

// The number of people who work in the department today.
pub fn Staffing.headcount(self) -> Int { @people.count(person => not person.is_lent_outside()) }
