// Decides which managers the directory may show for a person, and why.
import ./positions { PositionId }
import ./staffing { PersonId, Seat, Staffing }
import ./staffing_rules { first_holder, is_assigned, is_explained, is_explained_from }

// What explains a difference from the personnel system. An assignment is known by whose it is.
pub type Explanation = vacancy(PositionId) | assignment(PersonId)

// A reporting line. It needs no explanation if it's the one in the personnel system.
pub data Line { manager: PersonId?, explanation: Explanation? }

pub fn Line.is_to_actor(self) -> Bool {
  @manager is some(manager) and @explanation == :assignment(manager)
}

// Returns the line by which `person` may report to `manager`, if there is one. If the usual seat
// gives one, that's preferred, since it needs less explaining.
pub fn find(staff: Staffing, person: PersonId, manager: PersonId?) -> Line? {
  claim if result is some(line) {
    line.manager == manager and is_explained(staff, person, manager)
  }

  if manager == person { return none }

  for _, seat in reverse staff.people[person].seats {
    if from_seat(staff, person, seat).first_where(line => line.manager == manager) is some(line) {
      return line
    }
  }

  none
}

// The same, for the employee number in a listing, who may not work here.
pub fn find_listed(staff: Staffing, person: PersonId, listed: Text?) -> Line? {
  claim if result is some(line) { is_explained(staff, person, line.manager) }

  manager: PersonId? = match listed {
    some(employee) => try staff.find(employee)
    none => none
  }

  find(staff, person, manager)
}

// Returns the lines that `person` may have from any of their seats, with the usual seat's first.
pub fn all(staff: Staffing, person: PersonId) -> List<Line> {
  claim every line in result { is_explained(staff, person, line.manager) }

  staff.people[person].seats.reversed()
    .flat_map(seat => from_seat(staff, person, seat))
    .filter(line => line.manager != person)
}

// Returns true if `person` may report to `manager` from this one of their seats.
pub fn allows(staff: Staffing, person: PersonId, seat: Seat, manager: PersonId?) -> Bool {
  from_seat(staff, person, seat).any(line => line.manager == manager)
}

// Returns the seat from which someone reports to a manager. It's today's if both or neither will
// do.
pub fn seat_under(staff: Staffing, person: PersonId, manager: PersonId?) -> Seat {
  seats = staff.people[person].seats
  if seats is [only] { return only }
  seats.first_where(seat => allows(staff, person, seat, manager)) else seats[0]
}

// Returns the lines that go up from a seat, nearest first. They go past a position whose holder is
// missing or away even if someone acts in it, since the directory needn't show who is acting.
pub fn from_seat(staff: Staffing, person: PersonId, seat: Seat) -> List<Line> {
  claim every line in result { is_explained_from(staff, seat.under, line.manager) }

  var found = List<Line>(), next = seat.under
  var explanation: Explanation? = if seat.is_temporary { :assignment(person) } else { none }
  while next is some(position) {
    invariant every line in found { is_explained_from(staff, seat.under, line.manager) }
    invariant first_holder(staff.tree, next) == first_holder(staff.tree, seat.under)
      or is_assigned(staff, first_holder(staff.tree, seat.under))

    if staff.actor_in(position) is some(actor) {
      found.push(Line { manager: actor, explanation: :assignment(actor) })
    }

    if staff.holder_of(position) is some(holder) {
      found.push(Line { manager: holder, explanation })
      if holder.assignment is none { return found }
      explanation = :assignment(holder)
    } else if explanation is none {
      explanation = :vacancy(position)
    }

    next = staff.tree.positions[position].parent
  }

  found.push(Line { manager: none, explanation })
  found
}
