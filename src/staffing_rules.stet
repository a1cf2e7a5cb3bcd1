// What the positions and the assignments allow on a day. Only claims use these definitions.
import time { Date }
import ./assignments { Assignment, Role }
import ./positions { PositionId, Tree }
import ./staffing { Person, PersonId, Seat, Staffing }

pub spec fn is_within_dates(person: Person, day: Date) -> Bool {
  if person.assignment is some(assignment) {
    assignment.start <= day <= assignment.end
  } else {
    true
  }
}

pub spec fn has_rightful_seats(tree: Tree, person: Person) -> Bool {
  every seat in person.seats {
    if seat.is_temporary {
      person.assignment is some(assignment) and is_seat_for(tree, seat, assignment.role)
    } else {
      seat.position is some(id)
        and is_seat_at(tree, seat, id)
        and is_held_by(tree, id, person.employee)
    }
  }
}

spec fn is_seat_for(tree: Tree, seat: Seat, role: Role) -> Bool {
  match role {
    :acting_in(code) => tree.find(code) is some(id) and is_seat_at(tree, seat, id)
    :lent_under(code) => tree.find(code) is some(host)
      and seat.position is none
      and seat.under == host
      and tree.positions.get(Int(host))?.unit == seat.unit
    :lent_outside => false
  }
}

spec fn is_seat_at(tree: Tree, seat: Seat, id: PositionId) -> Bool {
  tree.positions.get(Int(id)) is some(position)
    and seat.position == id
    and seat.under == position.parent
    and seat.unit == position.unit
}

pub spec fn is_held_by(tree: Tree, id: PositionId, employee: Text) -> Bool {
  tree.positions.get(Int(id)) is some(position)
    and position.holder is some(holder)
    and holder.employee == employee
}

pub spec fn acts_in(tree: Tree, person: Person, position: PositionId) -> Bool {
  person.assignment is some(assignment)
    and assignment.role is :acting_in(code)
    and tree.find(code) == position
}

pub spec fn has_own_assignment(person: Person, all: [Assignment]) -> Bool {
  if person.assignment is some(assignment) {
    all.has(assignment) and assignment.employee == person.employee
  } else {
    true
  }
}

// A line can only differ from the personnel system's if an assignment covers the day: that of the
// person, of the manager in the line, or of the manager that the personnel system gives them.
pub spec fn is_explained(staff: Staffing, person: PersonId, manager: PersonId?) -> Bool {
  staff.people.get(Int(person)) is some(found)
    and (is_assigned(staff, found.employee) or any seat in found.seats {
      not seat.is_temporary and is_explained_from(staff, seat.under, manager)
    })
}

pub spec fn is_explained_from(staff: Staffing, under: PositionId?, manager: PersonId?) -> Bool {
  official = first_holder(staff.tree, under)
  shown = employee_of(staff, manager)
  shown == official or is_assigned(staff, shown) or is_assigned(staff, official)
}

// The employee in the nearest filled position at or above `start`.
pub spec fn first_holder(tree: Tree, start: PositionId?) -> Text? {
  decreases if start is some(id) { Int(id) + 1 } else { 0 }

  position = try tree.positions.get(Int(try start))
  if position.holder is some(holder) {
    holder.employee
  } else {
    first_holder(tree, position.parent)
  }
}

pub spec fn employee_of(staff: Staffing, person: PersonId?) -> Text? {
  (try staff.people.get(Int(try person))).employee
}

pub spec fn is_assigned(staff: Staffing, employee: Text?) -> Bool {
  any person in staff.people {
    person.employee == employee
      and person.assignment is some(assignment)
      and assignment.start <= staff.day <= assignment.end
  }
}

// Someone works here if they hold a position and aren't on loan to another department, or hold none
// and are acting or on loan here.
pub spec fn works_here(tree: Tree, all: [Assignment], day: Date, employee: Text) -> Bool {
  if holds_position(tree, employee) {
    not any row in all {
      is_in_force_for(row, day, employee) and row.role is :lent_outside
    }
  } else {
    any row in all {
      is_in_force_for(row, day, employee) and row.role is not :lent_outside
    }
  }
}

pub spec fn holds_position(tree: Tree, employee: Text) -> Bool {
  any position in tree.positions {
    position.holder is some(holder) and holder.employee == employee
  }
}

spec fn is_in_force_for(assignment: Assignment, day: Date, employee: Text) -> Bool {
  assignment.employee == employee and assignment.start <= day <= assignment.end
}

// The headcount is the size of a list that has each employee who works here, just once.
pub proof fn headcount_is_exact(tree: Tree, all: [Assignment], day: Date, employees: [Text]) {
  require employees.all_distinct(employee => employee)
  require every employee: Text {
    employees.has(employee) == works_here(tree, all, day, employee)
  }

  claim if Staffing(tree, all, day) returns staff { staff.headcount() == employees.size }

  if Staffing(tree, all, day) returns staff {
    counted = staff.people.filter(person => not person.is_lent_outside())
    pigeonhole(counted, person => person.employee, employees)
    pigeonhole(employees, employee => employee, counted.map(person => person.employee))
  }
}
