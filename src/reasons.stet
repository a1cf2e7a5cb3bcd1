// Says why a listing is wrong, where that would help an administrator to trust the correction.
import time
import ./assignments { Assignment }
import ./comparison { Comparison }
import ./directory { ListingId }
import ./lines
import ./plan { Edit, Step }
import ./staffing { PersonId, Seat, Staffing, temporary_seat }

pub type Reason =
  | outside_dates(Assignment)  // It would explain the difference on another day.
  | skipped_level
  | would_loop

pub fn for_step(both: Comparison, step: Step) -> Reason? {
  match step.finding {
    :regrouped(_) => none
    :moved(move) => {
      first = move.people_to_change(both)[0]
      for_manager(both, first, both.matches[first].listing, move.route.to)
    }
    :individual(person) =>
      step.edits.filter_map(change => for_edit(both, step, person, change)).first()
    :departed(listing) if both.directory.has_kept_row(both.listing(listing).employee) => none
    :departed(listing) =>
      outside_dates(both, both.listing(listing).employee, own => own.role is not :lent_outside)
  }
}

fn for_edit(both: Comparison, step: Step, person: PersonId, change: Edit) -> Reason? {
  match change {
    :add(_, _, _) =>
      outside_dates(both, both.staff.people[person].employee, own => own.role is :lent_outside)
    :set_team(listing, _) => for_team(both, person, listing)
    :set_manager(_, _) if step.had_right_line => :would_loop
    :set_manager(listing, due) => for_manager(both, person, listing, due)
    :remove(_) => none
  }
}

fn for_manager(both: Comparison, person: PersonId, listing: ListingId, due: PersonId?) -> Reason? {
  staff = both.staff
  employee = try both.listing(listing).manager
  seat = lines.seat_under(staff, person, due)
  manager = staff.find(employee)

  outside_dates(both, employee, theirs => would_manage(staff, theirs, seat))
    else outside_dates(both, staff.people[person].employee, own => {
      temporary_seat(staff.tree, own) is some(away)
        and manager is not none
        and lines.allows(staff, person, away, manager)
    })
    else if is_further_up(staff, try manager, seat) { Reason.skipped_level } else { none }
}

fn for_team(both: Comparison, person: PersonId, listing: ListingId) -> Reason? {
  name = try both.directory.official_name(listing)

  // A team that's right only changes for a loop.
  if both.staff.works_in(person, name) { return none }

  outside_dates(
    both,
    both.listing(listing).employee,
    own => temporary_seat(both.staff.tree, own) is some(seat)
      and both.staff.tree.name_of(seat.unit) == name,
  )
}

// Finds the nearest in time of an employee's past and future assignments that `would_explain`.
fn outside_dates(
  both: Comparison,
  employee: Str,
  would_explain: fn(Assignment) -> Bool,
) -> Reason? {
  staff = both.staff
  nearest = try both.directory.not_in_force(staff, employee)
    .filter(would_explain)
    .min_by(assignment => {
      max(
        time.days_between(assignment.end, staff.day),
        time.days_between(staff.day, assignment.start),
      )
    })

  :outside_dates(nearest)
}

// Returns true if an acting appointment is in a position that the seat reports to.
fn would_manage(staff: Staffing, assignment: Assignment, seat: Seat) -> Bool {
  :acting_in(code) = assignment.role else return false
  (some(position), some(under)) = (staff.tree.find(code), seat.under) else return false
  position == under
    or (staff.tree.is_above(position, under)
      and staff.first_head(under) == staff.first_head(position))
}

// Returns true if `manager` is at work in a position above the seat's own manager.
fn is_further_up(staff: Staffing, manager: PersonId, seat: Seat) -> Bool {
  position = staff.people[manager].current_seat().position else return false
  staff.head_of(position) == manager
    and seat.under is some(under)
    and staff.tree.is_above(position, under)
}
