// Finds the teams that moved together, so that each is reported once and not member by member.
import ./comparison { Comparison }
import ./directory { TeamId }
import ./lines { Line }
import ./pairing { Pairing, is_majority }
import ./positions { PositionId, UnitId }
import ./roster { Roster }
import ./staffing { PersonId, Seat, Staffing }
import ./staffing_rules { is_explained }

// A change of manager. `from` is the employee number that the directory shows. It's internal if
// either manager belongs to the team, which then has a new manager but may be where it was.
pub data Route { from: Text?, to: PersonId?, is_internal: Bool }

// `people` are those whose own manager changes. The rest of each team follows them.
pub data Move { route: Route, teams: Map<UnitId, Int> = Map(), people: List<PersonId> = [] }

// The people who are together in both versions: in one team of the directory, and in one unit.
type Cohort { team: TeamId, unit: UnitId, people: Set<PersonId> }

pub spec fn may_take(staff: Staffing, route: Route, people: [PersonId]) -> Bool {
  every person in people { is_explained(staff, person, route.to) }
}

// Teams that took the same route are one move.
pub fn find(both: Comparison, paired: Pairing) -> List<Move> {
  claim every move in result { may_take(both.staff, move.route, move.people) }

  listed = Roster(both, paired)
  var moves = Map<Route, Move>()
  for _, cohort in cohorts(both, paired) {
    invariant every route, move in moves {
      move.route == route and may_take(both.staff, route, move.people)
    }

    // One person only makes a team if their unit has nobody else.
    if cohort.people.size == 1 and paired.unit_sizes[cohort.unit] > 1 { continue }

    (route, people) = common_route(both, paired, cohort, listed) else continue
    edit move = moves.get_or_insert(route, Move { route })
    move.teams.get_or_insert(cohort.unit, 0) += cohort.people.size
    move.people.extend(people)
  }

  moves.values()
}

fn cohorts(both: Comparison, paired: Pairing) -> Map<(TeamId, UnitId), Cohort> {
  var found = Map<(TeamId, UnitId), Cohort>()
  for person, unit in paired.unit_shown {
    team = both.directory.team_of(both.matches[person].listing)
    found.get_or_insert((team, unit), Cohort { team, unit, people: Set() }).people.add(person)
  }

  found
}

// A cohort hangs from the lines that lead out of it: its manager's, or if that position is vacant,
// everyone's. It has moved if most of those lines need the same change.
fn common_route(
  both: Comparison,
  paired: Pairing,
  cohort: Cohort,
  listed: Roster,
) -> (Route, List<PersonId>)? {
  claim if result is some((route, people)) { may_take(both.staff, route, people) }

  var lines_out = 0, by_route = Map<Route, List<PersonId>>(), to_colleagues = List<PersonId>()
  for person in cohort.people {
    invariant every route, people in by_route { may_take(both.staff, route, people) }

    if both.accepted_line(person) is some(line) {
      if not holds_up(both.staff, cohort, person, line.manager) { continue }

      if line.manager is some(manager) and is_away_from(both, paired, cohort, manager) {
        to_colleagues.push(manager)
      } else {
        lines_out += 1
      }

      continue
    }

    from = both.listing(both.matches[person].listing).manager
    is_from_inside =
      from is some(employee) and listed.has(both, paired, cohort.team, cohort.unit, employee)
    to = new_manager(both, paired, person, cohort.unit, is_from_inside)
    is_to_inside = to is some(manager) and unit_managed_from(both, paired, manager) == cohort.unit
    if is_to_inside and to is some(manager) and cohort.people.has(manager) { continue }

    lines_out += 1
    route = Route { from, to, is_internal: is_from_inside or is_to_inside }
    by_route.get_or_insert(route, []).push(person)
  }

  best = try by_route.entry_list().max_by(entry => entry.value.size)
  lines_out += count_above(both.staff, cohort, best.value, to_colleagues)
  is_lone_change = best.key.is_internal and best.value.size == 1
  if is_lone_change or not is_majority(best.value.size, lines_out) { return none }

  (best.key, best.value)
}

// Returns true if an accepted line leads out of the cohort, and isn't due to a seat in another
// unit.
fn holds_up(staff: Staffing, cohort: Cohort, person: PersonId, manager: PersonId?) -> Bool {
  if manager is some(id) and cohort.people.has(id) { return false }

  staff.people[person].seats.any(
    seat => seat.unit == cohort.unit and lines.allows(staff, person, seat, manager)
  )
}

// Returns true if someone's own position is in the cohort's unit, but they're shown on assignment.
fn is_away_from(both: Comparison, paired: Pairing, cohort: Cohort, person: PersonId) -> Bool {
  both.staff.people[person].seats.any(seat => seat.unit == cohort.unit and not seat.is_temporary)
    and paired.shows_away(both, person)
}

// A line to a colleague who is listed elsewhere for an assignment is still inside the team. It only
// counts against a move if those who moved could be listed under that colleague too.
fn count_above(staff: Staffing, cohort: Cohort, movers: [PersonId], colleagues: [PersonId]) -> Int {
  if colleagues.is_empty() { return 0 }

  var above = Set<PersonId>()
  for person in movers {
    seat = staff.people[person].seat_in(cohort.unit) else panic("a cohort is in one unit")
    above.extend(lines.from_seat(staff, person, seat).filter_map(line => line.manager))
  }

  colleagues.count(colleague => above.has(colleague))
}

// Returns the manager that a person should have as a member of `unit`. A line that left the team
// still does, if it may.
fn new_manager(
  both: Comparison,
  paired: Pairing,
  person: PersonId,
  unit: UnitId,
  is_from_inside: Bool,
) -> PersonId? {
  claim is_explained(both.staff, person, result)

  staff = both.staff
  seat = staff.people[person].seat_in(unit) else panic("people are shown in a unit of their own")
  preferred = if is_from_inside { seat.under } else { position_outside(staff, seat) }
  for under in [preferred, seat.under] {
    for line in lines.from_seat(staff, person, Seat { ..seat, under }) {
      if fits_directory(both, paired, line)
          and lines.find(staff, person, line.manager) is not none {
        return line.manager
      }
    }
  }

  staff.current_manager(person)
}

// A team goes to an acting manager only if the directory shows them acting, and to an absent one
// only if it doesn't show them away. Otherwise a team that moved under the position in which one of
// its members acts would need that member corrected too.
fn fits_directory(both: Comparison, paired: Pairing, line: Line) -> Bool {
  manager = line.manager else return true
  line.is_to_actor() == is_shown_assigned(both, paired, manager)
}

// Where someone's own listing fits both of their seats, the people under them may show which it is.
fn is_shown_assigned(both: Comparison, paired: Pairing, person: PersonId) -> Bool {
  if paired.shows_assigned(both, person) { return true }

  seat = both.staff.people[person].current_seat()
  paired.acting_managers.has(person)
    and paired.unit_shown.get(person) == seat.unit
    and both.accepted_line(person) is some(line)
    and lines.allows(both.staff, person, seat, line.manager)
}

// Returns the unit of the seat in which the directory shows a manager.
fn unit_managed_from(both: Comparison, paired: Pairing, manager: PersonId) -> UnitId {
  seats = both.staff.people[manager].seats
  seats[if is_shown_assigned(both, paired, manager) { 0 } else { seats.size - 1 }].unit
}

// Returns the first position above a seat that's in another unit.
fn position_outside(staff: Staffing, seat: Seat) -> PositionId? {
  var next = seat.under
  while next is some(position) and staff.tree.positions[position].unit == seat.unit {
    next = staff.tree.positions[position].parent
  }

  next
}
