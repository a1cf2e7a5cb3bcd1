// Finds the teams that moved together or have a new manager, so that each is reported once and not
// member by member.
import ./comparison { Comparison }
import ./directory { TeamId }
import ./lines { Line }
import ./namesakes
import ./pairing { Pairing, is_majority }
import ./positions { PositionId, UnitId }
import ./roster { Roster }
import ./staffing { PersonId, Seat, Staffing }
import ./staffing_rules { is_explained }

// A change of manager. `from` is the employee number that the directory shows. It's internal if
// either manager belongs to the team, which then has a new manager but may be where it was.
pub data Route { from: Text?, to: PersonId?, is_internal: Bool }

// Returns true if enough people need a change for it to be their team's finding.
pub fn Route.is_shared_by(self, people: [PersonId]) -> Bool {
  people.size >= if @is_internal { 2 } else { 1 }
}

// `people` are those whose own manager changed. The rest of each team follows them.
pub data Move { route: Route, teams: Map<UnitId, Int> = Map(), people: List<PersonId> = [] }

pub fn Move.people_to_change(self, both: Comparison) -> List<PersonId> {
  @people.filter(person => not both.is_kept(person))
}

// The people who are together in both versions: in one team of the directory, and in one unit. Each
// has the section that they count in.
type Cohort { team: TeamId, unit: UnitId, people: Map<PersonId, PositionId> }

// A change that someone needs. If their old manager is in the same section as a `colleague`, that
// only makes the route internal if the section is among those that take it.
type Change { route: Route, colleague: PersonId? }

// What a person's line says about where their cohort is.
type Standing =
  | under(colleague: PersonId)         // They're in another section.
  | under_absent(colleague: PersonId)  // They're listed elsewhere for an assignment.
  | holds_up                           // It's right, and leads out of the cohort.
  | leaves(Change)                     // It's wrong, and should lead out.
  | changes_inside(Route)              // It's wrong, and should be to one of the cohort.
  | says_nothing

type Standings = Map<PersonId, Standing>

// Of the lines that lead out of some people, how many need a given change.
type Share { needing: Int, lines_out: Int }

// The part of a cohort that took a route. `people` are those of them whose own manager changes.
type Party { route: Route, size: Int = 0, people: List<PersonId> = [] }

pub spec fn may_take(staff: Staffing, route: Route, people: [PersonId]) -> Bool {
  every person in people { is_explained(staff, person, route.to) }
}

spec fn may_follow(staff: Staffing, person: PersonId, standing: Standing) -> Bool {
  match standing {
    :leaves(Change { route, .. }) | :changes_inside(route) => is_explained(staff, person, route.to)
    else => true
  }
}

// Teams that took the same route are one move.
pub fn find(both: Comparison, paired: Pairing) -> List<Move> {
  claim every move in result { may_take(both.staff, move.route, move.people) }

  listed = Roster(both, paired)
  var moves = Map<Route, Move>()
  for _, cohort in cohorts(both, paired) {
    invariant every route, move in moves {
      move.route == route and may_take(both.staff, route, move.people)
    }

    standings = standings_in(both, paired, cohort, listed)
    for party in parties(both.staff, cohort, standings) + promotions(both, cohort, standings) {
      invariant every route, move in moves {
        move.route == route and may_take(both.staff, route, move.people)
      }

      // One person only makes a team if their unit has nobody else.
      if party.size == 1 and paired.unit_sizes[cohort.unit] > 1 { continue }
      if not party.route.is_shared_by(party.people) { continue }

      edit move = moves.get_or_insert(party.route, Move { route: party.route })
      move.teams.get_or_insert(cohort.unit, 0) += party.size
      move.people.extend(party.people)
    }
  }

  moves.values()
}

fn cohorts(both: Comparison, paired: Pairing) -> Map<(TeamId, UnitId), Cohort> {
  placed = namesakes.place(both, :sections)
  var found = Map<(TeamId, UnitId), Cohort>()
  for person, unit in paired.unit_shown {
    team = both.directory.team_of(both.matches[person].listing)
    seat = placed.get(person)
      else both.staff.people[person].seat_in(unit)
      else panic("people are shown in a unit of their own")
    edit cohort = found.get_or_insert((team, unit), Cohort { team, unit, people: Map() })
    cohort.people[person] = both.staff.section_of(seat)
  }

  found
}

fn Cohort.sections(self) -> Map<PositionId, Set<PersonId>> {
  var sections = Map<PositionId, Set<PersonId>>()
  for person, section in @people { sections.get_or_insert(section, Set()).add(person) }

  sections
}

// Sections that go by the same change are one party.
fn parties(staff: Staffing, cohort: Cohort, standings: Standings) -> List<Party> {
  proved require every person, standing in standings { may_follow(staff, person, standing) }
  claim every party in result { may_take(staff, party.route, party.people) }

  if not standings.any((_, standing) => standing is :leaves(_)) { return [] }

  followed = changes_followed(staff, cohort, standings)
  var found = Map<Change, Party>()
  for person, standing in standings {
    invariant every change, party in found {
      party.route.to == change.route.to and may_take(staff, party.route, party.people)
    }

    change = followed.get(person) else continue
    edit party = found.get_or_insert(change, Party { route: change.route })
    party.size += 1
    if change.colleague == person { party.route.is_internal = true }
    if standing == :leaves(change) { party.people.push(person) }
  }

  found.values()
}

// A new manager who is in the cohort already has a party if most of the others under the old one
// need that change. It leaves out the sections of two or more that have no part in it.
fn promotions(both: Comparison, cohort: Cohort, standings: Standings) -> List<Party> {
  proved require every person, standing in standings { may_follow(both.staff, person, standing) }
  claim every party in result { may_take(both.staff, party.route, party.people) }

  var by_route = Map<Route, List<PersonId>>()
  for person, standing in standings {
    invariant every route, people in by_route { may_take(both.staff, route, people) }

    if standing is :changes_inside(route) { by_route.get_or_insert(route, []).push(person) }
  }

  if by_route.is_empty() { return [] }

  var listed_under = Map<Text?, Int>()
  for person, _ in cohort.people { listed_under.increment(listed_manager(both, person)) }

  sections = cohort.sections()
  loners = sections.count((_, section) => section.size == 1)
  by_route.filter_map((route, people) => {
    manager = route.to else panic("the route is to one of the cohort")
    others = listed_under[route.from] - Int(listed_manager(both, manager) == route.from)
    if not is_majority(people.size, others) { return none }

    involved = Set.of((people + [manager]).map(person => cohort.people[person]))
    larger = involved.map(section => sections[section].size).filter(size => size > 1)
    Party { route, size: loners + larger.sum(), people }
  })
}

// Returns the change that each person's section goes by, unless it stays where it is. A section of
// two or more has its own, or else its team's if half of its lines need that.
fn changes_followed(
  staff: Staffing,
  cohort: Cohort,
  standings: Standings,
) -> Map<PersonId, Change> {
  of_team = common_change(staff, cohort, standings, Set.of(cohort.people.keys()))
  var followed = Map<PersonId, Change>(), taken = Set<Change>(), loners = Set<PersonId>()
  for _, section in cohort.sections() {
    if section.size == 1 {
      loners.add_all(section)
      continue
    }

    change = common_change(staff, cohort, standings, section) else of_team else continue
    share = share_needing(staff, cohort, standings, section, change)
    if share.needing == 0 or 2 * share.needing < share.lines_out { continue }

    taken.add(change)
    for person in section { followed[person] = change }
  }

  of_loners = change_for_loners(staff, cohort, standings, loners, of_team)
  for person in loners {
    if standings[person] is :leaves(own) and taken.has(own) {
      followed[person] = own
    } else if of_loners is some(change) {
      followed[person] = change
    }
  }

  followed
}

// Sections of one person go together. They follow their team, unless it moved and their lines show
// that they all stayed. They can leave it if they all need the same change.
fn change_for_loners(
  staff: Staffing,
  cohort: Cohort,
  standings: Standings,
  loners: Set<PersonId>,
  of_team: Change?,
) -> Change? {
  if common_change(staff, cohort, standings, loners) is some(own) {
    share = share_needing(staff, cohort, standings, loners, own)
    if share.needing > 1 and share.needing == share.lines_out { return own }
  }

  change = try of_team
  have_stayed = loners.any(person => standings[person] is not (:changes_inside(_) | :says_nothing))
    and loners.all(person => standings[person] != :leaves(change))
  if have_stayed and not change.route.is_internal { none } else { change }
}

// A team or a section hangs from the lines that lead out of it: its manager's, or if that position
// is vacant, everyone's. It has moved if most of those lines need the same change.
fn common_change(
  staff: Staffing,
  cohort: Cohort,
  standings: Standings,
  part: Set<PersonId>,
) -> Change? {
  var counts = Map<Change, Int>()
  for person in part {
    if standings[person] is :leaves(change) { counts.increment(change) }
  }

  best = (try counts.entry_list().max_by(entry => entry.value)).key
  share = share_needing(staff, cohort, standings, part, best)
  if is_majority(share.needing, share.lines_out) { best } else { none }
}

fn share_needing(
  staff: Staffing,
  cohort: Cohort,
  standings: Standings,
  part: Set<PersonId>,
  change: Change,
) -> Share {
  var lines_out = 0, movers = List<PersonId>(), absent = List<PersonId>()
  for person in part {
    match standings[person] {
      :under(colleague) => if not part.has(colleague) { lines_out += 1 }
      :under_absent(colleague) => absent.push(colleague)
      :holds_up => lines_out += 1
      :leaves(own) => {
        lines_out += 1
        if own == change { movers.push(person) }
      }
      :changes_inside(_) | :says_nothing => {}
    }
  }

  Share { needing: movers.size, lines_out: lines_out + count_above(staff, cohort, movers, absent) }
}

fn standings_in(both: Comparison, paired: Pairing, cohort: Cohort, listed: Roster) -> Standings {
  claim every person, standing in result { may_follow(both.staff, person, standing) }

  var standings = Map<PersonId, Standing>()
  for person, _ in cohort.people {
    standings[person] = match paired.accepted_line(both, person) {
      some(line) => standing_if_right(both, paired, cohort, person, line)
      none => standing_if_wrong(both, paired, cohort, listed, person)
    }
  }

  standings
}

fn standing_if_right(
  both: Comparison,
  paired: Pairing,
  cohort: Cohort,
  person: PersonId,
  line: Line,
) -> Standing {
  claim result is not :leaves(_)

  if line.manager is some(id) and cohort.people.get(id) == cohort.people[person] {
    return :says_nothing
  }

  // The line may be due to a seat in another unit.
  is_from_here = both.staff.people[person].seats.any(
    seat => seat.unit == cohort.unit and lines.allows(both.staff, person, seat, line.manager)
  )
  if not is_from_here { return :says_nothing }

  manager = line.manager else return :holds_up
  if cohort.people.has(manager) { return :under(manager) }

  is_absent = not line.is_to_actor() and is_away_from(both, paired, cohort, manager)
  if is_absent { :under_absent(manager) } else { :holds_up }
}

fn standing_if_wrong(
  both: Comparison,
  paired: Pairing,
  cohort: Cohort,
  listed: Roster,
  person: PersonId,
) -> Standing {
  claim may_follow(both.staff, person, result)

  from = listed_manager(both, person)
  is_from_inside =
    from is some(employee) and listed.has(both, paired, cohort.team, cohort.unit, employee)
  colleague = if is_from_inside { colleague_for(both, cohort, listed, from) } else { none }
  is_from_section = if colleague is some(id) {
    cohort.people[id] == cohort.people[person]
  } else {
    is_from_inside
  }

  to = new_manager(both, paired, person, cohort.unit, is_from_section)
  is_to_inside = to is some(manager) and unit_managed_from(both, paired, manager) == cohort.unit
  if is_to_inside and to is some(manager) and cohort.people.has(manager) {
    return :changes_inside(Route { from, to, is_internal: true })
  }

  is_internal = is_to_inside or (is_from_inside and colleague is none)
  :leaves(Change { route: Route { from, to, is_internal }, colleague })
}

fn listed_manager(both: Comparison, person: PersonId) -> Text? {
  both.listing(both.matches[person].listing).manager
}

// An old manager who has left, or is in the wrong team, goes with whom they're listed under.
fn colleague_for(both: Comparison, cohort: Cohort, listed: Roster, manager: Text?) -> PersonId? {
  cohort.member(both.staff, manager)
    else cohort.member(both.staff, listed.manager_of(both, cohort.team, try manager))
}

fn Cohort.member(self, staff: Staffing, employee: Text?) -> PersonId? {
  person = try staff.find(try employee)
  if @people.has(person) { person } else { none }
}

// Returns true if someone's own position is in the cohort's unit, but they're shown on assignment.
fn is_away_from(both: Comparison, paired: Pairing, cohort: Cohort, person: PersonId) -> Bool {
  both.staff.people[person].seats.any(seat => seat.unit == cohort.unit and not seat.is_temporary)
    and paired.shows_away(both, person)
}

// A line to a colleague who is listed elsewhere for an assignment is still inside the team. It only
// counts against a move if those who moved could be listed under that colleague too.
fn count_above(staff: Staffing, cohort: Cohort, movers: [PersonId], colleagues: [PersonId]) -> Int {
  if colleagues.is_empty() { return 0 }

  var above = Set<PersonId>()
  for person in movers {
    seat = staff.people[person].seat_in(cohort.unit) else panic("a cohort is in one unit")
    above.extend(lines.from_seat(staff, person, seat).filter_map(line => line.manager))
  }

  colleagues.count(colleague => above.has(colleague))
}

// Returns the manager that a person should have as a member of `unit`. A line that left the section
// still does, if it may.
fn new_manager(
  both: Comparison,
  paired: Pairing,
  person: PersonId,
  unit: UnitId,
  is_from_inside: Bool,
) -> PersonId? {
  claim is_explained(both.staff, person, result)

  staff = both.staff
  job = paired.job_of(both, person)
  seat = staff.people[person].seat_in(unit) else panic("people are shown in a unit of their own")
  preferred = if is_from_inside { seat.under } else { position_outside(staff, seat) }
  for under in [preferred, seat.under] {
    for line in lines.from_seat(staff, person, Seat { ..seat, under }) {
      if fits_directory(both, paired, line)
          and lines.find(staff, person, line.manager) is not none
          and job.fits(staff, person, line.manager) {
        return line.manager
      }
    }
  }

  job.due_manager(staff, person)
}

// A team goes to an acting manager only if the directory shows them acting, and to an absent one
// only if it doesn't show them away. Otherwise a team that moved under the position in which one of
// its members acts would need that member corrected too.
fn fits_directory(both: Comparison, paired: Pairing, line: Line) -> Bool {
  manager = line.manager else return true
  line.is_to_actor() == is_shown_assigned(both, paired, manager)
}

// Where someone's own listing fits both of their seats, the people under them may show which it is.
fn is_shown_assigned(both: Comparison, paired: Pairing, person: PersonId) -> Bool {
  if paired.shows_assigned(both, person) { return true }

  seat = both.staff.people[person].current_seat()
  paired.acting_managers.has(person)
    and paired.unit_shown.get(person) == seat.unit
    and paired.accepted_line(both, person) is some(line)
    and lines.allows(both.staff, person, seat, line.manager)
}

// Returns the unit of the seat in which the directory shows a manager.
fn unit_managed_from(both: Comparison, paired: Pairing, manager: PersonId) -> UnitId {
  seats = both.staff.people[manager].seats
  seats[if is_shown_assigned(both, paired, manager) { 0 } else { seats.size - 1 }].unit
}

// Returns the first position above a seat that's in another unit.
fn position_outside(staff: Staffing, seat: Seat) -> PositionId? {
  var next = seat.under
  while next is some(position) and staff.tree.positions[position].unit == seat.unit {
    next = staff.tree.positions[position].parent
  }

  next
}
