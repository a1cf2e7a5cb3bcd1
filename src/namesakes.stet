// Places the people who are acting or on loan in a namesake of their usual unit, or in another of
// its sections. A team's name can't say which of the two their listing is for, so its place in the
// directory has to.
import ./comparison { Comparison }
import ./directory { TeamId }
import ./lines { Line }
import ./positions { PositionId, UnitId }
import ./staffing { PersonId, Seat, Staffing }

// Which groups of one name to tell apart.
pub type Scope = units | sections
type Group = unit(UnitId) | section(PositionId)

fn Scope.group_of(self, staff: Staffing, seat: Seat) -> Group {
  match self {
    :units => :unit(seat.unit)
    :sections => :section(staff.section_of(seat))
  }
}

// What a listing shows about where a group is: in one of the directory's teams, someone from it is
// under a manager. If that's wrong, `due` is the filled position that they belong under.
type Clue =
  | right(TeamId, Group, manager: Text?)
  | wrong(TeamId, Group, manager: Text?, due: PositionId?)

// Returns the seat that each of these people is listed for.
pub fn place(both: Comparison, scope: Scope) -> Map<PersonId, Seat> {
  people = both.matches.keys().filter(person => is_in_both(both.staff, scope, person))
  if people.is_empty() { return Map() }

  units = people.flat_map(person => both.staff.people[person].seats.map(seat => seat.unit))
  clues = clues_in(both, scope, Set.of(units))

  Map.of(people, person => {
    [away, usual] = both.staff.people[person].seats else panic("they have two seats")

    // A line that needs the same change as a colleague's only fits the assignment by chance.
    is_away = not clues.has(wrong_clue(both, scope, person, usual))
      and evidence(both, scope, clues, person, away) > evidence(both, scope, clues, person, usual)
    (person, if is_away { away } else { usual })
  })
}

// Ranks a seat: first by whether it allows the person's line, and then by whether someone in its
// group is listed just as they are, or is rightly listed under them.
fn evidence(
  both: Comparison,
  scope: Scope,
  clues: Set<Clue>,
  person: PersonId,
  seat: Seat,
) -> (Bool, Bool) {
  allows_line = line_as_listed(both, person) is some(line)
    and lines.allows(both.staff, person, seat, line.manager)
  team = both.directory.team_of(both.matches[person].listing)
  group = scope.group_of(both.staff, seat)
  has_report = clues.has(:right(team, group, both.staff.people[person].employee))
  (allows_line, has_report or clues.has(clue(both, scope, person, seat)))
}

// People are placed before the teams are paired, so the name in the row has to say which job it is.
fn line_as_listed(both: Comparison, person: PersonId) -> Line? {
  both.line_for(person, both.directory.job_of(both.matches[person].listing))
}

fn is_in_both(staff: Staffing, scope: Scope, person: PersonId) -> Bool {
  [away, usual] = staff.people[person].seats else return false
  match scope {
    :units => staff.tree.are_namesakes(away.unit, usual.unit)
    :sections => away.unit == usual.unit and staff.section_of(away) != staff.section_of(usual)
  }
}

// Gathers the clues of the people in `units`, apart from those who have yet to be placed.
fn clues_in(both: Comparison, scope: Scope, units: Set<UnitId>) -> Set<Clue> {
  var clues = Set<Clue>()
  for person, _ in both.matches {
    if is_in_both(both.staff, scope, person) { continue }

    for seat in both.staff.people[person].seats {
      if units.has(seat.unit) { clues.add(clue(both, scope, person, seat)) }
    }
  }

  clues
}

fn clue(both: Comparison, scope: Scope, person: PersonId, seat: Seat) -> Clue {
  if line_as_listed(both, person) is none { return wrong_clue(both, scope, person, seat) }

  listing = both.matches[person].listing
  group = scope.group_of(both.staff, seat)
  :right(both.directory.team_of(listing), group, both.listing(listing).manager)
}

fn wrong_clue(both: Comparison, scope: Scope, person: PersonId, seat: Seat) -> Clue {
  var due = seat.under
  while due is some(position) and both.staff.holder_of(position) is none {
    due = both.staff.tree.positions[position].parent
  }

  listing = both.matches[person].listing
  group = scope.group_of(both.staff, seat)
  :wrong(both.directory.team_of(listing), group, both.listing(listing).manager, due)
}
