// Places the people who are acting or on loan in a namesake of their usual unit. A team's name
// can't say which of the two their listing is for, so its place in the directory has to.
import ./comparison { Comparison }
import ./directory { TeamId }
import ./lines
import ./positions { PositionId, UnitId }
import ./staffing { PersonId, Seat, Staffing }

// In one of the directory's teams, someone from a unit is listed under a manager. If that's wrong,
// `due` is the filled position that they belong under.
type Link =
  | right(TeamId, UnitId, manager: Text?)
  | wrong(TeamId, UnitId, manager: Text?, due: PositionId?)

// Returns the unit that each of these people is listed for.
pub fn place(both: Comparison) -> Map<PersonId, UnitId> {
  people = both.matches.keys().filter(person => is_in_both(both.staff, person))
  units = people.flat_map(person => both.staff.people[person].seats.map(seat => seat.unit))
  links = links_in(both, Set.of(units))

  Map.of(people, person => {
    [away, usual] = both.staff.people[person].seats else panic("they have two seats")

    // A line that needs the same change as a colleague's only fits the assignment by chance.
    is_away = not links.has(wrong_link(both, person, usual))
      and evidence(both, links, person, away) > evidence(both, links, person, usual)
    (person, if is_away { away.unit } else { usual.unit })
  })
}

// Ranks a seat: first by whether it allows the person's line, and then by whether someone in its
// unit is listed just as they are, or is rightly listed under them.
fn evidence(both: Comparison, links: Set<Link>, person: PersonId, seat: Seat) -> (Bool, Bool) {
  allows_line = both.accepted_line(person) is some(line)
    and lines.allows(both.staff, person, seat, line.manager)
  team = both.directory.team_of(both.matches[person].listing)
  has_report = links.has(:right(team, seat.unit, both.staff.people[person].employee))
  (allows_line, has_report or links.has(link(both, person, seat)))
}

fn is_in_both(staff: Staffing, person: PersonId) -> Bool {
  staff.people[person].seats is [away, usual] and staff.tree.are_namesakes(away.unit, usual.unit)
}

// Gathers the links of the people in `units`, apart from those who have yet to be placed.
fn links_in(both: Comparison, units: Set<UnitId>) -> Set<Link> {
  var links = Set<Link>()
  for person, _ in both.matches {
    if is_in_both(both.staff, person) { continue }

    for seat in both.staff.people[person].seats {
      if units.has(seat.unit) { links.add(link(both, person, seat)) }
    }
  }

  links
}

fn link(both: Comparison, person: PersonId, seat: Seat) -> Link {
  if both.accepted_line(person) is none { return wrong_link(both, person, seat) }

  listing = both.matches[person].listing
  :right(both.directory.team_of(listing), seat.unit, both.listing(listing).manager)
}

fn wrong_link(both: Comparison, person: PersonId, seat: Seat) -> Link {
  var due = seat.under
  while due is some(position) and both.staff.holder_of(position) is none {
    due = both.staff.tree.positions[position].parent
  }

  listing = both.matches[person].listing
  :wrong(both.directory.team_of(listing), seat.unit, both.listing(listing).manager, due)
}
