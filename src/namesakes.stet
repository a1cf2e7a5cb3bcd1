// Places the people who are acting or on loan in a namesake of their usual unit. A team's name
// can't say which of the two their listing is for, so its place in the directory has to.
import ./comparison { Comparison }
import ./directory { TeamId }
import ./lines
import ./positions { UnitId }
import ./staffing { PersonId, Staffing }

// In one of the directory's teams, someone from a unit is this manager or is listed under them.
type Link { team: TeamId, unit: UnitId, manager: Text? }

// Returns the unit that each of these people is listed for. It's the one that allows their line, or
// else the one that has their manager, a peer or someone under them, or else their usual one.
pub fn place(both: Comparison) -> Map<PersonId, UnitId> {
  staff = both.staff
  in_both = both.matches.keys().filter(person => is_in_both(staff, person))
  links = links_in(
    both,
    Set.of(in_both.flat_map(person => staff.people[person].seats.map(seat => seat.unit))),
  )

  Map.of(in_both, person => {
    id = both.matches[person].listing
    (team, listing) = (both.directory.team_of(id), both.listing(id))
    shown = both.accepted_line(person)
    best = staff.people[person].seats.reversed()
        .max_by(seat => {
          allows_line = shown is some(line) and lines.allows(staff, person, seat, line.manager)
          is_linked = links.has(Link { team, unit: seat.unit, manager: listing.manager })
            or links.has(Link { team, unit: seat.unit, manager: listing.employee })
          (allows_line, is_linked)
        })?.unit
      else panic("they have two seats")

    (person, best)
  })
}

fn is_in_both(staff: Staffing, person: PersonId) -> Bool {
  staff.people[person].seats is [away, usual] and staff.tree.are_namesakes(away.unit, usual.unit)
}

// Gathers the links of the people in `units`, apart from those who have yet to be placed.
fn links_in(both: Comparison, units: Set<UnitId>) -> Set<Link> {
  var links = Set<Link>()
  for person, found in both.matches {
    for seat in both.staff.people[person].seats {
      if not units.has(seat.unit) or is_in_both(both.staff, person) { continue }

      (team, listing) = (both.directory.team_of(found.listing), both.listing(found.listing))
      links.add(Link { team, unit: seat.unit, manager: listing.manager })
      links.add(Link { team, unit: seat.unit, manager: listing.employee })
    }
  }

  links
}
