// Decides whom a row is for when several people go by its name.
import ./directory { Listing }
import ./employees { Number }
import ./known_names { KnownNames, is_placeholder }
import ./lines
import ./positions { NameId }
import ./staffing { PersonId, Seat, Staffing }

// The people who share a name, by its placeholder and the other cells that would be right for them,
// as those are first read. A team of none is any team, and a manager of none is a blank cell.
type Sharers {
  by_team: Map<(Number, NameId?), List<PersonId>> = Map(),
  by_manager: Map<(Number, NameId?, Number?), List<PersonId>> = Map(),
}

// Returns the people who remain for each row with a shared name, by the row's index. `right_teams`
// has the official names that each label is right for.
pub fn narrow(
  staff: Staffing,
  known: KnownNames,
  right_teams: Map<Text, List<NameId>>,
  listings: [Listing],
) -> Map<Size, List<PersonId>> {
  sharers = Sharers(staff, known)
  var remaining = Map<Size, List<PersonId>>()
  for at, listing in listings {
    if not sharers.has(listing.employee) { continue }

    remaining[at] = sharers.best_for(listing, right_teams.get(listing.label) else [])
  }

  if remaining.is_empty() { return remaining }

  var matched_alone = Set.of(listings.filter_map(listing => staff.find(listing.employee)))
  for _, people in remaining {
    if people is [only] { matched_alone.add(only) }
  }

  for _, edit people in remaining {
    free = people.filter(person => not matched_alone.has(person))
    if not free.is_empty() { people = free }
  }

  remaining
}

fn Sharers.new(staff: Staffing, known: KnownNames) -> Sharers {
  var sharers = Sharers {}
  for id: PersonId, person in staff.people {
    for name in known.names_of(id) {
      if not known.is_shared(name) { continue }

      placeholder = name.placeholder()
      for seat in person.seats {
        managers = right_managers(staff, known, id, seat)
        for team in [some(staff.tree.name_of(seat.unit)), none] {
          sharers.by_team.get_or_insert((placeholder, team), []).push(id)
          for manager in managers {
            sharers.by_manager.get_or_insert((placeholder, team, manager), []).push(id)
          }
        }
      }
    }
  }

  sharers
}

fn right_managers(
  staff: Staffing,
  known: KnownNames,
  person: PersonId,
  seat: Seat,
) -> Set<Number?> {
  var found = Set<Number?>()
  for line in lines.from_seat(staff, person, seat).filter(each => each.manager != person) {
    match line.manager {
      some(manager) => for name in known.names_of(manager) {
        found.add(known.number_for(staff, name))
      }
      none => found.add(none)
    }
  }

  found
}

fn Sharers.has(self, employee: Number) -> Bool {
  is_placeholder(employee) and @by_team.has((employee, none))
}

// Narrows by the row's team and then by its manager, skipping either if it would leave nobody.
fn Sharers.best_for(self, listing: Listing, right_teams: [NameId]) -> List<PersonId> {
  name = listing.employee
  var teams = right_teams.map(team => some(team)).filter(team => @by_team.has((name, team)))
  if teams.is_empty() { teams = [none] }

  var people = Set<PersonId>()
  for team in teams {
    people.extend(@by_manager.get((name, team, listing.manager)) else [])
  }

  if people.is_empty() {
    for team in teams { people.extend(@by_team[(name, team)]) }
  }

  people.keys()
}
