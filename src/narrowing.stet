// Decides whom a row is for when several people go by its name.
import ./known_names { KnownNames, Name }
import ./lines
import ./matching { Row }
import ./positions { NameId }
import ./staffing { PersonId, Seat, Staffing }

// The people who share a name, by the cells that would be right for them. A team of none is any
// team, and a manager of none is a blank cell.
type Sharers {
  by_team: Map<(Name, NameId?), List<PersonId>> = Map(),
  by_manager: Map<(Name, NameId?, Name?), List<PersonId>> = Map(),
}

// Returns the people who remain for each row with a shared name, by the row's index. `right_teams`
// has the official names that each label is right for.
pub fn narrow(
  staff: Staffing,
  known: KnownNames,
  right_teams: Map<Text, List<NameId>>,
  rows: [Row],
) -> Map<Size, List<PersonId>> {
  sharers = Sharers(staff, known)
  var remaining = Map<Size, List<PersonId>>()
  var matched_alone = Set.of(rows.filter_map(row => row.own.person))
  for at, row in rows {
    if not known.is_shared(row.own.name) { continue }

    remaining[at] = sharers.best_for(row, right_teams.get(row.label) else [])
    if remaining[at] is [only] { matched_alone.add(only) }
  }

  for _, edit people in remaining {
    free = people.filter(person => not matched_alone.has(person))
    if not free.is_empty() { people = free }
  }

  remaining
}

fn Sharers.new(staff: Staffing, known: KnownNames) -> Sharers {
  var sharers = Sharers {}
  for id: PersonId, person in staff.people {
    for name in known.names_of(id) {
      if not known.is_shared(name) { continue }

      for seat in person.seats {
        managers = right_managers(staff, known, id, seat)
        for team in [some(staff.tree.name_of(seat.unit)), none] {
          sharers.by_team.get_or_insert((name, team), []).push(id)
          for manager in managers {
            sharers.by_manager.get_or_insert((name, team, manager), []).push(id)
          }
        }
      }
    }
  }

  sharers
}

fn right_managers(staff: Staffing, known: KnownNames, person: PersonId, seat: Seat) -> Set<Name?> {
  var found = Set<Name?>()
  for line in lines.from_seat(staff, person, seat).filter(each => each.manager != person) {
    match line.manager {
      some(manager) => for name in known.names_of(manager) { found.add(name) }
      none => found.add(none)
    }
  }

  found
}

// Narrows by the row's team and then by its manager, skipping either if it would leave nobody.
fn Sharers.best_for(self, row: Row, right_teams: [NameId]) -> List<PersonId> {
  name = row.own.name
  var teams = right_teams.map(team => some(team)).filter(team => @by_team.has((name, team)))
  if teams.is_empty() { teams = [none] }

  var people = Set<PersonId>()
  for team in teams {
    people.extend(@by_manager.get((name, team, row.manager?.name)) else [])
  }

  if people.is_empty() {
    for team in teams { people.extend(@by_team[(name, team)]) }
  }

  people.keys()
}
