// Finds other managers for the people whose correction would close a loop through a kept row. That
// row can't change, so theirs has to give way.
import ./chart { Chart }
import ./comparison { Comparison }
import ./hierarchy { Hierarchy, Link }
import ./lines
import ./plan { manager_in }
import ./staffing { PersonId }

// Those who are `held_back` can't have any manager who is right for them.
pub data Settled { chart: Chart, held_back: List<PersonId> = [] }

// The lines that are decided so far. Someone who is waiting for theirs has no row in `rows`.
type Draft { rows: Hierarchy, managers: List<Size?> }

// Returns the chart that's nearest to `wanted`, in which kept rows have no line.
pub fn settle(both: Comparison, wanted: Chart) -> Settled {
  if both.directory.kept.is_empty() { return Settled { chart: wanted } }

  var draft = Draft { rows: Hierarchy(), managers: List.filled(both.staff.people.size, none) }
  for employee, id in both.directory.kept {
    draft.rows.add(Link { employee, manager: both.listing(id).manager })
  }

  // A line that needs no change creates nothing, even if it's in a loop.
  var waiting = List<PersonId>()
  for person: PersonId, _ in both.staff.people {
    if both.is_kept(person) or both.is_gone_on_loan(person) { continue }

    manager = manager_in(wanted, person)
    if is_listed_under(both, person, manager) {
      draft.place(both, person, manager)
    } else {
      waiting.push(person)
    }
  }

  // Each round has everyone, so a line that's second best never gets in the way of a better one.
  waiting = draft.place_each(both, waiting, person => [manager_in(wanted, person)])
  held_back = draft.place_each(both, waiting, person => right_managers(both, person))
  _ = draft.place_each(both, held_back, person => stand_ins(both, person))

  fallback = List.filled_by(
    both.staff.people.size,
    number => both.staff.current_manager(PersonId(number)).map(id => Size(id)),
  )
  Settled { chart: chart.settle(draft.managers, fallback), held_back }
}

fn Draft.place(edit self, both: Comparison, person: PersonId, manager: PersonId?) {
  @rows.add(Link(both.staff, person, manager))
  @managers[Size(person)] = manager.map(id => Size(id))
}

// Gives each person the first of their choices that makes no loop, and returns those who have none.
fn Draft.place_each(
  edit self,
  both: Comparison,
  people: [PersonId],
  choices: fn(PersonId) -> List<PersonId?>,
) -> List<PersonId> {
  var left = List<PersonId>()
  for person in people {
    managers = choices(person)
    match managers.find_where(manager => @rows.can_take([Link(both.staff, person, manager)])) {
      some(at) => @place(both, person, managers[at])
      none => left.push(person)
    }
  }

  left
}

fn is_listed_under(both: Comparison, person: PersonId, manager: PersonId?) -> Bool {
  found = both.matches.get(person) else return false
  both.listing(found.listing).manager == Link(both.staff, person, manager).manager
}

fn right_managers(both: Comparison, person: PersonId) -> List<PersonId?> {
  lines.all(both.staff, person)
    .map(line => line.manager)
    .filter(manager => not (manager is some(id) and both.is_gone_on_loan(id)))
}

// Returns the manager that a person has, and then those above the one that they should have. The
// last is nobody, which never makes a loop.
fn stand_ins(both: Comparison, person: PersonId) -> List<PersonId?> {
  var managers = List<PersonId>()
  if both.matches.get(person) is some(found) {
    if both.listing(found.listing).manager is none { return [none] }
    if both.manager_listed(found.listing) is some(listed) { managers.push(listed) }
  }

  var next = both.staff.current_manager(person)
  while next is some(above) {
    managers.push(above)
    next = both.staff.current_manager(above)
  }

  // In a line that isn't right, nothing would say whom a shared name means.
  managers.filter(id => not both.directory.identifier.is_shared(id)).map(id => some(id)) + [none]
}
