// Finds other managers for the people whose correction would close a loop through a kept row. That
// row can't change, so theirs has to give way.
import ./chart { Chart }
import ./comparison { Comparison }
import ./directory { ListingId }
import ./hierarchy { Hierarchy, Link }
import ./known_names { Name }
import ./lines
import ./plan { manager_in }
import ./staffing { PersonId }

// Those who are `held_back` can't have any manager who is right for them.
pub data Settled { chart: Chart, held_back: List<PersonId> = [] }

// The lines that are decided so far. Those who are `waiting` for theirs have no row in `rows`.
type Draft { rows: Hierarchy, managers: List<Size?>, waiting: List<PersonId> = [] }

// Does what `chart.settle` does, and then makes way for the kept rows, which get no line.
pub fn settle(both: Comparison, take wanted: List<Size?>, fallback: [Size?]) -> Settled {
  if both.directory.kept.is_empty() { return Settled { chart: chart.settle(wanted, fallback) } }

  var draft = Draft(both, chart.settle(wanted, fallback))
  loop {
    // Whoever can't make their team's move tries their fallback, as a second run would have them
    // do. That may lead into another loop, so everyone is settled again.
    movers = draft.waiting.filter(
      person => both.accepted_line(person) is none
        and wanted[Size(person)] != fallback[Size(person)]
    )
    if movers.is_empty() { break }

    for person in movers { wanted[Size(person)] = fallback[Size(person)] }
    draft = Draft(both, chart.settle(wanted, fallback))
  }

  draft.place_waiting(both, person => right_managers(both, person))
  held_back = copy draft.waiting
  draft.place_waiting(both, person => stand_ins(both, person))
  Settled { chart: chart.settle(draft.managers, fallback), held_back }
}

// Gives everyone their manager in `wanted`, unless that would close a loop.
fn Draft.new(both: Comparison, wanted: Chart) -> Draft {
  var draft = Draft { rows: kept_rows(both), managers: List.filled(both.staff.people.size, none) }

  // A line that needs no change creates nothing, even if it's in a loop.
  for person: PersonId, _ in both.staff.people {
    if both.is_kept(person) or both.is_gone_on_loan(person) { continue }

    manager = manager_in(wanted, person)
    if is_listed_under(both, person, manager) {
      draft.place(both, person, manager)
    } else {
      draft.waiting.push(person)
    }
  }

  draft.place_waiting(both, person => [manager_in(wanted, person)])
  draft
}

// A row with an unclear name for its manager is under everyone of that name, by way of its
// stand-in.
fn kept_rows(both: Comparison) -> Hierarchy {
  var rows = Hierarchy(), unclear = Set<Name>()
  for employee, id in both.directory.kept {
    name = unclear_manager(both, id)
    rows.add(Link { employee, manager: name?.stand_in() else both.listing(id).manager })
    if name is some(shared) { unclear.add(shared) }
  }

  :full_name(known, _) = both.directory.identifier else return rows
  for name in unclear {
    for person in known.people_called(name) {
      rows.add(Link { employee: name.stand_in(), manager: both.staff.people[person].employee })
    }
  }

  rows
}

// Returns a shared name in a manager cell, unless just one of its people is right. Otherwise whom
// it means depends on the other rows, and may change as they're corrected.
pub fn unclear_manager(both: Comparison, id: ListingId) -> Name? {
  :full_name(known, _) = both.directory.identifier else return none
  name = try both.listing(id).shared_manager
  person = both.staff.find(both.listing(id).employee) else return name
  right = Set.of(lines.all(both.staff, person).filter_map(line => line.manager))
  if right.count(manager => known.names_of(manager).has(name)) == 1 { none } else { name }
}

fn Draft.place(edit self, both: Comparison, person: PersonId, manager: PersonId?) {
  @rows.add(Link(both.staff, person, manager))
  @managers[Size(person)] = manager.map(id => Size(id))
}

// Gives each person who is waiting the first of their choices that makes no loop, if any does.
fn Draft.place_waiting(edit self, both: Comparison, choices: fn(PersonId) -> List<PersonId?>) {
  for person in replace(edit @waiting, []) {
    managers = choices(person)
    match managers.find_where(manager => @rows.can_take([Link(both.staff, person, manager)])) {
      some(at) => @place(both, person, managers[at])
      none => @waiting.push(person)
    }
  }
}

fn is_listed_under(both: Comparison, person: PersonId, manager: PersonId?) -> Bool {
  found = both.matches.get(person) else return false
  both.listing(found.listing).manager == Link(both.staff, person, manager).manager
}

fn right_managers(both: Comparison, person: PersonId) -> List<PersonId?> {
  lines.all(both.staff, person)
    .map(line => line.manager)
    .filter(manager => not (manager is some(id) and both.is_gone_on_loan(id)))
}

// Returns the manager that a person has, and then those above the one that they should have. The
// last is nobody, which never makes a loop.
fn stand_ins(both: Comparison, person: PersonId) -> List<PersonId?> {
  var managers = List<PersonId>()
  if both.matches.get(person) is some(found) {
    if both.listing(found.listing).manager is none { return [none] }
    if both.manager_listed(found.listing) is some(listed) { managers.push(listed) }
  }

  var next = both.staff.current_manager(person)
  while next is some(above) {
    managers.push(above)
    next = both.staff.current_manager(above)
  }

  // In a line that isn't right, nothing would say whom a shared name means.
  managers.filter(id => not both.directory.identifier.is_shared(id)).map(id => some(id)) + [none]
}
