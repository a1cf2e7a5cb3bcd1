// Finds other managers for the people whose correction would close a loop through a kept row. That
// row can't change, so theirs has to give way.
import graph
import ./chart { Chart }
import ./comparison { Comparison }
import ./directory { ListingId }
import ./hierarchy { Hierarchy, Link }
import ./known_names { Name }
import ./lines
import ./pairing { Pairing }
import ./plan { are_explained, manager_in }
import ./plan_rules { explains_lines, places_everyone }
import ./staffing { PersonId }
import ./staffing_rules { is_explained }

// Those who are `held_back` can't have any manager who is right for them. Each of the `loops`
// has the employees who would be in one, had a right line not been passed over.
pub data Settled { chart: Chart, held_back: List<PersonId> = [], loops: List<Set<Text>> = [] }

// Everyone's manager so far. Those who are `waiting` may not get theirs, and have no row in `rows`.
// The `blocked` lines are right, and would have closed a loop.
type Draft {
  rows: Hierarchy,
  managers: List<Size?>,
  waiting: List<PersonId> = [],
  blocked: Set<Link> = Set(),
}

// Which managers to try. Each round has everyone who is waiting, so that a line that's second best
// never gets in the way of a better one.
type Round = wanted | right | stand_ins

spec fn Draft.explains(self, both: Comparison, except: [PersonId]) -> Bool {
  @managers.size == both.staff.people.size and are_explained(both, @managers, except)
}

// Does what `chart.settle` does, and then makes way for the kept rows, which get no line.
pub fn settle(
  both: Comparison,
  paired: Pairing,
  take wanted: List<Size?>,
  fallback: [Size?],
) -> Settled {
  proved require wanted.size == both.staff.people.size and fallback.size == wanted.size
  proved require are_explained(both, wanted, []) and are_explained(both, fallback, [])
  claim places_everyone(both, result.chart) and explains_lines(both, result.chart, result.held_back)

  if both.directory.kept.is_empty() { return Settled { chart: chart.settle(wanted, fallback) } }

  var draft = Draft(both, paired, chart.settle(wanted, fallback))
  loop {
    invariant draft.explains(both, [])
      and wanted.size == fallback.size
      and are_explained(both, wanted, [])

    // Whoever can't make their team's move tries the manager who is due, as a second run would have
    // them do. That may lead into another loop, so everyone is settled again.
    movers = draft.waiting.filter(
      person => paired.accepted_line(both, person) is none
        and wanted[Size(person)] != paired.due_manager(both, person).map(id => Size(id))
    )
    if movers.is_empty() { break }

    for person in movers {
      wanted[Size(person)] = paired.due_manager(both, person).map(id => Size(id))
    }

    draft = Draft(both, paired, chart.settle(wanted, fallback))
  }

  while draft.restore(both, wanted) {
    invariant draft.explains(both, [])

    draft.place_waiting(both, paired, :wanted)
  }

  draft.place_waiting(both, paired, :right)
  held_back = copy draft.waiting
  draft.place_waiting(both, paired, :stand_ins)
  Settled { chart: chart.settle(draft.managers, fallback), held_back, loops: draft.loops() }
}

// Gives everyone their manager in `wanted`, unless that would close a loop.
fn Draft.new(both: Comparison, paired: Pairing, wanted: Chart) -> Draft {
  proved require places_everyone(both, wanted) and explains_lines(both, wanted, [])
  claim result.explains(both, [])

  var draft = Draft {
    rows: kept_rows(both),
    managers: List.filled_by(both.staff.people.size, at => wanted.place_of(at).manager),
  }

  // A line that needs no change creates nothing, even if it's in a loop.
  for person: PersonId, _ in both.staff.people {
    invariant draft.explains(both, [])

    if both.is_kept(person) { draft.managers[Size(person)] = none }
    if both.is_kept(person) or both.is_gone_on_loan(person) { continue }

    manager = manager_in(wanted, person)
    if is_listed_under(both, person, manager) {
      draft.rows.add(Link(both.staff, person, manager))
    } else {
      draft.waiting.push(person)
    }
  }

  draft.place_waiting(both, paired, :wanted)
  draft
}

// A line may have given way for a loop that isn't there after all, since another in it is waiting.
// Puts such lines back, and returns true if there were any.
fn Draft.restore(edit self, both: Comparison, wanted: [Size?]) -> Bool {
  proved require @explains(both, [])
  proved require wanted.size == both.staff.people.size and are_explained(both, wanted, [])
  claim @explains(both, [])

  var restored = Set<PersonId>()
  for person: PersonId, _ in both.staff.people {
    invariant @explains(both, [])

    manager = wanted[Size(person)]
    if manager == @managers[Size(person)] or both.is_kept(person) or both.is_gone_on_loan(person) {
      continue
    }

    link = Link(both.staff, person, manager.map(number => PersonId(number)))
    if not @rows.can_take([link]) {
      @blocked.add(link)
      continue
    }

    @rows.put(link)
    @managers[Size(person)] = manager
    restored.add(person)
  }

  @waiting.retain(person => not restored.has(person))
  not restored.is_empty()
}

// A row with an unclear name for its manager is under everyone of that name, by way of its
// stand-in.
fn kept_rows(both: Comparison) -> Hierarchy {
  var rows = Hierarchy(), unclear = Set<Name>()
  for employee, id in both.directory.kept {
    name = unclear_manager(both, id)
    rows.add(Link { employee, manager: name?.stand_in() else both.listing(id).manager })
    if name is some(shared) { unclear.add(shared) }
  }

  :full_name(known, _) = both.directory.identifier else return rows
  for name in unclear {
    for person in known.people_called(name) {
      rows.add(Link { employee: name.stand_in(), manager: both.staff.people[person].employee })
    }
  }

  rows
}

// Returns a shared name in a manager cell, unless just one of its people is right. Otherwise whom
// it means depends on the other rows, and may change as they're corrected.
pub fn unclear_manager(both: Comparison, id: ListingId) -> Name? {
  :full_name(known, _) = both.directory.identifier else return none
  name = try both.listing(id).shared_manager
  person = both.staff.find(both.listing(id).employee) else return name
  right = Set.of(lines.all(both.staff, person).filter_map(line => line.manager))
  if right.count(manager => known.names_of(manager).has(name)) == 1 { none } else { name }
}

// Gives each person who is waiting the first of their choices that makes no loop, if any does.
fn Draft.place_waiting(edit self, both: Comparison, paired: Pairing, round: Round) {
  proved require @explains(both, [])
  claim @explains(both, if round is :stand_ins { old @waiting } else { [] })

  people = replace(edit @waiting, [])
  for person in people {
    choices: List<PersonId?> = match round {
      :wanted => [@managers[Size(person)].map(number => PersonId(number))]
      :right => right_managers(both, paired, person)
      :stand_ins => stand_ins(both, person)
    }

    taken = choices.find_where(manager => @rows.can_take([Link(both.staff, person, manager)]))
    if round is not :stand_ins {
      passed_over = choices[..taken else choices.size]
      @blocked.extend(passed_over.map(manager => Link(both.staff, person, manager)))
    }

    if taken is some(at) {
      @rows.add(Link(both.staff, person, choices[at]))
      @managers[Size(person)] = choices[at].map(id => Size(id))
    } else {
      @waiting.push(person)
    }
  }
}

// Loops that overlap count as one.
fn Draft.loops(self) -> List<Set<Text>> {
  if @blocked.is_empty() { return [] }

  edges = (@rows.rows + @blocked.keys()).filter_map(link => (link.employee, try link.manager))
  passed_over = Set.of(@blocked.map(link => link.employee))
  graph.strongly_connected_components(edges.map(edge => edge.0), edges)
    .filter(group => group.size > 1 and group.any(employee => passed_over.has(employee)))
    .map(group => Set.of(group))
}

fn is_listed_under(both: Comparison, person: PersonId, manager: PersonId?) -> Bool {
  found = both.matches.get(person) else return false
  both.listing(found.listing).manager == Link(both.staff, person, manager).manager
}

// Those who need no change of team are first, and then one who needs no change of manager.
fn right_managers(both: Comparison, paired: Pairing, person: PersonId) -> List<PersonId?> {
  claim every manager in result { is_explained(both.staff, person, manager) }

  lines.all(both.staff, person)
    .map(line => line.manager)
    .filter(manager => not (manager is some(id) and both.is_gone_on_loan(id)))
    .sorted_by(manager => {
      if paired.fits_team(both, person, manager) { return 0 }
      if is_listed_under(both, person, manager) { 1 } else { 2 }
    })
}

// Returns the manager that a person has, and then those above the one that they should have. The
// last is nobody, which never makes a loop.
fn stand_ins(both: Comparison, person: PersonId) -> List<PersonId?> {
  var managers = List<PersonId>()
  if both.matches.get(person) is some(found) {
    if both.listing(found.listing).manager is none { return [none] }
    if both.manager_listed(found.listing) is some(listed) { managers.push(listed) }
  }

  var next = both.staff.current_manager(person)
  while next is some(above) {
    managers.push(above)
    next = both.staff.current_manager(above)
  }

  // In a line that isn't right, nothing would say whom a shared name means.
  managers.filter(id => not both.directory.identifier.is_shared(id)).map(id => some(id)) + [none]
}
