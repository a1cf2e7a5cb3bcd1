// Finds other managers for the people whose correction would close a loop through a kept row. That
// row can't change, so theirs has to give way.
import graph
import ./chart { Chart, Managers }
import ./comparison { Comparison }
import ./directory { ListingId }
import ./hierarchy { Hierarchy, Link }
import ./known_names { Name }
import ./lines
import ./pairing { Pairing }
import ./plan { are_explained, manager_in }
import ./plan_rules { explains_lines, places_everyone }
import ./staffing { PersonId }
import ./staffing_rules { is_explained }

// Those who are `held_back` can't have any manager who is right for them. Each of the `loops` has
// the employees who would be in one, had a right line not been given up.
pub data Settled { chart: Chart, held_back: List<PersonId> = [], loops: List<Set<Text>> = [] }

// Everyone's manager so far. Those who are `waiting` may not get theirs, and have no row in `rows`.
// `passed_over` has the right lines that were tried, and given up.
type Draft {
  rows: Hierarchy,
  managers: Managers,
  waiting: List<PersonId> = [],
  passed_over: Set<Link> = Set(),
}

// Which managers to try. Each round has everyone who is waiting, so that a line that's second best
// never gets in the way of a better one.
type Round = wanted | right | stand_ins

spec fn Draft.explains(self, both: Comparison, except: [PersonId]) -> Bool {
  @managers.items.size == both.staff.people.size and are_explained(both, @managers, except)
}

// Does what `chart.settle` does, and then makes way for the kept rows, which have no line in
// `wanted` or in the chart.
pub fn settle(
  both: Comparison,
  paired: Pairing,
  take wanted: Managers,
  fallback: Managers,
) -> Settled {
  proved require wanted.items.size == both.staff.people.size
    and fallback.items.size == wanted.items.size
  proved require are_explained(both, wanted, []) and are_explained(both, fallback, [])
  claim places_everyone(both, result.chart) and explains_lines(both, result.chart, result.held_back)

  if both.directory.kept.is_empty() { return Settled { chart: chart.settle(wanted, fallback) } }

  // Someone who is held back has a wrong line on a second run, and may be part of any move then. So
  // that both runs agree, it's always the manager who is due that they're tried with.
  var unmoved = copy wanted
  if want_due(both, paired, edit unmoved, with_wrong_lines(both, paired, both.matches.keys())) {
    stuck = right_lines(both, paired, unmoved, fallback).waiting
    _ = want_due(both, paired, edit wanted, with_wrong_lines(both, paired, stuck))
  }

  var draft = right_lines(both, paired, wanted, fallback)
  while want_due(both, paired, edit wanted, draft.waiting) {
    draft = right_lines(both, paired, wanted, fallback)
  }

  held_back = copy draft.waiting
  draft.place_waiting(both, paired, :stand_ins)
  draft.break_kept_loops(both, fallback, held_back)
  Settled { chart: chart.settle(draft.managers, fallback), held_back, loops: draft.loops() }
}

fn with_wrong_lines(both: Comparison, paired: Pairing, people: [PersonId]) -> List<PersonId> {
  people.filter(person => not both.is_kept(person) and paired.accepted_line(both, person) is none)
}

// Has each of these people want the manager who is due. Returns true if any wanted another.
fn want_due(both: Comparison, paired: Pairing, edit wanted: Managers, people: [PersonId]) -> Bool {
  proved require wanted.items.size == both.staff.people.size and are_explained(both, wanted, [])
  claim wanted.items.size == both.staff.people.size and are_explained(both, wanted, [])

  var has_changed = false
  for person in people {
    due = paired.due_manager(both, person)
    if wanted[person] != due { has_changed = true }
    wanted[person] = due
  }

  has_changed
}

// Gives everyone a right manager, apart from those who have to be held back. They're left waiting.
fn right_lines(
  both: Comparison,
  paired: Pairing,
  take wanted: Managers,
  fallback: Managers,
) -> Draft {
  proved require wanted.items.size == both.staff.people.size
    and fallback.items.size == wanted.items.size
  proved require are_explained(both, wanted, []) and are_explained(both, fallback, [])
  claim result.explains(both, [])

  // Whoever can't make their team's move tries the manager who is due, as a second run would have
  // them do. That may lead into another loop, so everyone is settled again.
  var draft = Draft(both, paired, chart.settle(wanted, fallback))
  while want_due(both, paired, edit wanted, with_wrong_lines(both, paired, draft.waiting)) {
    draft = Draft(both, paired, chart.settle(wanted, fallback))
  }

  // A line may have given way for a loop that isn't there after all, since another in it is
  // waiting.
  for person, _ in both.matches {
    line = paired.accepted_line(both, person) else continue
    wanted[person] = line.manager
  }

  while draft.adopt(both, wanted, []) { draft.place_waiting(both, paired, :wanted) }

  draft.place_waiting(both, paired, :right)
  draft
}

// Gives everyone their manager in `wanted`, unless that would close a loop.
fn Draft.new(both: Comparison, paired: Pairing, wanted: Chart) -> Draft {
  proved require places_everyone(both, wanted) and explains_lines(both, wanted, [])
  claim result.explains(both, [])

  var draft = Draft {
    rows: kept_rows(both),
    managers: Managers {
      items: List.filled_by(both.staff.people.size, at => manager_in(wanted, PersonId(at))),
    },
  }

  // A line that needs no change creates nothing, even if it's in a loop.
  for person: PersonId, _ in both.staff.people {
    invariant draft.explains(both, [])

    if both.is_kept(person) { draft.managers[person] = none }
    if both.is_kept(person) or both.is_gone_on_loan(person) { continue }

    manager = manager_in(wanted, person)
    if is_listed_under(both, person, manager) {
      draft.rows.add(Link(both.staff, person, manager))
    } else {
      draft.waiting.push(person)
    }
  }

  draft.place_waiting(both, paired, :wanted)
  draft
}

// The only loops by now were already in the directory. The most senior person in each takes their
// fallback, unless they're kept or that would make another.
fn Draft.break_kept_loops(edit self, both: Comparison, fallback: Managers, held_back: [PersonId]) {
  proved require @explains(both, held_back)
  proved require fallback.items.size == both.staff.people.size and are_explained(both, fallback, [])
  claim @explains(both, held_back)

  var listed = copy @managers
  for person, found in both.matches {
    if both.is_kept(person) and unclear_manager(both, found.listing) is none {
      listed[person] = both.manager_listed(found.listing)
    }
  }

  // With no fallback, the chart just cuts each loop at that person.
  cut = chart.settle(listed, Managers.filled(both.staff.people, none))
  var managers = copy @managers
  for person: PersonId, _ in both.staff.people {
    if manager_in(cut, person) != listed[person] { managers[person] = fallback[person] }
  }

  _ = @adopt(both, managers, held_back)
}

// Gives each person their line in `managers`, unless it would close a loop. Returns true if any
// line changed.
fn Draft.adopt(edit self, both: Comparison, managers: Managers, held_back: [PersonId]) -> Bool {
  proved require @explains(both, held_back)
  proved require managers.items.size == both.staff.people.size
    and are_explained(both, managers, held_back)
  claim @explains(both, held_back)

  var changed = Set<PersonId>()
  for person: PersonId, _ in both.staff.people {
    manager = managers[person]
    if manager == @managers[person] or both.is_kept(person) or both.is_gone_on_loan(person) {
      continue
    }

    link = Link(both.staff, person, manager)
    if not @rows.can_take([link]) {
      @passed_over.add(link)
      continue
    }

    @passed_over.add(Link(both.staff, person, @managers[person]))
    @rows.put(link)
    @managers[person] = manager
    changed.add(person)
  }

  @waiting.retain(person => not changed.has(person))
  not changed.is_empty()
}

// A row with an unclear name for its manager is under everyone of that name, by way of its
// stand-in.
fn kept_rows(both: Comparison) -> Hierarchy {
  var rows = Hierarchy(), unclear = Set<Name>()
  for employee, id in both.directory.kept {
    name = unclear_manager(both, id)
    rows.add(Link { employee, manager: name?.stand_in() else both.listing(id).manager })
    if name is some(shared) { unclear.add(shared) }
  }

  :full_name(known, _) = both.directory.identifier else return rows
  for name in unclear {
    for person in known.people_called(name) {
      rows.add(Link { employee: name.stand_in(), manager: both.staff.people[person].employee })
    }
  }

  rows
}

// Returns a shared name in a manager cell, unless just one of its people is right. Otherwise whom
// it means depends on the other rows, and may change as they're corrected.
fn unclear_manager(both: Comparison, id: ListingId) -> Name? {
  :full_name(known, _) = both.directory.identifier else return none
  name = try both.listing(id).shared_manager
  person = both.staff.find(both.listing(id).employee) else return name
  right = Set.of(lines.all(both.staff, person).filter_map(line => line.manager))
  if right.count(manager => known.names_of(manager).has(name)) == 1 { none } else { name }
}

// Gives each person who is waiting the first of their choices that makes no loop, if any does.
fn Draft.place_waiting(edit self, both: Comparison, paired: Pairing, round: Round) {
  proved require @explains(both, [])
  claim @explains(both, if round is :stand_ins { old @waiting } else { [] })

  people = replace(edit @waiting, [])
  for person in people {
    choices: List<PersonId?> = match round {
      :wanted => [@managers[person]]
      :right => right_managers(both, paired, person)
      :stand_ins => stand_ins(both, person)
    }

    taken = choices.find_where(manager => @rows.can_take([Link(both.staff, person, manager)]))
    if round is not :stand_ins {
      @passed_over.extend(
        choices[..taken else choices.size].map(manager => Link(both.staff, person, manager))
      )
    }

    if taken is some(at) {
      @rows.add(Link(both.staff, person, choices[at]))
      @managers[person] = choices[at]
    } else {
      @waiting.push(person)
    }
  }
}

// Loops that overlap count as one.
fn Draft.loops(self) -> List<Set<Text>> {
  if @passed_over.is_empty() { return [] }

  edges = (@rows.rows + @passed_over.keys()).filter_map(link => (link.employee, try link.manager))
  diverted = Set.of(@passed_over.map(link => link.employee))
  graph.strongly_connected_components(edges.map(edge => edge.0), edges)
    .filter(group => group.size > 1 and group.any(employee => diverted.has(employee)))
    .map(group => Set.of(group))
}

fn is_listed_under(both: Comparison, person: PersonId, manager: PersonId?) -> Bool {
  found = both.matches.get(person) else return false
  both.listing(found.listing).manager == Link(both.staff, person, manager).manager
}

// Those who need no change of team are first. Of the other job's, the one who is listed is first,
// and then the one who is due.
fn right_managers(both: Comparison, paired: Pairing, person: PersonId) -> List<PersonId?> {
  claim every manager in result { is_explained(both.staff, person, manager) }

  lines.all(both.staff, person)
    .map(line => line.manager)
    .filter(manager => not (manager is some(id) and both.is_gone_on_loan(id)))
    .sorted_by(manager => {
      if paired.fits_team(both, person, manager) { return 0 }
      if is_listed_under(both, person, manager) { return 1 }

      seat = lines.seat_under(both.staff, person, manager)
      if manager == lines.due_manager(both.staff, person, seat) { 2 } else { 3 }
    })
}

// Returns the manager that a person has, and then those above the one that they should have. The
// last is nobody, which never makes a loop.
fn stand_ins(both: Comparison, person: PersonId) -> List<PersonId?> {
  var managers = List<PersonId>()
  if both.matches.get(person) is some(found) {
    if both.listing(found.listing).manager is none { return [none] }
    if both.manager_listed(found.listing) is some(listed) { managers.push(listed) }
  }

  var next = both.staff.current_manager(person)
  while next is some(above) {
    managers.push(above)
    next = both.staff.current_manager(above)
  }

  // In a line that isn't right, nothing would say whom a shared name means.
  managers.filter(id => not both.directory.identifier.is_shared(id)).map(id => some(id)) + [none]
}
