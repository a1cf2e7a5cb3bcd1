// A directory that's being drawn up around the kept rows, one line at a time. It refuses any new
// line that would close a loop.
import graph
import ./chart { Chart, Managers }
import ./choices { are_explained }
import ./comparison { Comparison }
import ./directory { ListingId }
import ./hierarchy { Hierarchy, Link }
import ./known_names { Name }
import ./lines
import ./plan { manager_in }
import ./plan_rules { explains_lines, places_everyone }
import ./staffing { PersonId }

// Those who are `waiting` have no line yet. For them, `managers` has the one that they hope for.
pub type Draft {
  pub readonly managers: Managers,
  pub readonly waiting: List<PersonId> = [],
  rows: Hierarchy,
  passed_over: Set<Link> = Set(),  // The right lines that were refused or replaced.
}

spec fn are_same_except(after: Managers, before: Managers, person: PersonId) -> Bool {
  after.items.size == before.items.size
    and every at, manager in after.items { at == Int(person) or manager == before.items[at] }
}

// Only one person's manager may have changed, and only to one of those `offered`.
spec fn has_one_of(
  after: Managers,
  before: Managers,
  person: PersonId,
  offered: [PersonId?],
) -> Bool {
  after.items.size == before.items.size and every at, manager in after.items {
    manager == before.items[at] or (at == Int(person) and offered.has(manager))
  }
}

// Gives everyone their manager in `wanted`, or leaves them waiting if that would close a loop.
pub fn Draft.new(both: Comparison, wanted: Chart) -> Draft {
  proved require places_everyone(both, wanted) and explains_lines(both, wanted, [])
  claim are_explained(both, result.managers, [])

  var draft = Draft { managers: Managers.new(), rows: kept_rows(both) }
  for person: PersonId, _ in both.staff.people {
    manager = if both.is_kept(person) { none } else { manager_in(wanted, person) }
    draft.managers.push(manager)
    if not needs_line(both, person) { continue }

    // A line that needs no change creates nothing, even if it's in a loop.
    if both.is_listed_under(person, manager) {
      draft.rows.add(Link(both.staff, person, manager))
    } else {
      draft.waiting.push(person)
    }
  }

  draft.retry_waiting(both)
  draft
}

fn needs_line(both: Comparison, person: PersonId) -> Bool {
  not both.is_kept(person) and not both.is_gone_on_loan(person)
}

// Gives a person a line, in place of any that they have, unless it would close a loop.
fn Draft.try_line(edit self, link: Link, person: PersonId, manager: PersonId?) -> Bool {
  claim has_one_of(@managers, old @managers, person, [manager])

  if not @rows.can_take([link]) { return false }

  @rows.put(link)
  @managers[person] = manager
  true
}

// The same, for a line that's right, and so is recorded if it's refused.
fn Draft.try_right_line(edit self, both: Comparison, person: PersonId, manager: PersonId?) -> Bool {
  claim has_one_of(@managers, old @managers, person, [manager])

  link = Link(both.staff, person, manager)
  if @try_line(link, person, manager) { return true }

  @passed_over.add(link)
  false
}

// Returns those who are waiting. Each then has to be placed, or held back.
pub fn Draft.take_waiting(edit self) -> List<PersonId> { replace(edit @waiting, []) }

// Gives a person the first of these right managers who makes no loop, or else has them wait again.
pub fn Draft.place(edit self, both: Comparison, person: PersonId, right: [PersonId?]) {
  claim has_one_of(@managers, old @managers, person, right)

  for manager in right {
    if @try_right_line(both, person, manager) { return }
  }

  @waiting.push(person)
}

// Gives a person the first of these wrong managers who makes no loop, or else nobody.
pub fn Draft.hold_back(edit self, both: Comparison, person: PersonId, last_resorts: [PersonId]) {
  claim are_same_except(@managers, old @managers, person)

  for manager in last_resorts {
    if @try_line(Link(both.staff, person, manager), person, manager) { return }
  }

  _ = @try_line(Link(both.staff, person, none), person, none)
}

fn Draft.retry_waiting(edit self, both: Comparison) {
  claim @managers.items == old @managers.items

  for person in @take_waiting() { @place(both, person, [@managers[person]]) }
}

// Gives a person another right manager, unless that would close a loop. Returns true if it did.
pub fn Draft.switch(edit self, both: Comparison, person: PersonId, manager: PersonId?) -> Bool {
  claim has_one_of(@managers, old @managers, person, [manager])

  before = @managers[person]
  if manager == before or not needs_line(both, person) { return false }
  if not @try_right_line(both, person, manager) { return false }

  @passed_over.add(Link(both.staff, person, before))
  true
}

// Switches everyone to their manager in `wanted`, where that makes no loop. Each switch may make
// room for another, or for someone who is waiting. Nobody switches twice, so it comes to an end.
pub fn Draft.restore(edit self, both: Comparison, wanted: Managers) {
  proved require are_explained(both, @managers, []) and are_explained(both, wanted, [])
  claim are_explained(both, @managers, [])

  loop {
    var restored = Set<PersonId>()
    for person: PersonId, _ in both.staff.people {
      if @switch(both, person, wanted[person]) { restored.add(person) }
    }

    if restored.is_empty() { return }

    @waiting.retain(person => not restored.has(person))
    @retry_waiting(both)
  }
}

// Returns the employees who would be in each loop, if no right line had been passed over. Loops
// that overlap count as one.
pub fn Draft.loops(self) -> List<Set<Text>> {
  if @passed_over.is_empty() { return [] }

  edges = (@rows.rows + @passed_over.keys()).filter_map(link => (link.employee, try link.manager))
  diverted = Set.of(@passed_over.map(link => link.employee))
  graph.strongly_connected_components(edges.map(edge => edge.0), edges)
    .filter(group => group.size > 1 and group.any(employee => diverted.has(employee)))
    .map(group => Set.of(group))
}

// A row with an unclear name for its manager is under everyone of that name, by way of its
// placeholder.
fn kept_rows(both: Comparison) -> Hierarchy {
  var rows = Hierarchy(), unclear = Set<Name>()
  for employee, id in both.directory.kept {
    name = unclear_manager(both, id)
    rows.add(Link { employee, manager: name?.placeholder() else both.listing(id).manager })
    if name is some(shared) { unclear.add(shared) }
  }

  :full_name(known, _) = both.directory.identifier else return rows
  for name in unclear {
    for person in known.people_called(name) {
      rows.add(Link { employee: name.placeholder(), manager: both.staff.people[person].employee })
    }
  }

  rows
}

// Returns a shared name in a manager cell, unless just one of its people is right. Otherwise whom
// it means depends on the other rows, and may change as they're corrected.
pub fn unclear_manager(both: Comparison, id: ListingId) -> Name? {
  :full_name(known, _) = both.directory.identifier else return none
  name = try both.listing(id).shared_manager
  person = both.staff.find(both.listing(id).employee) else return name
  right = Set.of(lines.all(both.staff, person).filter_map(line => line.manager))
  if right.count(manager => known.names_of(manager).has(name)) == 1 { none } else { name }
}
