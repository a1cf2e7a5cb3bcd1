// What it takes for a list of edits to lead safely to a chart. Only claims use these definitions,
// and outcome.stet shows what follows from them.
import ./chart { Chart }
import ./comparison { Comparison }
import ./directory { ListingId }
import ./plan { Edit, Step }
import ./staffing { PersonId }
import ./staffing_rules { employee_of, is_explained }

pub spec fn edits_in(steps: [Step]) -> [Edit] { steps.flat_map(step => step.edits) }

pub spec fn leads_to(both: Comparison, chart: Chart, edits: [Edit]) -> Bool {
  places_everyone(both, chart)
    and are_right(both, chart, edits)
    and add_nobody_twice(edits)
    and (every id: ListingId, _ in both.directory.listings {
      is_dealt_with(both, chart, edits, id)
    })
    and every person: PersonId, _ in both.staff.people { is_listed_if_due(both, edits, person) }
}

pub spec fn places_everyone(both: Comparison, chart: Chart) -> Bool {
  chart.places.size == both.staff.people.size and every place in chart.places { place is not none }
}

// Nobody is held back unless a row is kept.
pub spec fn explains_lines(both: Comparison, chart: Chart, held_back: [PersonId]) -> Bool {
  (held_back.is_empty() or not both.directory.kept.is_empty())
    and every person: PersonId, _ in both.staff.people {
      both.is_kept(person)
        or held_back.has(person)
        or is_explained(both.staff, person, manager_of(chart, person))
    }
}

pub spec fn level_of(chart: Chart, person: PersonId) -> Int {
  if chart.places.get(Int(person)) is some(some(place)) { place.level } else { 0 }
}

pub spec fn manager_of(chart: Chart, person: PersonId) -> PersonId? {
  if chart.places.get(Int(person)) is some(some(place)) { place.manager } else { none }
}

pub spec fn owner_of(both: Comparison, id: ListingId) -> PersonId? {
  both.staff.find((try both.directory.listings.get(Int(id))).employee)
}

// True of the row that's kept for an employee.
pub spec fn is_kept(both: Comparison, id: ListingId) -> Bool {
  both.directory.listings.get(Int(id)) is some(listing)
    and both.directory.kept.get(listing.employee) == id
}

pub spec fn add_nobody_twice(edits: [Edit]) -> Bool {
  edits.filter(change => change is :add(_, _, _)).all_distinct(change => added_person(change))
}

pub spec fn added_person(change: Edit) -> PersonId? {
  if change is :add(person, _, _) { person } else { none }
}

pub spec fn are_right(both: Comparison, chart: Chart, edits: [Edit]) -> Bool {
  every change in edits { is_right(both, chart, change) }
}

// An edit only adds someone who is missing, gives the chart's manager, or removes a surplus row.
// It never touches a kept row.
pub spec fn is_right(both: Comparison, chart: Chart, change: Edit) -> Bool {
  match change {
    :add(person, _, manager) => Int(person) < both.staff.people.size
      and not both.matches.has(person)
      and manager == manager_of(chart, person)
    :set_team(id, _) => not is_kept(both, id)
    :set_manager(id, manager) => owner_of(both, id) is some(person)
      and not is_kept(both, id)
      and not both.is_surplus(id)
      and manager == manager_of(chart, person)
    :remove(id) => both.is_surplus(id)
  }
}

// A surplus listing is removed, and any other is kept, has the chart's manager or is given them.
pub spec fn is_dealt_with(both: Comparison, chart: Chart, edits: [Edit], id: ListingId) -> Bool {
  if both.is_surplus(id) { return edits.has(:remove(id)) }
  if is_kept(both, id) { return true }

  owner_of(both, id) is some(person)
    and (edits.has(:set_manager(id, manager_of(chart, person)))
      or both.directory.listings.get(Int(id))?.manager
        == employee_of(both.staff, manager_of(chart, person)))
}

// Only a visitor, or someone on loan to another department, may be left out.
pub spec fn is_listed_if_due(both: Comparison, edits: [Edit], id: PersonId) -> Bool {
  both.matches.has(id)
    or (both.staff.people.get(Int(id)) is some(person)
      and (person.is_visitor() or person.is_lent_outside()))
    or any change in edits { change is :add(added, _, _) and added == id }
}

pub spec fn are_in_order(both: Comparison, chart: Chart, edits: [Edit]) -> Bool {
  every later in 0..edits.size {
    every earlier in 0..later { may_follow(both, chart, edits[earlier], edits[later]) }
  }
}

// Once someone is given a manager, no line on a higher level changes, and they aren't added again.
pub spec fn may_follow(both: Comparison, chart: Chart, earlier: Edit, later: Edit) -> Bool {
  person = given_a_manager(both, earlier) else return true
  other = whose_line(both, later) else return true
  level_of(chart, person) <= level_of(chart, other)
    and not (earlier is :add(_, _, _) and later is :add(_, _, _) and person == other)
}

pub spec fn whose_line(both: Comparison, change: Edit) -> PersonId? {
  match change {
    :add(person, _, _) => person
    :set_team(_, _) => none
    :set_manager(id, _) | :remove(id) => owner_of(both, id)
  }
}

pub spec fn given_a_manager(both: Comparison, change: Edit) -> PersonId? {
  if change is :remove(_) { none } else { whose_line(both, change) }
}
