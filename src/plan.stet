// Works out the steps that bring the directory into line with the personnel system.
part proofs/plan

import ./chart { Chart }
import ./choices { Choices }
import ./comparison { Comparison }
import ./detours { Settled }
import ./directory { ListingId }
import ./lines { Explanation }
import ./moves { Move }
import ./ordering
import ./pairing { Pairing, Regrouping, Transfer }
import ./plan_rules {
  add_nobody_twice, added_person, are_in_order, are_right, edits_in, explains_lines, is_kept,
  is_dealt_with, is_listed_if_due, is_right, leads_to, level_of, manager_of, places_everyone,
  whose_line,
}
import ./staffing { PersonId }

// A change to one row of the directory.
pub type Edit =
  | add(PersonId, label: Text, manager: PersonId?)
  | set_team(ListingId, label: Text)
  | set_manager(ListingId, manager: PersonId?)
  | remove(ListingId)

pub fn Edit.listing(self) -> ListingId? {
  match self {
    :add(_, _, _) => none
    :set_team(id, _) | :set_manager(id, _) | :remove(id) => id
  }
}

pub type Finding = regrouped(Regrouping) | moved(Move) | individual(PersonId) | departed(ListingId)

// One entry in the report, and the edits that it calls for. If it's for one person who
// `had_right_line`, only a loop can make it change their manager.
pub data Step { finding: Finding, edits: List<Edit>, had_right_line: Bool = false }

// `chart` is where the steps lead, without the lines of kept rows. `explained` counts the people
// whose difference needs no correction, by what explains it. Those who are `held_back` can't have a
// right manager because of a kept row. `loops` has the employees in each loop that was avoided, if
// any row is kept. `spared` counts the kept rows that would otherwise have been changed or removed.
pub data Plan {
  steps: List<Step>,
  chart: Chart,
  explained: Map<Explanation, Int>,
  held_back: List<PersonId>,
  loops: List<Set<Text>>,
  spared: Int = 0,
}

pub fn make(both: Comparison) -> Plan {
  claim leads_to(both, result.chart, edits_in(result.steps))
  claim if both.directory.kept.is_empty() {
    are_in_order(both, result.chart, edits_in(result.steps))
  } else {
    ordering.create_no_loop(both, edits_in(result.steps))
  }

  // Whether a line is accepted or corrected, only an assignment in force lets it differ, or else a
  // kept row.
  claim explains_lines(both, result.chart, result.held_back)

  planned = top_down_plan(both)
  if both.directory.kept.is_empty() { return planned }

  usual = top_down_plan(Comparison(both.staff, both.directory.with_none_kept()))
  steps = ordering.safe_order(both, usual.chart, planned.steps)
  proof any_order_leads_to(both, planned.chart, planned.steps, steps)
  Plan { ..planned, steps, spared: count_kept_rows(both, usual.steps) }
}

fn count_kept_rows(both: Comparison, steps: [Step]) -> Int {
  edited = steps.flat_map(step => step.edits).filter_map(change => change.listing())
  Set.of(edited).count(id => both.directory.is_kept(id))
}

// The steps go from the top of the chart down. So when one gives a person a manager, all the lines
// above that manager are already final, and it can't close a loop, unless a row is kept.
fn top_down_plan(both: Comparison) -> Plan {
  claim leads_to(both, result.chart, edits_in(result.steps))
  claim are_in_order(both, result.chart, edits_in(result.steps))
  claim explains_lines(both, result.chart, result.held_back)

  var paired = pairing.pair(both)
  team_moves = moves.find(both, paired)
  Settled { chart: settled, held_back, loops } =
    detours.settle(both, paired, Choices(both, paired, team_moves))

  // The moves still stand, since `schedule` leaves out anyone whose line a loop has changed.
  paired.set_apart(both, switching_jobs(both, paired, settled))

  first = regrouping_steps(both, paired)
  middle = top_down_steps(both, paired, settled, schedule(both, settled, team_moves))
  last = departure_steps(both, paired)  // By then, nobody reports to these.
  proof parts_lead_to(
    both,
    settled,
    paired.removed,
    edits_in(first),
    edits_in(middle),
    edits_in(last),
  )

  explained = count_explained(both, paired, settled)
  Plan { steps: first + middle + last, chart: settled, explained, held_back, loops }
}

// Returns those whom a loop has put under their other job's manager, so that their team has to
// change too. Someone who is held back has a manager who fits neither job.
fn switching_jobs(both: Comparison, paired: Pairing, settled: Chart) -> Set<PersonId> {
  Set.of(paired.unit_shown.keys().filter(person => {
    manager = manager_in(settled, person)
    not both.is_kept(person)
      and not paired.job_of(both, person).fits(both.staff, person, manager)
      and lines.find(both.staff, person, manager) is not none
  }))
}

// Each move is under the first person whom it changes. Those are all at one level, so any could
// stand for it.
type Schedule { moves_at: Map<PersonId, List<Move>> = Map(), moved: Set<PersonId> = Set() }

fn schedule(both: Comparison, settled: Chart, take team_moves: List<Move>) -> Schedule {
  claim result.fits(both, settled)

  var planned = Schedule {}
  for edit move in team_moves {
    invariant planned.fits(both, settled)

    // Someone whose line had to change again to avoid a loop is corrected alone.
    move.people.retain(
      person => both.is_kept(person) or manager_in(settled, person) == move.route.to
    )
    if not move.route.is_shared_by(move.people) { continue }

    first = move.people_to_change(both).first() else continue
    planned.moved.extend(move.people)
    planned.moves_at.get_or_insert(first, []).push(move)
  }

  planned
}

fn top_down_steps(
  both: Comparison,
  paired: Pairing,
  settled: Chart,
  planned: Schedule,
) -> List<Step> {
  proved require places_everyone(both, settled) and planned.fits(both, settled)
  claim are_right(both, settled, edits_in(result)) and are_in_order(both, settled, edits_in(result))
  claim every person: PersonId, _ in both.staff.people {
    is_corrected(both, settled, paired.removed, edits_in(result), person)
  }

  to_add = missing_people(both, settled)
  order = top_down(both, settled)
  var steps = List<Step>()
  for at, person in order {
    // The edits so far are in a safe order, and those whose turn is over need no more.
    invariant has_reached(both, settled, edits_in(steps), order[..at])
    invariant every earlier in order[..at] {
      has_had_turn(both, settled, paired.removed, planned, edits_in(steps), earlier)
    }

    next = steps_at(both, paired, settled, planned, person, is_missing: to_add.has(person))
    proof stays_in_order(both, settled, edits_in(steps), order, at, edits_in(next))
    proof turns_stay_had(both, settled, paired.removed, planned, edits_in(steps), edits_in(next))
    steps.append(next)
  }

  proof all_are_corrected(both, settled, paired.removed, planned, edits_in(steps), order)
  steps
}

// Returns the steps that are taken when it's a person's turn: their team's move, and their own.
fn steps_at(
  both: Comparison,
  paired: Pairing,
  settled: Chart,
  planned: Schedule,
  person: PersonId,
  is_missing: Bool,
) -> List<Step> {
  proved require places_everyone(both, settled)
    and planned.fits(both, settled)
    and Int(person) < both.staff.people.size
  proved require if is_missing {
    not both.matches.has(person)
  } else {
    is_listed_if_due(both, [], person)
  }

  claim is_turn_of(both, settled, edits_in(result), person)
  claim has_had_turn(both, settled, paired.removed, planned, edits_in(result), person)

  var steps = List<Step>()
  if planned.moves_at.get(person) is some(listed) {
    steps = move_steps(both, settled, listed, person)
  }

  edits = if is_missing {
    [:add(person, label_under(both, settled, person), manager_in(settled, person))]
  } else {
    corrections(both, paired, settled, person, is_moved: planned.moved.has(person))
  }

  spec all = edits_in(steps) + edits
  if not edits.is_empty() {
    had_right_line = paired.accepted_line(both, person) is not none
    steps.push(Step { finding: :individual(person), edits, had_right_line })
  }

  prove edits_in(steps) == all
  steps
}

fn move_steps(both: Comparison, settled: Chart, listed: [Move], first: PersonId) -> List<Step> {
  proved require places_everyone(both, settled)
  proved require every move in listed { may_stand_for(both, settled, first, move) }
  claim every change in edits_in(result) {
    change is :set_manager(_, _) and is_at_level(both, settled, change, first)
  }

  claim every move in listed {
    every person in move.people { gets_manager(both, settled, edits_in(result), person) }
  }

  steps = listed.map(move => move_step(both, move))
  prove every at, move in listed { takes_turn(both, settled, first, move, steps[at].edits) } by {
    move_takes_turn(both, settled, first, move, steps[at].edits)
  }

  steps
}

fn regrouping_steps(both: Comparison, paired: Pairing) -> List<Step> {
  proved require paired.removes_surplus(both)
  proved require every regrouping in paired.regroupings { regrouping.leaves_out_kept(both) }
  claim only_regroup(both, edits_in(result))
  claim every id in paired.removed { edits_in(result).has(:remove(id)) }

  paired.regroupings.map(regrouping => regrouping_step(both, regrouping))
}

fn departure_steps(both: Comparison, paired: Pairing) -> List<Step> {
  claim only_remove_departed(both, edits_in(result))
  claim every id in both.departed { paired.removed.has(id) or edits_in(result).has(:remove(id)) }

  both.departed
    .filter(listing => not paired.removed.has(listing))
    .map(listing => Step { finding: :departed(listing), edits: [:remove(listing)] })
}

fn count_explained(both: Comparison, paired: Pairing, settled: Chart) -> Map<Explanation, Int> {
  var counts = Map<Explanation, Int>()
  for id: PersonId, _ in both.staff.people {
    var explanations = Set<Explanation>()
    if paired.accepted_line(both, id) is some(line)
        and (both.is_kept(id) or line.manager == manager_in(settled, id)) {
      if line.explanation is some(explanation) { explanations.add(explanation) }
    }

    if paired.shows_assigned(both, id) { explanations.add(:assignment(id)) }

    for explanation in explanations { counts.increment(explanation) }
  }

  counts
}

fn regrouping_step(both: Comparison, regrouping: Regrouping) -> Step {
  edits = match regrouping {
    :renamed(transfer) => relabel(both, transfer)
    :merged(_, _, transfers) | :split(_, transfers) =>
      transfers.flat_map(each => relabel(both, each))
    :closed(_, to_remove) => to_remove.map(listing => Edit.remove(listing))
  }

  Step { finding: :regrouped(regrouping), edits }
}

fn relabel(both: Comparison, transfer: Transfer) -> List<Edit> {
  label = both.directory.label_for(both.staff, transfer.name)
  transfer.people.map(person => Edit.set_team(both.matches[person].listing, label))
}

fn move_step(both: Comparison, move: Move) -> Step {
  claim makes_move(both, move, result.edits)

  edits = move.people_to_change(both)
    .map(person => Edit.set_manager(both.matches[person].listing, move.route.to))
  Step { finding: :moved(move), edits }
}

pub fn manager_in(settled: Chart, person: PersonId) -> PersonId? {
  claim Int(person) < settled.places.size and result == manager_of(settled, person)

  settled.place_of(person).manager
}

fn top_down(both: Comparison, settled: Chart) -> List<PersonId> {
  claim is_top_down(both, settled, result)

  both.staff.ids().sorted_by(person => settled.place_of(person).level)
}

// Returns the people whom the directory lacks. It needn't show a loan, so it needn't list someone
// from another department, unless they have people reporting to them.
fn missing_people(both: Comparison, settled: Chart) -> Set<PersonId> {
  claim every person in result { not both.matches.has(person) }
  claim every id: PersonId, _ in both.staff.people {
    result.has(id) or is_listed_if_due(both, [], id)
  }

  var missing = Set<PersonId>()
  var managers = Set.of(both.directory.kept.values().filter_map(id => both.manager_listed(id)))
  order = top_down(both, settled)
  for at, person in reverse order {
    invariant every other in missing { not both.matches.has(other) }
    invariant every other in order[at..] { missing.has(other) or is_listed_if_due(both, [], other) }

    if not both.matches.has(person) {
      is_visitor = both.staff.people[person].is_visitor()
      if both.is_gone_on_loan(person) or (is_visitor and not managers.has(person)) { continue }
      missing.add(person)
    }

    if manager_in(settled, person) is some(manager) { managers.add(manager) }
  }

  missing
}

// Returns the team of the job that fits a person's manager in the chart, or else of today's job.
fn label_under(both: Comparison, settled: Chart, person: PersonId) -> Text {
  unit = lines.seat_under(both.staff, person, manager_in(settled, person)).unit
  both.directory.label_for(both.staff, both.staff.tree.name_of(unit))
}

// Returns the edits that a person's listings need, apart from those that go with their team.
fn corrections(
  both: Comparison,
  paired: Pairing,
  settled: Chart,
  person: PersonId,
  is_moved: Bool,
) -> List<Edit> {
  claim every change in result {
    change is not :add(_, _, _) and is_at_level(both, settled, change, person)
  }

  claim loses_duplicates(both, paired.removed, result, person)
  claim is_moved or gets_manager(both, settled, result, person)

  found = both.matches.get(person) else return []
  var edits = found.duplicates
    .filter(listing => not paired.removed.has(listing))
    .map(listing => Edit.remove(listing))
  if both.is_kept(person) { return edits }

  if not paired.unit_shown.has(person) {
    edits.push(:set_team(found.listing, label_under(both, settled, person)))
  }

  manager = manager_in(settled, person)
  employee = manager.map(id => both.staff.people[id].employee)
  if not is_moved and both.listing(found.listing).manager != employee {
    edits.push(:set_manager(found.listing, manager))
  }

  edits
}
