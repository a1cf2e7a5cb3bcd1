// Works out the steps that bring the directory into line with the personnel system.
import ./chart { Chart }
import ./comparison { Comparison }
import ./directory { ListingId }
import ./lines { Explanation }
import ./moves { Move }
import ./pairing { Pairing, Regrouping, Transfer }
import ./staffing { PersonId }

// A change to one row of the directory.
pub type Edit =
  | add(PersonId, label: Text, manager: PersonId?)
  | set_team(ListingId, label: Text)
  | set_manager(ListingId, manager: PersonId?)
  | remove(ListingId)

pub type Finding = regrouped(Regrouping) | moved(Move) | individual(PersonId) | departed(ListingId)

// One entry in the report, and the edits that it calls for.
pub data Step { finding: Finding, edits: List<Edit> }

// `explained` counts the people whose difference needs no correction, by what explains it.
pub data Plan { steps: List<Step>, explained: Map<Explanation, Int> }

// The steps go from the top of the chart down. So when one gives a person a manager, all the lines
// above that manager are already final, and it can't close a loop.
pub fn make(both: Comparison) -> Plan {
  paired = pairing.pair(both)
  var team_moves = moves.find(both, paired)
  settled = settle_lines(both, team_moves)
  to_add = missing_people(both, settled)

  var move_of = Map<PersonId, Size>()
  for at, edit move in team_moves {
    // Someone whose line had to change again to avoid a loop is corrected alone.
    move.people.retain(person => manager_in(settled, person) == move.route.to)
    for person in move.people { move_of[person] = at }
  }

  var steps = paired.regroupings.map(regrouping => regrouping_step(both, regrouping))
  for person in top_down(both, settled) {
    // All of a move's people are at one level, so any of them can stand for it.
    if move_of.get(person) is some(at) and team_moves[at].people[0] == person {
      steps.push(move_step(both, team_moves[at]))
    }

    edits = if to_add.has(person) {
      [:add(person, current_label(both, person), manager_in(settled, person))]
    } else {
      corrections(both, paired, settled, person, is_moved: move_of.has(person))
    }

    if not edits.is_empty() { steps.push(Step { finding: :individual(person), edits }) }
  }

  // By now, nobody reports to these.
  for listing in both.departed {
    if paired.removed.has(listing) { continue }
    steps.push(Step { finding: :departed(listing), edits: [:remove(listing)] })
  }

  Plan { steps, explained: count_explained(both, paired, settled) }
}

fn count_explained(both: Comparison, paired: Pairing, settled: Chart) -> Map<Explanation, Int> {
  var counts = Map<Explanation, Int>()
  for id: PersonId, _ in both.staff.people {
    var explanations = Set<Explanation>()
    if both.accepted_line(id) is some(line) and line.manager == manager_in(settled, id) {
      if line.explanation is some(explanation) { explanations.add(explanation) }
    }

    if paired.shows_away(both, id) { explanations.add(:assignment(id)) }

    for explanation in explanations { counts.increment(explanation) }
  }

  counts
}

fn regrouping_step(both: Comparison, regrouping: Regrouping) -> Step {
  edits = match regrouping {
    :renamed(transfer) => relabel(both, transfer)
    :merged(_, _, transfers) | :split(_, transfers) =>
      transfers.flat_map(each => relabel(both, each))
    :closed(_, to_remove) => to_remove.map(listing => Edit.remove(listing))
  }

  Step { finding: :regrouped(regrouping), edits }
}

fn relabel(both: Comparison, transfer: Transfer) -> List<Edit> {
  label = both.directory.label_for(both.staff, transfer.name)
  transfer.people.map(person => Edit.set_team(both.matches[person].listing, label))
}

fn move_step(both: Comparison, move: Move) -> Step {
  edits = move.people.map(person => Edit.set_manager(both.matches[person].listing, move.route.to))
  Step { finding: :moved(move), edits }
}

// Keeps the lines that are accepted, makes the moves, and gives everyone else their current
// manager.
fn settle_lines(both: Comparison, team_moves: [Move]) -> Chart {
  var wanted = List<Size?>(), fallback = List<Size?>()
  for person: PersonId, _ in both.staff.people {
    current = both.staff.current_manager(person)
    manager = if both.accepted_line(person) is some(line) { line.manager } else { current }
    wanted.push(manager.map(id => Size(id)))
    fallback.push(current.map(id => Size(id)))
  }

  for move in team_moves {
    for person in move.people { wanted[Size(person)] = move.route.to.map(id => Size(id)) }
  }

  chart.settle(wanted, fallback)
}

fn manager_in(settled: Chart, person: PersonId) -> PersonId? {
  settled.place_of(Size(person)).manager.map(number => PersonId(number))
}

fn top_down(both: Comparison, settled: Chart) -> List<PersonId> {
  List
    .filled_by(both.staff.people.size, number => PersonId(number))
    .sorted_by(person => settled.place_of(Size(person)).level)
}

// Returns the people whom the directory lacks. It needn't show a loan, so it needn't list someone
// from another department, unless they have people reporting to them.
fn missing_people(both: Comparison, settled: Chart) -> Set<PersonId> {
  var missing = Set<PersonId>(), managers = Set<PersonId>()
  for _, person in reverse top_down(both, settled) {
    if not both.matches.has(person) {
      is_visitor = both.staff.people[person].is_visitor()
      if both.is_gone_on_loan(person) or (is_visitor and not managers.has(person)) { continue }
      missing.add(person)
    }

    if manager_in(settled, person) is some(manager) { managers.add(manager) }
  }

  missing
}

fn current_label(both: Comparison, person: PersonId) -> Text {
  unit = both.staff.people[person].current_seat().unit
  both.directory.label_for(both.staff, both.staff.tree.name_of(unit))
}

// Returns the edits that a person's listings need, apart from those that go with their team.
fn corrections(
  both: Comparison,
  paired: Pairing,
  settled: Chart,
  person: PersonId,
  is_moved: Bool,
) -> List<Edit> {
  found = both.matches.get(person) else return []
  var edits = found.duplicates
    .filter(listing => not paired.removed.has(listing))
    .map(listing => Edit.remove(listing))
  if not paired.unit_shown.has(person) {
    edits.push(:set_team(found.listing, current_label(both, person)))
  }

  manager = manager_in(settled, person)
  employee = manager.map(id => both.staff.people[id].employee)
  if not is_moved and both.listing(found.listing).manager != employee {
    edits.push(:set_manager(found.listing, manager))
  }

  edits
}
