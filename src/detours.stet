// Finds other managers for the people whose correction would close a loop through a kept row. That
// row can't change, so theirs has to give way.
//
// Everyone begins with their first choice. If someone can't have it, they give it up, and
// everything is drafted again with the manager who is due for them. That's whom a second run would
// try, so it finds nothing to correct (rule 5 of NOTES.md). Each retry adds to the set of those who
// have given up, and that's why the retries end.
import ./chart { Chart, Managers }
import ./choices { Choices, are_explained }
import ./comparison { Comparison }
import ./draft { Draft, unclear_manager }
import ./jobs { Job }
import ./lines
import ./pairing { Pairing }
import ./plan { manager_in }
import ./plan_rules { explains_lines, places_everyone }
import ./staffing { PersonId }
import ./staffing_rules { is_explained }

// Those who are `held_back` can't have any manager who is right for them. Each of the `loops` has
// the employees who would be in one, had a right line not been given up.
pub data Settled { chart: Chart, held_back: List<PersonId> = [], loops: List<Set<Text>> = [] }

// Does what `chart.settle` does, and then makes way for the kept rows.
pub fn settle(both: Comparison, paired: Pairing, choices: Choices) -> Settled {
  proved require choices.are_right(both)
  claim places_everyone(both, result.chart) and explains_lines(both, result.chart, result.held_back)

  if both.directory.kept.is_empty() {
    return Settled { chart: chart.settle(choices.first, choices.fallback) }
  }

  var draft = best_draft(both, paired, choices)
  held_back = draft.take_waiting()
  for person in held_back { draft.hold_back(both, person, last_resorts(both, person)) }

  // The only loops by now were already in the directory. Each is broken, unless that makes another.
  for person in most_senior_in_loops(both, draft.managers) {
    invariant are_explained(both, draft.managers, held_back)

    _ = draft.switch(both, person, choices.fallback[person])
  }

  Settled { chart: chart.settle(draft.managers, choices.fallback), held_back, loops: draft.loops() }
}

// Gives everyone a right manager, apart from those who have to be held back. They're left waiting,
// and only once they've been tried with the manager who is due.
fn best_draft(both: Comparison, paired: Pairing, choices: Choices) -> Draft {
  proved require choices.are_right(both)
  claim are_explained(both, result.managers, [])

  var giving_up = movers_held_back_anyway(both, paired, choices)
  loop {
    draft = right_lines(both, paired, choices, giving_up)
    more = draft.waiting.filter(person => {
      not giving_up.has(person)
        and choices.first[person] != paired.job_of(both, person).due_manager(both.staff, person)
    })

    if more.is_empty() { return draft }
    giving_up.extend(more)
  }
}

// Returns the movers who would be held back if there were no moves. Someone who is held back still
// has a wrong line on a second run, which may see a move for them, so it mustn't change their fate.
fn movers_held_back_anyway(both: Comparison, paired: Pairing, choices: Choices) -> Set<PersonId> {
  proved require choices.are_right(both)

  if choices.movers.is_empty() { return Set() }

  unmoved = right_lines(both, paired, choices, giving_up: choices.movers)
  Set.of(unmoved.waiting.filter(person => choices.movers.has(person)))
}

// Makes one draft, in which whoever is left waiting has no right manager who makes no loop. Each
// pass has everyone, so that a line that's second best never gets in the way of a better one.
fn right_lines(
  both: Comparison,
  paired: Pairing,
  choices: Choices,
  giving_up: Set<PersonId>,
) -> Draft {
  proved require choices.are_right(both)
  claim are_explained(both, result.managers, [])

  // First, the chart's lines. Those who can't make their team's move give it up, but only for this
  // draft, since the loop that's in their way may not be in the next.
  var giving_up_here = copy giving_up, draft = draft_chart(both, paired, choices, giving_up)
  loop {
    blocked =
      draft.waiting.filter(person => choices.movers.has(person) and not giving_up_here.has(person))
    if blocked.is_empty() { break }

    giving_up_here.extend(blocked)
    draft = draft_chart(both, paired, choices, giving_up_here)
  }

  // Second, a right line only changes for a loop that's really there (rule 14). It may have given
  // way for a loop in which another line was then refused, so each is put back if it can be.
  not_moving = giving_up_here.intersection(choices.movers)
  draft.restore(both, choices.wanted(both, paired, giving_up: not_moving))

  // Third, any other right manager is better than being held back.
  for person in draft.take_waiting() {
    draft.place(both, person, right_managers(both, paired, person))
  }

  draft
}

// The chart breaks the loops that have no kept row, and the draft refuses those that do.
fn draft_chart(
  both: Comparison,
  paired: Pairing,
  choices: Choices,
  giving_up: Set<PersonId>,
) -> Draft {
  proved require choices.are_right(both)
  claim are_explained(both, result.managers, [])

  Draft(both, chart.settle(choices.wanted(both, paired, giving_up), choices.fallback))
}

// Returns the most senior person in each loop that `managers` makes with the kept rows.
fn most_senior_in_loops(both: Comparison, managers: Managers) -> List<PersonId> {
  var listed = copy managers
  for person, found in both.matches {
    if both.is_kept(person) and unclear_manager(both, found.listing) is none {
      listed[person] = both.manager_listed(found.listing)
    }
  }

  // With no fallback, the chart just cuts each loop at that person.
  cut = chart.settle(listed, Managers.filled(both.staff.people, none))
  both.staff.ids().filter(person => manager_in(cut, person) != listed[person])
}

// Those who need no change of team are first. Of the other job's, the one who is listed is first,
// and then the one who is due.
fn right_managers(both: Comparison, paired: Pairing, person: PersonId) -> List<PersonId?> {
  claim every manager in result { is_explained(both.staff, person, manager) }

  job = paired.job_of(both, person)
  lines.all(both.staff, person)
    .map(line => line.manager)
    .filter(manager => not (manager is some(id) and both.is_gone_on_loan(id)))
    .sorted_by(manager => {
      if job.fits(both.staff, person, manager) { return 0 }
      if both.is_listed_under(person, manager) { return 1 }

      other_job = Job.only(lines.seat_under(both.staff, person, manager))
      if manager == other_job.due_manager(both.staff, person) { 2 } else { 3 }
    })
}

// Returns the managers to try for someone who is held back: the one that they have, and then those
// above the one that they should have. Someone who is under nobody stays there.
fn last_resorts(both: Comparison, person: PersonId) -> List<PersonId> {
  var managers = List<PersonId>()
  if both.matches.get(person) is some(found) {
    if both.listing(found.listing).manager is none { return [] }
    if both.manager_listed(found.listing) is some(listed) { managers.push(listed) }
  }

  var next = both.staff.current_manager(person)
  while next is some(above) {
    managers.push(above)
    next = both.staff.current_manager(above)
  }

  // In a line that isn't right, nothing would say whom a shared name means.
  managers.filter(id => not both.directory.identifier.is_shared(id))
}
