// Orders the steps for a directory with kept rows. Going from the top down isn't safe there, since
// a kept row may lead to anyone, even someone whose own row has yet to be corrected or removed.
part proofs/ordering

import ./chart { Chart }
import ./comparison { Comparison }
import ./hierarchy { Hierarchy, Link, is_closed }
import ./outcome { Row, is_loop, rows_after }
import ./plan { Edit, Step }
import ./plan_rules { edits_in }
import ./staffing_rules { employee_of }

// Takes the steps as they would be for the `usual` chart, but one that would close a loop waits
// until after the rest.
pub fn safe_order(both: Comparison, usual: Chart, steps: [Step]) -> List<Step> {
  claim is_permutation(result, steps) and create_no_loop(both, edits_in(result))

  var listed = Hierarchy()
  for at, listing in both.directory.listings {
    invariant listed.rows == both.directory.listings[..at].map(row => Link {
      employee: row.employee,
      manager: row.manager,
    })

    listed.add(Link { employee: listing.employee, manager: listing.manager })
  }

  var taken = List<Step>(), waiting = steps.sorted_by(step => turn(usual, step))
  while not waiting.is_empty() {
    // No step is lost, and those that have been taken made no loop.
    invariant is_permutation(taken + waiting, steps)
      and has_followed(listed.rows, both, edits_in(taken))

    var later = List<Step>()
    for at, step in waiting {
      invariant is_permutation(taken + later + waiting[at..], steps)
        and has_followed(listed.rows, both, edits_in(taken))

      spec done = edits_in(taken)
      if try_edits(edit listed, both, step.edits, proof_only(done)) {
        taken.push(step)
      } else {
        later.push(step)
      }
    }

    // No new line is in a loop at the end, so the one that's nearest the top can always be taken.
    if later.size == waiting.size { panic("a step is left that would close a loop") }
    waiting = later
  }

  taken
}

type Stage = regroupings | people | departures

// When a step is usually taken. People go from the top down, and each one's move is before their
// own step.
type Turn { stage: Int, level: Size = 0, person: Int = 0, is_own_step: Bool = false }

Turn is Ordered

fn turn(usual: Chart, step: Step) -> Turn {
  person = match step.finding {
    :regrouped(_) => return Turn { stage: Int(Stage.regroupings) }
    :moved(move) => move.people[0]
    :individual(person) => person
    :departed(_) => return Turn { stage: Int(Stage.departures) }
  }

  Turn {
    stage: Int(Stage.people),
    level: usual.place_of(person).level,
    person: Int(person),
    is_own_step: step.finding is :individual(_),
  }
}

// Makes all of the edits, unless one would close a loop.
fn try_edits(
  edit listed: Hierarchy,
  both: Comparison,
  edits: [Edit],
  done: ProofOnly<List<Edit>>,
) -> Bool {
  proved require has_followed(listed.rows, both, done)
  claim has_followed(listed.rows, both, if result { done + edits } else { done })

  if not listed.can_take(edits.filter_map(change => new_link(both, change))) { return false }

  for at, change in edits {
    invariant every each in edits { leads_into(both, each, listed.searched) }

    spec before = listed.rows
    apply(edit listed, both, change)
    proof follows_edit(both, before, listed.searched, done + edits[..at], change)
  }

  true
}

fn new_link(both: Comparison, change: Edit) -> Link? {
  match change {
    :add(person, _, manager) => Link(both.staff, person, manager)
    :set_manager(id, manager) => Link {
      employee: both.listing(id).employee,
      manager: manager.map(each => both.staff.people[each].employee),
    }
    :set_team(_, _) | :remove(_) => none
  }
}

fn apply(edit listed: Hierarchy, both: Comparison, change: Edit) {
  proved require every at, listing in both.directory.listings {
    listed.rows.get(at)?.employee == listing.employee
  }

  claim listed.rows == links_after(both, old listed.rows, change)
  claim if leads_into(both, change, old listed.searched) {
    identical(listed.searched, old listed.searched)
  }

  match change {
    :add(person, _, manager) => listed.add(Link(both.staff, person, manager))
    :set_manager(id, _) | :remove(id) =>
      listed.set_manager(Size(id), new_link(both, change)?.manager)
    :set_team(_, _) => {}
  }
}
