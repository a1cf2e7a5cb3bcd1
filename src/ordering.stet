// Orders the steps for a directory with kept rows. Going from the top down isn't safe there, since
// a kept row may lead to anyone, even someone whose own row has yet to be corrected or removed.
import ./chart { Chart }
import ./comparison { Comparison }
import ./hierarchy { Hierarchy, Link }
import ./plan { Edit, Step }

// Takes the steps as they would be for the `usual` chart, but one that would close a loop waits
// until after the rest.
pub fn safe_order(both: Comparison, usual: Chart, steps: [Step]) -> List<Step> {
  var listed = Hierarchy()
  for listing in both.directory.listings {
    listed.add(Link { employee: listing.employee, manager: listing.manager })
  }

  var taken = List<Step>(), waiting = steps.sorted_by(step => turn(usual, step))
  while not waiting.is_empty() {
    var later = List<Step>()
    for step in waiting {
      if listed.can_take(step.edits.filter_map(change => new_link(both, change))) {
        for change in step.edits { apply(edit listed, both, change) }
        taken.push(step)
      } else {
        later.push(step)
      }
    }

    // No new line is in a loop at the end, so the one that's nearest the top can always be taken.
    if later.size == waiting.size { panic("a step is left that would close a loop") }
    waiting = later
  }

  taken
}

// Regroupings are first and departures last. In between, a person's move is before their own step.
fn turn(usual: Chart, step: Step) -> (Int, Int, Int, Bool) {
  person = match step.finding {
    :regrouped(_) => return (0, 0, 0, false)
    :moved(move) => move.people[0]
    :individual(person) => person
    :departed(_) => return (2, 0, 0, false)
  }

  (1, usual.place_of(Size(person)).level, Int(person), step.finding is :individual(_))
}

fn new_link(both: Comparison, change: Edit) -> Link? {
  match change {
    :add(person, _, manager) => Link(both.staff, person, manager)
    :set_manager(id, manager) => Link {
      employee: both.listing(id).employee,
      manager: manager.map(each => both.staff.people[each].employee),
    }
    :set_team(_, _) | :remove(_) => none
  }
}

fn apply(edit listed: Hierarchy, both: Comparison, change: Edit) {
  match change {
    :add(person, _, manager) => listed.add(Link(both.staff, person, manager))
    :set_manager(id, _) | :remove(id) =>
      listed.set_manager(Size(id), new_link(both, change)?.manager)
    :set_team(_, _) => {}
  }
}
