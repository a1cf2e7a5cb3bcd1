// The proofs are about `rows_after`. This checks that the corrected file has those rows.
import ./marked_worlds { marked_world }
import ./plan { Step }
import ./runs { run }
import ./worlds { Entry, messy_world }

type Partway { both: Comparison, steps: List<Step>, entries: List<Entry> }

spec fn cells_of(entry: Entry) -> Row? {
  Row { employee: entry.employee, manager: if entry.manager == "" { none } else { entry.manager } }
}

// Takes all but the last few steps for a random department.
fn partway(seed: u64, steps_left: u8, has_marks: Bool) -> Partway {
  tested claim succeeds
    and rows_after(result.both, edits_in(result.steps)).filter(row => row is not none)
      == result.entries.map(entry => cells_of(entry))

  done = if has_marks {
    marked_world(seed).run()
  } else {
    run(messy_world(seed, has_namesakes: seed % 2 == 0))
  }

  count = max(done.steps.size - steps_left, 0)
  Partway { both: done.both, steps: done.steps[..count], entries: done.after(count) }
}

test "the corrected file has the rows that the proofs are about" (seed: u64) {
  expect partway(seed, steps_left: each(0, 1, 3), has_marks: each(false, true)) succeeds
}
