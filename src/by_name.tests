// Tries the rules of matching by name on random departments.
import random
import ./named_worlds { NamedWorld, with_own_names }
import ./runs { run_by_name, run_files }
import ./worlds { messy_world }

// Rewrites a report by number so that it calls those who have left by name alone.
fn without_leavers_numbers(named: NamedWorld, report: Str) -> Text {
  var text = copy report
  for at, _ in named.names {
    (employee, name) = ("e{at}", named.name_of("e{at}"))
    if named.world.called(employee).starts_with("employee ") {
      text = text.replace("{name} ({employee})", name).replace("employee {employee} ", "{name} ")
    }
  }

  text
}

test "where nobody shares a name, the report and the corrected file are those by number" (
  seed: u64,
) {
  named = with_own_names(messy_world(seed, has_namesakes: each(false, true)))
  (by_number, by_name) = (run_files(named.files_by_number()), run_by_name(named.files()))
  expect by_name.printed == without_leavers_numbers(named, by_number.printed)

  // So the file has no number in it.
  corrected = worlds.World { ..named.world, entries: by_number.result() }
  expect by_name.corrected_file() == with_own_names(corrected).files().directory
}

test "however names are written, the corrections are the same, and they're complete" (seed: u64) {
  var rng = random.new(seed)
  named = with_own_names(messy_world(seed, has_namesakes: each(false, true)))
  files = named.respelled_files(edit rng)
  done = run_by_name(files)
  expect done.steps.map(step => step.edits)
    == run_files(named.files_by_number()).steps.map(step => step.edits)
  expect run_by_name(worlds.Files { ..files, directory: done.corrected_file() }).steps.is_empty()
}
