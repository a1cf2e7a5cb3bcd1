// Tries random departments in which rows for different people may be taken for one person's.
import random
import ./marks { Marked, marked_world }
import ./matching { UnclearRows }
import ./named_worlds { with_own_names }
import ./runs { run_by_name, run_files }
import ./worlds { Files }
import ./sheet

// Each word has several spellings.
const words: List<List<Text>> = [
  ["Zoé", "ZOE"],
  ["Roy", "roy."],
  ["Côté", "Cote"],
  ["Li", "(LI)"],
  ["Lise", "lise"],
]

// Returns the lines that a run is refused for, each of which has to be named with its row's name.
fn refused_lines(
  files: Files,
  name_at: Int,
  run: fn() fails UnclearRows | sheet.InvalidInput,
) -> List<Int> {
  run() catch UnclearRows(unclear) {
    rows = files.directory.lines()
    expect unclear.problems.all(
      each => each.problem.starts_with(rows[each.line - 1].split(',').list()[name_at])
    )
    return unclear.problems.map(each => each.line)
  }

  []
}

// Returns the lines of the entries that clash with another for the same employee.
fn clashing_lines(marked: Marked, clashes: fn(Int, Int) -> Bool) -> List<Int> {
  entries = marked.world.entries
  all = List.filled_by(entries.size, at => at)
  all
    .filter(at => all.any(other => {
      other != at and entries[other].employee == entries[at].employee and clashes(at, other)
    }))
    .map(at => at + 2)
}

test "by number, a run is refused just if it would remove a row for one with no word in common" (
  seed: u64,
) {
  var rng = random.new(seed), marked = marked_world(seed)
  for _ in 0..min(rng.below(3), marked.world.entries.size) {
    marked.world.entries[rng.below(marked.marks.size)].employee = marked.world.anyone(edit rng)
  }

  // At first each name is "Line" and a number, so they all have a word in common.
  keep: Text? = each(none, "note")
  var files = marked.files()
  usual = run_files(files, keep)
  stays = List.filled_by(marked.marks.size, at => usual.corrected_file().contains("Line {at + 2},"))

  names = stays.map(_ => List.filled_by(1 + rng.below(3), _ => rng.below(words.size)))
  for at, name in names {
    written = name.map(word => words[word][rng.below(2)]).join([" ", "-"][rng.below(2)])
    files.directory = files.directory.replace("Line {at + 2},", "{written},")
  }

  refused = refused_lines(files, name_at: 1, () => {
    done = run_files(files, keep)
    expect done.steps.map(step => step.edits) == usual.steps.map(step => step.edits)
  })

  expect refused == clashing_lines(marked, (at, other) => {
    (stays[at] or stays[other]) and not names[at].any(word => names[other].has(word))
  })
}

test "by name, a run is refused just if one of a person's several rows is marked" (seed: u64) {
  var rng = random.new(seed)
  marked = marked_world(seed)
  files = marked.add_notes(with_own_names(marked.world).respelled_files(edit rng))
  expect refused_lines(files, name_at: 0, () => { _ = run_by_name(files, keep: "note") })
    == clashing_lines(marked, (at, other) => marked.marks[at] or marked.marks[other])
  expect refused_lines(files, name_at: 0, () => { _ = run_by_name(files) }).is_empty()
}
