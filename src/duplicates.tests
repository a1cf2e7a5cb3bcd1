// Rows for different people mustn't be taken for one person's. Tries examples, and then random
// departments.
import random
import server/scenarios
import ./commands { led_payroll, on_machine, refused, run_on }
import ./marked_worlds { Marked, marked_world }
import ./named_worlds { with_own_names }
import ./refusals { Refusal }
import ./runs { run_by_name, run_files }
import ./sheet
import ./worlds { Files }

test "a number that's mistyped as a colleague's is refused" with scenarios {
  listed = """
    employee,name,team,manager
    1,Dana Fox,Office,
    2,Omar Haddad,Finance,1
    3,Lucie Roy,Payroll,1
    5,Tom Singh,Payroll,3
    5,Mei Chen,Payroll,3
    """

  on_machine(() => {
    expect run_on(led_payroll, listed, each("", "--corrected")) == refused([
      "line 5: Tom Singh has the same number as Mei Chen on line 6",
      "line 6: Mei Chen has the same number as Tom Singh on line 5",
    ])
  })
}

test "contractors who share a number are refused, if one of them would be kept" with scenarios {
  listed = """
    employee,name,team,manager,note
    N/A,Sam Lee,Payroll,3,
    N/A,Kim Park,Finance,2,contractor
    N/A,"PARK, K.",Finance,2,contractor
    N/A,Gil Fortin,Finance,2,contractor
    """

  on_machine(() => {
    expect run_on(led_payroll, listed, "--keep note") == refused([
      "line 2: Sam Lee has the same number as Kim Park on line 3",
      "line 3: Kim Park has the same number as Sam Lee on line 2",
      "line 5: Gil Fortin has the same number as Kim Park on line 3",
    ])
    expect run_on(led_payroll, listed, "").exit_code == 1
  })
}

test "by name, a marked student with the name of someone on the staff is refused" with scenarios {
  listed = """
    name,team,manager,note
    Dana Fox,Office,,
    Omar Haddad,Finance,Dana Fox,
    Lucie Roy,Payroll,Dana Fox,
    Tom Singh,Payroll,Lucie Roy,
    Mei Chen,Payroll,Lucie Roy,
    Tom Singh,Finance,Omar Haddad,student
    """

  on_machine(() => {
    expect run_on(led_payroll, listed, "--by-name --keep note") == refused([
      "line 5: Tom Singh may not be the same person as Tom Singh on line 7, and one is marked",
      "line 7: Tom Singh may not be the same person as Tom Singh on line 5, and one is marked",
    ])

    // README.md gives this way past the refusal.
    renamed = listed.replace("Tom Singh,Finance", "Tom Singh (student),Finance")
    expect run_on(led_payroll, renamed, "--by-name --keep note").exit_code == 0
  })
}

// Each word has several spellings.
const words: List<List<Text>> = [
  ["Zoé", "ZOE"],
  ["Roy", "roy."],
  ["Côté", "Cote"],
  ["Li", "(LI)"],
  ["Lise", "lise"],
]

// Returns the lines that a run is refused for, each of which has to be named with its row's name.
fn refused_lines(
  files: Files,
  name_at: Int,
  run: fn() fails Refusal | sheet.InvalidInput,
) -> List<Int> {
  run() catch Refusal(refusal) {
    rows = files.directory.lines()
    expect refusal.problems.all(
      each => each.problem.starts_with(rows[each.line - 1].split(',').list()[name_at])
    )
    return refusal.problems.map(each => each.line)
  }

  []
}

// Returns the lines of the entries that clash with another for the same employee.
fn clashing_lines(marked: Marked, clashes: fn(Int, Int) -> Bool) -> List<Int> {
  entries = marked.world.entries
  all = List.filled_by(entries.size, at => at)
  all
    .filter(at => all.any(other => {
      other != at and entries[other].employee == entries[at].employee and clashes(at, other)
    }))
    .map(at => at + 2)
}

test "by number, a run is refused just if it would remove a row for one with no word in common" (
  seed: u64,
) {
  var rng = random.new(seed), marked = marked_world(seed)
  for _ in 0..min(rng.below(3), marked.world.entries.size) {
    marked.world.entries[rng.below(marked.marks.size)].employee = marked.world.anyone(edit rng)
  }

  // At first each name is "Line" and a number, so they all have a word in common.
  keep: Text? = each(none, "note")
  var files = marked.files()
  usual = run_files(files, keep)
  stays = List.filled_by(marked.marks.size, at => usual.corrected_file().contains("Line {at + 2},"))

  names = stays.map(_ => List.filled_by(1 + rng.below(3), _ => rng.below(words.size)))
  for at, name in names {
    written = name.map(word => words[word][rng.below(2)]).join([" ", "-"][rng.below(2)])
    files.directory = files.directory.replace("Line {at + 2},", "{written},")
  }

  refused = refused_lines(files, name_at: 1, () => {
    done = run_files(files, keep)
    expect done.steps.map(step => step.edits) == usual.steps.map(step => step.edits)
  })

  expect refused == clashing_lines(marked, (at, other) => {
    (stays[at] or stays[other]) and not names[at].any(word => names[other].has(word))
  })
}

test "by name, a run is refused just if one of a person's several rows is marked" (seed: u64) {
  var rng = random.new(seed)
  marked = marked_world(seed)
  files = marked.add_notes(with_own_names(marked.world).respelled_files(edit rng))
  expect refused_lines(files, name_at: 0, () => { _ = run_by_name(files, keep: "note") })
    == clashing_lines(marked, (at, other) => marked.marks[at] or marked.marks[other])
  expect refused_lines(files, name_at: 0, () => { _ = run_by_name(files) }).is_empty()
}
