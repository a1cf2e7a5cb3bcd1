// Runs the program on a department, from the files in to the report and corrected file out.
import ./assignments
import ./comparison { Comparison }
import ./corrected
import ./directory { Directory }
import ./glossary
import ./known_names
import ./matching
import ./plan { Step }
import ./positions
import ./refusals
import ./report
import ./samples { date, department, directory_with, files_of, terms, with_notes }
import ./staffing { Staffing }
import ./worlds { Entry, Files, World }

pub data Run { file: Text, both: Comparison, steps: List<Step>, printed: Text }

pub fn run(world: World) -> Run { run_files(world.files()) }

pub fn run_files(files: Files, keep: Text? = none) -> Run {
  staff = staff_in(files)
  reconcile(
    files.directory,
    staff,
    directory.parse(files.directory, staff, glossary.parse(files.glossary), keep),
  )
}

pub fn run_by_name(files: Files, alias_rows: Str = "", keep: Text? = none) -> Run {
  staff = staff_in(files)
  known = known_names.with_aliases(staff, "employee,name\n{alias_rows}")
  listed = matching.parse(files.directory, staff, glossary.parse(files.glossary), known, keep)
  reconcile(files.directory, staff, listed)
}

// Runs the sample department with these changes, where a row that ends in ",keep" is marked. Also
// expects a second run to find nothing.
pub fn keeping(changes: [Str], assigned: Str = "") -> Run {
  files = with_notes(files_of(department, directory_with(changes), assigned, terms))
  done = run_files(files, keep: "note")
  expect run_files(Files { ..files, directory: done.corrected_file() }, keep: "note").steps
    .is_empty()
  done
}

fn staff_in(files: Files) -> Staffing {
  tree = positions.parse(files.positions)
  Staffing(tree, assignments.parse(files.assignments), date(worlds.today))
}

fn reconcile(file: Str, staff: Staffing, listed: Directory) -> Run {
  both = Comparison(staff, listed)
  planned = refusals.checked_plan(both)
  printed = report.render(both, planned)
  expect printed.contains("nothing to correct.") == planned.steps.is_empty()
  Run { file, both, steps: planned.steps, printed }
}

pub fn Run.after(self, step_count: Int) -> List<Entry> {
  worlds.entries_in(corrected.apply(@file, @both, @steps[..step_count]))
}

pub fn Run.corrected_file(self) -> Text { corrected.apply(@file, @both, @steps) }

pub fn Run.result(self) -> List<Entry> { @after(@steps.size) }

// Returns the report's numbered entries in the order of their numbers, which have to run from 1.
pub fn Run.numbered(self) -> List<Text> {
  numbered = @printed.lines().filter_map(line => {
    (number, rest) = line.trim().cut_text(". ")
    (try number.to_int(), copy (try rest))
  })

  in_order = numbered.sorted()
  expect in_order.map(entry => entry.0) == List.filled_by(@steps.size, at => at + 1)
  in_order.map(entry => entry.1)
}

// Returns the numbers that follow "line" or "lines" in the report.
pub fn Run.lines_named(self) -> List<Int> {
  var numbers = List<Int>(), is_in_list = false
  for word in @printed.words() {
    if word.trim_chars(ascii_set(",.;")).to_int() is some(number) and is_in_list {
      numbers.push(number)
      is_in_list = not word.ends_with(".")
    } else if word != "and" {
      is_in_list = word is "line" | "lines"
    }
  }

  numbers
}

// Returns the items of a series such as "a, b and c", which lies between two phrases.
pub fn series_between(text: Str, start: Str, end: Str) -> List<Text> {
  list = (text.cut_text(start).1 else "").cut_text(end).0
  list.replace(" and ", ", ").split_text(", ").map(item => copy item).sorted()
}
