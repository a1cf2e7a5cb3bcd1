// The command: reads the files, and prints the report.
import cli
import io
import system
import time { Date }
import zone
import ./assignments
import ./comparison { Comparison }
import ./corrected
import ./directory { Directory }
import ./glossary { Glossary }
import ./known_names { KnownNames }
import ./matching
import ./positions
import ./refusals { Refusal }
import ./report
import ./sheet { InvalidInput }
import ./staffing { Staffing }

// Reconciles the personnel system's positions with the staff directory. Exits with 0 if there's
// nothing to correct, 1 if there is, and 2 for trouble.
data Options {
  positions: cli.File,     // CSV with position, reports_to, team, employee and name
  directory: cli.File,     // CSV with employee (unless --by-name), name, team and manager
  glossary: cli.File?,     // CSV with english and french
  assignments: cli.File?,  // CSV with employee, kind (acting or loan), position, start and end
  by_name: Bool,           // match people by name, for a directory with no employee numbers
  aliases: cli.File?,      // CSV with employee and name, for other names that people go by
  keep: Text?,             // leave rows as they are if they have anything in this directory column
  on: Date?,               // the day to compare, such as 2027-03-31 (default: today)
  corrected: Bool,         // print the corrected directory in place of the report
} where by_name or aliases is none, "--aliases needs --by-name"

Options is cli.Cli {
  positions as "POSITIONS", directory as "DIRECTORY", keep as "--keep COLUMN", on as "--on DATE"
}

data Trouble { messages: List<Text> }

fn Trouble.new(message: Str) -> Trouble { Trouble { messages: [message] } }

fn Trouble.in_file(file: cli.File, problems: [InvalidInput]) -> Trouble {
  Trouble { messages: problems.map(each => "{file.text()}: line {each.line}: {each.problem}") }
}

// Reads a file and parses it, naming the file in any failure.
fn load<T: Owned>(file: cli.File, parse: fn(Str) -> T fails InvalidInput | Refusal) -> T {
  text = io.read_text(file.path()) catch e { fail Trouble(e.unquoted()) }
  parse(text) catch e {
    problems = match e {
      InvalidInput(only) => [only]
      Refusal(refusal) => refusal.problems
    }

    fail Trouble.in_file(file, problems)
  }
}

fn today() -> Date {
  local = zone.local(system.time_zone()) catch e { fail Trouble("{e}") }
  local.to_local(Clock.now()).date
}

fn load_staffing(options: Options) -> Staffing {
  day = options.on else today()
  tree = load(options.positions, text => positions.parse(text))
  file = options.assignments else {
    return Staffing(tree, [], day) catch _ { panic("only an assignment can be refused") }
  }

  load(file, text => Staffing(tree, assignments.parse(text), day))
}

// Returns the directory's text too.
fn load_directory(options: Options, staff: Staffing, terms: Glossary) -> (Text, Directory) {
  if not options.by_name {
    return load(
      options.directory,
      text => (copy text, directory.parse(text, staff, terms, options.keep)),
    )
  }

  known = match options.aliases {
    some(file) => load(file, text => known_names.with_aliases(staff, text))
    none => KnownNames(staff)
  }

  load(
    options.directory,
    text => (copy text, matching.parse(text, staff, terms, known, options.keep)),
  )
}

fn run(options: Options) -> u8 {
  staff = load_staffing(options)
  terms = match options.glossary {
    some(file) => load(file, text => glossary.parse(text))
    none => Glossary.empty()
  }

  (original, listed) = load_directory(options, staff, terms)
  both = Comparison(staff, listed)
  planned = refusals.checked_plan(both) catch e {
    fail Trouble.in_file(options.directory, e.problems)
  }

  output = if options.corrected {
    corrected.apply(original, both, planned.steps)
  } else {
    report.render(both, planned)
  }

  io.with_stdout(add => add(output)) catch e {
    fail Trouble("the output is incomplete: {e.unquoted()}")
  }

  if planned.steps.is_empty() { 0 } else { 1 }
}

pub fn main() -> u8 {
  options = cli.read<Options>("orgdiff") catch e { return cli.report(e) }
  run(options) catch e {
    for message in e.messages { Log.line("orgdiff: {system.unquoted_line(message)}") }
    2
  }
}
