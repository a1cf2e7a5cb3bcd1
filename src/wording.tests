// Checks, on random departments, that each step in the report says just what it does to the file.
import ./corrected
import ./runs { Run, run, series_between }
import ./worlds { World, english, head_count, messy_world }

// Each row of the original file is named for its line, and a new one has its person's name.
type Row { employee: Text, name: Text, team: Text, manager: Text }

fn Row.line(self) -> Text { @name.trim_prefix("Line ") }

// What one step did. Each pair has a row before and after it.
type Changes {
  added: List<Row>,
  removed: List<Row>,
  relabeled: List<(Row, Row)>,
  reassigned: List<(Row, Row)>,
}

fn Changes.size(self) -> Int {
  @added.size + @removed.size + @relabeled.size + @reassigned.size
}

fn rows_after(done: Run, step_count: Int) -> Map<(Text, Text), Row> {
  lines = corrected.apply(done.file, done.both, done.steps[..step_count]).lines()
  rows = Map.of(lines[1..], line => {
    [employee, name, team, manager] = line.split(',').list() else panic("a row has four cells")
    ((copy employee, copy name), Row { employee, name, team, manager })
  })

  expect rows.size == lines.size - 1
  rows
}

fn changes_in(done: Run, step: Int) -> Changes {
  (before, after) = (rows_after(done, step), rows_after(done, step + 1))
  pairs = before.filter_map((key, row) => (row, try after.get(key)))
  Changes {
    added: after.filter((key, _) => not before.has(key)).values(),
    removed: before.filter((key, _) => not after.has(key)).values(),
    relabeled: pairs.filter(((was, now)) => was.team != now.team),
    reassigned: pairs.filter(((was, now)) => was.manager != now.manager),
  }
}

// Returns all the original directory's labels for a team, as the report should quote them.
fn team_called(world: World, label: Str) -> Text {
  labels = world.entries.map(entry => entry.team).filter(each => english(each) == english(label))
  Set.of(labels).map(each => "\"{each}\"").join(" / ")
}

fn only(values: [Text]) -> Text {
  expect Set.of(values).size == 1
  values[0]
}

fn check_relabeling(world: World, finding: Str, changes: Changes) {
  expect changes.size() == changes.relabeled.size
  teams = Set.of(changes.relabeled.map(((was, _)) => team_called(world, was.team))).keys().sorted()
  labels = changes.relabeled.map(((_, now)) => now.team)
  if finding.starts_with("Split: ") {
    expect finding.starts_with("Split: {only(teams)} combines separate teams. List ")
    expect series_between(finding, "List ", ".")
      == labels
        .group_by(label => label)
        .map((label, people) => "{head_count(people.size)} under \"{label}\"")
        .sorted()
  } else if finding.starts_with("Merged: ") {
    label = only(labels)
    expect finding.ends_with(" are one team. List {head_count(labels.size)} under \"{label}\".")

    // The team that already has the name needs no change.
    named = series_between(finding, "Merged: ", " are one team")
    expect named.size > 1 and named.filter(team => team != team_called(world, label)) == teams
  } else {
    expect finding
      == "Outdated: {only(teams)} has the members of \"{only(labels)}\". "
        + "List {head_count(labels.size)} under that name."
  }
}

fn check_closing(world: World, finding: Str, changes: Changes, at_end: [Row]) {
  expect changes.size() == changes.removed.size
  team = only(series_between(finding, "Outdated: ", " matches no official team. "))
  expect changes.removed.all(row => team_called(world, row.team) == team)
  expect at_end.all(row => team_called(world, row.team) != team)
  if changes.removed.is_empty() {
    expect finding.ends_with(". Its people are corrected one by one.")
  } else {
    start = if changes.removed.size == 1 { ". Remove line " } else { ". Remove lines " }
    expect series_between(finding, start, ", for people who have left or are listed elsewhere.")
      == changes.removed.map(row => row.line()).sorted()
  }
}

fn check_move(world: World, finding: Str, changes: Changes, at_end: [Row]) {
  expect changes.size() == changes.reassigned.size
  from = only(changes.reassigned.map(((was, _)) => world.called(was.manager)))
  to = only(changes.reassigned.map(((_, now)) => world.called(now.manager)))
  movers = changes.reassigned.map(((was, _)) => was.employee)
  expect movers.size > 1 or not finding.starts_with("New manager")
  whose = if movers is [one] { world.called(one) } else { "{movers.size} of them" }
  expect finding.ends_with(", from {from} to {to}. Change the manager of {whose}.")

  // The teams have everyone who is changed, and no more people than there are. intact.tests has
  // their exact sizes.
  var sizes = Map<Text, Int>()
  for team in series_between(english(finding), ": ", ", from ") {
    size = team.cut(' ').0.to_int() else panic("it starts with a number")
    sizes.get_or_insert(copy team.split('"').list()[1], 0) += size
  }

  teams = at_end.filter(row => movers.has(row.employee)).map(row => english(row.team))
  expect teams.all(team => sizes.has(team))
  for team, size in sizes {
    expect teams.count(each => each == team) <= size
      and size <= at_end.count(row => english(row.team) == team)
  }
}

fn check_individual(world: World, finding: Str, changes: Changes, at_end: [Row]) {
  if changes.removed is [row] and not at_end.any(other => other.employee == row.employee) {
    expect changes.size() == 1 and world.position_held(row.employee) is none
    expect finding
      == "{row.name} ({row.employee}): remove line {row.line()}. They hold no position."
    return
  }

  edited = (changes.relabeled + changes.reassigned).map(((was, _)) => was)
  employee = only((changes.added + changes.removed + edited).map(row => row.employee))
  instructions = changes.added.map(
    row => "add to \"{row.team}\", reporting to {world.called(row.manager)}"
  )
    + changes.removed.map(row => "remove the duplicate on line {row.line()}")
    + changes.relabeled.map(((was, now)) => "change team from \"{was.team}\" to \"{now.team}\"")
    + changes.reassigned.map(((was, now)) => {
      "change manager from {world.called(was.manager)} to {world.called(now.manager)}"
    })

  expect finding == "{world.called(employee)}: {instructions.join("; ")}."
  expect changes.added.all(row => "{row.name} ({employee})" == world.called(employee))
}

// A reason that gives a date has to take it from an assignment that isn't in force.
fn check_reason(world: World, reason: Str) {
  if reason == "directory skips a level that isn't vacant." { return }

  expect world.postings.any(posting => {
    kind = if posting.is_acting { "acting appointment" } else { "loan" }
    subject = "{kind} of {world.called(posting.employee)}"
    not posting.is_in_force
      and (reason == "{subject} ended on 2027-01-07."
        or reason == "{subject} doesn't start until 2027-01-09.")
  })
}

const loop_reason = " Their usual line would lead into a loop while an assignment lasts."

test "each step's wording and numbers agree with the changes that it makes" (seed: u64) {
  world = messy_world(seed, has_namesakes: each(false, true))
  done = run(world)
  at_end = rows_after(done, done.steps.size).values()
  for step, entry in done.numbered() {
    if entry.ends_with(loop_reason) { expect world.postings.any(posting => posting.is_in_force) }

    (finding, reason) = entry.trim_suffix(loop_reason).cut_text(" The ")
    if reason is some(given) { check_reason(world, given) }

    changes = changes_in(done, step)
    match finding.cut(':').0 {
      "Outdated" if finding.contains("matches no") => check_closing(world, finding, changes, at_end)
      "Outdated" | "Merged" | "Split" => check_relabeling(world, finding, changes)
      "Moved" | "New manager" => check_move(world, finding, changes, at_end)
      else => check_individual(world, finding, changes, at_end)
    }
  }
}

test "a report says to blank lines just if it names some, and blanking those removes the right rows" (
  seed: u64,
) {
  done = run(messy_world(seed, has_namesakes: each(false, true)))
  named = done.lines_named()
  warning = "Line numbers are those of the original file, so blank a line and don't delete it."
  expect done.printed.count(warning) == Int(not named.is_empty())
  expect named.is_empty() or done.printed.ends_with("creates a reporting loop.\n{warning}\n")

  left = rows_after(done, done.steps.size).values().filter_map(row => row.line().to_int())
  expect (named + left).sorted() == List.filled_by(done.file.lines().size - 1, at => at + 2)
}
