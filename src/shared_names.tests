// Tries random departments in which many people share a name, against a plain model of the rules.
import random
import ./loops { looping_lines }
import ./named_worlds { NamedWorld, with_shared_names }
import ./refusals { Refusal }
import ./runs { Run, run, run_by_name }
import ./worlds { Entry, Files, World, english }

fn staff_called(named: NamedWorld, employee: Str) -> List<Text> {
  named.world.everyone().filter(other => {
    is_here =
      named.world.position_held(other) is not none or named.world.posting_of(other) is not none
    is_here and named.name_of(other) == named.name_of(employee)
  })
}

// Returns those with the name of an entry's manager whom an employee may be listed under.
fn right_managers(named: NamedWorld, employee: Str, entry: Entry) -> List<Text> {
  managers: List<Text> = if entry.manager == "" { [""] } else { staff_called(named, entry.manager) }
  managers.filter(manager => named.world.allows(Entry { employee, team: entry.team, manager }))
}

fn narrowed(people: [Text], fits: fn(Text) -> Bool) -> List<Text> {
  fitting = people.filter(fits)
  if fitting.is_empty() { people } else { fitting }
}

// Returns those who remain for each entry after the three steps.
fn remaining(named: NamedWorld) -> List<List<Text>> {
  after_two = named.world.entries.map(entry => {
    by_team = narrowed(
      staff_called(named, entry.employee),
      each => named.world.is_right_team(Entry { ..entry, employee: each }),
    )
    narrowed(by_team, each => not right_managers(named, each, entry).is_empty())
  })

  after_two.map(people => narrowed(people, each => not after_two.has([each])))
}

// Returns none if the run is refused, which has to be for just the rows that the model can't
// decide.
fn run_unless_unclear(named: NamedWorld, files: Files) -> Run? {
  var expected = List<(Int, List<Text>)>()
  for at, people in remaining(named) {
    if people.size > 1 { expected.push((at + 2, people.sorted())) }
  }

  done = run_by_name(files) catch Refusal(refusal) {
    expect expected == refusal.problems.map(each => {
      numbers = each.problem.cut_text(" could be employee ").1 else ""
      (each.line, numbers.split_text(" or ").map(number => copy number).sorted())
    })

    return none
  }

  expect expected.is_empty()
  done
}

// The directory may show the assignments, and has mistakes.
fn messy(seed: u64) -> NamedWorld {
  var rng = random.new(seed), world = worlds.tidy_world(edit rng)
  for _ in 0..1 + rng.below(3) { world.add_postings(edit rng) }
  if rng.below(2) == 0 { world.share_names(edit rng) }
  if rng.below(2) == 0 { world.entries = world.entries_as_assigned() }
  world.damage(edit rng)
  with_shared_names(world, edit rng)
}

// Returns "" for a name that matches nobody.
fn on_staff(done: Run, employee: Str) -> Text {
  if done.both.staff.find(employee) is none { "" } else { employee }
}

test "each name means whom the rules say, and a run is refused just if several remain" (seed: u64) {
  var rng = random.new(seed)
  named = messy(seed)
  done = run_unless_unclear(named, named.respelled_files(edit rng)) else return
  listings = done.both.directory.listings
  expect listings.map(listing => on_staff(done, listing.employee))
    == remaining(named).map(people => copy (people.first() else ""))

  for at, entry in named.world.entries {
    expect (listings[at].manager is none) == (entry.manager == "")
    found = on_staff(done, listings[at].manager else continue)
    called = staff_called(named, entry.manager)
    right = if on_staff(done, listings[at].employee) == "" {
      []
    } else {
      // Failing one who fits the row's team, it may be one from the person's other job.
      fitting = right_managers(named, listings[at].employee, entry)
      either = right_managers(named, listings[at].employee, Entry { ..entry, team: "" })
      if fitting.is_empty() { either } else { fitting }
    }

    team = listings.filter(other => english(other.label) == english(entry.team))
    in_team = called.filter(each => team.any(other => other.employee == each))
    if called is [only] {
      expect found == only
    } else if not right.is_empty() {
      expect right.has(found)
    } else if in_team is [only] {
      // These lines have the open cells read that way, and only each person's first row.
      firsts = team.group_by(other => other.employee).values().map(rows => rows[0])
      lines = firsts.map(other => {
        is_open = other.manager == listings[at].manager
        Entry {
          employee: other.employee,
          team: "",
          manager: if is_open { only } else { other.manager else "" },
        }
      })

      expect found == only or (found == "" and looping_lines(lines).any(line => line.1 == only))
    } else {
      expect found == ""
    }
  }
}

// Returns the directory that the steps lead to, with each row's own number.
fn intended(done: Run) -> List<Entry> {
  staff = done.both.staff
  var rows = done.both.directory.listings.map(row => some(Entry {
    employee: row.employee,
    team: row.label,
    manager: row.manager else "",
  }))

  for change in done.steps.flat_map(step => step.edits) {
    match change {
      :add(id, team, manager) => rows.push(Entry {
        employee: staff.people[id].employee,
        team,
        manager: manager.map(each => staff.people[each].employee) else "",
      })
      :set_team(id, team) => if edit rows[Int(id)] is some(row) { row.team = team }
      :set_manager(id, manager) => if edit rows[Int(id)] is some(row) {
        row.manager = manager.map(each => staff.people[each].employee) else ""
      }
      :remove(id) => rows[Int(id)] = none
    }
  }

  rows.filter_map(row => row)
}

test "a second run finds the same people and nothing to correct, unless some are alike" (
  seed: u64,
) {
  named = messy(seed)
  first = run_unless_unclear(named, named.files()) else return
  entries = intended(first)
  after = NamedWorld { ..named, world: World { ..named.world, entries } }

  // So the file has no number in it.
  expect first.corrected_file() == after.files().directory
  expect run(after.world).steps.is_empty()

  second = run_unless_unclear(after, after.files()) else return
  expect second.steps.is_empty()
  expect second.both.directory.listings.map(row => row.employee) == entries.map(row => row.employee)
}

test "a directory that agrees gets no corrections, whoever shares a name" (seed: u64) {
  var rng = random.new(seed), world = worlds.tidy_world(edit rng)
  world.add_postings(edit rng)
  if each(false, true) { world.share_names(edit rng) }
  if each(false, true) { world.entries = world.entries_as_assigned() }
  named = with_shared_names(world, edit rng)
  expect (run_unless_unclear(named, named.files()) else return).steps.is_empty()
}

test "a team that moved intact is one move, if its people are matched and it can be seen" (
  seed: u64,
) {
  var rng = random.new(seed), world = worlds.tidy_world(edit rng)
  world.move_a_unit(edit rng)
  named = with_shared_names(world, edit rng)
  done = run_unless_unclear(named, named.files()) else return
  if remaining(named).join([]) != world.entries.map(entry => entry.employee) { return }

  is_seen = world.entries.any(entry => right_managers(named, entry.employee, entry).is_empty())
  expect done.steps.map(step => step.edits)
    == if is_seen { run(world).steps.map(step => step.edits) } else { [] }
  expect done.steps.all(step => step.finding is :moved(move) and not move.route.is_internal)
}
