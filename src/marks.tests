// Tries the rules for kept rows on random departments, with some of the directory's rows marked.
import random
import ./loops { allowed_lines, could_lead_to, looping_lines }
import ./marked_worlds { Marked, marked_world, tangled_world }
import ./named_worlds { NamedWorld, with_own_names, with_shared_names }
import ./plan
import ./refusals { Refusal }
import ./runs { Run, run, run_by_name, run_files }
import ./worlds { Entry, Files, World }

test "the kept rows are the same at the end, byte for byte, and nobody is counted or listed twice" (
  seed: u64,
) {
  marked = marked_world(seed)
  done = marked.run()
  expect done.corrected_file().lines().filter(line => line.contains(" row "))
    == marked.kept().map(at => done.file.lines()[at + 1])
  expect Set.of(done.result().map(entry => entry.employee)).size == done.result().size
  expect done.printed.lines()[1] == run(marked.world).printed.lines()[1]
}

test "marks change nothing without the option, and nor does the option without marks" (seed: u64) {
  marked = marked_world(seed)
  blank = Marked { ..marked, marks: marked.marks.map(_ => false) }
  usual = run(marked.world)
  for done in [run_files(marked.files()), blank.run()] {
    expect done.printed == usual.printed and done.result() == usual.result()
  }
}

test "with kept rows, no step creates a loop, and a second run finds nothing to correct" (
  seed: u64,
) {
  marked = marked_world(seed)
  done = marked.run()
  for count in 0..done.steps.size {
    expect looping_lines(done.after(count)).has_all(looping_lines(done.after(count + 1)))
  }

  again = Files { ..marked.files(), directory: done.corrected_file() }
  expect run_files(again, keep: "note").steps.is_empty()
}

test "a row that isn't kept ends under a right manager who is listed, unless the report says why not" (
  seed: u64,
) {
  marked = marked_world(seed)
  done = marked.run()
  after = World { ..marked.world, entries: done.result() }
  kept = marked.kept().map(at => marked.world.entries[at])
  for entry in after.entries.filter(each => not kept.has(each)) {
    expect entry.manager == "" or after.entries.any(other => other.employee == entry.manager)

    is_held_back = done.printed.contains("  {after.called(entry.employee)} can't be listed under ")
    expect after.is_right(entry) != is_held_back and after.is_right_team(entry)
    if not is_held_back { continue }

    others = after.entries.filter(other => other != entry)
    for manager in others.map(other => other.employee) + [""] {
      choice = Entry { ..entry, team: "", manager }
      expect not after.is_right(choice)
        or looping_lines(others + [choice]).has((entry.employee, manager))
    }
  }
}

// Checks that each right line or team that a run changes would otherwise be in a loop.
fn expect_no_needless_change(world: World, done: Run) {
  after = done.result()
  for row in after {
    [before] = world.entries.filter(entry => entry.employee == row.employee) else continue
    if row == before or not world.is_right_team(before) { continue }

    others = after.filter(other => other != row)
    if world.is_right(before) {
      expect could_lead_to(world, others, before.manager, row.employee)
    } else if row.team != before.team {
      expect world.everyone().any(manager => {
        world.allows(Entry { ..before, manager })
          and could_lead_to(world, others, manager, row.employee)
      })
    }
  }
}

test "in a loop through a kept row, a right line only changes to break one that's already there" (
  seed: u64,
) {
  for next in 0..20 {
    marked = tangled_world(seed *% 40 +% u64(next)).without_marked_duplicates()
    after = World { ..marked.world, entries: marked.run().result() }
    kept = marked.kept().map(at => marked.world.entries[at])
    for row in after.entries {
      [before] = marked.world.entries.filter(entry => entry.employee == row.employee) else continue
      if row.manager == before.manager or not marked.world.is_right(before) { continue }
      if not marked.world.is_right_team(before) { continue }

      others = after.entries.filter(other => other != row)
      if could_lead_to(
        marked.world,
        others.filter(other => not kept.has(other)),
        before.manager,
        row.employee,
      ) {
        continue
      }

      expect after.is_right(row)
      expect looping_lines(marked.world.entries).has((before.employee, before.manager))
    }
  }
}

test "a right line or team only changes if it would otherwise be in a loop" (seed: u64) {
  // Few departments have a loop, so each run tries several.
  for next in 0..20 {
    marked = tangled_world(seed *% 40 +% u64(next))
    expect_no_needless_change(marked.world, marked.run())
    expect_no_needless_change(marked.world, run(marked.world))
  }
}

test "the kept rows that are counted are those that the usual run changes or removes" (seed: u64) {
  marked = marked_world(seed)
  usual = run(marked.world)
  count =
    marked.kept().count(at => not usual.corrected_file().lines().has(usual.file.lines()[at + 1]))
  printed = marked.run().printed
  line = "  Kept as listed, though the personnel system differs ({worlds.head_count(count)}).\n\n"
  expect if count == 0 { not printed.contains("Kept") } else { printed.contains(line) }
}

// Assignments and duplicates are left out, since there a kept row changes what the others need.
test "the steps are the usual ones without the kept rows, unless those would close a loop" (
  seed: u64,
) {
  var marked = marked_world(seed).without_marked_duplicates()
  marked.world.postings = []

  var usual = run(marked.world), expected = List<plan.Step>()
  for step in usual.steps {
    edits =
      step.edits.filter(change => not (change.listing() is some(id) and marked.marks[Int(id)]))
    if not edits.is_empty() { expected.push(plan.Step { ..step, edits }) }
  }

  // A new line counts even if it only closes a loop that a duplicate closed before.
  usual.steps =
    expected.flat_map(step => step.edits.map(change => plan.Step { ..step, edits: [change] }))
  for at, step in usual.steps {
    staff = usual.both.staff
    line = match step.edits[0] {
      :add(person, _, some(manager)) =>
        (staff.people[person].employee, staff.people[manager].employee)
      :set_manager(id, some(manager)) =>
        (usual.both.listing(id).employee, staff.people[manager].employee)
      else => continue
    }

    if looping_lines(usual.after(at + 1)).has(line) { return }
  }

  expect marked.run().steps.map(step => step.edits).filter(edits => not edits.is_empty())
    == expected.map(step => step.edits)
}

test "where nobody shares a name, the corrections by name are those by number" (seed: u64) {
  marked = marked_world(seed).without_marked_duplicates()
  by_name = run_by_name(marked.add_notes(with_own_names(marked.world).files()), keep: "note")
  expect by_name.steps.map(step => step.edits) == marked.run().steps.map(step => step.edits)
}

// A refusal for a loop takes a name that's shared, and a kept row that could be in a loop if
// everyone of one name were one person.
fn check_refusal(marked: Marked, named: NamedWorld, refusal: Refusal) {
  first = refusal.problems[0]
  name = first.problem.cut_text("would run through ").1?.cut(',').0 else return
  expect marked.world.everyone().count(employee => named.name_of(employee) == name) > 1
  expect marked.marks[first.line - 2]

  by_name = (allowed_lines(marked.world) + marked.kept().map(at => marked.world.entries[at])).map(
    line => Entry {
      ..line,
      employee: named.name_of(line.employee),
      manager: named.name_of(line.manager),
    }
  )

  row = marked.world.entries[first.line - 2]
  expect looping_lines(by_name).has((named.name_of(row.employee), named.name_of(row.manager)))
}

fn check_second_run(marked: Marked, named: NamedWorld) {
  files = marked.add_notes(named.files())
  first = run_by_name(files, keep: "note") catch Refusal(refusal) {
    check_refusal(marked, named, refusal)
    return
  }

  // Under a wrong manager, nothing may show which of those with a name a row is for.
  staff = first.both.staff
  for person in staff.people {
    if staff.people.count(other => other.name == person.name) == 1 { continue }
    expect not first.printed.contains("({person.written}) can't be listed")
  }

  again = Files { ..files, directory: first.corrected_file() }
  second = run_by_name(again, keep: "note") catch Refusal(_) { return }
  expect second.steps.is_empty()
}

test "where many share names, a second run finds nothing to correct, unless it's refused" (
  seed: u64,
) {
  var rng = random.new(seed), marked = marked_world(seed)
  if each(false, true) { marked = marked.without_marked_duplicates() }
  check_second_run(marked, with_shared_names(marked.world, edit rng))
}

// So few share a name that most rows can be matched, and the loops are reached.
test "where a few share names and kept rows are in their way, a second run finds nothing or is refused" (
  seed: u64,
) {
  var rng = random.new(seed)
  for next in 0..40 {
    marked = tangled_world(seed *% 40 +% u64(next)).without_marked_duplicates()
    var named = with_own_names(marked.world)
    for _ in 0..1 + rng.below(3) {
      named.names[rng.below(named.names.size)] = rng.below(named.names.size)
    }

    check_second_run(marked, named)
  }
}
