// Tries each rule in NOTES.md on random departments, from the files in to the corrected file out.
import random
import ./loops { looping_lines, possible_loops }
import ./plan { Step }
import ./report
import ./runs { run }
import ./worlds { Entry, Posting, World, messy_world }

test "a team that moved intact is reported once, whatever other teams are called" (seed: u64) {
  var rng = random.new(seed), world = worlds.tidy_world(edit rng)

  world.add_postings(edit rng)

  // No earlier position is under a unit's top one.
  top = world.jobs[rng.below(world.jobs.size)].unit
  if top == 0 { return }
  world.jobs[top].parent = rng.below(top)
  if each(false, true) { world.share_names(edit rng) }

  done = run(world)
  steps = done.steps
  has_changed =
    world.entries.any(entry => entry.manager != world.official_manager(entry.position()))
  if world.postings.any(posting => posting.is_in_force) {
    // An assignment may explain the old lines, and leave one person's to correct, or none.
    expect steps.size <= if has_changed { 1 } else { 0 }
  } else {
    expect steps.size == if has_changed { 1 } else { 0 }
    expect steps.all(step => step.finding is :moved(move) and not move.route.is_internal)

    // Teams under a vacancy in this one may have moved with it.
    for step in steps {
      :moved(move) = step.finding else continue
      movers = move.people.map(person => done.both.staff.people[person].employee)
      units = Set.of(
        world.entries.filter(entry => movers.has(entry.employee)).map(entry => world.unit_of(entry))
      )
      sizes = units.map(unit => world.entries.count(entry => world.unit_of(entry) == unit))
      expect move.teams.values().sorted() == sizes.sorted()
    }
  }
}

// A move has its people in the order of the directory's labels, and its first decides its place.
fn unordered(take step: Step) -> Step {
  if edit step.finding is :moved(move) { move.people.sort() }
  step.edits.sort_by(change => "{change}")
  step
}

test "teams are judged on their own people, whether or not they share names" (seed: u64) {
  var rng = random.new(seed), world = worlds.tidy_world(edit rng)
  for _ in 0..1 + rng.below(4) {
    (chosen, manager) = (world.anyone(edit rng), world.anyone(edit rng))
    is_by_manager = rng.below(2) == 0
    for edit entry in world.entries {
      if chosen == if is_by_manager { entry.manager } else { entry.employee } {
        entry.manager = manager
      }
    }
  }

  apart = run(world).steps.map(step => unordered(step))
  world.share_names(edit rng)
  sharing = run(world).steps.map(step => unordered(step))
  expect sharing.size == apart.size and apart.all(step => sharing.has(step))
}

test "someone on loan to a namesake moves with the team that the directory has them in" (
  seed: u64,
) {
  var rng = random.new(seed), world = worlds.tidy_world(edit rng, has_vacancies: false)
  top = world.jobs[rng.below(world.jobs.size)].unit
  if top == 0 { return }
  was_under = world.jobs[top].parent
  now_under = rng.below(top)
  world.jobs[top].parent = now_under
  world.share_names(edit rng)

  // The loan is into the team or out of it, of someone whom nobody reports to in either version.
  for lent, usual in world.jobs {
    if lent == was_under or lent == usual.unit or world.jobs.any(job => job.parent == lent) {
      continue
    }

    for host, away in world.jobs {
      if usual.name != away.name or usual.unit == away.unit { continue }

      for is_shown in [false, true] {
        var lending = copy world
        lending.postings = [
          Posting { employee: "e{lent}", is_acting: false, position: host, is_in_force: true },
        ]
        if is_shown { lending.entries[lent].manager = "e{host}" }

        counted = if is_shown { away.unit } else { usual.unit }
        size =
          world.jobs.count(job => job.unit == top) - Int(usual.unit == top) + Int(counted == top)
        sizes = run(lending).steps
          .map(step => if step.finding is :moved(move) { move.teams.values() } else { [] })
        expect sizes == if was_under == now_under { [] } else { [[size]] }
      }
    }
  }
}

test "an old name is one outdated finding, however many namesakes it covers" (seed: u64) {
  var rng = random.new(seed), world = worlds.tidy_world(edit rng)
  world.share_names(edit rng)

  // Each unit keeps its name, or has one of two old forms of it.
  forms = world.jobs.map(_ => rng.below(3))
  var sizes = Map<Text, Int>()
  for edit entry in world.entries {
    job = world.jobs[entry.position()]
    if forms[job.unit] == 0 { continue }
    entry.team = "Old{forms[job.unit]} {job.name}"
    sizes.increment(entry.team)
  }

  done = run(world)
  found = done.steps.map(step => report.describe(done.both, step).replace("Équipe", "Team"))
  expected = sizes.map((label, size) => {
    "Outdated: \"{label}\" has the members of \"Team {label[5..]}\". "
      + "List {size.with_noun("person", "people")} under that name."
  })

  expect found.sorted() == expected.sorted()
}

test "an assignment outside its dates changes no correction" (seed: u64) {
  world = messy_world(seed, has_namesakes: each(false, true))
  without = World { ..world, postings: world.postings.filter(posting => posting.is_in_force) }
  expect run(world).steps.map(step => step.edits) == run(without).steps.map(step => step.edits)
}

test "with no assignment in force, the corrected directory is the personnel system's" (seed: u64) {
  var world = messy_world(seed, has_namesakes: each(false, true))
  for edit posting in world.postings { posting.is_in_force = false }

  var expected = List<Text>()
  for at, job in world.jobs {
    if job.is_filled {
      expected.push("e{at} Team {job.name} {world.official_manager(at)}")
    }
  }

  found = run(world)
    .result()
    .map(entry => "{entry.employee} {entry.team.replace("Équipe", "Team")} {entry.manager}")
  expect found.sorted() == expected.sorted()
}

test "a line is corrected just if nothing allows it that day, or it leads into a loop" (seed: u64) {
  var rng = random.new(seed), world = worlds.tidy_world(edit rng)
  world.add_postings(edit rng)
  if each(false, true) { world.entries = world.entries_as_assigned() }
  away = world.postings
    .map(posting => posting.employee)
    .filter(employee => world.is_lent_outside(employee) and rng.below(2) == 0)
  world.entries.retain(entry => not away.has(entry.employee))
  for at in 0..world.entries.size {
    manager = world.anyone(edit rng)
    if rng.below(3) == 0 { world.entries[at].manager = manager }
  }

  after = run(world).result()
  expect after.all(entry => world.allows(entry))

  has_loop = not possible_loops(world).is_empty()
  for entry in world.entries {
    is_unchanged = after.any(row => row.employee == entry.employee and row.manager == entry.manager)
    expect if world.is_right(entry) { is_unchanged or has_loop } else { not is_unchanged }
  }
}

// Many people act, often as their own manager, and the directory shows it. Then some teams move
// under the positions that they act in.
fn world_of_acting_managers(seed: u64) -> World {
  var rng = random.new(seed), world = worlds.tidy_world(edit rng, max_size: 24)
  for at, job in copy world.jobs {
    is_free = job.parent is not none and world.postings.all(other => other.position != job.parent)
    if not is_free or rng.below(4) > 0 { continue }
    world.postings.push(Posting {
      employee: "e{at}",
      is_acting: true,
      position: job.parent,
      is_in_force: true,
    })
  }

  world.add_postings(edit rng)
  world.entries = world.entries_as_assigned()
  for posting in world.postings {
    top = world.jobs[rng.below(world.jobs.size)].unit
    if posting.position is some(at) and at < top { world.jobs[top].parent = at }
  }

  world
}

test "an assignment that is shown is explained, and a moved team follows it" (seed: u64) {
  world = world_of_acting_managers(seed)
  done = run(world)
  after = done.result()
  for entry in world.entries {
    posting = world.posting_of(entry.employee) else continue
    usual = world.position_held(entry.employee).map(at => world.jobs[at])
    is_shown = usual is not some(job)
      or entry.team != "Team {job.name}"
      or not world.may_manage(job.parent, entry.manager)
    if not after.has(entry) { continue }

    reports = world.entries.filter(other => {
      posting.is_acting
        and world.posting_of(other.employee) is none
        and world.jobs[other.position()].parent == posting.position
    })

    is_leading = reports.any(other => other.manager == entry.employee and after.has(other))
      and posting.position is some(at)
      and world.may_manage(world.jobs[at].parent, entry.manager)
    if not is_shown and not is_leading { continue }

    expect done.printed.contains("\n  {world.called(entry.employee)} is ")
    expect reports.all(other => {
      world.is_right(other) or after.has(Entry { ..other, manager: entry.employee })
    })
  }
}

test "no step creates a loop, and none is left at the end" (seed: u64) {
  done = run(messy_world(seed, has_namesakes: each(false, true)))
  for count in 0..done.steps.size {
    expect looping_lines(done.after(count)).has_all(looping_lines(done.after(count + 1)))
  }

  expect looping_lines(done.result()).is_empty()
}

test "nobody is counted or listed twice, and every manager is listed" (seed: u64) {
  world = messy_world(seed, has_namesakes: each(false, true))
  var at_work = Set<Text>()
  for at, job in world.jobs {
    if job.is_filled { at_work.add("e{at}") }
  }

  for posting in world.postings.filter(each => each.is_in_force) {
    if posting.position is none {
      _ = at_work.swap_remove(posting.employee)
    } else {
      at_work.add(posting.employee)
    }
  }

  done = run(world)
  expect done.both.staff.headcount() == at_work.size
  expect done.printed.lines()[1] == "Headcount: {at_work.size}"

  entries = done.result()
  listed = Set.of(entries.map(entry => entry.employee))
  expect listed.size == entries.size
  expect entries.all(entry => entry.manager == "" or listed.has(entry.manager))
}

test "a second run finds nothing to correct" (seed: u64) {
  world = messy_world(seed, has_namesakes: each(false, true))
  expect run(World { ..world, entries: run(world).result() }).steps.is_empty()
}

test "a directory that agrees gets no corrections, whatever the assignments" (seed: u64) {
  var rng = random.new(seed), world = worlds.tidy_world(edit rng)
  world.add_postings(edit rng)
  if each(false, true) { world.share_names(edit rng) }
  expect run(world).steps.is_empty()
}

test "a directory that shows every assignment in force gets no corrections" (seed: u64) {
  var rng = random.new(seed), world = worlds.tidy_world(edit rng)
  world.add_postings(edit rng)
  if each(false, true) { world.share_names(edit rng) }
  world.entries = world.entries_as_assigned()
  expect run(world).steps.is_empty()
}
