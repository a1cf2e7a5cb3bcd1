// Tries random departments in which many people have two jobs, and their rows may mix them.
import random
import ./runs { run }
import ./worlds { Entry, World, english, looping_lines }

// Each row's team and manager are drawn apart, from the usual directory and from today's.
pub fn mixed_world(seed: u64) -> World {
  var rng = random.new(seed), world = worlds.tidy_world(edit rng)
  for _ in 0..1 + rng.below(4) { world.add_postings(edit rng) }
  if rng.below(3) == 0 { world.share_names(edit rng) }

  today = world.entries_as_assigned()
  for edit entry in world.entries {
    shown = today.first_where(other => other.employee == entry.employee) else continue
    if rng.below(2) == 0 { entry.team = shown.team }
    if rng.below(2) == 0 { entry.manager = shown.manager }
  }

  if rng.below(2) == 0 { world.damage(edit rng) }
  world
}

test "every corrected row fits one job, and a second run finds nothing" (seed: u64) {
  world = mixed_world(seed)
  after = World { ..world, entries: run(world).result() }
  expect after.entries.all(entry => after.is_right_team(entry) and after.is_right(entry))
  expect run(after).steps.is_empty()
}

// Returns true if any of the lines that people may have, from either job, could form a loop.
fn could_loop(world: World) -> Bool {
  everyone = List.filled_by(world.jobs.size + 1, number => "e{number}")
  lines =
    everyone.flat_map(employee => everyone.map(manager => Entry { employee, team: "", manager }))
  not looping_lines(lines.filter(line => world.allows(line))).is_empty()
}

test "a right team stays, and so does a manager of the same job, unless there may be a loop" (
  seed: u64,
) {
  world = mixed_world(seed)
  if could_loop(world) { return }

  for row in run(world).result() {
    [before] = world.entries.filter(entry => entry.employee == row.employee) else continue
    if not world.is_right_team(before) { continue }

    expect row.team == before.team
    expect (row.manager == before.manager) == world.is_right(before)
  }
}
