// Tries rule 1 of NOTES.md on random departments: a team that moved intact is reported once.
import random { Rng }
import ./loops { possible_loops }
import ./runs { Run, run }
import ./worlds { Entry, Posting, World, english, head_count }

// A department after some of its teams have moved, with a directory that was right before they did.
// `shown` has the assignments that the directory shows.
type Scene { world: World, shown: List<Posting> }

fn scene_after_moves(edit rng: Rng, has_postings: Bool) -> Scene {
  var world = worlds.tidy_world(edit rng, max_size: 40)
  if has_postings { world.add_postings(edit rng) }

  parents = world.jobs.map(job => job.parent)
  for _ in 0..1 + rng.below(5) { world.move_a_unit(edit rng) }
  if rng.below(2) == 0 { world.share_names(edit rng) }

  scene_left_behind(world, parents, edit rng)
}

// Gives a department the directory from when its positions had these parents.
fn scene_left_behind(take world: World, parents: [Int?], edit rng: Rng) -> Scene {
  shown = world.postings.filter(posting => can_show(world, posting) and rng.below(3) > 0)
  var before = World { ..world, postings: shown }
  for at, parent in parents { before.jobs[at].parent = parent }
  world.entries = before.entries_as_assigned()
  rng.shuffle(edit world.entries)
  Scene { world, shown }
}

// Between namesakes, a listing may not say where someone is. rules.tests tries those loans.
fn can_show(world: World, posting: Posting) -> Bool {
  world.posting_of(posting.employee) == posting
    and posting.position != world.position_held(posting.employee)
    and not is_at_namesake(world, posting.employee)
}

fn is_at_namesake(world: World, employee: Str) -> Bool {
  usual = world.jobs[world.position_held(employee) else return false]
  away = world.jobs[world.posting_of(employee)?.position else return false]
  usual.unit != away.unit and usual.name == away.name
}

// Someone's old line may be just what it would be if the directory showed them at a namesake: the
// assignment allows it, or someone there has it too. NOTES.md then lets them count there.
fn Scene.seems_to_show_more(self) -> Bool {
  @world.entries.any(entry => {
    if not is_at_namesake(@world, entry.employee) { return false }

    away = @world.jobs[@world.posting_of(entry.employee)?.position else return false].unit
    not @world.may_manage(@world.jobs[entry.position()].parent, entry.manager)
      and (@world.allows(entry) or @members(away).any(other => other.manager == entry.manager))
  })
}

fn Scene.unit_of(self, entry: Entry) -> Int {
  posting = @shown.first_where(each => each.employee == entry.employee)
  @world.jobs[posting?.position else entry.position()].unit
}

fn Scene.members(self, unit: Int) -> List<Entry> {
  @world.entries.filter(entry => @unit_of(entry) == unit)
}

fn Scene.stale(self) -> List<Entry> { @world.entries.filter(entry => not @world.is_right(entry)) }

// Returns false if a team has nobody, or if its people all have a place in one other team too.
fn Scene.is_known_by_members(self, unit: Int) -> Bool {
  places = @members(unit).map(entry => {
    [@world.position_held(entry.employee), @world.posting_of(entry.employee)?.position].filter_map(
      position => @world.jobs[try position].unit
    )
  })

  first = places.first() else return false
  first.all(other => other == unit or not places.all(units => units.has(other)))
}

// Gives some teams an old name, and returns the finding that each should get.
fn Scene.rename_some(edit self, edit rng: Rng) -> List<Text> {
  var expected = List<Text>()
  for unit in 0..@world.jobs.size {
    members = @members(unit)
    if not @is_known_by_members(unit) or rng.below(3) > 0 { continue }

    for edit entry in @world.entries {
      if members.has(entry) { entry.team = "Old {unit}" }
    }

    expected.push(
      "Outdated: \"Old {unit}\" has the members of \"Team {@world.jobs[unit].name}\". "
        + "List {head_count(members.size)} under that name."
    )
  }

  expected
}

// Returns the findings for the teams of `stale`, given the corrected directory.
fn Scene.moves(self, stale: [Entry], after: [Entry]) -> List<Text> {
  by_route = stale.group_by(entry => (entry.manager, manager_in(after, entry.employee)))
  units = by_route.values().flat_map(movers => Set.of(movers.map(each => @unit_of(each))).keys())
  expect Set.of(units).size == units.size  // No team is in two findings.

  by_route.map(((from, to), movers) => {
    // Units of one name under one position are sections of a team, and share a number.
    teams = Set.of(movers.map(entry => @unit_of(entry)))
      .keys()
      .group_by(unit => (@world.jobs[unit].name, @world.jobs[unit].parent))
      .map(((name, _), sections) => {
        "{head_count(sections.sum(unit => @members(unit).size))} in \"Team {name}\""
      })

    whose = if movers is [only] { @world.called(only.employee) } else { "{movers.size} of them" }
    "Moved: {teams.sorted().join(", ")}, from {@world.called(from)} to {@world.called(to)}. "
      + "Change the manager of {whose}."
  })
}

fn manager_in(entries: [Entry], employee: Str) -> Text {
  entries.first_where(entry => entry.employee == employee)?.manager else panic("they stay listed")
}

// Returns the findings in English and without their reasons, and with a move's teams sorted.
fn findings(done: Run) -> List<Text> {
  done.numbered()
    .map(entry => {
      finding = english(entry).cut_text(" The ").0.replace(" and ", ", ")
      (teams, some(rest)) = finding.cut_text(", from ") else return finding
      (heading, some(list)) = teams.cut_text(": ") else return finding
      "{heading}: {list.split_text(", ").sorted().join(", ")}, from {rest}"
    })
    .sorted()
}

fn check_moves(seed: u64, has_postings: Bool) {
  var rng = random.new(seed), scene = scene_after_moves(edit rng, has_postings)
  if scene.seems_to_show_more() { return }

  // A line is judged by the team that the row is for, whatever that's called.
  stale = scene.stale()
  renames = scene.rename_some(edit rng)
  done = run(scene.world)
  after = done.result()
  expect after.all(entry => scene.world.allows(entry))
  expect findings(done) == (renames + scene.moves(stale, after)).sorted()
}

test "teams that moved intact are each reported once, and again if they were renamed" (seed: u64) {
  check_moves(seed, has_postings: false)
}

test "an intact move is reported once whichever assignments are shown, unless one allows the old line" (
  seed: u64,
) {
  check_moves(seed, has_postings: true)
}

// Moves a unit beside another and gives it that one's name, so that each is a section of one team.
fn join_two_units(edit world: World, edit rng: Rng) {
  tops = Set.of(world.jobs.map(job => job.unit)).keys().filter(top => top > 0)
  if tops.size < 2 { return }

  at = 1 + rng.below(tops.size - 1)
  (mover, host) = (tops[at], tops[rng.below(at)])
  world.jobs[mover].parent = world.jobs[host].parent
  for edit job in world.jobs {
    if job.unit == mover { job.name = host }
  }
}

// Returns true if someone is a section by themselves, and the other section needs no such change.
fn Scene.moves_alone(self, entry: Entry) -> Bool {
  others = @world.entries.filter(other => other.team == entry.team and other != entry)
  @members(@unit_of(entry)).size == 1
    and not others.is_empty()
    and others.all(other => other.manager != entry.manager or @world.is_right(other))
}

// An individual is corrected to that day's manager, whose own line may lead back to them. Breaking
// that loop comes first, and rules.tests tries it.
fn Scene.may_loop_through_loner(self) -> Bool {
  loners = @stale().filter(entry => @moves_alone(entry)).map(entry => entry.employee)
  not loners.is_empty() and possible_loops(@world).any(line => loners.has(line.0))
}

// With an assignment, the line of a section of one may be right without saying whether it stayed:
// it fits their other place, or it's to a colleague. NOTES.md then counts them with their team.
fn Scene.has_unplaced_loner(self) -> Bool {
  loners = @world.entries.filter(entry => @members(@unit_of(entry)).size == 1)
  loners.any(entry => {
    top = @world.jobs[@unit_of(entry)]
    shares_team = @world.entries.any(other => other.team == entry.team and other != entry)
    fits_elsewhere = not @world.may_manage(top.parent, entry.manager)
    is_to_colleague = loners.any(boss => boss.employee == entry.manager and boss.team == entry.team)
      or (@world.position_held(entry.manager) is some(at) and @world.jobs[at].name == top.name)
    shares_team and @world.is_right(entry) and (fits_elsewhere or is_to_colleague)
  })
}

test "a team that moved beside one of its name is reported once, whether or not that moved too" (
  seed: u64,
) {
  var rng = random.new(seed), world = worlds.tidy_world(edit rng, max_size: 20)
  if each(false, true) { world.add_postings(edit rng) }

  parents = world.jobs.map(job => job.parent)
  for _ in 0..each(0, 3) { world.move_a_unit(edit rng) }
  join_two_units(edit world, edit rng)
  scene = scene_left_behind(world, parents, edit rng)
  if scene.seems_to_show_more() { return }

  done = run(scene.world)
  after = done.result()
  expect after.all(entry => world.allows(entry))
  if scene.may_loop_through_loner() or scene.has_unplaced_loner() { return }

  var corrections = List<Text>()
  for entry in scene.stale().filter(each => scene.moves_alone(each)) {
    var to = manager_in(after, entry.employee)
    corrections.push(
      "{world.called(entry.employee)}: change manager "
        + "from {world.called(entry.manager)} to {world.called(to)}."
    )

    // An individual goes to whoever is doing the job, who may be a visitor that has to be added.
    while to != "" and scene.world.entries.all(other => other.employee != to) {
      added = after.first_where(other => other.employee == to) else panic("a manager is listed")
      corrections.push_unique(
        "Visitor ({to}): add to \"{added.team}\", reporting to {world.called(added.manager)}."
      )
      to = added.manager
    }
  }

  together = scene.stale().filter(entry => not scene.moves_alone(entry))
  expect findings(done) == (corrections + scene.moves(together, after)).sorted()
}
