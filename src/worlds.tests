// Makes small random departments for the tests of the rules, using none of the program's code.
import random { Rng }

pub const today = "2027-01-08"

// Position n is called Pn, and its holder, if it has one, is employee en. A unit's number is that
// of its top position, and `name` is the number in its name.
pub data Job { parent: Int?, unit: Int, name: Int, is_filled: Bool }

// A row of the assignments file. A loan with no position is to another department.
pub data Posting { employee: Text, is_acting: Bool, position: Int?, is_in_force: Bool }

pub data Entry { employee: Text, team: Text, manager: Text }

pub data World { jobs: List<Job>, postings: List<Posting> = [], entries: List<Entry> = [] }

pub data Files { positions: Text, assignments: Text, directory: Text, glossary: Text }

// Returns a tree in which each unit is a connected part, and a directory that agrees with it.
pub fn tidy_world(edit rng: Rng, has_vacancies: Bool = true, max_size: Int = 12) -> World {
  var world = World { jobs: [] }
  for at in 0..2 + rng.below(max_size - 1) {
    parent: Int? = if at == 0 { none } else { rng.below(at) }
    unit = if parent is some(above) and rng.below(3) > 0 { world.jobs[above].unit } else { at }
    world.jobs.push(Job {
      parent,
      unit,
      name: unit,
      is_filled: rng.below(4) > 0 or not has_vacancies,
    })
  }

  for at, job in world.jobs {
    if not job.is_filled { continue }
    team = if rng.below(2) == 0 { "Team {job.unit}" } else { "Équipe {job.unit}" }
    world.entries.push(Entry { employee: "e{at}", team, manager: world.official_manager(at) })
  }

  world
}

// Moves a unit in the personnel system, with all that's under it, and leaves the directory behind.
pub fn World.move_a_unit(edit self, edit rng: Rng) {
  // No earlier position is under a unit's top one.
  top = @jobs[rng.below(@jobs.size)].unit
  if top > 0 { @jobs[top].parent = rng.below(top) }
}

// Gives most units the name of an earlier one, in both files, wherever that leaves them separate.
// The directory can't have been damaged yet.
pub fn World.share_names(edit self, edit rng: Rng) {
  for unit in 1..@jobs.size {
    free = @jobs[..unit].map(job => job.name).filter(name => not @touches(unit, name))
    if free.is_empty() or rng.below(4) == 0 { continue }

    name = free[rng.below(free.size)]
    for edit job in @jobs {
      if job.unit == unit { job.name = name }
    }
  }

  for edit entry in @entries {
    entry.team = "{entry.team.cut(' ').0} {@jobs[entry.position()].name}"
  }
}

// Returns true if a position with that name is directly above, below or beside one in the unit.
fn World.touches(self, unit: Int, name: Int) -> Bool {
  for at, job in @jobs {
    for other_at, other in @jobs {
      is_linked = job.parent == other_at or other.parent == at or job.parent == other.parent
      if job.unit == unit and other.name == name and is_linked { return true }
    }
  }

  false
}

pub fn Entry.position(self) -> Int { @employee[1..].to_int() else panic("it's en") }

pub fn World.unit_of(self, entry: Entry) -> Int { @jobs[entry.position()].unit }

// The holder of the nearest filled position above, or "" if there's none.
pub fn World.official_manager(self, at: Int) -> Text {
  parent = @jobs[at].parent else return ""
  if @jobs[parent].is_filled { "e{parent}" } else { @official_manager(parent) }
}

// Adds assignments, with at most one in force for each person and each position acted in.
pub fn World.add_postings(edit self, edit rng: Rng) {
  for _ in 0..rng.below(5) {
    is_acting = rng.below(3) > 0
    position: Int? = if is_acting or rng.below(2) == 0 { rng.below(@jobs.size) } else { none }
    employee = @anyone(edit rng)
    clashes = @postings.any(
      other => other.employee == employee
        or (is_acting and other.is_acting and other.position == position)
    )
    @postings.push(Posting {
      employee,
      is_acting,
      position,
      is_in_force: not clashes and rng.below(4) > 0,
    })
  }
}

// Returns the directory that has everyone where they work today.
pub fn World.entries_as_assigned(self) -> List<Entry> {
  var entries = List<Entry>()
  for number in 0..=@jobs.size {
    employee = "e{number}"
    posting = @postings.first_where(each => each.is_in_force and each.employee == employee)
    holds_one = number < @jobs.size and @jobs[number].is_filled
    position = if posting is some(found) {
      found.position
    } else if holds_one {
      number
    } else {
      none
    }

    at = position else continue
    is_loan = posting is some(found) and not found.is_acting
    manager = @working_at_or_above(if is_loan { at } else { @jobs[at].parent })
    entries.push(Entry { employee, team: "Team {@jobs[at].name}", manager })
  }

  entries
}

fn World.working_at_or_above(self, position: Int?) -> Text {
  at = position else return ""
  in_force = @postings.filter(posting => posting.is_in_force)
  if in_force.first_where(posting => posting.is_acting and posting.position == at) is some(acting) {
    return acting.employee
  }

  is_there = @jobs[at].is_filled and not in_force.any(posting => posting.employee == "e{at}")
  if is_there { "e{at}" } else { @working_at_or_above(@jobs[at].parent) }
}

// Returns the assignment that an employee is on today. One that events have overtaken is ignored.
pub fn World.posting_of(self, employee: Str) -> Posting? {
  held = @position_held(employee)
  @postings.first_where(posting => {
    is_overtaken = posting.position == held and (posting.is_acting or held is none)
    posting.employee == employee and posting.is_in_force and not is_overtaken
  })
}

pub fn World.position_held(self, employee: Str) -> Int? {
  at = try (try employee.strip_prefix("e")).to_int()
  if (try @jobs.get(at)).is_filled { at } else { none }
}

// Returns what the report should call an employee, or a blank manager.
pub fn World.called(self, employee: Str) -> Text {
  if employee == "" { return "nobody" }
  if @position_held(employee) is some(at) { return "Person {at} ({employee})" }
  if @posting_of(employee) is none { "employee {employee}" } else { "Visitor ({employee})" }
}

pub fn World.is_lent_outside(self, employee: Str) -> Bool {
  @posting_of(employee) is some(Posting { position: none, .. })
}

// Returns true if an entry's line may stay. Someone who was left out for a loan can't be a manager.
pub fn World.is_right(self, entry: Entry) -> Bool {
  is_listed = @entries.any(other => other.employee == entry.manager)
  @allows(entry) and (is_listed or not @is_lent_outside(entry.manager))
}

// Returns the team and the position to report to, for an employee's usual and temporary jobs.
pub fn World.places_of(self, employee: Str) -> List<(Text, Int?)> {
  var places = List<(Text, Int?)>()
  if @position_held(employee) is some(at) {
    places.push(("Team {@jobs[at].name}", @jobs[at].parent))
  }

  if @posting_of(employee) is some(posting) and posting.position is some(at) {
    places.push(("Team {@jobs[at].name}", if posting.is_acting { @jobs[at].parent } else { at }))
  }

  places
}

pub fn World.is_right_team(self, entry: Entry) -> Bool {
  @places_of(entry.employee).any(((team, _)) => team == english(entry.team))
}

// Returns true if NOTES.md accepts an entry's line, from a job that its team is right for. If it's
// right for neither, either will do.
pub fn World.allows(self, entry: Entry) -> Bool {
  entry.manager != entry.employee and @places_of(entry.employee).any(((team, under)) => {
    (team == english(entry.team) or not @is_right_team(entry)) and @may_manage(under, entry.manager)
  })
}

// Returns true if those who report to a position may be listed under `manager`.
pub fn World.may_manage(self, position: Int?, manager: Str) -> Bool {
  at = position else return manager == ""
  if @posting_of(manager) is some(posting) and posting.is_acting and posting.position == at {
    return true
  }

  if @jobs[at].is_filled and manager == "e{at}" { return true }

  is_there = @jobs[at].is_filled and @posting_of("e{at}") is none
  not is_there and @may_manage(@jobs[at].parent, manager)
}

// The last of these holds no position.
pub fn World.everyone(self) -> List<Text> { List.filled_by(@jobs.size + 1, number => "e{number}") }

// This may be an employee who holds no position.
pub fn World.anyone(self, edit rng: Rng) -> Text { "e{rng.below(@jobs.size + 1)}" }

fn World.any_team(self, edit rng: Rng) -> Text {
  if rng.below(3) == 0 { "Old {rng.below(2)}" } else { "Team {rng.below(@jobs.size)}" }
}

// Puts mistakes in the directory, both to single rows and to whole teams.
pub fn World.damage(edit self, edit rng: Rng) {
  for _ in 0..rng.below(9) {
    (team, manager) = (@any_team(edit rng), if rng.below(8) == 0 { "" } else { @anyone(edit rng) })
    kind = rng.below(7)
    if kind == 0 or @entries.is_empty() {
      @entries.push(Entry { employee: @anyone(edit rng), team, manager })
      continue
    }

    at = rng.below(@entries.size)
    chosen = copy @entries[at]
    match kind {
      1 => _ = @entries.remove(at)
      2 => @entries[at].team = team
      3 | 4 => @entries[at].manager = manager
      5 => for edit entry in @entries {
        if entry.team == chosen.team { entry.team = team }
      }
      else => for edit entry in @entries {
        if entry.manager == chosen.manager { entry.manager = manager }
      }
    }
  }

  rng.shuffle(edit @entries)
}

pub fn messy_world(seed: u64, has_namesakes: Bool) -> World {
  var rng = random.new(seed), world = tidy_world(edit rng)
  world.add_postings(edit rng)
  if has_namesakes { world.share_names(edit rng) }
  world.damage(edit rng)
  world
}

// Each row's team and manager are drawn apart, from the usual directory and from today's.
pub fn mixed_world(seed: u64) -> World {
  var rng = random.new(seed), world = tidy_world(edit rng)
  for _ in 0..1 + rng.below(4) { world.add_postings(edit rng) }
  if rng.below(3) == 0 { world.share_names(edit rng) }

  assigned = world.entries_as_assigned()
  for edit entry in world.entries {
    shown = assigned.first_where(other => other.employee == entry.employee) else continue
    if rng.below(2) == 0 { entry.team = shown.team }
    if rng.below(2) == 0 { entry.manager = shown.manager }
  }

  if rng.below(2) == 0 { world.damage(edit rng) }
  world
}

pub fn World.files(self) -> Files {
  Files {
    positions: @positions_file(),
    assignments: @assignments_file(),
    directory: @directory_file(),
    glossary: "english,french\nTeam,Équipe\n",
  }
}

fn World.positions_file(self) -> Text {
  var text = "position,reports_to,team,employee,name\n"
  for at, job in @jobs {
    holder = if job.is_filled { "e{at},Person {at}" } else { "," }
    text.add("P{at},{code(job.parent)},Team {job.name},{holder}\n")
  }

  text
}

// Each assignment begins or ends right beside today.
fn World.assignments_file(self) -> Text {
  in_force = ["2027-01-08,2027-01-08", "2026-01-01,2027-01-08", "2027-01-08,2028-01-01"]
  not_in_force = ["2026-01-01,2027-01-07", "2027-01-09,2028-01-01"]
  var text = "employee,kind,position,start,end,name\n"
  for at, posting in @postings {
    dates = if posting.is_in_force { in_force[at % 3] } else { not_in_force[at % 2] }
    kind = if posting.is_acting { "acting" } else { "loan" }
    text.add("{posting.employee},{kind},{code(posting.position)},{dates},Visitor\n")
  }

  text
}

// Each row's name is its line, so that it can be followed through the corrections.
fn World.directory_file(self) -> Text {
  var text = "employee,name,team,manager\n"
  for at, entry in @entries {
    text.add("{entry.employee},Line {at + 2},{entry.team},{entry.manager}\n")
  }

  text
}

pub fn entries_in(directory_file: Str) -> List<Entry> {
  directory_file.lines()[1..].map(line => {
    cells = line.split(',').list()
    Entry { employee: cells[0], team: cells[2], manager: cells[3] }
  })
}

fn code(position: Int?) -> Text { "P{position else return ""}" }

pub fn head_count(count: Int) -> Text {
  if count == 1 { "1 person" } else { "{count} people" }
}

pub fn english(label: Str) -> Text { label.replace("Équipe", "Team") }
