// Marks some of the rows in a random department's directory.
import random
import ./runs { Run, run_files }
import ./worlds { Entry, Files, World, messy_world, mixed_world }

// `marks` says which of the world's entries are marked.
pub data Marked { world: World, marks: List<Bool> }

// Many people have two jobs, and a marked row is often under someone who belongs below it.
pub fn tangled_world(seed: u64) -> Marked {
  var rng = random.new(seed ^ 1), world = mixed_world(seed), marks = List<Bool>()
  odds = 3 + rng.below(5)
  for at in 0..world.entries.size {
    marks.push(rng.below(odds) == 0)
    if rng.below(if marks[at] { 1 } else { 6 }) > 0 { continue }

    below = world.entries.filter(other => {
      world.allows(Entry { ..other, team: "", manager: world.entries[at].employee })
    })

    world.entries[at].manager = if below.is_empty() or rng.below(3) == 0 {
      world.anyone(edit rng)
    } else {
      below[rng.below(below.size)].employee
    }
  }

  Marked { world, marks }
}

pub fn marked_world(seed: u64) -> Marked {
  if seed % 3 == 0 { return tangled_world(seed) }

  var rng = random.new(seed ^ 1), world = messy_world(seed, has_namesakes: rng.below(2) == 0)
  if rng.below(2) == 0 { world.damage(edit rng) }

  odds = 2 + rng.below(5)
  Marked { marks: world.entries.map(_ => rng.below(odds) == 0), world }
}

pub fn Marked.without_marked_duplicates(take self) -> Marked {
  for at, entry in @world.entries {
    if @world.entries.count(other => other.employee == entry.employee) > 1 { @marks[at] = false }
  }

  self
}

pub fn Marked.add_notes(self, files: Files) -> Files {
  rows = files.directory.lines()
  var directory = "{rows[0]},Note\n"
  for at, is_marked in @marks {
    note = if is_marked { "\" row {at}\"" } else { " " }
    directory.add("{rows[at + 1]},{note}\n")
  }

  Files { ..files, directory }
}

pub fn Marked.files(self) -> Files { @add_notes(@world.files()) }

pub fn Marked.run(self) -> Run { run_files(@files(), keep: "note") }

// Returns the index of each person's first marked entry.
pub fn Marked.kept(self) -> List<Int> {
  var first = Map<Text, Int>()
  for at, entry in @world.entries {
    if @marks[at] { _ = first.get_or_insert(entry.employee, at) }
  }

  first.values()
}
