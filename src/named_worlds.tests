// Gives the people of a random department names, and writes its directory without numbers.
import random { Rng }
import ./worlds { Files, World }

// Employee en has the name whose number is `names[n]`.
pub data NamedWorld { world: World, names: List<Int> }

pub fn with_own_names(take world: World) -> NamedWorld {
  NamedWorld { names: List.filled_by(world.jobs.size + 1, at => at), world }
}

pub fn with_shared_names(take world: World, edit rng: Rng) -> NamedWorld {
  count = 1 + rng.below(world.jobs.size + 1)
  NamedWorld { names: List.filled_by(world.jobs.size + 1, _ => rng.below(count)), world }
}

// Returns "" for a blank manager.
pub fn NamedWorld.name_of(self, employee: Str) -> Text {
  number = @names[employee.strip_prefix("e")?.to_int() else return ""]
  "Zoé{number} Roy{number}"
}

// Returns one of the ways in which a directory might write a name.
pub fn respelled(name: Str, edit rng: Rng) -> Text {
  (first, some(last)) = name.cut(' ') else return ""
  [copy name, "{last.upper_ascii()} {first}", "{first.replace("é", "e")}-{last}."][rng.below(3)]
}

// The positions and assignments have the names, and the directory still has numbers.
pub fn NamedWorld.files_by_number(self) -> Files {
  files = @world.files()
  rows = @world.entries.map(
    entry => "{entry.employee},{@name_of(entry.employee)},{entry.team},{entry.manager}\n"
  )

  Files {
    ..files,
    positions: @with_names(files.positions, employee_at: 3),
    assignments: @with_names(files.assignments, employee_at: 0),
    directory: "employee,name,team,manager\n{rows.join("")}",
  }
}

pub fn NamedWorld.files(self) -> Files {
  rows = @world.entries.map(
    entry => "{@name_of(entry.employee)},{entry.team},{@name_of(entry.manager)}\n"
  )

  Files { ..@files_by_number(), directory: "name,team,manager\n{rows.join("")}" }
}

pub fn NamedWorld.respelled_files(self, edit rng: Rng) -> Files {
  var file = "name,team,manager\n"
  for entry in @world.entries {
    name = respelled(@name_of(entry.employee), edit rng)
    file.add("{name},{entry.team},{respelled(@name_of(entry.manager), edit rng)}\n")
  }

  Files { ..@files_by_number(), directory: file }
}

// Replaces the last cell of each row with the name of the row's employee.
fn NamedWorld.with_names(self, file: Str, employee_at: Int) -> Text {
  [header, ..] = file.lines() else panic("a file has a header")
  rows = file.lines()[1..]
    .map(line => "{line.cut_last(',').0},{@name_of(line.split(',').list()[employee_at])}\n")

  "{header}\n{rows.join("")}"
}
