// A plain model of which lines are in a loop, or could be. It uses none of the program's code.
import ./worlds { Entry, World }

// Returns the lines that are part of a loop. Every row counts, even a duplicate.
pub fn looping_lines(entries: [Entry]) -> Set<(Text, Text)> {
  Set.of(
    entries
      .filter(entry => {
        var above = Set.of([entry.manager])
        for _ in entries {
          for other in entries {
            if above.has(other.employee) { above.add(other.manager) }
          }
        }

        above.has(entry.employee)
      })
      .map(entry => (entry.employee, entry.manager))
  )
}

// Returns every line that anyone may have that day, from either job.
pub fn allowed_lines(world: World) -> List<Entry> {
  world.everyone()
    .flat_map(employee => world.everyone().map(manager => Entry { employee, team: "", manager }))
    .filter(line => world.allows(line))
}

// Returns the lines that could loop before any gives way: those that are listed and right, and any
// that could replace a wrong one, or be given to someone who is added.
pub fn possible_loops(world: World) -> Set<(Text, Text)> {
  right = world.entries.filter(entry => world.is_right(entry))
  others = allowed_lines(world).filter(line => right.all(entry => entry.employee != line.employee))
  looping_lines(right + others)
}

// Returns true if someone's lines lead up to `top`. A visitor who isn't listed would be added.
pub fn could_lead_to(world: World, rows: [Entry], employee: Text, top: Text) -> Bool {
  added = world.entries_as_assigned()
    .filter(entry => rows.all(row => row.employee != entry.employee) and entry.employee != top)
  looping_lines(rows + added + [Entry { employee: top, team: "", manager: employee }])
    .has((top, employee))
}
