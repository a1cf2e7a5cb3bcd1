// The personnel system's version of the organization: a tree of positions, each in an official
// team, which the code calls a unit. Separate units that share a name are namesakes.
import ./employees { Number }
import ./names
import ./sheet { InvalidInput }

pub type PositionId = index of Tree.positions
pub type UnitId = index of Tree.units
pub type NameId = index of Tree.unit_names

pub data Holder { employee: Number, written: Text, name: Text }

// A section is a position that reports outside its unit, with the unit's positions under it. It's
// known by that top position.
pub data Position {
  code: Text,
  parent: PositionId?,
  unit: UnitId,
  section: PositionId,
  holder: Holder?,
}

pub data Unit { name: NameId }

// The positions are in depth-first order, so those below a position come straight after it.
pub type Tree {
  pub readonly positions: List<Position> = [],
  pub readonly units: List<Unit> = [],
  pub readonly unit_names: List<Text> = [],
  last_below: SideTable<PositionId, PositionId> = SideTable.new(),
  by_code: Map<Text, PositionId> = Map(),
  by_spelling: Map<Text, NameId> = Map(),
  units_under: Map<(PositionId?, NameId), UnitId> = Map(),
}
  // A position comes after the one that it reports to, so there's no loop.
  claim every at, position in @positions {
    if position.parent is some(parent) { Int(parent) < at }
  }
  // A code finds the position that has it.
  claim every code, id in @by_code {
    Int(id) < @positions.size and @positions[Int(id)].code == code
  }

pub fn Tree.find(self, code: Str) -> PositionId? {
  claim if result is some(id) {
    @positions.get(Int(id)) is some(found) and found.code == code
  }

  @by_code.get(code)
}

pub fn Tree.find_name(self, name: Str) -> NameId? { @by_spelling.get(names.spelling(name)) }

pub fn Tree.name_of(self, unit: UnitId) -> NameId { @units[unit].name }

pub fn Tree.are_namesakes(self, a: UnitId, b: UnitId) -> Bool {
  a != b and @name_of(a) == @name_of(b)
}

// Returns true if `lower` reports to `upper`, directly or not.
pub fn Tree.is_above(self, upper: PositionId, lower: PositionId) -> Bool {
  upper < lower <= @last_below[upper]
}

// A position as the file gives it.
type Entry { line: Int, code: Text, reports_to: Text?, team: Text, holder: Holder? }

// Reads the positions file, which has to describe one or more trees.
pub fn parse(text: Str) -> Tree {
  entries = read_entries(text)
  var tree = Tree {}
  for code in top_down(entries) { tree.add(entries[code]) }

  for code, _ in entries {
    if tree.find(code) is none { fail loop_above(entries, code) }
  }

  for at in reverse 0..tree.positions.size {
    id = PositionId.at(tree.positions, at)
    parent = tree.positions[id].parent else continue
    tree.last_below[parent] = max(tree.last_below[parent], tree.last_below[id])
  }

  tree
}

fn read_entries(text: Str) -> Map<Text, Entry> {
  var entries = Map<Text, Entry>(), held = Map<Number, Text>()
  sheet.each_row(text, ["position", "reports_to", "team", "employee", "name"], row => {
    code = row.required("position")
    if entries.get(code) is some(first) {
      fail row.invalid("position {code} is already on line {first.line}")
    }

    var holder: Holder? = none
    if row.optional("employee") is some(written) {
      employee = employees.number(written)
      if held.get(employee) is some(other) {
        fail row.invalid("employee {written} already holds position {other}")
      }

      held[employee] = code
      holder = Holder { employee, written, name: row.required("name") }
    }

    reports_to = row.optional("reports_to")
    entries[code] = Entry { line: row.line, code, reports_to, team: row.required("team"), holder }
  })

  entries
}

// Returns the positions' codes in depth-first order, without those that are in or under a loop.
fn top_down(entries: Map<Text, Entry>) -> List<Text> {
  var below = Map<Text, List<Text>>(), pending = List<Text>(), order = List<Text>()
  for code, entry in entries {
    parent = entry.reports_to else {
      pending.push(code)
      continue
    }

    if not entries.has(parent) {
      fail InvalidInput { line: entry.line, problem: "there's no position {parent} to report to" }
    }

    below.get_or_insert(parent, []).push(code)
  }

  pending.reverse()
  while pending.pop() is some(code) {
    if below.get(code) is some(reports) { pending.append(reports.reversed()) }
    order.push(code)
  }

  order
}

// Names a position on the loop that keeps `start` from reaching the top.
fn loop_above(entries: Map<Text, Entry>, start: Str) -> InvalidInput {
  var seen = Set<Text>(), code = copy start
  while not seen.has(code) {
    seen.add(code)
    code = entries[code].reports_to else panic("a position that reaches the top is in the tree")
  }

  InvalidInput { line: entries[code].line, problem: "position {code} is in a reporting loop" }
}

fn Tree.add(edit self, entry: Entry) {
  name = @find_name(entry.team) else @add_name(entry.team)
  parent = entry.reports_to.map(code => @by_code[code])
  unit = @find_unit(parent, name) else @add_unit(parent, name)
  id = PositionId(@positions.size)
  section = if parent is some(above) and above.unit == unit { above.section } else { id }
  @positions.push(Position { code: entry.code, parent, unit, section, holder: entry.holder })
  @last_below.push(id)
  @by_code[entry.code] = id
}

fn Tree.add_name(edit self, name: Str) -> NameId {
  id = NameId(@unit_names.size)
  @unit_names.push(name)
  @by_spelling[names.spelling(name)] = id
  id
}

// A position joins the unit of its parent or of a sibling, if that has its team's name. Those at
// the top are siblings.
fn Tree.find_unit(self, parent: PositionId?, name: NameId) -> UnitId? {
  if parent is some(above) and @name_of(above.unit) == name { return above.unit }
  @units_under.get((parent, name))
}

fn Tree.add_unit(edit self, parent: PositionId?, name: NameId) -> UnitId {
  unit = UnitId(@units.size)
  @units.push(Unit { name })
  @units_under[(parent, name)] = unit
  unit
}
