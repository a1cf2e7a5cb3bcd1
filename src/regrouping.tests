// Lists the teams of random departments under the wrong names, in ways whose findings are known.
import random { Rng }
import ./runs { run, series_between }
import ./worlds { World, english, head_count }

// What the directory does with an official team's people.
type Fate =
  | own_name
  | old_name
  | two_old_names
  | partly_old_name
  | under_another_name  // That of a team which has its own.
  | shared_old_name     // With teams of other names.

fn World.members(self, unit: Int) -> List<Int> {
  List.filled_by(@entries.size, at => at).filter(at => @unit_of(@entries[at]) == unit)
}

fn World.relabel(edit self, members: [Int], label: Str) {
  for at in members { @entries[at].team = label }
}

// Returns a finding in English, with the items of its series sorted.
fn in_order(finding: Str) -> Text {
  (start, end) = if finding.starts_with("Split: ") { ("List ", ".") } else { (": ", " are one") }
  if not finding.starts_with("Split: ") and not finding.starts_with("Merged: ") { return finding }

  (before, rest) = finding.cut_text(start)
  after = (rest else "").cut_text(end).1 else ""
  "{before}{start}{series_between(finding, start, end).join(", ")}{end}{after}"
}

// Gives one team's people one or two old names, and returns the finding for that.
fn World.rename(edit self, edit rng: Rng, unit: Int, fate: Fate) -> Text {
  (members, name) = (@members(unit), "\"Team {@jobs[unit].name}\"")
  if fate == :old_name or members.size == 1 {
    @relabel(members, "Old {unit}")
    return "Outdated: \"Old {unit}\" has the members of {name}. "
      + "List {head_count(members.size)} under that name."
  }

  cut = 1 + rng.below(members.size - 1)
  @relabel(members[..cut], "Old {unit}")
  if fate == :partly_old_name {
    return "Merged: \"Old {unit}\", {name} are one team. List {head_count(cut)} under {name}."
  }

  @relabel(members[cut..], "Older {unit}")
  "Merged: \"Old {unit}\", \"Older {unit}\" are one team. "
    + "List {head_count(members.size)} under {name}."
}

fn World.split_finding(self, label: Str, units: [Int]) -> Text {
  parts = units.group_by(unit => @jobs[unit].name).map((name, alike) => {
    "{head_count(alike.sum(unit => @members(unit).size))} under \"Team {name}\""
  })

  "Split: \"{label}\" combines separate teams. List {parts.sorted().join(", ")}."
}

test "merged, split and outdated teams are told apart, and each has its own people" (seed: u64) {
  var rng = random.new(seed), world = worlds.tidy_world(edit rng, max_size: 40)
  if each(false, true) { world.share_names(edit rng) }
  for edit entry in world.entries { entry.team = english(entry.team) }
  rng.shuffle(edit world.entries)
  right = copy world.entries

  units = Set.of(world.entries.map(entry => world.unit_of(entry))).keys()
  fates = Map.of(units, unit => (unit, Fate.all[rng.below(Fate.all.size)]))
  hosts = units.filter(unit => fates[unit] == :own_name).map(unit => world.jobs[unit].name)
  sharing = units.filter(unit => fates[unit] == :shared_old_name and world.members(unit).size > 1)

  var expected = List<Text>(), guests = Map<Text, List<Int>>()
  if Set.of(sharing.map(unit => world.jobs[unit].name)).size > 1 { guests["Old"] = sharing }
  for unit, fate in fates {
    if fate is :old_name | :two_old_names | :partly_old_name {
      expected.push(world.rename(edit rng, unit, fate))
    }

    name = world.jobs[unit].name
    if fate != :under_another_name { continue }
    host = rng.choice(hosts.filter(each => each != name)) else continue
    if world.members(unit) is [alone] {
      // One person in another team is a stray, and not a split.
      world.relabel([alone], "Team {host}")
      person = world.called(world.entries[alone].employee)
      expected.push("{person}: change team from \"Team {host}\" to \"Team {name}\".")
    } else {
      guests.get_or_insert("Team {host}", []).push(unit)
    }
  }

  for label, together in guests {
    for unit in together { world.relabel(world.members(unit), label) }
    expected.push(world.split_finding(label, together))
  }

  done = run(world)
  expect done.numbered().map(finding => in_order(finding)).sorted() == expected.sorted()
  expect done.result() == right
}
