// Teams whose new manager is already listed in them.
import random { Rng }
import ./branches { findings }
import ./runs { run }
import ./samples { january }
import ./worlds { World, english, head_count }

// Al has left Pay, and Bea has his job.
const pay = """
  P,E,Pay,11,Bea
  P1,P,Pay,,
  P2,P,Pay,12,Cal
  P3,P,Pay,13,Dee
  P4,P,Pay,14,Eli
  """

fn subjects(found: [Text]) -> List<Text> { found.map(finding => copy finding.cut(':').0) }

test "a promotion is one finding, which waits for the new manager's own line" {
  expect findings([pay], "10>2 11>10 12>10 13>10 14>10") == [
    "Bea (11): change manager from employee 10 to Omar (2).",
    `New manager: 4 people in "Pay", from employee 10 to Bea (11). Change the manager of 3 of them.`,
    "Someone (10): remove line 6. They hold no position.",
  ]
}

test "the end of a member's acting appointment is one finding of a new manager" {
  positions = pay.replace("11,Bea", "10,Al").replace("P1,P,Pay,,", "P1,P,Pay,11,Bea")
  reason = "The acting appointment of Bea (11) ended on 2026-12-31."
  expect findings([positions], "10>2 11>2 12>11 13>11 14>11", "11,acting,P,2026-06-01,2026-12-31,")
    == [
      "Bea (11): change manager from Omar (2) to Al (10). {reason}",
      `New manager: 5 people in "Pay", from Bea (11) to Al (10). Change the manager of 3 of them. `
        + reason,
    ]
}

test "a team with a new manager may have moved as well" {
  expect findings([pay], "11>3 12>3 13>3 14>3") == [
    `Moved: 4 people in "Pay", from Sara (3) to Omar (2). Change the manager of Bea (11).`,
    `New manager: 4 people in "Pay", from Sara (3) to Bea (11). Change the manager of 3 of them.`,
  ]
}

test "a new manager's finding takes two people, and more than half of the others under the old one" {
  expect subjects(findings([pay], "11>2 12>3 13>11 14>11")) == ["Cal (12)"]
  expect subjects(findings([pay], "11>2 12>3 13>3 14>11")) == ["New manager"]

  // Fay and Gil are rightly under Eli. Bea, who is listed there too, doesn't count.
  one_more = "{pay}\nP5,P4,Pay,15,Fay"
  expect subjects(findings([one_more], "11>14 12>14 13>14 14>11 15>14"))
    == ["Bea (11)", "New manager"]
  expect subjects(findings(["{one_more}\nP6,P4,Pay,16,Gil"], "11>2 12>14 13>14 14>11 15>14 16>14"))
    == ["Cal (12)", "Dee (13)"]
}

test "a new manager's finding doesn't count a section of two or more that has no part in it" {
  positions = "{pay}\nQ,E,Pay,20,Gil\nQ1,Q,Pay,21,Hal\nR,E,Pay,30,Ivy"
  expect findings([positions], "11>2 12>3 13>3 14>3 20>2 21>20 30>2") == [
    `New manager: 5 people in "Pay", from Sara (3) to Bea (11). Change the manager of 3 of them.`,
  ]
}

test "the new manager may be a member who is shown acting" {
  positions = pay.replace("11,Bea", "10,Al").replace("P1,P,Pay,,", "P1,P,Pay,11,Bea")
  expect findings([positions], "10>2 11>2 12>3 13>3 14>3", "11,acting,P,{january},") == [
    `New manager: 5 people in "Pay", from Sara (3) to Bea (11). Change the manager of 3 of them.`,
  ]
}

test "someone whose change would close a loop is corrected alone, and so is one who is left" {
  // Cal acts as Bea's manager, and she's listed under him.
  assigned = "12,acting,E,{january},"
  expect subjects(findings([pay], "11>12 12>3 13>3 14>3", assigned)) == ["Cal (12)", "New manager"]
  expect subjects(findings([pay], "11>12 12>3 13>3 14>11", assigned)) == ["Cal (12)", "Dee (13)"]
}

// Lists most of some managers' people under someone else: a colleague, an outsider, someone who
// has left, or nobody.
fn world_with_old_managers(edit rng: Rng) -> World {
  var world = worlds.tidy_world(edit rng, max_size: 20)
  for _ in 0..rng.below(2) { world.move_a_unit(edit rng) }
  if rng.below(2) == 0 { world.share_names(edit rng) }

  for _ in 0..1 + rng.below(4) {
    now = "e{rng.below(1 + rng.below(world.jobs.size))}"
    was = if rng.below(8) == 0 { "" } else { world.anyone(edit rng) }
    for edit entry in world.entries {
      if (entry.manager == now or entry.employee == now) and rng.below(4) > 0 {
        entry.manager = was
      }
    }
  }

  rng.shuffle(edit world.entries)
  world
}

test "a wrong line inside a team is part of one finding just if enough others need that change" (
  seed: u64,
) {
  var rng = random.new(seed)
  world = world_with_old_managers(edit rng)
  found = run(world).numbered().map(finding => english(finding))
  for entry in world.entries {
    (from, to) = (entry.manager, world.official_manager(entry.position()))
    members = world.entries.filter(other => world.unit_of(other) == world.unit_of(entry))
    if from == to or members.all(other => other.employee != to) { continue }

    under_old = members.filter(other => other.manager == from and other.employee != to)
    needing = under_old.count(other => world.official_manager(other.position()) == to)
    is_shared = needing >= 2 and 2 * needing > under_old.size

    change = "from {world.called(from)} to {world.called(to)}."
    team = "{head_count(members.size)} in \"{english(entry.team)}\""
    together = found.count(finding => {
      finding.starts_with("New manager: ")
        and finding.contains(" {team}")
        and finding.contains(change)
    })

    alone = found.count(
      finding => finding.starts_with("{world.called(entry.employee)}: change manager {change}")
    )
    expect if is_shared { together == 1 and alone == 0 } else { alone == 1 }
  }
}
