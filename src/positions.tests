import random

fn tree_of(rows: Str) -> Tree { parse("position,reports_to,team,employee,name\n{rows}") }

fn Tree.id(self, code: Str) -> PositionId { @find(code) else panic("the test names a position") }

test "positions may come in any order, and may be vacant" {
  tree = tree_of("C,B,Pay,3,Cy\nD,A,Audit,4,Di\nB,A,PAY,,\nA,,Office,1,Ann")
  expect tree.positions.map(position => position.code) == ["A", "D", "B", "C"]
  expect tree.units.map(unit => tree.unit_names[unit.name]) == ["Office", "Audit", "PAY"]
  expect tree.positions[tree.id("B")].holder is none
    and tree.positions[tree.id("C")].parent == tree.id("B")
  expect tree.find_name("pay") == tree.name_of(tree.positions[tree.id("C")].unit)
}

test "a position is above exactly those that report to it" {
  tree = tree_of("A,,T,,\nB,A,T,,\nC,A,T,,\nD,B,T,,\nE,,T,,")
  (upper, lower) = (each("A", "B", "C", "D", "E"), each("A", "B", "C", "D", "E"))
  expect tree.is_above(tree.id(upper), tree.id(lower))
    == (upper + lower is "AB" | "AC" | "AD" | "BD")
}

test "positions are in one unit just if a chain of links of one name joins them" (seed: u64) {
  var rng = random.new(seed), parents = List<Text>(), teams = List<Text>(), rows = List<Text>()
  for at in 0..10 {
    parents.push(if at == 0 or rng.below(6) == 0 { "" } else { "{rng.below(at)}" })
    teams.push(["pay", "PAY", "audit", "law"][rng.below(4)])
    rows.push("{at},{parents[at]},{teams[at]},,")
  }

  // Each position takes the lowest number that it's linked to, until that has had time to spread.
  var lowest = List.filled_by(10, at => at)
  for _ in 0..10 {
    for a in 0..10 {
      for b in 0..10 {
        is_linked = parents[a] == "{b}" or parents[b] == "{a}" or parents[a] == parents[b]
        if is_linked and teams[a].equals_no_case_ascii(teams[b]) {
          lowest[a] = min(lowest[a], lowest[b])
        }
      }
    }
  }

  rng.shuffle(edit rows)
  tree = tree_of(rows.join("\n"))
  units = List.filled_by(10, at => tree.positions[tree.id("{at}")].unit)
  expect units.map(unit => units.find(unit)) == lowest.map(at => some(at))
}

test "a file that isn't a tree of positions is refused" {
  expect tree_of("A,,T,,\nA,,T,,") fails InvalidInput {
    line: 3,
    problem: "position A is already on line 2",
  }

  expect tree_of("A,,T,1,Ann\nB,A,T,1,Ann") fails InvalidInput {
    line: 3,
    problem: "employee 1 already holds position A",
  }

  expect tree_of("A,Z,T,,") fails InvalidInput {
    line: 2,
    problem: "there's no position Z to report to",
  }

  expect tree_of("A,B,T,,\nB,C,T,,\nC,B,T,,") fails InvalidInput {
    line: 3,
    problem: "position B is in a reporting loop",
  }

  expect tree_of("A,A,T,,") fails InvalidInput {
    line: 2,
    problem: "position A is in a reporting loop",
  }
}
