fn with_ids(numbers: [Size?]) -> Managers {
  Managers { items: numbers.map(manager => manager.map(number => PersonId(number))) }
}

// Does what `settle` does, for people who are numbered from 0.
fn settled_lines(wanted: [Size?], fallback: [Size?]) -> List<Size?> {
  chart = settle(with_ids(wanted), with_ids(fallback))
  List.filled_by(chart.places.size, at => chart.place_of(PersonId(at)).manager.map(id => Size(id)))
}

test "a loop is broken at its most senior member" {
  expect settled_lines([none, 3, 1, 2], [none, 0, 0, 0]) == [none, 0, 1, 2]
  expect settled_lines([0], [none]) == [none]
}

test "someone who is only under a loop keeps their line, unless breaking it makes another" {
  expect settled_lines([none, 3, 3, 2], [none, 0, 0, 0]) == [none, 3, 0, 2]
  expect settled_lines([none, 3, 3, 2], [none, 0, 1, 0]) == [none, 0, 1, 2]
}

fn reaches_top(lines: [Size?], person: Size) -> Bool {
  var at = person
  for _ in 0..lines.size { at = lines[at] else return true }
  false
}

test "for all lines among four people, no loop is left, and a line only changes if it would be in one" {
  choices: List<Size?> = [none, 0, 1, 2, 3]
  for code in 0..625 {
    wanted = [1, 5, 25, 125].map(weight => choices[code / weight % 5])
    settled = settled_lines(wanted, [none, 0, 1, 1])
    for person in 0..4 {
      expect reaches_top(settled, person)
      if reaches_top(wanted, person) { expect settled[person] == wanted[person] }

      var restored = copy settled
      restored[person] = wanted[person]
      expect restored == settled or not reaches_top(restored, person)
    }
  }
}
