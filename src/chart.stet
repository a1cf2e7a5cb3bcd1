// Who reports to whom once the corrections are made. People are numbered from 0.
//
// A line that's acceptable by itself may close a loop with others. If Di acts as Cy's boss, then Cy
// may report to Di, and Di to Cy, but not both.

// `level` counts the managers above a person.
pub data Place { manager: Size?, level: Size }

// A chart can't hold a loop, since every line leads to a smaller level.
pub type Chart { pub readonly places: List<Place?> }
  claim every place in @places { leads_up(@places, place) }

spec fn leads_up(places: [Place?], place: Place?) -> Bool {
  some(Place { manager, level }) = place else return true
  boss = manager else return level == 0
  boss < places.size and places[boss] is some(above) and level == above.level + 1
}

fn Chart.has(self, person: Size) -> Bool { @places[person] is not none }

pub fn Chart.place_of(self, person: Size) -> Place {
  @places[person] else panic("settle places everyone")
}

// Places a person, unless they have a place already or their manager has none yet.
fn Chart.try_place(edit self, person: Size, manager: Size?) {
  if @has(person) { return }

  level = if manager is some(boss) { (@places[boss] else return).level + 1 } else { 0 }
  @places[person] = Place { manager, level }
}

// Gives each person the manager that's `wanted` for them. Where that makes a loop, the person in
// it with the lowest number takes their `fallback`, which must be someone with a lower number
// still.
pub fn settle(wanted: [Size?], fallback: [Size?]) -> Chart {
  require fallback.size == wanted.size
  require every person in 0..fallback.size {
    if fallback[person] is some(boss) { boss < person }
  }

  claim result.places.size == wanted.size
  claim every person in 0..wanted.size {
    result.places[person] is some(place)
      and (place.manager == wanted[person] or place.manager == fallback[person])
  }

  var chart = Chart { places: List.filled(wanted.size, none) }, lines = copy wanted
  for person in 0..wanted.size {
    invariant are_either(lines, wanted, fallback)

    while not chart.has(person) {
      invariant is_settled_below(chart.places, person, wanted, fallback)
        and are_either(lines, wanted, fallback)

      chain = unplaced_chain(chart, lines, person)
      if lines[chain[chain.size - 1]] is some(next) and chain.find(next) is some(start) {
        first = chain[start..].min() else panic("a loop has someone in it")
        lines[first] = fallback[first]
        continue
      }

      for _, member in reverse chain { chart.try_place(member, lines[member]) }
    }
  }

  chart
}

spec fn are_either(lines: [Size?], wanted: [Size?], fallback: [Size?]) -> Bool {
  lines.size == wanted.size
    and lines.size == fallback.size
    and every person, line in lines { line == wanted[person] or line == fallback[person] }
}

spec fn is_settled_below(places: [Place?], end: Int, wanted: [Size?], fallback: [Size?]) -> Bool {
  places.size == wanted.size and places.size == fallback.size and every person in 0..places.size {
    match places[person] {
      some(place) => place.manager == wanted[person] or place.manager == fallback[person]
      none => person >= end
    }
  }
}

// Follows the lines up from `person`, for as long as they lead to new people with no place.
fn unplaced_chain(chart: Chart, lines: [Size?], person: Size) -> List<Size> {
  var chain = Set<Size>(), next: Size? = person
  while next is some(member) and not chart.has(member) and chain.add(member) {
    next = lines[member]
  }

  chain.keys()
}
