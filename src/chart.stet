// Who reports to whom once the corrections are made.
//
// A line that's acceptable by itself may close a loop with others. If Di acts as Cy's boss, then Cy
// may report to Di, and Di to Cy, but not both.
import ./staffing { PersonId }

// A manager for each person. Those at the top have none.
pub type Managers = SideTable<PersonId, PersonId?>

// `level` counts the managers above a person.
pub data Place { manager: PersonId?, level: Size }

// A chart can't hold a loop, since every line leads to a smaller level.
pub type Chart { pub readonly places: List<Place?> }
  claim every place in @places { leads_up(@places, place) }

spec fn leads_up(places: [Place?], place: Place?) -> Bool {
  some(Place { manager, level }) = place else return true
  boss = manager else return level == 0
  Int(boss) < places.size and places[Int(boss)] is some(above) and level == above.level + 1
}

fn Chart.has(self, person: PersonId) -> Bool { @places[Int(person)] is not none }

pub fn Chart.place_of(self, person: PersonId) -> Place {
  @places[Int(person)] else panic("settle places everyone")
}

// Places a person, unless they have a place already or their manager has none yet.
fn Chart.try_place(edit self, person: PersonId, manager: PersonId?) {
  if @has(person) { return }

  level = if manager is some(boss) { (@places[Int(boss)] else return).level + 1 } else { 0 }
  @places[Int(person)] = Place { manager, level }
}

// Gives each person the manager that's `wanted` for them. Where that makes a loop, the most senior
// person in it, who has the lowest id, takes their `fallback`. That must be more senior still.
pub fn settle(wanted: Managers, fallback: Managers) -> Chart {
  require fallback.items.size == wanted.items.size
  require every person, manager in fallback.items {
    if manager is some(boss) { Int(boss) < person }
  }

  claim result.places.size == wanted.items.size
  claim every person in 0..wanted.items.size {
    result.places[person] is some(place)
      and (place.manager == wanted.items[person] or place.manager == fallback.items[person])
  }

  var chart = Chart { places: List.filled(wanted.items.size, none) }, lines = copy wanted
  for person in 0..wanted.items.size {
    invariant are_either(lines.items, wanted.items, fallback.items)

    while not chart.has(PersonId(person)) {
      invariant is_settled_below(chart.places, person, wanted.items, fallback.items)
        and are_either(lines.items, wanted.items, fallback.items)

      chain = unplaced_chain(chart, lines, PersonId(person))
      if lines[chain[chain.size - 1]] is some(next) and chain.find(next) is some(start) {
        first = chain[start..].min() else panic("a loop has someone in it")
        lines[first] = fallback[first]
        continue
      }

      for _, member in reverse chain { chart.try_place(member, lines[member]) }
    }
  }

  chart
}

spec fn are_either(lines: [PersonId?], wanted: [PersonId?], fallback: [PersonId?]) -> Bool {
  lines.size == wanted.size
    and lines.size == fallback.size
    and every person, line in lines { line == wanted[person] or line == fallback[person] }
}

spec fn is_settled_below(
  places: [Place?],
  end: Int,
  wanted: [PersonId?],
  fallback: [PersonId?],
) -> Bool {
  places.size == wanted.size and places.size == fallback.size and every person in 0..places.size {
    match places[person] {
      some(place) => place.manager == wanted[person] or place.manager == fallback[person]
      none => person >= end
    }
  }
}

// Follows the lines up from `person`, for as long as they lead to new people with no place.
fn unplaced_chain(chart: Chart, lines: Managers, person: PersonId) -> List<PersonId> {
  var chain = Set<PersonId>(), next: PersonId? = person
  while next is some(member) and not chart.has(member) and chain.add(member) {
    next = lines[member]
  }

  chain.keys()
}
