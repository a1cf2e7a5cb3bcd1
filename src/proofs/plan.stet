// Shows that a plan's steps lead to its chart. They come in three parts: the regroupings, a turn
// for each person from the top down, and the departures.
part of plan

proof fn parts_lead_to(
  both: Comparison,
  settled: Chart,
  removed: Set<ListingId>,
  first: [Edit],
  middle: [Edit],
  last: [Edit],
) {
  require places_everyone(both, settled)
    and only_regroup(both, first)
    and only_remove_departed(both, last)
  require are_right(both, settled, middle) and are_in_order(both, settled, middle)
  require every id in removed { first.has(:remove(id)) }
  require every id in both.departed { removed.has(id) or last.has(:remove(id)) }
  require every person: PersonId, _ in both.staff.people {
    is_corrected(both, settled, removed, middle, person)
  }

  claim leads_to(both, settled, first + middle + last)

  all = first + middle + last
  prove are_in_order(both, settled, all)
}

spec fn only_regroup(both: Comparison, edits: [Edit]) -> Bool {
  every change in edits {
    change is :set_team(_, _) or (change is :remove(id) and both.is_surplus(id))
  }
}

spec fn only_remove_departed(both: Comparison, edits: [Edit]) -> Bool {
  every change in edits { change is :remove(id) and both.departed.has(id) }
}

spec fn is_corrected(
  both: Comparison,
  settled: Chart,
  removed: Set<ListingId>,
  edits: [Edit],
  person: PersonId,
) -> Bool {
  loses_duplicates(both, removed, edits, person)
    and gets_manager(both, settled, edits, person)
    and is_listed_if_due(both, edits, person)
}

spec fn loses_duplicates(
  both: Comparison,
  removed: Set<ListingId>,
  edits: [Edit],
  person: PersonId,
) -> Bool {
  found = both.matches.get(person) else return true
  every id in found.duplicates { removed.has(id) or edits.has(:remove(id)) }
}

spec fn gets_manager(both: Comparison, settled: Chart, edits: [Edit], person: PersonId) -> Bool {
  found = both.matches.get(person) else return true
  is_dealt_with(both, settled, edits, found.listing)
}

spec fn Schedule.fits(self, settled: Chart) -> Bool {
  (every first, listed in @moves_at {
    every move in listed { move.people.has(first) and agrees_with(settled, move) }
  })
    and every person in @moved {
      any _, listed in @moves_at {
        any move in listed { move.people.has(person) }
      }
    }
}

spec fn agrees_with(settled: Chart, move: Move) -> Bool {
  every person in move.people {
    Int(person) < settled.places.size and manager_of(settled, person) == move.route.to
  }
}

spec fn is_at_level(both: Comparison, settled: Chart, change: Edit, person: PersonId) -> Bool {
  is_right(both, settled, change)
    and if whose_line(both, change) is some(other) {
      level_of(settled, other) == level_of(settled, person)
    } else {
      true
    }
}

// The edits are all on one person's level, and only the last may add anyone: that person.
spec fn is_turn_of(both: Comparison, settled: Chart, edits: [Edit], person: PersonId) -> Bool {
  every at, change in edits {
    is_at_level(both, settled, change, person)
      and if change is :add(added, _, _) { added == person and at == edits.size - 1 } else { true }
  }
}

spec fn has_had_turn(
  both: Comparison,
  settled: Chart,
  removed: Set<ListingId>,
  planned: Schedule,
  edits: [Edit],
  person: PersonId,
) -> Bool {
  loses_duplicates(both, removed, edits, person)
    and is_listed_if_due(both, edits, person)
    and (planned.moved.has(person) or gets_manager(both, settled, edits, person))
    and if planned.moves_at.get(person) is some(listed) {
      every move in listed {
        every mover in move.people { gets_manager(both, settled, edits, mover) }
      }
    } else {
      true
    }
}

// The edits are right and in order so far, and go no further than the people in `done`.
spec fn has_reached(both: Comparison, settled: Chart, edits: [Edit], done: [PersonId]) -> Bool {
  are_right(both, settled, edits) and are_in_order(both, settled, edits) and every change in edits {
    any person in done {
      is_at_level(both, settled, change, person)
        and if change is :add(added, _, _) { added == person } else { true }
    }
  }
}

spec fn is_top_down(both: Comparison, settled: Chart, order: [PersonId]) -> Bool {
  order.all_distinct(person => person)
    and (every person in order { Int(person) < both.staff.people.size })
    and (every person: PersonId, _ in both.staff.people { order.has(person) })
    and every later in 0..order.size {
      every earlier in 0..later {
        level_of(settled, order[earlier]) <= level_of(settled, order[later])
      }
    }
}

proof fn stays_in_order(
  both: Comparison,
  settled: Chart,
  edits: [Edit],
  order: [PersonId],
  at: Int,
  next: [Edit],
) {
  require is_top_down(both, settled, order) and 0 <= at < order.size
  require has_reached(both, settled, edits, order[..at])
    and is_turn_of(both, settled, next, order[at])
  claim has_reached(both, settled, edits + next, order[..at + 1])
}

proof fn turns_stay_had(
  both: Comparison,
  settled: Chart,
  removed: Set<ListingId>,
  planned: Schedule,
  edits: [Edit],
  next: [Edit],
) {
  claim every person: PersonId {
    if has_had_turn(both, settled, removed, planned, edits, person)
        or has_had_turn(both, settled, removed, planned, next, person) {
      has_had_turn(both, settled, removed, planned, edits + next, person)
    }
  }
}

proof fn all_are_corrected(
  both: Comparison,
  settled: Chart,
  removed: Set<ListingId>,
  planned: Schedule,
  edits: [Edit],
  order: [PersonId],
) {
  require places_everyone(both, settled)
    and is_top_down(both, settled, order)
    and planned.fits(settled)
  require every person in order { has_had_turn(both, settled, removed, planned, edits, person) }
  claim every person: PersonId, _ in both.staff.people {
    is_corrected(both, settled, removed, edits, person)
  }

  prove every first, listed in planned.moves_at {
    every move in listed {
      every mover in move.people { gets_manager(both, settled, edits, mover) }
    }
  } by {
    prove listed.is_empty() or order.has(first)
  }

  prove every person in planned.moved { gets_manager(both, settled, edits, person) }
}

// `managers` has a number for each person's manager, as a chart does.
spec fn are_explained(both: Comparison, managers: [Size?]) -> Bool {
  every person: PersonId, _ in both.staff.people {
    Int(person) >= managers.size or match managers[Int(person)] {
      some(number) => number < 1 << 32 and is_explained(both.staff, person, PersonId(number))
      none => is_explained(both.staff, person, none)
    }
  }
}
