// Shows that a plan's steps lead to its chart. They come in three parts: the regroupings, a turn
// for each person from the top down, and the departures.
part of plan

proof fn parts_lead_to(
  both: Comparison,
  settled: Chart,
  removed: Set<ListingId>,
  first: [Edit],
  middle: [Edit],
  last: [Edit],
) {
  require places_everyone(both, settled)
    and only_regroup(both, first)
    and only_remove_departed(both, last)
  require are_right(both, settled, middle) and are_in_order(both, settled, middle)
  require every id in removed { first.has(:remove(id)) }
  require every id in both.departed { removed.has(id) or last.has(:remove(id)) }
  require every person: PersonId, _ in both.staff.people {
    is_corrected(both, settled, removed, middle, person)
  }

  claim leads_to(both, settled, first + middle + last)
  claim are_in_order(both, settled, first + middle + last)

  all = first + middle + last
  prove are_in_order(both, settled, all)
  order_adds_nobody_twice(both, settled, all)
}

proof fn order_adds_nobody_twice(both: Comparison, settled: Chart, edits: [Edit]) {
  require are_in_order(both, settled, edits)
  claim add_nobody_twice(edits)

  if edits.size > 0 {
    order_adds_nobody_twice(both, settled, edits[..edits.size - 1])
  }
}

proof fn any_order_leads_to(both: Comparison, settled: Chart, steps: [Step], reordered: [Step]) {
  require leads_to(both, settled, edits_in(steps)) and is_permutation(reordered, steps)
  claim leads_to(both, settled, edits_in(reordered))

  have_same_edits(reordered, steps)
  (before, after) = (edits_in(steps), edits_in(reordered))
  permutation_filter(after, before, change => change is :add(_, _, _))
  permutation_distinct(
    after.filter(change => change is :add(_, _, _)),
    before.filter(change => change is :add(_, _, _)),
    change => added_person(change),
  )
}

proof fn have_same_edits(a: [Step], b: [Step]) {
  require is_permutation(a, b)
  claim is_permutation(edits_in(a), edits_in(b))
  decreases a.size

  if a.last() is some(last) and b.find_where(step => identical(step, last)) is some(at) {
    (rest, others) = (a[..a.size - 1], b[..at] + b[at + 1..])
    prove identical(a, rest + [last]) and identical(b, b[..at] + [last] + b[at + 1..])
    have_same_edits(rest, others)
  }
}

spec fn only_regroup(both: Comparison, edits: [Edit]) -> Bool {
  every change in edits {
    (change is :set_team(id, _) and not is_kept(both, id))
      or (change is :remove(row) and both.is_surplus(row))
  }
}

spec fn only_remove_departed(both: Comparison, edits: [Edit]) -> Bool {
  every change in edits { change is :remove(id) and both.departed.has(id) }
}

spec fn is_corrected(
  both: Comparison,
  settled: Chart,
  removed: Set<ListingId>,
  edits: [Edit],
  person: PersonId,
) -> Bool {
  loses_duplicates(both, removed, edits, person)
    and gets_manager(both, settled, edits, person)
    and is_listed_if_due(both, edits, person)
}

spec fn loses_duplicates(
  both: Comparison,
  removed: Set<ListingId>,
  edits: [Edit],
  person: PersonId,
) -> Bool {
  found = both.matches.get(person) else return true
  every id in found.duplicates { removed.has(id) or edits.has(:remove(id)) }
}

spec fn gets_manager(both: Comparison, settled: Chart, edits: [Edit], person: PersonId) -> Bool {
  found = both.matches.get(person) else return true
  is_dealt_with(both, settled, edits, found.listing)
}

spec fn Schedule.fits(self, both: Comparison, settled: Chart) -> Bool {
  (every first, listed in @moves_at {
    every move in listed { may_stand_for(both, settled, first, move) }
  })
    and every person in @moved {
      any _, listed in @moves_at {
        any move in listed { move.people.has(person) }
      }
    }
}

// `first` is one of those whom the move changes, and it gives them all the chart's manager.
spec fn may_stand_for(both: Comparison, settled: Chart, first: PersonId, move: Move) -> Bool {
  move.people.has(first) and not both.is_kept(first) and every person in move.people {
    both.is_kept(person)
      or (Int(person) < settled.places.size and manager_of(settled, person) == move.route.to)
  }
}

// The edits give the move's manager to just those of its people who aren't kept.
spec fn makes_move(both: Comparison, move: Move, edits: [Edit]) -> Bool {
  (every change in edits {
    any person in move.people {
      not both.is_kept(person)
        and both.matches.get(person) is some(found)
        and change == :set_manager(found.listing, move.route.to)
    }
  })
    and every person in move.people {
      both.is_kept(person)
        or (both.matches.get(person) is some(found)
          and edits.has(:set_manager(found.listing, move.route.to)))
    }
}

spec fn takes_turn(
  both: Comparison,
  settled: Chart,
  first: PersonId,
  move: Move,
  edits: [Edit],
) -> Bool {
  (every change in edits {
    change is :set_manager(_, _) and is_at_level(both, settled, change, first)
  }) and every person in move.people { gets_manager(both, settled, edits, person) }
}

proof fn move_takes_turn(
  both: Comparison,
  settled: Chart,
  first: PersonId,
  move: Move,
  edits: [Edit],
) {
  require places_everyone(both, settled) and may_stand_for(both, settled, first, move)
  require makes_move(both, move, edits)
  claim takes_turn(both, settled, first, move, edits)

  prove every person in move.people {
    both.is_kept(person) or level_of(settled, person) == level_of(settled, first)
  }
}

spec fn is_at_level(both: Comparison, settled: Chart, change: Edit, person: PersonId) -> Bool {
  is_right(both, settled, change)
    and if whose_line(both, change) is some(other) {
      level_of(settled, other) == level_of(settled, person)
    } else {
      true
    }
}

// The edits are all on one person's level, and only the last may add anyone: that person.
spec fn is_turn_of(both: Comparison, settled: Chart, edits: [Edit], person: PersonId) -> Bool {
  every at, change in edits {
    is_at_level(both, settled, change, person)
      and if change is :add(added, _, _) { added == person and at == edits.size - 1 } else { true }
  }
}

spec fn has_had_turn(
  both: Comparison,
  settled: Chart,
  removed: Set<ListingId>,
  planned: Schedule,
  edits: [Edit],
  person: PersonId,
) -> Bool {
  loses_duplicates(both, removed, edits, person)
    and is_listed_if_due(both, edits, person)
    and (planned.moved.has(person) or gets_manager(both, settled, edits, person))
    and if planned.moves_at.get(person) is some(listed) {
      every move in listed {
        every mover in move.people { gets_manager(both, settled, edits, mover) }
      }
    } else {
      true
    }
}

// The edits are right and in order so far, and go no further than the people in `done`.
spec fn has_reached(both: Comparison, settled: Chart, edits: [Edit], done: [PersonId]) -> Bool {
  are_right(both, settled, edits) and are_in_order(both, settled, edits) and every change in edits {
    any person in done {
      is_at_level(both, settled, change, person)
        and if change is :add(added, _, _) { added == person } else { true }
    }
  }
}

spec fn is_top_down(both: Comparison, settled: Chart, order: [PersonId]) -> Bool {
  order.all_distinct(person => person)
    and (every person in order { Int(person) < both.staff.people.size })
    and (every person: PersonId, _ in both.staff.people { order.has(person) })
    and every later in 0..order.size {
      every earlier in 0..later {
        level_of(settled, order[earlier]) <= level_of(settled, order[later])
      }
    }
}

proof fn stays_in_order(
  both: Comparison,
  settled: Chart,
  edits: [Edit],
  order: [PersonId],
  at: Int,
  next: [Edit],
) {
  require is_top_down(both, settled, order) and 0 <= at < order.size
  require has_reached(both, settled, edits, order[..at])
    and is_turn_of(both, settled, next, order[at])
  claim has_reached(both, settled, edits + next, order[..at + 1])
}

proof fn turns_stay_had(
  both: Comparison,
  settled: Chart,
  removed: Set<ListingId>,
  planned: Schedule,
  edits: [Edit],
  next: [Edit],
) {
  claim every person: PersonId {
    if has_had_turn(both, settled, removed, planned, edits, person)
        or has_had_turn(both, settled, removed, planned, next, person) {
      has_had_turn(both, settled, removed, planned, edits + next, person)
    }
  }
}

proof fn all_are_corrected(
  both: Comparison,
  settled: Chart,
  removed: Set<ListingId>,
  planned: Schedule,
  edits: [Edit],
  order: [PersonId],
) {
  require places_everyone(both, settled)
    and is_top_down(both, settled, order)
    and planned.fits(both, settled)
  require every person in order { has_had_turn(both, settled, removed, planned, edits, person) }
  claim every person: PersonId, _ in both.staff.people {
    is_corrected(both, settled, removed, edits, person)
  }

  prove every first, listed in planned.moves_at {
    every move in listed {
      every mover in move.people { gets_manager(both, settled, edits, mover) }
    }
  } by {
    prove listed.is_empty() or order.has(first)
  }

  prove every person in planned.moved { gets_manager(both, settled, edits, person) }
}
