// Shows that the rules in outcome.stet hold for any edits that lead to a chart.
part of outcome

// What has become of one of the original rows, after some right edits.
spec fn original_after(both: Comparison, chart: Chart, edits: [Edit], id: ListingId) -> Row? {
  listing = try both.directory.listings.get(Int(id))
  if edits.has(:remove(id)) { return none }

  if owner_of(both, id) is some(person) and edits.has(:set_manager(id, manager_of(chart, person))) {
    row_in(both, chart, person)
  } else {
    Row { employee: listing.employee, manager: listing.manager }
  }
}

spec fn added_by(edits: [Edit]) -> [PersonId] {
  claim every person in result {
    any change in edits { change is :add(added, _, _) and added == person }
  }

  claim every change in edits {
    if change is :add(added, _, _) { result.has(added) } else { true }
  }

  last = edits.last() else return []
  before = added_by(edits[..edits.size - 1])
  if last is :add(person, _, _) { before + [person] } else { before }
}

spec fn are_rows_after(both: Comparison, chart: Chart, edits: [Edit], rows: [Row?]) -> Bool {
  count = both.directory.listings.size
  rows.size == count + added_by(edits).size
    and (every id: ListingId, _ in both.directory.listings {
      rows[Int(id)] == original_after(both, chart, edits, id)
    })
    and every at in count..rows.size {
      rows[at] == row_in(both, chart, added_by(edits)[at - count])
    }
}

proof fn describe_rows(both: Comparison, chart: Chart, edits: [Edit]) {
  require are_right(both, chart, edits)
  claim are_rows_after(both, chart, edits, rows_after(both, edits))

  if edits.size > 0 { describe_rows(both, chart, edits[..edits.size - 1]) }
}

proof fn adds_nobody_twice(edits: [Edit]) {
  require add_nobody_twice(edits)
  claim added_by(edits).all_distinct(person => person)

  if edits.size > 0 { adds_nobody_twice(edits[..edits.size - 1]) }
}

// At the end, an original row is gone if it was surplus, is as it was if it's kept, and
// otherwise is the chart's.
proof fn originals_end_right(both: Comparison, chart: Chart, edits: [Edit], id: ListingId) {
  require leads_to(both, chart, edits) and Int(id) < both.directory.listings.size
  claim if both.is_surplus(id) {
    original_after(both, chart, edits, id) is none
  } else if is_kept(both, id) {
    original_after(both, chart, edits, id) == kept_row(both, Int(id))
  } else {
    owner_of(both, id) is some(person)
      and original_after(both, chart, edits, id) == row_in(both, chart, person)
  }
}

// Returns the person whose row this is at the end, unless it's kept.
spec fn person_at(both: Comparison, edits: [Edit], at: Int) -> PersonId? {
  count = both.directory.listings.size
  if at >= count { return added_by(edits).get(at - count) }
  if at < 0 or at >= 1 << 32 or both.is_surplus(ListingId(at)) or is_kept(both, ListingId(at)) {
    none
  } else {
    owner_of(both, ListingId(at))
  }
}

proof fn row_ends_right(both: Comparison, chart: Chart, edits: [Edit], at: Int) {
  require leads_to(both, chart, edits) and 0 <= at < rows_after(both, edits).size
  claim match person_at(both, edits, at) {
    some(person) => Int(person) < both.staff.people.size
      and rows_after(both, edits)[at] == row_in(both, chart, person)
    none => rows_after(both, edits)[at] == kept_row(both, at)
  }

  describe_rows(both, chart, edits)
}

proof fn ends_at_chart(both: Comparison, chart: Chart, edits: [Edit]) {
  require leads_to(both, chart, edits)
  claim shows_chart(both, chart, rows_after(both, edits))

  rows = rows_after(both, edits)
  describe_rows(both, chart, edits)
  prove every at, row in rows {
    row is none
      or row == kept_row(both, at)
      or any id: PersonId, _ in both.staff.people { row == row_in(both, chart, id) }
  } by {
    row_ends_right(both, chart, edits, at)
  }

  prove every id: PersonId, person in both.staff.people {
    person.is_visitor() or person.is_lent_outside() or has_row(both, chart, rows, id)
  } by {
    if both.matches.get(id) is some(found) {
      originals_end_right(both, chart, edits, found.listing)
    }
  }
}

proof fn ends_with_no_repeat(both: Comparison, chart: Chart, edits: [Edit]) {
  require leads_to(both, chart, edits)
  claim has_no_repeat(rows_after(both, edits))

  rows = rows_after(both, edits)
  prove every later in 0..rows.size {
    every earlier in 0..later {
      if rows[earlier] is some(a) and rows[later] is some(b) {
        a.employee != b.employee
      } else {
        true
      }
    }
  } by {
    row_ends_right(both, chart, edits, earlier)
    row_ends_right(both, chart, edits, later)
    are_different_people(both, chart, edits, earlier, later)
  }
}

proof fn are_different_people(
  both: Comparison,
  chart: Chart,
  edits: [Edit],
  earlier: Int,
  later: Int,
) {
  require leads_to(both, chart, edits) and 0 <= earlier < later
  claim person_at(both, edits, earlier) is none
    or person_at(both, edits, earlier) != person_at(both, edits, later)

  adds_nobody_twice(edits)
}

spec fn is_above(both: Comparison, chart: Chart, employee: Text?, level: Int) -> Bool {
  any id: PersonId, person in both.staff.people {
    person.employee == employee and level_of(chart, id) < level
  }
}

// Nobody above `level` has a row under anyone who isn't.
spec fn is_closed_above(both: Comparison, chart: Chart, rows: [Row?], level: Int) -> Bool {
  every row in rows {
    if row is some(found)
        and found.manager is not none
        and is_above(both, chart, found.employee, level) {
      is_above(both, chart, found.manager, level)
    } else {
      true
    }
  }
}

// A chart's row leads to the level above its person, and they aren't above themselves.
proof fn row_leads_up(both: Comparison, chart: Chart, person: PersonId, level: Int) {
  require places_everyone(both, chart) and Int(person) < both.staff.people.size
  claim is_above(both, chart, row_in(both, chart, person).employee, level)
    == (level_of(chart, person) < level)
  claim row_in(both, chart, person).manager is none
    or level_of(chart, person) > level
    or is_above(both, chart, row_in(both, chart, person).manager, level)
}

proof fn stays_above(
  both: Comparison,
  chart: Chart,
  rows: [Row?],
  chain: [Text],
  level: Int,
  from: Int,
  to: Int,
) {
  require is_loop(rows, chain) and is_closed_above(both, chart, rows, level)
  require 0 <= from <= to < chain.size and is_above(both, chart, chain[from], level)
  claim is_above(both, chart, chain[to], level)
  decreases to

  if from < to { stays_above(both, chart, rows, chain, level, from, to - 1) }
}

// A loop that went through a chart's row would have to come back down from the levels above it.
proof fn is_in_no_loop(
  both: Comparison,
  chart: Chart,
  rows: [Row?],
  chain: [Text],
  person: PersonId,
  at: Int,
) {
  require places_everyone(both, chart) and Int(person) < both.staff.people.size
  require is_closed_above(both, chart, rows, level_of(chart, person))
  require is_loop(rows, chain) and 1 <= at < chain.size
  claim row_in(both, chart, person) != Row { employee: chain[at - 1], manager: chain[at] }

  level = level_of(chart, person)
  row_leads_up(both, chart, person, level)
  if is_above(both, chart, chain[at], level) {
    stays_above(both, chart, rows, chain, level, at, chain.size - 1)
    stays_above(both, chart, rows, chain, level, 0, at - 1)
  }
}

proof fn ends_with_no_loop(both: Comparison, chart: Chart, edits: [Edit], chain: [Text]) {
  require leads_to(both, chart, edits)
  claim not is_loop(rows_after(both, edits), chain) or has_kept_employee(both, chain)

  rows = rows_after(both, edits)
  if is_loop(rows, chain) and not has_kept_employee(both, chain) {
    // Without the kept rows, the loop is still there, and every row is the chart's.
    unkept = range_list(0, rows.size)
      .map(at => if person_at(both, edits, at) is none { none } else { rows[at] })
    prove every at, row in unkept {
      row is none or any id: PersonId, _ in both.staff.people { row == row_in(both, chart, id) }
    } by {
      row_ends_right(both, chart, edits, at)
    }

    prove every at in 1..chain.size {
      unkept.has(Row { employee: chain[at - 1], manager: chain[at] })
    } by {
      if rows.find(Row { employee: chain[at - 1], manager: chain[at] }) is some(found) {
        row_ends_right(both, chart, edits, found)
        prove unkept[found] == rows[found]
      }
    }

    chart_has_no_loop(both, chart, unkept, chain)
  }
}

proof fn chart_has_no_loop(both: Comparison, chart: Chart, rows: [Row?], chain: [Text]) {
  require places_everyone(both, chart)
  require every row in rows {
    row is none or any id: PersonId, _ in both.staff.people { row == row_in(both, chart, id) }
  }

  claim not is_loop(rows, chain)

  if is_loop(rows, chain) and both.staff.find(chain[0]) is some(person) {
    is_in_no_loop(both, chart, rows, chain, person, 1)
  }
}

spec fn leaves_alone_above(
  both: Comparison,
  chart: Chart,
  edits: [Edit],
  count: Int,
  level: Int,
) -> Bool {
  every at in max(count, 0)..edits.size {
    if whose_line(both, edits[at]) is some(person) {
      level <= level_of(chart, person)
    } else {
      true
    }
  }
}

// If no later edit touches the people above a level, their rows are already the chart's.
proof fn is_final_above(both: Comparison, chart: Chart, edits: [Edit], count: Int, level: Int) {
  require leads_to(both, chart, edits)
    and both.directory.kept.is_empty()
    and 0 <= count <= edits.size
  require leaves_alone_above(both, chart, edits, count, level)
  claim is_closed_above(both, chart, rows_after(both, edits[..count]), level)

  done = edits[..count]
  rows = rows_after(both, done)
  describe_rows(both, chart, done)
  prove every at, row in rows {
    if row is some(found)
        and found.manager is not none
        and is_above(both, chart, found.employee, level) {
      is_above(both, chart, found.manager, level)
    } else {
      true
    }
  } by {
    if at < both.directory.listings.size {
      original_is_final(both, chart, edits, count, level, ListingId(at))
    }
  }
}

proof fn original_is_final(
  both: Comparison,
  chart: Chart,
  edits: [Edit],
  count: Int,
  level: Int,
  id: ListingId,
) {
  require leads_to(both, chart, edits)
    and both.directory.kept.is_empty()
    and 0 <= count <= edits.size
  require leaves_alone_above(both, chart, edits, count, level)
    and Int(id) < both.directory.listings.size
  claim if original_after(both, chart, edits[..count], id) is some(row)
      and is_above(both, chart, row.employee, level) {
    owner_of(both, id) is some(person) and row == row_in(both, chart, person)
  }
}

// The only row that an edit can bring in is the chart's row for the person it gives a manager.
proof fn brings_in_one_row(both: Comparison, chart: Chart, before: [Edit], change: Edit, row: Row) {
  require are_right(both, chart, before) and is_right(both, chart, change)
  require rows_after(both, before + [change]).has(row)
  claim rows_after(both, before).has(row)
    or (given_a_manager(both, change) is some(person)
      and Int(person) < both.staff.people.size
      and row == row_in(both, chart, person))

  describe_rows(both, chart, before)
}

proof fn closes_no_loop(both: Comparison, chart: Chart, edits: [Edit], count: Int, chain: [Text]) {
  require leads_to(both, chart, edits) and 0 <= count < edits.size
  require both.directory.kept.is_empty() and are_in_order(both, chart, edits)
  claim if is_loop(rows_after(both, edits[..count + 1]), chain) {
    is_loop(rows_after(both, edits[..count]), chain)
  }

  after = rows_after(both, edits[..count + 1])
  if is_loop(after, chain) {
    prove every at in 1..chain.size {
      rows_after(both, edits[..count]).has(Row { employee: chain[at - 1], manager: chain[at] })
    } by {
      brings_in_one_row(both, chart, edits[..count], edits[count], Row {
        employee: chain[at - 1],
        manager: chain[at],
      })

      if given_a_manager(both, edits[count]) is some(person) {
        is_final_above(both, chart, edits, count + 1, level_of(chart, person))
        is_in_no_loop(both, chart, after, chain, person, at)
      }
    }
  }
}
