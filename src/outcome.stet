// The rules about the directory that a plan's edits leave, at the end and along the way.
part proofs/outcome

import ./chart { Chart }
import ./comparison { Comparison }
import ./directory { ListingId }
import ./plan { Edit }
import ./plan_rules {
  add_nobody_twice, added_person, are_in_order, are_right, edits_in, given_a_manager, is_kept,
  is_right, leads_to, level_of, manager_of, owner_of, places_everyone, whose_line,
}
import ./staffing { PersonId }
import ./staffing_rules { employee_of }

// The cells of a row that make up the hierarchy and the headcount.
pub spec data Row { employee: Text?, manager: Text? }

// The directory's rows after some edits. One that was removed is none.
pub spec fn rows_after(both: Comparison, edits: [Edit]) -> [Row?] {
  last = edits.last() else return both.directory.listings.map(row => some(Row {
    employee: row.employee,
    manager: row.manager,
  }))

  rows = rows_after(both, edits[..edits.size - 1])
  match last {
    :add(person, _, manager) => rows + [
      some(Row {
        employee: employee_of(both.staff, person),
        manager: employee_of(both.staff, manager),
      }),
    ]
    :set_team(_, _) => rows
    :set_manager(id, manager) => if rows.get(Int(id)) is some(some(row)) {
      rows.with_item_at(Int(id), Row {
        employee: row.employee,
        manager: employee_of(both.staff, manager),
      })
    } else {
      rows
    }
    :remove(id) => if Int(id) < rows.size { rows.with_item_at(Int(id), none) } else { rows }
  }
}

// Each employee in `chain` has a row under the next, and it ends where it began. Any row counts,
// even a duplicate.
pub spec fn is_loop(rows: [Row?], chain: [Text]) -> Bool {
  chain.size >= 2 and chain[0] == chain[chain.size - 1] and every at in 1..chain.size {
    rows.has(Row { employee: chain[at - 1], manager: chain[at] })
  }
}

// Any loop that's there after an edit was there before it.
pub proof fn no_edit_creates_a_loop(both: Comparison, count: Int, chain: [Text]) {
  claim if plan.make(both) returns planned {
    edits = edits_in(planned.steps)
    if 0 <= count < edits.size and is_loop(rows_after(both, edits[..count + 1]), chain) {
      is_loop(rows_after(both, edits[..count]), chain)
    }
  }

  if plan.make(both) returns planned
      and both.directory.kept.is_empty()
      and 0 <= count < edits_in(planned.steps).size {
    closes_no_loop(both, planned.chart, edits_in(planned.steps), count, chain)
  }
}

// The only loops that can stay are those through a kept row.
pub proof fn no_loop_is_left(both: Comparison, chain: [Text]) {
  claim if plan.make(both) returns planned {
    not is_loop(rows_after(both, edits_in(planned.steps)), chain) or has_kept_employee(both, chain)
  }

  if plan.make(both) returns planned {
    ends_with_no_loop(both, planned.chart, edits_in(planned.steps), chain)
  }
}

spec fn has_kept_employee(both: Comparison, chain: [Text]) -> Bool {
  any employee, _ in both.directory.kept { chain.has(employee) }
}

// No edit changes or removes a kept row, not even its team, which `rows_after` leaves out.
pub proof fn kept_rows_are_left_alone(both: Comparison) {
  claim if plan.make(both) returns planned {
    every change in edits_in(planned.steps) {
      not (change is :set_team(id, _) | :set_manager(id, _) | :remove(id) and is_kept(both, id))
    }
  }
}

pub proof fn nobody_is_listed_twice(both: Comparison) {
  claim if plan.make(both) returns planned {
    has_no_repeat(rows_after(both, edits_in(planned.steps)))
  }

  if plan.make(both) returns planned {
    ends_with_no_repeat(both, planned.chart, edits_in(planned.steps))
  }
}

spec fn has_no_repeat(rows: [Row?]) -> Bool {
  every later in 0..rows.size {
    every earlier in 0..later {
      if rows[earlier] is some(a) and rows[later] is some(b) {
        a.employee != b.employee
      } else {
        true
      }
    }
  }
}

// Every row is a kept one, or that of one of the staff, under their manager in the chart. Only a
// visitor or someone on loan to another department may have none.
pub proof fn the_directory_is_the_chart(both: Comparison) {
  claim if plan.make(both) returns planned {
    shows_chart(both, planned.chart, rows_after(both, edits_in(planned.steps)))
  }

  if plan.make(both) returns planned { ends_at_chart(both, planned.chart, edits_in(planned.steps)) }
}

spec fn shows_chart(both: Comparison, chart: Chart, rows: [Row?]) -> Bool {
  (every at, row in rows {
    row is none
      or row == kept_row(both, at)
      or any id: PersonId, _ in both.staff.people { row == row_in(both, chart, id) }
  })
    and every id: PersonId, person in both.staff.people {
      person.is_visitor() or person.is_lent_outside() or has_row(both, chart, rows, id)
    }
}

spec fn has_row(both: Comparison, chart: Chart, rows: [Row?], person: PersonId) -> Bool {
  if both.matches.get(person) is some(found) and is_kept(both, found.listing) {
    rows.has(kept_row(both, Int(found.listing)))
  } else {
    rows.has(row_in(both, chart, person))
  }
}

// Returns one of the original rows, if it's kept.
spec fn kept_row(both: Comparison, at: Int) -> Row? {
  listing = try both.directory.listings.get(at)
  if Int(try both.directory.kept.get(listing.employee)) != at { return none }
  Row { employee: listing.employee, manager: listing.manager }
}

spec fn row_in(both: Comparison, chart: Chart, person: PersonId) -> Row {
  Row {
    employee: employee_of(both.staff, person),
    manager: employee_of(both.staff, manager_of(chart, person)),
  }
}
