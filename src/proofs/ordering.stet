// Shows that an edit closes no loop if it leads from outside a set of employees into it, and no row
// leads out again.
part of ordering

// Any loop that's there after one of the edits was there before it.
pub spec fn create_no_loop(both: Comparison, edits: [Edit]) -> Bool {
  every count in 0..edits.size {
    every chain: List<Text> {
      if is_loop(rows_after(both, edits[..count + 1]), chain) {
        is_loop(rows_after(both, edits[..count]), chain)
      } else {
        true
      }
    }
  }
}

spec fn has_followed(links: [Link], both: Comparison, edits: [Edit]) -> Bool {
  create_no_loop(both, edits) and mirrors(links, both, rows_after(both, edits))
}

spec fn mirrors(links: [Link], both: Comparison, rows: [Row?]) -> Bool {
  links.size == rows.size
    and both.directory.listings.size <= links.size
    and (every at, listing in both.directory.listings { links[at].employee == listing.employee })
    and every at, row in rows {
      if row is some(found) {
        found.employee == links[at].employee and found.manager == links[at].manager
      } else {
        true
      }
    }
}

spec fn link_made(both: Comparison, change: Edit) -> Link? {
  match change {
    :add(person, _, manager) => Link {
      employee: try employee_of(both.staff, person),
      manager: employee_of(both.staff, manager),
    }
    :set_manager(id, manager) => Link {
      employee: (try both.directory.listings.get(Int(id))).employee,
      manager: employee_of(both.staff, manager),
    }
    :set_team(_, _) | :remove(_) => none
  }
}

spec fn leads_into(both: Comparison, change: Edit, searched: Set<Text>) -> Bool {
  change is :set_team(_, _) | :remove(_)
    or (link_made(both, change) is some(link) and link.leads_into(searched))
}

spec fn links_after(both: Comparison, links: [Link], change: Edit) -> [Link] {
  match change {
    :add(_, _, _) => if link_made(both, change) is some(link) { links + [link] } else { links }
    :set_manager(id, _) | :remove(id) => if links.get(Int(id)) is some(link) {
      links.with_item_at(Int(id), Link { ..link, manager: link_made(both, change)?.manager })
    } else {
      links
    }
    :set_team(_, _) => links
  }
}

proof fn follows_edit(
  both: Comparison,
  links: [Link],
  searched: Set<Text>,
  done: [Edit],
  change: Edit,
) {
  require has_followed(links, both, done) and leads_into(both, change, searched)
  require is_closed(links_after(both, links, change), searched)
  claim has_followed(links_after(both, links, change), both, done + [change])

  (before, after) = (rows_after(both, done), rows_after(both, done + [change]))
  mirrors_edit(both, links, searched, done, change)
  prove every chain: List<Text> {
    if is_loop(after, chain) { is_loop(before, chain) } else { true }
  } by {
    if is_loop(after, chain) {
      has_no_new_row(both, links_after(both, links, change), searched, before, after, chain)
    }
  }

  stays_safe(both, done, change)
}

proof fn stays_safe(both: Comparison, done: [Edit], change: Edit) {
  require create_no_loop(both, done)
  require every chain: List<Text> {
    if is_loop(rows_after(both, done + [change]), chain) {
      is_loop(rows_after(both, done), chain)
    } else {
      true
    }
  }

  claim create_no_loop(both, done + [change])
}

// Each row is an old one, or leads into `searched` from outside.
spec fn only_lead_into(before: [Row?], after: [Row?], searched: Set<Text>) -> Bool {
  every row in after {
    if row is some(Row { employee: some(employee), manager: some(manager) }) {
      before.has(row) or (not searched.has(employee) and searched.has(manager))
    } else {
      true
    }
  }
}

proof fn mirrors_edit(
  both: Comparison,
  links: [Link],
  searched: Set<Text>,
  done: [Edit],
  change: Edit,
) {
  require mirrors(links, both, rows_after(both, done)) and leads_into(both, change, searched)
  claim mirrors(links_after(both, links, change), both, rows_after(both, done + [change]))
  claim only_lead_into(rows_after(both, done), rows_after(both, done + [change]), searched)
}

// A loop that went through a new row would have to leave `searched` again.
proof fn has_no_new_row(
  both: Comparison,
  links: [Link],
  searched: Set<Text>,
  before: [Row?],
  after: [Row?],
  chain: [Text],
) {
  require mirrors(links, both, after) and is_closed(links, searched)
  require only_lead_into(before, after, searched) and is_loop(after, chain)
  claim is_loop(before, chain)

  prove every at in 1..chain.size {
    before.has(Row { employee: chain[at - 1], manager: chain[at] })
  } by {
    if searched.has(chain[at]) {
      stays_inside(both, links, searched, after, chain, at, chain.size - 1)
      stays_inside(both, links, searched, after, chain, 0, at - 1)
    }
  }
}

proof fn stays_inside(
  both: Comparison,
  links: [Link],
  searched: Set<Text>,
  rows: [Row?],
  chain: [Text],
  from: Int,
  to: Int,
) {
  require mirrors(links, both, rows) and is_closed(links, searched) and is_loop(rows, chain)
  require 0 <= from <= to < chain.size and searched.has(chain[from])
  claim searched.has(chain[to])
  decreases to

  if from < to {
    stays_inside(both, links, searched, rows, chain, from, to - 1)
  }
}
