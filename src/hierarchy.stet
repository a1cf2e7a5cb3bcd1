// Who is listed under whom while a directory is being changed. Unlike a chart, it can have loops,
// duplicates and people who don't work here.
import ./staffing { PersonId, Staffing }

// A row's employee numbers.
pub data Link { employee: Text, manager: Text? }

pub fn Link.new(staff: Staffing, person: PersonId, manager: PersonId?) -> Link {
  Link {
    employee: staff.people[person].employee,
    manager: manager.map(id => staff.people[id].employee),
  }
}

// `searched` has everyone above anyone in it, so a search can stop there. Changes mostly go from
// the top down, and then it lasts from one to the next.
pub type Hierarchy {
  pub readonly rows: List<Link> = [],
  rows_of: Map<Text, List<Size>> = Map(),
  pub readonly searched: Set<Text> = Set(),
}
  claim every at, row in @rows { @rows_of.get(row.employee) is some(own) and own.has(at) }
  claim is_closed(@rows, @searched)

pub spec fn is_closed(rows: [Link], employees: Set<Text>) -> Bool {
  every row in rows {
    if row.manager is some(manager) and employees.has(row.employee) {
      employees.has(manager)
    } else {
      true
    }
  }
}

// True if the link's manager is among those searched and its employee isn't.
pub spec fn Link.leads_into(self, searched: Set<Text>) -> Bool {
  not searched.has(@employee)
    and if @manager is some(manager) { searched.has(manager) } else { true }
}

pub fn Hierarchy.new() -> Hierarchy { Hierarchy {} }

pub fn Hierarchy.add(edit self, link: Link) {
  claim @rows == old @rows + [link]
  claim if not (old @searched).has(link.employee) { identical(@searched, old @searched) }

  if link.manager is not none and @searched.has(link.employee) { @searched = Set() }

  @rows_of.get_or_insert(link.employee, []).push(@rows.size)
  @rows.push(link)
}

pub fn Hierarchy.set_manager(edit self, row: Size, manager: Text?) {
  claim row < @rows.size
    and @rows
      == (old @rows).with_item_at(row, Link { employee: (old @rows)[row].employee, manager })
  claim if manager is none or not (old @searched).has(@rows[row].employee) {
    identical(@searched, old @searched)
  }

  if manager is not none and @searched.has(@rows[row].employee) { @searched = Set() }

  @rows[row].manager = manager
}

// Changes an employee's first row, or adds one if they have none.
pub fn Hierarchy.put(edit self, link: Link) {
  match @rows_of.get(link.employee)?.first() {
    some(row) => @set_manager(row, link.manager)
    none => @add(link)
  }
}

// Returns true if none of the links' employees is at or above any of their managers. Then no loop
// can go through them.
pub fn Hierarchy.can_take(edit self, links: [Link]) -> Bool {
  claim identical(@rows, old @rows)
  claim if result {
    every link in links { link.leads_into(@searched) }
  }

  if links.any(link => @searched.has(link.employee)) { @searched = Set() }

  var pending = links.filter_map(link => link.manager)
  while pending.pop() is some(employee) {
    invariant every row in @rows {
      if row.manager is some(manager) and @searched.has(row.employee) {
        @searched.has(manager) or pending.has(manager)
      }
    }

    invariant every link in links {
      if link.manager is some(manager) { @searched.has(manager) or pending.has(manager) }
    }

    if not @searched.add(employee) { continue }

    pending.append(managers_in(@rows, @rows_of.get(employee) else []))
  }

  links.all(link => not @searched.has(link.employee))
}

fn managers_in(rows: [Link], own: [Size]) -> List<Text> {
  claim every at in own {
    at < rows.size and if rows[at].manager is some(manager) { result.has(manager) } else { true }
  }

  own.filter_map(at => rows[at].manager)
}
