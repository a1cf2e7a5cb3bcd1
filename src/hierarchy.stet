// Who is listed under whom while a directory is being changed. Unlike a chart, it can have loops,
// duplicates and people who don't work here.
import ./staffing { PersonId, Staffing }

// A row's employee numbers.
pub data Link { employee: Text, manager: Text? }

pub fn Link.new(staff: Staffing, person: PersonId, manager: PersonId?) -> Link {
  Link {
    employee: staff.people[person].employee,
    manager: manager.map(id => staff.people[id].employee),
  }
}

// `searched` has everyone above anyone in it, so a search can stop there. Changes mostly go from
// the top down, and then it lasts from one to the next.
pub type Hierarchy {
  pub readonly rows: List<Link> = [],
  rows_of: Map<Text, List<Size>> = Map(),
  pub readonly searched: Set<Text> = Set(),
}

pub fn Hierarchy.new() -> Hierarchy { Hierarchy {} }

pub fn Hierarchy.add(edit self, link: Link) {
  if link.manager is not none and @searched.has(link.employee) { @searched = Set() }

  @rows_of.get_or_insert(link.employee, []).push(@rows.size)
  @rows.push(link)
}

pub fn Hierarchy.set_manager(edit self, row: Size, manager: Text?) {
  if manager is not none and @searched.has(@rows[row].employee) { @searched = Set() }

  @rows[row].manager = manager
}

// Returns true if none of the links' employees is at or above any of their managers. Then no loop
// can go through them.
pub fn Hierarchy.can_take(edit self, links: [Link]) -> Bool {
  if links.any(link => @searched.has(link.employee)) { @searched = Set() }

  var pending = links.filter_map(link => link.manager)
  while pending.pop() is some(employee) {
    if not @searched.add(employee) { continue }

    for row in @rows_of.get(employee) else [] {
      if @rows[row].manager is some(manager) { pending.push(manager) }
    }
  }

  links.all(link => not @searched.has(link.employee))
}
