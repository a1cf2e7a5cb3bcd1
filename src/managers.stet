// Decides whom a manager cell means when several people go by its name. Every row's own name has
// to be matched first.
import ./directory { Directory, Listing, ListingId, TeamId }
import ./known_names { KnownNames, Name, is_placeholder }
import ./labels { Labels }
import ./lines
import ./staffing { PersonId, Staffing }

// Gives each such cell a manager who is right for the row's person, if there is one.
pub fn match_if_right(
  edit listings: List<Listing>,
  staff: Staffing,
  known: KnownNames,
  labels: Labels,
) {
  if listings.all(listing => listing.shared_manager is none) { return }

  people = listings.map(listing => staff.find(listing.employee))
  listed = Set.of(people.filter_map(person => person))
  choices = List.filled_by(listings.size, at => {
    choices_for(staff, known, labels, listed, listings[at], people[at])
  })

  placed = without_loops(listings, people, listed, choices)
  for at, edit listing in listings {
    if listing.shared_manager is none { continue }

    manager = placed.get(at) else choices[at].first() else continue
    listing.manager = staff.people[manager].employee
  }
}

// Returns those whom the manager cell in a person's row may mean, with the likeliest first.
fn choices_for(
  staff: Staffing,
  known: KnownNames,
  labels: Labels,
  listed: Set<PersonId>,
  listing: Listing,
  person: PersonId?,
) -> List<PersonId> {
  name = listing.shared_manager else {
    only = staff.find(listing.manager else return []) else return []
    return [only]
  }

  own = person else return []
  of_either_job = lines.all(staff, own)
    .sorted_by(line => line.explanation is not none)
    .filter_map(line => line.manager)
    .filter(manager => known.names_of(manager).has(name))
  job = labels.job_of(staff, own, listing.label)
  fitting = of_either_job.filter(manager => job.fits(staff, own, manager))
  right = if fitting.is_empty() { of_either_job } else { fitting }
  if right.any(manager => listed.has(manager)) {
    return right.filter(manager => listed.has(manager))
  }

  // Someone who is left out for a loan can't be a manager.
  right.sorted_by(manager => staff.people[manager].is_lent_outside())
}

// Returns a choice for each row that can reach the top, working down from there. A row only gets a
// later choice when no more can be placed by their first. Otherwise a loop that's only in our
// reading would be corrected on every run, since the cell would be left with the same name.
fn without_loops(
  listings: [Listing],
  people: [PersonId?],
  listed: Set<PersonId>,
  choices: [List<PersonId>],
) -> Map<Size, PersonId> {
  var pending = Deque<(Size, PersonId?)>(), reports = Map<PersonId, List<Size>>()
  for at, managers in choices {
    if not managers.any(manager => listed.has(manager)) {
      pending.push_back((at, none))
      continue
    }

    for manager in managers { reports.get_or_insert(manager, []).push(at) }
  }

  // A loop through a kept row may stay, so the rows under one are worked down from that row.
  var kept = List<(Size, PersonId?)>()
  for at, listing in listings {
    if listing.is_marked { kept.push((at, none)) }
  }

  var placed = Map<Size, PersonId>()
  while (pending.pop_front() else kept.pop()) is some((at, above)) {
    if placed.has(at) { continue }
    if above is some(manager) { placed[at] = manager }

    person = people[at] else continue
    for below in reports.swap_remove(person) else [] {
      if choices[below][0] == person {
        pending.push_front((below, person))
      } else {
        pending.push_back((below, person))
      }
    }
  }

  placed
}

// Returns the name in a row's manager cell, if it's shared and has yet to be matched.
pub fn open_name(listing: Listing) -> Name? {
  if is_placeholder(try listing.manager) { listing.shared_manager } else { none }
}

// A person's first row in one of the directory's teams, and the manager that it's been matched to.
type Member { row: Size, manager: PersonId? }

// Gives each open cell the only one of its name who is listed in the row's team, if there is one.
// `directory` has to have been made from these listings.
pub fn match_in_team(
  edit listings: List<Listing>,
  staff: Staffing,
  known: KnownNames,
  directory: Directory,
) {
  var teams = Map<TeamId, List<Size>>()
  for id: ListingId, _ in directory.listings {
    teams.get_or_insert(directory.team_of(id), []).push(Size(id))
  }

  for _, team in teams {
    found = managers_among(listings, staff, known, team)
    for at in team {
      manager = found.get(open_name(listings[at]) else continue) else continue
      listings[at].manager = staff.people[manager].employee
    }
  }
}

fn managers_among(
  listings: [Listing],
  staff: Staffing,
  known: KnownNames,
  team: [Size],
) -> Map<Name, PersonId> {
  open_names = Set.of(team.filter_map(at => open_name(listings[at])))
  if open_names.is_empty() { return Map() }

  var members = Map<PersonId, Member>(), by_name = Map<Name, List<PersonId>>()
  for row in team {
    person = staff.find(listings[row].employee) else continue
    if members.has(person) { continue }

    manager = if listings[row].manager is some(employee) { staff.find(employee) } else { none }
    members[person] = Member { row, manager }
    for name in known.names_of(person) { by_name.get_or_insert(name, []).push(person) }
  }

  var found = Map<Name, PersonId>()
  for name in open_names {
    some([only]) = by_name.get(name) else continue

    // If they're under that name themselves, it's another's, and their team may have moved.
    if open_name(listings[topmost_row(members, only)]) != name { found[name] = only }
  }

  found
}

// Returns the row at which a member's lines leave the team, or can't be followed any further.
fn topmost_row(members: Map<PersonId, Member>, start: PersonId) -> Size {
  var person = start, seen = Set<PersonId>()
  while seen.add(person) and members[person].manager is some(above) and members.has(above) {
    person = above
  }

  members[person].row
}
