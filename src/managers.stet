// Decides whom a manager cell means when several people go by its name. Every row's own name has
// to be matched first.
import ./directory { Directory, ListingId, TeamId }
import ./jobs { Job }
import ./known_names { KnownNames, Name }
import ./labels { Fit }
import ./lines
import ./matching { Row }
import ./staffing { PersonId, Staffing }

// Gives each such cell a manager who is right for the row's person, if there is one. There's a fit
// for each row.
pub fn match_if_right(edit rows: List<Row>, staff: Staffing, known: KnownNames, fits: [Fit]) {
  listed = Set.of(rows.filter_map(row => row.own.person))
  choices =
    List.filled_by(rows.size, at => choices_for(staff, known, listed, rows[at], fits[at].job))
  placed = without_loops(rows, listed, choices)
  for at, edit row in rows {
    if edit row.manager is some(manager) {
      manager.person = placed.get(at) else choices[at].first()
    }
  }
}

// Returns those whom a row's manager cell may mean, with the likeliest first.
fn choices_for(
  staff: Staffing,
  known: KnownNames,
  listed: Set<PersonId>,
  row: Row,
  job: Job,
) -> List<PersonId> {
  manager = row.manager else return []
  if not known.is_shared(manager.name) { return known.people_called(manager.name) }

  own = row.own.person else return []
  of_either_job = lines.all(staff, own)
    .sorted_by(line => line.explanation is not none)
    .filter_map(line => line.manager)
    .filter(person => known.names_of(person).has(manager.name))
  fitting = of_either_job.filter(person => job.fits(staff, own, person))
  right = if fitting.is_empty() { of_either_job } else { fitting }
  if right.any(person => listed.has(person)) { return right.filter(person => listed.has(person)) }

  // Someone who is left out for a loan can't be a manager.
  right.sorted_by(person => staff.people[person].is_lent_outside())
}

// Returns a choice for each row that can reach the top, working down from there. A row only gets a
// later choice when no more can be placed by their first. Otherwise a loop that's only in our
// reading would be corrected on every run, since the cell would be left with the same name.
fn without_loops(
  rows: [Row],
  listed: Set<PersonId>,
  choices: [List<PersonId>],
) -> Map<Size, PersonId> {
  var pending = Deque<(Size, PersonId?)>(), reports = Map<PersonId, List<Size>>()
  for at, managers in choices {
    if not managers.any(manager => listed.has(manager)) {
      pending.push_back((at, none))
      continue
    }

    for manager in managers { reports.get_or_insert(manager, []).push(at) }
  }

  // A loop through a kept row may stay, so the rows under one are worked down from that row.
  var kept = List<(Size, PersonId?)>()
  for at, row in rows {
    if row.is_marked { kept.push((at, none)) }
  }

  var placed = Map<Size, PersonId>()
  while (pending.pop_front() else kept.pop()) is some((at, above)) {
    if placed.has(at) { continue }
    if above is some(manager) { placed[at] = manager }

    person = rows[at].own.person else continue
    for below in reports.swap_remove(person) else [] {
      if choices[below][0] == person {
        pending.push_front((below, person))
      } else {
        pending.push_back((below, person))
      }
    }
  }

  placed
}

// Returns the name in a row's manager cell, if it's shared and has yet to be matched.
pub fn open_name(known: KnownNames, row: Row) -> Name? {
  manager = try row.manager
  if manager.person is none and known.is_shared(manager.name) { manager.name } else { none }
}

// Who is listed in one of the directory's teams, each with the index of their first row there.
type Members = Map<PersonId, Size>

// Gives each open cell the only one of its name who is listed in the row's team, if there is one.
// `directory` has to have been made from these rows.
pub fn match_in_team(edit rows: List<Row>, known: KnownNames, directory: Directory) {
  var teams = Map<TeamId, List<Size>>()
  for id: ListingId, _ in directory.listings {
    teams.get_or_insert(directory.team_of(id), []).push(Size(id))
  }

  for _, team in teams {
    found = managers_among(rows, known, team)
    for at in team {
      name = open_name(known, rows[at]) else continue
      if edit rows[at].manager is some(manager) { manager.person = found.get(name) }
    }
  }
}

fn managers_among(rows: [Row], known: KnownNames, team: [Size]) -> Map<Name, PersonId> {
  var members = Members(), by_name = Map<Name, List<PersonId>>()
  for at in team {
    person = rows[at].own.person else continue
    if members.has(person) { continue }

    members[person] = at
    for name in known.names_of(person) { by_name.get_or_insert(name, []).push(person) }
  }

  var found = Map<Name, PersonId>()
  for name in Set.of(team.filter_map(at => open_name(known, rows[at]))) {
    some([only]) = by_name.get(name) else continue

    // If they're under that name themselves, it's another's, and their team may have moved.
    if open_name(known, topmost(rows, members, only)) != name { found[name] = only }
  }

  found
}

// Returns the row at which a member's lines leave the team, or can't be followed any further.
fn topmost(rows: [Row], members: Members, start: PersonId) -> read Row {
  var person = start, seen = Set<PersonId>()
  while seen.add(person)
      and rows[members[person]].manager?.person is some(above)
      and members.has(above) {
    person = above
  }

  rows[members[person]]
}
