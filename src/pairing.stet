// Pairs the directory's teams with official units through their members, and finds the teams that
// were renamed, merged, split or closed.
import ./comparison { Comparison }
import ./directory { ListingId, TeamId }
import ./jobs { Job }
import ./lines { Line }
import ./namesakes
import ./positions { NameId, Tree, UnitId }
import ./staffing { PersonId }
import ./staffing_rules { is_explained }

// People in one of the directory's teams who belong together under another official name.
// `people` leaves out those whose rows are kept, or whose team is corrected alone.
pub data Transfer { team: TeamId, name: NameId, people: List<PersonId> }

pub type Regrouping =
  | renamed(Transfer)
  | merged(NameId, teams: List<TeamId>, List<Transfer>)
  | split(TeamId, List<Transfer>)
  | closed(TeamId, to_remove: List<ListingId>)

pub data Pairing {
  regroupings: List<Regrouping> = [],
  // The unit that each person's listing stands for. Someone who is in the wrong team alone has
  // none.
  unit_shown: Map<PersonId, UnitId> = Map(),
  unit_sizes: Map<UnitId, Int>,  // How many listings are evidence for each unit.
  removed: Set<ListingId> = Set(),
  // Those whose acting appointment explains a line to them.
  acting_managers: Set<PersonId> = Set(),
}

// Returns the job that a person's row is for, once their team is regrouped.
pub fn Pairing.job_of(self, both: Comparison, id: PersonId) -> Job {
  person = both.staff.people[id]
  if person.seats.size == 1 { return :open }

  listing = both.matches.get(id)?.listing else return :open
  shown = @unit_shown.get(id).map(unit => both.staff.tree.name_of(unit))
  if shown is none or shown == both.directory.official_name(listing) {
    return both.directory.job_of(listing)
  }

  Job.of(person, person.seats.filter(seat => both.staff.tree.name_of(seat.unit) == shown))
}

// Returns the line that the directory shows for a person, if it needs no correction by itself.
pub fn Pairing.accepted_line(self, both: Comparison, person: PersonId) -> Line? {
  claim if result is some(found) { is_explained(both.staff, person, found.manager) }

  both.line_for(person, @job_of(both, person))
}

// Returns true if the directory has someone in their assignment's team, or has dropped them for a
// loan to another department.
pub fn Pairing.shows_away(self, both: Comparison, person: PersonId) -> Bool {
  unit = @unit_shown.get(person) else return both.is_gone_on_loan(person)
  both.staff.people[person].seats.all(seat => seat.is_temporary or seat.unit != unit)
}

// Returns true if only a person's assignment accounts for their team or their line.
pub fn Pairing.shows_assigned(self, both: Comparison, person: PersonId) -> Bool {
  if both.staff.people[person].assignment is none { return false }
  if @shows_away(both, person) { return true }

  line = @accepted_line(both, person) else return false
  both.staff.people[person].seats.all(
    seat => seat.is_temporary or not lines.allows(both.staff, person, seat, line.manager)
  )
}

// Who is in one of the directory's teams.
type Members {
  employees: Set<Text> = Set(),
  people: List<(PersonId, UnitId?)> = [],  // Each has the unit that they count for, if any.
  to_remove: List<ListingId> = [],
  has_kept_outsider: Bool = false,  // A row is kept for someone who doesn't work here.
  votes: Map<UnitId, Int> = Map(),
  votes_by_name: Map<NameId, Int> = Map(),
}

pub fn is_majority(part: Int, whole: Int) -> Bool { part > whole - part }

// A closed team only loses listings that are surplus, and `removed` has no others.
pub spec fn Pairing.removes_surplus(self, both: Comparison) -> Bool {
  (every regrouping in @regroupings {
    if regrouping is :closed(_, to_remove) {
      every id in to_remove { both.is_surplus(id) }
    }
  })
    and every id in @removed {
      any regrouping in @regroupings { regrouping is :closed(_, to_remove) and to_remove.has(id) }
    }
}

pub spec fn leaves_out_kept(both: Comparison, transfer: Transfer) -> Bool {
  every person in transfer.people { not both.is_kept(person) }
}

pub spec fn Regrouping.leaves_out_kept(self, both: Comparison) -> Bool {
  match self {
    :renamed(transfer) => leaves_out_kept(both, transfer)
    :merged(_, _, transfers) | :split(_, transfers) => every transfer in transfers {
      leaves_out_kept(both, transfer)
    }
    :closed(_, _) => true
  }
}

pub fn pair(both: Comparison) -> Pairing {
  claim result.removes_surplus(both)
  claim every regrouping in result.regroupings { regrouping.leaves_out_kept(both) }

  members_of = gather(both)
  var unit_sizes = Map<UnitId, Int>()
  for _, members in members_of {
    for unit, votes in members.votes { unit_sizes.get_or_insert(unit, 0) += votes }
  }

  var pairing = Pairing { unit_sizes }
  var absorbed = Map<UnitId, List<Transfer>>()
  for team, members in members_of {
    invariant every regrouping in pairing.regroupings { regrouping.leaves_out_kept(both) }

    named = both.directory.teams[team].name
    successor = successor_name(named, members)
    units = destinations(both.staff.tree, named, successor, members, unit_sizes)
    leaving = pairing.assign(both, team, members, units)
    if leaving.is_empty() {
      if named is not none or is_left_open(both, members) { continue }
      pairing.regroupings.push(:closed(team, members.to_remove))
      pairing.removed.extend(members.to_remove)
    } else if leaving.all((_, transfer) => transfer.name == successor) {
      for unit, transfer in leaving { absorbed.get_or_insert(unit, []).push(transfer) }
    } else {
      parts = combined(leaving.values()).filter(part => not part.people.is_empty())
      if not parts.is_empty() { pairing.regroupings.push(:split(team, parts)) }
    }
  }

  pairing.regroupings.append(renamed_or_merged(both, members_of, absorbed))
  pairing.acting_managers = acting_managers(both, pairing)
  pairing
}

// Has some people's teams corrected alone. They still count in what happened to the team that they
// were listed in, but are shown in no unit, and don't go with it.
pub fn Pairing.set_apart(edit self, both: Comparison, people: Set<PersonId>) {
  proved require @removes_surplus(both)
  proved require every regrouping in @regroupings { regrouping.leaves_out_kept(both) }
  claim @removes_surplus(both)
  claim every regrouping in @regroupings { regrouping.leaves_out_kept(both) }

  if people.is_empty() { return }

  @regroupings = @regroupings.filter_map(regrouping => regrouping.without(people))
  @unit_shown.retain((person, _) => not people.has(person))
  @acting_managers = acting_managers(both, self)
}

// Returns none if nobody else is left to change.
fn Regrouping.without(self, people: Set<PersonId>) -> Regrouping? {
  claim every both: Comparison {
    if @leaves_out_kept(both) and result is some(left) { left.leaves_out_kept(both) }
  }

  match self {
    :renamed(transfer) => :renamed(try transfers_without([transfer], people).first())
    :merged(name, teams, transfers) => {
      left = transfers_without(transfers, people)
      if left.is_empty() { none } else { :merged(name, teams, left) }
    }
    :split(team, transfers) => {
      left = transfers_without(transfers, people)
      if left.is_empty() { none } else { :split(team, left) }
    }
    :closed(_, _) => self
  }
}

fn transfers_without(transfers: [Transfer], people: Set<PersonId>) -> List<Transfer> {
  claim every left in result {
    every person in left.people {
      any transfer in transfers { transfer.people.has(person) }
    }
  }

  transfers
    .map(transfer => Transfer {
      ..transfer,
      people: transfer.people.filter(each => not people.has(each)),
    })
    .filter(transfer => not transfer.people.is_empty())
}

// Returns true if closing a team would only remove kept rows, or only correct them one by one.
fn is_left_open(both: Comparison, members: Members) -> Bool {
  members.to_remove.is_empty()
    and (members.has_kept_outsider or members.people.all(((person, _)) => both.is_kept(person)))
}

fn acting_managers(both: Comparison, paired: Pairing) -> Set<PersonId> {
  var managers = Set<PersonId>()
  for person, _ in both.matches {
    line = paired.accepted_line(both, person) else continue
    if line.is_to_actor() and line.manager is some(manager) { managers.add(manager) }
  }

  managers
}

// A unit is merged if its own people are in several teams. Namesakes that are in the same team or
// teams share a finding.
fn renamed_or_merged(
  both: Comparison,
  members_of: Map<TeamId, Members>,
  absorbed: Map<UnitId, List<Transfer>>,
) -> List<Regrouping> {
  proved require every _, transfers in absorbed {
    every transfer in transfers { leaves_out_kept(both, transfer) }
  }

  claim every regrouping in result {
    regrouping is not :closed(_, _) and regrouping.leaves_out_kept(both)
  }

  var alike = Map<(NameId, List<TeamId>), List<Transfer>>()
  for unit, transfers in absorbed {
    invariant every _, parts in alike {
      every part in parts { leaves_out_kept(both, part) }
    }

    name = both.staff.tree.name_of(unit)
    var teams = transfers.map(transfer => transfer.team)
    if both.directory.team_named(name) is some(own) and members_of[own].votes.has(unit) {
      teams.push(own)
    }

    alike.get_or_insert((name, teams), []).extend(transfers)
  }

  alike.retain((_, parts) => parts.any(part => not part.people.is_empty()))
  alike.map(((name, teams), parts) => {
    transfers = combined(parts)
    if teams.size > 1 {
      Regrouping.merged(name, teams, transfers)
    } else {
      Regrouping.renamed(transfers[0])
    }
  })
}

// Joins the transfers that go from one team to namesakes, since they call for the same change.
fn combined(transfers: [Transfer]) -> List<Transfer> {
  claim every joined in result {
    every person in joined.people {
      any transfer in transfers { transfer.people.has(person) }
    }
  }

  transfers
    .group_by(transfer => (transfer.team, transfer.name))
    .map(((team, name), parts) => Transfer {
      team,
      name,
      people: parts.flat_map(part => part.people),
    })
}

fn gather(both: Comparison) -> Map<TeamId, Members> {
  claim every _, members in result {
    every id in members.to_remove { both.is_surplus(id) }
  }

  placed = namesakes.place(both, :units)
  seated = count_seated(both)
  var members_of = Map<TeamId, Members>()
  for id: ListingId, listing in both.directory.listings {
    edit members = members_of.get_or_insert(both.directory.team_of(id), Members {})
    members.employees.add(listing.employee)
    if both.staff.find(listing.employee) is some(person) and both.matches[person].listing == id {
      voted = placed.get(person)?.unit else vote(both, seated, person, id)
      members.people.push((person, voted))
      unit = voted else continue
      members.votes.increment(unit)
      members.votes_by_name.increment(both.staff.tree.name_of(unit))
    } else if both.directory.is_kept(id) {
      members.has_kept_outsider = true
    } else {
      members.to_remove.push(id)
    }
  }

  members_of
}

// Counts the people in each of the directory's teams who have a seat in each unit.
fn count_seated(both: Comparison) -> Map<(TeamId, UnitId), Int> {
  var seated = Map<(TeamId, UnitId), Int>()
  for person, found in both.matches {
    team = both.directory.team_of(found.listing)
    seats = both.staff.people[person].seats
    seated.increment((team, seats[0].unit))
    if seats is [away, usual] and away.unit != usual.unit { seated.increment((team, usual.unit)) }
  }

  seated
}

// Returns the unit that a listing is evidence for. Someone with seats in two units could be listed
// for either, so they only count if the team's name says which, or else its other people do.
fn vote(
  both: Comparison,
  seated: Map<(TeamId, UnitId), Int>,
  person: PersonId,
  listing: ListingId,
) -> UnitId? {
  seats = both.staff.people[person].seats
  if seats.all(seat => seat.unit == seats[0].unit) { return seats[0].unit }

  (team, named) = (both.directory.team_of(listing), both.directory.official_name(listing))
  [away, usual] = seats.map(seat => {
    (both.staff.tree.name_of(seat.unit) == named, seated[(team, seat.unit)])
  }) else panic("they have two seats")

  if away > usual { seats[0].unit } else if usual > away { seats[1].unit } else { none }
}

// Returns the official name that most of a team's people have, if none of them has the team's own.
fn successor_name(named: NameId?, members: Members) -> NameId? {
  if named is some(own) and members.votes_by_name.has(own) { return none }

  total = members.votes.values().sum()
  members.votes_by_name.entry_list().first_where(entry => is_majority(entry.value, total))?.key
}

// Returns the units of other names that have most of a team's people, or most of whose people are
// in it. One person is only enough if the team's name means nothing, or if the team goes as a whole
// to their unit and its namesakes.
fn destinations(
  tree: Tree,
  named: NameId?,
  successor: NameId?,
  members: Members,
  unit_sizes: Map<UnitId, Int>,
) -> Set<UnitId> {
  var units = Set<UnitId>()
  for unit, votes in members.votes {
    name = tree.name_of(unit)
    if name == named { continue }

    together = if name == successor { members.votes_by_name[name] } else { votes }
    is_most_of_team = is_majority(votes, members.employees.size) and (votes > 1 or named is none)
    is_most_of_unit = is_majority(votes, unit_sizes[unit]) and together > 1
    if is_most_of_team or is_most_of_unit { units.add(unit) }
  }

  units
}

// Records which unit each of a team's people is shown in, and returns those who go to `units`.
fn Pairing.assign(
  edit self,
  both: Comparison,
  team: TeamId,
  members: Members,
  units: Set<UnitId>,
) -> Map<UnitId, Transfer> {
  claim identical(@regroupings, old @regroupings) and identical(@removed, old @removed)
  claim every _, transfer in result { leaves_out_kept(both, transfer) }

  var leaving = Map<UnitId, Transfer>()
  for (person, voted) in members.people {
    if voted is some(own) and both.staff.tree.name_of(own) == both.directory.teams[team].name {
      @unit_shown[person] = own
      continue
    }

    // Someone with two seats goes with the unit that they count for, or else with either.
    seats = both.staff.people[person].seats.filter(seat => units.has(seat.unit))
    unit = seats.max_by(seat => seat.unit == voted)?.unit else continue
    name = both.staff.tree.name_of(unit)
    @unit_shown[person] = unit
    edit transfer = leaving.get_or_insert(unit, Transfer { team, name, people: [] })
    if not both.is_kept(person) { transfer.people.push(person) }
  }

  leaving
}
