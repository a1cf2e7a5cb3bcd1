// Pairs the directory's teams with official units through their members, and finds the teams that
// were renamed, merged, split or closed.
import ./comparison { Comparison }
import ./directory { ListingId, TeamId }
import ./positions { UnitId }
import ./staffing { PersonId }

// People in one of the directory's teams who belong together under another unit's name.
pub data Transfer { team: TeamId, unit: UnitId, people: List<PersonId> }

pub type Regrouping =
  | renamed(Transfer)
  | merged(UnitId, teams: List<TeamId>, List<Transfer>)
  | split(TeamId, List<Transfer>)
  | closed(TeamId, to_remove: List<ListingId>)

pub data Pairing {
  regroupings: List<Regrouping> = [],
  // The unit that each person's listing stands for. Someone who is in the wrong team alone has
  // none.
  unit_shown: Map<PersonId, UnitId> = Map(),
  unit_sizes: Map<UnitId, Int>,  // How many listings are evidence for each unit.
  removed: Set<ListingId> = Set(),
}

// Returns true if the directory has someone in their assignment's team, or has dropped them for a
// loan to another department.
pub fn Pairing.shows_away(self, both: Comparison, person: PersonId) -> Bool {
  unit = @unit_shown.get(person) else return both.is_gone_on_loan(person)
  both.staff.people[person].seats.all(seat => seat.is_temporary or seat.unit != unit)
}

// Who is in one of the directory's teams.
type Members {
  employees: Set<Text> = Set(),
  people: List<PersonId> = [],
  to_remove: List<ListingId> = [],
  votes: Map<UnitId, Int> = Map(),
}

pub fn is_majority(part: Int, whole: Int) -> Bool { part > whole - part }

pub fn pair(both: Comparison) -> Pairing {
  members_of = gather(both)
  var unit_sizes = Map<UnitId, Int>()
  for _, members in members_of {
    for unit, votes in members.votes { unit_sizes.get_or_insert(unit, 0) += votes }
  }

  var pairing = Pairing { unit_sizes }, absorbed = Map<UnitId, List<Transfer>>()
  for team, members in members_of {
    named = both.directory.teams[team].unit
    transfers = pairing.assign(both, team, members, destinations(named, members, unit_sizes))
    if transfers is [only] and is_whole_team(named, members, only.unit) {
      absorbed.get_or_insert(only.unit, []).push(only)
    } else if not transfers.is_empty() {
      pairing.regroupings.push(:split(team, transfers))
    } else if named is none {
      pairing.regroupings.push(:closed(team, members.to_remove))
      pairing.removed.extend(members.to_remove)
    }
  }

  for unit, transfers in absorbed {
    var teams = transfers.map(transfer => transfer.team)
    if both.directory.team_named_for(unit) is some(own) and members_of[own].votes.has(unit) {
      teams.push(own)
    }

    pairing.regroupings.push(
      if teams.size > 1 { :merged(unit, teams, transfers) } else { :renamed(transfers[0]) }
    )
  }

  pairing
}

fn gather(both: Comparison) -> Map<TeamId, Members> {
  var members_of = Map<TeamId, Members>()
  for id: ListingId, listing in both.directory.listings {
    edit members = members_of.get_or_insert(both.directory.team_of(id), Members {})
    members.employees.add(listing.employee)
    if both.staff.find(listing.employee) is some(person) and both.matches[person].listing == id {
      members.people.push(person)
      if vote(both, person, id) is some(unit) { members.votes.increment(unit) }
    } else {
      members.to_remove.push(id)
    }
  }

  members_of
}

// Returns the unit that a listing is evidence for. Someone with seats in two units could be listed
// for either, so they only count if the team's name says which.
fn vote(both: Comparison, person: PersonId, listing: ListingId) -> UnitId? {
  if both.names_own_unit(person, listing) { return both.directory.named_unit(listing) }

  seats = both.staff.people[person].seats
  if seats.all(seat => seat.unit == seats[0].unit) { seats[0].unit } else { none }
}

// Returns the other units that have most of a team's people, or most of whose people are in it. One
// person is only enough if the team's name means nothing.
fn destinations(named: UnitId?, members: Members, unit_sizes: Map<UnitId, Int>) -> Set<UnitId> {
  var units = Set<UnitId>()
  for unit, votes in members.votes {
    if unit == named { continue }

    is_most_of_team = is_majority(votes, members.employees.size) and (votes > 1 or named is none)
    is_most_of_unit = is_majority(votes, unit_sizes[unit]) and votes > 1
    if is_most_of_team or is_most_of_unit { units.add(unit) }
  }

  units
}

fn is_whole_team(named: UnitId?, members: Members, unit: UnitId) -> Bool {
  keeps_anyone = named is some(own) and members.votes.has(own)
  not keeps_anyone and is_majority(members.votes[unit], members.votes.values().sum())
}

// Records which unit each of a team's people is shown in, and returns those who go to `units`.
fn Pairing.assign(
  edit self,
  both: Comparison,
  team: TeamId,
  members: Members,
  units: Set<UnitId>,
) -> List<Transfer> {
  var leaving = Map<UnitId, List<PersonId>>()
  for person in members.people {
    found = both.staff.people[person]
    if both.directory.teams[team].unit is some(named) and found.seat_in(named) is not none {
      @unit_shown[person] = named
    } else if found.seats.first_where(seat => units.has(seat.unit)) is some(seat) {
      @unit_shown[person] = seat.unit
      leaving.get_or_insert(seat.unit, []).push(person)
    }
  }

  leaving.map((unit, people) => Transfer { team, unit, people })
}
