// Says whether the directory has someone in a given unit's team. Their label isn't enough, since
// it may cover that unit's namesakes too.
import ./comparison { Comparison }
import ./directory { ListingId, TeamId }
import ./pairing { Pairing }
import ./positions { NameId, UnitId }

pub type Roster {
  listings: Map<(TeamId, Text), ListingId> = Map(),
  // The units of one name that a manager is in, or that belong directly under them.
  units_at: Map<(TeamId, NameId, Text?), Set<UnitId>> = Map(),
}

pub fn Roster.new(both: Comparison, paired: Pairing) -> Roster {
  // `units_at` is only needed for the managers of people who are shown in no unit.
  var roster = Roster {}, needed = Set<Text?>()
  for id: ListingId, listing in both.directory.listings {
    roster.listings[(both.directory.team_of(id), listing.employee)] = id
    if unit_shown(both, paired, listing.employee) is none { needed.add(listing.manager) }
  }

  for person, unit in paired.unit_shown {
    for manager in [some(person), both.staff.current_manager(person)] {
      employee = manager.map(id => both.staff.people[id].employee)
      if not needed.has(employee) { continue }

      team = both.directory.team_of(both.matches[person].listing)
      roster.units_at.get_or_insert((team, both.staff.tree.name_of(unit), employee), Set())
        .add(unit)
    }
  }

  roster
}

// Returns true if an employee is listed in `team`, and not with a namesake of `unit`. Someone who
// has left or is in the wrong team is placed by the manager that they're listed under.
pub fn Roster.has(
  self,
  both: Comparison,
  paired: Pairing,
  team: TeamId,
  unit: UnitId,
  employee: Str,
) -> Bool {
  listing = @listings.get((team, copy employee)) else return false
  tree = both.staff.tree
  if unit_shown(both, paired, employee) is some(shown) {
    return not tree.are_namesakes(shown, unit)
  }

  units = @units_at.get((team, tree.name_of(unit), both.listing(listing).manager)) else return true
  units.has(unit)
}

// Returns the manager that an employee is listed under in `team`.
pub fn Roster.manager_of(self, both: Comparison, team: TeamId, employee: Str) -> Text? {
  both.listing(try @listings.get((team, copy employee))).manager
}

fn unit_shown(both: Comparison, paired: Pairing, employee: Str) -> UnitId? {
  paired.unit_shown.get(try both.staff.find(employee))
}
