// The directory's version of the organization: people listed under the names of teams.
import ./glossary { Glossary }
import ./positions { UnitId }
import ./sheet
import ./staffing { Staffing }

pub type ListingId = index of Directory.listings
pub type TeamId = index of Directory.teams

// One row of the file. `label` is the team's name as it's written there.
pub data Listing {
  line: Int,
  row_number: Size,
  employee: Text,
  name: Text,
  label: Text,
  manager: Text?,
}

// The labels that mean the same thing, and the official unit that they name, if any.
pub data Team { labels: List<Text>, unit: UnitId? }

pub type Directory {
  pub readonly listings: List<Listing>,
  pub readonly teams: List<Team> = [],
  by_label: Map<Text, TeamId> = Map(),
  by_unit: Map<UnitId, TeamId> = Map(),
}

pub fn Directory.team_of(self, listing: ListingId) -> TeamId { @by_label[listing.label] }

pub fn Directory.named_unit(self, listing: ListingId) -> UnitId? { @teams[@team_of(listing)].unit }

pub fn Directory.team_named_for(self, unit: UnitId) -> TeamId? { @by_unit.get(unit) }

// Returns the name to list a unit's people under: one that the directory already has for the unit,
// or else its official one.
pub fn Directory.label_for(self, staff: Staffing, unit: UnitId) -> Text {
  if @team_named_for(unit) is some(team) { team.labels[0] } else { staff.tree.units[unit].name }
}

pub fn parse(text: Str, staff: Staffing, glossary: Glossary) -> Directory {
  var directory = Directory { listings: read_listings(text) }

  var units_by_meaning = Map<Text, List<UnitId>>(), unnamed_teams = Map<Text, TeamId>()
  for id: UnitId, unit in staff.tree.units {
    units_by_meaning.get_or_insert(glossary.meaning(unit.name), []).push(id)
  }

  for label, members in directory.listings.group_by(listing => listing.label) {
    meaning = glossary.meaning(label)
    unit = staff.tree.find_unit(label)
      else choose_unit(staff, units_by_meaning.get(meaning) else [], members)

    new_team = TeamId(directory.teams.size)
    team = match unit {
      some(named) => directory.by_unit.get_or_insert(named, new_team)
      none => unnamed_teams.get_or_insert(meaning, new_team)
    }

    if team == new_team { directory.teams.push(Team { labels: [], unit }) }
    directory.teams[team].labels.push(label)
    directory.by_label[label] = team
  }

  directory
}

fn read_listings(text: Str) -> List<Listing> {
  var listings = List<Listing>()
  sheet.each_row(text, ["employee", "name", "team", "manager"], row => {
    listings.push(Listing {
      line: row.line,
      row_number: row.number,
      employee: row.required("employee"),
      name: row.required("name"),
      label: row.required("team"),
      manager: row.optional("manager"),
    })
  })

  listings
}

// If a label could be a translation of several units' names, its members decide among them.
fn choose_unit(staff: Staffing, candidates: [UnitId], members: [Listing]) -> UnitId? {
  people = members.filter_map(listing => staff.find(listing.employee))
  candidates.max_by(unit => people.count(person => staff.people[person].seat_in(unit) is not none))
}
