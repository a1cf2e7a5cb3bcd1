// The directory's version of the organization: people listed under the names of teams.
import ./assignments { Assignment }
import ./employees { Number }
import ./glossary { Glossary }
import ./jobs { Job }
import ./known_names { KnownNames, Name }
import ./labels { Fit, Labels }
import ./positions { NameId }
import ./sheet
import ./staffing { PersonId, Staffing }

pub type ListingId = index of Directory.listings
pub type TeamId = index of Directory.teams

// What the file identifies people by. `right_teams` has the official names that each label is right
// for.
pub type Identifier = number | full_name(KnownNames, right_teams: Map<Text, List<NameId>>)

const columns_by_number: [Str] = ["employee", "name", "team", "manager"]
pub const columns_by_name: [Str] = ["name", "team", "manager"]

pub fn Identifier.columns(self) -> [Str] {
  match self {
    :number => columns_by_number
    :full_name(_, _) => columns_by_name
  }
}

// Returns true if a cell that's meant for this person could be read as another.
pub fn Identifier.is_shared(self, person: PersonId) -> Bool {
  :full_name(known, _) = self else return false
  known.names_of(person).any(name => known.is_shared(name))
}

// One row of the file. `label` is the team's name as it's written there. If the file has no
// numbers, these are the numbers that its names were matched to, or else their placeholders.
pub data Listing {
  line: Int,
  row_number: Size,
  employee: Number,
  name: Text,
  label: Text,
  manager: Number?,
  shared_manager: Name? = none,  // The name in that cell, if several people go by it.
  is_marked: Bool,
}

// The labels that mean the same thing, and the official name that they stand for, if any. They're
// right for every unit of that name. A label that translates several names may be in several teams.
pub data Team { labels: List<Text>, name: NameId? }

pub type Directory {
  pub readonly identifier: Identifier,
  pub readonly listings: List<Listing>,
  pub readonly kept: Map<Number, ListingId>,  // Each employee's first marked listing.
  pub readonly teams: List<Team> = [],
  others_written: Map<Number, Text>,
  by_listing: SideTable<ListingId, TeamId> = SideTable.new(),
  by_name: Map<NameId, TeamId> = Map(),
  jobs: Map<ListingId, Job> = Map(),  // Only those that aren't open.
}

pub fn Directory.is_kept(self, id: ListingId) -> Bool { @kept.get(@listings[id].employee) == id }

pub fn Directory.has_kept_row(self, employee: Str) -> Bool { @kept.has(employee) }

pub fn Directory.with_none_kept(self) -> Directory { Directory { ..self, kept: Map() } }

pub fn Directory.team_of(self, listing: ListingId) -> TeamId { @by_listing[listing] }

pub fn Directory.official_name(self, listing: ListingId) -> NameId? {
  @teams[@team_of(listing)].name
}

// Returns the job that a listing is for, going by its label.
pub fn Directory.job_of(self, listing: ListingId) -> Job { @jobs.get(listing) else :open }

pub fn Directory.team_named(self, name: NameId) -> TeamId? { @by_name.get(name) }

// Returns the label to list people under: one that the directory already has for an official name,
// or else that name itself.
pub fn Directory.label_for(self, staff: Staffing, name: NameId) -> Text {
  if @team_named(name) is some(team) { team.labels[0] } else { staff.tree.unit_names[name] }
}

// Returns the number or name that identifies someone who isn't on the staff, as their first listing
// has it, or else as the first listing under them does.
pub fn Directory.written(self, employee: Str) -> Text { @others_written[employee] }

// Returns the past and future assignments of anyone that a listing names.
pub fn Directory.not_in_force(self, staff: Staffing, employee: Str) -> [Assignment] {
  if @identifier is :full_name(known, _) and staff.find(employee) is none {
    known.not_in_force(employee)
  } else {
    staff.not_in_force(employee)
  }
}

// Divides the listings into teams, given a fit for each.
pub fn Directory.new(
  take identifier: Identifier,
  take listings: List<Listing>,
  take others_written: Map<Number, Text>,
  fits: [Fit],
  glossary: Glossary,
) -> Directory {
  claim are_first_marked(result.kept, result.listings)

  var directory = Directory { identifier, kept: first_marked(listings), listings, others_written }
  var by_label = Map<(Text, NameId?), TeamId>(), unnamed_teams = Map<Text, TeamId>()
  var unnamed = Set<Text>()
  for at, fit in fits {
    if fit.name is none { unnamed.add(directory.listings[at].label) }
  }

  meanings = glossary.meanings_among(unnamed.keys())
  for at, fit in fits {
    if fit.job is not :open { directory.jobs[ListingId(at)] = fit.job }

    (label, name) = (directory.listings[at].label, fit.name)
    directory.by_listing.push(by_label.get_or_insert_by((label, name), () => {
      new_team = TeamId(directory.teams.size)
      team = match name {
        some(named) => directory.by_name.get_or_insert(named, new_team)
        none => unnamed_teams.get_or_insert(meanings[label], new_team)
      }

      if team == new_team { directory.teams.push(Team { labels: [], name }) }
      directory.teams[team].labels.push(label)
      team
    }))
  }

  directory
}

spec fn are_first_marked(kept: Map<Number, ListingId>, listings: [Listing]) -> Bool {
  (every employee, id in kept {
    listings.get(Int(id)) is some(listing) and listing.is_marked and listing.employee == employee
  })
    and every at, listing in listings {
      if listing.is_marked {
        kept.get(listing.employee) is some(id) and Int(id) <= at
      } else {
        true
      }
    }
}

fn first_marked(listings: [Listing]) -> Map<Number, ListingId> {
  claim are_first_marked(result, listings)

  var first = Map<Number, ListingId>()
  for at, listing in listings {
    if listing.is_marked { _ = first.get_or_insert(listing.employee, ListingId(at)) }
  }

  first
}

// Reads a directory that has employee numbers. `keep` is the heading of the column that marks rows.
pub fn parse(text: Str, staff: Staffing, glossary: Glossary, keep: Text? = none) -> Directory {
  var listings = List<Listing>()
  var others = Map<Number, Text>(), other_managers = Map<Number, Text>()
  sheet.each_row_with_marks(text, columns_by_number, keep, row => {
    listings.push(Listing {
      line: row.line,
      row_number: row.number,
      employee: read_number(row.required("employee"), staff, edit others),
      name: row.required("name"),
      label: row.required("team"),
      manager: row.optional("manager").map(cell => read_number(cell, staff, edit other_managers)),
      is_marked: row.is_marked,
    })
  })

  for manager, written in other_managers { _ = others.get_or_insert(manager, written) }

  fits = Labels(staff, glossary, listings).fit_all(staff, listings)
  Directory(:number, listings, others, fits, glossary)
}

// Records how a number is first written, unless it's that of someone on the staff.
fn read_number(cell: Str, staff: Staffing, edit written: Map<Number, Text>) -> Number {
  employee = employees.number(cell)
  if staff.find(employee) is none { _ = written.get_or_insert(employee, cell) }
  employee
}
