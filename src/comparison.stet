// Puts the two versions side by side, with one listing for each person.
import ./directory { Directory, Listing, ListingId }
import ./lines { Line }
import ./staffing { PersonId, Staffing }

// The listing that stands for a person, and their others, which have to go.
pub data Match { listing: ListingId, duplicates: List<ListingId> }

pub type Comparison {
  pub readonly staff: Staffing,
  pub readonly directory: Directory,
  pub readonly matches: Map<PersonId, Match> = Map(),
  pub readonly departed: List<ListingId> = [],  // These are for nobody who works here.
}

pub fn Comparison.new(take staff: Staffing, take directory: Directory) -> Comparison {
  var both = Comparison { staff, directory }, listings_of = Map<PersonId, List<ListingId>>()
  for id: ListingId, listing in both.directory.listings {
    match both.staff.find(listing.employee) {
      some(person) => listings_of.get_or_insert(person, []).push(id)
      none => both.departed.push(id)
    }
  }

  for person, listings in listings_of {
    best = listings.max_by(listing => both.accuracy(person, listing))
      else panic("a person is only entered with a listing")
    both.matches[person] = Match { listing: best, duplicates: listings.filter(id => id != best) }
  }

  both
}

// Ranks a person's listings: first by whether the team is right, and then the manager.
fn Comparison.accuracy(self, person: PersonId, listing: ListingId) -> (Bool, Bool) {
  (@names_own_unit(person, listing), @line_shown(person, listing) is not none)
}

pub fn Comparison.listing(self, id: ListingId) -> read Listing { @directory.listings[id] }

// Returns true if a listing's team is named for a unit in which the person has a seat.
pub fn Comparison.names_own_unit(self, person: PersonId, listing: ListingId) -> Bool {
  @directory.official_name(listing) is some(name) and @staff.works_in(person, name)
}

fn Comparison.line_shown(self, person: PersonId, listing: ListingId) -> Line? {
  manager: PersonId? = match @listing(listing).manager {
    some(employee) => try @staff.find(employee)
    none => none
  }

  lines.find(@staff, person, manager)
}

// Returns the line that the directory shows for a person, if it may stay.
pub fn Comparison.accepted_line(self, person: PersonId) -> Line? {
  line = try @line_shown(person, (try @matches.get(person)).listing)
  if line.manager is some(manager) and @is_gone_on_loan(manager) { none } else { line }
}

// Returns true if the directory has rightly dropped someone who is at another department.
pub fn Comparison.is_gone_on_loan(self, person: PersonId) -> Bool {
  @staff.people[person].is_lent_outside() and not @matches.has(person)
}
