// Puts the two versions side by side, with one listing for each person.
import ./directory { Directory, Listing, ListingId }
import ./jobs { Job }
import ./lines { Line }
import ./staffing { PersonId, Staffing }
import ./staffing_rules { is_explained }

// The listing that stands for a person, and their others, which have to go.
pub data Match { listing: ListingId, duplicates: List<ListingId> }

pub type Comparison {
  pub readonly staff: Staffing,
  pub readonly directory: Directory,
  pub readonly matches: Map<PersonId, Match>,
  pub readonly departed: List<ListingId>,  // These are for nobody who works here, and aren't kept.
}
  // A match has the person's own listings, and the one that stays isn't among those to go.
  claim every person, found in @matches { is_match_for(@staff, @directory, person, found) }
  claim every id in @departed {
    is_listing_for(@staff, @directory, id, none) and not @directory.is_kept(id)
  }
  // No listing is overlooked. Each has an id, and those have 32 bits.
  claim @directory.listings.size <= 1 << 32
  claim every id: ListingId, listing in @directory.listings {
    match @staff.find(listing.employee) {
      some(person) =>
        @matches.get(person) is some(found) and (found.listing == id or found.duplicates.has(id))
      none => @departed.has(id) or @directory.is_kept(id)
    }
  }

spec fn is_listing_for(
  staff: Staffing,
  directory: Directory,
  id: ListingId,
  person: PersonId?,
) -> Bool {
  directory.listings.get(Int(id)) is some(listing) and staff.find(listing.employee) == person
}

spec fn is_match_for(
  staff: Staffing,
  directory: Directory,
  person: PersonId,
  found: Match,
) -> Bool {
  is_listing_for(staff, directory, found.listing, person) and every id in found.duplicates {
    id != found.listing
      and is_listing_for(staff, directory, id, person)
      and not directory.is_kept(id)
  }
}

pub fn Comparison.new(take staff: Staffing, take directory: Directory) -> Comparison {
  claim identical(result.staff, old staff) and identical(result.directory, old directory)

  var listings_of = Map<PersonId, List<ListingId>>(), departed = List<ListingId>()
  for id: ListingId, listing in directory.listings {
    invariant every person, listings in listings_of {
      every each in listings { is_listing_for(staff, directory, each, person) }
    }

    invariant every earlier: ListingId, row in directory.listings {
      Int(earlier) >= id or match staff.find(row.employee) {
        some(person) => listings_of.get(person) is some(listings) and listings.has(earlier)
        none => departed.has(earlier) or directory.is_kept(earlier)
      }
    }

    match staff.find(listing.employee) {
      some(person) => listings_of.get_or_insert(person, []).push(id)
      none => if not directory.is_kept(id) { departed.push(id) }
    }
  }

  var matches = Map<PersonId, Match>()
  for person, listings in listings_of {
    invariant every other, found in matches { is_match_for(staff, directory, other, found) }
    invariant every other, theirs in listings_of {
      _rest.has(other)
        or (matches.get(other) is some(found)
          and every id in theirs { id == found.listing or found.duplicates.has(id) })
    }

    matches[person] = best_match(staff, directory, person, listings)
  }

  Comparison { staff, directory, matches, departed }
}

fn best_match(
  staff: Staffing,
  directory: Directory,
  person: PersonId,
  listings: [ListingId],
) -> Match {
  proved require every id in listings { is_listing_for(staff, directory, id, person) }
  claim listings.has(result.listing)
  claim every id in result.duplicates {
    id != result.listing and listings.has(id) and not directory.is_kept(id)
  }

  claim every id in listings { id == result.listing or result.duplicates.has(id) }

  best = listings.max_by(listing => rank(staff, directory, person, listing))
    else panic("a person is only entered with a listing")
  Match { listing: best, duplicates: listings.filter(id => id != best) }
}

// Ranks a person's listings: first by whether it's kept, then by whether the team is named for a
// unit in which they have a seat, and then by whether the manager is right for that seat.
fn rank(
  staff: Staffing,
  directory: Directory,
  person: PersonId,
  id: ListingId,
) -> (Bool, Bool, Bool) {
  is_own_team = directory.official_name(id) is some(name) and staff.works_in(person, name)
  line = fitting_line(staff, person, directory.listings[id], directory.job_of(id))
  (directory.is_kept(id), is_own_team, line is not none)
}

fn fitting_line(staff: Staffing, person: PersonId, listing: Listing, job: Job) -> Line? {
  claim if result is some(found) { is_explained(staff, person, found.manager) }

  line = try lines.find_listed(staff, person, listing.manager)
  if job.fits(staff, person, line.manager) { line } else { none }
}

pub fn Comparison.listing(self, id: ListingId) -> read Listing { @directory.listings[id] }

pub fn Comparison.is_kept(self, person: PersonId) -> Bool {
  @matches.get(person) is some(found) and @directory.is_kept(found.listing)
}

// Returns the manager in a listing, if they're on the staff and haven't rightly been dropped.
pub fn Comparison.manager_listed(self, id: ListingId) -> PersonId? {
  manager = try @staff.find(try @listing(id).manager)
  if @is_gone_on_loan(manager) { none } else { manager }
}

pub fn Comparison.is_listed_under(self, person: PersonId, manager: PersonId?) -> Bool {
  found = @matches.get(person) else return false
  @listing(found.listing).manager == manager.map(id => @staff.people[id].employee)
}

// True of a duplicate, and of a listing for nobody who works here, unless it's kept.
pub spec fn Comparison.is_surplus(self, id: ListingId) -> Bool {
  @directory.listings.get(Int(id)) is some(listing)
    and not @directory.is_kept(id)
    and not (@staff.find(listing.employee) is some(person) and @matches.get(person)?.listing == id)
}

// Returns the line that the directory shows for a person, if it's right for this job.
pub fn Comparison.line_for(self, person: PersonId, job: Job) -> Line? {
  claim if result is some(found) { is_explained(@staff, person, found.manager) }

  line = try fitting_line(@staff, person, @listing((try @matches.get(person)).listing), job)
  if line.manager is some(manager) and @is_gone_on_loan(manager) { none } else { line }
}

// Returns true if the directory has rightly dropped someone who is at another department.
pub fn Comparison.is_gone_on_loan(self, person: PersonId) -> Bool {
  @staff.people[person].is_lent_outside() and not @matches.has(person)
}
