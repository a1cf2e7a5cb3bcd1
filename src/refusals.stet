// Refuses a run where the files can't show who is meant, and a wrong guess would do harm.
import ./comparison { Comparison }
import ./directory { Listing, ListingId }
import ./known_names { Name }
import ./names
import ./plan { Plan }
import ./sheet { InvalidInput }

// The directory's rows that a run is refused for, in the order of their lines.
pub data Refusal { problems: List<InvalidInput> }

// Returns the plan, unless it rests on such a guess.
pub fn checked_plan(both: Comparison) -> Plan {
  refuse(false_duplicates(both))
  planned = plan.make(both)
  refuse(planned.loops.flat_map(members => shared_names_in(both, members)))
  planned
}

// Fails if there are any problems.
pub fn refuse(problems: [InvalidInput]) {
  if not problems.is_empty() {
    fail Refusal { problems: problems.sorted_by(each => each.line) }
  }
}

// Names each row that would be removed for one that may be someone else's, and that one too.
fn false_duplicates(both: Comparison) -> List<InvalidInput> {
  var problems = Map<ListingId, InvalidInput>()
  for id: ListingId, listing in both.directory.listings {
    staying = staying_listing(both, listing.employee) else continue
    if staying == id or not may_be_another(both, listing, both.listing(staying)) { continue }

    problems[id] = clash(both, listing, both.listing(staying))
    _ = problems.get_or_insert(staying, clash(both, both.listing(staying), listing))
  }

  problems.values()
}

fn staying_listing(both: Comparison, employee: Str) -> ListingId? {
  person = both.staff.find(employee) else return both.directory.kept.get(employee)
  both.matches.get(person)?.listing
}

// If any of a person's rows is marked, then so is the one that stays.
fn may_be_another(both: Comparison, duplicate: Listing, staying: Listing) -> Bool {
  match both.directory.identifier {
    :number => not Set.of(names.words(duplicate.name)).has_any(Set.of(names.words(staying.name)))
    :full_name(_, _) => staying.is_marked
  }
}

// Whether a loop through a kept row is real may depend on whom a shared name means, and a second
// run could read that name another way. Each is given with the line of the loop's first kept row.
fn shared_names_in(both: Comparison, members: Set<Text>) -> List<InvalidInput> {
  :full_name(known, _) = both.directory.identifier else return []
  kept = members.filter_map(employee => both.directory.kept.get(employee)).min() else return []
  cells = Set.of(members.keys().flat_map(employee => names_in_row(both, members, employee)))
  cells.filter_map(name => known.written_if_shared(name)).map(name => InvalidInput {
    line: both.listing(kept).line,
    problem: "a loop through this kept row would run through {name}, a name that's shared",
  })
}

// Returns the name that a member of a loop is listed by, or would be added by. If their row has a
// shared name for a manager who is in the loop too, it also returns that.
fn names_in_row(both: Comparison, members: Set<Text>, employee: Str) -> List<Name> {
  listing = both.listing(staying_listing(both, employee) else {
    person = both.staff.find(employee) else return []
    return [Name.of(both.staff.people[person].name)]
  })

  var found: List<Name> = [Name.of(listing.name)]
  if listing.shared_manager is some(name)
      and listing.manager is some(manager)
      and (members.has(manager) or members.has(name.placeholder())) {
    found.push(name)
  }

  found
}

fn clash(both: Comparison, listing: Listing, other: Listing) -> InvalidInput {
  whom = "{other.name} on line {other.line}"
  problem = match both.directory.identifier {
    :number => "{listing.name} has the same number as {whom}"
    :full_name(_, _) => "{listing.name} may not be the same person as {whom}, and one is marked"
  }

  InvalidInput { line: listing.line, problem }
}
