// Refuses a run where the files can't show who is meant, and a wrong guess would do harm.
import ./comparison { Comparison }
import ./directory { Listing, ListingId }
import ./matching { UnclearRows }
import ./names
import ./plan { Plan }
import ./sheet { InvalidInput }

// Returns the plan, unless it rests on such a guess.
pub fn checked_plan(both: Comparison) -> Plan {
  refuse(false_duplicates(both))
  plan.make(both)
}

fn refuse(problems: [InvalidInput]) {
  if not problems.is_empty() {
    fail UnclearRows { problems: problems.sorted_by(each => each.line) }
  }
}

// Names each row that would be removed for one that may be someone else's, and that one too.
fn false_duplicates(both: Comparison) -> List<InvalidInput> {
  var problems = Map<ListingId, InvalidInput>()
  for id: ListingId, listing in both.directory.listings {
    staying = staying_listing(both, listing.employee) else continue
    if staying == id or not may_be_another(both, listing, both.listing(staying)) { continue }

    problems[id] = clash(both, listing, both.listing(staying))
    _ = problems.get_or_insert(staying, clash(both, both.listing(staying), listing))
  }

  problems.values()
}

fn staying_listing(both: Comparison, employee: Str) -> ListingId? {
  person = both.staff.find(employee) else return both.directory.kept.get(employee)
  both.matches[person].listing
}

// If any of a person's rows is marked, then so is the one that stays.
fn may_be_another(both: Comparison, duplicate: Listing, staying: Listing) -> Bool {
  match both.directory.identifier {
    :number => not Set.of(names.words(duplicate.name)).has_any(Set.of(names.words(staying.name)))
    :full_name(_, _) => staying.is_marked
  }
}

fn clash(both: Comparison, listing: Listing, other: Listing) -> InvalidInput {
  whom = "{other.name} on line {other.line}"
  problem = match both.directory.identifier {
    :number => "{listing.name} has the same number as {whom}"
    :full_name(_, _) => "{listing.name} may not be the same person as {whom}, and one is marked"
  }

  InvalidInput { line: listing.line, problem }
}
