// Spots a row that is removed for matching nobody, but may be someone who is added by another name.
import ./comparison { Comparison }
import ./directory { ListingId }
import ./names
import ./plan { Step }
import ./positions { NameId }
import ./staffing { PersonId }

// Returns the person that each such row may be for: the only one to be added who shares a word with
// its name and has its team as a right one.
pub fn find(both: Comparison, steps: [Step]) -> Map<ListingId, PersonId> {
  :full_name(known, right_teams) = both.directory.identifier else return Map()

  var added = Map<(NameId, Text), Set<PersonId>>()
  for change in steps.flat_map(step => step.edits) {
    :add(person, _, _) = change else continue
    for word in known.names_of(person).flat_map(name => names.words(name.words)) {
      for seat in both.staff.people[person].seats {
        added.get_or_insert((both.staff.tree.name_of(seat.unit), word), Set()).add(person)
      }
    }
  }

  var found = Map<ListingId, PersonId>()
  for id in both.departed {
    listing = both.listing(id)
    var alike = Set<PersonId>()
    for team in right_teams.get(listing.label) else [] {
      for word in names.words(listing.name) {
        // Two are enough to rule it out, however many have the word.
        for person in added.get((team, word)) else continue {
          alike.add(person)
          if alike.size > 1 { break }
        }
      }
    }

    if alike.keys() is [only] { found[id] = only }
  }

  found
}
