// Reads a directory that has names and no employee numbers, and works out whom each name means.
//
// Each name is read as the number of the only person who goes by it, or else as its placeholder.
// Those that are shared are then replaced, first in the rows' own cells and then in the managers'.
import ./directory { Directory, Identifier, Listing }
import ./employees { Number }
import ./glossary { Glossary }
import ./known_names { KnownNames, Name, is_placeholder }
import ./labels { Labels }
import ./managers
import ./narrowing
import ./refusals
import ./sheet { InvalidInput }
import ./staffing { PersonId, Staffing }

pub fn parse(
  text: Str,
  staff: Staffing,
  glossary: Glossary,
  known: KnownNames,
  keep: Text? = none,
) -> Directory {
  var manager_cells = Map<Size, Text>()
  var listings = read_listings(text, staff, known, keep, edit manager_cells)
  right_teams = Labels(staff, glossary, listings).right_teams()
  match_shared_rows(edit listings, staff, narrowing.narrow(staff, known, right_teams, listings))

  // Now that every row has its person, they all have a say in what their labels stand for.
  labels = Labels(staff, glossary, listings)
  managers.match_if_right(edit listings, staff, known, labels)

  // The teams depend on the managers, so these are only those of the managers found so far.
  identifier = Identifier.full_name(known, right_teams)
  if listings.any(listing => managers.open_name(listing) is not none) {
    so_far = Directory(identifier, listings, Map(), labels.fit_all(staff, listings), glossary)
    managers.match_in_team(edit listings, staff, known, so_far)
  }

  unmatched = unmatched_names(listings, manager_cells)
  fits = labels.fit_all(staff, listings)
  Directory(identifier, listings, unmatched, fits, glossary)
}

// Records each manager cell that's read as a placeholder, by its row's index.
fn read_listings(
  text: Str,
  staff: Staffing,
  known: KnownNames,
  keep: Text?,
  edit manager_cells: Map<Size, Text>,
) -> List<Listing> {
  var listings = List<Listing>()
  sheet.each_row_with_marks(text, directory.columns_by_name, keep, row => {
    name = row.required("name")
    var listing = Listing {
      line: row.line,
      row_number: row.number,
      employee: known.number_for(staff, Name.of(name)),
      name,
      label: row.required("team"),
      manager: none,
      is_marked: row.is_marked,
    }

    if row.optional("manager") is some(cell) {
      manager_name = Name.of(cell)
      manager = known.number_for(staff, manager_name)
      if is_placeholder(manager) { manager_cells[listings.size] = cell }
      if known.is_shared(manager_name) { listing.shared_manager = manager_name }
      listing.manager = manager
    }

    listings.push(listing)
  })

  listings
}

// Refuses the run if several people remain for any row.
fn match_shared_rows(
  edit listings: List<Listing>,
  staff: Staffing,
  remaining: Map<Size, List<PersonId>>,
) {
  var problems = List<InvalidInput>()
  for at, people in remaining {
    edit listing = listings[at]
    if people is [only] {
      listing.employee = staff.people[only].employee
    } else {
      numbers = people.map(person => staff.people[person].written).join(" or ")
      problems.push(InvalidInput {
        line: listing.line,
        problem: "{listing.name} could be employee {numbers}",
      })
    }
  }

  refusals.refuse(problems)
}

// Returns how each name that matches nobody is spelled in its first listing, or else in the first
// listing under it.
fn unmatched_names(listings: [Listing], manager_cells: Map<Size, Text>) -> Map<Number, Text> {
  var spellings = Map<Number, Text>()
  for listing in listings {
    if is_placeholder(listing.employee) {
      _ = spellings.get_or_insert(listing.employee, listing.name)
    }
  }

  for at, cell in manager_cells {
    if listings[at].manager is some(manager) and is_placeholder(manager) {
      _ = spellings.get_or_insert(manager, cell)
    }
  }

  spellings
}
