// Decides which official name each listing's label stands for. One label may stand for several, as
// "Sécurité" does for "Safety" and "Security".
import ./directory { Listing }
import ./glossary { Glossary, Reading }
import ./jobs { Job }
import ./lines
import ./positions { NameId }
import ./staffing { PersonId, Seat, Staffing }

// `name` is what a label stands for unless its person works in another team that it translates.
// `tied` has any other names that its members support just as well. `meanings` are the label's own.
type Label {
  name: NameId,
  meanings: List<Text>,
  is_official_spelling: Bool,
  tied: List<NameId> = [],
}

pub type Labels {
  known: Map<Text, Label> = Map(),
  readings: SideTable<NameId, Reading>,
  by_meaning: Map<Text, List<NameId>> = Map(),
}

// What a listing's label stands for. It has no `name` if it matches no official one.
pub data Fit { name: NameId?, job: Job = :open }

// Returns a fit for each listing.
pub fn Labels.fit_all(self, staff: Staffing, listings: [Listing]) -> List<Fit> {
  own_fits = listings.map(listing => @own_fit(staff, listing))

  // Someone who has left, or is in the wrong team, goes by the first person listed under them.
  var names_led = Map<Text, NameId>()
  for at, listing in listings {
    (some(manager), some(name)) = (listing.manager, own_fits[at]?.name) else continue
    _ = names_led.get_or_insert(manager, name)
  }

  List.filled_by(listings.size, at => {
    if own_fits[at] is some(own) { return own }

    label = @known.get(listings[at].label) else return Fit { name: none }
    led = names_led.get(listings[at].employee) else label.name
    Fit { name: if @fits(label, led) { led } else { label.name } }
  })
}

// Returns the official names whose members each label is right for. A tie isn't broken, since the
// people who have yet to be matched may decide it.
pub fn Labels.right_teams(self) -> Map<Text, List<NameId>> {
  var teams = Map<Text, List<NameId>>()
  for text, label in @known {
    var choice = copy label
    teams[text] = ([label.name] + label.tied).flat_map(name => {
      choice.name = name
      @names_like(@readings[name]).filter(other => @fits(choice, other))
    })
  }

  teams
}

pub fn Labels.new(staff: Staffing, glossary: Glossary, listings: [Listing]) -> Labels {
  var labels = Labels {
    readings: SideTable.filled_by(staff.tree.unit_names, name => glossary.reading(name)),
  }

  var by_loose_meaning = Map<Text, List<NameId>>()
  for id: NameId, _ in staff.tree.unit_names {
    for meaning in labels.readings[id].meanings {
      labels.by_meaning.get_or_insert(meaning, []).push(id)
    }

    by_loose_meaning.get_or_insert(glossary.loose_meaning(labels.readings[id]), []).push(id)
  }

  for label, members in listings.group_by(listing => listing.label) {
    reading = glossary.reading(label)
    meanings = reading.meanings
    if staff.tree.find_name(label) is some(name) {
      labels.known[label] = Label { name, meanings, is_official_spelling: true }
      continue
    }

    var candidates = labels.names_like(reading)

    // Only one side may lose its letters, or "Sector A Support" would be "Sector D Support".
    if candidates.is_empty() {
      loose = glossary.loose_meaning(reading)
      candidates = (labels.by_meaning.get(loose) else []).filter(
        name => labels.readings[name].meaning() == loose
      )
    }

    if candidates.is_empty() { candidates = by_loose_meaning.get(reading.meaning()) else [] }

    best = best_names(staff, candidates, members)
    name = best.first() else continue
    labels.known[label] = Label { name, meanings, is_official_spelling: false, tied: best[1..] }
  }

  labels
}

// Returns the official names that share a meaning with a name, in the file's order. But a tie goes
// to the letter, so those that have it are first.
fn Labels.names_like(self, reading: Reading) -> List<NameId> {
  var found = Set<NameId>()
  for meaning in reading.meanings { found.extend(@by_meaning.get(meaning) else []) }

  found.keys().sorted_by(name => (not reading.has_letter_of(@readings[name]), name))
}

// If a label could be a translation of several official names, its members decide among them.
fn best_names(staff: Staffing, candidates: [NameId], members: [Listing]) -> List<NameId> {
  people = members.filter_map(listing => staff.find(listing.employee))
  votes = Map.of(candidates, name => (name, people.count(person => staff.works_in(person, name))))
  most = votes.values().max()
  candidates.filter(name => votes[name] == most)
}

// A label only fits one of "Audit Policy" and "Policy Audit". One that's an official name doesn't
// fit its synonyms in the same language, so "Safety" isn't right for "Security".
fn Labels.fits(self, label: Label, name: NameId) -> Bool {
  if name == label.name { return true }

  first = @readings[label.name]
  other = @readings[name]
  is_other_language = (first.language, other.language) is (some(a), some(b)) and a != b
  means_the_same = first.meaning() == other.meaning()
    or label.meanings.any(meaning => first.meanings.has(meaning) and other.meanings.has(meaning))
  means_the_same
    and first.sorted_words != other.sorted_words
    and (is_other_language or not label.is_official_spelling)
}

fn Labels.right_seats(self, staff: Staffing, person: PersonId, label: Label) -> List<Seat> {
  staff.people[person].seats.filter(seat => @fits(label, staff.tree.name_of(seat.unit)))
}

// Returns the job that a person's row is for, if it has this label.
pub fn Labels.job_of(self, staff: Staffing, person: PersonId, label: Str) -> Job {
  if staff.people[person].seats.size == 1 { return :open }

  known = @known.get(label) else return :open
  Job.of(staff.people[person], @right_seats(staff, person, known))
}

// Names the person's own team, if their label fits it. If it fits both of their teams, their line
// decides, then its spelling, and otherwise it's the usual one.
fn Labels.own_fit(self, staff: Staffing, listing: Listing) -> Fit? {
  label = try @known.get(listing.label)
  person = try staff.find(listing.employee)
  seats = @right_seats(staff, person, label)
  if seats is [only] {
    return Fit { name: staff.tree.name_of(only.unit), job: Job.of(staff.people[person], seats) }
  }

  shown = lines.find_listed(staff, person, listing.manager)
  best = try seats.max_by(seat => {
    allows_line = shown is some(line) and lines.allows(staff, person, seat, line.manager)
    is_spelled = label.is_official_spelling and staff.tree.name_of(seat.unit) == label.name
    (allows_line, is_spelled, not seat.is_temporary)
  })

  Fit { name: staff.tree.name_of(best.unit) }
}
