// Tries the glossary on random names, and on random departments that use them.
import random { Rng }
import unicode
import ./glossary
import ./runs { Run, run_files }
import ./worlds { Files }

// Each concept has its English and French forms. Some phrases hold a shorter term, and "Services"
// is in no row of the glossary.
const concepts: List<(List<Text>, List<Text>)> = [
  (["Financial", "Finance"], ["financiers", "financière"]),
  (["Resources"], ["Ressources"]),
  (["Human Resources"], ["Ressources humaines"]),
  (["Access to Information"], ["Accès à l'information"]),
  (["Audit"], ["Vérification", "Contrôle interne"]),
  (["Policy"], ["Politiques"]),
  (["Services"], ["Services"]),
]

// A concept's rows form a chain, so some forms only translate each other through others.
fn glossary_file(edit rng: Rng) -> Text {
  var rows = List<Text>()
  for (english, french) in concepts[..concepts.size - 1] {
    rows.append(french.map(form => "{english[0]},{form}"))
    rows.append(english[1..].map(form => "{form},{french[french.size - 1]}"))
  }

  rng.shuffle(edit rows)
  "english,french\n{rows.join("\n")}"
}

// Returns the numbers of a name's concepts, in order.
fn any_meaning(edit rng: Rng) -> List<Int> {
  List.filled_by(1 + rng.below(3), _ => rng.below(concepts.size)).sorted()
}

fn pick(edit rng: Rng, choices: [Text]) -> Text { choices[rng.below(choices.size)] }

// Writes a name in either language, in any order, and with any linking words, case and accents.
fn written(edit rng: Rng, meaning: [Int]) -> Text {
  is_french = rng.below(2) == 0
  var terms =
    meaning.map(at => pick(edit rng, if is_french { concepts[at].1 } else { concepts[at].0 }))
  rng.shuffle(edit terms)

  links: List<Text> = if is_french {
    [" ", " de ", " et de la ", " d’", "-"]
  } else {
    [" ", " of ", " and ", " & "]
  }

  name = terms.join(pick(edit rng, links))
  pick(edit rng, [name, unicode.upper(name), name.replace("é", "e"), "({name})"])
}

test "two names match just if they have the same concepts" (seed: u64) {
  var rng = random.new(seed)
  terms = glossary.parse(glossary_file(edit rng))
  meanings = List.filled_by(20, _ => any_meaning(edit rng))
  labels = meanings.map(meaning => written(edit rng, meaning))
  found = terms.meanings_among(labels)
  keys = labels.map(label => found[label])
  expect keys.map(key => keys.find(key)) == meanings.map(meaning => meanings.find(meaning))
}

// Gives team n the nth meaning, and has each row of the directory write it in a way of its own.
fn translated(edit rng: Rng, files: Files, meanings: [List<Int>]) -> Files {
  var positions = copy files.positions, rows = files.directory.lines().map(row => copy row)
  for number, meaning in meanings {
    positions = positions.replace(",Team {number},", ",{written(edit rng, meaning)},")
    for edit row in rows {
      row = worlds.english(row).replace(",Team {number},", ",{written(edit rng, meaning)},")
    }
  }

  Files { ..files, positions, directory: rows.join("\n"), glossary: glossary_file(edit rng) }
}

test "a directory that agrees gets no corrections, however it writes the names" (seed: u64) {
  var rng = random.new(seed), world = worlds.tidy_world(edit rng), meanings = List<List<Int>>()
  world.add_postings(edit rng)
  if each(false, true) { world.share_names(edit rng) }
  while meanings.size < world.jobs.size { meanings.push_unique(any_meaning(edit rng)) }

  expect run_files(translated(edit rng, world.files(), meanings)).steps.is_empty()
}

test "a second run finds nothing to correct, even if a label fits several names" (seed: u64) {
  var rng = random.new(seed)
  world = worlds.messy_world(seed, has_namesakes: false)
  few = List.filled_by(3, _ => any_meaning(edit rng))
  files = translated(edit rng, world.files(), world.jobs.map(_ => few[rng.below(few.size)]))

  expect run_files(Files { ..files, directory: run_files(files).corrected_file() }).steps.is_empty()
}

test "listing people in French changes no finding, whichever teams share a translation" (
  seed: u64,
) {
  var rng = random.new(seed), world = worlds.tidy_world(edit rng)
  world.move_a_unit(edit rng)
  for edit entry in world.entries { entry.team = worlds.english(entry.team) }
  expected = run_files(world.files())

  french = world.jobs.map(_ => "Équipe {rng.below(2)}")
  for edit entry in world.entries {
    if rng.below(3) > 0 { entry.team = french[world.jobs[entry.position()].name] }
  }

  var files = Files { ..world.files(), glossary: "english,french\n" }
  for number, name in french { files.glossary.add("Team {number},{name}\n") }

  // The personnel system may have one of them in French too.
  number = rng.below(french.size)
  files.positions = files.positions.replace(",Team {number},", ",{french[number]},")
  expect without_team_names(run_files(files)) == without_team_names(expected)
}

// Returns the words of each finding, sorted, since a move may have its teams in any order.
fn without_team_names(done: Run) -> List<List<Text>> {
  done.numbered()
    .map(finding => {
      var words = List<Text>()
      for at, part in finding.split('"').list() {
        if at % 2 == 0 { words.append(part.words().map(word => copy word)) }
      }

      words.sorted()
    })
    .sorted()
}

// Writes a name with a sector's letter before, among or after its other terms.
fn with_letter(edit rng: Rng, meaning: [Int], letter: Str) -> Text {
  var parts = meaning.map(concept => written(edit rng, [concept]))
  parts.insert(rng.below(parts.size + 1), "{pick(edit rng, ["Sector", "secteur"])} {letter}")
  pick(edit rng, ["", "The ", "L’"]) + parts.join(" ")
}

test "names that have a letter match just if it's the same one" (seed: u64) {
  var rng = random.new(seed)
  meaning = any_meaning(edit rng)
  letters: List<Text> = ["A", "B", "D", "L", "S"]
  (official, listed) = (pick(edit rng, letters), pick(edit rng, letters))
  name = with_letter(edit rng, meaning, official)
  label = with_letter(edit rng, meaning, listed)
  done = run_files(Files {
    positions: "position,reports_to,team,employee,name\nP,,{name},ann,Ann",
    directory: "employee,name,team,manager\nann,Ann,{label},",
    glossary: "{glossary_file(edit rng)}\nSector,secteur",
    assignments: "employee,kind,position,start,end",
  })

  expect done.steps.is_empty() == (official == listed)
}
