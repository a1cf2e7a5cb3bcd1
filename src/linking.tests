// French names that are linked by "à". Tries an example, and then random departments against the
// same ones with "de".
import random { Rng }
import unicode
import server/scenarios { CommandResult, write_file }
import ./commands { on_machine, reported, run_on }
import ./runs { run_files }
import ./worlds { Files, World }

test "a French name with à and its translation are one name, official or not" with scenarios {
  official = """
    position,reports_to,team,employee,name
    DM,,Office,1,Dana Fox
    W,DM,West,2,Omar Haddad
    W1,W,Home Support,3,Lucie Roy
    W2,W1,Home Support,4,Tom Singh
    Q,DM,Quebec,5,Mei Chen
    Q1,Q,Soutien à domicile,6,Al Wu
    Q2,Q1,Soutien à domicile,7,Zoé Martin
    N,DM,Networks,8,Raj Patel
    N1,N,Networks,9,Sara Wolfe
    N2,N,Networks,10,Nina Okafor
    """
  listed = """
    employee,name,team,manager
    1,Dana Fox,Office,
    2,Omar Haddad,West,1
    3,Lucie Roy,Home Support,2
    4,Tom Singh,Home Support,3
    5,Mei Chen,Quebec,1
    6,Al Wu,Home Support,5
    7,Zoé Martin,Home Support,6
    8,Raj Patel,Remote Access,2
    9,Sara Wolfe,Accès à distance,8
    10,Nina Okafor,Accès à distance,8
    """
  printed = """
    The directory against the personnel system on 2027-01-08
    Headcount: 10

    Teams
      1. Outdated: "Remote Access" / "Accès à distance" has the members of "Networks". List 3 people under that name.
      2. Moved: 3 people in "Networks", from Omar Haddad (2) to Dana Fox (1). Change the manager of Raj Patel (8).

    Make the changes in the order of their numbers, so that none creates a reporting loop.

    """

  link = each("à", "a")
  on_machine(() => {
    write_file(
      "terms.csv",
      "english,french\nHome,domicile\nSupport,Soutien\nRemote,distance\nAccess,Accès\n",
    )
    expect run_on(official.replace("à", link), listed.replace("à", link), "--glossary terms.csv")
      == CommandResult { exit_code: 1, stdout: printed.replace("à", link) }
  })
}

test "a lone letter may be à or name a sector, and one translation may fit two teams"
    with scenarios {
  official = """
    position,reports_to,team,employee,name
    DM,,Office,1,Dana Fox
    H,DM,Home Support,2,Omar Haddad
    S,DM,Sector D Support,3,Lucie Roy
    S1,S,Sector D Support,4,Tom Singh
    A,DM,Safety,5,Mei Chen
    B,DM,Security,6,Al Wu
    """
  listed = """
    employee,name,team,manager
    1,Dana Fox,Office,
    2,Omar Haddad,SOUTIEN A DOMICILE,1
    3,Lucie Roy,Sector A Support,1
    4,Tom Singh,Soutien du secteur A,3
    5,Mei Chen,Sécurité,1
    6,Al Wu,Sécurité,1
    """
  words = """
    english,french
    Home,domicile
    Support,Soutien
    Sector,secteur
    Safety,Sécurité
    Security,Sécurité
    """
  body = """
    Teams
      1. Outdated: "Sector A Support" / "Soutien du secteur A" has the members of "Sector D Support". List 2 people under that name.

    Make the changes in the order of their numbers, so that none creates a reporting loop.
    """

  on_machine(() => {
    write_file("glossary.csv", words)
    expect run_on(official, listed, "--glossary glossary.csv") == reported(1, 6, body)
  })
}

// Each team's name has a noun, one or two complements, and maybe a sector's letter.
data TeamName { noun: Int, complements: List<Int>, letter: Text? }

const nouns: List<(Text, Text)> = [("Support", "Soutien"), ("Access", "Accès")]

// The last is in no row of the glossary.
const complements: List<(Text, Text)> = [
  ("Home", "domicile"),
  ("Remote", "distance"),
  ("Gatineau", "Gatineau"),
]

const terms =
  "english,french\nSupport,Soutien\nAccess,Accès\nHome,domicile\nRemote,distance\nSector,secteur\n"

fn any_name(edit rng: Rng) -> TeamName {
  var chosen = List.filled_by(1 + rng.below(2), _ => rng.below(complements.size)).sorted()
  chosen.dedup()
  letters: List<Text?> = [none, none, "A", "D"]
  TeamName { noun: rng.below(nouns.size), complements: chosen, letter: letters[rng.below(4)] }
}

// Writes a name in either language, with "~" for each link.
fn TeamName.written(self, edit rng: Rng) -> Text {
  if rng.below(2) == 0 {
    words = @complements.map(at => complements[at].0) + [nouns[@noun].0]
    return (@letter.map(letter => "Sector {letter} ") else "") + words.join(" ")
  }

  words = [nouns[@noun].1] + @complements.map(at => complements[at].1)
  name = words.join(" ~ ") + (@letter.map(letter => " du secteur {letter}") else "")
  if rng.below(4) == 0 { unicode.upper(name) } else { name }
}

// Teams often have the same name, which the personnel system may have in both languages. Old names
// are written in both too, and are like the official ones.
fn with_names(world: World, edit rng: Rng) -> Files {
  few = List.filled_by(2 + rng.below(5), _ => any_name(edit rng))
  var files = Files { ..world.files(), glossary: terms }
  var rows = worlds.english(files.directory).lines().map(row => copy row)
  for label in List.filled_by(world.jobs.size, at => "Team {at}") + ["Old 0", "Old 1"] {
    name = if label.starts_with("Old") { any_name(edit rng) } else { few[rng.below(few.size)] }
    files.positions = files.positions.replace(",{label},", ",{name.written(edit rng)},")
    for edit row in rows { row = row.replace(",{label},", ",{name.written(edit rng)},") }
  }

  files.directory = rows.join("\n")
  if rng.below(3) == 0 { files.glossary.add("Home Support,Soutien ~ domicile\n") }
  files
}

// Returns the report, with "~" for each link in a name. Each file has its own link.
fn report_with(files: Files, links: [Text]) -> Text {
  done = run_files(Files {
    ..files,
    positions: files.positions.replace("~", links[0]),
    directory: files.directory.replace("~", links[1]),
    glossary: files.glossary.replace("~", links[2]),
  })

  var parts = done.printed.split('"').map(part => copy part)
  for at in 1..parts.size by 2 {
    for link in links { parts[at] = parts[at].replace(" {link} ", " ~ ") }
  }

  parts.join("\"")
}

test "names that are linked by à get the same findings as with de" (seed: u64) {
  var rng = random.new(seed)
  files = with_names(worlds.messy_world(seed, has_namesakes: false), edit rng)
  forms: List<Text> = ["à", "À", "a\u{300}", "a", "a"]
  var links = List.filled_by(3, _ => forms[rng.below(forms.size)])
  if rng.below(3) == 0 { links[2] = "de" }

  expect report_with(files, links) == report_with(files, ["de", "de", "de"])
}
