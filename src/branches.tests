// A short way to write examples about teams and their managers. The department has a head office,
// East, West and North, whose heads are employees 1 to 4.
import ./runs { Run, run_files }
import ./samples { branch_files }
import ./worlds { Files }

pub const west = """
  WA,W,Administration,20,Dee
  WA1,WA,Administration,21,Eli
  WA2,WA,Administration,22,Fay
  """

// Returns a team with the position of Al or Dee, its manager, vacant.
pub fn vacant(team: Str) -> Text { team.replace("10,Al", ",").replace("20,Dee", ",") }

// `teams` has more rows of the positions file. `people` has their listings as "employee>manager",
// as in "10>2 11>10; Old Name: 20>3". A group with no label has the first position's team.
pub fn run_branches(teams: [Str], people: Str, assigned: Str = "") -> Run {
  listings = people.split(';').list().flat_map(group => {
    (label, pairs) = match group.cut(':') {
      (given, some(rest)) => (given.trim(), rest)
      (_, none) => (teams[0].split(',').list()[2], group)
    }

    pairs.words().map(pair => pair.replace(">", ",Someone,{label},"))
  })

  files = branch_files(
    "N,DM,North,4,Nia\n{teams.join("\n")}",
    "4,Nia,North,1\n{listings.join("\n")}",
    assigned,
  )

  run_files(Files { ..files, glossary: "english,french\nClient,clientèle" })
}

pub fn findings(teams: [Str], people: Str, assigned: Str = "") -> List<Text> {
  run_branches(teams, people, assigned).numbered()
}
