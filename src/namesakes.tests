// Examples in which East and West each have a team called "Administration".
import ./branches { findings, run_branches, vacant, west }
import ./samples { january }

const east = """
  EA,E,Administration,10,Al
  EA1,EA,Administration,11,Bea
  EA2,EA,Administration,12,Cal
  """

const east_listed = "10>2 11>10 12>10"
const west_listed = "20>3 21>20 22>20"

test "a team with no manager has moved, though its namesake hasn't" {
  expect run_branches([vacant(east), vacant(west)], "11>4 12>4 21>3 22>3").printed == """
    The directory against the personnel system on 2027-01-08
    Headcount: 8

    Teams
      1. Moved: 2 people in "Administration", from Nia (4) to Omar (2). Change the manager of 2 of them.

    Explained, with nothing to correct
      Levels skipped for a vacancy in WA (2 people).

    Make the changes in the order of their numbers, so that none creates a reporting loop.

    """
}

test "a team with its manager in place has moved, though its namesake hasn't" {
  expect findings([east, west], "10>4 11>10 12>10; {west_listed}") == [
    `Moved: 3 people in "Administration", from Nia (4) to Omar (2). Change the manager of Al (10).`,
  ]
}

test "a team with no manager's position has moved, though its namesake hasn't" {
  teams: List<Str> = [
    "EA1,E,Administration,11,Bea", "EA2,E,Administration,12,Cal", "WA1,W,Administration,21,Eli",
    "WA2,W,Administration,22,Fay",
  ]
  expect findings(teams, "11>4 12>4 21>3 22>3") == [
    `Moved: 2 people in "Administration", from Nia (4) to Omar (2). Change the manager of 2 of them.`,
  ]
}

test "a move counts only the team's own people, in either language" {
  teams = "{vacant(east)}\n{west}".replace("Administration", "Client Services")
  listings = "Services à la clientèle: 11>4 12>4; Client Services: 20>3 21>20 22>20"
  expect findings([teams], listings) == [
    `Moved: 2 people in "Services à la clientèle", from Nia (4) to Omar (2). Change the manager of 2 of them.`,
  ]
}

test "namesakes that changed places have each moved" {
  listings = "10>3 11>10 12>10 20>2 21>20 22>20"
  expect findings([east, west], listings) == [
    `Moved: 3 people in "Administration", from Sara (3) to Omar (2). Change the manager of Al (10).`,
    `Moved: 3 people in "Administration", from Omar (2) to Sara (3). Change the manager of Dee (20).`,
  ]
}

test "a team with an old name hasn't merged with its namesake" {
  expect findings([east, west], "Office Support: 10>2 11>10 12>10; {west_listed}") == [
    `Outdated: "Office Support" has the members of "Administration". List 3 people under that name.`,
  ]
}

test "one old name for two namesakes is one finding" {
  listings = "Office Support: 10>2 11>10 12>10 20>3 21>20 22>20"
  expect findings([east, west], listings) == [
    `Outdated: "Office Support" has the members of "Administration". List 6 people under that name.`,
  ]
}

test "someone under the namesake's manager needs only a change of manager" {
  expect findings([east, west], "10>2 11>10 12>20; {west_listed}")
    == ["Cal (12): change manager from Dee (20) to Al (10)."]
}

test "namesakes that are listed rightly need nothing" {
  expect findings([east, west], "{east_listed}; {west_listed}").is_empty()
}

test "a team that was under its namesake's manager has moved, and has no new manager of its own" {
  expect findings([east, west], "10>20 11>10 12>10; {west_listed}") == [
    `Moved: 3 people in "Administration", from Dee (20) to Omar (2). Change the manager of Al (10).`,
  ]
}

test "a team's old name doesn't take in a stray from its namesake" {
  old = "Office Support: 10>2 11>10 12>10 22>20"
  expect findings([east, west], "{old}; 20>3 21>20") == [
    `Outdated: "Office Support" has the members of "Administration". List 3 people under that name.`,
    `Fay (22): change team from "Office Support" to "Administration".`,
  ]
}

test "a stray from each namesake doesn't make a merger" {
  rest = "10>2 11>10 20>3 21>20"
  expect findings([east, west], "{rest}; Office Support: 12>10 22>20") == [
    `Outdated: "Office Support" matches no official team. Its people are corrected one by one.`,
    `Cal (12): change team from "Office Support" to "Administration".`,
    `Fay (22): change team from "Office Support" to "Administration".`,
  ]
}

test "under one old name, only the namesake that has people under another is merged" {
  old = "Office Support: 10>2 11>10 12>10 20>3 21>20"
  expect findings([east, west], "{old}; 22>20") == [
    `Outdated: "Office Support" has the members of "Administration". List 3 people under that name.`,
    `Merged: "Office Support" and "Administration" are one team. List 2 people under "Administration".`,
  ]
}

test "a team that is split from namesakes has one change for both" {
  expect findings([east, west], "North: 10>2 11>10 12>10 20>3 21>20 22>20")
    == [`Split: "North" combines separate teams. List 6 people under "Administration".`]
}

test "namesakes of one person each go together from an old name, but don't split a team" {
  teams: List<Str> = ["EA,E,Administration,10,Al", "WA,W,Administration,20,Dee"]
  expect findings(teams, "Office Support: 10>2 20>3") == [
    `Outdated: "Office Support" has the members of "Administration". List 2 people under that name.`,
  ]
  expect findings(teams, "North: 10>2 20>3") == [
    `Al (10): change team from "North" to "Administration".`,
    `Dee (20): change team from "North" to "Administration".`,
  ]
}

test "a team has moved from under its namesake's manager, even if that manager has left" {
  listings = "10>20 11>10 12>10"
  expect findings([east, vacant(west)], "{listings}; {west_listed}") == [
    `Moved: 3 people in "Administration", from employee 20 to Omar (2). Change the manager of Al (10).`,
    `New manager: 2 people in "Administration", from employee 20 to Sara (3). Change the manager of 2 of them.`,
    "Someone (20): remove line 9. They hold no position.",
  ]
}

test "a team has moved from under an ordinary member of its namesake who has left" {
  listings = "11>23 12>23 23>20"
  expect findings([vacant(east), west], "{listings}; {west_listed}") == [
    `Moved: 2 people in "Administration", from employee 23 to Omar (2). Change the manager of 2 of them.`,
    "Someone (23): remove line 8. They hold no position.",
  ]
}

test "a team whose own manager has left hasn't moved" {
  expect findings([vacant(east), west], "{east_listed}; {west_listed}") == [
    `New manager: 2 people in "Administration", from employee 10 to Omar (2). Change the manager of 2 of them.`,
    "Someone (10): remove line 6. They hold no position.",
  ]
}

// In the rest, someone from East's team is at West's for now, so their label is right for either.
test "someone who is still listed in their usual team moves with it" {
  assigned = each("11,acting,WA,{january},", "11,acting,WA1,{january},", "11,loan,WA,{january},")
  expect findings([vacant(east), west], "11>4 12>4; {west_listed}", assigned) == [
    `Moved: 2 people in "Administration", from Nia (4) to Omar (2). Change the manager of 2 of them.`,
  ]
}

test "someone whose line shows them at the namesake counts there" {
  listings = "10>4 11>20 12>10 20>4 21>20 22>20"
  expect findings([east, west], listings, "11,loan,WA,{january},") == [
    `Moved: 2 people in "Administration", from Nia (4) to Omar (2). Change the manager of Al (10).`,
    `Moved: 4 people in "Administration", from Nia (4) to Sara (3). Change the manager of Dee (20).`,
  ]
}

test "someone who is listed beside the namesake's people moves with them" {
  listings = "10>2 12>10 11>4 21>4 22>4"
  expect findings([east, vacant(west)], listings, "11,loan,WA,{january},") == [
    `Moved: 3 people in "Administration", from Nia (4) to Sara (3). Change the manager of 3 of them.`,
  ]
}

test "someone who is listed as the manager of the namesake's people moves with them" {
  listings = "10>2 12>10 11>4 21>11 22>11"
  expect findings([east, vacant(west)], listings, "11,acting,WA,{january},") == [
    `Moved: 3 people in "Administration", from Nia (4) to Sara (3). Change the manager of Bea (11).`,
  ]
}

test "someone who is listed at the namesake doesn't merge it with their own team" {
  old = "Office Support: 10>2 12>10"
  expect findings([east, west], "{old}; {west_listed}; 11>20", "11,loan,WA,{january},") == [
    `Outdated: "Office Support" has the members of "Administration". List 2 people under that name.`,
  ]
}

test "a wrong line to or from the namesake's people doesn't show someone to be at the namesake" {
  // Al is a team of one, which was under Dee or beside her.
  assigned = each("10,loan,WA1,{january},", "20,loan,EA,{january},")
  (line, from) = each(("10>20", "Dee (20)"), ("10>3", "Sara (3)"))
  teams: List<Str> = ["EA,E,Administration,10,Al", west]
  found = findings(teams, "{line}; {west_listed}", assigned)
  expect found.map(step => copy step.cut('.').0)
    == ["Moved: 1 person in \"Administration\", from {from} to Omar (2)"]
}

test "a line that their usual colleagues still have too doesn't show someone to be at the namesake" {
  listings = "11>3 12>3"
  expect findings([vacant(east), west], "{listings}; {west_listed}", "11,acting,WA,{january},") == [
    `Moved: 2 people in "Administration", from Sara (3) to Omar (2). Change the manager of Cal (12).`,
  ]
}
