// Examples in which East's Administration has gone to West, which has one already. The two are then
// sections of one team.
import ./branches { findings, vacant, west }
import ./runs { run_files }
import ./samples { branch_files, january }

const east = """
  EA,W,Administration,10,Al
  EA1,EA,Administration,11,Bea
  EA2,EA,Administration,12,Cal
  """

// Each of these people is a section by themselves.
const gil = "G,W,Administration,31,Gil"
const hal = "H,W,Administration,32,Hal"
const ivy = "I,W,Administration,33,Ivy"

// Returns the finding for some people who went from East to West.
fn moved(size: Int, whose: Str) -> Text {
  "Moved: {size} people in \"Administration\", from Omar (2) to Sara (3). "
    + "Change the manager of {whose}."
}

test "a move doesn't count the section that stayed" {
  expect findings([vacant(east), west], "11>2 12>2 20>3 21>20 22>20") == [moved(2, "2 of them")]
}

test "a section that stayed doesn't outvote the one that moved" {
  expect findings([east, vacant(west)], "10>2 11>10 12>10 21>3 22>3") == [moved(3, "Al (10)")]
}

test "a move doesn't count a section of one that stayed" {
  expect findings([east, gil], "10>2 11>10 12>10 31>3") == [moved(3, "Al (10)")]
  expect findings([vacant(east), gil], "11>2 12>2 31>3") == [moved(2, "2 of them")]
}

test "a section that was under the other one has moved, and has no new manager of its own" {
  (section, people, whose, size) = each(
    (copy east, "10>20 11>10 12>10", "Al (10)", 3),
    (vacant(east), "11>20 12>20", "2 of them", 2),
  )
  expect findings([section, west], "{people} 20>3 21>20 22>20")
    == [moved(size, whose).replace("Omar (2)", "Dee (20)")]
}

test "a section has moved from under the other, even if its manager is on loan under its own people" {
  expect findings([east, west], "10>20 11>10 12>10 20>3 21>20 22>20", "10,loan,EA1,{january},")
    == [moved(3, "Al (10)").replace("Omar (2)", "Dee (20)")]
}

test "a section has moved from under someone in the other who has left" {
  expect findings([east, west], "10>23 11>10 12>10 20>3 21>20 22>20 23>20") == [
    moved(3, "Al (10)").replace("Omar (2)", "employee 23"),
    "Someone (23): remove line 12. They hold no position.",
  ]
}

test "a section whose own manager has left hasn't moved" {
  expect findings([vacant(east), vacant(west)], "10>3 11>10 12>10 21>3 22>3") == [
    `New manager: 2 people in "Administration", from employee 10 to Sara (3). Change the manager of 2 of them.`,
    "Someone (10): remove line 6. They hold no position.",
  ]
}

test "sections that need the same change share a number, and others don't" {
  expect findings([east, west, gil], "10>2 11>10 12>10 20>2 21>20 22>20 31>2")
    == [moved(7, "3 of them")]
  expect findings([east, west, gil, hal], "10>2 11>10 12>10 20>3 21>20 22>20 31>2 32>3")
    == [moved(4, "2 of them")]
  expect findings([east, west], "10>2 11>10 12>10 20>1 21>20 22>20")
      .map(step => copy step.cut('.').0)
    == [
      `Moved: 3 people in "Administration", from Omar (2) to Sara (3)`,
      `Moved: 3 people in "Administration", from Hélène (1) to Sara (3)`,
    ]
}

test "half of a section's lines don't move it on its own, but it goes with its team" {
  stray = "Eli (21): change manager from Omar (2) to Sara (3)."
  expect findings([east, vacant(west)], "10>3 11>10 12>10 21>2 22>3") == [stray]
  expect findings([vacant(east), vacant(west)], "11>2 12>2 21>2 22>3") == [moved(4, "3 of them")]

  larger = "{vacant(west)}\nWA3,WA,Administration,23,Guy"
  expect findings([vacant(east), larger], "11>2 12>2 21>2 22>3 23>3")
    == [moved(2, "2 of them"), stray]
}

test "sections of one person move together, and never alone" {
  expect findings([gil, hal, vacant(west)], "31>2 32>2 21>3 22>3") == [moved(2, "2 of them")]
  expect findings([gil, hal, ivy, west], "31>2 32>2 33>2 20>3 21>20 22>20")
    == [moved(3, "3 of them")]
  expect findings([gil, hal, ivy], "31>2 32>2 33>3") == [moved(3, "2 of them")]
  expect findings([gil, west], "31>2 20>3 21>20 22>20")
    == ["Gil (31): change manager from Omar (2) to Sara (3)."]
}

test "someone on assignment in the other section counts where the directory has them" {
  assigned = each("11,loan,WA,{january},", "11,acting,WA1,{january},")
  west_listed = "20>3 21>20 22>20"
  expect findings([vacant(east), west], "11>2 12>2 {west_listed}", assigned)
    == [moved(2, "2 of them")]
  expect findings([east, west], "10>2 11>10 12>10 {west_listed}", assigned) == [moved(3, "Al (10)")]
  expect findings([east, west], "10>2 11>20 12>10 {west_listed}", assigned) == [moved(2, "Al (10)")]
}

test "a line to a colleague who acts above the team shows that a section stayed" {
  // Fay is listed at West, which leaves one person in her section. Gil is the only one in his.
  (section, stayer) = each(
    (copy "WA,W,Administration,20,Dee\nWA2,WA,Administration,22,Fay", "20"),
    ("WA,W,Administration,22,Fay\n{gil}", "31"),
  )
  listings = """
    11,Bea,Administration,2
    12,Cal,Administration,2
    22,Fay,West,1
    {stayer},Someone,Administration,22
    """
  files = branch_files("{vacant(east)}\n{section}", listings, "22,acting,W,{january},")
  expect run_files(files).numbered() == [moved(2, "2 of them").replace("Sara (3)", "Fay (22)")]
}

test "a line into the other section counts against a move, and so does one from another job" {
  // Eli is rightly under Bea, who is acting as his manager but still listed in her own place.
  expect findings([east, vacant(west)], "10>3 11>10 12>10 21>11 22>2", "11,acting,WA,{january},")
    == ["Fay (22): change manager from Omar (2) to Bea (11)."]

  // Jo's usual position is in Pay, under Dee, so her row mixes her two jobs.
  sections: List<Str> = ["EA,W,Administration,10,Al", west, "J,WA,Pay,40,Jo"]
  expect findings(sections, "10>2 40>20 20>3 21>20 22>20", "40,acting,EA,{january},") == [
    "Al (10): change manager from Omar (2) to Sara (3).",
    "Jo (40): change manager from Dee (20) to Sara (3).",
  ]
}

test "for names, the sections are one team" {
  listings = """
    10,Al,Office Support,2
    11,Bea,Office Support,10
    12,Cal,Office Support,10
    20,Dee,Administration,3
    21,Eli,Administration,20
    22,Fay,Administration,20
    """
  expect run_files(branch_files("{east}\n{west}", listings)).numbered() == [
    `Merged: "Office Support" and "Administration" are one team. List 3 people under "Administration".`,
    moved(3, "Al (10)"),
  ]
}
