// Teams whose new manager is already listed in them.
import ./runs { run_files }
import ./samples { branch_files, january }

// Al has left Pay, and Bea has his job.
const pay = """
  P,E,Pay,11,Bea
  P1,P,Pay,,
  P2,P,Pay,12,Cal
  P3,P,Pay,13,Dee
  P4,P,Pay,14,Eli
  """

// `people` has each listing as "employee>manager".
fn findings(positions: Str, people: Str, assigned: Str = "") -> List<Text> {
  listings = people.words().map(pair => pair.replace(">", ",Someone,Pay,"))
  run_files(branch_files(positions, listings.join("\n"), assigned)).numbered()
}

fn subjects(found: [Text]) -> List<Text> { found.map(finding => copy finding.cut(':').0) }

test "a promotion is one finding, which waits for the new manager's own line" {
  expect findings(pay, "10>2 11>10 12>10 13>10 14>10") == [
    "Bea (11): change manager from employee 10 to Omar (2).",
    `New manager: 4 people in "Pay", from employee 10 to Bea (11). Change the manager of 3 of them.`,
    "Someone (10): remove line 5. They hold no position.",
  ]
}

test "so is the end of a member's acting appointment" {
  positions = pay.replace("11,Bea", "10,Al").replace("P1,P,Pay,,", "P1,P,Pay,11,Bea")
  reason = "The acting appointment of Bea (11) ended on 2026-12-31."
  expect findings(positions, "10>2 11>2 12>11 13>11 14>11", "11,acting,P,2026-06-01,2026-12-31,")
    == [
      "Bea (11): change manager from Omar (2) to Al (10). {reason}",
      `New manager: 5 people in "Pay", from Bea (11) to Al (10). Change the manager of 3 of them. `
        + reason,
    ]
}

test "the team may have moved as well" {
  expect findings(pay, "11>3 12>3 13>3 14>3") == [
    `Moved: 4 people in "Pay", from Sara (3) to Omar (2). Change the manager of Bea (11).`,
    `New manager: 4 people in "Pay", from Sara (3) to Bea (11). Change the manager of 3 of them.`,
  ]
}

test "it takes two people, and more than half of the others under the old manager" {
  expect subjects(findings(pay, "11>2 12>3 13>11 14>11")) == ["Cal (12)"]
  expect subjects(findings(pay, "11>2 12>3 13>3 14>11")) == ["New manager"]

  // Fay and Gil are rightly under Eli. Bea, who is listed there too, doesn't count.
  one_more = "{pay}\nP5,P4,Pay,15,Fay"
  expect subjects(findings(one_more, "11>14 12>14 13>14 14>11 15>14"))
    == ["Bea (11)", "New manager"]
  expect subjects(findings("{one_more}\nP6,P4,Pay,16,Gil", "11>2 12>14 13>14 14>11 15>14 16>14"))
    == ["Cal (12)", "Dee (13)"]
}

test "it doesn't count a section of two or more that has no part in it" {
  positions = "{pay}\nQ,E,Pay,20,Gil\nQ1,Q,Pay,21,Hal\nR,E,Pay,30,Ivy"
  expect findings(positions, "11>2 12>3 13>3 14>3 20>2 21>20 30>2") == [
    `New manager: 5 people in "Pay", from Sara (3) to Bea (11). Change the manager of 3 of them.`,
  ]
}

test "the new manager may be a member who is shown acting" {
  positions = pay.replace("11,Bea", "10,Al").replace("P1,P,Pay,,", "P1,P,Pay,11,Bea")
  expect findings(positions, "10>2 11>2 12>3 13>3 14>3", "11,acting,P,{january},") == [
    `New manager: 5 people in "Pay", from Sara (3) to Bea (11). Change the manager of 3 of them.`,
  ]
}
