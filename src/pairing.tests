import server/scenarios
import ./commands { on_machine, reported, run_on }
import ./samples { findings, january }

test "a team with an old name is paired by its members" {
  expect findings(["cy,Cy,Pay Office,bo", "di,Di,Pay Office,cy", "ed,Ed,PAY OFFICE,cy"]) == [
    `Outdated: "Pay Office" / "PAY OFFICE" has the members of "Payroll". List 3 people under that name.`,
  ]
}

test "members outweigh a name that belongs to another team" {
  changes = [
    "ivy,Ivy,Audit,ann", "jo,Jo,Audit,ivy", "flo,Flo,Policy,bo", "gus,Gus,Policy,bo",
    "hal,Hal,Policy,bo",
  ]
  expect findings(changes) == [
    `Outdated: "Policy" has the members of "Audit". List 3 people under that name.`,
    `Outdated: "Audit" has the members of "Policy". List 2 people under that name.`,
  ]
}

test "teams that are officially one are reported as merged" {
  expect findings(["flo,Flo,Reviews,bo", "gus,Gus,Reviews,bo", "hal,Hal,Inspections,bo"])
    == [`Merged: "Reviews" and "Inspections" are one team. List 3 people under "Audit".`]
  expect findings(["flo,Flo,Reviews,bo", "gus,Gus,Reviews,bo", "hal,Hal,Vérification,bo"])
    == [`Merged: "Reviews" and "Vérification" are one team. List 2 people under "Vérification".`]
}

test "a team that is officially two is reported as split" {
  expect findings(["flo,Flo,Paie,bo", "gus,Gus,Paie,bo", "hal,Hal,Paie,bo"])
    == [`Split: "Payroll" / "Paie" combines separate teams. List 3 people under "Audit".`]
}

test "a team that no longer exists is removed in one step, and its survivor is corrected" {
  changes = ["x,X,Y2K,ann", "y,Y,Y2K,x", "jo,Jo,Y2K,ivy", "ed,Ed,Y2K,x", "ed,Ed,Payroll,cy"]
  expect findings(changes) == [
    `Outdated: "Y2K" matches no official team. Remove lines 6, 13 and 14, for people who have left or are listed elsewhere.`,
    `Jo (jo): change team from "Y2K" to "Policy".`,
  ]
}

test "a stray in a renamed team is corrected alone" {
  changes = ["flo,Flo,Reviews,bo", "gus,Gus,Reviews,bo", "hal,Hal,Reviews,bo", "jo,Jo,Reviews,ivy"]
  expect findings(changes) == [
    `Outdated: "Reviews" has the members of "Audit". List 3 people under that name.`,
    `Jo (jo): change team from "Reviews" to "Policy".`,
  ]
}

test "someone on loan to a renamed team goes with it" {
  changes = ["ivy,Ivy,Plans,ann", "jo,Jo,Plans,ivy", "ed,Ed,Plans,ivy"]
  expect findings(changes, "ed,loan,POL,{january},")
    == [`Outdated: "Plans" has the members of "Policy". List 3 people under that name.`]
}

test "a team that was renamed and moved stays together, though one of its two people is acting" {
  changes = ["ivy,Ivy,Plans,cy", "jo,Jo,Plans,ivy"]
  expect findings(changes, each("", "jo,acting,AUD,{january},")) == [
    `Outdated: "Plans" has the members of "Policy". List 2 people under that name.`,
    `Moved: 2 people in "Policy", from Cy (cy) to Ann (ann). Change the manager of Ivy (ivy).`,
  ]
}

test "splits and closed teams are reported before mergers" with scenarios {
  official = """
    position,reports_to,team,employee,name
    DM,,Office,1,Dana Fox
    D,DM,Digital Services,2,Omar Haddad
    D1,D,Digital Services,3,Lucie Roy
    D2,D,Digital Services,4,Tom Singh
    D3,D,Digital Services,5,Mei Chen
    P,DM,Payroll,6,Al Wu
    P1,P,Payroll,7,Zoé Martin
    L,DM,Law,8,Raj Patel
    L1,L,Law,9,Sara Wolfe
    """
  listed = """
    employee,name,team,manager
    1,Dana Fox,Office,
    2,Omar Haddad,Web Team,1
    3,Lucie Roy,Web Team,2
    4,Tom Singh,Help Desk,2
    5,Mei Chen,Help Desk,2
    6,Al Wu,Payroll,1
    7,Zoé Martin,Payroll,6
    8,Raj Patel,Payroll,1
    9,Sara Wolfe,Payroll,8
    98,Gil Fortin,Y2K,1
    99,Kim Park,Y2K,98
    """
  body = """
    Teams
      1. Split: "Payroll" combines separate teams. List 2 people under "Law".
      2. Outdated: "Y2K" matches no official team. Remove lines 11 and 12, for people who have left or are listed elsewhere.
      3. Merged: "Web Team" and "Help Desk" are one team. List 4 people under "Digital Services".

    Make the changes in the order of their numbers, so that none creates a reporting loop.
    Line numbers are those of the original file, so blank a line and don't delete it.
    """

  on_machine(() => { expect run_on(official, listed, "") == reported(1, 9, body) })
}
