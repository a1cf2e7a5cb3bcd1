import server/scenarios { write_file }
import ./commands { on_machine, reported, run_on }
import ./samples { findings, january }

test "a directory that agrees needs nothing, whoever is acting or on loan" {
  assigned = each(
    "",
    "di,acting,FIN,{january},",
    "cy,loan,,{january},",
    "zed,acting,AUD,{january},Zed",
    "zed,loan,POL,{january},Zed",
  )
  expect findings([], assigned).is_empty()
}

test "a person in the wrong team is corrected, to a name that the directory already uses" {
  expect findings(["ed,Ed,Policy,ivy"]) == [
    `Ed (ed): change team from "Policy" to "Payroll"; change manager from Ivy (ivy) to Cy (cy).`,
  ]
}

test "a newcomer is added before anyone reports to them, and a leaver is removed after" {
  expect findings(["ivy", "jo,Jo,Policy,zed", "zed,Zed,Policy,ann"]) == [
    `Ivy (ivy): add to "Policy", reporting to Ann (ann).`,
    "Jo (jo): change manager from employee zed to Ivy (ivy).",
    "Zed (zed): remove line 11. They hold no position.",
  ]
}

test "someone listed in both languages is left with one row" {
  expect findings(["ed,Ed,Payroll,cy", "ed,Ed,Paie,cy"])
    == ["Ed (ed): remove the duplicate on line 7."]
}

test "people on loan may be left out, unless someone reports to them" {
  expect findings(["di"], "di,loan,,{january},").is_empty()
  expect findings(["jo,Jo,Policy,zed"], "zed,acting,POL,{january},Zed")
    == [`Zed (zed): add to "Policy", reporting to Ann (ann).`]
}

test "people who are the wrong way round are corrected from the top" {
  expect findings(["bo,Bo,Financial Services,cy", "cy,Cy,Payroll,di", "di,Di,Payroll,bo"]) == [
    `Moved: 1 person in "Financial Services", from Cy (cy) to Ann (ann). Change the manager of Bo (bo).`,
    "Cy (cy): change manager from Di (di) to Bo (bo).",
    "Di (di): change manager from Bo (bo) to Cy (cy). The directory skips a level that isn't vacant.",
  ]
}

test "a correction doesn't close a loop with a line that an acting appointment allows" {
  // Di acts as Cy's boss, and is still listed under Cy. Correcting just Cy would close a loop.
  expect findings(["cy,Cy,Payroll,ed"], "di,acting,FIN,{january},") == [
    `Di (di): change team from "Paie" to "Services financiers"; change manager from Cy (cy) to Ann (ann). `
      + "Their usual line would lead into a loop while an assignment lasts.",
    "Cy (cy): change manager from Ed (ed) to Di (di).",
  ]
}

test "someone who is only under a loop keeps their line, though no row is kept" with scenarios {
  official = """
    position,reports_to,team,employee,name
    DM,,Office,1,Dana Fox
    A,DM,Audit,6,Sara Wolfe
    A1,A,Audit,7,Al Wu
    F,DM,Finance,2,Omar Haddad
    P,F,Payroll,3,Lucie Roy
    P1,P,Payroll,4,Tom Singh
    P2,P,Payroll,5,Mei Chen
    """
  listed = """
    employee,name,team,manager
    1,Dana Fox,Office,
    2,Omar Haddad,Finance,1
    3,Lucie Roy,Payroll,4
    4,Tom Singh,Payroll,3
    5,Mei Chen,Payroll,3
    6,Sara Wolfe,Payroll,5
    7,Al Wu,Audit,6
    """
  assigned = """
    employee,kind,position,start,end
    4,acting,F,2027-01-01,2027-03-31
    6,loan,P2,2027-01-01,2027-03-31
    """
  body = """
    Individual corrections
      1. Tom Singh (4): change team from "Payroll" to "Finance"; change manager from Lucie Roy (3) to Dana Fox (1). Their usual line would lead into a loop while an assignment lasts.

    Explained, with nothing to correct
      Tom Singh (4) is acting in F from 2027-01-01 to 2027-03-31 (1 person).
      Sara Wolfe (6) is on loan under P2 from 2027-01-01 to 2027-03-31 (1 person).

    Make the changes in the order of their numbers, so that none creates a reporting loop.
    """

  on_machine(() => {
    write_file("assignments.csv", assigned)
    expect run_on(official, listed, "--assignments assignments.csv") == reported(1, 7, body)
  })
}
