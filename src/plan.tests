import ./samples { findings, january }

test "a directory that agrees needs nothing, whoever is acting or on loan" {
  assigned = each(
    "",
    "di,acting,FIN,{january},",
    "cy,loan,,{january},",
    "zed,acting,AUD,{january},Zed",
    "zed,loan,POL,{january},Zed",
  )
  expect findings([], assigned).is_empty()
}

test "a person in the wrong team is corrected, to a name that the directory already uses" {
  expect findings(["ed,Ed,Policy,ivy"]) == [
    `Ed (ed): change team from "Policy" to "Payroll"; change manager from Ivy (ivy) to Cy (cy).`,
  ]
}

test "a newcomer is added before anyone reports to them, and a leaver is removed after" {
  expect findings(["ivy", "jo,Jo,Policy,zed", "zed,Zed,Policy,ann"]) == [
    `Ivy (ivy): add to "Policy", reporting to Ann (ann).`,
    "Jo (jo): change manager from employee zed to Ivy (ivy).",
    "Zed (zed): remove line 11. They hold no position.",
  ]
}

test "someone listed in both languages is kept once" {
  expect findings(["ed,Ed,Payroll,cy", "ed,Ed,Paie,cy"])
    == ["Ed (ed): remove the duplicate on line 7."]
}

test "people on loan may be left out, unless someone reports to them" {
  expect findings(["di"], "di,loan,,{january},").is_empty()
  expect findings(["jo,Jo,Policy,zed"], "zed,acting,POL,{january},Zed")
    == [`Zed (zed): add to "Policy", reporting to Ann (ann).`]
}

test "people who are the wrong way round are corrected from the top" {
  expect findings(["bo,Bo,Financial Services,cy", "cy,Cy,Payroll,di", "di,Di,Payroll,bo"]) == [
    `Moved: 1 person in "Financial Services", from Cy (cy) to Ann (ann). Change the manager of Bo (bo).`,
    "Cy (cy): change manager from Di (di) to Bo (bo).",
    "Di (di): change manager from Bo (bo) to Cy (cy). The directory skips a level that isn't vacant.",
  ]
}

test "a correction doesn't close a loop with a line that an acting appointment allows" {
  // Di acts as Cy's boss, and is still listed under Cy. Correcting just Cy would close a loop.
  expect findings(["cy,Cy,Payroll,ed"], "di,acting,FIN,{january},") == [
    `Di (di): change team from "Paie" to "Services financiers"; change manager from Cy (cy) to Ann (ann). `
      + "Their usual line would lead into a loop while an assignment lasts.",
    "Cy (cy): change manager from Ed (ed) to Di (di).",
  ]
}
