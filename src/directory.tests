import ./assignments
import ./samples { date, staffing_with, terms }
import ./runs { run_files }
import ./worlds { Files }

// Describes each team in a directory, with the official name that it stands for.
fn teams_in(rows: Str, staff: Staffing, glossary_text: Str) -> List<Text> {
  parse("employee,name,team,manager\n{rows}", staff, glossary.parse(glossary_text)).teams
    .map(team => {
      "{team.labels.join(" / ")}: {team.name.map(name => staff.tree.unit_names[name]) else "none"}"
    })
}

test "a team's English and French names are one team, whether or not it's official" {
  rows = """
    cy,Cy,Paie,bo
    di,Di,PAYROLL,cy
    bo,Bo,Services financiers,ann
    ivy,Ivy,Audit Policy,ann
    jo,Jo,Politiques de vérification,ivy
    """
  expect teams_in(rows, staffing_with(""), terms) == [
    "Paie / PAYROLL: Payroll",
    "Services financiers: Financial Services",
    "Audit Policy / Politiques de vérification: none",
  ]
}

test "a name that translates two official names is settled by its members" {
  tree = positions.parse("""
    position,reports_to,team,employee,name
    A,,Audit Policy,ann,Ann
    B,,Policy Audit,bo,Bo
    """)
  rows = "bo,Bo,Vérification des politiques,\nann,Ann,Politiques de vérification,"
  expect teams_in(rows, Staffing(tree, [], date("2027-01-08")), terms)
    == ["Vérification des politiques: Policy Audit", "Politiques de vérification: Audit Policy"]
}

test "a name is right for the members of each team that it translates" {
  (east, west, label) = each(("Safety", "Security", "Sécurité"), ("Payroll", "Paie", "Payroll"))
  done = run_files(Files {
    positions: """
      position,reports_to,team,employee,name
      E,,{east},ann,Ann
      E1,E,{east},bo,Bo
      W,E,West,cy,Cy
      W1,W,{west},di,Di
      W2,W1,{west},ed,Ed
      """,
    directory: """
      employee,name,team,manager
      ann,Ann,{label},
      bo,Bo,{label},ann
      cy,Cy,West,ann
      di,Di,{label},cy
      ed,Ed,{label},di
      """,
    glossary: "english,french\nSafety,Sécurité\nSecurity,Sécurité\nPayroll,Paie",
    assignments: "employee,kind,position,start,end",
  })

  expect done.numbered() == []
}

const safety_and_security = """
  position,reports_to,team,employee,name
  A,,Safety,ann,Ann
  A1,A,Safety,bo,Bo
  B,,Security,,
  B1,B,Security,cy,Cy
  """

// Returns the official name that the last row's label stands for.
fn last_name(rows: Str, assigned: Str = "") -> Text? {
  all = assignments.parse("employee,kind,position,start,end\n{assigned}")
  staff = Staffing(positions.parse(safety_and_security), all, date("2027-01-08"))
  shared = glossary.parse("english,french\nSafety,Sécurité\nSecurity,Sécurité")
  listed = parse("employee,name,team,manager\nann,Ann,Sécurité,\n{rows}", staff, shared)
  staff.tree.unit_names[try listed.official_name(ListingId(listed.listings.size - 1))]
}

test "sharing a translation doesn't make one official name right for the other's people" {
  expect last_name("cy,Cy,Safety,") == "Safety"
}

test "under a shared translation, a manager who has left is in the team of their people" {
  expect last_name("cy,Cy,Sécurité,x\nx,X,Sécurité,") == "Security"
}

test "under a shared translation, someone on loan is in their usual team unless their line shows it" {
  loan = "bo,loan,B1,{samples.january}"
  expect last_name("bo,Bo,Sécurité,{each("ann", "x")}", loan) == "Safety"
  expect last_name("bo,Bo,Sécurité,cy", loan) == "Security"
}

test "a letter that tells teams apart isn't taken for a linking word, nor the other way round" {
  (official, label, is_right) = each(
    ("Sector A Support", "Soutien du secteur A", true),
    ("Sector D Support", "Sector A Support", false),
    ("Sector ‘D’ Support", "Sector ‘A’ Support", false),
    ("The Support Team", "L’équipe de soutien", true),
    ("Home Support", "SOUTIEN A DOMICILE", true),
    ("Soutien à domicile", "Home Support", true),
    ("Team Support", "Soutien d equipe", true),
  )
  tree = positions.parse("position,reports_to,team,employee,name\nA,,{official},ann,Ann")
  words = "english,french\nSector,secteur\nSupport,soutien\nTeam,équipe\nHome,domicile"
  expect teams_in("ann,Ann,{label},", Staffing(tree, [], date("2027-01-08")), words)
    == ["{label}: {if is_right { official } else { "none" }}"]
}

test "a lone a links two old names only if one is a translation, or has the accent" {
  words = each("english,french\nSector,secteur\nSupport,soutien", "english,french\n")
  expect teams_in(
    "a,A,Sector A Support,\nb,B,Sector D Support,\nc,C,Sector Support,",
    staffing_with(""),
    words,
  ) == ["Sector A Support: none", "Sector D Support: none", "Sector Support: none"]
  expect teams_in(
    "a,A,Support a Hull,\nb,B,Support à Hull,\nc,C,Hull Support,",
    staffing_with(""),
    words,
  ) == ["Support a Hull / Support à Hull / Hull Support: none"]
}

test "à isn't the letter of another team, and a letter isn't à" {
  tree = positions.parse("""
    position,reports_to,team,employee,name
    A,,Home Support A,ann,Ann
    B,,Home Support,bo,Bo
    C,,Secteur A Soutien,cy,Cy
    D,,Sector Support,di,Di
    E,,Soutien a domicile du secteur A Est,ed,Ed
    """)
  (employee, label, official) = each(
    ("ann", "Soutien à domicile", "Home Support"),
    ("bo", "Soutien a domicile", "Home Support"),
    ("bo", "Soutien à domicile A", "Home Support A"),
    ("cy", "Sector A Support", "Secteur A Soutien"),
    ("cy", "Sector D Support", "Sector Support"),
    ("di", "Soutien du secteur A", "Secteur A Soutien"),
    ("ed", "Est Sector A Home Support", "Soutien a domicile du secteur A Est"),
    ("ed", "Est Sector D Home Support", "none"),
  )
  words = "english,french\nSector,secteur\nSupport,soutien\nHome,domicile"
  expect teams_in("{employee},X,{label},", Staffing(tree, [], date("2027-01-08")), words)
    == ["{label}: {official}"]
}

test "a term may begin with à, or have it between its words" {
  tree = positions.parse("position,reports_to,team,employee,name\nA,,Home Support,ann,Ann")
  (written, listed) = (each("à", "a"), each("à", "a"))
  rows = each("Support,Soutien\nHome,{written} domicile", "Home Support,Soutien {written} domicile")
  label = "Soutien {listed} domicile"
  expect teams_in(
    "ann,Ann,{label},",
    Staffing(tree, [], date("2027-01-08")),
    "english,french\n{rows}",
  ) == ["{label}: Home Support"]
}

test "each person's first marked row is kept, however their number is written" {
  text = """
    employee,name,team,manager,note
    ann,Ann,Head Office,,
    ann,Ann,Policy,,late
    07,Zed,Policy,ann,student
    7,Zed,Audit,ann,student
    ann,Ann,Audit,,late
    """
  staff = samples.staffing_with("")
  listed = parse(text, staff, Glossary.empty(), keep: "note")
  expect listed.kept.values().map(id => listed.listings[id].line) == [3, 4]
  expect parse(text, staff, Glossary.empty()).kept.is_empty()
}
