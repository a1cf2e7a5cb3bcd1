import ./samples { date, staffing_with, terms }
import ./runs { run_files }
import ./worlds { Files }

// Describes each team in a directory, with the official name that it stands for.
fn teams_in(rows: Str, staff: Staffing, glossary_text: Str) -> List<Text> {
  parse("employee,name,team,manager\n{rows}", staff, glossary.parse(glossary_text)).teams
    .map(team => {
      "{team.labels.join(" / ")}: {team.name.map(name => staff.tree.unit_names[name]) else "none"}"
    })
}

test "a team's English and French names are one team, whether or not it's official" {
  rows = """
    cy,Cy,Paie,bo
    di,Di,PAYROLL,cy
    bo,Bo,Services financiers,ann
    ivy,Ivy,Audit Policy,ann
    jo,Jo,Politiques de vérification,ivy
    """
  expect teams_in(rows, staffing_with(""), terms) == [
    "Paie / PAYROLL: Payroll",
    "Services financiers: Financial Services",
    "Audit Policy / Politiques de vérification: none",
  ]
}

test "a name that translates two official names is settled by its members" {
  tree = positions.parse("""
    position,reports_to,team,employee,name
    A,,Audit Policy,ann,Ann
    B,,Policy Audit,bo,Bo
    """)
  rows = "bo,Bo,Vérification des politiques,\nann,Ann,Politiques de vérification,"
  expect teams_in(rows, Staffing(tree, [], date("2027-01-08")), terms)
    == ["Vérification des politiques: Policy Audit", "Politiques de vérification: Audit Policy"]
}

test "a name is right for the members of each team that it translates" {
  (east, west, label) = each(("Safety", "Security", "Sécurité"), ("Payroll", "Paie", "Payroll"))
  done = run_files(Files {
    positions: """
      position,reports_to,team,employee,name
      E,,{east},ann,Ann
      E1,E,{east},bo,Bo
      W,E,West,cy,Cy
      W1,W,{west},di,Di
      W2,W1,{west},ed,Ed
      """,
    directory: """
      employee,name,team,manager
      ann,Ann,{label},
      bo,Bo,{label},ann
      cy,Cy,West,ann
      di,Di,{label},cy
      ed,Ed,{label},di
      """,
    glossary: "english,french\nSafety,Sécurité\nSecurity,Sécurité\nPayroll,Paie",
    assignments: "employee,kind,position,start,end",
  })

  expect done.numbered() == []
}
