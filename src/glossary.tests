const terms = """
  English,French
  Financial,financiers
  Financial,financière
  Planning,Planification
  Human Resources,Ressources humaines
  Resources,Moyens
  Access to Information,Accès à l'information
  Minister,ministre
  Office,Cabinet
  """

// Returns true if a directory that has both names takes them for one team's.
fn are_same(first: Text, second: Text) -> Bool {
  meanings = parse(terms).meanings_among([first, second])
  meanings[first] == meanings[second]
}

test "a name is recognized by its terms, in any order" {
  expect are_same("Financial Services", "Services financiers")
  expect are_same("Financial Planning", "Planification financière")
  expect are_same("Human Resources Planning", "Planification des ressources humaines")
  expect are_same("Access to Information", "ACCES A L’INFORMATION")
  expect are_same("Minister's Office", "Cabinet du ministre")
}

test "different teams stay different" {
  expect not are_same("Financial Services", "Financial Planning")
  expect not are_same("Financial Services", "Services")
  expect not are_same("D Division", "L Division")
  expect not are_same("Planning A", "Planning D")
  expect not are_same("EN", "DE")
}

test "with no glossary, nothing is translated" {
  meanings = Glossary.empty().meanings_among(["Planning", "Planification"])
  expect meanings["Planning"] != meanings["Planification"]
}

test "a placeholder for a missing translation is refused" {
  expect parse("english,french\nAudit,-\nPolicy,-") fails sheet.InvalidInput {
    line: 2,
    problem: "french has no words",
  }
}
