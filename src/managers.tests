import ./refusals { Refusal }
import ./runs { run_by_name }
import ./samples { january, named_files }

test "each team is under its own manager of a shared name" {
  positions = """
    H,E,Pay,511,Marie Roy
    M1,H,Pay,12,Cy Ng
    M2,H,Pay,13,Mei Chen
    A,W,Audit,521,Marie Roy
    A1,A,Audit,22,Ed Bello
    O1,DG,Office,531,Marie Roy
    L,DG,Legal,41,Sara Wolfe
    L1,L,Legal,42,Tom Singh
    """
  listings = """
    Marie Roy,Legal,Sara Wolfe
    Marie Roy,Review,Jean-Luc Côté
    Ed Bello,Review,Marie Roy
    Marie Roy,Pay,Omar Haddad
    Cy Ng,Pay,Marie Roy
    Mei Chen,Pay,Marie Roy
    Sara Wolfe,Legal,Hélène Gagnon
    Tom Singh,Legal,Sara Wolfe
    """
  expect run_by_name(named_files(positions, listings)).numbered() == [
    `Outdated: "Review" has the members of "Audit". List 2 people under that name.`,
    `Marie Roy (531): change team from "Legal" to "Office"; `
      + "change manager from Sara Wolfe (41) to Hélène Gagnon (1).",
  ]

  // In West, the third could also be under Jean-Luc Côté.
  expect run_by_name(
    named_files(positions.replace("O1,DG,Office", "W1,W,West"), listings)
  ) fails Refusal(refusal)
    and refusal.problems.map(each => (each.line, each.problem)) == [
      (5, "Marie Roy could be employee 521 or 531"),
      (6, "Marie Roy could be employee 521 or 531"),
    ]
}

test "a shared name that's right for neither matches nobody" {
  positions = """
    E1,E,Records,11,Marie Roy
    W1,W,Legal,12,Marie Roy
    A,DG,Audit,,
    A1,A,Audit,21,Di Lund
    A2,A,Audit,22,Ed Bello
    """
  listings = """
    Marie Roy,Records,Omar Haddad
    Marie Roy,Legal,Jean-Luc Côté
    Di Lund,Audit,Marie Roy
    Ed Bello,Audit,Marie Roy
    """
  expect run_by_name(named_files(positions, listings)).numbered() == [
    `Moved: 2 people in "Audit", from Marie Roy to Hélène Gagnon (1). Change the manager of 2 of them.`,
  ]
}

test "of two right managers of one name, the one who is listed is meant" {
  positions = "H,E,Pay,511,Marie Roy\nT,H,Tax,521,Marie Roy\nT1,T,Tax,12,Cy Ng"
  listings = "Marie Roy,Pay,Omar Haddad\nCy Ng,Tax,Marie Roy"
  expect run_by_name(named_files(positions, listings, "521,loan,,{january},")).numbered() == []
}

test "of two listed managers of one name, the one who needs no explanation is meant" {
  positions = "H,E,Pay,511,Marie Roy\nM,H,Pay,12,Cy Ng\nA,W,Audit,521,Marie Roy"
  listings = "Marie Roy,Pay,Omar Haddad\nCy Ng,Pay,Marie Roy\nMarie Roy,Audit,Jean-Luc Côté"
  done = run_by_name(named_files(positions, listings, "521,acting,H,{january},"))
  expect done.steps.is_empty() and not done.printed.contains("Explained")
}

test "of two listed managers of one name, one who would make a loop isn't meant" {
  // Cy acts above Marie in Pay, and the other Marie is above them both.
  positions = """
    F,E,Finance,521,Marie Roy
    G,F,Grants,,
    H,G,Pay,511,Marie Roy
    M,H,Pay,12,Cy Ng
    """
  listings = "Marie Roy,Finance,Omar Haddad\nCy Ng,Grants,Marie Roy\nMarie Roy,Pay,Cy Ng"
  expect run_by_name(named_files(positions, listings, "12,acting,G,{january},")).numbered() == []
}

const promoted = "H,E,Pay,11,Bea Wu\nM1,H,Pay,12,Cy Ng\nM2,H,Pay,13,Mei Chen"

test "a shared name that's wrong means the only one in the row's team, in either language" {
  positions = "{promoted}\nA,W,Audit,521,Marie Roy\nM3,H,Pay,511,Marie Roy"
  listings = """
    Marie Roy,Audit,Jean-Luc Côté
    Marie Roy,Paie,Omar Haddad
    Bea Wu,Pay,Marie Roy
    Cy Ng,Pay,Marie Roy
    Mei Chen,Pay,ROY Marie
    """
  expect run_by_name(named_files(positions, listings)).numbered()[..2] == [
    "Bea Wu (11): change manager from Marie Roy (511) to Omar Haddad (2).",
    `New manager: 4 people in "Paie", from Marie Roy (511) to Bea Wu (11). Change the manager of 2 of them.`,
  ]
}

test "a wrong name that two in the team share matches nobody, and is spelled as first listed" {
  positions = "{promoted}\nM3,H,Pay,511,Marie Roy\nM4,M2,Pay,521,Marie Roy"
  listings = """
    Marie Roy,Pay,Bea Wu
    Marie Roy,Pay,Mei Chen
    Bea Wu,Pay,Omar Haddad
    Cy Ng,Pay,ROY Marie
    Mei Chen,Pay,Bea Wu
    """
  expect run_by_name(named_files(positions, listings)).numbered()
    == ["Cy Ng (12): change manager from ROY Marie to Bea Wu (11)."]
}

test "a team that moved from someone with the name of one of its own people is one move" {
  (positions, listings) = each(
    ("H,W,Pay,511,Marie Roy\nM,H,Pay,12,Cy Ng", "Marie Roy,Pay,Marie Roy\nCy Ng,Pay,Marie Roy"),
    ("H,W,Pay,12,Cy Ng\nM,H,Pay,511,Marie Roy", "Marie Roy,Pay,Cy Ng\nCy Ng,Pay,Marie Roy"),
    ("H,W,Pay,12,Cy Ng\nM,W,Pay,511,Marie Roy", "Marie Roy,Pay,Marie Roy\nCy Ng,Pay,Marie Roy"),
  )
  files =
    named_files("A,E,Audit,521,Marie Roy\n{positions}", "Marie Roy,Audit,Omar Haddad\n{listings}")
  expect run_by_name(files).numbered() is [only]
    and only.starts_with(`Moved: 2 people in "Pay", from Marie Roy to Jean-Luc Côté (3).`)
}
