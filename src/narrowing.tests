import ./refusals { Refusal }
import ./runs { run_by_name }
import ./samples { named_files }
import ./worlds { Files }

// Returns the number that each of these rows is matched to, or else the problems.
fn matched(files: Files, aliases: Str = "") -> List<Text> {
  done = run_by_name(files, aliases) catch Refusal(refusal) {
    return refusal.problems.map(each => "line {each.line}: {each.problem}")
  }

  done.both.directory.listings[3..].map(listing => listing.employee)
}

const three_maries = "H,E,Pay,511,Marie Roy\nA,W,Audit,521,Marie Roy\nB,W,Legal,531,Marie Roy"

test "a row's team decides among those of its name first, in either language, and then its manager" {
  listings = "Marie Roy,Paie,Jean-Luc Côté\nMarie Roy,Audit,Omar Haddad\nMarie Roy,Old,Omar Haddad"
  expect matched(named_files(three_maries, listings)) == ["511", "521", "511"]
}

test "the manager tells apart teams of one name, and may be blank or an alias" {
  positions = "H,E,Pay,511,Marie Roy\nA,W,Pay,521,Marie Roy\nT,,Pay,531,Marie Roy"
  listings = "Marie Roy,Pay,JL\nMarie Roy,Pay,\nMarie Roy,Pay,Omar Haddad"
  expect matched(named_files(positions, listings), "3,JL") == ["521", "531", "511"]
}

test "someone who reports to their own name isn't their own manager" {
  positions = "H,E,Pay,511,Marie Roy\nM,H,Pay,521,Marie Roy"
  listings = "Marie Roy,Pay,Marie Roy\nMarie Roy,Pay,Omar Haddad"
  expect matched(named_files(positions, listings)) == ["521", "511"]
}

test "an assignment's team is only right between its dates" {
  (end, expected) = each(("2027-01-08", "521"), ("2027-01-07", "511"))
  loan = "521,loan,DG,2027-01-01,{end},"
  expect matched(named_files(three_maries, "Marie Roy,Office,Omar Haddad", loan)) == [expected]
}

test "a row goes to the one whom no other row matches alone, even by an alias" {
  listings = "Marie Roy,Old,\nMarie Roy,Pay,\nM. Roy,Old,"
  expect matched(named_files(three_maries, listings), "531,M Roy") == ["521", "511", "531"]
}

test "a row that's only settled by the other rows doesn't settle another" {
  listings = "Marie Roy,Audit,\nMarie Roy,Old,Jean-Luc Côté\nMarie Roy,Old,"
  expect matched(named_files(three_maries, listings))
    == ["line 7: Marie Roy could be employee 511 or 531"]
}

test "if other rows match everyone of a name, they all remain" {
  listings = "Marie Roy,Audit,\nMarie Roy,Legal,\nROY Marie,Old,Jean-Luc Côté"
  expect matched(named_files(three_maries, listings))
    == ["line 7: ROY Marie could be employee 521 or 531"]
}

test "two with the same team and manager need a name of their own" {
  positions = "H,E,Pay,011,Marie Roy\nM,E,Pay,012,Marie Roy"
  expect matched(named_files(positions, "Marie Roy,Pay,Omar Haddad"))
    == ["line 5: Marie Roy could be employee 011 or 012"]

  listings = "Marie Roy,Pay,Omar Haddad\nMarie A. Roy,Pay,Omar Haddad"
  expect matched(named_files(positions, listings), "11,Marie A Roy") == ["12", "11"]
}

test "a translation of two official names is right for both, until its other members decide" {
  positions = """
    A,E,Pay Policy,511,Marie Roy
    B,W,Policy Pay,521,Marie Roy
    B1,B,Policy Pay,12,Cy Ng
    """
  (manager, expected) = each(("Omar Haddad", "511"), ("Jean-Luc Côté", "521"))
  row = "Marie Roy,Policy de paie,{manager}"
  expect matched(named_files(positions, row)) == [expected]
  expect matched(named_files(positions, "{row}\nCy Ng,Policy de paie,")) == ["521", "12"]
}
