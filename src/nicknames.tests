import ./runs { run_by_name, run_files }
import ./samples { branch_files, january, named_files }
import ./worlds { Files }

test "a removal names the one to be added who shares a word and the team" {
  positions = "H,E,Pay,11,Bea Wu\nM1,H,Pay,12,Robert Tremblay\nW1,W,West,31,William Fortin"
  listings = "Bea Wu,Pay,Omar Haddad\nBob Tremblay,Pay,Bea Wu\nGil Fortin,Pay,Bea Wu"
  expect run_by_name(named_files(positions, listings)).numbered() == [
    `William Fortin (31): add to "West", reporting to Jean-Luc Côté (3).`,
    `Robert Tremblay (12): add to "Pay", reporting to Bea Wu (11).`,
    "Bob Tremblay: remove line 6. They hold no position. "
      + "If this is Robert Tremblay (12), add an alias instead.",
    "Gil Fortin: remove line 7. They hold no position.",
  ]
}

const robert = "H,E,Pay,12,Robert Tremblay"

fn suggests_robert(files: Files, aliases: Str = "") -> Bool {
  done = run_by_name(files, aliases)
  expect done.printed.count("If this is") == done.printed.count("If this is Robert Tremblay (12),")
  done.printed.contains(" If this is Robert Tremblay (12), add an alias instead.\n")
}

test "an alias is suggested for any number of whole words in common, counting an alias's own" {
  expect suggests_robert(named_files(robert, "{each("TREMBLAY Bob", "Robert J. Tremblay")},Paie,"))
  expect not suggests_robert(named_files(robert, "Rob Trembley,Pay,"))
  expect suggests_robert(named_files(robert, "Bob T,Pay,"), "12,Bob Tremblay")
}

test "no alias is suggested if two are to be added who fit, or if the person isn't to be added" {
  bob = "Bob Tremblay,Pay,"
  other = each("Anne Tremblay", "Bob Ng")
  with_other = "{robert}\nM,H,Pay,13,{other}"
  expect not suggests_robert(named_files(with_other, bob))
  expect suggests_robert(named_files(with_other, "{bob}\n{other},Pay,"))
  expect suggests_robert(named_files("{robert}\nM,H,Tax,13,{other}", bob))
  expect not suggests_robert(named_files(robert, bob, "12,loan,,{january},"))
}

test "an alias is suggested in an assignment's team, or under a translation that teams share" {
  expect suggests_robert(named_files(robert, "Bob Tremblay,West,", "12,loan,W,{january},"))
  expect not suggests_robert(named_files(robert, "Bob Tremblay,{each("West", "Old")},"))

  files = named_files("S,E,Salaries,13,Cy Ng\n{robert}", "Cy Ng,Paie,\nBob Tremblay,Paie,")
  expect suggests_robert(Files { ..files, glossary: "english,french\nPay,Paie\nSalaries,Paie" })
}

test "a suggested alias comes after a reason" {
  files = named_files(robert, "Bob Tremblay,Pay,", "900,loan,H,2026-01-01,2026-12-31,Bob Tremblay")
  expect run_by_name(files).printed.contains("ended on 2026-12-31. If this is Robert Tremblay (12)")
}

test "no alias is suggested by number" {
  expect not run_files(branch_files(robert, "13,Bob Tremblay,Pay,2")).printed.contains("alias")
}
