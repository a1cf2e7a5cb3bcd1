import ./runs { run_by_name }
import ./samples { named_files }
import ./worlds { Files }

test "an alias matches a row or a manager, and one for anyone else is ignored" {
  positions = "H,E,Pay,11,Bea Wu\nM1,H,Pay,12,Robert Tremblay\nW1,W,West,31,William Fortin"
  listings = """
    Bea Wu,Pay,Omar Haddad
    Bob Tremblay,Pay,Bea Wu
    Gil Fortin,Pay,Bea Wu
    Bill Fortin,West,JL Côté
    """
  aliases = """
    012,"Tremblay, Bob"
    12,Rob Tremblay
    31,Bill Fortin
    3,JL Cote
    99,Gil Fortin
    98,
    """
  expect run_by_name(named_files(positions, listings), aliases).numbered()
    == ["Gil Fortin: remove line 7. They hold no position."]
}

test "an alias that repeats one of a person's names doesn't make it shared" {
  expect run_by_name(named_files("", ""), "2,HADDAD Omar\n2,Omar Haddad").numbered() == []
}

test "the report uses the official name, and a corrected cell uses the alias in the manager's row" {
  positions = """
    A,W,Audit,21,Di Lund
    A1,A,Audit,22,Ed Bello
    H,E,Pay,11,Bea Wu
    M1,H,Pay,12,Cy Ng
    M2,H,Pay,13,Mei Chen
    M3,H,Pay,14,Zoé Martin
    """
  listed = """
    name,team,manager,employee,phone
    Helene Gagnon,Office,,,x101
    Omar Haddad,East,Hélène Gagnon,,x102
    "Côté, Jean-Luc",West,GAGNON Helene,,x103
    Di Lund,Audit,Omar Haddad,7,x104
    Ed Bello,Audit,Di Lund,7,x105
    Al Roy,Pay,Omar Haddad,,x106
    Bee Wu,Pay,Al Roy,,x107
    Cy Ng,Pay,Al Roy,,x108
    Mei Chen,Pay,Bea Wu,,x109

    """
  done = run_by_name(Files { ..named_files(positions, ""), directory: listed }, "11,Bee Wu")
  expect done.printed.contains("Bea Wu (11)") and not done.printed.contains("Bee")
  expect done.corrected_file() == """
    name,team,manager,employee,phone
    Helene Gagnon,Office,,,x101
    Omar Haddad,East,Hélène Gagnon,,x102
    "Côté, Jean-Luc",West,GAGNON Helene,,x103
    Di Lund,Audit,"Côté, Jean-Luc",7,x104
    Ed Bello,Audit,Di Lund,7,x105
    Bee Wu,Pay,Omar Haddad,,x107
    Cy Ng,Pay,Bee Wu,,x108
    Mei Chen,Pay,Bea Wu,,x109
    Zoé Martin,Pay,Bee Wu,,

    """
}
