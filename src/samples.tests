// Helpers that several modules' tests share.
import time { Date }
import ./assignments
import ./comparison { Comparison }
import ./directory
import ./glossary
import ./plan
import ./positions
import ./report
import ./staffing { PersonId, Staffing }
import ./worlds { Files }

pub fn date(text: Str) -> Date { Date.parse(text) else panic("the test gives a real date") }

// A small department. Each employee's number is their name in lower case.
pub const department = """
  position,reports_to,team,employee,name
  DM,,Head Office,ann,Ann
  FIN,DM,Financial Services,bo,Bo
  PAY,FIN,Payroll,cy,Cy
  PAY1,PAY,Payroll,di,Di
  PAY2,PAY,Payroll,ed,Ed
  AUD,FIN,Audit,,
  AUD1,AUD,Audit,flo,Flo
  AUD2,AUD,Audit,gus,Gus
  AUD3,AUD,Audit,hal,Hal
  POL,DM,Policy,ivy,Ivy
  POL1,POL,Policy,jo,Jo
  """

// The dates of an assignment that's in force on the tests' usual day.
pub const january = "2027-01-01,2027-01-31"

// Each row of `assigned` is employee,kind,position,start,end,name.
pub fn staffing_with(assigned: Str, day: Str = "2027-01-08") -> Staffing {
  all = assignments.parse("employee,kind,position,start,end,name\n{assigned}")
  Staffing(positions.parse(department), all, date(day))
}

pub fn person(staff: Staffing, employee: Str) -> PersonId {
  staff.find(employee) else panic("the test names an employee")
}

pub const terms = """
  english,french
  Head Office,Administration centrale
  Financial,financiers
  Payroll,Paie
  Audit,Vérification
  Policy,Politiques
  """

// The directory that agrees with `department`, partly in French.
const agreeing_rows: List<Text> = [
  "ann,Ann,Head Office,",
  "bo,Bo,Services financiers,ann",
  "cy,Cy,Payroll,bo",
  "di,Di,Paie,cy",
  "ed,Ed,Payroll,cy",
  "flo,Flo,Audit,bo",
  "gus,Gus,Audit,bo",
  "hal,Hal,Audit,bo",
  "ivy,Ivy,Policy,ann",
  "jo,Jo,Policy,ivy",
]

// Returns that directory with some people's rows replaced, in place, by those in `changes`. A row
// with just an employee's number leaves them out, and rows for anyone else go at the end.
pub fn directory_with(changes: [Str]) -> Text {
  var rows = agreeing_rows.group_by(row => copy row.cut(',').0)
  for employee, replacements in changes.group_by(row => copy row.cut(',').0) {
    rows[employee] = replacements.filter(row => row.has(',')).map(row => copy row)
  }

  "employee,name,team,manager\n{rows.values().join([]).join("\n")}\n"
}

pub fn compare(changes: [Str], assigned: Str = "", day: Str = "2027-01-08") -> Comparison {
  staff = staffing_with(assigned, day)
  Comparison(staff, directory.parse(directory_with(changes), staff, glossary.parse(terms)))
}

// Returns the report's entry for each step, in order.
pub fn findings(changes: [Str], assigned: Str = "", day: Str = "2027-01-08") -> List<Text> {
  both = compare(changes, assigned, day)
  plan.make(both).steps.map(step => report.describe(both, step))
}

// Each row of `assigned` is employee,kind,position,start,end,name.
pub fn files_of(
  official: Str,
  listed: Str,
  assigned: Str = "",
  words: Str = "english,french",
) -> Files {
  Files {
    positions: official,
    directory: listed,
    assignments: "employee,kind,position,start,end,name\n{assigned}",
    glossary: words,
  }
}

// Returns the files of a department that has these rows as well as its head office, East and West.
pub fn branch_files(position_rows: Str, listing_rows: Str, assigned: Str = "") -> Files {
  Files {
    positions: """
      position,reports_to,team,employee,name
      DM,,Head Office,1,Hélène
      E,DM,East,2,Omar
      W,DM,West,3,Sara
      {position_rows}

      """,
    directory: """
      employee,name,team,manager
      1,Hélène,Head Office,
      2,Omar,East,1
      3,Sara,West,1
      {listing_rows}

      """,
    assignments: "employee,kind,position,start,end,name\n{assigned}\n",
    glossary: "english,french\n",
  }
}

// The same, with full names, and a directory whose rows are name,team,manager.
pub fn named_files(position_rows: Str, listing_rows: Str, assigned: Str = "") -> Files {
  Files {
    positions: """
      position,reports_to,team,employee,name
      DG,,Office,1,Hélène Gagnon
      E,DG,East,2,Omar Haddad
      W,DG,West,3,Jean-Luc Côté
      {position_rows}

      """,
    directory: """
      name,team,manager
      Hélène Gagnon,Office,
      Omar Haddad,East,Hélène Gagnon
      Jean-Luc Côté,West,Hélène Gagnon
      {listing_rows}

      """,
    assignments: "employee,kind,position,start,end,name\n{assigned}\n",
    glossary: "english,french\nPay,Paie\n",
  }
}

// Adds a column of notes to the directory. A row that ends in ",keep" is marked there.
pub fn with_notes(files: Files) -> Files {
  lines = files.directory.lines()
  rows = lines[1..].map(row => if row.ends_with(",keep") { "{row}\n" } else { "{row},\n" })
  Files { ..files, directory: "{lines[0]},note\n{rows.join("")}" }
}
