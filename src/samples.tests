// Helpers that several modules' tests share.
import time { Date }
import ./assignments
import ./positions
import ./staffing { PersonId, Staffing }

pub fn date(text: Str) -> Date { Date.parse(text) else panic("the test gives a real date") }

// A small department. Each employee's number is their name in lower case.
pub const department = """
  position,reports_to,team,employee,name
  DM,,Head Office,ann,Ann
  FIN,DM,Financial Services,bo,Bo
  PAY,FIN,Payroll,cy,Cy
  PAY1,PAY,Payroll,di,Di
  PAY2,PAY,Payroll,ed,Ed
  AUD,FIN,Audit,,
  AUD1,AUD,Audit,flo,Flo
  AUD2,AUD,Audit,gus,Gus
  AUD3,AUD,Audit,hal,Hal
  POL,DM,Policy,ivy,Ivy
  POL1,POL,Policy,jo,Jo
  """

// The dates of an assignment that's in force on the tests' usual day.
pub const january = "2027-01-01,2027-01-31"

// Each row of `assigned` is employee,kind,position,start,end,name.
pub fn staffing_with(assigned: Str, day: Str = "2027-01-08") -> Staffing {
  all = assignments.parse("employee,kind,position,start,end,name\n{assigned}")
  Staffing(positions.parse(department), all, date(day))
}

pub fn person(staff: Staffing, employee: Str) -> PersonId {
  staff.find(employee) else panic("the test names an employee")
}

pub const terms = """
  english,french
  Head Office,Administration centrale
  Financial,financiers
  Payroll,Paie
  Audit,Vérification
  Policy,Politiques
  """
