import server/scenarios { CommandResult, write_file }
import ./commands { on_machine, run_on }
import ./directory
import ./glossary { Glossary }
import ./positions
import ./samples { date }
import ./staffing { Staffing }

test "the file keeps its separator, line endings, headings and other columns" {
  tree = positions.parse("""
    position,reports_to,team,employee,name
    A,,Office,001,Ann
    B,A,Office,002,Bo
    C,B,Pay; Benefits,003,"Côté, Cy"
    """)
  staff = Staffing(tree, [], date("2027-01-08"))
  text = "Phone;Manager;Team;Name;Employee\r\n1;002;Office;Annie;001\r\n\r\n2;;Office;X;009\r\n3;001;Office;Bo;002"
  both = Comparison(staff, directory.parse(text, staff, Glossary.empty()))

  expect apply(text, both, []) == text
  expect apply(text, both, plan.make(both).steps)
    == "Phone;Manager;Team;Name;Employee\r\n1;;Office;Annie;001\r\n\r\n3;001;Office;Bo;002\r\n;002;\"Pay; Benefits\";Côté, Cy;003"
}

test "someone with two jobs is corrected to the one that their team or their manager fits"
    with scenarios {
  official = """
    position,reports_to,team,employee,name
    DM,,Office,1,Dana Fox
    F,DM,Finance,2,Omar Haddad
    P,F,Payroll,3,Lucie Roy
    P1,P,Payroll,4,Tom Singh
    P2,P,Payroll,5,Mei Chen
    P3,P,Payroll,6,Al Wu
    A,DM,Audit,7,Sara Wolfe
    A1,A,Audit,,
    """
  listed = """
    Phone;Employee;Name;Team;Manager
    x101;1;Dana Fox;Office;
    x102;2;Omar Haddad;Finance;1
    x103;3;Lucie Roy;Payroll;2
    x104;4;Tom Singh;Office;3
    x105;5;Mei Chen;Finance;1
    x107;7;Sara Wolfe;Audit;1
    """
  assigned = """
    employee,kind,position,start,end
    4,acting,A1,2027-01-01,2027-03-31
    5,loan,A,2027-01-01,2027-03-31
    """
  after = """
    Phone;Employee;Name;Team;Manager
    x101;1;Dana Fox;Office;
    x102;2;Omar Haddad;Finance;1
    x103;3;Lucie Roy;Payroll;2
    x104;4;Tom Singh;Payroll;3
    x105;5;Mei Chen;Audit;7
    x107;7;Sara Wolfe;Audit;1
    ;6;Al Wu;Payroll;3
    """

  on_machine(() => {
    write_file("assignments.csv", assigned)
    expect run_on(official, listed, "--assignments assignments.csv --corrected")
      == CommandResult { exit_code: 1, stdout: "{after}\n" }
  })
}
