import ./directory
import ./glossary { Glossary }
import ./positions
import ./samples { date }
import ./staffing { Staffing }

test "the file keeps its separator, line endings, headings and other columns" {
  tree = positions.parse("""
    position,reports_to,team,employee,name
    A,,Office,001,Ann
    B,A,Office,002,Bo
    C,B,Pay; Benefits,003,"Côté, Cy"
    """)
  staff = Staffing(tree, [], date("2027-01-08"))
  text = "Phone;Manager;Team;Name;Employee\r\n1;002;Office;Annie;001\r\n\r\n2;;Office;X;009\r\n3;001;Office;Bo;002"
  both = Comparison(staff, directory.parse(text, staff, Glossary.empty()))

  expect apply(text, both, []) == text
  expect apply(text, both, plan.make(both).steps)
    == "Phone;Manager;Team;Name;Employee\r\n1;;Office;Annie;001\r\n\r\n3;001;Office;Bo;002\r\n;002;\"Pay; Benefits\";Côté, Cy;003"
}
