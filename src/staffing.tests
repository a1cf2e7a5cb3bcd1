import ./samples { january, person, staffing_with }

fn manager(staff: Staffing, employee: Str) -> Text? {
  staff.people[try staff.current_manager(person(staff, employee))].employee
}

test "people report past a vacant position" {
  staff = staffing_with("")
  expect manager(staff, "di") == "cy" and manager(staff, "flo") == "bo"
  expect manager(staff, "ann") is none
}

test "someone who acts takes over a position's reports, and leaves their own" {
  staff = staffing_with("cy,acting,POL,{january},")
  expect manager(staff, "jo") == "cy" and manager(staff, "cy") == "ann"
  expect manager(staff, "di") == "bo" and manager(staff, "ivy") == "ann"
}

test "everyone comes after their manager, even one who acts above their own boss" {
  staff = staffing_with("di,acting,FIN,{january},\nann,loan,AUD1,{january},")
  expect manager(staff, "cy") == "di" and manager(staff, "ann") == "flo"
  for id: PersonId, _ in staff.people {
    if staff.current_manager(id) is some(boss) { expect boss < id }
  }
}

test "the headcount has each person who works here today, once" {
  expect staffing_with("").headcount() == 10
  expect staffing_with("di,acting,AUD,{january},\ned,loan,POL,{january},").headcount() == 10
  expect staffing_with("di,loan,,{january},").headcount() == 9
  expect staffing_with("zed,loan,POL,{january},Zed").headcount() == 11
  expect staffing_with("zed,loan,POL,{january},Zed", "2027-02-01").headcount() == 10
}

test "an assignment that events have overtaken is ignored" {
  staff = staffing_with("cy,acting,PAY,{january},\nzed,loan,,{january},")
  expect staff.people.size == 10 and staff.people.all(each => each.assignment is none)
}

test "a visitor's loan to another department is ignored, whichever of their rows comes first" {
  (visit, loan) = ("zed,acting,AUD,{january},Zed", "zed,loan,,{january},Zed")
  expect staffing_with(each("{visit}\n{loan}", "{loan}\n{visit}")).headcount() == 11
}

test "assignments that can't all be true are refused, but only while they're in force" {
  (rows, line, problem) = each(
    (
      "di,acting,AUD,{january},\ndi,loan,,{january},",
      3,
      "employee di has another assignment then, on line 2",
    ),
    (
      "di,acting,AUD,{january},\ned,acting,AUD,{january},",
      3,
      "employee di is already acting in position AUD on 2027-01-08",
    ),
    ("di,acting,OLD,{january},", 2, "there's no position OLD"),
    (
      "zed,acting,AUD,{january},",
      2,
      "employee zed holds no position. If they're from another department, give their name",
    ),
  )
  expect staffing_with(rows) fails e and e == InvalidInput { line, problem }
  expect staffing_with(rows, "2027-02-01").headcount() == 10
}
