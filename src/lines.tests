import ./samples { january, person, staffing_with }

// Describes every line that's accepted for an employee.
fn accepted(staff: Staffing, employee: Str) -> List<Text> {
  var managers: List<PersonId?> = [none]
  for id: PersonId, _ in staff.people { managers.push(id) }

  managers
    .filter_map(manager => find(staff, person(staff, employee), manager))
    .map(line => {
      name = line.manager.map(id => staff.people[id].name) else "nobody"
      match line.explanation {
        none => "{name}"
        some(:vacancy(position)) => "{name}, as {staff.tree.positions[position].code} is vacant"
        some(:assignment(whose)) => "{name}, as {staff.people[whose].name} is assigned"
      }
    })
    .sorted()
}

test "a level may be skipped only if it's vacant" {
  staff = staffing_with("")
  expect accepted(staff, "di") == ["Cy"]
  expect accepted(staff, "flo") == ["Bo, as AUD is vacant"]
  expect accepted(staff, "ann") == ["nobody"]
}

test "an acting appointment may be shown or not" {
  staff = staffing_with("cy,acting,POL,{january},")
  expect accepted(staff, "jo") == ["Cy, as Cy is assigned", "Ivy"]
  expect accepted(staff, "cy") == ["Ann, as Cy is assigned", "Bo"]
  expect accepted(staff, "di") == ["Bo, as Cy is assigned", "Cy"]
}

test "outside its dates, an acting appointment explains nothing" {
  staff = staffing_with("cy,acting,POL,{january},", each("2026-12-31", "2027-02-01"))
  expect accepted(staff, "jo") == ["Ivy"]
  expect accepted(staff, "cy") == ["Bo"]
  expect accepted(staff, "di") == ["Cy"]
}

test "someone who acts as their own manager doesn't report to themselves" {
  staff = staffing_with("di,acting,PAY,{january},")
  expect accepted(staff, "di") == ["Bo, as Di is assigned", "Cy"]
}

test "someone on loan may report to their host" {
  staff = staffing_with("di,loan,POL,{january},\nzed,loan,AUD,{january},Zed")
  expect accepted(staff, "di") == ["Cy", "Ivy, as Di is assigned"]
  expect accepted(staff, "zed") == ["Bo, as Zed is assigned"]
}
