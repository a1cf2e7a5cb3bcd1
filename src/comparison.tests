import ./samples { compare, january, person }

fn staying_line(both: Comparison, employee: Str) -> Int {
  both.listing(both.matches[person(both.staff, employee)].listing).line
}

test "of a person's listings, the most accurate stays, and the first if they're equal" {
  expect staying_line(compare(["ann,Ann,Policy,", "ann,Ann,Head Office,bo"]), "ann") == 3
  expect staying_line(compare(["ann,Ann,Head Office,bo", "ann,Ann,Head Office,"]), "ann") == 3
  expect staying_line(compare(["ann,Ann,Administration centrale,", "ann,Ann,Head Office,"]), "ann")
    == 2
}

test "a listing for someone with no position or assignment is set apart" {
  both = compare(["zed,Zed,Policy,ivy", "yan,Yan,Policy,ivy"], "yan,loan,POL,{january},Yan")
  expect both.departed.map(id => both.listing(id).name) == ["Zed"]
}

test "a manager who is on loan elsewhere is accepted only while the directory lists them" {
  listed = compare([], "cy,loan,,{january},")
  expect listed.line_for(person(listed.staff, "di"), :open) is not none
  dropped = compare(["cy"], "cy,loan,,{january},")
  expect dropped.line_for(person(dropped.staff, "di"), :open) is none
}
