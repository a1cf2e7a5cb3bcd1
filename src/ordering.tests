import ./keeping { keeping }

test "the steps are in their usual order, wherever a kept row is listed" {
  others: List<Str> = ["di,Di,Payroll,ed", "jo,Jo,Policy,bo", "zed,Zed,Policy,ivy"]
  manager = each("", "ann", "jo", "zed")
  expect keeping(others + ["cy,Cy,Payroll,{manager},keep"]).numbered() == keeping(others).numbered()
}

test "a change waits for the removal of a leaver who would be in its loop" {
  done = keeping(["cy,Cy,Payroll,zed,keep", "zed,Zed,Policy,di", "di,Di,Payroll,ivy"])
  expect done.numbered() == [
    "Zed (zed): remove line 12. They hold no position.",
    "Di (di): change manager from Ivy (ivy) to Cy (cy).",
  ]
}

test "a team that moved waits as a whole for a correction further down" {
  done = keeping([
    "bo,Bo,Financial Services,di,keep",
    "di,Di,Payroll,gus",
    "cy,Cy,Payroll,,keep",
    "flo,Flo,Audit,ivy",
    "gus,Gus,Audit,ivy",
    "hal,Hal,Audit,ivy",
  ])

  expect done.numbered() == [
    "Di (di): change manager from Gus (gus) to Cy (cy).",
    `Moved: 3 people in "Audit", from Ivy (ivy) to Bo (bo). Change the manager of 3 of them.`,
  ]
}
