import ./days { day, shown }

test "a protected run stays, however short" {
  cleaned = day("dddfdddwddd").protecting(run => run.label == 'f').clean(3)
  expect shown(cleaned.runs) == "d3 f1! d7"
}

test "a protected run that takes a scrap is still protected" {
  (letters, expected) = each(("wfddd", "f2! d3"), ("dddfw", "d3 f2!"))
  cleaned = day(letters).protecting(run => run.label == 'f').clean(3)
  expect shown(cleaned.runs) == expected
  expect cleaned.runs.all(run => run.is_protected == (run.label == 'f'))
}

test "protecting more runs doesn't expose the earlier ones" {
  ends = day("wddds").protecting(run => run.start == 0).protecting(run => run.end == 5)
  expect shown(ends.clean(3).runs) == "w1! d3 s1!"
}
