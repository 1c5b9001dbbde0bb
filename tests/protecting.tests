import ./letters { spelled, timeline }

test "a protected run stays, however short" {
  cleaned = timeline("dddfdddwddd").protecting(run => run.label == 'f').clean(3)
  expect spelled(cleaned) == "ddd f ddddddd"
}

test "a protected run that takes a scrap is still protected" {
  (letters, expected) = each(("wfddd", "ff ddd"), ("dddfw", "ddd ff"))
  cleaned = timeline(letters).protecting(run => run.label == 'f').clean(3)
  expect spelled(cleaned) == expected
  expect cleaned.runs.all(run => run.is_protected == (run.label == 'f'))
}

test "protecting more runs doesn't expose the earlier ones" {
  ends = timeline("wddds").protecting(run => run.start == 0).protecting(run => run.end == 5)
  expect spelled(ends.clean(3)) == "w ddd s"
}
