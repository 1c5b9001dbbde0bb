import streaks
import ./letters { spelled, timeline }

fn bridged(letters: Str, bridge_under: streaks.Length) -> Text {
  spelled(timeline(letters).clean(0, bridge_under))
}

test "one wrong label doesn't chop a drive in two" {
  expect spelled(timeline("sssddddwdddsss").clean(3)) == "sss dddddddd sss"
}

test "only a break that's under the limit is bridged" {
  expect bridged("ddwwdd", 3) == "dddddd"
  expect bridged("ddwwdd", 2) == "dd ww dd"
}

test "a run at an end, or between different labels, isn't a break" {
  expect bridged("wddsccf", 9) == "w dd s cc f"
}

test "a break of several runs is measured as a whole" {
  expect bridged("ddwssdd", 4) == "ddddddd"
  expect bridged("ddwssdd", 3) == "dd w ss dd"
}

test "bridging comes first, and so saves a run whose halves would be absorbed" {
  expect spelled(timeline("ssssdwdssss").clean(3)) == "ssss ddd ssss"
  expect spelled(timeline("ssssdwdssss").clean(3, bridge_under: 0)) == "sssssssssss"
}

test "of two breaks that overlap, the shorter is bridged, or else the earlier" {
  expect bridged("wddwddd", 3) == "w dddddd"
  expect bridged("wdwd", 2) == "www d"
}

test "of two equally long breaks, the inner one ends first and so goes first" {
  // The two w's have no length, so the break between them is as long as the one between the d's.
  day = streaks.by_key(
    "dwswd".char_list(),
    letter => letter,
    letter => if letter == 'w' { 0 } else { 1 },
  )
  cleaned = day.clean(0, bridge_under: 2, may_take: (_, scrap) => scrap.end - scrap.start == 1)
  expect spelled(cleaned) == "d www d"
}

test "a bridge can leave a new break, which is bridged too" {
  expect bridged("dddwwdwwddd", 6) == "ddddddddddd"
  expect bridged("dddwwdwwddd", 5) == "ddd wwwww ddd"
}

test "one run that can't be taken keeps a whole break" {
  day = timeline("ddwfdd")
  expect spelled(day.protecting(run => run.label == 'f').clean(0, bridge_under: 9)) == "dd w f dd"
  refused = day.clean(0, bridge_under: 9, may_take: (_, scrap) => scrap.label != 'f')
  expect spelled(refused) == "dd w f dd"
}

test "a break that was refused gets another turn when one side grows" {
  cleaned = timeline("dwdwddd").clean(0, bridge_under: 2, may_take: (side, _) => side.length >= 3)
  expect spelled(cleaned) == "ddddddd"
}

test "a spike is bridged in readings that were grouped by a neighbor test" {
  readings = [20, 21, 95, 22, 23, 60, 61, 60]
  cleaned = streaks.by_neighbors(readings, (a, b) => (a - b).abs() <= 2, _ => 1).clean(3)
  expect cleaned.runs.map(run => (run.start, run.end)) == [(0, 5), (5, 8)]
}

test "two blips can be joined into a run, unless may_take asks for a long neighbor" {
  day = timeline("ddddwwdwdddd")
  expect spelled(day.clean(3)) == "dddd wwww dddd"
  expect spelled(day.clean(3, may_take: (neighbor, _) => neighbor.length >= 3)) == "dddddddddddd"
  expect spelled(timeline("ddddwdwwdddd").clean(3)) == "dddddddddddd"
}
