import streaks { Cleaned, Timeline }
import ./letters { spelled, timeline }

fn bridged(letters: Str, bridge_under: streaks.Length) -> Text {
  spelled(timeline(letters).clean(0, bridge_under))
}

fn measured(letters: Str, item_lengths: [Int]) -> Timeline<Char> {
  labels = letters.char_list()
  items = List.filled_by(labels.size, index => (labels[index], item_lengths[index]))
  streaks.by_key(items, item => item.0, item => item.1)
}

fn lengths(cleaned: Cleaned<Char>) -> List<(Char, Int)> {
  cleaned.runs.map(run => (run.label, Int(run.length)))
}

fn changes(cleaned: Cleaned<Char>) -> List<(Int, Char, Char)> {
  cleaned.relabeled.map(change => (Int(change.index), change.from, change.to))
}

test "one wrong label doesn't chop a drive in two" {
  expect spelled(timeline("sssddddwdddsss").clean(3)) == "sss dddddddd sss"
}

test "only a break that's under the limit is bridged" {
  expect bridged("ddwwdd", 3) == "dddddd"
  expect bridged("ddwwdd", 2) == "dd ww dd"
}

test "a run at an end, or between different labels, isn't a break" {
  expect bridged("wddsccf", 9) == "w dd s cc f"
}

test "a break of several runs is measured as a whole" {
  expect bridged("ddwssdd", 4) == "ddddddd"
  expect bridged("ddwssdd", 3) == "dd w ss dd"
}

test "bridging comes first, and so saves a run whose halves would be absorbed" {
  expect spelled(timeline("ssssdwdssss").clean(3)) == "ssss ddd ssss"
  expect spelled(timeline("ssssdwdssss").clean(3, bridge_under: 0)) == "sssssssssss"
}

test "of two breaks that overlap, the shorter is bridged, however long the other's sides" {
  expect bridged("wddwddd", 3) == "w dddddd"
  cleaned = timeline("wwwwwddwddwddwddwwwww").clean(3)
  expect spelled(cleaned) == "wwwww ddddddddddd wwwww"
  expect changes(cleaned) == [(7, 'w', 'd'), (10, 'w', 'd'), (13, 'w', 'd')]
}

test "of two equally long breaks, the one with the longer sides is bridged" {
  cleaned = timeline("ddddwwdwdddd").clean(3)
  expect lengths(cleaned) == [('d', 12)]
  expect changes(cleaned) == [(4, 'w', 'd'), (5, 'w', 'd'), (7, 'w', 'd')]
  expect lengths(timeline("ddddwdwwdddd").clean(3)) == [('d', 12)]
}

test "sides are measured by their length, and not by their number of items" {
  cleaned = measured("wdwd", [1, 1, 1, 5]).clean(0, bridge_under: 2)
  expect lengths(cleaned) == [('w', 1), ('d', 7)]
  expect changes(cleaned) == [(2, 'w', 'd')]
}

test "if the sides are equally long too, the break that ends first is bridged" {
  expect bridged("wdwd", 2) == "www d"
  expect lengths(measured("wdwd", [4, 1, 1, 4]).clean(0, bridge_under: 2)) == [('w', 6), ('d', 4)]
}

test "a side that a bridge made longer counts at its new length" {
  cleaned = timeline("wdwdwdd").clean(0, bridge_under: 2)
  expect lengths(cleaned) == [('w', 1), ('d', 6)]
  expect changes(cleaned) == [(2, 'w', 'd'), (4, 'w', 'd')]
}

test "long sides don't relabel a protected run" {
  cleaned = timeline("ddddwwdwdddd").protecting(run => run.start == 7).clean(3)
  expect lengths(cleaned) == [('d', 4), ('w', 4), ('d', 4)]
  expect cleaned.runs.map(run => run.is_protected) == [false, true, false]
  expect changes(cleaned) == [(6, 'd', 'w')]
}

test "the longer sides win between runs that a neighbor test found" {
  readings = [20, 21, 20, 21, 95, 96, 22, 95, 21, 20, 21, 20]
  cleaned = streaks.by_neighbors(readings, (a, b) => (a - b).abs() <= 2, _ => 1).clean(3)
  expect cleaned.runs.map(run => (run.label, run.length)) == [(0, 12)]
}

// The two w's have no length, so the break between them is as long as the one between the d's.
test "the longer sides win when one break lies inside the other" {
  day = measured("dwswd", [1, 0, 1, 0, 1])
  cleaned = day.clean(0, bridge_under: 2, may_take: (_, scrap) => scrap.end - scrap.start == 1)
  expect lengths(cleaned) == [('d', 3)]
}

test "if their sides are equally long too, the inner break ends first and so goes first" {
  day = measured("dwswd", [0, 0, 1, 0, 0])
  cleaned = day.clean(0, bridge_under: 2, may_take: (_, scrap) => scrap.end - scrap.start == 1)
  expect spelled(cleaned) == "d www d"
}

test "a break that was refused gets another turn when one inside it is bridged" {
  day = measured("dwswd", [1, 0, 1, 0, 1])
  cleaned = day.clean(
    0,
    bridge_under: 2,
    may_take: (side, scrap) => (side.label, scrap.label) != ('d', 's'),
  )
  expect lengths(cleaned) == [('d', 3)]
}

test "it gets that turn too if a side of the inner break was what blocked it" {
  blocker = each(1, 3)
  cleaned = measured("dwswd", [1, 0, 1, 0, 1]).clean(
    0,
    bridge_under: 2,
    may_take: (_, scrap) => scrap.start != blocker or scrap.end != blocker + 1,
  )
  expect lengths(cleaned) == [('d', 3)]
}

test "that turn comes before any break with shorter sides" {
  // Once the s is a w, the d's can go. The f's would have taken the second d.
  day = measured("dwswfdf", [1, 0, 0, 0, 0, 0, 0])
  cleaned = day.clean(
    0,
    bridge_under: 1,
    may_take: (side, scrap) => (side.label, scrap.label) != ('d', 's'),
  )
  expect spelled(cleaned) == "dddddd f"
}

test "a bridge can leave a new break, which is bridged too" {
  expect bridged("dddwwdwwddd", 6) == "ddddddddddd"
  expect bridged("dddwwdwwddd", 5) == "ddd wwwww ddd"
}

test "one run that can't be taken keeps a whole break" {
  day = timeline("ddwfdd")
  expect spelled(day.protecting(run => run.label == 'f').clean(0, bridge_under: 9)) == "dd w f dd"
  refused = day.clean(0, bridge_under: 9, may_take: (_, scrap) => scrap.label != 'f')
  expect spelled(refused) == "dd w f dd"
}

test "a break that was refused gets another turn when one side grows" {
  cleaned = timeline("dwdwddd").clean(0, bridge_under: 2, may_take: (side, _) => side.length >= 3)
  expect spelled(cleaned) == "ddddddd"
}

test "a spike is bridged in readings that were grouped by a neighbor test" {
  readings = [20, 21, 95, 22, 23, 60, 61, 60]
  cleaned = streaks.by_neighbors(readings, (a, b) => (a - b).abs() <= 2, _ => 1).clean(3)
  expect cleaned.runs.map(run => (run.start, run.end)) == [(0, 5), (5, 8)]
}

test "blips can be joined into a run, unless may_take asks for a long neighbor" {
  day = timeline("ddddwwdwwdddd")
  expect spelled(day.clean(3)) == "dddd wwwww dddd"
  expect changes(day.clean(3)) == [(6, 'd', 'w')]
  expect spelled(day.clean(3, may_take: (neighbor, _) => neighbor.length >= 3)) == "ddddddddddddd"
}
