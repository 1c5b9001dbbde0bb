import streaks
import ./days { day, expect_cleaned, shown }

test "one wrong label doesn't chop a drive in two" {
  expect shown(day("sssddddwdddsss").clean(3).runs) == "s3 d8 s3"
}

test "only a break that's under the limit is bridged" {
  expect shown(day("ddwwdd").clean(0, bridge_under: 3).runs) == "d6"
  expect shown(day("ddwwdd").clean(0, bridge_under: 2).runs) == "d2 w2 d2"
}

test "a run at an end, or between different labels, isn't a break" {
  expect shown(day("wddsccf").clean(0, bridge_under: 9).runs) == "w1 d2 s1 c2 f1"
}

test "a break of several runs is measured as a whole" {
  expect shown(day("ddwssdd").clean(0, bridge_under: 4).runs) == "d7"
  expect shown(day("ddwssdd").clean(0, bridge_under: 3).runs) == "d2 w1 s2 d2"
}

test "bridging comes first, and so saves a run whose halves would be absorbed" {
  expect shown(day("ssssdwdssss").clean(3).runs) == "s4 d3 s4"
  expect shown(day("ssssdwdssss").clean(3, bridge_under: 0).runs) == "s11"
}

test "of two breaks that overlap, the shorter is bridged, however long the other's sides" {
  expect shown(day("wddwddd").clean(0, bridge_under: 3).runs) == "w1 d6"
  cleaned = day("wwwwwddwddwddwddwwwww").clean(3)
  expect_cleaned(cleaned, "w5 d11 w5", [(7, 'w', 'd'), (10, 'w', 'd'), (13, 'w', 'd')])
}

test "of two equally long breaks, the one with the longer sides is bridged" {
  cleaned = day("ddddwwdwdddd").clean(3)
  expect_cleaned(cleaned, "d12", [(4, 'w', 'd'), (5, 'w', 'd'), (7, 'w', 'd')])
  expect shown(day("ddddwdwwdddd").clean(3).runs) == "d12"
}

test "sides are measured by their length, and not by their number of items" {
  cleaned = day("w1 d1 w1 d5").clean(0, bridge_under: 2)
  expect_cleaned(cleaned, "w1 d7", [(2, 'w', 'd')])
}

test "if the sides are equally long too, the break that ends first is bridged" {
  expect shown(day("wdwd").clean(0, bridge_under: 2).runs) == "w3 d1"
  expect shown(day("w4 d1 w1 d4").clean(0, bridge_under: 2).runs) == "w6 d4"
}

test "a side that a bridge made longer counts at its new length" {
  cleaned = day("wdwdwdd").clean(0, bridge_under: 2)
  expect_cleaned(cleaned, "w1 d6", [(2, 'w', 'd'), (4, 'w', 'd')])
}

test "long sides don't relabel a protected run" {
  cleaned = day("ddddwwdwdddd").protecting(run => run.start == 7).clean(3)
  expect_cleaned(cleaned, "d4 w4! d4", [(6, 'd', 'w')])
}

test "the longer sides win between runs that a neighbor test found" {
  readings = [20, 21, 20, 21, 95, 96, 22, 95, 21, 20, 21, 20]
  cleaned = streaks.by_neighbors(readings, (a, b) => (a - b).abs() <= 2, _ => 1).clean(3)
  expect cleaned.runs.map(run => (run.label, run.length)) == [(0, 12)]
}

// The two w's have no length, so the break between them is as long as the one between the d's.
test "the longer sides win when one break lies inside the other" {
  found = day("d1 w0 s1 w0 d1")
  cleaned = found.clean(0, bridge_under: 2, may_take: (_, scrap) => scrap.end - scrap.start == 1)
  expect shown(cleaned.runs) == "d3"
}

test "if their sides are equally long too, the inner break ends first and so goes first" {
  found = day("d0 w0 s1 w0 d0")
  cleaned = found.clean(0, bridge_under: 2, may_take: (_, scrap) => scrap.end - scrap.start == 1)
  expect_cleaned(cleaned, "d0 w1 d0", [(2, 's', 'w')])
}

test "a break that was refused gets another turn when one inside it is bridged" {
  found = day("d1 w0 s1 w0 d1")
  cleaned = found.clean(
    0,
    bridge_under: 2,
    may_take: (side, scrap) => (side.label, scrap.label) != ('d', 's'),
  )
  expect shown(cleaned.runs) == "d3"
}

test "it gets that turn too if a side of the inner break was what blocked it" {
  blocker = each(1, 3)
  cleaned = day("d1 w0 s1 w0 d1").clean(
    0,
    bridge_under: 2,
    may_take: (_, scrap) => scrap.start != blocker or scrap.end != blocker + 1,
  )
  expect shown(cleaned.runs) == "d3"
}

test "that turn comes before any break with shorter sides" {
  // Once the s is a w, the d's can go. The f's would have taken the second d.
  found = day("d1 w0 s0 w0 f0 d0 f0")
  cleaned = found.clean(
    0,
    bridge_under: 1,
    may_take: (side, scrap) => (side.label, scrap.label) != ('d', 's'),
  )
  expect shown(cleaned.runs) == "d1 f0"
  expect cleaned.runs.map(run => (run.start, run.end)) == [(0, 6), (6, 7)]
}

test "a bridge can leave a new break, which is bridged too" {
  expect shown(day("dddwwdwwddd").clean(0, bridge_under: 6).runs) == "d11"
  expect shown(day("dddwwdwwddd").clean(0, bridge_under: 5).runs) == "d3 w5 d3"
}

test "one run that can't be taken keeps a whole break" {
  found = day("ddwfdd")
  pinned = found.protecting(run => run.label == 'f').clean(0, bridge_under: 9)
  expect shown(pinned.runs) == "d2 w1 f1! d2"
  refused = found.clean(0, bridge_under: 9, may_take: (_, scrap) => scrap.label != 'f')
  expect shown(refused.runs) == "d2 w1 f1 d2"
}

test "a break that was refused gets another turn when one side grows" {
  cleaned = day("dwdwddd").clean(0, bridge_under: 2, may_take: (side, _) => side.length >= 3)
  expect shown(cleaned.runs) == "d7"
}

test "a spike is bridged in readings that were grouped by a neighbor test" {
  readings = [20, 21, 95, 22, 23, 60, 61, 60]
  cleaned = streaks.by_neighbors(readings, (a, b) => (a - b).abs() <= 2, _ => 1).clean(3)
  expect cleaned.runs.map(run => (run.start, run.end)) == [(0, 5), (5, 8)]
}

test "a spike of two unlike readings is only bridged with a look_past of 2" {
  (look_past, expected) = each((1, [(0, 5), (3, 3)][..]), (2, [(0, 8)][..]))
  readings = [20, 20, 20, 95, 60, 20, 20, 20]
  cleaned = streaks.by_neighbors(readings, (a, b) => (a - b).abs() <= 1, _ => 1, look_past).clean(3)
  expect cleaned.runs.map(run => (run.label, Int(run.length))) == expected
  expect cleaned.relabeled.map(change => (change.index, change.from, change.to))
    == [(3, 1, 0), (4, 2, 0)]
}

test "blips can be joined into a run, unless may_take asks for a long neighbor" {
  found = day("ddddwwdwwdddd")
  expect_cleaned(found.clean(3), "d4 w5 d4", [(6, 'd', 'w')])
  expect shown(found.clean(3, may_take: (neighbor, _) => neighbor.length >= 3).runs) == "d13"
}

test "asking for a long neighbor can erase a noisy trip" {
  found = day("s30 w1 d2 w1 d2 w1 d2 s30")
  expect_cleaned(found.clean(3), "s31 d8 s30", [(1, 'w', 's'), (3, 'w', 'd'), (5, 'w', 'd')])
  expect_cleaned(found.clean(3, may_take: (neighbor, _) => neighbor.length >= 3), "s69", [
    (1, 'w', 's'),
    (2, 'd', 's'),
    (3, 'w', 's'),
    (4, 'd', 's'),
    (5, 'w', 's'),
    (6, 'd', 's'),
  ])
}
