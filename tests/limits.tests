import streaks { Cleaned, Limits }
import ./days { commute_limits, day, expect_cleaned, shown }

fn only(label: Char, limits: Limits) -> Map<Char, Limits> { Map.of_pairs([(label, limits)]) }

test "the shorter scrap goes first, and is then judged by its taker's minimum" {
  limits = Map.of_pairs([('w', Limits { minimum: 3 }), ('s', Limits { minimum: 10 })])
  expect_cleaned(day("w2 s4").clean(0, limits: limits), "s6", [(0, 'w', 's')])
  expect_cleaned(day("w2 s4 d9").clean(0, limits: limits), "d15", [(0, 'w', 'd'), (1, 's', 'd')])
}

test "a label's break limit is its own, or else the general one, or else the smaller minimum" {
  drive = day("d9 s4 d9")
  limits = only('d', Limits { minimum: 5 })
  expect_cleaned(drive.clean(3, limits: limits), "d9 s4 d9", [])
  expect_cleaned(drive.clean(3, bridge_under: 5, limits: limits), "d22", [(1, 's', 'd')])
  expect_cleaned(drive.clean(3, bridge_under: 2, limits: limits), "d9 s4 d9", [])

  with_own = only('d', Limits { minimum: 5, bridge_under: 5 })
  expect_cleaned(drive.clean(3, bridge_under: 0, limits: with_own), "d22", [(1, 's', 'd')])
}

test "a limit of 0 isn't the same as one that's unsaid" {
  expect day("d9 w1").clean(3, limits: only('w', Limits { minimum: 0 })).relabeled.is_empty()
  limits = only('d', Limits { bridge_under: 0 })
  expect day("d9 s4 d9").clean(3, bridge_under: 5, limits: limits).relabeled.is_empty()
}

test "limits that say nothing, or whose label never occurs, do nothing" {
  limits = each(only('d', Limits {}), only('x', Limits { minimum: 99, bridge_under: 99 }))
  drive = day("w1 d9 s2 d9 s4 d9")
  expect drive.clean(3, limits: limits) == drive.clean(3)
}

test "the numbers from a neighbor test can have limits" {
  readings = streaks.by_neighbors([20, 21, 95, 96, 22, 23], (a, b) => (a - b).abs() <= 2, _ => 1)
  expect readings.clean(2).runs.size == 3
  cleaned = readings.clean(2, limits: Map.of_pairs([(0, Limits { bridge_under: 3 })]))
  expect cleaned.runs.map(run => (run.label, run.length)) == [(0, 6)]
}

test "a firm run blocks a bridge, but is still a scrap if it's under its minimum" {
  limits = only('w', Limits { firm_length: 1 })
  expect_cleaned(day("d9 w2 d9").clean(0, bridge_under: 3, limits: limits), "d9 w2 d9", [])
  expect_cleaned(day("d9 w2 d9").clean(3, limits: limits), "d20", [(1, 'w', 'd')])
}

test "a firm length of 0 makes even a run with no length firm" {
  limits = only('w', Limits { firm_length: 0 })
  expect day("d9 s1 w0 d9").clean(0, bridge_under: 3, limits: limits).relabeled.is_empty()
}

fn commute(legs: Str) -> Cleaned<Char> { day(legs).clean(3, limits: commute_limits) }

test "a red light belongs to the drive, and a shorter walk to the car is kept" {
  expect_cleaned(commute("s30 w2 d10 s6 d8 w2 s30"), "s30 w2 d24 w2 s30", [(3, 's', 'd')])
}

test "a stop is kept if it reaches the drive's break limit, or is protected" {
  expect commute("s30 w2 d10 s7 d8 w2 s30").relabeled.is_empty()
  confirmed = day("s30 w2 d10 s6 d8 w2 s30").protecting(run => run.start == 3)
  expect confirmed.clean(3, limits: commute_limits).relabeled.is_empty()
}

test "an errand between two drives is kept if it's firm, and isn't reported as protected" {
  expect_cleaned(commute("d10 w3 d10"), "d10 w3 d10", [])
  expect not commute("d10 w3 d10").runs.any(run => run.is_protected)
  expect_cleaned(commute("d10 w2 s4 d10"), "d26", [(1, 'w', 'd'), (2, 's', 'd')])
}

test "a run can grow firm through an earlier bridge" {
  expect_cleaned(commute("d10 w2 s1 w2 d10"), "d10 w5 d10", [(2, 's', 'w')])
}

test "two blips only make a drive if together they reach its support" {
  expect_cleaned(commute("s20 d3 s6 d3 s20"), "s20 d12 s20", [(2, 's', 'd')])
  expect_cleaned(commute("s20 d2 s6 d3 s20"), "s51", [(1, 'd', 's'), (3, 'd', 's')])
}

test "a break that lacked support gets another turn when either side grows" {
  expect_cleaned(commute("s20 d2 s5 d2 s6 d9"), "s20 d24", [(2, 's', 'd'), (4, 's', 'd')])
  expect_cleaned(commute("d9 s6 d2 s5 d2 s20"), "d24 s20", [(1, 's', 'd'), (3, 's', 'd')])
}

test "a lack of support doesn't keep a scrap from being absorbed" {
  limits = only('d', Limits { support: 99 })
  expect_cleaned(day("d9 w2 d9").clean(3, limits: limits), "d20", [(1, 'w', 'd')])
}

test "a short break that absorbing leaves isn't bridged" {
  expect_cleaned(commute("d30 s4 w2 s1 d30"), "d34 w2 d31", [(1, 's', 'd'), (3, 's', 'd')])
  expect shown(commute("d34 w2 d31").runs) == "d67"
}

test "any limit can be as large as a length can be" {
  most = Int.max_value()
  limits = Map.of_pairs([
    ('d', Limits { minimum: most, bridge_under: most, support: most }),
    ('w', Limits { firm_length: most }),
  ])

  expect_cleaned(day("d{most - 1} w0 d1").clean(0, limits: limits), "d{most}", [(1, 'w', 'd')])
  expect_cleaned(day("d{most - 2} w0 d1").clean(0, limits: limits), "w{most - 1}", [
    (0, 'd', 'w'),
    (2, 'd', 'w'),
  ])
}

test "a minimum that ignores short stops doesn't erase the drive between two of them" {
  limits = only('s', Limits { minimum: 30 })
  cleaned = day("w40 s1 d25 s1 w40").clean(3, limits: limits)
  expect_cleaned(cleaned, "w41 d25 w41", [(1, 's', 'w'), (3, 's', 'w')])
  expect_cleaned(day("s40 d25 s40").clean(3, limits: limits), "s40 d25 s40", [])
  expect_cleaned(day("s20 d2 s20 w9").clean(3, limits: limits), "s42 w9", [(1, 'd', 's')])
}

test "a break limit that's given is obeyed, even if it erases a drive" {
  found = day("w40 s1 d25 s1 w40")
  own = found.clean(3, limits: only('s', Limits { minimum: 30, bridge_under: 30 }))
  general = found.clean(3, bridge_under: 30, limits: only('s', Limits { minimum: 30 }))
  expect_cleaned(own, "w107", [(1, 's', 'w'), (2, 'd', 'w'), (3, 's', 'w')])
  expect general == own
}

test "a minimum under the general one lowers the break limit of that label alone" {
  var limits = only('d', Limits { minimum: 2 })
  expect_cleaned(day("w9 d2 w9").clean(3, limits: limits), "w20", [(1, 'd', 'w')])
  limits['w'] = Limits { minimum: 2 }
  expect_cleaned(day("w9 d2 w9").clean(3, limits: limits), "w9 d2 w9", [])
}
