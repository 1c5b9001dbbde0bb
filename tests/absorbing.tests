import streaks
import ./days { day, shown }

test "a run under the minimum is absorbed, and one that reaches it is kept" {
  expect shown(day("dddwwssss").clean(3).runs) == "d3 s6"
  expect shown(day("dddwwssss").clean(2).runs) == "d3 w2 s4"
}

test "scraps at either end go to their only neighbor" {
  expect shown(day("wddds").clean(3).runs) == "d5"
}

test "a run that's alone stays, however short" {
  expect shown(day("").clean(9).runs) == ""
  expect shown(day("w").clean(9).runs) == "w1"
  expect shown(day("wdd").clean(9).runs) == "d3"
}

test "the shortest scrap goes first, and may lift its taker to the minimum" {
  expect shown(day("dddwws").clean(3).runs) == "d3 w3"
}

test "ties go to the earlier scrap, and to the earlier neighbor" {
  expect shown(day("wd").clean(2).runs) == "d2"
  expect shown(day("dddwsss").clean(3).runs) == "d4 s3"
}

test "the caller says which neighbor is preferred" {
  expect shown(day("dddwssss").clean(3, prefer: streaks.earlier).runs) == "d4 s4"
  expect shown(day("ddddwsss").clean(3, prefer: streaks.later).runs) == "d4 s4"
  nearest_letter = day("aaabzzzzyccc")
    .clean(2, prefer: (neighbor, scrap) => -(Int(neighbor.label) - Int(scrap.label)).abs())
  expect shown(nearest_letter.runs) == "a4 z5 c3"
}

test "a scrap goes only to a neighbor that may take it" {
  cleaned = day("dddwssss").clean(3, may_take: (neighbor, _) => neighbor.label != 's')
  expect shown(cleaned.runs) == "d4 s4"
  expect shown(day("dddwssss").clean(3, may_take: (_, _) => false).runs) == "d3 w1 s4"
}

test "a scrap between two runs with one label joins both, if either may take it" {
  (legs, expected) = each(("d9 w1 d4", "d14"), ("d4 w1 d4", "d4 w1 d4"))
  cleaned = day(legs).clean(3, bridge_under: 0, may_take: (neighbor, _) => neighbor.length >= 5)
  expect shown(cleaned.runs) == expected
}

test "a scrap that was refused gets another turn when its neighbor changes" {
  cleaned = day("abbdddccw").clean(3, may_take: (neighbor, _) => neighbor.length >= 3)
  expect shown(cleaned.runs) == "d9"
}

test "may_take sees a scrap's present label, and can look up the ones that it began with" {
  letters = "swwdddd".char_list()
  found = day("swwdddd")
  by_label =
    found.clean(4, may_take: (neighbor, scrap) => neighbor.label != 'd' or scrap.label != 's')
  expect shown(by_label.runs) == "d7"

  by_items = found.clean(
    4,
    may_take: (neighbor, scrap) => neighbor.label != 'd' or not scrap.items(letters).has('s'),
  )
  expect shown(by_items.runs) == "w3 d4"
}
