import streaks
import ./letters { spelled, timeline }

test "a run under the minimum is absorbed, and one that reaches it is kept" {
  expect spelled(timeline("dddwwssss").clean(3)) == "ddd ssssss"
  expect spelled(timeline("dddwwssss").clean(2)) == "ddd ww ssss"
}

test "scraps at either end go to their only neighbor" {
  expect spelled(timeline("wddds").clean(3)) == "ddddd"
}

test "a run that's alone stays, however short" {
  expect spelled(timeline("").clean(9)) == ""
  expect spelled(timeline("w").clean(9)) == "w"
  expect spelled(timeline("wdd").clean(9)) == "ddd"
}

test "the shortest scrap goes first, and may lift its taker to the minimum" {
  expect spelled(timeline("dddwws").clean(3)) == "ddd www"
}

test "ties go to the earlier scrap, and to the earlier neighbor" {
  expect spelled(timeline("wd").clean(2)) == "dd"
  expect spelled(timeline("dddwsss").clean(3)) == "dddd sss"
}

test "the caller says which neighbor is preferred" {
  expect spelled(timeline("dddwssss").clean(3, prefer: streaks.earlier)) == "dddd ssss"
  expect spelled(timeline("ddddwsss").clean(3, prefer: streaks.later)) == "dddd ssss"
  nearest_letter = timeline("aaabzzzzyccc")
    .clean(2, prefer: (neighbor, scrap) => -(Int(neighbor.label) - Int(scrap.label)).abs())
  expect spelled(nearest_letter) == "aaaa zzzzz ccc"
}

test "a scrap goes only to a neighbor that may take it" {
  cleaned = timeline("dddwssss").clean(3, may_take: (neighbor, _) => neighbor.label != 's')
  expect spelled(cleaned) == "dddd ssss"
  expect spelled(timeline("dddwssss").clean(3, may_take: (_, _) => false)) == "ddd w ssss"
}

test "a scrap that was refused gets another turn when its neighbor changes" {
  cleaned = timeline("abbdddccw").clean(3, may_take: (neighbor, _) => neighbor.length >= 3)
  expect spelled(cleaned) == "ddddddddd"
}

test "may_take sees a scrap's present label, and can look up the ones that it began with" {
  letters = "swwdddd".char_list()
  day = timeline("swwdddd")
  by_label =
    day.clean(4, may_take: (neighbor, scrap) => neighbor.label != 'd' or scrap.label != 's')
  expect spelled(by_label) == "ddddddd"

  by_items = day.clean(
    4,
    may_take: (neighbor, scrap) => neighbor.label != 'd' or not scrap.items(letters).has('s'),
  )
  expect spelled(by_items) == "www dddd"
}
