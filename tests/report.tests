import streaks { Relabel }
import ./days { day }

test "each relabeled item is listed once, with its first label and its last" {
  // The s becomes a w, and then a d.
  expect day("swwdddd").clean(4).relabeled == [
    Relabel<Char> { index: 0, from: 's', to: 'd' },
    Relabel<Char> { index: 1, from: 'w', to: 'd' },
    Relabel<Char> { index: 2, from: 'w', to: 'd' },
  ]
}

test "an item that gets its own label back isn't listed" {
  cleaned = day("dddwwdwwddd").clean(6)
  expect cleaned.relabeled.map(change => change.index) == [3, 4, 6, 7]
}

test "the longest streaks are those after cleaning, and the earlier wins a tie" {
  longest = day("wwwsssddsddwww").clean(2).longest
  expect longest.map(run => "{run.label}{run.length} at {run.start}")
    == ["d5 at 6", "w3 at 0", "s3 at 3"]
}

test "a streak is measured by length, and not by its number of items" {
  legs: List<(Text, Int)> = [("walk", 1), ("walk", 1), ("drive", 5), ("walk", 9)]
  longest = streaks.by_key(legs, leg => leg.0, leg => leg.1).clean(0).longest
  expect longest.map(run => run.start) == [3, 2]
}

test "there's nothing to report about no items" {
  cleaned = day("").clean(3)
  expect cleaned.longest.is_empty() and cleaned.relabeled.is_empty()
}
