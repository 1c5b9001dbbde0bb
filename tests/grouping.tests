import streaks { Run }

test "adjacent items with one label make a run, as long as their lengths together" {
  legs: List<(Text, Int)> = [("walk", 40), ("walk", 20), ("drive", 0), ("walk", 5)]
  expect streaks.by_key(legs, leg => leg.0, leg => leg.1).runs == [
    Run<Text> { label: "walk", start: 0, end: 2, length: 60 },
    Run<Text> { label: "drive", start: 2, end: 3, length: 0 },
    Run<Text> { label: "walk", start: 3, end: 4, length: 5 },
  ]
}

test "no items make no runs" {
  expect streaks.by_key(List<Int>(), number => number, _ => 1).runs.is_empty()
}

test "the runs hold the same items as std's chunks" (numbers: List<u8>) {
  runs = streaks.by_key(numbers, number => number % 3, _ => 1).runs
  expect runs.map(run => run.items(numbers)) == numbers.chunks_by(number => number % 3)
}

test "a negative length is refused, even if its run would add up" {
  expect streaks.by_key([5, -1, 5], _ => true, length => length) fails :negative(1)
  expect "{streaks.BadLength.negative(1)}" == "item 1 has a negative length"
}

test "lengths may add up to the largest Int, and no more" {
  most = Int.max_value()
  expect streaks.by_key([most - 1, 1], _ => true, length => length).runs[0].length == most
  expect streaks.by_key([most, 0, 1], length => length, length => length) fails :total_too_large(2)
}
