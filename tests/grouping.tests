import streaks { Run }

test "adjacent items with one label make a run, as long as their lengths together" {
  legs: List<(Text, Int)> = [("walk", 40), ("walk", 20), ("drive", 0), ("walk", 5)]
  expect streaks.by_key(legs, leg => leg.0, leg => leg.1).runs == [
    Run<Text> { label: "walk", start: 0, end: 2, length: 60 },
    Run<Text> { label: "drive", start: 2, end: 3, length: 0 },
    Run<Text> { label: "walk", start: 3, end: 4, length: 5 },
  ]
}

test "lines can be labeled by themselves, as Texts" {
  runs = streaks.by_key("d\nd\nw\nd".lines(), line => "{line}", _ => 1).runs
  expect runs.map(run => "{run.label}{run.length}") == ["d2", "w1", "d1"]
}

// If a label didn't have to be Owned, these would be Strs, and such a caller wouldn't build.
test "labels that are written as literals are Texts" {
  timeline = streaks.by_key([1, -1], step => if step > 0 { "up" } else { "down" }, _ => 1)
  limits: Map<Text, streaks.Limits> = Map.of_pairs([("up", streaks.Limits { minimum: 1 })])
  expect timeline.clean(2, limits: limits).runs.map(run => run.label) == ["up"]
}

test "no items make no runs" {
  expect streaks.by_key(List<Int>(), number => number, _ => 1).runs.is_empty()
}

test "the runs hold the same items as std's chunks" (numbers: List<u8>) {
  runs = streaks.by_key(numbers, number => number % 3, _ => 1).runs
  expect runs.map(run => run.items(numbers)) == numbers.chunks_by(number => number % 3)
}

test "a negative length is refused, even if its run would add up" {
  expect streaks.by_key([5, -1, 5], _ => true, length => length) fails :negative(1)
  expect "{streaks.BadLength.negative(1)}" == "item 1 has a negative length"
}

test "lengths may add up to the largest Int, and no more" {
  most = Int.max_value()
  expect streaks.by_key([most - 1, 1], _ => true, length => length).runs[0].length == most
  expect streaks.by_key([most, 0, 1], length => length, length => length) fails :total_too_large(2)
}

fn is_close(a: Int, b: Int) -> Bool { (a - b).abs() <= 2 }

fn numbers_of(readings: [Int], look_past: Size = 1) -> List<Int> {
  streaks.by_neighbors(readings, is_close, _ => 1, look_past).runs.map(run => run.label)
}

test "the neighbor test gets each item after the one before it" {
  days = [1, 2, 3, 7, 8, 7]
  runs = streaks.by_neighbors(days, (previous, next) => next == previous + 1, _ => 1).runs
  expect runs.map(run => (run.start, run.end)) == [(0, 3), (3, 5), (5, 6)]
}

test "a run that picks up where an earlier one left off gets its number" {
  expect numbers_of([16, 18, 20, 95, 21]) == [0, 1, 0]
  expect numbers_of([16, 18, 20, 95, 16]) == [0, 1, 2]
}

test "look_past says how many runs may come between" {
  expect numbers_of([20, 95, 21], look_past: 0) == [0, 1, 2]
  expect numbers_of([20, 95, 60, 21]) == [0, 1, 2, 3]
  expect numbers_of([20, 95, 60, 21], look_past: 2) == [0, 1, 2, 0]
}

test "the nearest run that matches is the one that's picked up" {
  expect numbers_of([20, 24, 95, 22], look_past: 2) == [0, 1, 2, 1]
}

test "neighbors that fail the test stay apart, though both match an older run" {
  expect numbers_of([20, 95, 22, 18], look_past: 2) == [0, 1, 0, 2]
}

type Reading = Int where 0 <= it <= 12

test "items are cut exactly where the neighbor test fails" (
  readings: List<Reading>,
  look_past: Size,
) {
  runs = streaks.by_neighbors(readings, (a, b) => is_close(a, b), _ => 1, look_past).runs
  expect runs.flat_map(run => run.items(readings)) == readings
  for index in 1..readings.size {
    expect runs.any(run => run.start == index) != is_close(readings[index - 1], readings[index])
  }
}

test "a neighbor test's runs are measured by their items, and start out unprotected" {
  expect streaks.by_neighbors([20, 21, 95, 22], is_close, reading => reading).runs == [
    Run<Int> { label: 0, start: 0, end: 2, length: 41 },
    Run<Int> { label: 1, start: 2, end: 3, length: 95 },
    Run<Int> { label: 0, start: 3, end: 4, length: 22 },
  ]
}

test "a neighbor test refuses bad lengths too, and names the item" {
  expect streaks.by_neighbors([5, -1], is_close, length => length) fails :negative(1)
  expect streaks.by_neighbors([1, 2, 3], is_close, _ => Int.max_value()) fails :total_too_large(1)
  expect "{streaks.BadLength.total_too_large(1)}"
    == "the lengths up to item 1 add up to more than an Int holds"
}

// Numbers the runs as README.md and NOTES.md say. It goes by whole runs, and the package by items.
fn plain_numbers(readings: [Int], look_past: Size) -> List<Int> {
  var runs = List<List<Int>>()
  for index, reading in readings {
    if index == 0 or not is_close(readings[index - 1], reading) { runs.push([]) }
    runs[runs.size - 1].push(reading)
  }

  var numbers = List<Int>()
  for at, run in runs {
    var number = (numbers.max() else -1) + 1
    for earlier, other in runs[..at] {
      runs_between = at - earlier - 1
      if runs_between > look_past or numbers[earlier + 1..].has(numbers[earlier]) { continue }
      if is_close(other[other.size - 1], run[0]) { number = numbers[earlier] }
    }

    numbers.push(number)
  }

  numbers
}

type LookPast = Int where 0 <= it <= 4

test "the numbers agree with a plain model" (readings: List<Reading>, look_past: LookPast) {
  expect numbers_of(readings, look_past) == plain_numbers(readings, look_past)
}

test "a run doesn't pick up from one whose number has since drifted away" {
  // The 60 lies between a 30 and a 20, which don't belong together, so it isn't a break.
  readings = [18, 19, 20, 95, 22, 24, 26, 28, 30, 60, 20, 19, 18]
  found = streaks.by_neighbors(readings, is_close, _ => 1, look_past: 3)
  cleaned = found.clean(0, bridge_under: 2)
  expect cleaned.runs.map(run => (run.start, run.end)) == [(0, 9), (9, 10), (10, 13)]
}
