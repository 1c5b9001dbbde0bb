import streaks
import ./letters { timeline }

// Work that grew with the square of the number of runs would run out of time here.
test "a hundred thousand runs fold into one" {
  label_count = each(2, 7, 100_000)
  labels = List<Int>.filled_by(100_000, index => index % label_count)
  cleaned = streaks.by_key(labels, label => label, _ => 1).clean(labels.size)
  expect cleaned.runs.map(run => run.length) == [100_000]
  expect cleaned.relabeled.size == labels.count(label => label != cleaned.runs[0].label)
}

test "runs that add up to the largest Int are bridged or absorbed without overflow" {
  most = Int.max_value()
  legs = [('d', most - 2), ('w', 1), ('d', 1)]
  cleaned =
    streaks.by_key(legs, leg => leg.0, leg => leg.1).clean(most, bridge_under: each(0, most))
  expect cleaned.runs.map(run => (run.label, run.length)) == [('d', most)]
}

test "a long break that's refused isn't read again each time its side grows" {
  letters = "d" + "ws".repeat(200_000) + "f" + "dw".repeat(200_000) + "d"
  cleaned = timeline(letters)
    .protecting(run => run.label == 'f')
    .clean(0, bridge_under: letters.size, may_take: (neighbor, _) => neighbor.label == 'd')
  expect cleaned.runs.size == 400_003
}
