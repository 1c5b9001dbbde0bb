import streaks { Cleaned, Limits, Run }
import ./days { day }

// Work that grew with the square of the number of runs would run out of time here.
test "a hundred thousand runs fold into one" {
  label_count = each(2, 7, 100_000)
  labels = List<Int>.filled_by(100_000, index => index % label_count)
  cleaned = streaks.by_key(labels, label => label, _ => 1).clean(labels.size)
  expect cleaned.runs.map(run => run.length) == [100_000]
  expect cleaned.relabeled.size == labels.count(label => label != cleaned.runs[0].label)
}

test "runs that add up to the largest Int are bridged or absorbed without overflow" {
  most = Int.max_value()
  legs = [('d', most - 2), ('w', 1), ('d', 1)]
  cleaned =
    streaks.by_key(legs, leg => leg.0, leg => leg.1).clean(most, bridge_under: each(0, most))
  expect cleaned.runs.map(run => (run.label, run.length)) == [('d', most)]
}

test "a long break that's refused isn't read again each time its side grows" {
  letters = "d" + "ws".repeat(200_000) + "f" + "dw".repeat(200_000) + "d"
  cleaned = day(letters)
    .protecting(run => run.label == 'f')
    .clean(0, bridge_under: letters.size, may_take: (neighbor, _) => neighbor.label == 'd')
  expect cleaned.runs.size == 400_003
}

data Leg { label: Int, length: Int = 1 }

// What stops the breaks around the runs labeled -1 and -2 from being bridged.
type Obstacle = protected | refused_by_all | refused_by_some

fn Obstacle.allows(self, neighbor: Run<Int>, scrap: Run<Int>) -> Bool {
  match self {
    :protected => true
    :refused_by_all => scrap.label >= 0
    :refused_by_some => scrap.label != -1 - neighbor.label.floor_mod(2)
  }
}

// Puts the obstacle between the two lists, and bridges all that it can. The labels 1 to 3 are
// noise that never takes anything.
fn bridge_around(obstacle: Obstacle, before: [Leg], after: [Leg]) -> Cleaned<Int> {
  legs = before + [Leg { label: -1 }, Leg { label: -2 }] + after
  streaks
    .by_key(legs, leg => leg.label, leg => leg.length)
    .protecting(run => obstacle is :protected and run.label == -2)
    .clean(
      0,
      bridge_under: Int.max_value(),
      may_take: (neighbor, scrap) => neighbor.label is not 1..=3
        and obstacle.allows(neighbor, scrap),
    )
}

const count = 100_000

test "a refused break is cheap, however often its side grows" {
  // Short gaps are all bridged before the break's first turn, and long ones one by one after it.
  gap = Leg { label: 3, length: each(1, 2 * count) }
  before = List.filled_by(count, index => Leg { label: if index == 0 { 0 } else { 1 + index % 2 } })
  after =
    List.filled_by(2 * count + 1, index => if index % 2 == 0 { Leg { label: 0 } } else { gap })
  cleaned = bridge_around(each(Obstacle.all), before, after)
  expect cleaned.runs.size == count + 3
  expect cleaned.relabeled.size == count and cleaned.relabeled.all(change => change.from == 3)
}

// If they were blocked by different runs, each would have to be read to find its own.
test "breaks that one run blocks are cheap, however many of them overlap" {
  legs = List.filled_by(2 * count, index => Leg { label: 4 + index })
  expect bridge_around(each(:protected, :refused_by_all), legs, legs).relabeled.is_empty()
}

// Each s blocks the outer break until the inner one around it is bridged, and those go one by one.
test "a break that waits for thousands of equally long ones inside it is cheap" {
  inside = List.filled_by(3 * count, index => Leg {
    label: if index % 3 == 1 { -1 } else { 1 + index / 3 },
    length: 0,
  })

  legs = [Leg { label: 0 }] + inside + [Leg { label: 0 }]
  cleaned = streaks
    .by_key(legs, leg => leg.label, leg => leg.length)
    .clean(
      0,
      bridge_under: 1,
      may_take: (side, scrap) => side.label >= 0 and (side.label, scrap.label) != (0, -1),
    )
  expect cleaned.runs.map(run => (run.label, run.length)) == [(0, 2)]
}

// Bridges all that the limits allow. The labels 1 to 3 are noise whose own breaks are never short.
fn bridge_within(legs: [Leg], label: Int, own: Limits) -> Cleaned<Int> {
  var limits = Map.of_pairs([(label, own)])
  for noise in 1..=3 { limits[noise] = Limits { bridge_under: 0 } }
  streaks
    .by_key(legs, leg => leg.label, leg => leg.length)
    .clean(0, bridge_under: Int.max_value(), limits: limits)
}

test "a break that holds a firm run or lacks support is cheap, however often its side grows" {
  (label, own) = each((-1, Limits { firm_length: 1 }), (0, Limits { support: 2 }))

  // Only the last run gives support, which has to spread back across the gaps one by one.
  gap = Leg { label: 3, length: each(0, 2 * count) }
  noise = List.filled_by(count, index => Leg { label: 1 + index % 2 })
  side = Leg { label: 0, length: 0 }
  after = List.filled_by(2 * count, index => if index % 2 == 0 { side } else { gap })
  legs = [side] + noise + [Leg { label: -1 }] + after + [Leg { label: 0, length: 2 }]
  expect bridge_within(legs, label, own).runs.size == if label == -1 { count + 3 } else { 1 }
}

test "breaks that one firm run blocks are cheap, however many of them overlap" {
  legs = List.filled_by(count, index => Leg { label: 4 + index })
  grows_firm = [Leg { label: -1 }, Leg { label: 1 }, Leg { label: -1 }]
  cleaned = bridge_within(legs + grows_firm + legs, -1, Limits { firm_length: 3 })
  expect cleaned.relabeled.map(change => change.index) == [count + 1]
}

test "a correction is cheap, however many runs it holds or leaves" {
  labels = List<Int>.filled_by(4 * count, index => index % 2)
  corrected = streaks.by_key(labels, label => label, _ => 1).correcting(count, 3 * count, 7)
  expect corrected.runs.size == 2 * count + 1 and corrected.runs[count].length == 2 * count
}

test "a correction is cheap, however many items its runs hold" {
  labels = List<Int>.filled_by(10 * count, index => index / count)
  var corrected = streaks.by_key(labels, label => label, _ => 1)
  for _ in 0..count { corrected = corrected.correcting(count, 9 * count, -1) }
  expect corrected.runs.map(run => run.label) == [0, -1, 9]
}

test "correcting and protecting are still cheap once runs have been joined" {
  labels = List<Int>.filled_by(4 * count, index => index % 2)
  var joined = streaks.by_key(labels, label => label, _ => 1)
  for at in 0..20 { joined = joined.correcting(2 * at + 1, 2 * at + 2, 0) }
  joined = joined.protecting(run => run.items(labels).has(0))
  expect joined.runs.size == 4 * count - 40 and joined.runs[0].length == 41
  expect joined.correcting(40, 4 * count, 7) fails :protected(0)
}
