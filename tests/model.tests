// Compares the package with a slow, plain version. That one keeps a label for each item, and finds
// all the runs again after every change.
import random
import streaks { BadCorrection, Limits, Relabel, Run, Timeline }

type Label = Int where 0 <= it <= 3
type Small = Int where 0 <= it <= 3
type Limit = Int where 0 <= it <= 12

data Item { label: Label, length: Small, is_protected: Bool }

type Preference = longer | earlier | later | nearest_label
type Permission = anyone | higher_label | longer_run | arbitrary | all_but_next_label

data Own {
  minimum: Limit? = none,
  bridge_under: Limit? = none,
  firm_length: Limit? = none,
  support: Limit = 0,
}

data Rules {
  minimum: Limit,
  bridge_under: Limit?,
  preference: Preference,
  permission: Permission,
  own: [Own?; 4] = [none; 4],  // By label.
}

fn Rules.own_of(self, label: Label) -> Own { @own[label] else Own {} }

fn Rules.minimum_of(self, label: Label) -> Int { @own_of(label).minimum else @minimum }

fn Rules.break_limit_of(self, label: Label) -> Int {
  if @own_of(label).bridge_under is some(limit) { return limit }
  if @bridge_under is some(limit) { return limit }
  if @minimum_of(label) < @minimum { @minimum_of(label) } else { @minimum }
}

fn Rules.is_firm(self, run: Run<Label>) -> Bool {
  firm_length = @own_of(run.label).firm_length else return false
  run.length >= firm_length
}

// The labels' own limits, as the package takes them.
fn Rules.limits(self) -> Map<Label, Limits> {
  var limits = Map<Label, Limits>()
  for label in 0..4 {
    own = @own[label] else continue
    limits[label] = Limits {
      minimum: own.minimum,
      bridge_under: own.bridge_under,
      firm_length: own.firm_length,
      support: own.support,
    }
  }

  limits
}

fn Rules.score(self, neighbor: Run<Label>, scrap: Run<Label>) -> Int {
  match @preference {
    :longer => neighbor.length
    :earlier => -neighbor.start
    :later => neighbor.start
    :nearest_label => -(neighbor.label - scrap.label).abs()
  }
}

fn Rules.may_take(self, neighbor: Run<Label>, scrap: Run<Label>) -> Bool {
  match @permission {
    :anyone => true
    :higher_label => neighbor.label > scrap.label
    :longer_run => neighbor.length > scrap.length
    :arbitrary => (neighbor.start + neighbor.end + scrap.length) % 3 != 0
    :all_but_next_label => scrap.label != (neighbor.label + 1) % 4
  }
}

fn plain_runs(items: [Item]) -> List<Run<Label>> {
  var runs = List<Run<Label>>(), start: Size = 0
  for chunk in items.chunks_by(item => item.label) {
    length = chunk.sum(item => Int(item.length))
    is_protected = chunk.any(item => item.is_protected)
    runs.push(Run { label: chunk[0].label, start, end: start + chunk.size, length, is_protected })
    start += chunk.size
  }

  runs
}

// A change that the rules allow: the items start..end get this label. Only a bridge has sides.
data Move { start: Size, end: Size, length: Int, sides: Int = 0, label: Label }

fn allowed_bridges(runs: [Run<Label>], rules: Rules) -> List<Move> {
  var moves = List<Move>()
  for last, after in runs {
    first = runs[..last].find_last_where(run => run.label == after.label) else continue
    before = runs[first]
    between = runs[first + 1..last]
    length = between.sum(run => Int(run.length))
    if length >= rules.break_limit_of(after.label) { continue }
    sides = before.length + after.length
    if sides < rules.own_of(after.label).support { continue }
    if between.any(run => run.is_protected or rules.is_firm(run)) { continue }
    if between.all(run => rules.may_take(before, run) or rules.may_take(after, run)) {
      moves.push(Move { start: before.end, end: after.start, length, sides, label: after.label })
    }
  }

  moves
}

fn allowed_absorptions(runs: [Run<Label>], rules: Rules) -> List<Move> {
  runs.filter_map(scrap => {
    if scrap.length >= rules.minimum_of(scrap.label) or scrap.is_protected { return none }
    neighbors = runs.filter(run => run.end == scrap.start or run.start == scrap.end)
    takers = neighbors.filter(run => rules.may_take(run, scrap))
    taker = try takers.min_by(run => (-rules.score(run, scrap), run.start))
    Move { start: scrap.start, end: scrap.end, length: scrap.length, label: taker.label }
  })
}

fn make_moves(edit items: List<Item>, allowed: fn([Run<Label>]) -> List<Move>) {
  while allowed(plain_runs(items)).min_by(move => (move.length, -move.sides, move.end))
      is some(move) {
    for index in move.start..move.end { items[index].label = move.label }
  }
}

fn timeline_of(items: [Item]) -> Timeline<Label> {
  streaks
    .by_key(items, item => item.label, item => item.length)
    .protecting(run => run.items(items).any(item => item.is_protected))
}

fn compare(items: [Item], rules: Rules) { compare_cleaning(timeline_of(items), items, rules) }

fn compare_cleaning(timeline: Timeline<Label>, items: [Item], rules: Rules) {
  cleaned = timeline.clean(
    rules.minimum,
    bridge_under: rules.bridge_under,
    prefer: (neighbor, scrap) => rules.score(neighbor, scrap),
    may_take: (neighbor, scrap) => rules.may_take(neighbor, scrap),
    limits: rules.limits(),
  )

  var expected = copy items
  make_moves(edit expected, runs => allowed_bridges(runs, rules))
  make_moves(edit expected, runs => allowed_absorptions(runs, rules))
  expect cleaned.runs == plain_runs(expected)

  labels = List.filled_by(items.size, index => Relabel {
    index,
    from: items[index].label,
    to: expected[index].label,
  })

  expect cleaned.relabeled == labels.filter(change => change.from != change.to)

  ranked = plain_runs(expected).sorted_by(run => -run.length)
  expect cleaned.longest
    == ranked.filter(run => ranked.first_where(other => other.label == run.label) == run)

  // Whatever the model says, no protected or long run may lose an item.
  for run in plain_runs(items) {
    fits_a_break = not rules.is_firm(run)
      and items.any(
        item => item.label != run.label and run.length < rules.break_limit_of(item.label)
      )
    if run.is_protected or (run.length >= rules.minimum_of(run.label) and not fits_a_break) {
      expect not cleaned.relabeled.any(change => run.start <= change.index < run.end)
    }
  }
}

test "it agrees with the model on generated items" (items: List<Item>, rules: Rules) {
  compare(items, rules)
}

// Generated lists are short and half protected, so they seldom set off one join after another.
test "it agrees with the model on long, noisy lists" {
  var rng = random.new(2027)
  for _ in 0..1500 {
    items = List.filled_by(rng.below(60), _ => Item {
      label: rng.below(4),
      length: rng.below(4),
      is_protected: rng.below(20) == 0,
    })

    compare(items, Rules {
      minimum: rng.below(13),
      bridge_under: if rng.below(3) == 0 { none } else { rng.below(13) },
      preference: Preference.all[rng.below(4)],
      permission: Permission.all[rng.below(Permission.all.size)],
    })
  }
}

// A break can only lie inside an equally long one if the runs around it have no length.
test "it agrees with the model on lists in which most items have no length" {
  var rng = random.new(11)
  permission = each(Permission.all)
  for _ in 0..1000 {
    items = List.filled_by(rng.below(24), _ => Item {
      label: rng.below(4),
      length: if rng.below(5) == 0 { 1 + rng.below(2) } else { 0 },
      is_protected: rng.below(40) == 0,
    })

    compare(items, Rules {
      minimum: 0,
      bridge_under: rng.below(4),
      preference: :longer,
      permission,
    })
  }
}

fn draw_limit(edit rng: random.Rng, most: Limit) -> Limit? {
  if rng.below(3) == 0 { none } else { rng.below(most + 1) }
}

fn draw_own(edit rng: random.Rng, most: Limit) -> Own? {
  if rng.below(5) == 0 { return none }
  Own {
    minimum: draw_limit(edit rng, most),
    bridge_under: draw_limit(edit rng, most),
    firm_length: draw_limit(edit rng, most),
    support: draw_limit(edit rng, most) else 0,
  }
}

test "it agrees with the model when labels have their own limits" {
  var rng = random.new(14)
  permission = each(Permission.all)

  // Where most items have no length, only small limits make a difference.
  (one_length_in, most) = each((1, 12), (4, 4))
  for _ in 0..500 {
    items = List.filled_by(rng.below(40), _ => Item {
      label: rng.below(4),
      length: if rng.below(one_length_in) == 0 { rng.below(4) } else { 0 },
      is_protected: rng.below(40) == 0,
    })

    var rules = Rules {
      minimum: draw_limit(edit rng, most) else 0,
      bridge_under: draw_limit(edit rng, most),
      preference: Preference.all[rng.below(4)],
      permission,
    }

    for edit own in rules.own { own = draw_own(edit rng, most) }
    compare(items, rules)
  }
}

// Random lists rarely have every tie and overlap, so this tries each short list of three labels.
test "it agrees with the model on every list of up to six items" {
  rules = Rules {
    minimum: each(0, 3),
    bridge_under: each(2, 4),
    preference: :longer,
    permission: each(Permission.all),
  }

  for size in 0..=6 {
    for code in 0..3.pow(size) {
      labels = List<Int>.filled_by(size, index => code / 3.pow(index) % 3)
      compare(labels.map(label => Item { label, length: 1, is_protected: false }), rules)
    }
  }
}

// A stretch that the caller corrected, or a run that they protected.
data Fixed { start: Int, end: Int, label: Label, is_correction: Bool }

// All that the caller has done. The items are edited by hand to match.
data History { found: List<Run<Label>>, items: List<Item>, fixed: List<Fixed> = [] }

fn History.refusal(self, start: Int, end: Int, label: Label) -> BadCorrection? {
  if end <= start {
    return if end == start { :empty } else { :backwards }
  }

  if start < 0 or end > @items.size {
    return :out_of_range(if start < 0 { start } else { end })
  }

  for at in [start, end] {
    if @found.any(run => run.start < at < run.end)
        or @fixed.any(made => made.is_correction and made.start < at < made.end) {
      return :inside_run(at)
    }
  }

  relabeled = @fixed.filter(made => made.start < end and start < made.end and made.label != label)
  :protected(try relabeled.map(made => made.start).min())
}

fn History.fix(edit self, made: Fixed) {
  @fixed.push(made)
  for index in made.start..made.end {
    @items[index] = Item { ..@items[index], label: made.label, is_protected: true }
  }
}

fn compare_correction(
  edit timeline: Timeline<Label>,
  edit history: History,
  start: Int,
  end: Int,
  label: Label,
) {
  refusal = history.refusal(start, end, label)
  timeline = timeline.correcting(start, end, label) catch reason {
    expect refusal == reason
    return
  }

  expect refusal is none
  history.fix(Fixed { start, end, label, is_correction: true })
  expect timeline.runs == plain_runs(history.items)
}

fn compare_protecting(edit timeline: Timeline<Label>, edit history: History, chosen: [Int]) {
  timeline = timeline.protecting(run => chosen.any(index => run.start <= index < run.end))
  for run in plain_runs(history.items) {
    if chosen.any(index => run.start <= index < run.end) {
      history.fix(Fixed { start: run.start, end: run.end, label: run.label, is_correction: false })
    }
  }

  expect timeline.runs == plain_runs(history.items)
}

test "corrections agree with editing the items and grouping them again" {
  var rng = random.new(17)
  permission = each(Permission.all)

  // With two labels, most stretches join a neighbor.
  label_count = each(2, 4)
  for _ in 0..300 {
    items = List.filled_by(rng.below(30), _ => Item {
      label: rng.below(label_count),
      length: rng.below(4),
      is_protected: false,
    })

    var timeline = timeline_of(items), history = History { found: plain_runs(items), items }
    pinned = List<Int>.filled_by(items.size, index => index).filter(_ => rng.below(20) == 0)
    compare_protecting(edit timeline, edit history, pinned)
    for _ in 0..rng.below(40) {
      start = rng.below(items.size + 3) - 1
      end = start + rng.below(8) - 1
      compare_correction(edit timeline, edit history, start, end, rng.below(label_count))
      if rng.below(8) == 0 { compare_protecting(edit timeline, edit history, [start]) }
    }

    var rules = Rules {
      minimum: rng.below(13),
      bridge_under: draw_limit(edit rng, 12),
      preference: Preference.all[rng.below(4)],
      permission,
    }

    for edit own in rules.own { own = draw_own(edit rng, 12) }
    compare_cleaning(timeline, history.items, rules)
  }
}
