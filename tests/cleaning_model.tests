// Compares cleaning with a slow, plain version. That one keeps a label for each item, and finds all
// the runs again after every change.
import random
import streaks { Limits, Relabel, Run, Timeline }
import ./inputs { Item, Label, Own, Permission, Rules, Small, draw_items, draw_rules }

fn Rules.own_of(self, label: Label) -> Own { @own[label] else Own {} }

fn Rules.minimum_of(self, label: Label) -> Int { @own_of(label).minimum else @minimum }

fn Rules.break_limit_of(self, label: Label) -> Int {
  if @own_of(label).bridge_under is some(limit) { return limit }
  if @bridge_under is some(limit) { return limit }
  if @minimum_of(label) < @minimum { @minimum_of(label) } else { @minimum }
}

fn Rules.is_firm(self, run: Run<Label>) -> Bool {
  firm_length = @own_of(run.label).firm_length else return false
  run.length >= firm_length
}

// The labels' own limits, as the package takes them.
fn Rules.limits(self) -> Map<Label, Limits> {
  var limits = Map<Label, Limits>()
  for label in 0..4 {
    own = @own[label] else continue
    limits[label] = Limits {
      minimum: own.minimum,
      bridge_under: own.bridge_under,
      firm_length: own.firm_length,
      support: own.support,
    }
  }

  limits
}

fn Rules.score(self, neighbor: Run<Label>, scrap: Run<Label>) -> Int {
  match @preference {
    :longer => neighbor.length
    :earlier => -neighbor.start
    :later => neighbor.start
    :nearest_label => -(neighbor.label - scrap.label).abs()
  }
}

fn Rules.may_take(self, neighbor: Run<Label>, scrap: Run<Label>) -> Bool {
  match @permission {
    :anyone => true
    :higher_label => neighbor.label > scrap.label
    :longer_run => neighbor.length > scrap.length
    :arbitrary => (neighbor.start + neighbor.end + scrap.length) % 3 != 0
    :all_but_next_label => scrap.label != (neighbor.label + 1) % 4
  }
}

pub fn plain_runs(items: [Item]) -> List<Run<Label>> {
  var runs = List<Run<Label>>(), start: Size = 0
  for chunk in items.chunks_by(item => item.label) {
    length = chunk.sum(item => Int(item.length))
    is_protected = chunk.any(item => item.is_protected)
    runs.push(Run { label: chunk[0].label, start, end: start + chunk.size, length, is_protected })
    start += chunk.size
  }

  runs
}

// A change that the rules allow: the items start..end get this label. Only a bridge has sides.
data Move { start: Size, end: Size, length: Int, sides: Int = 0, label: Label }

fn allowed_bridges(runs: [Run<Label>], rules: Rules) -> List<Move> {
  var moves = List<Move>()
  for last, after in runs {
    first = runs[..last].find_last_where(run => run.label == after.label) else continue
    before = runs[first]
    between = runs[first + 1..last]
    length = between.sum(run => Int(run.length))
    if length >= rules.break_limit_of(after.label) { continue }
    sides = before.length + after.length
    if sides < rules.own_of(after.label).support { continue }
    if between.any(run => run.is_protected or rules.is_firm(run)) { continue }
    if between.all(run => rules.may_take(before, run) or rules.may_take(after, run)) {
      moves.push(Move { start: before.end, end: after.start, length, sides, label: after.label })
    }
  }

  moves
}

fn allowed_absorptions(runs: [Run<Label>], rules: Rules) -> List<Move> {
  runs.filter_map(scrap => {
    if scrap.length >= rules.minimum_of(scrap.label) or scrap.is_protected { return none }
    neighbors = runs.filter(run => run.end == scrap.start or run.start == scrap.end)
    takers = neighbors.filter(run => rules.may_take(run, scrap))
    taker = try takers.min_by(run => (-rules.score(run, scrap), run.start))
    Move { start: scrap.start, end: scrap.end, length: scrap.length, label: taker.label }
  })
}

fn make_moves(edit items: List<Item>, allowed: fn([Run<Label>]) -> List<Move>) {
  while allowed(plain_runs(items)).min_by(move => (move.length, -move.sides, move.end))
      is some(move) {
    for index in move.start..move.end { items[index].label = move.label }
  }
}

pub fn timeline_of(items: [Item]) -> Timeline<Label> {
  streaks
    .by_key(items, item => item.label, item => item.length)
    .protecting(run => run.items(items).any(item => item.is_protected))
}

fn compare(items: [Item], rules: Rules) { compare_cleaning(timeline_of(items), items, rules) }

pub fn compare_cleaning(timeline: Timeline<Label>, items: [Item], rules: Rules) {
  cleaned = timeline.clean(
    rules.minimum,
    bridge_under: rules.bridge_under,
    prefer: (neighbor, scrap) => rules.score(neighbor, scrap),
    may_take: (neighbor, scrap) => rules.may_take(neighbor, scrap),
    limits: rules.limits(),
  )

  var expected = copy items
  make_moves(edit expected, runs => allowed_bridges(runs, rules))
  make_moves(edit expected, runs => allowed_absorptions(runs, rules))
  expect cleaned.runs == plain_runs(expected)

  labels = List.filled_by(items.size, index => Relabel {
    index,
    from: items[index].label,
    to: expected[index].label,
  })

  expect cleaned.relabeled == labels.filter(change => change.from != change.to)

  ranked = plain_runs(expected).sorted_by(run => -run.length)
  expect cleaned.longest
    == ranked.filter(run => ranked.first_where(other => other.label == run.label) == run)

  // Whatever the model says, no protected or long run may lose an item.
  for run in plain_runs(items) {
    fits_a_break = not rules.is_firm(run)
      and items.any(
        item => item.label != run.label and run.length < rules.break_limit_of(item.label)
      )
    if run.is_protected or (run.length >= rules.minimum_of(run.label) and not fits_a_break) {
      expect not cleaned.relabeled.any(change => run.start <= change.index < run.end)
    }
  }
}

test "it agrees with the model on generated items" (items: List<Item>, rules: Rules) {
  compare(items, rules)
}

// Generated lists are short and half protected, so they seldom set off one join after another.
test "it agrees with the model on long, noisy lists" {
  var rng = random.new(2027)
  for _ in 0..1500 {
    items = draw_items(edit rng, fewer_than: 60, protected_one_in: 20)
    rules = draw_rules(edit rng, Permission.all[rng.below(Permission.all.size)])
    compare(items, Rules { ..rules, own: [none; 4] })
  }
}

// A break can only lie inside an equally long one if the runs around it have no length.
test "it agrees with the model on lists in which most items have no length" {
  var rng = random.new(11)
  permission = each(Permission.all)
  lengths: List<Small> = List<Small>.filled(8, 0) + [1, 2]
  for _ in 0..1000 {
    items = draw_items(edit rng, fewer_than: 24, protected_one_in: 40, lengths: lengths)
    compare(items, Rules {
      minimum: 0,
      bridge_under: rng.below(4),
      preference: :longer,
      permission,
    })
  }
}

test "it agrees with the model when labels have their own limits" {
  var rng = random.new(14)
  permission = each(Permission.all)

  // Where most items have no length, only small limits make a difference.
  (zero_count, most) = each((1, 12), (13, 4))
  lengths: List<Small> = List<Small>.filled(zero_count, 0) + [1, 2, 3]
  for _ in 0..500 {
    items = draw_items(edit rng, fewer_than: 40, protected_one_in: 40, lengths: lengths)
    var rules = draw_rules(edit rng, permission, most)
    if rng.below(3) == 0 { rules.minimum = 0 }
    compare(items, rules)
  }
}

// Random lists rarely have every tie and overlap, so this tries each short list of three labels.
test "it agrees with the model on every list of up to six items" {
  rules = Rules {
    minimum: each(0, 3),
    bridge_under: each(2, 4),
    preference: :longer,
    permission: each(Permission.all),
  }

  for size in 0..=6 {
    for code in 0..3.pow(size) {
      labels = List<Int>.filled_by(size, index => code / 3.pow(index) % 3)
      compare(labels.map(label => Item { label, length: 1, is_protected: false }), rules)
    }
  }
}
