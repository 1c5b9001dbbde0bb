// Compares correcting and protecting with a slow, plain version. That one edits the items by hand,
// and keeps a list of all that the caller has done.
import random
import streaks { BadCorrection, Run, Timeline }
import ./cleaning_model { compare_cleaning, plain_runs, timeline_of }
import ./inputs { Item, Label, Permission, draw_items, draw_rules }

// A stretch that the caller corrected, or a run that they protected.
data Fixed { start: Int, end: Int, label: Label, is_correction: Bool }

// All that the caller has done. The items are edited by hand to match.
data History { found: List<Run<Label>>, items: List<Item>, fixed: List<Fixed> = [] }

fn History.refusal(self, start: Int, end: Int, label: Label) -> BadCorrection? {
  if end <= start {
    return if end == start { :empty } else { :backwards }
  }

  if start < 0 or end > @items.size {
    return :out_of_range(if start < 0 { start } else { end })
  }

  for at in [start, end] {
    if @found.any(run => run.start < at < run.end)
        or @fixed.any(made => made.is_correction and made.start < at < made.end) {
      return :inside_run(at)
    }
  }

  relabeled = @fixed.filter(made => made.start < end and start < made.end and made.label != label)
  :protected(try relabeled.map(made => made.start).min())
}

fn History.fix(edit self, made: Fixed) {
  @fixed.push(made)
  for index in made.start..made.end {
    @items[index] = Item { ..@items[index], label: made.label, is_protected: true }
  }
}

fn compare_correction(
  edit timeline: Timeline<Label>,
  edit history: History,
  start: Int,
  end: Int,
  label: Label,
) {
  refusal = history.refusal(start, end, label)
  timeline = timeline.correcting(start, end, label) catch reason {
    expect refusal == reason
    return
  }

  expect refusal is none
  history.fix(Fixed { start, end, label, is_correction: true })
  expect timeline.runs == plain_runs(history.items)
}

fn compare_protecting(edit timeline: Timeline<Label>, edit history: History, chosen: [Int]) {
  timeline = timeline.protecting(run => chosen.any(index => run.start <= index < run.end))
  for run in plain_runs(history.items) {
    if chosen.any(index => run.start <= index < run.end) {
      history.fix(Fixed { start: run.start, end: run.end, label: run.label, is_correction: false })
    }
  }

  expect timeline.runs == plain_runs(history.items)
}

test "corrections agree with editing the items and grouping them again" {
  var rng = random.new(17)
  permission = each(Permission.all)

  // With two labels, most stretches join a neighbor.
  label_count = each(2, 4)
  for _ in 0..300 {
    items = draw_items(edit rng, fewer_than: 30, label_count: label_count)
    var timeline = timeline_of(items), history = History { found: plain_runs(items), items }
    pinned = List<Int>.filled_by(items.size, index => index).filter(_ => rng.below(20) == 0)
    compare_protecting(edit timeline, edit history, pinned)
    for _ in 0..rng.below(40) {
      start = rng.below(items.size + 3) - 1
      end = start + rng.below(8) - 1
      compare_correction(edit timeline, edit history, start, end, rng.below(label_count))
      if rng.below(8) == 0 { compare_protecting(edit timeline, edit history, [start]) }
    }

    compare_cleaning(timeline, history.items, draw_rules(edit rng, permission))
  }
}
