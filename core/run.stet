// A run, and the words that claims use for any list of runs.

// Lengths are in whatever unit the caller measures in, such as items, seconds or meters.
pub type Length = Int where it >= 0

// The items at the positions start..end, which all go by one label.
pub data Run<Label> {
  label: Label,
  start: Size,
  end: Size,
  length: Length,
  is_protected: Bool = false,
}

// Returns this run's slice of the items that it was found in.
pub fn Run.items<Label, Item>(self, all: [Item]) -> [Item] {
  require @start <= @end <= all.size

  all[@start..@end]
}

pub spec fn overlap<Label>(a: Run<Label>, b: Run<Label>) -> Bool { reaches_into(a, b.start, b.end) }

// The run overlaps the positions start..end.
pub spec fn reaches_into<Label>(run: Run<Label>, start: Int, end: Int) -> Bool {
  run.start < end and start < run.end
}

// The runs cover the positions 0..item_count in order, with no gap, no overlap and no empty run.
pub spec fn covers<Label>(runs: [Run<Label>], item_count: Int) -> Bool {
  if runs.size == 0 { return item_count == 0 }
  runs[0].start == 0
    and runs[runs.size - 1].end == item_count
    and (every run in runs { run.start < run.end <= item_count })
    and every i in 1..runs.size { runs[i - 1].end == runs[i].start }
}

pub spec fn are_in_order<Label>(runs: [Run<Label>]) -> Bool {
  every j, run in runs {
    run.start < run.end and every i in 0..j { runs[i].end <= run.start }
  }
}

pub spec fn neighbors_differ<Label: Equal>(runs: [Run<Label>]) -> Bool {
  every i in 1..runs.size { runs[i - 1].label != runs[i].label }
}

// Each run's length is the sum of its items' lengths.
pub spec fn measures<Label, Item>(
  runs: [Run<Label>],
  items: [Item],
  length_of: pure fn(Item) -> Int,
) -> Bool {
  every run in runs {
    run.start <= run.end <= items.size and run.length == items[run.start..run.end].sum(length_of)
  }
}

// Each run in after is some whole runs of before, joined. It's as long as they are together, it's
// protected only if one of them is, and it has the label of one of them.
pub spec fn joins_whole_runs<Label: Equal>(before: [Run<Label>], after: [Run<Label>]) -> Bool {
  every run in after {
    any first in 0..before.size {
      any last in first..before.size { is_joined(run, before, first, last + 1) }
    }
  }
}

// Joining runs[from..to] makes the joined run.
pub spec fn is_joined<Label: Equal>(
  joined: Run<Label>,
  runs: [Run<Label>],
  from: Int,
  to: Int,
) -> Bool {
  opaque

  spans(joined, runs, from, to)
    and joined.is_protected == (any k in from..to { runs[k].is_protected })
    and any k in from..to { runs[k].label == joined.label }
}

// The run starts and ends where runs[from..to] do, and is as long as they are together.
pub spec fn spans<Label>(run: Run<Label>, runs: [Run<Label>], from: Int, to: Int) -> Bool {
  0 <= from < to <= runs.size
    and run.start == runs[from].start
    and run.end == runs[to - 1].end
    and run.length == total_length(runs[from..to])
}

pub spec fn total_length<Label>(runs: [Run<Label>]) -> Int { runs.sum(run => run.length) }

pub proof fn covering_runs_are_in_order<Label>(runs: [Run<Label>], item_count: Int) {
  require covers(runs, item_count)
  claim are_in_order(runs)
}

pub proof fn every_item_has_a_run<Label>(runs: [Run<Label>], item_count: Int, index: Int) {
  require covers(runs, item_count), 0 <= index < item_count
  claim any run in runs { run.start <= index < run.end }

  last = runs[runs.size - 1]
  if index < last.start {
    every_item_has_a_run(runs[..runs.size - 1], last.start, index)
  }
}

pub proof fn lengths_add_up<Label>(runs: [Run<Label>], from: Int, middle: Int, to: Int) {
  require 0 <= from <= middle <= to <= runs.size
  claim total_length(runs[from..middle]) + total_length(runs[middle..to])
    == total_length(runs[from..to])
  claim total_length(runs[from..to]) <= total_length(runs)
}

pub proof fn lengths_fit_between<Label>(runs: [Run<Label>], from: Int, to: Int) {
  require 0 <= from <= runs.size, 0 <= to <= runs.size
  claim every k in from..to {
    runs[k].length <= total_length(runs[..to]) - total_length(runs[..from])
  }
}
