// Gives a stretch of runs the label that the caller says it should have.

part proofs/correcting

import ./parts { Parts, lie_within, parts_have_runs }
import ./promises { keeps_protected }
import ./run {
  Run, covering_runs_are_in_order, covers, every_item_has_a_run, reaches_into, spans, total_length,
}

pub type BadCorrection =
  | empty
  | backwards
  | out_of_range(Int)  // This position is negative, or past the end.
  | inside_run(Size)   // This position is in the middle of a found run, or of a corrected stretch.
  | protected(Size)    // What starts here was corrected or protected, and has another label.

pub BadCorrection is Shown {
  fn text(self) -> Text {
    match self {
      :empty => "the stretch is empty"
      :backwards => "the stretch ends before it starts"
      :out_of_range(position) => "position {position} is outside the timeline"
      :inside_run(position) => "position {position} is in the middle of a run"
      :protected(start) => "the run at position {start} is protected, and has another label"
    }
  }
}

// Makes the items start..end one protected part that has this label.
pub fn correct_stretch<Label: Equal + Copy + Owned>(
  take parts: Parts<Label>,
  item_count: Size,
  start: Int,
  end: Int,
  label: Label,
) -> Parts<Label> fails BadCorrection {
  proved require covers(parts.runs, item_count) and total_length(parts.runs) <= Int.max_value()
  claim succeeds == can_correct(parts.runs, start, end, label)
  claim if succeeds { covers(result.runs, item_count) }
  claim if succeeds { total_length(result.runs) == total_length(parts.runs) }
  claim if succeeds { joins_only_stretch(parts.runs, result.runs, start, end) }
  claim if succeeds { holds_stretch(result.runs, start, end, label) }
  claim if succeeds { keeps_outside(parts.runs, result.runs, start, end) }
  claim if succeeds { keeps_protected(parts.runs, result.runs) }

  var runs = take parts.runs, protected_from = take parts.protected_from
  proof covering_runs_are_in_order(runs, item_count)
  if start == end { fail :empty }
  if start > end { fail :backwards }
  if start < 0 { fail :out_of_range(start) }
  if end > item_count { fail :out_of_range(end) }

  first = runs.find_where(run => run.start == start) else fail :inside_run(start)
  last = runs.find_where(run => run.end == end) else fail :inside_run(end)
  for at in first..last + 1 {
    if runs[at].is_protected and runs[at].label != label { fail :protected(protected_from[at]) }
  }

  stretch = Run {
    label,
    start,
    end,
    length: runs[first..last + 1].sum(run => run.length),
    is_protected: true,
  }

  // A user's release proves this again for their own labels, and is slow to find it unaided.
  prove spans_whole_runs(stretch, runs)

  spec spliced = runs[..first] + [stretch] + runs[last + 1..]
  runs[first] = stretch
  runs.remove_range(first + 1, last + 1)
  prove runs == spliced

  // The stretch keeps its first part's entry, since it may start inside a run that's protected.
  protected_from.remove_range(first + 1, last + 1)
  Parts { runs, protected_from }
}

// The stretch is one or more of these runs, whole, and those that are protected already have the
// label.
pub spec fn can_correct<Label: Equal>(
  runs: [Run<Label>],
  start: Int,
  end: Int,
  label: Label,
) -> Bool {
  start < end
    and (any run in runs { run.start == start })
    and (any run in runs { run.end == end })
    and every run in runs {
      if run.is_protected and reaches_into(run, start, end) { run.label == label }
    }
}

// The whole stretch lies in one protected run that has the label.
pub spec fn holds_stretch<Label: Equal>(
  runs: [Run<Label>],
  start: Int,
  end: Int,
  label: Label,
) -> Bool {
  any run in runs {
    run.start <= start and end <= run.end and run.label == label and run.is_protected
  }
}

// No item outside the stretch has another label in after.
pub spec fn keeps_outside<Label: Equal>(
  before: [Run<Label>],
  after: [Run<Label>],
  start: Int,
  end: Int,
) -> Bool {
  every run in after {
    every earlier in before {
      from = max(run.start, earlier.start)
      to = min(run.end, earlier.end)
      if from < to and (from < start or end < to) { run.label == earlier.label }
    }
  }
}

// The stretch is now one part, as long as those that it replaces, and the others are as they were.
pub spec fn joins_only_stretch<Label: Equal>(
  before: [Run<Label>],
  after: [Run<Label>],
  start: Int,
  end: Int,
) -> Bool {
  (every part in after {
    if part.end <= start or end <= part.start {
      before.has(part)
    } else {
      part.start == start and part.end == end and spans_whole_runs(part, before)
    }
  })
    and every part in before {
      if part.end <= start or end <= part.start { after.has(part) }
    }
}

// The run spans some whole runs, and is as long as they are together.
spec fn spans_whole_runs<Label>(run: Run<Label>, runs: [Run<Label>]) -> Bool {
  opaque

  any first in 0..runs.size {
    any last in first..runs.size { spans(run, runs, first, last + 1) }
  }
}
