// Gives a stretch of runs the label that the caller says it should have.

part proofs/correcting

import ./parts { Part, as_runs, lie_within, parts_have_runs }
import ./promises { keeps_protected }
import ./run {
  Run, covering_runs_are_in_order, covers, every_item_has_a_run, reaches_into, spans, total_length,
}

pub type BadCorrection =
  | empty
  | backwards
  | out_of_range(Int)  // This position is negative, or past the end.
  | inside_run(Size)   // This position is in the middle of a found run, or of a corrected stretch.
  | protected(Size)    // What starts here was corrected or protected, and has another label.

pub BadCorrection is Shown {
  fn text(self) -> Text {
    match self {
      :empty => "the stretch is empty"
      :backwards => "the stretch ends before it starts"
      :out_of_range(position) => "position {position} is outside the timeline"
      :inside_run(position) => "position {position} is in the middle of a run"
      :protected(start) => "the run at position {start} is protected, and has another label"
    }
  }
}

// Makes the items start..end one protected part that has this label.
pub fn correct_stretch<Label: Equal + Copy + Owned>(
  take parts: List<Part<Label>>,
  item_count: Size,
  start: Int,
  end: Int,
  label: Label,
) -> List<Part<Label>> fails BadCorrection {
  spec before = as_runs(old parts)
  proved require covers(before, item_count) and total_length(before) <= Int.max_value()
  claim succeeds == can_correct(before, start, end, label)
  claim if succeeds { covers(as_runs(result), item_count) }
  claim if succeeds { total_length(as_runs(result)) == total_length(before) }
  claim if succeeds { joins_only_stretch(before, as_runs(result), start, end) }
  claim if succeeds { holds_stretch(as_runs(result), start, end, label) }
  claim if succeeds { keeps_outside(before, as_runs(result), start, end) }
  claim if succeeds { keeps_protected(before, as_runs(result)) }

  proof covering_runs_are_in_order(before, item_count)
  if start == end { fail :empty }
  if start > end { fail :backwards }
  if start < 0 { fail :out_of_range(start) }
  if end > item_count { fail :out_of_range(end) }

  first = parts.find_where(part => part.run.start == start) else fail :inside_run(start)
  last = first + (parts[first..].find_where(part => part.run.end == end) else fail :inside_run(end))
  for at in first..last + 1 {
    part = parts[at]
    if part.run.is_protected and part.run.label != label { fail :protected(part.protected_from) }
  }

  length = parts[first..last + 1].sum(part => part.run.length)
  stretch = Run { label, start, end, length, is_protected: true }

  // A user's release proves these again for their own labels, and is slow to find them unaided.
  proof stretch_spans_its_parts(parts, first, last, stretch)
  proof splicing_keeps_the_total(before, first, last, stretch)

  // The stretch keeps its first part's protected_from, since it may start inside a protected run.
  spec spliced = before[..first] + [stretch] + before[last + 1..]
  parts[first].run = stretch
  parts.remove_range(first + 1, last + 1)
  prove as_runs(parts) == spliced
  parts
}

// The stretch is one or more of these runs, whole, and those that are protected already have the
// label.
pub spec fn can_correct<Label: Equal>(
  runs: [Run<Label>],
  start: Int,
  end: Int,
  label: Label,
) -> Bool {
  start < end
    and (any run in runs { run.start == start })
    and (any run in runs { run.end == end })
    and every run in runs {
      if run.is_protected and reaches_into(run, start, end) { run.label == label }
    }
}

// The whole stretch lies in one protected run that has the label.
pub spec fn holds_stretch<Label: Equal>(
  runs: [Run<Label>],
  start: Int,
  end: Int,
  label: Label,
) -> Bool {
  any run in runs {
    run.start <= start and end <= run.end and run.label == label and run.is_protected
  }
}

// No item outside the stretch has another label in after.
pub spec fn keeps_outside<Label: Equal>(
  before: [Run<Label>],
  after: [Run<Label>],
  start: Int,
  end: Int,
) -> Bool {
  every run in after {
    every earlier in before {
      from = max(run.start, earlier.start)
      to = min(run.end, earlier.end)
      if from < to and (from < start or end < to) { run.label == earlier.label }
    }
  }
}

// The stretch is now one part, as long as those that it replaces, and the others are as they were.
pub spec fn joins_only_stretch<Label: Equal>(
  before: [Run<Label>],
  after: [Run<Label>],
  start: Int,
  end: Int,
) -> Bool {
  (every part in after {
    if part.end <= start or end <= part.start {
      before.has(part)
    } else {
      part.start == start and part.end == end and spans_whole_runs(part, before)
    }
  })
    and every part in before {
      if part.end <= start or end <= part.start { after.has(part) }
    }
}

// The run spans some whole runs, and is as long as they are together.
spec fn spans_whole_runs<Label>(run: Run<Label>, runs: [Run<Label>]) -> Bool {
  opaque

  any first in 0..runs.size {
    any last in first..runs.size { spans(run, runs, first, last + 1) }
  }
}
