// Gives a stretch of runs the label that the caller says it should have.

import ./run {
  Run, covering_runs_are_in_order, covers, keeps_protected, neighbors_differ, parts_add_up,
  total_length,
}

pub type BadCorrection =
  | empty
  | backwards
  | out_of_range(Int)  // This position is negative, or past the end.
  | inside_run(Size)   // This position is in the middle of a run.
  | protected(Size)    // The run that starts here is protected, and has another label.

pub BadCorrection is Shown {
  fn text(self) -> Text {
    match self {
      :empty => "the stretch is empty"
      :backwards => "the stretch ends before it starts"
      :out_of_range(position) => "position {position} is outside the timeline"
      :inside_run(position) => "position {position} is in the middle of a run"
      :protected(start) => "the run at position {start} is protected, and has another label"
    }
  }
}

// Returns the runs with the items start..end in one protected run that has this label.
pub fn correct_stretch<Label: Equal + Copy + Owned>(
  runs: [Run<Label>],
  item_count: Size,
  start: Int,
  end: Int,
  label: Label,
) -> List<Run<Label>> fails BadCorrection {
  proved require covers(runs, item_count) and neighbors_differ(runs)
  proved require total_length(runs) <= Int.max_value()
  claim succeeds == can_correct(runs, start, end, label)
  claim if succeeds { covers(result, item_count) }
  claim if succeeds { neighbors_differ(result) }
  claim if succeeds { total_length(result) == total_length(runs) }
  claim if succeeds { joins_only_stretch(runs, result, start, end) }
  claim if succeeds { holds_stretch(result, start, end, label) }
  claim if succeeds { keeps_outside(runs, result, start, end) }
  claim if succeeds { keeps_protected(runs, result) }

  proof covering_runs_are_in_order(runs, item_count)
  if start == end { fail :empty }
  if start > end { fail :backwards }
  if start < 0 { fail :out_of_range(start) }
  if end > item_count { fail :out_of_range(end) }

  var first = runs.find_where(run => run.start == start) else fail :inside_run(start)
  var last = runs.find_where(run => run.end == end) else fail :inside_run(end)
  for run in runs[first..last + 1] {
    if run.is_protected and run.label != label { fail :protected(run.start) }
  }

  // Neighboring runs never share a label, so one that has this label joins the stretch.
  if first > 0 and runs[first - 1].label == label { first -= 1 }
  if last + 1 < runs.size and runs[last + 1].label == label { last += 1 }

  joined = Run {
    label,
    start: runs[first].start,
    end: runs[last].end,
    length: runs[first..last + 1].sum(run => run.length),
    is_protected: true,
  }

  // A user's release proves this again for their own labels, and is slow to find it unaided.
  prove sums_whole_runs(joined, runs)
  runs[..first] + [joined] + runs[last + 1..]
}

// The stretch is one or more whole runs, and those that are protected already have the label.
pub spec fn can_correct<Label: Equal>(
  runs: [Run<Label>],
  start: Int,
  end: Int,
  label: Label,
) -> Bool {
  start < end
    and (any run in runs { run.start == start })
    and (any run in runs { run.end == end })
    and every run in runs {
      if run.is_protected and run.start < end and start < run.end { run.label == label }
    }
}

// The whole stretch lies in one protected run that has the label.
pub spec fn holds_stretch<Label: Equal>(
  runs: [Run<Label>],
  start: Int,
  end: Int,
  label: Label,
) -> Bool {
  any run in runs {
    run.start <= start and end <= run.end and run.label == label and run.is_protected
  }
}

// No item outside the stretch has another label in corrected.
pub spec fn keeps_outside<Label: Equal>(
  found: [Run<Label>],
  corrected: [Run<Label>],
  start: Int,
  end: Int,
) -> Bool {
  every run in corrected {
    every part in found {
      is_outside = part.start < start or end < part.end
      if is_outside and part.start < run.end and run.start < part.end { run.label == part.label }
    }
  }
}

// Only the run that holds the stretch is new, and it's as long as the runs that it replaces.
pub spec fn joins_only_stretch<Label: Equal>(
  found: [Run<Label>],
  corrected: [Run<Label>],
  start: Int,
  end: Int,
) -> Bool {
  every run in corrected {
    found.has(run) or (run.start <= start and end <= run.end and sums_whole_runs(run, found))
  }
}

// The run spans some whole found runs, and is as long as they are together.
spec fn sums_whole_runs<Label>(run: Run<Label>, found: [Run<Label>]) -> Bool {
  opaque

  any first in 0..found.size {
    any last in first..found.size {
      run.start == found[first].start
        and run.end == found[last].end
        and run.length == total_length(found[first..last + 1])
    }
  }
}
