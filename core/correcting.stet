// Gives a stretch of runs the label that the caller says it should have.

import ./run { Run }

pub type BadCorrection =
  | empty
  | backwards
  | out_of_range(Int)  // This position is negative, or past the end.
  | inside_run(Size)   // This position is in the middle of a run.
  | protected(Size)    // The run that starts here is protected, and has another label.

pub BadCorrection is Shown {
  fn text(self) -> Text {
    match self {
      :empty => "the stretch is empty"
      :backwards => "the stretch ends before it starts"
      :out_of_range(position) => "position {position} is outside the timeline"
      :inside_run(position) => "position {position} is in the middle of a run"
      :protected(start) => "the run at position {start} is protected, and has another label"
    }
  }
}

// Returns the runs with the items start..end in one protected run that has this label.
pub fn correct_stretch<Label: Equal + Copy + Owned>(
  runs: [Run<Label>],
  item_count: Size,
  start: Int,
  end: Int,
  label: Label,
) -> List<Run<Label>> fails BadCorrection {
  if start == end { fail :empty }
  if start > end { fail :backwards }
  if start < 0 { fail :out_of_range(start) }
  if end > item_count { fail :out_of_range(end) }

  var first = runs.find_where(run => run.start == start) else fail :inside_run(start)
  var last = runs.find_where(run => run.end == end) else fail :inside_run(end)
  for run in runs[first..last + 1] {
    if run.is_protected and run.label != label { fail :protected(run.start) }
  }

  // Neighboring runs never share a label, so one that has this label joins the stretch.
  if first > 0 and runs[first - 1].label == label { first -= 1 }
  if last + 1 < runs.size and runs[last + 1].label == label { last += 1 }

  joined = Run {
    label,
    start: runs[first].start,
    end: runs[last].end,
    length: runs[first..last + 1].sum(run => run.length),
    is_protected: true,
  }

  runs[..first] + [joined] + runs[last + 1..]
}
