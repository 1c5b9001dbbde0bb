// Facts about correcting the parts, and what follows for the runs that they're joined into.

part of correcting

proof fn stretch_spans_its_parts<Label: Equal>(
  parts: [Part<Label>],
  first: Int,
  last: Int,
  stretch: Run<Label>,
) {
  require 0 <= first <= last < parts.size
  require stretch.start == parts[first].run.start, stretch.end == parts[last].run.end
  require stretch.length == parts[first..last + 1].sum(part => part.run.length)
  claim spans(stretch, as_runs(parts), first, last + 1)
  claim spans_whole_runs(stretch, as_runs(parts))
}

proof fn splicing_keeps_the_total<Label>(
  runs: [Run<Label>],
  first: Int,
  last: Int,
  stretch: Run<Label>,
) {
  require spans(stretch, runs, first, last + 1)
  claim total_length(runs[..first] + [stretch] + runs[last + 1..]) == total_length(runs)
}

pub proof fn whole_runs_can_be_corrected<Label: Equal>(
  parts: [Run<Label>],
  runs: [Run<Label>],
  item_count: Int,
  start: Int,
  end: Int,
  label: Label,
) {
  require covers(parts, item_count), covers(runs, item_count), lie_within(parts, runs)
  claim if can_correct(runs, start, end, label) { can_correct(parts, start, end, label) }

  if can_correct(runs, start, end, label) {
    every_item_has_a_run(parts, item_count, start)
    every_item_has_a_run(parts, item_count, end - 1)
    parts_have_runs(parts, runs, item_count)
  }
}

pub proof fn joining_keeps_outside<Label: Equal>(
  parts: [Run<Label>],
  runs: [Run<Label>],
  corrected_parts: [Run<Label>],
  corrected: [Run<Label>],
  item_count: Int,
  start: Int,
  end: Int,
) {
  require covers(parts, item_count), covers(runs, item_count), lie_within(parts, runs)
  require covers(corrected_parts, item_count), lie_within(corrected_parts, corrected)
  require keeps_outside(parts, corrected_parts, start, end)
  claim keeps_outside(runs, corrected, start, end)

  prove every run in corrected {
    every earlier in runs {
      every index in max(run.start, earlier.start)..min(run.end, earlier.end) {
        if index < start or end <= index { run.label == earlier.label }
      }
    }
  } by {
    every_item_has_a_run(parts, item_count, index)
    every_item_has_a_run(corrected_parts, item_count, index)
  }
}
