// Carries what's known of correcting the parts over to the runs that they're joined into.

part of correcting

pub proof fn whole_runs_can_be_corrected<Label: Equal>(
  parts: [Run<Label>],
  runs: [Run<Label>],
  item_count: Int,
  start: Int,
  end: Int,
  label: Label,
) {
  require covers(parts, item_count), covers(runs, item_count), lie_within(parts, runs)
  claim if can_correct(runs, start, end, label) { can_correct(parts, start, end, label) }

  if can_correct(runs, start, end, label) {
    every_item_has_a_run(parts, item_count, start)
    every_item_has_a_run(parts, item_count, end - 1)
    parts_have_runs(parts, runs, item_count)
  }
}

pub proof fn joining_keeps_outside<Label: Equal>(
  parts: [Run<Label>],
  runs: [Run<Label>],
  corrected_parts: [Run<Label>],
  corrected: [Run<Label>],
  item_count: Int,
  start: Int,
  end: Int,
) {
  require covers(parts, item_count), covers(runs, item_count), lie_within(parts, runs)
  require covers(corrected_parts, item_count), lie_within(corrected_parts, corrected)
  require keeps_outside(parts, corrected_parts, start, end)
  claim keeps_outside(runs, corrected, start, end)

  prove every run in corrected {
    every earlier in runs {
      every index in max(run.start, earlier.start)..min(run.end, earlier.end) {
        if index < start or end <= index { run.label == earlier.label }
      }
    }
  } by {
    every_item_has_a_run(parts, item_count, index)
    every_item_has_a_run(corrected_parts, item_count, index)
  }
}
