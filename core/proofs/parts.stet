// Facts about how parts lie in their runs.

part of parts

pub proof fn protecting_keeps_the_fit<Label: Equal>(
  before: Remembered<Label>,
  after: Remembered<Label>,
  runs: [Run<Label>],
  protected: [Run<Label>],
  item_count: Int,
  should_protect: pure fn(Run<Label>) -> Bool,
) {
  require covers(runs, item_count), before.fits(runs, item_count)
  require protects_chosen(as_runs(before.parts), as_runs(after.parts), runs, should_protect)
  require protected.size == runs.size
  require every i, run in runs {
    protected[i] == Run { ..run, is_protected: run.is_protected or should_protect(run) }
  }

  claim after.fits(protected, item_count)

  if before.parts.size > 0 {
    protecting_keeps_parts(
      as_runs(before.parts),
      as_runs(after.parts),
      runs,
      protected,
      item_count,
      should_protect,
    )
  }
}

proof fn protecting_keeps_parts<Label: Equal>(
  before: [Run<Label>],
  after: [Run<Label>],
  runs: [Run<Label>],
  protected: [Run<Label>],
  item_count: Int,
  should_protect: pure fn(Run<Label>) -> Bool,
) {
  require covers(before, item_count), covers(runs, item_count), are_parts_of(before, runs)
  require protects_chosen(before, after, runs, should_protect)
  require protected.size == runs.size
  require every i, run in runs {
    protected[i] == Run { ..run, is_protected: run.is_protected or should_protect(run) }
  }

  claim covers(after, item_count) and total_length(after) == total_length(before)
  claim are_parts_of(after, protected)

  covering_runs_are_in_order(before, item_count)
  covering_runs_are_in_order(runs, item_count)
  same_lengths_add_up(before, after, 0, before.size)
  prove every i in 0..runs.size {
    every first in 0..before.size {
      every last in first..before.size {
        if is_joined(runs[i], before, first, last + 1) {
          is_joined(protected[i], after, first, last + 1)
        }
      }
    }
  } by {
    same_lengths_add_up(before, after, first, last + 1)
    prove if is_joined(runs[i], before, first, last + 1) {
      every k in first..last + 1 {
        after[k]
          == Run { ..before[k], is_protected: before[k].is_protected or should_protect(runs[i]) }
      }
    }
  }
}

proof fn lone_part_is_as_protected<Label: Equal>(
  parts: [Run<Label>],
  runs: [Run<Label>],
  item_count: Int,
  at: Int,
  holder: Int,
) {
  require covers(parts, item_count), are_parts_of(parts, runs)
  require 0 <= at < parts.size, 0 <= holder < runs.size, parts[at].start == runs[holder].start
  claim if runs[holder].end <= parts[at].end and runs[holder].is_protected {
    parts[at].is_protected
  }

  covering_runs_are_in_order(parts, item_count)
}

proof fn same_lengths_add_up<Label>(before: [Run<Label>], after: [Run<Label>], from: Int, to: Int) {
  require 0 <= from <= to <= before.size, after.size == before.size
  require every k, part in before { after[k].length == part.length }
  claim total_length(after[from..to]) == total_length(before[from..to])

  if from < to { same_lengths_add_up(before, after, from, to - 1) }
}

pub proof fn parts_have_runs<Label: Equal>(
  parts: [Run<Label>],
  runs: [Run<Label>],
  item_count: Int,
) {
  require covers(parts, item_count), covers(runs, item_count), lie_within(parts, runs)
  claim every part in parts {
    any run in runs { lies_in(part, run) }
  }
}
