// A correction can join a stretch to its neighbors. This remembers the parts of such a run, so that
// they can still be corrected one by one.

part proofs/parts

import ./run {
  Run, covering_runs_are_in_order, covers, every_item_has_a_run, is_joined, joins_whole_runs,
  neighbors_differ, overlap, lengths_add_up, total_length,
}

// Each part is a correction's stretch, or a found run that no correction holds. So neighbors may
// share a label, and a part is only protected if the caller corrected or protected it.
pub data Parts<Label> {
  runs: List<Run<Label>>,

  // For each part, the position that a refusal names. That's its own start, unless it starts inside
  // a joined run that the caller protected, and then it's that run's.
  protected_from: List<Size>,
} where protected_from.size == runs.size

pub fn Parts.of<Label: Copy + Owned>(runs: [Run<Label>]) -> Parts<Label> {
  Parts { runs: copy runs, protected_from: runs.map(run => run.start) }
}

// Makes one run of each row of parts that share a label.
pub fn join<Label: Equal + Copy + Owned>(parts: [Run<Label>]) -> List<Run<Label>> {
  spec item_count = parts.last()?.end else 0
  proved require covers(parts, item_count) and total_length(parts) <= Int.max_value()
  claim covers(result, item_count) and neighbors_differ(result)
  claim total_length(result) == total_length(parts)
  claim are_parts_of(parts, result)

  var runs = List<Run<Label>>(), first: Size = 0
  runs.reserve(parts.size)
  proof covering_runs_are_in_order(parts, item_count)
  while first < parts.size {
    decreases parts.size - first
    invariant first <= parts.size
      and covers(runs, if first == 0 { 0 } else { parts[first - 1].end })
    invariant neighbors_differ(runs) and total_length(runs) == total_length(parts[..first])
    invariant if 0 < first < parts.size { runs[runs.size - 1].label != parts[first].label }
    invariant are_parts_of(parts, runs)

    var joined = parts[first], next = first + 1
    while next < parts.size and parts[next].label == joined.label {
      decreases parts.size - next
      invariant first < next <= parts.size
      invariant joined.start == parts[first].start and joined.end == parts[next - 1].end
      invariant joined.length == total_length(parts[first..next])
      invariant joined.is_protected == any k in first..next { parts[k].is_protected }
      invariant every k in first..next { parts[k].label == joined.label }

      // The sum can't overflow, since it's no more than the total.
      proof lengths_add_up(parts, first, next, next + 1)
      joined.end = parts[next].end
      joined.length += parts[next].length
      joined.is_protected = joined.is_protected or parts[next].is_protected
      next += 1
    }

    prove is_joined(joined, parts, first, next)
    proof lengths_add_up(parts, 0, first, next)
    runs.push(joined)
    first = next
  }

  runs
}

// Protects every part of each run that passes the test.
pub fn Parts.protecting<Label: Equal + Copy + Owned>(
  self,
  runs: [Run<Label>],
  should_protect: pure fn(Run<Label>) -> Bool,
) -> Parts<Label> {
  spec item_count = runs.last()?.end else 0
  proved require covers(runs, item_count) and covers(@runs, item_count)
  proved require are_parts_of(@runs, runs)
  claim protects_chosen(@runs, result.runs, runs, should_protect)

  var parts = copy self, holder: Size = 0, is_chosen = false
  proof covering_runs_are_in_order(runs, item_count)
  for at, part in @runs {
    invariant at == 0 and holder == 0
      or (at > 0
        and holder < runs.size
        and runs[holder].start < @runs[at - 1].end <= runs[holder].end)
    invariant if at > 0 and @runs[at - 1].end < runs[holder].end {
      is_chosen == should_protect(runs[holder])
    }

    invariant protects_chosen(@runs[..at], parts.runs[..at], runs, should_protect)
    invariant every k in at..@runs.size { parts.runs[k] == @runs[k] }

    if runs[holder].end == part.start { holder += 1 }
    run = runs[holder]

    // A joined run shows as protected, but only the test says whether all of it is.
    if run.start == part.start {
      is_chosen = not (part.is_protected and part.end == run.end) and should_protect(run)
    }

    if is_chosen {
      parts.runs[at].is_protected = true
      parts.protected_from[at] = run.start
    }
  }

  parts
}

// The parts of each run that passes the test are now protected, and nothing else has changed.
pub spec fn protects_chosen<Label: Equal>(
  before: [Run<Label>],
  after: [Run<Label>],
  runs: [Run<Label>],
  should_protect: pure fn(Run<Label>) -> Bool,
) -> Bool {
  after.size == before.size and every at, part in before {
    is_protected = part.is_protected
      or any run in runs { run.start <= part.start < run.end and should_protect(run) }
    after[at] == Run { ..part, is_protected }
  }
}

// Each run is some whole parts, joined, and they all have its label.
pub spec fn are_parts_of<Label: Equal>(parts: [Run<Label>], runs: [Run<Label>]) -> Bool {
  joins_whole_runs(parts, runs) and lie_within(parts, runs)
}

// A part only overlaps a run that holds all of it, has its label, and is protected if it is.
pub spec fn lie_within<Label: Equal>(parts: [Run<Label>], runs: [Run<Label>]) -> Bool {
  every run in runs {
    every part in parts {
      if overlap(part, run) { lies_in(part, run) }
    }
  }
}

spec fn lies_in<Label: Equal>(part: Run<Label>, run: Run<Label>) -> Bool {
  run.start <= part.start
    and part.end <= run.end
    and run.label == part.label
    and if part.is_protected { run.is_protected }
}
