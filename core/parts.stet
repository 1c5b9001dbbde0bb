// A correction can join a stretch to its neighbors. This remembers the parts of such a run, so that
// they can still be corrected one by one.

part proofs/parts

import ./run {
  Run, covering_runs_are_in_order, covers, every_item_has_a_run, is_joined, joins_whole_runs,
  lengths_add_up, neighbors_differ, overlap, total_length,
}

// A correction's stretch, or a found run that lies in none. So neighbors may share a label, and a
// part is only protected if the caller corrected or protected it.
pub data Part<Label> {
  run: Run<Label>,

  // The position that a refusal names. That's the part's own start, unless it starts inside a
  // joined run that the caller protected, and then it's that run's.
  protected_from: Size,
}

// What a timeline remembers of its parts: all of them if any run is joined, and otherwise nothing,
// since its runs then say it all. Timelines are compared field by field, so one that remembered
// more than it had to would be unequal to another that answers every correction alike.
pub type Remembered<Label> { parts: List<Part<Label>> }

pub Remembered is Equal

// For runs that are each a single part.
pub fn Remembered.nothing() -> Remembered<Label> { Remembered { parts: [] } }

// For the runs that these parts were joined into.
pub fn Remembered.of(take parts: List<Part<Label>>, runs: [Run<Label>]) -> Remembered<Label> {
  if parts.size == runs.size { Remembered.nothing() } else { Remembered { parts } }
}

// Returns all the parts of these runs.
pub fn Remembered.parts_of<Label: Equal + Copy + Owned>(
  self,
  runs: [Run<Label>],
) -> List<Part<Label>> {
  claim as_runs(result) == @as_runs(runs)

  if not @parts.is_empty() { return copy @parts }
  runs.map(run => Part { run, protected_from: run.start })
}

// Makes one run of each row of parts that share a label.
pub fn join<Label: Equal + Copy + Owned>(parts: [Part<Label>]) -> List<Run<Label>> {
  spec unjoined = as_runs(parts)
  spec item_count = unjoined.last()?.end else 0
  proved require covers(unjoined, item_count) and total_length(unjoined) <= Int.max_value()
  claim covers(result, item_count) and neighbors_differ(result)
  claim total_length(result) == total_length(unjoined)
  claim are_parts_of(unjoined, result)
  claim result.size < parts.size or result == unjoined

  var runs = List<Run<Label>>(), first: Size = 0
  runs.reserve(parts.size)
  proof covering_runs_are_in_order(unjoined, item_count)
  while first < parts.size {
    decreases parts.size - first
    invariant first <= parts.size
      and covers(runs, if first == 0 { 0 } else { unjoined[first - 1].end })
    invariant neighbors_differ(runs) and total_length(runs) == total_length(unjoined[..first])
    invariant if 0 < first < parts.size { runs[runs.size - 1].label != unjoined[first].label }
    invariant are_parts_of(unjoined, runs)
    invariant runs.size < first or runs == unjoined[..first]

    var joined = parts[first].run, next = first + 1
    while next < parts.size and parts[next].run.label == joined.label {
      decreases parts.size - next
      invariant first < next <= parts.size
      invariant joined.start == unjoined[first].start and joined.end == unjoined[next - 1].end
      invariant joined.length == total_length(unjoined[first..next])
      invariant joined.is_protected == any k in first..next { unjoined[k].is_protected }
      invariant every k in first..next { unjoined[k].label == joined.label }

      // The sum can't overflow, since it's no more than the total.
      proof lengths_add_up(unjoined, first, next, next + 1)
      added = parts[next].run
      joined.end = added.end
      joined.length += added.length
      joined.is_protected = joined.is_protected or added.is_protected
      next += 1
    }

    prove is_joined(joined, unjoined, first, next)
    proof lengths_add_up(unjoined, 0, first, next)
    runs.push(joined)
    first = next
  }

  runs
}

// Protects every remembered part of each run that passes the test.
pub fn Remembered.protecting<Label: Equal + Copy + Owned>(
  self,
  runs: [Run<Label>],
  should_protect: pure fn(Run<Label>) -> Bool,
) -> Remembered<Label> {
  spec item_count = runs.last()?.end else 0
  spec before = as_runs(@parts)
  proved require covers(runs, item_count) and @fits(runs, item_count)
  claim protects_chosen(before, as_runs(result.parts), runs, should_protect)

  var parts = copy @parts, holder: Size = 0, is_chosen = false
  proof covering_runs_are_in_order(runs, item_count)
  for at, part in @parts {
    invariant at == 0 and holder == 0
      or (at > 0
        and holder < runs.size
        and runs[holder].start < before[at - 1].end <= runs[holder].end)
    invariant if at > 0 and before[at - 1].end < runs[holder].end {
      is_chosen == should_protect(runs[holder])
    }

    invariant protects_chosen(before[..at], as_runs(parts)[..at], runs, should_protect)

    if runs[holder].end == part.run.start { holder += 1 }
    run = runs[holder]

    // A joined run is asked about though it shows as protected, since some of its parts may not be.
    if part.run.start == run.start {
      proof lone_part_is_as_protected(before, runs, item_count, at, holder)
      is_joined_run = part.run.end < run.end
      should_ask = is_joined_run or not run.is_protected
      is_chosen = should_ask and should_protect(run)
    }

    if is_chosen {
      parts[at].run.is_protected = true
      parts[at].protected_from = run.start
    }
  }

  Remembered { parts }
}

// Either nothing is remembered, or some of these runs are joined and it's their parts that are.
pub spec fn Remembered.fits<Label: Equal>(self, runs: [Run<Label>], item_count: Int) -> Bool {
  unjoined = as_runs(@parts)
  @parts.size == 0
    or (runs.size < @parts.size
      and covers(unjoined, item_count)
      and total_length(unjoined) <= Int.max_value()
      and are_parts_of(unjoined, runs))
}

// What parts_of returns, as the claims speak of it.
pub spec fn Remembered.as_runs(self, runs: [Run<Label>]) -> [Run<Label>] {
  if @parts.size == 0 { runs } else { as_runs(@parts) }
}

pub spec fn as_runs<Label>(parts: [Part<Label>]) -> [Run<Label>] { parts.map(part => part.run) }

// The parts of each run that passes the test are now protected, and nothing else has changed.
pub spec fn protects_chosen<Label: Equal>(
  before: [Run<Label>],
  after: [Run<Label>],
  runs: [Run<Label>],
  should_protect: pure fn(Run<Label>) -> Bool,
) -> Bool {
  after.size == before.size and every at, part in before {
    is_protected = part.is_protected
      or any run in runs { run.start <= part.start < run.end and should_protect(run) }
    after[at] == Run { ..part, is_protected }
  }
}

// Each run is some whole parts, joined, and they all have its label.
pub spec fn are_parts_of<Label: Equal>(parts: [Run<Label>], runs: [Run<Label>]) -> Bool {
  joins_whole_runs(parts, runs) and lie_within(parts, runs)
}

// A part only overlaps a run that holds all of it, has its label, and is protected if it is.
pub spec fn lie_within<Label: Equal>(parts: [Run<Label>], runs: [Run<Label>]) -> Bool {
  every run in runs {
    every part in parts {
      if overlap(part, run) { lies_in(part, run) }
    }
  }
}

spec fn lies_in<Label: Equal>(part: Run<Label>, run: Run<Label>) -> Bool {
  run.start <= part.start
    and part.end <= run.end
    and run.label == part.label
    and if part.is_protected { run.is_protected }
}
