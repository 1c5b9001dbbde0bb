// Works out what the caller is told about the cleaned runs.

import ./run { Run, are_in_order, covers }

pub data Relabel<Label> { index: Size, from: Label, to: Label }

// Lists each item whose label in cleaned isn't its label in found.
pub fn relabeled_items<Label: Equal + Copy + Owned>(
  found: [Run<Label>],
  cleaned: [Run<Label>],
  item_count: Size,
) -> List<Relabel<Label>> {
  proved require covers(found, item_count) and covers(cleaned, item_count)
  claim lists_changes(result, found, cleaned, item_count)

  var changes = List<Relabel<Label>>(), found_at: Size = 0, cleaned_at: Size = 0
  for index in 0..item_count {
    invariant item_count == 0
      or (found_at < found.size and found[found_at].start <= index <= found[found_at].end)
    invariant item_count == 0
      or (cleaned_at < cleaned.size
        and cleaned[cleaned_at].start <= index <= cleaned[cleaned_at].end)

    if found[found_at].end == index { found_at += 1 }
    if cleaned[cleaned_at].end == index { cleaned_at += 1 }
    from = found[found_at].label
    to = cleaned[cleaned_at].label
    if from != to { changes.push(Relabel { index, from, to }) }
  }

  changes
}

// Returns the longest run of each label, longest first. The earlier run wins a tie.
pub fn longest_streaks<Label: Key + Copy + Owned>(runs: [Run<Label>]) -> List<Run<Label>> {
  proved require are_in_order(runs)
  claim are_longest(result, runs)

  var longest = Map<Label, Run<Label>>()
  for at, run in runs {
    invariant every label, best in longest { best.label == label and runs[..at].has(best) }
    invariant every seen in runs[..at] {
      longest.get(seen.label) is some(best) and (best == seen or outranks(best, seen))
    }

    if longest.get(run.label) is some(best) and best.length >= run.length { continue }
    longest[run.label] = run
  }

  longest.values().sorted_by(run => (-run.length, run.start))
}

// The changes are those of the items 0..item_count: all of them, no others, in order and once each.
pub spec fn lists_changes<Label: Equal>(
  changes: [Relabel<Label>],
  found: [Run<Label>],
  cleaned: [Run<Label>],
  item_count: Int,
) -> Bool {
  are_ascending = every i in 1..changes.size { changes[i - 1].index < changes[i].index }
  are_real = every change in changes {
    change.index < item_count
      and change.from != change.to
      and has_label(found, change.index, change.from)
      and has_label(cleaned, change.index, change.to)
  }

  are_complete = every index in 0..item_count {
    (any change in changes { change.index == index }) or any run in found {
      run.start <= index < run.end and has_label(cleaned, index, run.label)
    }
  }

  are_ascending and are_real and are_complete
}

spec fn has_label<Label: Equal>(runs: [Run<Label>], index: Int, label: Label) -> Bool {
  any run in runs { run.start <= index < run.end and run.label == label }
}

// The streaks are the longest run of each label and nothing else, longest first.
pub spec fn are_longest<Label: Equal>(longest: [Run<Label>], runs: [Run<Label>]) -> Bool {
  are_real = every streak in longest { runs.has(streak) }
  are_complete = every run in runs {
    any streak in longest {
      streak.label == run.label and (streak == run or outranks(streak, run))
    }
  }

  are_distinct_and_in_order = every j in 0..longest.size {
    every i in 0..j {
      longest[i].label != longest[j].label and outranks(longest[i], longest[j])
    }
  }

  are_real and are_complete and are_distinct_and_in_order
}

// The run is longer than the other, or as long and earlier.
spec fn outranks<Label>(run: Run<Label>, other: Run<Label>) -> Bool {
  run.length > other.length or (run.length == other.length and run.start < other.start)
}
