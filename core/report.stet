// Works out what the caller is told about the cleaned runs.

import ./run { Run }

pub data Relabel<Label> { index: Size, from: Label, to: Label }

// Lists each item whose label in cleaned isn't its label in found. Both cover the same items.
pub fn relabeled_items<Label: Equal + Copy + Owned>(
  found: [Run<Label>],
  cleaned: [Run<Label>],
) -> List<Relabel<Label>> {
  var changes = List<Relabel<Label>>(), found_at: Size = 0, cleaned_at: Size = 0
  item_count = found.last()?.end else 0
  for index in 0..item_count {
    if found[found_at].end == index { found_at += 1 }
    if cleaned[cleaned_at].end == index { cleaned_at += 1 }
    from = found[found_at].label
    to = cleaned[cleaned_at].label
    if from != to { changes.push(Relabel { index, from, to }) }
  }

  changes
}

// Returns the longest run of each label, longest first. The earlier run wins a tie.
pub fn longest_streaks<Label: Key + Copy + Owned>(runs: [Run<Label>]) -> List<Run<Label>> {
  var longest = Map<Label, Run<Label>>()
  for run in runs {
    if longest.get(run.label) is some(best) and best.length >= run.length { continue }
    longest[run.label] = run
  }

  longest.values().sorted_by(run => (-run.length, run.start))
}
