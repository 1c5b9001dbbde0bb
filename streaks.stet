// Groups adjacent items into runs.

pub module

import ./core/grouping
import ./core/run

// A length that isn't negative, in the caller's own unit.
pub type Length = run.Length

// A stretch of items with one label: { label, start, end, length, is_protected }.
pub type Run<Label> = run.Run<Label>

// Why the items couldn't be measured: negative(index) or total_too_large(index).
pub type BadLength = grouping.BadLength

// The runs of a list of items, in order. It holds their positions, and not the items themselves.
pub type Timeline<Label: Key + Copy + Owned> { pub readonly runs: List<Run<Label>> }

// Groups adjacent items that have equal labels. To measure a run by its number of items, pass
// `_ => 1` for length_of.
pub fn by_key<Item, Label: Key + Copy + Owned>(
  items: [Item],
  label_of: pure fn(Item) -> Label,
  length_of: pure fn(Item) -> Int,
) -> Timeline<Label> fails BadLength {
  Timeline { runs: grouping.runs_by_key(items, label_of, length_of) }
}
