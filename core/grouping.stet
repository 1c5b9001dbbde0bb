// Finds the runs in a list of items.

import ./run { Length, Run }

// Each case holds the position of the item at fault.
pub type BadLength = negative(Size) | total_too_large(Size)

pub BadLength is Shown {
  fn text(self) -> Text {
    match self {
      :negative(index) => "item {index} has a negative length"
      :total_too_large(index) => "the lengths up to item {index} add up to more than an Int holds"
    }
  }
}

pub fn runs_by_key<Item, Label: Equal + Owned>(
  items: [Item],
  label_of: pure fn(Item) -> Label,
  length_of: pure fn(Item) -> Int,
) -> List<Run<Label>> fails BadLength {
  var runs = List<Run<Label>>(), total = 0
  for index, item in items {
    length = Length.of(length_of(item)) else fail :negative(index)

    // Cleaning may join all the runs into one, so the whole total has to fit.
    total = total.checked_add(length) else fail :total_too_large(index)

    label = label_of(item)
    if edit runs.last() is some(run) and run.label == label {
      run.end = index + 1
      run.length += length
    } else {
      runs.push(Run { label, start: index, end: index + 1, length })
    }
  }

  runs
}
