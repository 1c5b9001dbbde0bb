// Finds the runs in a list of items.

part proofs/grouping

import ./run {
  Length, Run, covering_runs_are_in_order, covers, every_item_has_a_run, measures, neighbors_differ,
  total_length,
}

// Each case holds the position of the item at fault.
pub type BadLength = negative(Size) | total_too_large(Size)

pub BadLength is Shown {
  fn text(self) -> Text {
    match self {
      :negative(index) => "item {index} has a negative length"
      :total_too_large(index) => "the lengths up to item {index} add up to more than an Int holds"
    }
  }
}

// label_at is given each item's position.
pub fn find_runs<Item, Label: Equal + Owned>(
  items: [Item],
  label_at: pure fn(Size) -> Label,
  length_of: pure fn(Item) -> Int,
) -> List<Run<Label>> fails BadLength {
  claim fails == (items.any(item => length_of(item) < 0) or items.sum(length_of) > Int.max_value())
  claim if succeeds { covers(result, items.size) and neighbors_differ(result) }
  claim if succeeds {
    every run in result {
      every i in run.start..run.end { label_at(i) == run.label }
    }
  }

  claim if succeeds { measures(result, items, length_of) }
  claim if succeeds { total_length(result) <= Int.max_value() }
  claim if succeeds { not result.any(run => run.is_protected) }

  var runs = List<Run<Label>>(), total = 0
  for index, item in items {
    length = Length.of(length_of(item)) else fail :negative(index)

    // Cleaning may join all the runs into one, so the whole total has to fit.
    total = total.checked_add(length) else fail :total_too_large(index)

    label = label_at(index)
    if edit runs.last() is some(run) and run.label == label {
      run.end = index + 1
      run.length += length
    } else {
      runs.push(Run { label, start: index, end: index + 1, length })
    }
  }

  runs
}

// Gives each item the number of its group. See by_neighbors.
pub fn number_groups<Item>(
  items: [Item],
  belong_together: pure fn(Item, Item) -> Bool,
  look_past: Size,
) -> List<Int> {
  claim result.size == items.size
  claim every i in 1..items.size {
    (result[i - 1] == result[i]) == belong_together(items[i - 1], items[i])
  }

  claim every i in 0..items.size { continues_its_group(result, i, items, belong_together) }

  var numbers = List<Int>()
  var group_ends = List<Size>()      // For each number, the latest item that has it.
  var last_positions = List<Size>()  // The last item of each run, apart from the latest run.
  for index, item in items {
    invariant numbers.size == index
    invariant every i, number in numbers {
      0 <= number < group_ends.size and i <= group_ends[number]
    }

    invariant every i in 0..index { continues_its_group(numbers, i, items, belong_together) }

    if index > 0 and belong_together(items[index - 1], item) {
      group_ends[numbers[index - 1]] = index
      numbers.push(numbers[index - 1])
      continue
    }

    // A group can only be resumed from its end, since that's what a bridge would join this item to.
    resumed = last_positions.last_items(look_past)
      .last_where(last => group_ends[numbers[last]] == last and belong_together(items[last], item))

    if resumed is some(last) {
      group_ends[numbers[last]] = index
      numbers.push(numbers[last])
    } else {
      numbers.push(group_ends.size)
      group_ends.push(index)
    }

    if index > 0 { last_positions.push(index - 1) }
  }

  numbers
}

// Each run picks up where the last one with its number left off. So the two sides of any break
// belong together.
pub spec fn shares_only_resumed<Item>(
  runs: [Run<Int>],
  items: [Item],
  belong_together: pure fn(Item, Item) -> Bool,
) -> Bool {
  every at, run in runs {
    every before in 0..at {
      if runs[before].label == run.label
          and (every i in before + 1..at { runs[i].label != run.label }) {
        belong_together(items[runs[before].end - 1], items[run.start])
      }
    }
  }
}
