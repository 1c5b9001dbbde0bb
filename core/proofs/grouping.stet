// Carries what's known of each item's number over to the runs.

part of grouping

// The item at index belongs together with the last item before it that has its number, if any does.
spec fn continues_its_group<Item>(
  numbers: [Int],
  index: Int,
  items: [Item],
  belong_together: pure fn(Item, Item) -> Bool,
) -> Bool {
  every last in 0..index {
    if numbers[last] == numbers[index]
        and (every i in last + 1..index { numbers[i] != numbers[index] }) {
      belong_together(items[last], items[index])
    }
  }
}

pub proof fn runs_are_new_or_resumed<Item>(
  runs: [Run<Int>],
  numbers: [Int],
  items: [Item],
  belong_together: pure fn(Item, Item) -> Bool,
) {
  require numbers.size == items.size, covers(runs, items.size)
  require every run in runs {
    every i in run.start..run.end { numbers[i] == run.label }
  }

  require every i in 0..items.size { continues_its_group(numbers, i, items, belong_together) }
  claim shares_only_resumed(runs, items, belong_together)

  covering_runs_are_in_order(runs, items.size)
  prove every at in 0..runs.size {
    every before in 0..at {
      if runs[before].label == runs[at].label
          and (every i in before + 1..at { runs[i].label != runs[at].label }) {
        belong_together(items[runs[before].end - 1], items[runs[at].start])
      }
    }
  } by {
    prove every index in runs[before].end..runs[at].start {
      any i in before + 1..at { numbers[index] == runs[i].label }
    } by {
      every_item_has_a_run(runs, items.size, index)
    }
  }
}
