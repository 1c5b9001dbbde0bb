// Carries what's known of each item's number over to the runs.

part of grouping

// If the item at index starts a run, then either no earlier item has its number, or it belongs
// together with the last item of an earlier run that does.
spec fn is_new_or_resumed<Item>(
  numbers: [Int],
  index: Int,
  items: [Item],
  belong_together: pure fn(Item, Item) -> Bool,
) -> Bool {
  number = numbers[index]
  is_new = every i in 0..index { numbers[i] != number }
  is_resumed = any last in 0..index - 1 {
    numbers[last] == number
      and numbers[last + 1] != number
      and belong_together(items[last], items[index])
  }

  numbers[index - 1] == number or is_new or is_resumed
}

pub proof fn runs_are_new_or_resumed<Item>(
  runs: [Run<Int>],
  numbers: [Int],
  items: [Item],
  belong_together: pure fn(Item, Item) -> Bool,
) {
  require numbers.size == items.size, covers(runs, items.size), neighbors_differ(runs)
  require every run in runs {
    every i in run.start..run.end { numbers[i] == run.label }
  }

  require every i in 1..items.size { is_new_or_resumed(numbers, i, items, belong_together) }
  claim shares_only_resumed(runs, items, belong_together)

  covering_runs_are_in_order(runs, items.size)
  prove every at in 1..runs.size {
    (every i in 0..at { runs[i].label != runs[at].label }) or any i in 0..at {
      runs[i].label == runs[at].label
        and belong_together(items[runs[i].end - 1], items[runs[at].start])
    }
  } by {
    start = runs[at].start
    prove is_new_or_resumed(numbers, start, items, belong_together)
    prove every i in 0..at {
      runs[i].start < start and numbers[runs[i].start] == runs[i].label
    }

    prove every last in 0..start - 1 {
      if numbers[last] != numbers[last + 1] {
        any i in 0..at { runs[i].end == last + 1 and runs[i].label == numbers[last] }
      }
    } by {
      every_item_has_a_run(runs, items.size, last)
    }
  }
}
