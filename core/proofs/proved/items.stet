// Carries what's known of runs over to their items.

part of proved

proof fn joining_keeps_lengths(before: [Run<Int>], after: [Run<Int>], items: [Item]) {
  require covers(before, items.size), measures(before, items, item => item.length)
  require joins_whole_runs(before, after)
  claim measures(after, items, item => item.length)

  all_spans_measure_items(before, items)
}

proof fn correcting_keeps_lengths(
  before: [Run<Int>],
  after: [Run<Int>],
  correction: Correction,
  items: [Item],
) {
  require covers(before, items.size), measures(before, items, item => item.length)
  require joins_only_stretch(before, after, correction.start, correction.end)
  claim measures(after, items, item => item.length)

  all_spans_measure_items(before, items)
}

proof fn all_spans_measure_items(runs: [Run<Int>], items: [Item]) {
  require covers(runs, items.size), measures(runs, items, item => item.length)
  claim every from in 0..runs.size {
    every last in from..runs.size {
      runs[from].start <= runs[last].end <= items.size
        and total_length(runs[from..last + 1])
          == items[runs[from].start..runs[last].end].sum(item => item.length)
    }
  } by {
    span_measures_items(runs, items, from, last)
  }
}

proof fn span_measures_items(runs: [Run<Int>], items: [Item], from: Int, last: Int) {
  require covers(runs, items.size), measures(runs, items, item => item.length)
  require 0 <= from <= last < runs.size
  claim runs[from].start <= runs[last].end
  claim total_length(runs[from..last + 1])
    == items[runs[from].start..runs[last].end].sum(item => item.length)

  if from < last { span_measures_items(runs, items, from, last - 1) }
}

proof fn joining_keeps_pins_and_labels(found: [Run<Int>], cleaned: [Run<Int>], items: [Item]) {
  require covers(found, items.size), joins_whole_runs(found, cleaned)
  require every found_run in found {
    found_run.is_protected == (any i in found_run.start..found_run.end { items[i].is_pinned })
      and items[found_run.start].label == found_run.label
  }

  claim every run in cleaned {
    run.is_protected == (any i in run.start..run.end { items[i].is_pinned })
      and any i in run.start..run.end { items[i].label == run.label }
  }

  covering_runs_are_in_order(found, items.size)
  prove every i in 0..items.size {
    any found_run in found { found_run.start <= i < found_run.end }
  }
}

proof fn rows_lie_in_runs(found: [Run<Int>], items: [Item], index: Int, length: Int) {
  require covers(found, items.size),
    neighbors_differ(found),
    measures(found, items, item => item.length)
  require every item in items { item.length >= 0 }
  require every run in found {
    every i in run.start..run.end { items[i].label == run.label }
  }

  require 0 <= index < items.size
  claim every run in found {
    if run.start <= index < run.end and is_in_row(items, index, length) { run.length >= length }
  }

  prove every run in found {
    (run.start == 0 or items[run.start - 1].label != run.label)
      and (run.end == items.size or items[run.end].label != run.label)
  }
}

proof fn safe_runs_are_kept(
  found: [Run<Int>],
  cleaned: [Run<Int>],
  items: [Item],
  options: Options,
) {
  require keeps_long(found, cleaned, options.all_limits())
  require every found_run in found {
    found_run.start < items.size and items[found_run.start].label == found_run.label
  }

  claim every run in cleaned {
    every found_run in found {
      if overlap(found_run, run) and is_safe(found_run.label, found_run.length, items, options) {
        run.label == found_run.label
      }
    }
  }
}

proof fn pinned_and_safe_items_are_kept(
  found: [Run<Int>],
  cleaned: [Run<Int>],
  items: [Item],
  options: Options,
) {
  require covers(found, items.size), covers(cleaned, items.size), neighbors_differ(found)
  require measures(found, items, item => item.length), every item in items { item.length >= 0 }
  require every run in found {
    every i in run.start..run.end {
      items[i].label == run.label and if items[i].is_pinned { run.is_protected }
    }
  }

  require keeps_protected(found, cleaned), keeps_long(found, cleaned, options.all_limits())
  claim every run in cleaned {
    every i in run.start..run.end {
      if items[i].is_pinned or is_in_safe_row(items, i, options) { run.label == items[i].label }
    }
  }

  prove every i in 0..items.size {
    any run in found {
      run.start <= i < run.end
        and run.label == items[i].label
        and (if items[i].is_pinned { run.is_protected })
        and (if is_in_safe_row(items, i, options) {
          is_safe(run.label, run.length, items, options)
        })
    }
  } by {
    every_item_has_a_run(found, items.size, i)
    prove every length: Int {
      every run in found {
        if run.start <= i < run.end and is_in_row(items, i, length) { run.length >= length }
      }
    } by {
      rows_lie_in_runs(found, items, i, length)
    }
  }

  safe_runs_are_kept(found, cleaned, items, options)
}

proof fn changes_are_of_items(
  found: [Run<Int>],
  cleaned: [Run<Int>],
  changes: [Relabel<Int>],
  items: [Item],
) {
  require covers(found, items.size), covers(cleaned, items.size)
  require report.lists_changes(changes, found, cleaned, items.size)
  require every run in found {
    every i in run.start..run.end { items[i].label == run.label }
  }

  claim reports_changes(changes, cleaned, items)

  covering_runs_are_in_order(cleaned, items.size)
}
