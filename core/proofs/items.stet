// Carries what's known of the found runs over to their items.

part of proved

proof fn joining_keeps_lengths(found: [Run<Int>], cleaned: [Run<Int>], items: [Item]) {
  require covers(found, items.size), measures(found, items, item => item.length)
  require joins_whole_runs(found, cleaned)
  claim measures(cleaned, items, item => item.length)

  all_lengths_add_up(found, items)
}

proof fn correcting_keeps_lengths(
  found: [Run<Int>],
  corrected: [Run<Int>],
  correction: Correction,
  items: [Item],
) {
  require covers(found, items.size), measures(found, items, item => item.length)
  require joins_only_stretch(found, corrected, correction.start, correction.end)
  claim measures(corrected, items, item => item.length)

  all_lengths_add_up(found, items)
}

proof fn all_lengths_add_up(found: [Run<Int>], items: [Item]) {
  require covers(found, items.size), measures(found, items, item => item.length)
  claim every from in 0..found.size {
    every last in from..found.size {
      found[from].start <= found[last].end <= items.size
        and total_length(found[from..last + 1])
          == items[found[from].start..found[last].end].sum(item => item.length)
    }
  } by {
    lengths_add_up(found, items, from, last)
  }
}

proof fn lengths_add_up(found: [Run<Int>], items: [Item], from: Int, last: Int) {
  require covers(found, items.size), measures(found, items, item => item.length)
  require 0 <= from <= last < found.size
  claim found[from].start <= found[last].end
  claim total_length(found[from..last + 1])
    == items[found[from].start..found[last].end].sum(item => item.length)

  if from < last { lengths_add_up(found, items, from, last - 1) }
}

proof fn joining_keeps_pins_and_labels(found: [Run<Int>], cleaned: [Run<Int>], items: [Item]) {
  require covers(found, items.size), joins_whole_runs(found, cleaned)
  require every part in found {
    part.is_protected == (any i in part.start..part.end { items[i].is_pinned })
      and items[part.start].label == part.label
  }

  claim every run in cleaned {
    run.is_protected == (any i in run.start..run.end { items[i].is_pinned })
      and any i in run.start..run.end { items[i].label == run.label }
  }

  covering_runs_are_in_order(found, items.size)
  prove every i in 0..items.size {
    any part in found { part.start <= i < part.end }
  }
}

proof fn stretches_lie_in_runs(found: [Run<Int>], items: [Item], index: Int, limit: Int) {
  require covers(found, items.size),
    neighbors_differ(found),
    measures(found, items, item => item.length)
  require every item in items { item.length >= 0 }
  require every run in found {
    every i in run.start..run.end { items[i].label == run.label }
  }

  require 0 <= index < items.size
  claim every run in found {
    if run.start <= index < run.end and is_in_stretch(items, index, limit) { run.length >= limit }
  }

  prove every run in found {
    (run.start == 0 or items[run.start - 1].label != run.label)
      and (run.end == items.size or items[run.end].label != run.label)
  }
}

proof fn safe_runs_are_kept(
  found: [Run<Int>],
  cleaned: [Run<Int>],
  items: [Item],
  minimum: Length,
  bridge_under: Length?,
  limits: Map<Int, Limits>,
) {
  spec given = AllLimits {
    general_minimum: minimum,
    general_bridge_under: bridge_under,
    own: limits,
  }

  require keeps_long(found, cleaned, given)
  require every part in found {
    part.start < items.size and items[part.start].label == part.label
  }

  claim every run in cleaned {
    every part in found {
      if overlap(part, run)
          and is_safe(part.label, part.length, items, minimum, bridge_under, limits) {
        run.label == part.label
      }
    }
  }
}

proof fn changes_are_of_items(
  found: [Run<Int>],
  cleaned: [Run<Int>],
  changes: [Relabel<Int>],
  items: [Item],
) {
  require covers(found, items.size), covers(cleaned, items.size)
  require report.lists_changes(changes, found, cleaned, items.size)
  require every run in found {
    every i in run.start..run.end { items[i].label == run.label }
  }

  claim reports_changes(changes, cleaned, items)

  covering_runs_are_in_order(cleaned, items.size)
}
