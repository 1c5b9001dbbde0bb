// This file is only here for its proofs.
//
// A function that takes a closure is proved for the closures that it's given. Those here read their
// answers from data that could be anything, so they stand for any that a caller could write.

part core/proofs/proved/items, core/proofs/proved/sequences

import ./core/correcting { can_correct, holds_stretch, joins_only_stretch }
import ./core/limits { AllLimits }
import ./core/parts { parts_have_runs }
import ./core/promises { keeps_long, keeps_protected }
import ./core/report
import ./core/run {
  covering_runs_are_in_order, covers, every_item_has_a_run, joins_whole_runs, measures,
  neighbors_differ, overlap, reaches_into, total_length,
}
import ./streaks { Cleaned, Length, Limits, Relabel, Run, Timeline }

pub data Item { label: Int, length: Int, is_pinned: Bool }

pub fn by_any_key(items: [Item]) -> Timeline<Int> {
  claim never panics

  streaks.by_key(items, item => item.label, item => item.length)
}

pub fn by_any_test(items: [Item], together: [(Item, Item)], look_past: Size) -> Timeline<Int> {
  claim never panics

  streaks.by_neighbors(items, (a, b) => together.has((a, b)), item => item.length, look_past)
}

pub fn protecting_any(timeline: Timeline<Int>, chosen: [Run<Int>]) -> Timeline<Int> {
  claim never panics

  timeline.protecting(run => chosen.has(run))
}

pub data Correction { start: Int, end: Int, label: Int }

pub fn correcting_any(timeline: Timeline<Int>, correction: Correction) -> Timeline<Int> {
  claim never panics

  timeline.correcting(correction.start, correction.end, correction.label)
}

// One correction never blocks another that it doesn't overlap.
pub fn correct_both(timeline: Timeline<Int>, first: Correction, second: Correction) {
  proved require first.end <= second.start or second.end <= first.start
  claim if correcting_any(timeline, first) returns _
      and correcting_any(timeline, second) returns _ {
    succeeds
  }

  once = correcting_any(timeline, first)
  proof leaves_the_other_possible(
    timeline.parts(),
    once.parts(),
    timeline.item_count,
    first,
    second,
  )
  _ = correcting_any(once, second)
}

// A neighbor, and a scrap that it might take.
pub type Pair = (Run<Int>, Run<Int>)

// Any options that clean could be given. scores stands for prefer, and allowed for may_take.
pub data Options {
  minimum: Length,
  bridge_under: Length?,
  scores: Map<Pair, Int>,
  allowed: Set<Pair>,
  limits: Map<Int, Limits>,
}

pub fn clean_with_any_options(timeline: Timeline<Int>, options: Options) -> Cleaned<Int> {
  claim never panics

  // No run is under its own label's minimum, unless it's protected or no neighbor may take it.
  claim every i, run in result.runs {
    if run.length < options.minimum_of(run.label) and not run.is_protected {
      (i == 0 or not options.allowed.has((result.runs[i - 1], run)))
        and (i == result.runs.size - 1 or not options.allowed.has((result.runs[i + 1], run)))
    }
  }

  // Unless a break limit is given, no label's minimum can cost another label a real run.
  claim if options.gives_no_break_limit() {
    every run in result.runs {
      every found_run in timeline.runs {
        is_real = found_run.length >= options.minimum
          and found_run.length >= options.minimum_of(found_run.label)
        if is_real and has_item_in(run, found_run.start, found_run.end) {
          run.label == found_run.label
        }
      }
    }
  }

  timeline.clean(
    options.minimum,
    options.bridge_under,
    prefer: (neighbor, scrap) => options.scores.get((neighbor, scrap)) else 0,
    may_take: (neighbor, scrap) => options.allowed.has((neighbor, scrap)),
    limits: options.limits,
  )
}

// A user's release proves the package's claims again for their own labels, and fails if it can't.
// Labels that hold text or a list are the hardest, since a proof's have no limit on their size.
pub fn clean_by_texts(items: [Text], minimum: Length, limits: Map<Text, Limits>) -> Cleaned<Text> {
  streaks.by_key(items, item => item, _ => 1).clean(minimum, limits: limits)
}

pub type NestedLabel = (Text?, List<List<Int>>)

pub fn clean_by_nested_labels(
  items: [NestedLabel],
  minimum: Length,
  limits: Map<NestedLabel, Limits>,
) -> Cleaned<NestedLabel> {
  streaks.by_key(items, item => item, _ => 1).clean(minimum, limits: limits)
}

pub fn correcting_texts(
  timeline: Timeline<Text>,
  start: Int,
  end: Int,
  label: Text,
) -> Timeline<Text> {
  timeline.correcting(start, end, label)
}

pub fn correcting_nested_labels(
  timeline: Timeline<NestedLabel>,
  start: Int,
  end: Int,
  label: NestedLabel,
) -> Timeline<NestedLabel> {
  timeline.correcting(start, end, label)
}

// A Timeline doesn't hold its items, so the claims on clean can only speak of runs. These follow
// the whole way from the items to the result, and state the rules in terms of the items.
pub fn group_and_clean(items: [Item], options: Options) -> Cleaned<Int> {
  claim fails
    == (items.any(item => item.length < 0) or items.sum(item => item.length) > Int.max_value())
  claim if succeeds {
    covers(result.runs, items.size) and measures(result.runs, items, item => item.length)
  }

  // A run is protected just if it has a pinned item, and its label is one of its own items'.
  claim if succeeds {
    every run in result.runs {
      run.is_protected == (any i in run.start..run.end { items[i].is_pinned })
        and any i in run.start..run.end { items[i].label == run.label }
    }
  }

  // An item that's pinned, or in a long enough row, keeps its label.
  claim if succeeds {
    every run in result.runs {
      every i in run.start..run.end {
        if items[i].is_pinned or is_in_safe_row(items, i, options) { run.label == items[i].label }
      }
    }
  }

  claim if succeeds { reports_changes(result.relabeled, result.runs, items) }

  found = by_any_key(items).protecting(run => run.items(items).any(item => item.is_pinned))
  cleaned = clean_with_any_options(found, options)
  proof joining_keeps_lengths(found.runs, cleaned.runs, items)
  proof changes_are_of_items(found.runs, cleaned.runs, cleaned.relabeled, items)
  proof joining_keeps_pins_and_labels(found.runs, cleaned.runs, items)
  proof pinned_and_safe_items_are_kept(found.runs, cleaned.runs, items, options)
  cleaned
}

pub fn group_by_test_and_clean(
  items: [Item],
  together: [(Item, Item)],
  look_past: Size,
  chosen: [Run<Int>],
  options: Options,
) -> Cleaned<Int> {
  claim fails
    == (items.any(item => item.length < 0) or items.sum(item => item.length) > Int.max_value())
  claim if succeeds {
    covers(result.runs, items.size) and measures(result.runs, items, item => item.length)
  }

  found = protecting_any(by_any_test(items, together, look_past), chosen)
  cleaned = clean_with_any_options(found, options)
  proof joining_keeps_lengths(found.runs, cleaned.runs, items)
  cleaned
}

pub fn correct_and_measure(
  timeline: Timeline<Int>,
  correction: Correction,
  items: [Item],
) -> Timeline<Int> {
  proved require timeline.item_count == items.size
  proved require measures(timeline.parts(), items, item => item.length)
  claim if succeeds { measures(result.parts(), items, item => item.length) }
  claim if succeeds { measures(result.runs, items, item => item.length) }

  corrected = correcting_any(timeline, correction)
  proof correcting_keeps_lengths(timeline.parts(), corrected.parts(), correction, items)
  proof if corrected.parts() != corrected.runs {
    joining_keeps_lengths(corrected.parts(), corrected.runs, items)
  }

  corrected
}

pub fn correct_and_clean(
  timeline: Timeline<Int>,
  corrections: [Correction],
  options: Options,
) -> Cleaned<Int> {
  // Neither cleaning nor a later correction takes a corrected item's label away.
  claim if succeeds {
    every made in corrections {
      every run in result.runs {
        if has_item_in(run, made.start, made.end) { run.label == made.label }
      }
    }
  }

  // Nor from an item that the caller had already corrected or protected.
  claim if succeeds { keeps_protected(timeline.parts(), result.runs) }

  // No corrected item is reported as relabeled.
  claim if succeeds {
    every made in corrections {
      every change in result.relabeled { not (made.start <= change.index < made.end) }
    }
  }

  var corrected = timeline
  for at, correction in corrections {
    invariant every made in corrections[..at] {
      made.start < made.end and holds_stretch(corrected.parts(), made.start, made.end, made.label)
    }

    invariant every part in timeline.parts() {
      if part.is_protected {
        holds_stretch(corrected.parts(), part.start, part.end, part.label)
      }
    }

    spec before = corrected.parts()
    corrected = correcting_any(corrected, correction)
    proof keeps_earlier_stretches(before, corrected.parts(), corrected.item_count, correction)
  }

  proof covering_runs_are_in_order(corrected.runs, corrected.item_count)
  proof parts_have_runs(corrected.parts(), corrected.runs, corrected.item_count)
  prove every made in corrections {
    holds_stretch(corrected.runs, made.start, made.end, made.label)
  }

  clean_with_any_options(corrected, options)
}

// This restates overlapping, so that the claims here don't rest on the package's test for it.
spec fn has_item_in(run: Run<Int>, start: Int, end: Int) -> Bool {
  max(run.start, start) < min(run.end, end)
}

// An item is reported just if it's in a run that has another label, and with those two labels.
spec fn reports_changes(changes: [Relabel<Int>], runs: [Run<Int>], items: [Item]) -> Bool {
  every run in runs {
    every i in run.start..run.end {
      (items[i].label != run.label) == (any change in changes { change.index == i })
        and every change in changes {
          if change.index == i { change.from == items[i].label and change.to == run.label }
        }
    }
  }
}

spec fn Options.gives_no_break_limit(self) -> Bool {
  @bridge_under is none and every _, own in @limits { own.bridge_under is none }
}

// This restates which minimum applies, so that the claims here don't rest on the package's lookup.
spec fn Options.minimum_of(self, label: Int) -> Int {
  if @limits.get(label) is some(own) and own.minimum is some(length) { length } else { @minimum }
}

spec fn Options.all_limits(self) -> AllLimits<Int> {
  AllLimits { general_minimum: @minimum, general_bridge_under: @bridge_under, own: @limits }
}

// The length reaches the label's minimum, and either its firm length or every other label's break
// limit.
spec fn is_safe(label: Int, length: Int, items: [Item], options: Options) -> Bool {
  is_firm =
    options.limits.get(label) is some(own) and own.firm_length is some(firm) and length >= firm
  fits_no_break = every item in items {
    item.label == label or length >= options.all_limits().given_break_limit(item.label)
  }

  length >= options.minimum_of(label) and (is_firm or fits_no_break)
}

spec fn is_in_safe_row(items: [Item], index: Size, options: Options) -> Bool {
  any length: Int {
    is_in_row(items, index, length) and is_safe(items[index].label, length, items, options)
  }
}

// The item at index is in a row of adjacent items that share its label, and reach this length.
spec fn is_in_row(items: [Item], index: Int, length: Int) -> Bool {
  any start in 0..=index {
    any end in index + 1..=items.size {
      (every i in start..end { items[i].label == items[index].label })
        and items[start..end].sum(item => item.length) >= length
    }
  }
}

// Joining runs that cover the items gives back exactly those items.
pub proof fn joining_gives_back(runs: [Run<Int>], items: [Item], count: Int) {
  require 0 <= count <= items.size, covers(runs, count)
  claim runs.flat_map(run => items[run.start..run.end]) == items[..count]

  if runs.last() is some(last) { joining_gives_back(runs[..runs.size - 1], items, last.start) }
}
