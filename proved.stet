// This file is only here for its proofs.
//
// A function that takes a closure is proved for the closures that it's given. Those here read their
// answers from data that could be anything, so they stand for any that a caller could write.
import ./core/run as base { covers }
import ./streaks { Cleaned, Length, Run, Timeline }

pub data Item { label: Int, length: Int }

pub fn by_any_key(items: [Item]) -> Timeline<Int> {
  streaks.by_key(items, item => item.label, item => item.length)
}

pub fn by_any_test(items: [Item], together: [(Item, Item)], look_past: Size) -> Timeline<Int> {
  streaks.by_neighbors(items, (a, b) => together.has((a, b)), item => item.length, look_past)
}

pub fn protecting_any(timeline: Timeline<Int>, chosen: [Run<Int>]) -> Timeline<Int> {
  timeline.protecting(run => chosen.has(run))
}

pub type Pair = (Run<Int>, Run<Int>)

pub fn clean_by_any_rules(
  timeline: Timeline<Int>,
  minimum: Length,
  bridge_under: Length?,
  scores: Map<Pair, Int>,
  allowed: Set<Pair>,
) -> Cleaned<Int> {
  timeline.clean(
    minimum,
    bridge_under,
    prefer: (neighbor, scrap) => scores.get((neighbor, scrap)) else 0,
    may_take: (neighbor, scrap) => allowed.has((neighbor, scrap)),
  )
}

// Joining runs that cover the items gives back exactly those items.
pub proof fn joining_gives_back(runs: [Run<Int>], items: [Item], count: Int) {
  require 0 <= count <= items.size, covers(runs, count)
  claim runs.flat_map(run => items[run.start..run.end]) == items[..count]

  if runs.last() is some(last) { joining_gives_back(runs[..runs.size - 1], items, last.start) }
}
