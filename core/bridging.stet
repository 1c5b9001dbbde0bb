// Bridges breaks. A break is all that lies between a run and the next run with the same label.

import ./blockers { Blockers }
import ./breaks { Break, Breaks, bounds_lengths, is_match }
import ./chain { Chain }
import ./limits { AllLimits }
import ./run { Run, are_in_order, neighbors_differ, total_length }

// Links the runs into a chain, and bridges the breaks in it that the limits allow.
pub fn bridge_breaks<Label: Key + Copy + Owned>(
  runs: [Run<Label>],
  limits: AllLimits<Label>,
  may_take: pure fn(Run<Label>, Run<Label>) -> Bool,
) -> Chain<Label> {
  proved require neighbors_differ(runs) and are_in_order(runs)
  proved require total_length(runs) <= Int.max_value()
  claim result.found == runs and result.obeys(may_take)
  claim every k, run in runs {
    if limits.resists_bridges(run, runs) { result.keeps_label(k) }
  }

  var chain = Chain.new(runs), breaks = Breaks.new(runs, limits)
  var blockers = Blockers.new(chain)
  var waiting = Map<Size, List<Break>>()  // The breaks that were refused, by their blockers' slots.
  for at in 0..runs.size { breaks.enqueue_after(chain, at) }

  while breaks.pop() is some(next) {
    decreases (chain.run_count(), breaks.queue.size)
    invariant chain.found == runs and breaks.follows(chain) and identical(breaks.limits, limits)
    invariant breaks.tracks_live_runs(chain) and chain.obeys(may_take)
    invariant bounds_lengths(breaks.queue, chain)
    invariant blockers.fits(chain) and holds_breaks(waiting, runs)
    invariant every k, run in runs {
      if limits.resists_bridges(run, runs) { chain.keeps_label(k) }
    }

    if not next.is_current(chain) { continue }
    Break { first, last, .. } = next
    start = chain.slots[first].next
    if blockers.find(chain, first, last, start, limits, may_take) is some(blocker) {
      // Only a break that starts with a run of no length can have an equally long one inside it.
      if chain.slots[start].run.length == 0 { waiting.get_or_insert(blocker, []).push(next) }
      continue
    }

    woken = wake(edit waiting, chain, first, last)
    breaks.bridge(edit chain, first, last)
    breaks.enqueue_around(chain, first)

    // A break can have its turn before an equally long one inside it, which may hold its blocker.
    retry(edit breaks, chain, woken, first, edit waiting, edit blockers, may_take)
  }

  chain
}

// Removes the breaks that are waiting on the runs in first..=last, and returns those that lie
// around them all, once each. Joining those runs ends the others.
fn wake<Label: Equal + Copy + Owned>(
  edit waiting: Map<Size, List<Break>>,
  chain: Chain<Label>,
  first: Size,
  last: Size,
) -> List<Break> {
  proved require first < last < chain.slots.size and chain.slots[first].is_live
  proved require holds_breaks(waiting, chain.found)
  claim holds_breaks(waiting, chain.found)
  claim every outer in result {
    is_match(chain.found, outer.first, outer.last) and outer.first < first < outer.last
  }

  if waiting.is_empty() { return [] }

  var woken = Set<Break>(), at = first
  while at <= last {
    decreases chain.slots.size - at
    invariant at <= chain.slots.size and (at == chain.slots.size or chain.slots[at].is_live)
    invariant holds_breaks(waiting, chain.found)
    invariant every outer in woken { is_match(chain.found, outer.first, outer.last) }

    if waiting.swap_remove(at) is some(refused) { woken.extend(refused) }
    at = chain.slots[at].next
  }

  woken.keys().filter(outer => outer.first < first and last < outer.last)
}

spec fn holds_breaks<Label: Equal>(waiting: Map<Size, List<Break>>, runs: [Run<Label>]) -> Bool {
  every _, refused in waiting {
    every entry in refused { is_match(runs, entry.first, entry.last) }
  }
}

// Looks again at breaks whose blockers are now in the run in slot joined. That can happen to a
// break many times over, so it's read on from there, and is only queued once the rest of it is
// clear.
fn retry<Label: Key + Copy + Owned>(
  edit breaks: Breaks<Label>,
  chain: Chain<Label>,
  woken: [Break],
  joined: Size,
  edit waiting: Map<Size, List<Break>>,
  edit blockers: Blockers,
  may_take: pure fn(Run<Label>, Run<Label>) -> Bool,
) {
  proved require breaks.follows(chain) and breaks.tracks_live_runs(chain)
  proved require joined < chain.slots.size and chain.slots[joined].is_live
  proved require every outer in woken {
    is_match(chain.found, outer.first, outer.last) and outer.first < joined < outer.last
  }

  proved require blockers.fits(chain) and holds_breaks(waiting, chain.found)
  claim blockers.fits(chain) and holds_breaks(waiting, chain.found)
  claim breaks.found == old breaks.found and identical(breaks.limits, old breaks.limits)
  claim if bounds_lengths(old breaks.queue, chain) { bounds_lengths(breaks.queue, chain) }
  claim breaks.tracks_live_runs(chain)

  for outer in woken {
    invariant blockers.fits(chain) and holds_breaks(waiting, chain.found)
    invariant breaks.found == old breaks.found and breaks.tracks_live_runs(chain)

    if not outer.is_current(chain) { continue }
    match blockers.find(chain, outer.first, outer.last, joined, breaks.limits, may_take) {
      some(blocker) => waiting.get_or_insert(blocker, []).push(outer)
      none => breaks.enqueue_after(chain, outer.first)
    }
  }
}
