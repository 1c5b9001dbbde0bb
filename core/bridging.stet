// Bridges breaks. A break is all that lies between a run and the next run with the same label.

import ./chain { Chain }
import ./run { Length, Run, neighbors_differ }

// The break between the runs in two slots. The shortest comes first, and then the first to end, so
// a break always comes before any that it lies inside.
type Break { length: Length, last: Size, first: Size }
Break is Ordered

// The slots of the nearest runs, on each side of a run, that have its label.
type Matches { earlier: Size?, later: Size? }

// Keeps track of the breaks that are short enough to bridge. Its lists are indexed by slot.
type Breaks {
  bridge_under: Length,
  offsets: List<Length> = [],  // The total length of all that comes before each slot.
  matches: List<Matches> = [],
  queue: Heap<Break> = Heap(),
}

// Links the runs into a chain, and bridges the breaks in it that are shorter than bridge_under.
pub fn bridge_breaks<Label: Key + Copy + Owned>(
  runs: [Run<Label>],
  bridge_under: Length,
  may_take: pure fn(Run<Label>, Run<Label>) -> Bool,
) -> Chain<Label> {
  proved require neighbors_differ(runs)
  claim result.found == runs

  var chain = Chain.new(runs), breaks = Breaks.new(runs, bridge_under)
  for at in 0..runs.size { breaks.enqueue_after(chain, at) }

  while breaks.queue.pop((a, b) => a < b) is some(Break { first, last, .. }) {
    decreases (chain.run_count(), breaks.queue.size)
    invariant chain.found == runs and breaks.pairs_matching(runs)
    invariant every at in 0..runs.size { chain.slots[at].run.label == runs[at].label }

    if not chain.slots[first].is_live or not chain.slots[last].is_live { continue }
    if not can_bridge(chain, first, last, may_take) { continue }
    breaks.forget_between(chain, first, last)
    breaks.forget(last)
    prove breaks.pairs_matching(runs)
    chain.join(first, last, first)

    // The joined run may be allowed to take a break that its parts weren't.
    breaks.enqueue_after(chain, first)
    if breaks.matches[first].earlier is some(earlier) { breaks.enqueue_after(chain, earlier) }
  }

  chain
}

// A break is bridged whole or not at all, so one side or the other has to be able to take each run.
fn can_bridge<Label: Equal + Copy + Owned>(
  chain: Chain<Label>,
  first: Size,
  last: Size,
  may_take: pure fn(Run<Label>, Run<Label>) -> Bool,
) -> Bool {
  proved require first < last < chain.slots.size and chain.slots[first].is_live
  claim if result {
    every k in first + 1..last {
      not (chain.slots[k].is_live and chain.slots[k].run.is_protected)
    }
  }

  slots = chain.slots[..]
  var at = slots[first].next
  while at < last {
    decreases slots.size - at
    invariant first < at <= slots.size and (at == slots.size or slots[at].is_live)

    run = slots[at].run
    if run.is_protected { return false }
    if not may_take(slots[first].run, run) and not may_take(slots[last].run, run) { return false }
    at = slots[at].next
  }

  true
}

fn Breaks.new<Label: Key + Copy + Owned>(runs: [Run<Label>], bridge_under: Length) -> Breaks {
  claim result.pairs_matching(runs)

  var breaks = Breaks { bridge_under }, latest = Map<Label, Size>(), total: Length = 0
  for at, run in runs {
    invariant breaks.matches.size == at and breaks.pairs_matching(runs)
    invariant every label, slot in latest { slot < at and runs[slot].label == label }

    breaks.offsets.push(total)
    total += run.length

    earlier = latest.put(run.label, at)
    breaks.matches.push(Matches { earlier, later: none })
    if earlier is some(slot) { breaks.matches[slot].later = at }
  }

  breaks
}

// Queues the break that follows the run in slot first, if there is one and it's short enough.
fn Breaks.enqueue_after<Label: Equal + Copy + Owned>(edit self, chain: Chain<Label>, first: Size) {
  claim if (old self).pairs_matching(chain.found) { @pairs_matching(chain.found) }

  last = @matches[first].later else return
  length = @offsets[last] - @offsets[chain.slots[first].next]
  if length < @bridge_under { @queue.push(Break { length, last, first }, (a, b) => a < b) }
}

// Forgets the runs in a break. The matches on either side of each now have a break between them.
fn Breaks.forget_between<Label: Equal + Copy + Owned>(
  edit self,
  chain: Chain<Label>,
  first: Size,
  last: Size,
) {
  proved require first < last < chain.slots.size and chain.slots[first].is_live
  claim if (old self).pairs_matching(chain.found) { @pairs_matching(chain.found) }

  var at = chain.slots[first].next
  while at < last {
    decreases chain.slots.size - at
    invariant at <= chain.slots.size and (at == chain.slots.size or chain.slots[at].is_live)

    earlier = @matches[at].earlier
    @forget(at)
    if earlier is some(slot) { @enqueue_after(chain, slot) }
    at = chain.slots[at].next
  }
}

// Links a run's matches to each other, and no longer to it.
fn Breaks.forget(edit self, at: Size) {
  Matches { earlier, later } = @matches[at]
  if earlier is some(slot) { @matches[slot].later = later }
  if later is some(slot) { @matches[slot].earlier = earlier }
}

// Every link and every queued break pairs two runs that have the same label.
spec fn Breaks.pairs_matching<Label: Equal>(self, runs: [Run<Label>]) -> Bool {
  (every queued in @queue.items() { is_match(runs, queued.first, queued.last) })
    and every at, matches in @matches {
      (if matches.earlier is some(earlier) { is_match(runs, earlier, at) })
        and (if matches.later is some(later) { is_match(runs, at, later) })
    }
}

spec fn is_match<Label: Equal>(runs: [Run<Label>], first: Int, last: Int) -> Bool {
  0 <= first < last < runs.size and runs[first].label == runs[last].label
}
