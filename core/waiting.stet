// Gives a refused break another turn when the run that blocked it changes.
//
// Most refused breaks needn't wait here. One whose side grows is queued again anyway, and a shorter
// break inside it has had its turn already. But a break can have its turn before an equally long
// one inside it, which may hold its blocker.

import ./blockers { Blockers }
import ./breaks { Break, Breaks, bounds_lengths, is_match }
import ./chain { Chain }
import ./run { Run }

pub type Waiting<Label: Equal + Copy + Owned> {
  by_blocker: Map<Size, List<Break>> = Map(),  // Each key is a blocker's slot.
  pub readonly found: ProofOnly<List<Run<Label>>>,
}
  claim every _, refused in @by_blocker {
    every entry in refused { is_match(@found, entry.first, entry.last) }
  }

pub fn Waiting.new(runs: [Run<Label>]) -> Waiting<Label> {
  claim result.found == runs

  Waiting { found: proof_only(runs) }
}

// Keeps a break that was refused at its turn, if a break inside it may yet change its blocker.
pub fn Waiting.note_refusal(edit self, chain: Chain<Label>, refused: Break, blocker: Size) {
  proved require @found == chain.found and is_match(@found, refused.first, refused.last)
  proved require chain.slots[refused.first].next < chain.slots.size
  claim @found == old @found

  // Only a break that starts with a run of no length can have an equally long one inside it.
  start = chain.slots[refused.first].next
  if chain.slots[start].run.length == 0 { @add(refused, blocker) }
}

fn Waiting.add(edit self, refused: Break, blocker: Size) {
  proved require is_match(@found, refused.first, refused.last)
  claim @found == old @found

  @by_blocker.get_or_insert(blocker, []).push(refused)
}

// Removes the breaks that are waiting on the runs in first..=last, and returns those that lie
// around them all, once each. Joining those runs ends the others.
pub fn Waiting.wake(edit self, chain: Chain<Label>, first: Size, last: Size) -> List<Break> {
  proved require first < last < chain.slots.size and chain.slots[first].is_live
  claim @found == old @found
  claim lie_around(result, @found, first)

  if @by_blocker.is_empty() { return [] }

  var woken = Set<Break>(), at = first
  while at <= last {
    decreases chain.slots.size - at
    invariant at <= chain.slots.size and (at == chain.slots.size or chain.slots[at].is_live)
    invariant every outer in woken { is_match(@found, outer.first, outer.last) }

    if @by_blocker.swap_remove(at) is some(refused) { woken.extend(refused) }
    at = chain.slots[at].next
  }

  woken.keys().filter(outer => outer.first < first and last < outer.last)
}

// Looks again at breaks whose blockers are now in the run in slot joined. That can happen to a
// break many times over, so it's read on from there, and is only queued once the rest of it is
// clear.
pub fn Waiting.retry<Label: Key + Copy + Owned>(
  edit self,
  chain: Chain<Label>,
  woken: [Break],
  joined: Size,
  edit breaks: Breaks<Label>,
  edit blockers: Blockers,
  may_take: pure fn(Run<Label>, Run<Label>) -> Bool,
) {
  proved require breaks.follows(chain) and breaks.tracks_live_runs(chain)
  proved require joined < chain.slots.size and chain.slots[joined].is_live
  proved require @found == chain.found and lie_around(woken, @found, joined)
  proved require blockers.fits(chain)
  claim @found == old @found and blockers.fits(chain)
  claim breaks.found == old breaks.found and identical(breaks.limits, old breaks.limits)
  claim if bounds_lengths(old breaks.queue, chain) { bounds_lengths(breaks.queue, chain) }
  claim breaks.tracks_live_runs(chain)

  for outer in woken {
    if not outer.is_current(chain) { continue }
    match blockers.find(chain, outer.first, outer.last, joined, breaks.limits, may_take) {
      some(blocker) => @add(outer, blocker)
      none => breaks.enqueue_after(chain, outer.first)
    }
  }
}

// Each of the breaks has one side before this slot, and the other after it.
spec fn lie_around<Label: Equal>(entries: [Break], found: [Run<Label>], slot: Size) -> Bool {
  every outer in entries {
    is_match(found, outer.first, outer.last) and outer.first < slot < outer.last
  }
}
