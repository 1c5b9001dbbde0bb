// Folds scraps, the unprotected runs that are under their label's minimum, into their neighbors.

import ./chain { Chain }
import ./limits { AllLimits }
import ./promises { may_have_label }
import ./run { Length, Run }

// A scrap as it was when it was queued. The shortest comes first, and then the earliest.
type Scrap { length: Length, at: Size }
Scrap is Ordered

pub fn absorb_scraps<Label: Key + Copy + Owned>(
  edit chain: Chain<Label>,
  limits: AllLimits<Label>,
  prefer: pure fn(Run<Label>, Run<Label>) -> Int,
  may_take: pure fn(Run<Label>, Run<Label>) -> Bool,
) {
  claim chain.found == old chain.found
  claim every at in 0..chain.slots.size { not can_absorb(chain, at, limits, may_take) }
  claim if (old chain).obeys(may_take) { chain.obeys(may_take) }
  claim every k, found_run in chain.found {
    if found_run.length >= limits.minimum(found_run.label) and (old chain).keeps_label(k) {
      chain.keeps_label(k)
    }
  }

  var queue = Heap<Scrap>()
  for at in 0..chain.slots.size {
    invariant every k in 0..at {
      if can_absorb(chain, k, limits, may_take) { is_queued(queue, chain, k) }
    }

    enqueue(edit queue, chain, at, limits)
  }

  while queue.pop((a, b) => a < b) is some(scrap) {
    decreases (chain.run_count(), queue.size)

    // The queue may hold stale entries, but it never lacks a scrap that could be absorbed.
    invariant every k in 0..chain.slots.size {
      if can_absorb(chain, k, limits, may_take) { is_queued(queue, chain, k) }
    }

    invariant every queued in queue.items() { queued.at < chain.slots.size }

    if scrap_at(chain, scrap.at, limits) != scrap { continue }

    taker = choose_taker(chain, scrap.at, prefer, may_take) else continue

    // No found run in a scrap is longer than it, so none with its label reaches its minimum.
    proof chain.found_runs_fit(scrap.at)

    joined = absorb(edit chain, scrap.at, taker)

    // The joined run may still be a scrap, and may now be allowed to take one that's beside it.
    enqueue_around(edit queue, chain, joined, limits)
  }
}

fn scrap_at<Label: Key + Copy + Owned>(
  chain: Chain<Label>,
  at: Size,
  limits: AllLimits<Label>,
) -> Scrap? {
  proved require at < chain.slots.size

  slot = chain.slots[at]
  if not slot.is_live
      or slot.run.is_protected
      or slot.run.length >= limits.minimum(slot.run.label) {
    return none
  }

  Scrap { length: slot.run.length, at }
}

fn enqueue<Label: Key + Copy + Owned>(
  edit queue: Heap<Scrap>,
  chain: Chain<Label>,
  at: Size,
  limits: AllLimits<Label>,
) {
  proved require at < chain.slots.size
  claim every scrap in queue.items() {
    (old queue).items().has(scrap) or scrap.at < chain.slots.size
  }

  claim every scrap in (old queue).items() { queue.items().has(scrap) }
  claim if scrap_at(chain, at, limits) is not none { is_queued(queue, chain, at) }

  if scrap_at(chain, at, limits) is some(scrap) { queue.push(scrap, (a, b) => a < b) }
}

fn enqueue_around<Label: Key + Copy + Owned>(
  edit queue: Heap<Scrap>,
  chain: Chain<Label>,
  at: Size,
  limits: AllLimits<Label>,
) {
  proved require at < chain.slots.size and chain.slots[at].is_live
  claim every scrap in queue.items() {
    (old queue).items().has(scrap) or scrap.at < chain.slots.size
  }

  claim every scrap in (old queue).items() { queue.items().has(scrap) }
  claim every k in 0..chain.slots.size {
    is_apart(chain, k, at) or scrap_at(chain, k, limits) is none or is_queued(queue, chain, k)
  }

  enqueue(edit queue, chain, at, limits)
  if chain.before(at) is some(earlier) { enqueue(edit queue, chain, earlier, limits) }
  if chain.after(at) is some(later) { enqueue(edit queue, chain, later, limits) }
}

fn choose_taker<Label: Equal + Copy + Owned>(
  chain: Chain<Label>,
  at: Size,
  prefer: pure fn(Run<Label>, Run<Label>) -> Int,
  may_take: pure fn(Run<Label>, Run<Label>) -> Bool,
) -> Size? {
  proved require at < chain.slots.size and chain.slots[at].is_live
  claim (result is not none) == has_taker(chain, at, may_take)
  claim if result is some(taker) { chain.before(at) == taker or chain.after(at) == taker }
  claim if result is some(taker) { may_take(chain.slots[taker].run, chain.slots[at].run) }

  slots = chain.slots[..]
  scrap = slots[at].run
  var best: Size? = none
  if chain.before(at) is some(earlier) and may_take(slots[earlier].run, scrap) { best = earlier }
  if chain.after(at) is some(later) and may_take(slots[later].run, scrap) {
    rival = best else return later
    if prefer(slots[later].run, scrap) > prefer(slots[rival].run, scrap) { return later }
  }

  best
}

// Gives a scrap its taker's label, which joins it to each neighbor that has that label. Returns
// the slot of the joined run.
fn absorb<Label: Equal + Copy + Owned>(edit chain: Chain<Label>, at: Size, taker: Size) -> Size {
  proved require at < chain.slots.size and chain.slots[at].is_live
  proved require not chain.slots[at].run.is_protected
  proved require taker < chain.slots.size
  proved require chain.slots[at].previous == taker or chain.slots[at].next == taker
  claim chain.found == old chain.found
  claim chain.run_count() < (old chain).run_count()
  claim result < chain.slots.size and chain.slots[result].is_live
  claim every k in 0..chain.slots.size {
    k == result or chain.slots[k].run == (old chain).slots[k].run
  }

  claim every k in 0..chain.slots.size {
    if chain.slots[k].is_live and is_apart(chain, k, result) {
      k != at and chain.slots[k] == (old chain).slots[k]
    }
  }

  // Only the scrap's own found runs are relabeled.
  claim every k, now in chain.labels {
    was = old chain
    now.label
      == if at <= k < was.slots[at].next { was.slots[taker].run.label } else { was.labels[k].label }
  }

  label = chain.slots[taker].run.label
  var first = at, last = at
  if chain.before(at) is some(earlier) and chain.slots[earlier].run.label == label {
    first = earlier
  }

  if chain.after(at) is some(later) and chain.slots[later].run.label == label { last = later }
  chain.join(first, last, taker)
  first
}

// The slot holds a scrap that one of its neighbors may take.
spec fn can_absorb<Label: Key + Copy + Owned>(
  chain: Chain<Label>,
  at: Size,
  limits: AllLimits<Label>,
  may_take: pure fn(Run<Label>, Run<Label>) -> Bool,
) -> Bool {
  slot = chain.slots[at]
  if not slot.is_live
      or slot.run.is_protected
      or slot.run.length >= limits.minimum(slot.run.label) {
    return false
  }

  has_taker(chain, at, may_take)
}

spec fn has_taker<Label: Equal + Copy + Owned>(
  chain: Chain<Label>,
  at: Size,
  may_take: pure fn(Run<Label>, Run<Label>) -> Bool,
) -> Bool {
  slot = chain.slots[at]
  (slot.previous is some(previous) and may_take(chain.slots[previous].run, slot.run))
    or (slot.next < chain.slots.size and may_take(chain.slots[slot.next].run, slot.run))
}

spec fn is_queued<Label: Equal + Copy + Owned>(
  queue: Heap<Scrap>,
  chain: Chain<Label>,
  at: Size,
) -> Bool {
  queue.items().has(Scrap { length: chain.slots[at].run.length, at })
}

// The slot at is neither other nor one of its neighbors.
spec fn is_apart<Label: Equal + Copy + Owned>(chain: Chain<Label>, at: Size, other: Size) -> Bool {
  at != other and chain.slots[other].previous != at and chain.slots[other].next != at
}
