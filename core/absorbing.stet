// Folds scraps, the unprotected runs that are under the minimum, into their neighbors.

import ./chain { Chain }
import ./run { Length, Run }

// A scrap as it was when it was queued. The shortest comes first, and then the earliest.
type Scrap { length: Length, at: Size }
Scrap is Ordered

pub fn absorb_scraps<Label: Equal + Copy + Owned>(
  edit chain: Chain<Label>,
  minimum: Length,
  prefer: pure fn(Run<Label>, Run<Label>) -> Int,
  may_take: pure fn(Run<Label>, Run<Label>) -> Bool,
) {
  claim chain.found == old chain.found

  var queue = Heap<Scrap>()
  for at in 0..chain.slots.size { enqueue(edit queue, chain, at, minimum) }

  while queue.pop((a, b) => a < b) is some(scrap) {
    if scrap_at(chain, scrap.at, minimum) != scrap { continue }
    taker = choose_taker(chain, scrap.at, prefer, may_take) else continue
    joined = absorb(edit chain, scrap.at, taker)

    // The joined run may still be a scrap, and may now be allowed to take one that's beside it.
    enqueue(edit queue, chain, joined, minimum)
    if chain.before(joined) is some(at) { enqueue(edit queue, chain, at, minimum) }
    if chain.after(joined) is some(at) { enqueue(edit queue, chain, at, minimum) }
  }
}

fn scrap_at<Label: Equal + Copy + Owned>(chain: Chain<Label>, at: Size, minimum: Length) -> Scrap? {
  slot = chain.slots[at]
  if not slot.is_live or slot.run.is_protected or slot.run.length >= minimum { return none }
  Scrap { length: slot.run.length, at }
}

fn enqueue<Label: Equal + Copy + Owned>(
  edit queue: Heap<Scrap>,
  chain: Chain<Label>,
  at: Size,
  minimum: Length,
) {
  if scrap_at(chain, at, minimum) is some(scrap) { queue.push(scrap, (a, b) => a < b) }
}

fn choose_taker<Label: Equal + Copy + Owned>(
  chain: Chain<Label>,
  at: Size,
  prefer: pure fn(Run<Label>, Run<Label>) -> Int,
  may_take: pure fn(Run<Label>, Run<Label>) -> Bool,
) -> Size? {
  slots = chain.slots[..]
  scrap = slots[at].run
  var best: Size? = none
  if chain.before(at) is some(earlier) and may_take(slots[earlier].run, scrap) { best = earlier }
  if chain.after(at) is some(later) and may_take(slots[later].run, scrap) {
    rival = best else return later
    if prefer(slots[later].run, scrap) > prefer(slots[rival].run, scrap) { return later }
  }

  best
}

// Gives a scrap its taker's label, which joins it to each neighbor that has that label. Returns
// the slot of the joined run.
fn absorb<Label: Equal + Copy + Owned>(edit chain: Chain<Label>, at: Size, taker: Size) -> Size {
  proved require at < chain.slots.size and chain.slots[at].is_live
  proved require not chain.slots[at].run.is_protected
  proved require chain.before(at) == taker or chain.after(at) == taker
  claim chain.found == old chain.found
  claim result < chain.slots.size and chain.slots[result].is_live

  label = chain.slots[taker].run.label
  var first = at, last = at
  if chain.before(at) is some(earlier) and chain.slots[earlier].run.label == label {
    first = earlier
  }

  if chain.after(at) is some(later) and chain.slots[later].run.label == label { last = later }
  chain.join(first, last, taker)
  first
}
