// Queues the breaks that are short and have support, in the order that they get their turns.

import ./chain { Chain }
import ./limits { AllLimits }
import ./run { Length, Run, is_joined, lengths_add_up, lengths_fit_between, total_length }

// The break between the runs in two slots, as it was when it was queued. Those runs are its sides,
// and sides is their total length.
pub data Break { length: Length, sides: Length, first: Size, last: Size }

// The shortest goes first, then the one with the longer sides, and then the first to end.
fn goes_before(a: Break, b: Break) -> Bool {
  if a.length != b.length { return a.length < b.length }
  if a.sides != b.sides { return a.sides > b.sides }
  a.last < b.last
}

// A break is queued again whenever a side changes, which leaves its earlier entries stale.
pub fn Break.is_current<Label: Equal + Copy + Owned>(self, chain: Chain<Label>) -> Bool {
  proved require @first < @last < chain.slots.size

  chain.slots[@first].is_live
    and chain.slots[@last].is_live
    and @sides == chain.length_of_both(@first, @last)
}

// The slots of the nearest runs, on each side of a run, that have its label.
type Matches { earlier: Size?, later: Size? }

// Its lists are indexed by the chain's slots.
pub type Breaks<Label: Key + Copy + Owned> {
  pub readonly limits: AllLimits<Label>,
  offsets: List<Length>,  // The total length of all that comes before each slot.
  matches: List<Matches>,
  pub readonly queue: Heap<Break> = Heap(),
  pub readonly found: ProofOnly<List<Run<Label>>>,
  is_tracked: ProofOnly<List<Bool>>,  // False once a slot has been forgotten.
}
  claim @is_tracked.size == @matches.size and are_mutual(@matches, @is_tracked)
  claim @offsets.size == @found.size and are_offsets(@offsets, @found)
  claim @matches.size == @found.size and are_matches(@matches, @found)
  claim every queued in @queue.items() {
    is_match(@found, queued.first, queued.last)
      and holds_only_noise(@found, queued.first, queued.last, @limits)
      and queued.length < @limits.given_break_limit(@found[queued.first].label)
      and queued.sides >= @limits.given_support(@found[queued.first].label)
  }

pub fn Breaks.new<Label: Key + Copy + Owned>(
  runs: [Run<Label>],
  limits: AllLimits<Label>,
) -> Breaks<Label> {
  proved require total_length(runs) <= Int.max_value()
  claim result.found == runs and identical(result.limits, limits)
  claim every is_tracked in result.is_tracked { is_tracked }

  var offsets = List<Length>(), matches = List<Matches>()
  var latest = Map<Label, Size>(), total: Length = 0
  for at, run in runs {
    invariant offsets.size == at
      and are_offsets(offsets, runs)
      and total == total_length(runs[..at])
    invariant matches.size == at and are_matches(matches, runs)
    invariant every label, slot in latest {
      slot < at and runs[slot].label == label and matches[slot].later is none
    }

    offsets.push(total)
    total += run.length

    earlier = latest.put(run.label, at)
    matches.push(Matches { earlier, later: none })
    if earlier is some(slot) { matches[slot].later = at }
  }

  Breaks {
    limits,
    offsets,
    matches,
    found: proof_only(runs),
    is_tracked: proof_only(runs.map(_ => true)),
  }
}

// Removes the entry whose turn is next.
pub inline fn Breaks.pop(edit self) -> Break? { @queue.pop(goes_before) }

// Queues the break that follows the run in slot first, if there is one, it's short enough and its
// sides reach their support.
pub inline fn Breaks.enqueue_after(edit self, chain: Chain<Label>, first: Size) {
  proved require @follows(chain) and first < @is_tracked.size and @is_tracked[first]
  claim @found == old @found and identical(@limits, old @limits)
  claim if bounds_lengths(old @queue, chain) { bounds_lengths(@queue, chain) }
  claim @matches == old @matches and @is_tracked == old @is_tracked

  last = @matches[first].later else return
  label = chain.slots[first].run.label
  length = @offsets[last] - @offsets[chain.slots[first].next]
  if length >= @limits.bridge_under(label) { return }
  sides = chain.length_of_both(first, last)
  if sides < @limits.support(label) { return }
  prove length == length_between(chain, first, last) by {
    prove is_joined(chain.slots[first].run, @found, first, chain.slots[first].next)
    lengths_add_up(@found, 0, first, chain.slots[first].next)
    lengths_add_up(@found, 0, first, last)
  }

  // No run in a break is longer than the break, so none of them reaches its limit.
  proof lengths_fit_between(@found, chain.slots[first].next, last)
  @queue.push(Break { length, sides, first, last }, goes_before)
}

// Queues the breaks on both sides of a run that has just been joined. It makes their sides longer,
// and may be allowed to take a run that it wasn't before.
pub inline fn Breaks.enqueue_around(edit self, chain: Chain<Label>, joined: Size) {
  proved require @follows(chain) and joined < @is_tracked.size and @is_tracked[joined]
  claim @found == old @found and identical(@limits, old @limits)
  claim if bounds_lengths(old @queue, chain) { bounds_lengths(@queue, chain) }
  claim @is_tracked == old @is_tracked

  @enqueue_after(chain, joined)
  if @matches[joined].earlier is some(earlier) { @enqueue_after(chain, earlier) }
}

// Joins the two sides of a break, and all that's between them.
pub fn Breaks.bridge(edit self, edit chain: Chain<Label>, first: Size, last: Size) {
  proved require @follows(chain) and @tracks_live_runs(chain) and is_match(@found, first, last)
  proved require holds_only_noise(@found, first, last, @limits)
  proved require chain.slots[first].is_live and chain.slots[last].is_live
  proved require has_no_protected(chain, first, last)

  // No break is bridged unless it's under its sides' limit, and they reach their support.
  proved require length_between(chain, first, last)
    < @limits.given_break_limit(chain.slots[first].run.label)
  proved require chain.slots[first].run.length + chain.slots[last].run.length
    >= @limits.given_support(chain.slots[first].run.label)
  claim @follows(chain) and @tracks_live_runs(chain) and chain.slots[first].is_live
  claim @found == old @found and identical(@limits, old @limits)
  claim if bounds_lengths(old @queue, old chain) { bounds_lengths(@queue, chain) }
  claim chain.run_count() < (old chain).run_count()

  // Only what's in the break is relabeled.
  claim every k, now in chain.labels {
    was = old chain
    now.label
      == if was.slots[first].next <= k < last { @found[first].label } else { was.labels[k].label }
  }

  @forget_between(chain, first, last)
  @forget(last)
  chain.join(first, last, first)
}

// Forgets the runs in a break. The matches on either side of each now have a break between them.
fn Breaks.forget_between(edit self, chain: Chain<Label>, first: Size, last: Size) {
  proved require first < last < chain.slots.size and chain.slots[first].is_live
  proved require @follows(chain) and @tracks_live_runs(chain)
  claim @found == old @found and identical(@limits, old @limits)
  claim if bounds_lengths(old @queue, chain) { bounds_lengths(@queue, chain) }
  claim every k, slot in chain.slots { @is_tracked[k] == (slot.is_live and not (first < k < last)) }

  var at = chain.slots[first].next
  while at < last {
    decreases chain.slots.size - at
    invariant first < at <= chain.slots.size and (at == chain.slots.size or chain.slots[at].is_live)
    invariant every k, slot in chain.slots {
      @is_tracked[k] == (slot.is_live and not (first < k < min(at, last)))
    }

    earlier = @matches[at].earlier
    @forget(at)
    if earlier is some(slot) { @enqueue_after(chain, slot) }
    at = chain.slots[at].next
  }
}

// Links a run's matches to each other, and no longer to it.
fn Breaks.forget(edit self, at: Size) {
  proved require at < @is_tracked.size and @is_tracked[at]
  claim @found == old @found and identical(@limits, old @limits)
  claim identical(@queue, old @queue)
  claim @is_tracked == (old @is_tracked).with_item_at(at, false)

  @is_tracked = proof_only(@is_tracked.with_item_at(at, false))
  Matches { earlier, later } = @matches[at]
  if earlier is some(slot) { @matches[slot].later = later }
  if later is some(slot) { @matches[slot].earlier = earlier }
}

// The chain is made of the same runs, none of its slots has taken in a long one of another label,
// and none that's retired is still tracked.
pub spec fn Breaks.follows(self, chain: Chain<Label>) -> Bool {
  chain.found == @found and every at, slot in chain.slots {
    slot.run.label == @found[at].label
      and holds_only_noise(@found, at, slot.next, @limits)
      and (slot.is_live or not @is_tracked[at])
  }
}

pub spec fn Breaks.tracks_live_runs(self, chain: Chain<Label>) -> Bool {
  @is_tracked.size == chain.slots.size
    and every at, slot in chain.slots { @is_tracked[at] == slot.is_live }
}

// The total length of all that now lies between the runs in two slots.
spec fn length_between<Label: Equal + Copy + Owned>(
  chain: Chain<Label>,
  first: Size,
  last: Size,
) -> Int {
  total_length(chain.found[first..last]) - chain.slots[first].run.length
}

// No break is longer than its entry says, even a stale one, since a side can only grow.
pub spec fn bounds_lengths<Label: Equal + Copy + Owned>(
  queue: Heap<Break>,
  chain: Chain<Label>,
) -> Bool {
  every queued in queue.items() {
    queued.first < queued.last < chain.slots.size
      and length_between(chain, queued.first, queued.last) <= queued.length
  }
}

pub spec fn has_no_protected<Label: Equal + Copy + Owned>(
  chain: Chain<Label>,
  first: Size,
  last: Size,
) -> Bool {
  every k, slot in chain.slots {
    if first < k < last { not (slot.is_live and slot.run.is_protected) }
  }
}

// Giving the runs first..end the first one's label would relabel only short ones.
spec fn holds_only_noise<Label: Key + Copy + Owned>(
  runs: [Run<Label>],
  first: Size,
  end: Size,
  limits: AllLimits<Label>,
) -> Bool {
  every k, run in runs {
    if first <= k < end {
      run.length < limits.given_break_limit(runs[first].label) or run.label == runs[first].label
    }
  }
}

spec fn are_offsets<Label>(offsets: [Length], runs: [Run<Label>]) -> Bool {
  every at, offset in offsets { at <= runs.size and offset == total_length(runs[..at]) }
}

// Every link pairs two runs that have the same label.
spec fn are_matches<Label: Equal>(matches: [Matches], runs: [Run<Label>]) -> Bool {
  every at, links in matches {
    (if links.earlier is some(earlier) { is_match(runs, earlier, at) })
      and (if links.later is some(later) { is_match(runs, at, later) })
  }
}

// A tracked slot only links to tracked ones, which link back to it.
spec fn are_mutual(matches: [Matches], is_tracked: [Bool]) -> Bool {
  every at, links in matches {
    if is_tracked[at] {
      (if links.earlier is some(slot) {
        slot < at and is_tracked[slot] and matches[slot].later == at
      })
        and (if links.later is some(slot) {
          slot < matches.size and is_tracked[slot] and matches[slot].earlier == at
        })
    }
  }
}

pub spec fn is_match<Label: Equal>(runs: [Run<Label>], first: Int, last: Int) -> Bool {
  0 <= first < last < runs.size and runs[first].label == runs[last].label
}
