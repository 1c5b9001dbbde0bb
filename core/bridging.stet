// Bridges breaks. A break is all that lies between a run and the next run with the same label.

import ./chain { Chain }
import ./limits { AllLimits }
import ./promises { may_have_label }
import ./run {
  Length, Run, are_in_order, is_joined, neighbors_differ, lengths_add_up, lengths_fit_between,
  total_length,
}

// The break between the runs in two slots, as it was when it was queued. Those runs are its sides,
// and sides is their total length.
type Break { length: Length, sides: Length, first: Size, last: Size }

// The shortest goes first, then the one with the longer sides, and then the first to end.
fn goes_before(a: Break, b: Break) -> Bool {
  if a.length != b.length { return a.length < b.length }
  if a.sides != b.sides { return a.sides > b.sides }
  a.last < b.last
}

// The slots of the nearest runs, on each side of a run, that have its label.
type Matches { earlier: Size?, later: Size? }

// Keeps track of the breaks that are short and have support. Its lists are indexed by slot.
type Breaks<Label: Key + Copy + Owned> {
  limits: AllLimits<Label>,
  offsets: List<Length>,  // The total length of all that comes before each slot.
  matches: List<Matches>,
  queue: Heap<Break> = Heap(),
  found: ProofOnly<List<Run<Label>>>,
  is_tracked: ProofOnly<List<Bool>>,  // False once a slot has been forgotten.
}
  claim @is_tracked.size == @matches.size and are_mutual(@matches, @is_tracked)
  claim @offsets.size == @found.size and are_offsets(@offsets, @found)
  claim @matches.size == @found.size and are_matches(@matches, @found)
  claim every queued in @queue.items() {
    is_match(@found, queued.first, queued.last)
      and holds_only_noise(@found, queued.first, queued.last, @limits)
      and queued.length < @limits.given_break_limit(@found[queued.first].label)
      and queued.sides >= @limits.given_support(@found[queued.first].label)
  }

// Links the runs into a chain, and bridges the breaks in it that the limits allow.
pub fn bridge_breaks<Label: Key + Copy + Owned>(
  runs: [Run<Label>],
  limits: AllLimits<Label>,
  may_take: pure fn(Run<Label>, Run<Label>) -> Bool,
) -> Chain<Label> {
  proved require neighbors_differ(runs) and are_in_order(runs)
  proved require total_length(runs) <= Int.max_value()
  claim result.found == runs and result.obeys(may_take)
  claim every k, run in runs {
    if limits.resists_bridges(run, runs) { result.keeps_label(k) }
  }

  var chain = Chain.new(runs), breaks = Breaks.new(runs, limits)
  var blockers = List<Size>.filled_by(runs.size, at => at)
  var waiting = Map<Size, List<Break>>()  // The breaks that were refused, by their blockers' slots.
  for at in 0..runs.size { breaks.enqueue_after(chain, at) }

  while breaks.queue.pop(goes_before) is some(next) {
    decreases (chain.run_count(), breaks.queue.size)
    invariant chain.found == runs and breaks.follows(chain) and identical(breaks.limits, limits)
    invariant breaks.tracks_live_runs(chain) and chain.obeys(may_take)
    invariant bounds_lengths(breaks.queue, chain)
    invariant blockers.size == runs.size and holds_breaks(waiting, runs)
    invariant every k, run in runs {
      if limits.resists_bridges(run, runs) { chain.keeps_label(k) }
    }

    if not is_current(chain, next) { continue }
    Break { first, last, .. } = next
    start = chain.slots[first].next
    if find_blocker(chain, first, last, start, edit blockers, limits, may_take) is some(blocker) {
      // Only a break that starts with a run of no length can have an equally long one inside it.
      if chain.slots[start].run.length == 0 { waiting.get_or_insert(blocker, []).push(next) }
      continue
    }

    woken = wake(edit waiting, chain, first, last)
    breaks.bridge(edit chain, first, last)

    // The joined run makes the sides of two breaks longer, and may be allowed to take one that its
    // sides weren't.
    breaks.enqueue_after(chain, first)
    if breaks.matches[first].earlier is some(earlier) { breaks.enqueue_after(chain, earlier) }

    // A break can have its turn before an equally long one inside it, which may hold its blocker.
    breaks.retry(chain, woken, first, edit waiting, edit blockers, may_take)
  }

  chain
}

// A break is queued again whenever a side changes, which leaves its earlier entries stale.
fn is_current<Label: Equal + Copy + Owned>(chain: Chain<Label>, entry: Break) -> Bool {
  proved require entry.first < entry.last < chain.slots.size

  chain.slots[entry.first].is_live
    and chain.slots[entry.last].is_live
    and entry.sides == chain.length_of_both(entry.first, entry.last)
}

// Removes the breaks that are waiting on the runs in first..=last, and returns those that lie
// around them all, once each. Joining those runs ends the others.
fn wake<Label: Equal + Copy + Owned>(
  edit waiting: Map<Size, List<Break>>,
  chain: Chain<Label>,
  first: Size,
  last: Size,
) -> List<Break> {
  proved require first < last < chain.slots.size and chain.slots[first].is_live
  proved require holds_breaks(waiting, chain.found)
  claim holds_breaks(waiting, chain.found)
  claim every outer in result {
    is_match(chain.found, outer.first, outer.last) and outer.first < first < outer.last
  }

  if waiting.is_empty() { return [] }

  var woken = Set<Break>(), at = first
  while at <= last {
    decreases chain.slots.size - at
    invariant at <= chain.slots.size and (at == chain.slots.size or chain.slots[at].is_live)
    invariant holds_breaks(waiting, chain.found)
    invariant every outer in woken { is_match(chain.found, outer.first, outer.last) }

    if waiting.swap_remove(at) is some(refused) { woken.extend(refused) }
    at = chain.slots[at].next
  }

  woken.keys().filter(outer => outer.first < first and last < outer.last)
}

// A break is bridged whole or not at all, so any one of its runs can block it. This looks for
// one from slot start on.
//
// A long break can come up many times, and many can overlap. So each slot that's read on the way to
// a blocker remembers it in blockers, where it's tried first the next time. A slot starts out with
// itself there. That's only a guess, since the run may have gone, or may not block this break.
fn find_blocker<Label: Key + Copy + Owned>(
  chain: Chain<Label>,
  first: Size,
  last: Size,
  start: Size,
  edit blockers: List<Size>,
  limits: AllLimits<Label>,
  may_take: pure fn(Run<Label>, Run<Label>) -> Bool,
) -> Size? {
  proved require first < start <= last < chain.slots.size and chain.slots[start].is_live
  proved require chain.slots[first].run.label == chain.slots[last].run.label
  proved require blockers.size == chain.slots.size
  claim blockers.size == chain.slots.size
  claim if result is none {
    every k in start..last {
      may_have_label(chain.found[k], chain.slots[first].run.label, may_take)
    }
  }

  claim if result is none { has_no_protected(chain, start - 1, last) }
  claim if result is none {
    every k in start..last {
      not (chain.keeps_label(k) and limits.is_firm(chain.found[k]))
    }
  }

  // A stale guess never keeps a break from being bridged.
  claim if result is some(at) {
    first < at < last
      and chain.slots[at].is_live
      and blocks(chain, at, first, last, limits, may_take)
  }

  slots = chain.slots[..]
  var at = start
  while at < last {
    decreases slots.size - at
    invariant start <= at <= slots.size and (at == slots.size or slots[at].is_live)

    guess = blockers[at]
    if at < guess < last
        and slots[guess].is_live
        and blocks(chain, guess, first, last, limits, may_take) {
      remember(edit blockers, chain, start, at, guess)
      return guess
    }

    if blocks(chain, at, first, last, limits, may_take) {
      remember(edit blockers, chain, start, at, at)
      return at
    }

    // A run that isn't firm holds no firm found run with its label, since none is longer than it.
    proof chain.found_runs_fit(at)
    at = slots[at].next
  }

  none
}

// The run in slot at is protected or firm, or neither side of the break may take it.
fn blocks<Label: Key + Copy + Owned>(
  chain: Chain<Label>,
  at: Size,
  first: Size,
  last: Size,
  limits: AllLimits<Label>,
  may_take: pure fn(Run<Label>, Run<Label>) -> Bool,
) -> Bool {
  proved require first < at < last < chain.slots.size

  slots = chain.slots[..]
  run = slots[at].run
  run.is_protected
    or limits.is_firm(run)
    or not (may_take(slots[first].run, run) or may_take(slots[last].run, run))
}

// Notes the blocker in each live slot in start..end.
fn remember<Label: Equal + Copy + Owned>(
  edit blockers: List<Size>,
  chain: Chain<Label>,
  start: Size,
  end: Size,
  blocker: Size,
) {
  proved require start <= end < chain.slots.size and chain.slots[start].is_live
  proved require blockers.size == chain.slots.size
  claim blockers.size == chain.slots.size

  var at = start
  while at < end {
    decreases chain.slots.size - at
    invariant at <= chain.slots.size and (at == chain.slots.size or chain.slots[at].is_live)

    blockers[at] = blocker
    at = chain.slots[at].next
  }
}

fn Breaks.new<Label: Key + Copy + Owned>(
  runs: [Run<Label>],
  limits: AllLimits<Label>,
) -> Breaks<Label> {
  proved require total_length(runs) <= Int.max_value()
  claim result.found == runs and identical(result.limits, limits)
  claim every is_tracked in result.is_tracked { is_tracked }

  var offsets = List<Length>(), matches = List<Matches>()
  var latest = Map<Label, Size>(), total: Length = 0
  for at, run in runs {
    invariant offsets.size == at
      and are_offsets(offsets, runs)
      and total == total_length(runs[..at])
    invariant matches.size == at and are_matches(matches, runs)
    invariant every label, slot in latest {
      slot < at and runs[slot].label == label and matches[slot].later is none
    }

    offsets.push(total)
    total += run.length

    earlier = latest.put(run.label, at)
    matches.push(Matches { earlier, later: none })
    if earlier is some(slot) { matches[slot].later = at }
  }

  Breaks {
    limits,
    offsets,
    matches,
    found: proof_only(runs),
    is_tracked: proof_only(runs.map(_ => true)),
  }
}

// Queues the break that follows the run in slot first, if there is one, it's short enough and its
// sides reach their support.
inline fn Breaks.enqueue_after(edit self, chain: Chain<Label>, first: Size) {
  proved require @follows(chain) and first < @is_tracked.size and @is_tracked[first]
  claim @found == old @found and identical(@limits, old @limits)
  claim if bounds_lengths(old @queue, chain) { bounds_lengths(@queue, chain) }
  claim @matches == old @matches and @is_tracked == old @is_tracked

  last = @matches[first].later else return
  label = chain.slots[first].run.label
  length = @offsets[last] - @offsets[chain.slots[first].next]
  if length >= @limits.bridge_under(label) { return }
  sides = chain.length_of_both(first, last)
  if sides < @limits.support(label) { return }
  prove length == length_between(chain, first, last) by {
    prove is_joined(chain.slots[first].run, @found, first, chain.slots[first].next)
    lengths_add_up(@found, 0, first, chain.slots[first].next)
    lengths_add_up(@found, 0, first, last)
  }

  // No run in a break is longer than the break, so none of them reaches its limit.
  proof lengths_fit_between(@found, chain.slots[first].next, last)
  @queue.push(Break { length, sides, first, last }, goes_before)
}

// Looks again at breaks whose blockers are now in the run in slot joined. That can happen to a
// break many times over, so it's read on from there, and is only queued once the rest of it is
// clear.
fn Breaks.retry(
  edit self,
  chain: Chain<Label>,
  woken: [Break],
  joined: Size,
  edit waiting: Map<Size, List<Break>>,
  edit blockers: List<Size>,
  may_take: pure fn(Run<Label>, Run<Label>) -> Bool,
) {
  proved require @follows(chain) and @tracks_live_runs(chain)
  proved require joined < chain.slots.size and chain.slots[joined].is_live
  proved require every outer in woken {
    is_match(chain.found, outer.first, outer.last) and outer.first < joined < outer.last
  }

  proved require blockers.size == chain.slots.size and holds_breaks(waiting, chain.found)
  claim blockers.size == chain.slots.size and holds_breaks(waiting, chain.found)
  claim @found == old @found and identical(@limits, old @limits)
  claim if bounds_lengths(old @queue, chain) { bounds_lengths(@queue, chain) }
  claim @is_tracked == old @is_tracked

  for outer in woken {
    invariant blockers.size == chain.slots.size and holds_breaks(waiting, chain.found)
    invariant @found == old @found and @is_tracked == old @is_tracked

    if not is_current(chain, outer) { continue }
    match find_blocker(chain, outer.first, outer.last, joined, edit blockers, @limits, may_take) {
      some(blocker) => waiting.get_or_insert(blocker, []).push(outer)
      none => @enqueue_after(chain, outer.first)
    }
  }
}

// Joins the two sides of a break, and all that's between them.
fn Breaks.bridge(edit self, edit chain: Chain<Label>, first: Size, last: Size) {
  proved require @follows(chain) and @tracks_live_runs(chain) and is_match(@found, first, last)
  proved require holds_only_noise(@found, first, last, @limits)
  proved require chain.slots[first].is_live and chain.slots[last].is_live
  proved require has_no_protected(chain, first, last)

  // No break is bridged unless it's under its sides' limit, and they reach their support.
  proved require length_between(chain, first, last)
    < @limits.given_break_limit(chain.slots[first].run.label)
  proved require chain.slots[first].run.length + chain.slots[last].run.length
    >= @limits.given_support(chain.slots[first].run.label)
  claim @follows(chain) and @tracks_live_runs(chain) and chain.slots[first].is_live
  claim @found == old @found and identical(@limits, old @limits)
  claim if bounds_lengths(old @queue, old chain) { bounds_lengths(@queue, chain) }
  claim chain.run_count() < (old chain).run_count()

  // Only what's in the break is relabeled.
  claim every k, now in chain.labels {
    was = old chain
    now.label
      == if was.slots[first].next <= k < last { @found[first].label } else { was.labels[k].label }
  }

  @forget_between(chain, first, last)
  @forget(last)
  chain.join(first, last, first)
}

// Forgets the runs in a break. The matches on either side of each now have a break between them.
fn Breaks.forget_between(edit self, chain: Chain<Label>, first: Size, last: Size) {
  proved require first < last < chain.slots.size and chain.slots[first].is_live
  proved require @follows(chain) and @tracks_live_runs(chain)
  claim @found == old @found and identical(@limits, old @limits)
  claim if bounds_lengths(old @queue, chain) { bounds_lengths(@queue, chain) }
  claim every k, slot in chain.slots { @is_tracked[k] == (slot.is_live and not (first < k < last)) }

  var at = chain.slots[first].next
  while at < last {
    decreases chain.slots.size - at
    invariant first < at <= chain.slots.size and (at == chain.slots.size or chain.slots[at].is_live)
    invariant every k, slot in chain.slots {
      @is_tracked[k] == (slot.is_live and not (first < k < min(at, last)))
    }

    earlier = @matches[at].earlier
    @forget(at)
    if earlier is some(slot) { @enqueue_after(chain, slot) }
    at = chain.slots[at].next
  }
}

// Links a run's matches to each other, and no longer to it.
fn Breaks.forget(edit self, at: Size) {
  proved require at < @is_tracked.size and @is_tracked[at]
  claim @found == old @found and identical(@limits, old @limits)
  claim identical(@queue, old @queue)
  claim @is_tracked == (old @is_tracked).with_item_at(at, false)

  @is_tracked = proof_only(@is_tracked.with_item_at(at, false))
  Matches { earlier, later } = @matches[at]
  if earlier is some(slot) { @matches[slot].later = later }
  if later is some(slot) { @matches[slot].earlier = earlier }
}

// The chain is made of the same runs, none of its slots has taken in a long one of another label,
// and none that's retired is still tracked.
spec fn Breaks.follows(self, chain: Chain<Label>) -> Bool {
  chain.found == @found and every at, slot in chain.slots {
    slot.run.label == @found[at].label
      and holds_only_noise(@found, at, slot.next, @limits)
      and (slot.is_live or not @is_tracked[at])
  }
}

spec fn Breaks.tracks_live_runs(self, chain: Chain<Label>) -> Bool {
  @is_tracked.size == chain.slots.size
    and every at, slot in chain.slots { @is_tracked[at] == slot.is_live }
}

// The total length of all that now lies between the runs in two slots.
spec fn length_between<Label: Equal + Copy + Owned>(
  chain: Chain<Label>,
  first: Size,
  last: Size,
) -> Int {
  total_length(chain.found[first..last]) - chain.slots[first].run.length
}

// No break is longer than its entry says, even a stale one, since a side can only grow.
spec fn bounds_lengths<Label: Equal + Copy + Owned>(
  queue: Heap<Break>,
  chain: Chain<Label>,
) -> Bool {
  every queued in queue.items() {
    queued.first < queued.last < chain.slots.size
      and length_between(chain, queued.first, queued.last) <= queued.length
  }
}

spec fn has_no_protected<Label: Equal + Copy + Owned>(
  chain: Chain<Label>,
  first: Size,
  last: Size,
) -> Bool {
  every k, slot in chain.slots {
    if first < k < last { not (slot.is_live and slot.run.is_protected) }
  }
}

// Giving the runs first..end the first one's label would relabel only short ones.
spec fn holds_only_noise<Label: Key + Copy + Owned>(
  runs: [Run<Label>],
  first: Size,
  end: Size,
  limits: AllLimits<Label>,
) -> Bool {
  every k, run in runs {
    if first <= k < end {
      run.length < limits.given_break_limit(runs[first].label) or run.label == runs[first].label
    }
  }
}

spec fn are_offsets<Label>(offsets: [Length], runs: [Run<Label>]) -> Bool {
  every at, offset in offsets { at <= runs.size and offset == total_length(runs[..at]) }
}

// Every link pairs two runs that have the same label.
spec fn are_matches<Label: Equal>(matches: [Matches], runs: [Run<Label>]) -> Bool {
  every at, links in matches {
    (if links.earlier is some(earlier) { is_match(runs, earlier, at) })
      and (if links.later is some(later) { is_match(runs, at, later) })
  }
}

// A tracked slot only links to tracked ones, which link back to it.
spec fn are_mutual(matches: [Matches], is_tracked: [Bool]) -> Bool {
  every at, links in matches {
    if is_tracked[at] {
      (if links.earlier is some(slot) {
        slot < at and is_tracked[slot] and matches[slot].later == at
      })
        and (if links.later is some(slot) {
          slot < matches.size and is_tracked[slot] and matches[slot].earlier == at
        })
    }
  }
}

spec fn holds_breaks<Label: Equal>(waiting: Map<Size, List<Break>>, runs: [Run<Label>]) -> Bool {
  every _, refused in waiting {
    every entry in refused { is_match(runs, entry.first, entry.last) }
  }
}

spec fn is_match<Label: Equal>(runs: [Run<Label>], first: Int, last: Int) -> Bool {
  0 <= first < last < runs.size and runs[first].label == runs[last].label
}
