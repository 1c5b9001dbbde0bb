// A doubly linked list of runs, so that joining some doesn't move the rest.
//
// Each run that was found has a slot. When runs are joined, the first one's slot holds the result,
// and the others are retired. So slots are always in the order of their runs.

import ./promises { keeps_protected, may_have_label }
import ./run {
  Length, Run, are_in_order, covers, is_joined, joins_whole_runs, lengths_add_up, neighbors_differ,
  overlap, total_length,
}

pub data Slot<Label> {
  run: Run<Label>,
  previous: Size?,
  next: Size,  // For the last run, this is the number of slots.
  is_live: Bool = true,
}

// In a proof, a list of bare Texts could hold one that's too long to be a Text, and so couldn't be
// passed to code. A record's field always fits its type.
pub data Tag<Label> { label: Label }

pub type Chain<Label: Equal + Copy + Owned> {
  pub readonly slots: List<Slot<Label>>,
  pub readonly found: ProofOnly<List<Run<Label>>>,
  pub readonly labels: ProofOnly<List<Tag<Label>>>,  // The label that each found run goes by now.
}
  claim total_length(@found) <= Int.max_value()
  claim @labels.size == @found.size and labels_found_runs(@slots, @labels) and are_in_order(@found)
  claim @slots.size == @found.size and (@slots.size == 0 or @slots[0].is_live)
  claim links_forward(@slots) and links_back(@slots) and skips_only_retired(@slots)
  claim holds_found_runs(@slots, @found) and protects_found_runs(@slots, @found)

pub fn Chain.new(runs: [Run<Label>]) -> Chain<Label> {
  proved require neighbors_differ(runs) and are_in_order(runs)
  proved require total_length(runs) <= Int.max_value()
  claim result.found == runs
  claim every at in 0..runs.size { result.labels[at].label == runs[at].label }
  claim every at in 0..runs.size { result.slots[at].run == runs[at] }

  slots =
    List.filled_by(runs.size, at => Slot { run: runs[at], previous: Size.of(at - 1), next: at + 1 })
  Chain {
    slots,
    found: proof_only(runs),
    labels: proof_only(runs.map(run => Tag { label: run.label })),
  }
}

pub fn Chain.before(self, at: Size) -> Size? {
  proved require at < @slots.size

  @slots[at].previous
}

pub fn Chain.after(self, at: Size) -> Size? {
  proved require at < @slots.size

  next = @slots[at].next
  if next < @slots.size { next } else { none }
}

// The total length of the runs in two live slots.
pub fn Chain.length_of_both(self, first: Size, last: Size) -> Length {
  proved require first < last < @slots.size and @slots[first].is_live and @slots[last].is_live

  proof @two_runs_fit(first, last)
  @slots[first].run.length + @slots[last].run.length
}

// Makes one run of those in the live slots first..=last, with the label of the one in slot taker.
pub fn Chain.join(edit self, first: Size, last: Size, taker: Size) {
  proved require first <= taker <= last < @slots.size
  proved require @slots[first].is_live and @slots[taker].is_live and @slots[last].is_live
  proved require @can_join(first, last, @slots[taker].run.label)
  claim @found == old @found
  claim if first < last { @run_count() < (old self).run_count() }
  claim @slots[first].run.label == (old @slots)[taker].run.label
  claim @slots[first].run.length >= (old @slots)[first].run.length
  claim @slots[first].next == (old @slots)[last].next
  claim every k, now in @labels {
    now.label
      == if first <= k < @slots[first].next {
        @slots[first].run.label
      } else {
        (old @labels)[k].label
      }
  }

  claim every k in 0..@slots.size {
    @slots[k].is_live == ((old @slots)[k].is_live and not (first < k <= last))
  }

  claim every k in 0..@slots.size {
    k == first or (@slots[k].run == (old @slots)[k].run and @slots[k].next == (old @slots)[k].next)
  }

  joined = @joined_run(first, last, taker)
  next = @slots[last].next
  retire_after(edit @slots, first, last)
  @labels = proof_only(
    range_list(0, @labels.size)
      .map(k => if first <= k < next { Tag { label: joined.label } } else { @labels[k] })
  )
  @slots[first].run = joined
  @slots[first].next = next
  if next < @slots.size { @slots[next].previous = first }
}

// Each user's release searches for these proofs afresh, so join's two loops are kept apart, where
// they're easy to prove for any label.
fn Chain.joined_run(self, first: Size, last: Size, taker: Size) -> Run<Label> {
  proved require first <= taker <= last < @slots.size
  proved require @slots[first].is_live and @slots[taker].is_live and @slots[last].is_live
  proved require @can_join(first, last, @slots[taker].run.label)
  claim result.label == @slots[taker].run.label and result.length >= @slots[first].run.length
  claim result.start == @found[first].start and result.end == @found[@slots[last].next - 1].end
  claim is_joined(result, @found, first, @slots[last].next)
  claim every k in first..@slots[last].next {
    if @found[k].is_protected { result.is_protected and result.label == @found[k].label }
  }

  var joined = Run { ..@slots[first].run, label: @slots[taker].run.label }
  var at = @slots[first].next
  while at <= last {
    decreases @slots.size - at
    invariant first < at <= @slots[last].next and (at == @slots.size or @slots[at].is_live)
    invariant joined.start == @found[first].start and joined.end == @found[at - 1].end
    invariant joined.length == total_length(@found[first..at])
    invariant joined.is_protected == any k in first..at { @found[k].is_protected }

    // Protection passes to the joined run, so no later join can relabel a protected found run.
    invariant every k in first..at {
      if @found[k].is_protected { joined.is_protected and joined.label == @found[k].label }
    }

    // The sum can't overflow, since it's no more than the total.
    proof lengths_add_up(@found, first, at, @slots[at].next)
    prove is_joined(@slots[at].run, @found, at, @slots[at].next)
    slot = @slots[at]
    joined.end = slot.run.end
    joined.length += slot.run.length
    joined.is_protected = joined.is_protected or slot.run.is_protected
    at = slot.next
  }

  // The taker's label is that of one of its found runs.
  prove is_joined(@slots[taker].run, @found, taker, @slots[taker].next)
  joined
}

// Retires the live slots that come after first, up to and including last.
fn retire_after<Label: Equal>(edit slots: List<Slot<Label>>, first: Size, last: Size) {
  proved require first <= last < slots.size and slots[first].is_live and slots[last].is_live
  proved require links_forward(slots) and skips_only_retired(slots)
  claim slots.size == (old slots).size
  claim every k, slot in old slots {
    slots[k] == Slot { ..slot, is_live: slot.is_live and not (first < k <= last) }
  }

  claim if first < last { live_count(slots) < live_count(old slots) }

  spec before = slots
  var at = slots[first].next
  while at <= last {
    decreases slots.size - at
    invariant slots.size == before.size and first < at <= before[last].next
    invariant at == before.size or before[at].is_live

    // The slots that have been passed are retired, and nothing else has changed.
    invariant every k in 0..before.size {
      slots[k] == Slot { ..before[k], is_live: before[k].is_live and not (first < k < at) }
    }

    // At least one run goes, which is why cleaning ends.
    invariant live_count(slots) <= live_count(before) - if at > before[first].next { 1 } else { 0 }

    slots[at].is_live = false
    at = slots[at].next
  }
}

pub fn Chain.runs(self) -> List<Run<Label>> {
  spec item_count = @found.last()?.end else 0
  proved require covers(@found, item_count)
  claim covers(result, item_count) and neighbors_differ(result)
  claim joins_whole_runs(@found, result) and keeps_protected(@found, result)
  claim every k, found_run in @found {
    every run in result {
      if overlap(found_run, run) { run.label == @labels[k].label }
    }
  }

  claim every i in 1..result.size { @has_neighbors(result[i - 1], result[i]) }

  var runs = List<Run<Label>>(), at: Size = 0
  while at < @slots.size {
    decreases @slots.size - at
    invariant at <= @slots.size and (at == @slots.size or @slots[at].is_live)
    invariant if at < @slots.size and runs.size > 0 {
      @slots[at].previous is some(previous) and runs[runs.size - 1] == @slots[previous].run
    }

    runs.push(@slots[at].run)
    at = @slots[at].next
  }

  runs
}

// The run that was found at k still goes by its own label.
pub spec fn Chain.keeps_label(self, k: Int) -> Bool { @labels[k].label == @found[k].label }

pub spec fn Chain.obeys(self, may_take: pure fn(Run<Label>, Run<Label>) -> Bool) -> Bool {
  every k, found_run in @found { may_have_label(found_run, @labels[k].label, may_take) }
}

pub spec fn Chain.run_count(self) -> Int { live_count(@slots) }

spec fn live_count<Label>(slots: [Slot<Label>]) -> Int { slots.count(slot => slot.is_live) }

pub spec fn Chain.has_neighbors(self, earlier: Run<Label>, later: Run<Label>) -> Bool {
  any slot in @slots {
    slot.is_live
      and slot.run == earlier
      and slot.next < @slots.size
      and @slots[slot.next].run == later
  }
}

// Giving this label to the runs in first..=last would relabel no protected run, and wouldn't put
// it beside a run that has the same one.
pub spec fn Chain.can_join(self, first: Size, last: Size, label: Label) -> Bool {
  every k in 0..@slots.size {
    slot = @slots[k]
    if not slot.is_live {
      true
    } else if first <= k <= last {
      not slot.run.is_protected or slot.run.label == label
    } else if slot.next == first or slot.previous == last {
      slot.run.label != label
    } else {
      true
    }
  }
}

// Each live slot links to a later one, which links back to it and has another label.
spec fn links_forward<Label: Equal>(slots: [Slot<Label>]) -> Bool {
  every at, slot in slots {
    if slot.is_live {
      at < slot.next <= slots.size
        and if slot.next < slots.size {
          next = slots[slot.next]
          next.is_live and next.previous == at and next.run.label != slot.run.label
        }
    }
  }
}

spec fn links_back<Label>(slots: [Slot<Label>]) -> Bool {
  every at, slot in slots {
    if slot.is_live {
      if slot.previous is some(previous) {
        previous < at and slots[previous].is_live and slots[previous].next == at
      } else {
        at == 0
      }
    }
  }
}

spec fn skips_only_retired<Label>(slots: [Slot<Label>]) -> Bool {
  every at, slot in slots {
    every k in 0..slots.size {
      if slot.is_live and at < k < slot.next { not slots[k].is_live }
    }
  }
}

// A live slot's run is made of the found runs from its own slot up to the next live one.
spec fn holds_found_runs<Label: Equal>(slots: [Slot<Label>], found: [Run<Label>]) -> Bool {
  every at, slot in slots {
    if slot.is_live {
      at < slot.next <= found.size
        and slot.run.start == found[at].start
        and slot.run.end == found[slot.next - 1].end
        and is_joined(slot.run, found, at, slot.next)
    }
  }
}

spec fn labels_found_runs<Label: Equal>(slots: [Slot<Label>], labels: [Tag<Label>]) -> Bool {
  every at, slot in slots {
    every k, now in labels {
      if slot.is_live and at <= k < slot.next { now.label == slot.run.label }
    }
  }
}

spec fn protects_found_runs<Label: Equal>(slots: [Slot<Label>], found: [Run<Label>]) -> Bool {
  every at, slot in slots {
    every k, found_run in found {
      if slot.is_live and at <= k < slot.next and found_run.is_protected {
        slot.run.is_protected and slot.run.label == found_run.label
      }
    }
  }
}

pub proof fn Chain.found_runs_fit(self, at: Size) {
  require at < @slots.size and @slots[at].is_live
  claim every k in at..@slots[at].next {
    run = @slots[at].run
    run.start <= @found[k].start and @found[k].end <= run.end and @found[k].length <= run.length
  }
}

// Two runs hold separate shares of the total, so their sum can't overflow.
proof fn Chain.two_runs_fit(self, first: Size, last: Size) {
  require first < last < @slots.size and @slots[first].is_live and @slots[last].is_live
  claim @slots[first].run.length + @slots[last].run.length <= Int.max_value()

  prove is_joined(@slots[first].run, @found, first, @slots[first].next)
  prove is_joined(@slots[last].run, @found, last, @slots[last].next)

  // The first run lies in found[first..last], and the second comes straight after that.
  lengths_add_up(@found, first, @slots[first].next, last)
  lengths_add_up(@found, first, last, @slots[last].next)
}
