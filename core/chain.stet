// A doubly linked list of runs, so that joining some doesn't move the rest.
//
// Each run that was found has a slot. When runs are joined, the first one's slot holds the result,
// and the others are retired. So slots are always in the order of their runs.

import ./run { Run }

pub data Slot<Label> {
  run: Run<Label>,
  previous: Size?,
  next: Size,  // For the last run, this is the number of slots.
  is_live: Bool = true,
}

pub type Chain<Label: Equal + Copy + Owned> { pub readonly slots: List<Slot<Label>> }

pub fn Chain.new(runs: [Run<Label>]) -> Chain<Label> {
  slots =
    List.filled_by(runs.size, at => Slot { run: runs[at], previous: Size.of(at - 1), next: at + 1 })
  Chain { slots }
}

pub fn Chain.before(self, at: Size) -> Size? { @slots[at].previous }

pub fn Chain.after(self, at: Size) -> Size? {
  next = @slots[at].next
  if next < @slots.size { next } else { none }
}

// Makes one run of those in the live slots first..=last, with the label of the one in slot taker.
pub fn Chain.join(edit self, first: Size, last: Size, taker: Size) {
  var joined = Run { ..@slots[first].run, label: @slots[taker].run.label }
  var at = @slots[first].next
  while at <= last {
    edit slot = @slots[at]
    joined.end = slot.run.end
    joined.length += slot.run.length
    joined.is_protected = joined.is_protected or slot.run.is_protected
    slot.is_live = false
    at = slot.next
  }

  @slots[first].run = joined
  @slots[first].next = at
  if at < @slots.size { @slots[at].previous = first }
}

pub fn Chain.runs(self) -> List<Run<Label>> {
  var runs = List<Run<Label>>(), at: Size = 0
  while at < @slots.size {
    runs.push(@slots[at].run)
    at = @slots[at].next
  }

  runs
}
