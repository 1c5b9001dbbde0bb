// Bridges breaks. A break is all that lies between a run and the next run with the same label.

import ./blockers { Blockers }
import ./breaks { Break, Breaks, bounds_lengths }
import ./chain { Chain }
import ./limits { AllLimits }
import ./run { Run, are_in_order, neighbors_differ, total_length }
import ./waiting { Waiting }

// Links the runs into a chain, and bridges the breaks in it that the limits allow.
pub fn bridge_breaks<Label: Key + Copy + Owned>(
  runs: [Run<Label>],
  limits: AllLimits<Label>,
  may_take: pure fn(Run<Label>, Run<Label>) -> Bool,
) -> Chain<Label> {
  proved require neighbors_differ(runs) and are_in_order(runs)
  proved require total_length(runs) <= Int.max_value()
  claim result.found == runs and result.obeys(may_take)
  claim every k, run in runs {
    if limits.resists_bridges(run, runs) { result.keeps_label(k) }
  }

  var chain = Chain.new(runs), breaks = Breaks.new(runs, limits)
  var blockers = Blockers.new(chain), waiting = Waiting.new(runs)
  for at in 0..runs.size { breaks.enqueue_after(chain, at) }

  while breaks.pop() is some(next) {
    decreases (chain.run_count(), breaks.queue.size)
    invariant chain.found == runs and breaks.follows(chain) and identical(breaks.limits, limits)
    invariant breaks.tracks_live_runs(chain) and chain.obeys(may_take)
    invariant bounds_lengths(breaks.queue, chain)
    invariant blockers.fits(chain) and waiting.found == runs
    invariant every k, run in runs {
      if limits.resists_bridges(run, runs) { chain.keeps_label(k) }
    }

    if not next.is_current(chain) { continue }
    Break { first, last, .. } = next
    start = chain.slots[first].next
    if blockers.find(chain, first, last, start, limits, may_take) is some(blocker) {
      waiting.note_refusal(chain, next, blocker)
      continue
    }

    // A bridge changes the runs in its break, so those that they blocked get another look.
    woken = waiting.wake(chain, first, last)
    breaks.bridge(edit chain, first, last)
    breaks.enqueue_around(chain, first)
    waiting.retry(chain, woken, first, edit breaks, edit blockers, may_take)
  }

  chain
}
