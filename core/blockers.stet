// Finds a run that keeps a break from being bridged. A break is bridged whole or not at all, so any
// one of its runs can block it.

import ./breaks { has_no_protected }
import ./chain { Chain }
import ./limits { AllLimits }
import ./promises { may_have_label }
import ./run { Run }

// A long break can come up many times, and many can overlap. So each slot that's read on the way to
// a blocker remembers it, and it's tried first the next time. That's only a guess, since the run
// may have gone, or may not block this break.
pub type Blockers { guesses: List<Size> }

// Each slot starts out with itself as its guess. Bridging measures 2% slower if this isn't inline.
pub inline fn Blockers.new<Label: Equal + Copy + Owned>(chain: Chain<Label>) -> Blockers {
  claim result.fits(chain)

  Blockers { guesses: List<Size>.filled_by(chain.slots.size, at => at) }
}

// Returns the slot of a run that blocks the break, looking from slot start on.
pub fn Blockers.find<Label: Key + Copy + Owned>(
  edit self,
  chain: Chain<Label>,
  first: Size,
  last: Size,
  start: Size,
  limits: AllLimits<Label>,
  may_take: pure fn(Run<Label>, Run<Label>) -> Bool,
) -> Size? {
  proved require first < start <= last < chain.slots.size and chain.slots[start].is_live
  proved require chain.slots[first].run.label == chain.slots[last].run.label
  proved require @fits(chain)
  claim @fits(chain)
  claim if result is none {
    every k in start..last {
      may_have_label(chain.found[k], chain.slots[first].run.label, may_take)
    }
  }

  claim if result is none { has_no_protected(chain, start - 1, last) }
  claim if result is none {
    every k in start..last {
      not (chain.keeps_label(k) and limits.is_firm(chain.found[k]))
    }
  }

  // A stale guess never keeps a break from being bridged.
  claim if result is some(at) {
    first < at < last
      and chain.slots[at].is_live
      and blocks(chain, at, first, last, limits, may_take)
  }

  slots = chain.slots[..]
  var at = start
  while at < last {
    decreases slots.size - at
    invariant start <= at <= slots.size and (at == slots.size or slots[at].is_live)

    guess = @guesses[at]
    if at < guess < last
        and slots[guess].is_live
        and blocks(chain, guess, first, last, limits, may_take) {
      @remember(chain, start, at, guess)
      return guess
    }

    if blocks(chain, at, first, last, limits, may_take) {
      @remember(chain, start, at, at)
      return at
    }

    // A run that isn't firm holds no firm found run with its label, since none is longer than it.
    proof chain.found_runs_fit(at)
    at = slots[at].next
  }

  none
}

// Notes the blocker in each live slot in start..end.
fn Blockers.remember<Label: Equal + Copy + Owned>(
  edit self,
  chain: Chain<Label>,
  start: Size,
  end: Size,
  blocker: Size,
) {
  proved require start <= end < chain.slots.size and chain.slots[start].is_live
  proved require @fits(chain)
  claim @fits(chain)

  var at = start
  while at < end {
    decreases chain.slots.size - at
    invariant at <= chain.slots.size and (at == chain.slots.size or chain.slots[at].is_live)

    @guesses[at] = blocker
    at = chain.slots[at].next
  }
}

// The run in slot at is protected or firm, or neither side of the break may take it.
fn blocks<Label: Key + Copy + Owned>(
  chain: Chain<Label>,
  at: Size,
  first: Size,
  last: Size,
  limits: AllLimits<Label>,
  may_take: pure fn(Run<Label>, Run<Label>) -> Bool,
) -> Bool {
  proved require first < at < last < chain.slots.size

  slots = chain.slots[..]
  run = slots[at].run
  run.is_protected
    or limits.is_firm(run)
    or not (may_take(slots[first].run, run) or may_take(slots[last].run, run))
}

pub spec fn Blockers.fits<Label: Equal + Copy + Owned>(self, chain: Chain<Label>) -> Bool {
  @guesses.size == chain.slots.size
}
