// What cleaning promises of its runs. Correcting makes the first of these promises too.

import ./limits { AllLimits }
import ./run { Run, overlap }

// No item of a protected run in found has another label in cleaned, or has lost its protection.
pub spec fn keeps_protected<Label: Equal>(found: [Run<Label>], cleaned: [Run<Label>]) -> Bool {
  every run in cleaned {
    every part in found {
      if part.is_protected and overlap(part, run) { run.label == part.label and run.is_protected }
    }
  }
}

// No item of a found run that can't be a scrap or lie in a bridged break has another label in
// cleaned.
pub spec fn keeps_long<Label: Key + Copy + Owned>(
  found: [Run<Label>],
  cleaned: [Run<Label>],
  limits: AllLimits<Label>,
) -> Bool {
  every run in cleaned {
    every part in found {
      is_real = part.length >= limits.minimum(part.label) and limits.resists_bridges(part, found)
      if is_real and overlap(part, run) { run.label == part.label }
    }
  }
}

// Each found run has its own label in cleaned, or one that may_take let it be given.
pub spec fn obeys_may_take<Label: Equal>(
  found: [Run<Label>],
  cleaned: [Run<Label>],
  may_take: pure fn(Run<Label>, Run<Label>) -> Bool,
) -> Bool {
  every run in cleaned {
    every part in found {
      if overlap(part, run) { may_have_label(part, run.label, may_take) }
    }
  }
}

// The label is the part's own, or a run with that label may take one that holds the part.
pub spec fn may_have_label<Label: Equal>(
  part: Run<Label>,
  label: Label,
  may_take: pure fn(Run<Label>, Run<Label>) -> Bool,
) -> Bool {
  label == part.label or any taker: Run<Label> {
    any scrap: Run<Label> {
      taker.label == label
        and scrap.start <= part.start
        and part.end <= scrap.end
        and may_take(taker, scrap)
    }
  }
}

// Each run that's under its minimum is protected, or has no neighbor that may take it.
pub spec fn is_fully_absorbed<Label: Key + Copy + Owned>(
  runs: [Run<Label>],
  limits: AllLimits<Label>,
  may_take: pure fn(Run<Label>, Run<Label>) -> Bool,
) -> Bool {
  every i, run in runs {
    if run.length < limits.minimum(run.label) and not run.is_protected {
      (i == 0 or not may_take(runs[i - 1], run))
        and (i == runs.size - 1 or not may_take(runs[i + 1], run))
    }
  }
}
