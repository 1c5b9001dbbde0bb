// What cleaning promises of its runs. Correcting makes the first of these promises too.

import ./limits { AllLimits }
import ./run { Run, overlap }

// No item of a protected run in before has another label in after, or has lost its protection.
pub spec fn keeps_protected<Label: Equal>(before: [Run<Label>], after: [Run<Label>]) -> Bool {
  every run in after {
    every earlier in before {
      if earlier.is_protected and overlap(earlier, run) {
        run.label == earlier.label and run.is_protected
      }
    }
  }
}

// No item of a found run that can't be a scrap or lie in a bridged break has another label in
// cleaned.
pub spec fn keeps_long<Label: Key + Copy + Owned>(
  found: [Run<Label>],
  cleaned: [Run<Label>],
  limits: AllLimits<Label>,
) -> Bool {
  every run in cleaned {
    every found_run in found {
      is_real = found_run.length >= limits.minimum(found_run.label)
        and limits.resists_bridges(found_run, found)
      if is_real and overlap(found_run, run) { run.label == found_run.label }
    }
  }
}

// Each found run has its own label in cleaned, or one that may_take let it be given.
pub spec fn obeys_may_take<Label: Equal>(
  found: [Run<Label>],
  cleaned: [Run<Label>],
  may_take: pure fn(Run<Label>, Run<Label>) -> Bool,
) -> Bool {
  every run in cleaned {
    every found_run in found {
      if overlap(found_run, run) { may_have_label(found_run, run.label, may_take) }
    }
  }
}

// The label is the found run's own, or a run with that label may take one that holds it.
pub spec fn may_have_label<Label: Equal>(
  found_run: Run<Label>,
  label: Label,
  may_take: pure fn(Run<Label>, Run<Label>) -> Bool,
) -> Bool {
  label == found_run.label or any taker: Run<Label> {
    any scrap: Run<Label> {
      taker.label == label
        and scrap.start <= found_run.start
        and found_run.end <= scrap.end
        and may_take(taker, scrap)
    }
  }
}

// Each run that's under its minimum is protected, or has no neighbor that may take it.
pub spec fn is_fully_absorbed<Label: Key + Copy + Owned>(
  runs: [Run<Label>],
  limits: AllLimits<Label>,
  may_take: pure fn(Run<Label>, Run<Label>) -> Bool,
) -> Bool {
  every i, run in runs {
    if run.length < limits.minimum(run.label) and not run.is_protected {
      (i == 0 or not may_take(runs[i - 1], run))
        and (i == runs.size - 1 or not may_take(runs[i + 1], run))
    }
  }
}
