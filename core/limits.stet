// Works out which limits apply to a label, from its own and the general ones.

import ./run { Length, Run }

// One label's own limits. Any of them can be left unsaid.
pub data Limits {
  // A run with this label is a scrap if it's shorter than this.
  minimum: Length? = none,

  // A break between two runs with this label is short if it's under this.
  bridge_under: Length? = none,

  // A run with this label that reaches this length blocks any break that it lies in.
  firm_length: Length? = none,

  // A break between two runs with this label is only bridged if they reach this length together.
  support: Length = 0,
}

// All the limits that one cleaning goes by.
pub data AllLimits<Label: Key + Copy + Owned> {
  general_minimum: Length,
  general_bridge_under: Length?,
  own: read Map<Label, Limits>,
}

inline fn AllLimits.own_of(self, label: Label) -> Limits {
  // This is asked several times for each run, so a caller who gives no limits is spared the lookup.
  if @own.is_empty() { return Limits {} }
  @own.get(label) else Limits {}
}

pub fn AllLimits.minimum(self, label: Label) -> Length {
  @own_of(label).minimum else @general_minimum
}

pub fn AllLimits.bridge_under(self, label: Label) -> Length {
  claim result == @given_break_limit(label)

  // A large minimum for one label mustn't let its blips bridge over another label's real runs.
  @own_of(label).bridge_under else @general_bridge_under else min(@minimum(label), @general_minimum)
}

pub fn AllLimits.support(self, label: Label) -> Length {
  claim result == @given_support(label)

  @own_of(label).support
}

pub fn AllLimits.is_firm(self, run: Run<Label>) -> Bool {
  @own_of(run.label).firm_length is some(firm_length) and run.length >= firm_length
}

// These two say which limit applies, without the lookups above. A `proved require` has to use them:
// if it calls ordinary code, every proof of cleaning supposes that the call returns, and a caller
// with a `must` line can't rely on such a proof.
pub spec fn AllLimits.given_break_limit(self, label: Label) -> Int {
  if @own.get(label) is some(own) and own.bridge_under is some(length) { return length }
  if @general_bridge_under is some(length) { return length }
  if @own.get(label) is some(own) and own.minimum is some(length) and length < @general_minimum {
    return length
  }

  @general_minimum
}

pub spec fn AllLimits.given_support(self, label: Label) -> Int {
  if @own.get(label) is some(own) { own.support } else { 0 }
}

// The run is firm, or too long to lie in a short break of any other label that was found.
pub spec fn AllLimits.resists_bridges(self, run: Run<Label>, found: [Run<Label>]) -> Bool {
  @is_firm(run) or every side in found {
    side.label == run.label or run.length >= @given_break_limit(side.label)
  }
}
