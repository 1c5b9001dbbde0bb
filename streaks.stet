// Groups adjacent items into runs, bridges brief interruptions, and absorbs runs too short to
// count.

pub module

import ./core/absorbing
import ./core/bridging
import ./core/correcting
import ./core/grouping
import ./core/limits { AllLimits }
import ./core/parts { Remembered, as_runs }
import ./core/promises { is_fully_absorbed, keeps_long, keeps_protected, obeys_may_take }
import ./core/report
import ./core/run {
  covering_runs_are_in_order, covers, joins_whole_runs, measures, neighbors_differ, total_length,
}

// A length that isn't negative, in the caller's own unit.
pub type Length = run.Length

// Adjacent items with one label: { label, start, end, length, is_protected }.
pub type Run<Label> = run.Run<Label>

// Why the items couldn't be measured: negative(index) or total_too_large(index).
pub type BadLength = grouping.BadLength

// The runs of a list of items, in order. It holds their positions, and not the items themselves.
pub type Timeline<Label: Key + Copy + Owned> {
  pub readonly runs: List<Run<Label>>,
  pub readonly item_count: Size,
  remembered: Remembered<Label> = Remembered.nothing(),
}
  claim covers(@runs, @item_count)
  claim neighbors_differ(@runs)
  claim total_length(@runs) <= Int.max_value()
  claim @remembered.fits(@runs, @item_count)

// Without this, the private field would keep callers from comparing timelines.
Timeline is Equal

// The runs as a correction sees them, before it joins those that share a label.
internal spec fn Timeline.parts(self) -> [Run<Label>] { @remembered.as_runs(@runs) }

// Groups adjacent items that have equal labels. To measure a run by its number of items, pass
// `_ => 1` for length_of. A label can't be a borrow, so to label a line by itself, pass
// `line => "{line}"` for label_of.
pub fn by_key<Item, Label: Key + Copy + Owned>(
  items: [Item],
  label_of: pure fn(Item) -> Label,
  length_of: pure fn(Item) -> Int,
) -> Timeline<Label> fails BadLength {
  claim fails == (items.any(item => length_of(item) < 0) or items.sum(length_of) > Int.max_value())
  claim if succeeds {
    result.item_count == items.size and measures(result.runs, items, length_of)
  }

  claim if succeeds { not result.runs.any(run => run.is_protected) }
  claim if succeeds { result.parts() == result.runs }
  claim if succeeds {
    every run in result.runs {
      every i in run.start..run.end { label_of(items[i]) == run.label }
    }
  }

  runs = grouping.find_runs(items, index => label_of(items[index]), length_of)
  Timeline { runs, item_count: items.size }
}

// Groups items that have no labels. A run goes on for as long as belong_together(previous, next)
// is true, and the labels are numbers, counted from 0.
//
// A run that picks up where an earlier one left off gets that run's number, so that the break
// between them can be bridged. That's when the earlier run's last item and its own first item
// belong together, at most look_past runs lie between them, and none of those has that number.
pub fn by_neighbors<Item>(
  items: [Item],
  belong_together: pure fn(Item, Item) -> Bool,
  length_of: pure fn(Item) -> Int,
  look_past: Size = 1,
) -> Timeline<Int> fails BadLength {
  claim fails == (items.any(item => length_of(item) < 0) or items.sum(length_of) > Int.max_value())
  claim if succeeds {
    result.item_count == items.size and measures(result.runs, items, length_of)
  }

  claim if succeeds { not result.runs.any(run => run.is_protected) }
  claim if succeeds { result.parts() == result.runs }

  // The items are cut where the test fails, and nowhere else.
  claim if succeeds {
    every run in result.runs {
      (run.start == 0 or not belong_together(items[run.start - 1], items[run.start]))
        and every i in run.start + 1..run.end { belong_together(items[i - 1], items[i]) }
    }
  }

  // No two runs share a number by accident, which would let a real break be bridged.
  claim if succeeds {
    grouping.shares_only_resumed(result.runs, items, belong_together)
  }

  numbers = grouping.number_groups(items, belong_together, look_past)
  runs = grouping.find_runs(items, index => numbers[index], length_of)
  proof grouping.runs_are_new_or_resumed(runs, numbers, items, belong_together)
  Timeline { runs, item_count: items.size }
}

// Returns this timeline with the runs that pass the test protected, as well as any that already
// were. A protected run keeps its label however short it is, and can still take in its neighbors.
//
// If a run that a correction joined passes the test, no part of it can be relabeled from then on.
pub fn Timeline.protecting(self, should_protect: pure fn(Run<Label>) -> Bool) -> Timeline<Label> {
  claim result.item_count == @item_count and result.runs.size == @runs.size
  claim every i, run in @runs {
    result.runs[i]
      == if run.is_protected or should_protect(run) {
        Run { ..run, is_protected: true }
      } else {
        run
      }
  }

  claim parts.protects_chosen(@parts(), result.parts(), @runs, should_protect)

  proof covering_runs_are_in_order(@runs, @item_count)
  runs = @runs.map(run => Run { ..run, is_protected: run.is_protected or should_protect(run) })
  remembered = @remembered.protecting(@runs, should_protect)
  proof parts.protecting_keeps_the_fit(
    @remembered, remembered, @runs, runs, @item_count, should_protect,
  )
  Timeline { runs, item_count: @item_count, remembered }
}

// Why a correction was refused: empty, backwards, out_of_range(position), inside_run(position) or
// protected(start).
pub type BadCorrection = correcting.BadCorrection

// Returns this timeline with the items start..end in one protected run, as if they had been found
// with this label. A neighbor that already has the label becomes part of that run.
//
// The stretch may start and end wherever two runs met when the items were grouped, except inside an
// earlier correction's stretch. It can't relabel such a stretch, or a run that the caller
// protected. A neighbor that was only joined to one can still be corrected.
pub fn Timeline.correcting(self, start: Int, end: Int, label: Label) -> Timeline<Label>
    fails BadCorrection {
  claim terminates
  claim succeeds == correcting.can_correct(@parts(), start, end, label)
  claim if correcting.can_correct(@runs, start, end, label) { succeeds }
  claim if succeeds { result.item_count == @item_count }
  claim if succeeds {
    correcting.joins_only_stretch(@parts(), result.parts(), start, end)
  }

  claim if succeeds { correcting.holds_stretch(result.parts(), start, end, label) }
  claim if succeeds { correcting.holds_stretch(result.runs, start, end, label) }
  claim if succeeds { correcting.keeps_outside(@runs, result.runs, start, end) }
  claim if succeeds { keeps_protected(@parts(), result.parts()) }

  proof covering_runs_are_in_order(@runs, @item_count)
  proof correcting.whole_runs_can_be_corrected(@parts(), @runs, @item_count, start, end, label)
  corrected =
    correcting.correct_stretch(@remembered.parts_of(@runs), @item_count, start, end, label)
  runs = parts.join(corrected)
  spec after = as_runs(corrected)
  proof parts.parts_have_runs(after, runs, @item_count)
  proof correcting.joining_keeps_outside(@parts(), @runs, after, runs, @item_count, start, end)
  remembered = Remembered.of(corrected, runs)
  Timeline { runs, item_count: @item_count, remembered }
}

// One label's own limits: { minimum, bridge_under, firm_length, support }. Each is optional.
pub type Limits = limits.Limits

// An item whose label changed: { index, from, to }.
pub type Relabel<Label> = report.Relabel<Label>

pub data Cleaned<Label> {
  runs: List<Run<Label>>,
  longest: List<Run<Label>>,        // The longest of those runs for each label, longest first.
  relabeled: List<Relabel<Label>>,  // In the order of the items.
}

// Bridges the short breaks between runs with the same label, and then folds each run that's still
// shorter than minimum into a neighbor. Both go shortest first. Of equally long breaks, the one
// whose two sides have the greater total length goes first, and then the one that ends first.
// - A break is bridged if it's shorter than bridge_under, which is the minimum unless you give it.
//   Pass 0 to bridge nothing, or a minimum of 0 to absorb nothing.
// - prefer(neighbor, scrap) gives a score. The higher neighbor takes the scrap, or the earlier
//   one in a tie. Pass longer, earlier, later or a function of your own.
// - may_take(neighbor, scrap) says whether a neighbor is allowed to take a scrap, or a run in a
//   break. It sees the runs as they stand, so either may hold items that began with other labels.
// - limits gives any label limits of its own, which outrank minimum and bridge_under. If neither
//   bridge_under is given, a label's breaks go by the smaller of its minimum and the general one.
pub fn Timeline.clean(
  self,
  minimum: Length,
  bridge_under: Length? = none,
  prefer: pure fn(Run<Label>, Run<Label>) -> Int = longer,
  may_take: pure fn(Run<Label>, Run<Label>) -> Bool = any_neighbor,
  limits: Map<Label, Limits> = Map(),
) -> Cleaned<Label> {
  spec given = AllLimits {
    general_minimum: minimum,
    general_bridge_under: bridge_under,
    own: limits,
  }

  claim terminates
  claim covers(result.runs, @item_count)
  claim neighbors_differ(result.runs)
  claim joins_whole_runs(@runs, result.runs)
  claim is_fully_absorbed(result.runs, given, may_take)
  claim keeps_protected(@runs, result.runs)
  claim keeps_long(@runs, result.runs, given)
  claim obeys_may_take(@runs, result.runs, may_take)
  claim report.lists_changes(result.relabeled, @runs, result.runs, @item_count)
  claim report.are_longest(result.longest, result.runs)

  all_limits = AllLimits {
    general_minimum: minimum,
    general_bridge_under: bridge_under,
    own: limits,
  }

  var chain = bridging.bridge_breaks(@runs, all_limits, may_take)
  absorbing.absorb_scraps(edit chain, all_limits, prefer, may_take)
  runs = chain.runs()
  longest = report.longest_streaks(runs)
  relabeled = report.relabeled_items(@runs, runs, @item_count)
  Cleaned { runs, longest, relabeled }
}

// For prefer: a scrap goes to the longer of its neighbors.
pub fn longer<Label>(neighbor: Run<Label>, _scrap: Run<Label>) -> Int { neighbor.length }

// For prefer: a scrap goes to the run before it.
pub fn earlier<Label>(neighbor: Run<Label>, _scrap: Run<Label>) -> Int { -neighbor.start }

// For prefer: a scrap goes to the run after it.
pub fn later<Label>(neighbor: Run<Label>, _scrap: Run<Label>) -> Int { neighbor.start }

// For may_take: nothing is ruled out.
pub fn any_neighbor<Label>(_neighbor: Run<Label>, _scrap: Run<Label>) -> Bool { true }
