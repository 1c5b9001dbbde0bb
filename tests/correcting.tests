import random
import streaks { BadCorrection, Limits, Run, Timeline }
import ./days { commute_limits, day, expect_cleaned, shown }

test "a cleaned drive is corrected to a bus ride, and the first timeline is left as it was" {
  found = day("s30 w2 d10 s6 d8 w2 s30")
  runs = found.clean(3, limits: commute_limits).runs
  drive = runs[2]
  expect (runs.size, drive.label, drive.start, drive.end) == (5, 'd', 2, 5)

  corrected = found.correcting(drive.start, drive.end, 'b')
  expect shown(corrected.runs) == "s30 w2 b24! w2 s30"

  cleaned = corrected.clean(3, limits: commute_limits)
  expect cleaned.runs == corrected.runs and cleaned.relabeled.is_empty()
  expect shown(cleaned.longest) == "s30 b24! w2"
  expect shown(found.runs) == "s30 w2 d10 s6 d8 w2 s30"
}

test "a short run stays once it's corrected or confirmed" {
  label = each('w', 's')
  cleaned = day("d10 s1 d10").correcting(1, 2, label).clean(3)
  expect_cleaned(cleaned, "d10 {label}1! d10", [])
}

test "a corrected run can take a scrap, and only the scrap is reported" {
  cleaned = day("s9 w1 d12 s9").correcting(2, 3, 'b').clean(3)
  expect_cleaned(cleaned, "s9 b13! s9", [(1, 'w', 'b')])
}

test "a corrected run goes by its new label's limits" {
  corrected = day("b9 s4 d4 w9").correcting(2, 3, 'b')
  expect shown(corrected.clean(3).runs) == "b9 s4 b4! w9"

  cleaned = corrected.clean(3, limits: Map.of_pairs([('b', Limits { bridge_under: 5 })]))
  expect_cleaned(cleaned, "b17! w9", [(1, 's', 'b')])
}

test "corrections can follow one another, in either order" {
  found = day("d5 w5 s5 d5")
  expect shown(found.correcting(0, 1, 'b').correcting(3, 4, 'c').runs) == "b5! w5 s5 c5!"
  expect shown(found.correcting(3, 4, 'c').correcting(0, 1, 'b').runs) == "b5! w5 s5 c5!"
}

test "the whole timeline can be corrected, even if it's as long as a length can be" {
  expect shown(day("d5 w5 s5 d5").correcting(0, 4, 'b').runs) == "b20!"
  most = Int.max_value()
  expect shown(day("d{most - 1} w0 s1").correcting(0, 3, 'b').runs) == "b{most}!"
}

test "a stretch joins the neighbors that already have its label" {
  found = day("b1 d2 w4 b8")
  expect shown(found.correcting(1, 2, 'b').runs) == "b3! w4 b8"
  expect shown(found.correcting(2, 3, 'b').runs) == "b1 d2 b12!"
  expect shown(found.correcting(1, 3, 'b').runs) == "b15!"
  expect shown(found.correcting(1, 2, 'b').correcting(0, 1, 'c').runs) == "c1! b2! w4 b8"
}

test "a neighbor that a correction joined can still be corrected" {
  found = day("d10 b1 w20")
  expect found.clean(3).runs.map(run => (run.start, run.end)) == [(0, 1), (1, 3)]

  joined = found.correcting(0, 1, 'b')
  expect shown(joined.runs) == "b11! w20"

  corrected = joined.correcting(1, 3, 'c')
  expect shown(corrected.runs) == "b10! c21!"
  expect corrected.runs == found.correcting(1, 3, 'c').correcting(0, 1, 'b').runs
  expect_cleaned(corrected.clean(3), "b10! c21!", [])
}

test "two runs can swap their labels, in either order" {
  found = day("d10 w10")
  expect shown(found.correcting(0, 1, 'w').correcting(1, 2, 'd').runs) == "w10! d10!"
  expect shown(found.correcting(1, 2, 'd').correcting(0, 1, 'w').runs) == "w10! d10!"
}

test "in a joined run, only the earlier stretch is closed to correction" {
  joined = day("b5 d5 w5 s5").correcting(1, 3, 'b')
  expect shown(joined.runs) == "b15! s5"
  expect shown(joined.correcting(0, 1, 'c').runs) == "c5! b10! s5"
  expect joined.correcting(0, 3, 'c') fails :protected(1)
  expect joined.correcting(2, 4, 'c') fails :inside_run(2)
}

test "cleaning never relabels a neighbor that was joined" {
  cleaned = day("d9 b1 w0 d9").correcting(2, 3, 'b').clean(3)
  expect_cleaned(cleaned, "d9 b1! d9", [])
}

test "a neighbor that the caller protected can't be corrected, whether it's joined before or after" {
  found = day("b5 d5 w5 s5")
  before = found.protecting(run => run.label == 'b').correcting(1, 3, 'b')
  after = found.correcting(1, 3, 'b').protecting(run => run.label == 'b')
  expect before.correcting(0, 1, 'c') fails :protected(0)
  expect after.correcting(0, 1, 'c') fails :protected(0)

  // The stretch lies in a protected run only if that was protected after it was joined.
  expect before.correcting(1, 3, 'c') fails :protected(1)
  expect after.correcting(1, 3, 'c') fails :protected(0)
}

test "a refusal names where a protected run starts, even after a stretch that overlaps it" {
  pinned = day("s5 b5 d5 w5").correcting(2, 3, 'b').protecting(run => run.label == 'b')
  expect pinned.correcting(2, 4, 'b').correcting(2, 4, 'c') fails :protected(1)
  expect pinned.correcting(0, 2, 'b').correcting(2, 3, 'c') fails :protected(1)
}

test "protecting other runs leaves a joined neighbor open to correction" {
  joined = day("b5 d5 s5").correcting(1, 2, 'b').protecting(run => run.label == 's')
  expect shown(joined.correcting(0, 1, 'c').runs) == "c5! b5! s5!"
  expect joined.correcting(2, 3, 'c') fails :protected(2)
}

test "protecting doesn't ask about a stretch that joined nothing" {
  corrected = day("b5 d5 s5").correcting(1, 2, 'b').correcting(2, 3, 'x')
  asked =
    corrected.protecting(run => if run.label == 'x' { panic("an unknown label") } else { true })
  expect asked.runs == corrected.runs
}

test "timelines can be compared, and be keys" {
  found = day("b5 d5 s5")
  expect found.correcting(0, 1, 'b') == found.protecting(run => run.start == 0)
  joined = found.correcting(1, 2, 'b')
  expect Set.of([found, joined, joined.correcting(1, 2, 'b')]).size == 2
}

test "timelines with the same runs are only equal if they'd answer a correction alike" {
  joined = day("b5 d5 s5").correcting(1, 2, 'b')
  whole = day("b5 d5 s5").correcting(0, 2, 'b')
  expect shown(joined.runs) == "b10! s5" and whole.runs == joined.runs
  expect joined != whole
  expect shown(joined.correcting(0, 1, 'c').runs) == "c5! b5! s5"
  expect whole.correcting(0, 1, 'c') fails :inside_run(1)
  expect joined.correcting(0, 2, 'b') == whole
}

test "a stretch that isn't some whole runs is refused" {
  found = day("d5 d5 w5")
  expect found.correcting(0, 1, 'b') fails :inside_run(1)
  expect found.correcting(1, 3, 'b') fails :inside_run(1)
  expect found.correcting(2, 2, 'b') fails :empty
  expect found.correcting(3, 2, 'b') fails :backwards
  expect found.correcting(2, 4, 'b') fails :out_of_range(4)
  expect found.correcting(-1, 2, 'b') fails :out_of_range(-1)
  expect shown(found.correcting(0, 2, 'b').runs) == "b10! w5"
}

test "a timeline with no items can't be corrected" {
  expect day("").correcting(0, 0, 'b') fails :empty
  expect day("").correcting(1, 0, 'b') fails :backwards
  expect day("").correcting(0, 1, 'b') fails :out_of_range(1)
  expect day("").correcting(-1, 0, 'b') fails :out_of_range(-1)
}

test "a stretch can only hold a protected run if that keeps its label" {
  found = day("d5 w1 s5").protecting(run => run.label == 'w')
  expect found.correcting(each(0, 1), each(2, 3), 'b') fails :protected(1)
  expect shown(found.correcting(0, 3, 'w').runs) == "w11!"
  expect shown(found.correcting(0, 1, 'b').runs) == "b5! w1! s5"
}

test "a last run that's protected can only be relabeled by correcting it first" {
  found = day("s9 d10 w1 d10")
  pinned = found.protecting(run => run.end == 4)
  expect pinned.correcting(1, 4, 'b') fails :protected(3)
  expect shown(pinned.correcting(1, 4, 'd').runs) == "s9 d21!"
  expect shown(found.correcting(1, 4, 'b').protecting(run => run.end == 4).runs) == "s9 b21!"
}

test "a correction that's wrong in two ways is refused for the first" {
  found = day("d5 d5 w5 w5").protecting(run => run.label == 'w')
  expect found.correcting(9, 9, 'b') fails :empty
  expect found.correcting(9, -1, 'b') fails :backwards
  expect found.correcting(-1, 9, 'b') fails :out_of_range(-1)
  expect found.correcting(1, 9, 'b') fails :out_of_range(9)
  expect found.correcting(1, 3, 'b') fails :inside_run(1)
  expect found.correcting(2, 3, 'b') fails :inside_run(3)
}

test "a correction can be repeated or widened, but not overruled" {
  corrected = day("d5 w5 s5").correcting(1, 2, 'b')
  expect corrected.correcting(1, 2, 'b').runs == corrected.runs
  expect shown(corrected.correcting(1, 3, 'b').runs) == "d5 b10!"
  expect corrected.correcting(1, 2, each('c', 'w')) fails :protected(1)
}

test "a refusal says why" {
  expect "{BadCorrection.empty}" == "the stretch is empty"
  expect "{BadCorrection.backwards}" == "the stretch ends before it starts"
  expect "{BadCorrection.out_of_range(4)}" == "position 4 is outside the timeline"
  expect "{BadCorrection.inside_run(1)}" == "position 1 is in the middle of a run"
  expect "{BadCorrection.protected(2)}"
    == "the run at position 2 is protected, and has another label"
}

fn readings(values: [Int]) -> streaks.Timeline<Int> {
  streaks.by_neighbors(values, (a, b) => (a - b).abs() <= 1, _ => 1)
}

test "the numbers from a neighbor test can be corrected" {
  found = readings([20, 21, 95, 22, 23])
  expect found.runs.map(run => run.label) == [0, 1, 0]
  cleaned = found.correcting(2, 3, 7).clean(2)
  expect cleaned.runs.map(run => run.label) == [0, 7, 0] and cleaned.relabeled.is_empty()
}

test "a stretch that's given a number in use matches the runs that have it" {
  cleaned = readings([20, 21, 95, 50, 51]).correcting(3, 5, 0).clean(0, bridge_under: 2)
  expect cleaned.runs.map(run => (run.label, run.length)) == [(0, 5)]
}

test "a label can be a text" {
  legs: List<Text> = ["walk", "drive", "drive"]
  corrected = streaks.by_key(legs, leg => leg, _ => 1).correcting(1, 3, "bus")
  expect corrected.runs.map(run => run.label) == ["walk", "bus"]
}

data Correction { start: Int, end: Int, label: Char }

fn draw_label(edit rng: random.Rng) -> Char { Char("sdw"[rng.below(3)]) }

// Few labels and short runs, so that most corrections join a neighbor.
fn draw_day(edit rng: random.Rng) -> Timeline<Char> {
  legs = List<Text>.filled_by(rng.below(16), _ => "{draw_label(edit rng)}{rng.below(8)}")
  pinned = rng.below(16)
  day(legs.join(" ")).protecting(run => run.start == pinned)
}

// Corrections that don't overlap, each of which could be made alone.
fn draw_corrections(edit rng: random.Rng, timeline: Timeline<Char>) -> List<Correction> {
  var corrections = List<Correction>(), start = 0
  while start < timeline.item_count {
    next = Correction { start, end: start + 1 + rng.below(3), label: draw_label(edit rng) }
    _ = timeline.correcting(next.start, next.end, next.label) catch _ {
      start += 1
      continue
    }

    if rng.below(4) > 0 { corrections.push(next) }
    start = next.end
  }

  corrections
}

fn corrected_by(timeline: Timeline<Char>, corrections: [Correction]) -> Timeline<Char> {
  var corrected = timeline
  for next in corrections {
    corrected = corrected.correcting(next.start, next.end, next.label)
  }

  corrected
}

test "corrections that don't overlap can be made in any order, and give the same timeline" {
  var rng = random.new(27)
  for _ in 0..1000 {
    // The later rounds start from a timeline that's been corrected already.
    var timeline = draw_day(edit rng)
    for _ in 0..3 {
      var corrections = draw_corrections(edit rng, timeline)
      in_order = corrected_by(timeline, corrections)
      rng.shuffle(edit corrections)
      expect corrected_by(timeline, corrections) == in_order
      timeline = corrected_by(timeline, corrections.first_items(2))
    }
  }
}

test "confirming one cleaned run can erase the next, unless that's confirmed too" {
  found = day("d20 w1 s6 d3 w10")
  expect shown(found.clean(3, limits: commute_limits).runs) == "d21 s6 w13"

  drive = found.correcting(0, 2, 'd')
  expect shown(drive.clean(3, limits: commute_limits).runs) == "d30! w10"
  expect shown(drive.correcting(2, 3, 's').clean(3, limits: commute_limits).runs) == "d21! s6! w13"
}

test "confirming every cleaned run, in any order, keeps the day as it was shown" {
  var rng = random.new(6)
  limits = each(commute_limits, Map<Char, Limits>())
  for _ in 0..1000 {
    found = draw_day(edit rng)
    timeline = corrected_by(found, draw_corrections(edit rng, found).first_items(rng.below(3)))
    before = timeline.clean(3, limits: limits)
    var confirmations =
      before.runs.map(run => Correction { start: run.start, end: run.end, label: run.label })
    rng.shuffle(edit confirmations)
    after = corrected_by(timeline, confirmations).clean(3, limits: limits)
    expect after.runs == before.runs.map(run => Run { ..run, is_protected: true })
    expect after.relabeled.is_empty()
  }
}
