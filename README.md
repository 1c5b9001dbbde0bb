# streaks
A Stet package that groups adjacent items into runs, bridges brief interruptions, and absorbs runs too short to count. When a phone labels one minute of a drive as walking, it gives you back the whole drive.

Add it to your project with `stet add DIR local/streaks`, where DIR is this folder.

```stet
import local/streaks

type Activity = still | walking | driving
data Leg { activity: Activity, minutes: Int }

fn main() {
  legs = [
    Leg { activity: :walking, minutes: 6 },
    Leg { activity: :still, minutes: 2 },
    Leg { activity: :driving, minutes: 20 },
    Leg { activity: :walking, minutes: 1 },
    Leg { activity: :driving, minutes: 15 },
  ]

  timeline = streaks.by_key(legs, leg => leg.activity, leg => leg.minutes)
  cleaned = timeline.clean(minimum: 3)
  for run in cleaned.runs { Console.print("{run.label} for {run.length} minutes") }
  for change in cleaned.relabeled { Console.print("leg {change.index} was {change.from}") }
}
```
```text
walking for 6 minutes
driving for 38 minutes
leg 1 was still
leg 3 was walking
```

demo/main.stet is a longer example. `stet build demo/main.stet -o tmp/demo` builds it.

## Finding runs
| Call | What it does |
|-|-|
| `by_key(items, label_of, length_of)` | Groups adjacent items that have equal labels. See [what can be a label](#what-can-be-a-label). |
| `by_neighbors(items, belong_together, length_of, look_past = 1)` | Keeps a run going while `belong_together(previous, next)` is true, and labels the runs with numbers. |
| `timeline.protecting(test)` | Returns a timeline in which the runs that pass the test can't be relabeled. |
| `timeline.correcting(start, end, label)` | Returns a timeline in which that stretch is [corrected by hand](#correcting-a-stretch-by-hand). |

Each returns a `Timeline`, whose `runs` you can read. A `Run` has a `label`, the positions `start..end`, a `length` and `is_protected`, and `run.items(items)` is its slice of your items. A Timeline also has a private field, so a pattern that takes one apart has to end in `..`, as `Timeline { runs, .. }` does.

A length is an Int in any unit, and `_ => 1` counts items. Grouping fails with `BadLength` if one is negative, or if their total doesn't fit in an Int.

With `by_neighbors`, a run that picks up where an earlier one left off gets that run's number, if at most `look_past` runs lie between them and none of those has that number. So if close readings belong together, `20 21 95 22` makes the runs 0, 1 and 0, and the spike can be bridged.

### What can be a label
A label's type has to be `Key + Copy + Owned`: it can be a Map's key, it can be copied, and it holds no borrow. So an integer, a Bool, a Char or a Text will do, and so will a variant, record, tuple, list or optional that's made of those. A float, a Map or a Set won't, and nor will a `Str`, a slice, a `read T` or anything that holds one.

The lines of a text are Strs. To label each by itself, make a Text of it with `"{line}"`:

```stet
import local/streaks

fn main() {
  lines = "d\nd\nw\nd".lines()
  timeline = streaks.by_key(lines, line => "{line}", _ => 1)
  for run in timeline.runs { Console.print("{run.label} {run.length}") }
}
```
```text
d 2
w 1
d 1
```

## Cleaning them
`timeline.clean(minimum)` does two things, each shortest first:
1. It bridges each short *break*, which is all that lies between two runs with the same label.
2. It folds each *scrap*, a run that's still shorter than `minimum`, into a neighbor.

Of equally long breaks, the one whose two *sides*, the matching runs, have the greater total length goes first. So with a minimum of 3, `ddddwwdwdddd` is one drive. A side counts at the length that it has by then, and if the totals are equal too, the break that ends first goes first.

Long sides never outrank a shorter break, so two blips close together can still join into a run that's long enough to keep. With a minimum of 3, `ddddwwdwwdddd` becomes `dddd wwwww dddd`. To stop that, have `may_take` ask for `neighbor.length >= 3`, though a list with no run that long is then left as it is.

| Option | Default | Meaning |
|-|-|-|
| `bridge_under` | the minimum | A break shorter than this is bridged. Pass 0 to bridge nothing, or a minimum of 0 to bridge and do no more. A label's own limits outrank both. |
| `prefer` | `streaks.longer` | Which neighbor takes a scrap. Also `streaks.earlier`, `streaks.later`, or your own `(neighbor, scrap) => score`, where the higher wins. |
| `may_take` | any neighbor may | `(neighbor, scrap) => Bool` says whether a neighbor is allowed to take a scrap, or a run in a break. |
| `limits` | none | A Map that gives any label [its own limits](#giving-each-label-its-own-limits). |

It returns the cleaned `runs`, the `longest` of them for each label (longest first), and an `{ index, from, to }` in `relabeled` for each item whose label changed.

`may_take` sees the runs as they stand, and a scrap may already have taken in others. To rule on the labels that items began with, look at the items. This protects the last run, which is still going on, and never turns a still leg into driving:

```stet
careful = timeline.protecting(run => run.end == legs.size).clean(
  minimum: 3,
  may_take: (neighbor, scrap) =>
    neighbor.label != :driving or scrap.items(legs).all(leg => leg.activity != :still),
)
```

If your program says `must only panic explicitly`, that takes [one more test](#releasing-a-careful-program).

## Giving each label its own limits
Six still minutes at a red light belong to the drive, while a two-minute walk to the car is real, and so is a three-minute errand:

```stet
import local/streaks { Limits }

type Activity = still | walking | driving
data Leg { activity: Activity, minutes: Int }

fn main() {
  legs = [
    Leg { activity: :still, minutes: 30 },
    Leg { activity: :walking, minutes: 2 },
    Leg { activity: :driving, minutes: 10 },
    Leg { activity: :still, minutes: 6 },
    Leg { activity: :driving, minutes: 8 },
    Leg { activity: :walking, minutes: 3 },
    Leg { activity: :driving, minutes: 10 },
  ]

  commute = Map.of_pairs([
    (Activity.still, Limits { minimum: 5, bridge_under: 2 }),
    (Activity.walking, Limits { minimum: 2, firm_length: 3 }),
    (Activity.driving, Limits { minimum: 4, bridge_under: 7, support: 6 }),
  ])

  timeline = streaks.by_key(legs, leg => leg.activity, leg => leg.minutes)
  cleaned = timeline.clean(minimum: 3, limits: commute)
  for run in cleaned.runs { Console.print("{run.label} for {run.length} minutes") }
  for change in cleaned.relabeled { Console.print("leg {change.index} was {change.from}") }
}
```
```text
still for 30 minutes
walking for 2 minutes
driving for 24 minutes
walking for 3 minutes
driving for 10 minutes
leg 3 was still
```

| Limit | If it's unsaid | Meaning |
|-|-|-|
| `minimum` | the general `minimum` | A run with this label is a scrap if it's shorter than this. |
| `bridge_under` | the general `bridge_under` if you gave one, or else the smaller of this label's minimum and the general one | The *break limit*. A break between two runs with this label is short if it's under this. |
| `firm_length` | none | A run with this label that reaches this length blocks any break that it lies in. |
| `support` | 0 | A break between two runs with this label is only bridged if they reach this length together. |

You needn't list every label, and limits for one that never occurs do nothing. With `by_neighbors`, the labels are its numbers.

Firm length and support only stop bridges. A firm run isn't protected, and any run under its minimum is still a scrap, even if absorbing it joins two sides that couldn't be bridged.

Every limit goes by runs as they stand. So a run can grow firm, a break gets another turn when a side grows, and a scrap that's taken is judged by its taker's minimum from then on. The order is by plain length, across all labels.

## Correcting a stretch by hand
Some mistakes are too long for any limit to mend. Here the rider sees a drive in the cleaned day, and says that it was a bus ride:

```stet
import local/streaks

type Activity = still | walking | driving | bus
data Leg { activity: Activity, minutes: Int }

fn main() {
  legs = [
    Leg { activity: :walking, minutes: 6 },
    Leg { activity: :driving, minutes: 10 },
    Leg { activity: :still, minutes: 2 },
    Leg { activity: :driving, minutes: 8 },
    Leg { activity: :walking, minutes: 4 },
  ]

  timeline = streaks.by_key(legs, leg => leg.activity, leg => leg.minutes)
  ride = timeline.clean(minimum: 3).runs[1]
  Console.print("correcting {ride.length} minutes of {ride.label}")

  corrected = timeline.correcting(ride.start, ride.end, :bus) catch reason {
    Console.print("can't correct that: {reason}")
    return
  }

  cleaned = corrected.clean(minimum: 3)
  for run in cleaned.runs { Console.print("{run.label} for {run.length} minutes") }
  Console.print("{cleaned.relabeled.size} legs relabeled")
}
```
```text
correcting 20 minutes of driving
walking for 6 minutes
bus for 20 minutes
walking for 4 minutes
0 legs relabeled
```

`correcting` returns a new timeline, in which the stretch lies in one protected run with your label. From then on that run counts as found, so cleaning goes by your label's limits, and doesn't report its items as relabeled. The stretch may be one run or several, and giving a run the label that it already has confirms it.

A neighbor that already has your label becomes part of the same run, which shows as protected, and which cleaning never relabels. You can still correct that neighbor later, unless you protect it yourself. If you protect the joined run, you've protected all of it.

A stretch may start or end wherever two runs met when the items were grouped, except in the middle of an earlier correction's stretch.

A correction that can't be made fails with a `BadCorrection`:

| Case | Meaning |
|-|-|
| `empty` | The start and the end are equal. |
| `backwards` | The end comes before the start. |
| `out_of_range(position)` | The start is negative, or the end is past the timeline's. |
| `inside_run(position)` | The start or the end is in the middle of a run that was found, or of an earlier correction's stretch. |
| `protected(start)` | It would relabel an earlier correction's stretch, or a run that you protected. The first of those starts there. |

So corrections that could each be made alone, and that don't overlap, can be made in any order, and give the same runs. But none can overrule an earlier one. To change your mind, start again from the timeline that you had before.

**Confirming or correcting one run can erase another, with no warning.** Cleaning starts afresh from the corrected timeline, so it may answer differently outside your stretch. With [the commute limits](#giving-each-label-its-own-limits), take legs of driving 20, walking 1, still 6, driving 3 and walking 10:

| You confirm | Cleaning then gives |
|-|-|
| nothing | driving 21, still 6, walking 13 |
| the drive, 0..2 | driving 30, walking 10. The stop is gone. |
| the drive, and the stop at 2..3 | driving 21, still 6, walking 13 |

To keep the other runs, confirm them too. You can confirm every cleaned run, in any order, and cleaning then gives the same labels and lengths as before, with nothing relabeled.

## Releasing a careful program
A program that says `must only panic explicitly` can read a found, corrected or cleaned run's part of the list that it grouped, and its release proves that the run lies within the list.

A release can't prove that of a run that's passed to your closure, such as the scrap in `may_take`. So there, test `scrap.start <= scrap.end <= legs.size` before you read its items. The test always passes, if that's the list that you grouped. Do the same in `prefer` and `protecting`.

```stet
must only panic explicitly

import local/streaks

type Activity = still | walking | driving
data Leg { activity: Activity, minutes: Int }

fn main() {
  legs = [
    Leg { activity: :driving, minutes: 20 },
    Leg { activity: :walking, minutes: 1 },
    Leg { activity: :driving, minutes: 15 },
    Leg { activity: :still, minutes: 2 },
  ]

  timeline = streaks.by_key(legs, leg => leg.activity, leg => leg.minutes)
  cleaned = timeline.clean(
    minimum: 3,
    may_take: (neighbor, scrap) => scrap.start <= scrap.end <= legs.size
      and (neighbor.label != :driving or scrap.items(legs).all(leg => leg.activity != :still)),
  )

  for run in cleaned.runs {
    Console.print("{run.label} for {run.items(legs).map(leg => leg.minutes)}")
  }
}
```
```text
driving for [20, 1, 15]
still for [2]
```

## Speed
Cleaning n runs takes about n log n steps, with or without limits: bench/main.stet cleans two million noisy items in a few seconds. These can make it quadratic:
- A `may_take` or `prefer` that reads the scrap's items, like the one above, if scraps hold many thousands of items.
- A `may_take` that blocks a break of thousands of runs at a different run each time, as when thousands of labels recur around it and each refuses its own.
- A `look_past` in the thousands, since each run may be tested against that many.

A correction takes about n steps for n runs found, however many items they hold.

## What's proved
Of finding runs:
- Joining the runs gives back the items exactly, and neighboring runs never share a label. Both still hold after cleaning.
- A run's length is the sum of its items' lengths, and no run starts out protected. Grouping fails exactly when a length is negative or the total is too large.
- `by_key` puts each item in a run with that item's label.
- `by_neighbors` cuts where the test fails, and nowhere else. A run only reuses a number if its first item passes the test with the last item before it that has that number.
- `protecting` protects the whole of each run that passes its test, and changes nothing else.

Of correcting, where a *part* is an earlier correction's stretch, or a found run that lies in none:
- A correction is made exactly when its stretch is one or more whole parts, and it would relabel none that you corrected or protected.
- The stretch then lies in one protected run with your label. No item outside the stretch gets another label, and each part outside it is left as it was.
- Joining the runs still gives back the items, neighbors still differ, and each run's length is still the sum of its items' lengths. A run is protected exactly if you corrected or protected one of its parts.
- If two corrections could each be made alone, and don't overlap, either can be made after the other.
- After any number of corrections, the items of each come out of cleaning with its label, whatever the limits, and none is reported as relabeled. The items that you'd protected keep their labels too.

Of cleaning, with any limits:
- Each cleaned run is made of whole runs that were found. Its length is the sum of its items' lengths, its label is that of one of those runs, and it's protected exactly if one of them was.
- No run is left under its own label's minimum, unless it's protected or no neighbor may take it.
- Cleaning never relabels a protected run.
- Nor does it relabel a run that was long enough when it was found. It has to reach its own minimum, and also either its firm length or every other label's break limit.
- So if you give no break limit, a found run that reaches both its own minimum and the general one keeps its label.
- No break is bridged unless it's under its sides' break limit and those sides reach their support. That's proved of the bridging step alone, and absorbing a scrap can still join those sides.
- An item never gets a label that `may_take` refuses to every scrap with that item in it, as in ["never turn a still leg into driving"](#cleaning-them). Other kinds of rule are only tested.
- `relabeled` has every item whose label changed, once each and in order, with the right labels, and has no others.
- `longest` has exactly one run for each label that's left, which is its longest, and they come longest first. The earlier run wins each tie.

Grouping, protecting, correcting and cleaning never panic, unless your closure does, memory runs out or you pass a negative limit. Correcting and cleaning always end.

**Where the proofs stop.** All of that is proved for Int labels, with any limits and any closures. For Texts and nested labels, the proofs cover what one call of `by_key`, `correcting` or `clean` returns, with any limits and the default for each other option, but not that it never panics. Your own release proves some of the claims again, for your labels.

**Only tested,** mostly against slow, plain models:
- That no break that could be bridged is left when absorbing starts. The proofs would allow bridging nothing.
- That a run blocks a break if it only grew firm through a bridge, and that `clean` hands your `support` to the bridging step.
- The order of bridging: that a break is never bridged while a shorter one could be, or an equally long one with longer sides.
- Which short runs are joined: the shortest-first order, the choice of neighbor, and that a run which grows to its minimum is then kept.
- That a `may_take` is obeyed if it goes by the scrap's label, by either run's length or protection, or by where the neighbor is.
- The exact numbers that `by_neighbors` gives: that a run does pick up the nearest match, and only within `look_past`.
- That corrections which don't overlap give the same runs in any order, and that confirming every cleaned run keeps them all.
- Which item a `BadLength` names, which reason and position a `BadCorrection` gives, and that a long list takes nowhere near quadratic time.

**Checked at run time:** `run.items` panics if it's given too short a list, and so does passing a negative `minimum`, `bridge_under` or `look_past`, or putting a negative number in a `Limits`.

**To check the proofs,** run `stet prove`. It notes a few claims that the demo alone doesn't reach or leaves empty, and `stet prove proved.stet` proves those. If you change a proof in core/, run slow/release_every_kind_of_label.sh to see that users can still release.
