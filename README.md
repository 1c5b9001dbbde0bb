# streaks
This Stet package tidies a list of labeled items in which a few labels are wrong. Say that a phone labels each minute as walking, driving or still. One wrong minute chops a long drive in two, and this gives you back the whole drive.

It first groups adjacent items that have the same label into *runs*. It then *cleans* them, by bridging brief interruptions and absorbing runs that are too short to count. You get the cleaned runs, the longest run of each label, and a list of the items that were relabeled.

## A first example
Make a program and add the package to it. Here DIR stands for the full path of this folder.

```sh
stet new trip tool empty
cd trip
stet add DIR local/streaks
```

Save this as src/main.stet, and run it with `stet run src/main.stet`. It groups five legs by their activity, and keeps only the runs of three minutes or more.

```stet
import local/streaks

type Activity = still | walking | driving
data Leg { activity: Activity, minutes: Int }

fn main() {
  legs = [
    Leg { activity: :walking, minutes: 6 },
    Leg { activity: :still, minutes: 2 },
    Leg { activity: :driving, minutes: 20 },
    Leg { activity: :walking, minutes: 1 },
    Leg { activity: :driving, minutes: 15 },
  ]

  timeline = streaks.by_key(legs, leg => leg.activity, leg => leg.minutes)
  cleaned = timeline.clean(minimum: 3)
  for run in cleaned.runs { Console.print("{run.label} for {run.length} minutes") }
  for change in cleaned.relabeled { Console.print("leg {change.index} was {change.from}") }
}
```
```text
walking for 6 minutes
driving for 38 minutes
leg 1 was still
leg 3 was walking
```

For a longer example, run `stet run demo/main.stet` in this folder.

## Finding runs
| Call | What it does |
|-|-|
| `by_key(items, label_of, length_of)` | Groups adjacent items that have equal labels. See [what can be a label](#what-can-be-a-label). |
| `by_neighbors(items, belong_together, length_of, look_past = 1)` | Keeps a run going while `belong_together(previous, next)` is true, and labels the runs with numbers. |
| `timeline.protecting(test)` | Returns a timeline in which the runs that pass the test can't be relabeled. |
| `timeline.correcting(start, end, label)` | Returns a timeline in which that stretch is [corrected by hand](#correcting-a-stretch-by-hand). |

Each returns a `Timeline`, whose `runs` you can read. A `Run` has a `label`, the positions `start..end`, a `length` and `is_protected`, and `run.items(items)` is its slice of your items. A Timeline also has a private field, so a pattern that takes one apart has to end in `..`, as `Timeline { runs, .. }` does.

A length is an Int in any unit, and `_ => 1` counts items. Grouping fails with `BadLength` if one is negative, or if their total doesn't fit in an Int.

With `by_neighbors`, a run that picks up where an earlier one left off gets that run's number, if at most `look_past` runs lie between them and none of those has that number. So if close readings belong together, `20 21 95 22` makes the runs 0, 1 and 0, and the spike can be bridged.

### What can be a label
A label's type has to be `Key + Copy + Owned`: it can be a Map's key, it can be copied, and it holds no borrow. So an integer, a Bool, a Char or a Text will do, and so will a variant, record, tuple, list or optional that's made of those. A float, a Map or a Set won't, and nor will a `Str`, a slice, a `read T` or anything that holds one.

The lines of a text are Strs. To label each by itself, make a Text of it with `"{line}"`:

```stet
import local/streaks

fn main() {
  lines = "d\nd\nw\nd".lines()
  timeline = streaks.by_key(lines, line => "{line}", _ => 1)
  for run in timeline.runs { Console.print("{run.label} {run.length}") }
}
```
```text
d 2
w 1
d 1
```

## Cleaning them
`timeline.clean(minimum)` does two things, each shortest first:
1. It bridges each short *break*, which is all that lies between two runs with the same label.
2. It folds each *scrap*, a run that's still shorter than `minimum`, into a neighbor.

Of equally long breaks, the one whose two *sides*, the matching runs, have the greater total length goes first. So with a minimum of 3, `ddddwwdwdddd` is one drive. A side counts at the length that it has by then, and if the totals are equal too, the break that ends first goes first.

Long sides never outrank a shorter break, so two blips close together can still join into a run that's long enough to keep. With a minimum of 3, `ddddwwdwwdddd` becomes `dddd wwwww dddd`. To stop that, have `may_take` ask for `neighbor.length >= 3`, though a list with no run that long is then left as it is.

**That cure can erase a noisy trip.** Write `d2` for an item with the label d and a length of 2. With a minimum of 3, `s30 w1 d2 w1 d2 w1 d2 s30` is cleaned into `s31 d8 s30`. If only a neighbor with a length of 3 or more may take anything, it becomes `s69`.

**A cleaned day can still hold a short break,** since bridging isn't tried again after absorbing. With [the commute limits](#giving-each-label-its-own-limits), `d30 s4 w2 s1 d30` is cleaned into `d34 w2 d31`, though `d34 w2 d31` would be cleaned into one drive.

| Option | Default | Meaning |
|-|-|-|
| `bridge_under` | the minimum | A break shorter than this is bridged. Pass 0 to bridge nothing, or a minimum of 0 to bridge and do no more. A label's own limits outrank both. |
| `prefer` | `streaks.longer` | Which neighbor takes a scrap. Also `streaks.earlier`, `streaks.later`, or your own `(neighbor, scrap) => score`, where the higher wins. |
| `may_take` | any neighbor may | `(neighbor, scrap) => Bool` says whether a neighbor is allowed to take a scrap, or a run in a break. |
| `limits` | none | A Map that gives any label [its own limits](#giving-each-label-its-own-limits). |

It returns the cleaned `runs`, the `longest` of them for each label (longest first), and an `{ index, from, to }` in `relabeled` for each item whose label changed.

`may_take` sees the runs as they stand, and a scrap may already have taken in others. To rule on the labels that items began with, look at the items. This protects the last run, which is still going on, and never turns a still leg into driving:

```stet
careful = timeline.protecting(run => run.end == legs.size).clean(
  minimum: 3,
  may_take: (neighbor, scrap) =>
    neighbor.label != :driving or scrap.items(legs).all(leg => leg.activity != :still),
)
```

If your program says `must only panic explicitly`, that takes [one more test](#releasing-a-careful-program).

## Giving each label its own limits
Six still minutes at a red light belong to the drive, while a two-minute walk to the car is real, and so is a three-minute errand:

```stet
import local/streaks { Limits }

type Activity = still | walking | driving
data Leg { activity: Activity, minutes: Int }

fn main() {
  legs = [
    Leg { activity: :still, minutes: 30 },
    Leg { activity: :walking, minutes: 2 },
    Leg { activity: :driving, minutes: 10 },
    Leg { activity: :still, minutes: 6 },
    Leg { activity: :driving, minutes: 8 },
    Leg { activity: :walking, minutes: 3 },
    Leg { activity: :driving, minutes: 10 },
  ]

  commute = Map.of_pairs([
    (Activity.still, Limits { minimum: 5, bridge_under: 2 }),
    (Activity.walking, Limits { minimum: 2, firm_length: 3 }),
    (Activity.driving, Limits { minimum: 4, bridge_under: 7, support: 6 }),
  ])

  timeline = streaks.by_key(legs, leg => leg.activity, leg => leg.minutes)
  cleaned = timeline.clean(minimum: 3, limits: commute)
  for run in cleaned.runs { Console.print("{run.label} for {run.length} minutes") }
  for change in cleaned.relabeled { Console.print("leg {change.index} was {change.from}") }
}
```
```text
still for 30 minutes
walking for 2 minutes
driving for 24 minutes
walking for 3 minutes
driving for 10 minutes
leg 3 was still
```

| Limit | If it's unsaid | Meaning |
|-|-|-|
| `minimum` | the general `minimum` | A run with this label is a scrap if it's shorter than this. |
| `bridge_under` | the general `bridge_under` if you gave one, or else the smaller of this label's minimum and the general one | The *break limit*. A break between two runs with this label is short if it's under this. |
| `firm_length` | none | A run with this label that reaches this length blocks any break that it lies in. |
| `support` | 0 | A break between two runs with this label is only bridged if they reach this length together. |

You needn't list every label, and limits for one that never occurs do nothing. With `by_neighbors`, the labels are its numbers.

Firm length and support only stop bridges. A firm run isn't protected, and any run under its minimum is still a scrap, even if absorbing it joins two sides that couldn't be bridged.

Every limit goes by runs as they stand. So a run can grow firm, a break gets another turn when a side grows, and a scrap that's taken is judged by its taker's minimum from then on. The order is by plain length, across all labels.

## Correcting a stretch by hand
Some mistakes are too long for any limit to mend. Here the rider sees a drive in the cleaned day, and says that it was a bus ride:

```stet
import local/streaks

type Activity = still | walking | driving | bus
data Leg { activity: Activity, minutes: Int }

fn main() {
  legs = [
    Leg { activity: :walking, minutes: 6 },
    Leg { activity: :driving, minutes: 10 },
    Leg { activity: :still, minutes: 2 },
    Leg { activity: :driving, minutes: 8 },
    Leg { activity: :walking, minutes: 4 },
  ]

  timeline = streaks.by_key(legs, leg => leg.activity, leg => leg.minutes)
  ride = timeline.clean(minimum: 3).runs[1]
  Console.print("correcting {ride.length} minutes of {ride.label}")

  corrected = timeline.correcting(ride.start, ride.end, :bus) catch reason {
    Console.print("can't correct that: {reason}")
    return
  }

  cleaned = corrected.clean(minimum: 3)
  for run in cleaned.runs { Console.print("{run.label} for {run.length} minutes") }
  Console.print("{cleaned.relabeled.size} legs relabeled")
}
```
```text
correcting 20 minutes of driving
walking for 6 minutes
bus for 20 minutes
walking for 4 minutes
0 legs relabeled
```

`correcting` returns a new timeline, in which the stretch lies in one protected run with your label. From then on that run counts as found, so cleaning goes by your label's limits, and doesn't report its items as relabeled. The stretch may be one run or several, and giving a run the label that it already has confirms it.

A neighbor that already has your label becomes part of the same run, which shows as protected, and which cleaning never relabels. You can still correct that neighbor later, unless you protect it yourself. If you protect the joined run, you've protected all of it.

A stretch may start or end wherever two runs met when the items were grouped, except in the middle of an earlier correction's stretch.

A correction that can't be made fails with a `BadCorrection`:

| Case | Meaning |
|-|-|
| `empty` | The start and the end are equal. |
| `backwards` | The end comes before the start. |
| `out_of_range(position)` | The start is negative, or the end is past the timeline's. |
| `inside_run(position)` | The start or the end is in the middle of a run that was found, or of an earlier correction's stretch. |
| `protected(start)` | It would relabel an earlier correction's stretch, or a run that you protected. The first of those starts there. |

So corrections that could each be made alone, and that don't overlap, can be made in any order, and give the same runs. But none can overrule an earlier one. To change your mind, start again from the timeline that you had before.

**Confirming or correcting one run can erase another, with no warning.** Cleaning starts afresh from the corrected timeline, so it may answer differently outside your stretch. With [the commute limits](#giving-each-label-its-own-limits), take legs of driving 20, walking 1, still 6, driving 3 and walking 10:

| You confirm | Cleaning then gives |
|-|-|
| nothing | driving 21, still 6, walking 13 |
| the drive, 0..2 | driving 30, walking 10. The stop is gone. |
| the drive, and the stop at 2..3 | driving 21, still 6, walking 13 |

To keep the other runs, confirm them too. You can confirm every cleaned run, in any order, and cleaning then gives the same labels and lengths as before, with nothing relabeled.

## Releasing a careful program
A program that says `must only panic explicitly` can read a found, corrected or cleaned run's slice of the list that it grouped, and its release proves that the run lies within the list.

A release can't prove that of a run that's passed to your closure, such as the scrap in `may_take`. So there, test `scrap.start <= scrap.end <= legs.size` before you read its items. The test always passes, if that's the list that you grouped. Do the same in `prefer` and `protecting`.

```stet
must only panic explicitly

import local/streaks

type Activity = still | walking | driving
data Leg { activity: Activity, minutes: Int }

fn main() {
  legs = [
    Leg { activity: :driving, minutes: 20 },
    Leg { activity: :walking, minutes: 1 },
    Leg { activity: :driving, minutes: 15 },
    Leg { activity: :still, minutes: 2 },
  ]

  timeline = streaks.by_key(legs, leg => leg.activity, leg => leg.minutes)
  cleaned = timeline.clean(
    minimum: 3,
    may_take: (neighbor, scrap) => scrap.start <= scrap.end <= legs.size
      and (neighbor.label != :driving or scrap.items(legs).all(leg => leg.activity != :still)),
  )

  for run in cleaned.runs {
    Console.print("{run.label} for {run.items(legs).map(leg => leg.minutes)}")
  }
}
```
```text
driving for [20, 1, 15]
still for [2]
```

A program that says `must not panic` can be released if it groups and cleans Ints, even if it also calls `correcting`.

## Calling it from Python
You can write a package that wraps this one, and release that for Python. Its functions have to fail with a type of its own, and not with `BadLength`, or the release is refused.

## Speed
Cleaning n runs takes about n log n steps, with or without limits, and it also takes a step for each item. So a list of millions of items takes time even if it has only a few runs. bench/main.stet cleans two million noisy items in a few seconds.

These can make it quadratic:
- A `may_take` or `prefer` that reads the scrap's items, like the one above, if scraps hold many thousands of items.
- A `prefer` that reads the neighbor's items, if one run grows by taking thousands of scraps.
- A `may_take` that blocks a break of thousands of runs at a different run each time, as when thousands of labels recur around it and each refuses its own.
- A `look_past` in the thousands, since each run may be tested against that many.

A correction takes about n steps for n runs found, however many items they hold.

## What's proved and what's tested
These are the promises that you're likeliest to rely on, and they're proved:
- **No item is lost.** Joining the runs gives back your items exactly, and neighboring runs never share a label. Both still hold after correcting and cleaning.
- **No scrap is left that could be absorbed.** After cleaning, no run is under its own label's minimum, unless it's protected or no neighbor may take it.
- **What you protect or correct keeps its label** through cleaning, whatever the limits.
- **A long run keeps its label.** If you give no break limit, cleaning never relabels a found run that reaches both its own minimum and the general one.
- **You're told of every change.** `relabeled` lists each item whose label cleaning changed, once and in order, with its old and new labels. It lists no others.

Which short runs get joined is only tested. The proofs would allow bridging nothing, or giving a scrap to the neighbor that you like less.

The proofs are for Int labels, with any limits and any closures. For Texts and nested labels, they cover only what one call of `by_key`, `correcting` or `clean` returns, with any limits and the default for each other option. Your own release proves some of the claims again, for your labels.

### Also proved
**Finding runs.** `by_key` puts each item in a run with that item's label. `by_neighbors` cuts where the test fails, and nowhere else. It only reuses a number if the run's first item passes the test with the last item before it that has that number. A run's length is the sum of its items' lengths, and grouping fails exactly when a length is negative or the total is too large.

**Protecting.** No run starts out protected. `protecting` protects the whole of each run that passes its test, and changes nothing else.

**Cleaning.** Each cleaned run is made of whole found runs, and is as long as they are together. It has the label of one of them, and it's protected exactly if one of them was. `longest` holds the longest run of each label that's left, longest first, and the earlier run wins each tie.

**What cleaning leaves alone.** With any limits, a found run keeps its label if it reaches its own minimum, and also either its firm length or every other label's break limit. An item never gets a label that `may_take` refuses to every scrap with that item in it, as in ["never turn a still leg into driving"](#cleaning-them). The bridging step takes no break unless it's under its sides' break limit and those sides reach their support, though absorbing a scrap can still join those sides.

**Correcting.** A *part* is an earlier correction's stretch, or a found run that lies in none. A correction is made exactly when its stretch is one or more whole parts, and it would relabel none that you corrected or protected. The stretch then lies in one protected run with your label, and each part outside it is left as it was. Each run is still as long as its items together, and is protected exactly if you corrected or protected one of its parts.

**Several corrections.** If two corrections could each be made alone, and don't overlap, either can be made after the other. After any number of them, the items of each come out of cleaning with its label, and none is reported as relabeled.

**Panics.** With Int labels, grouping, protecting, correcting and cleaning never panic, unless your closure does, memory runs out or you pass a negative limit. Correcting and cleaning always end.

### Only tested
Most of these are compared with slow, plain models:
- Bridging goes on until no break is left that it could bridge. It takes the shortest break first, and then the one with the longer sides.
- A run blocks a break even if it only grew firm through a bridge, and `clean` hands your `support` to the bridging step.
- Scraps go shortest first, each to the neighbor that you prefer, and a run that grows to its minimum is then kept.
- A `may_take` is obeyed if it goes by the scrap's label, by either run's length or protection, or by where the neighbor is.
- `by_neighbors` picks up the nearest match, and only within `look_past`.
- Corrections that don't overlap give the same runs in any order, and confirming every cleaned run keeps them all.
- A `BadLength` names the right item, and a `BadCorrection` gives the right reason and position.
- A long list takes nowhere near quadratic time.

### Checked at run time
`run.items` panics if it's given too short a list. So does passing a negative `minimum`, `bridge_under` or `look_past`, or putting a negative number in a `Limits`.

### Checking it yourself
`stet test --scripts` runs the tests and this page's examples, and `stet prove` checks the proofs. It notes a few claims that the demo alone doesn't reach or leaves empty, and `stet prove proved.stet` proves those. If you change a proof in core/, run slow/release_every_kind_of_label.sh to see that users can still release.
