# streaks
A Stet package that groups adjacent items into runs, bridges brief interruptions, and absorbs runs too short to count. When a phone labels one minute of a drive as walking, it gives you back the whole drive.

Add it to your project with `stet add DIR local/streaks`, where DIR is this folder.

```stet
import local/streaks

type Activity = still | walking | driving
data Leg { activity: Activity, minutes: Int }

fn main() {
  legs = [
    Leg { activity: :walking, minutes: 6 },
    Leg { activity: :still, minutes: 2 },
    Leg { activity: :driving, minutes: 20 },
    Leg { activity: :walking, minutes: 1 },
    Leg { activity: :driving, minutes: 15 },
  ]

  timeline = streaks.by_key(legs, leg => leg.activity, leg => leg.minutes)
  cleaned = timeline.clean(minimum: 3)
  for run in cleaned.runs { Console.print("{run.label} for {run.length} minutes") }
  for change in cleaned.relabeled { Console.print("leg {change.index} was {change.from}") }
}
```
```text
walking for 6 minutes
driving for 38 minutes
leg 1 was still
leg 3 was walking
```

demo/main.stet is a longer example. `stet build demo/main.stet -o tmp/demo` builds it.

## Finding runs
| Call | What it does |
|-|-|
| `by_key(items, label_of, length_of)` | Groups adjacent items that have equal labels. A label is anything that can be a Map's key. |
| `by_neighbors(items, belong_together, length_of, look_past = 1)` | Keeps a run going while `belong_together(previous, next)` is true, and labels the runs with numbers. |
| `timeline.protecting(test)` | Returns a timeline in which the runs that pass the test can't be relabeled. |

Each returns a `Timeline`, whose `runs` you can read. A `Run` has a `label`, the positions `start..end`, a `length` and `is_protected`, and `run.items(items)` is its slice of your items.

A length is an Int in any unit, and `_ => 1` counts items. Grouping fails with `BadLength` if one is negative, or if their total doesn't fit in an Int.

With `by_neighbors`, a run that picks up where an earlier one left off gets that run's number, if at most `look_past` runs lie between them. So if close readings belong together, `20 21 95 22` makes the runs 0, 1 and 0, and the spike can be bridged.

## Cleaning them
`timeline.clean(minimum)` does two things, each shortest first:
1. It bridges each short *break*, which is all that lies between two runs with the same label.
2. It folds each *scrap*, a run that's still shorter than `minimum`, into a neighbor.

| Option | Default | Meaning |
|-|-|-|
| `bridge_under` | the minimum | A break shorter than this is bridged. Pass 0 to bridge nothing, or a minimum of 0 to bridge and do no more. |
| `prefer` | `streaks.longer` | Which neighbor takes a scrap. Also `streaks.earlier`, `streaks.later`, or your own `(neighbor, scrap) => score`, where the higher wins. |
| `may_take` | any neighbor may | `(neighbor, scrap) => Bool` says whether a neighbor is allowed to take a scrap, or a run in a break. |

It returns the cleaned `runs`, the `longest` of them for each label (longest first), and an `{ index, from, to }` in `relabeled` for each item whose label changed.

`may_take` sees the runs as they stand, and a scrap may already have taken in others. To rule on the labels that items began with, look at the items. This protects the last run, which is still going on, and never turns a still leg into driving:

```stet
careful = timeline.protecting(run => run.end == legs.size).clean(
  minimum: 3,
  may_take: (neighbor, scrap) =>
    neighbor.label != :driving or scrap.items(legs).all(leg => leg.activity != :still),
)
```

With a handful of labels, cleaning n runs takes about n log n steps: bench/main.stet cleans two million noisy items in about two seconds at worst. A break that's refused is still read, so it's slower if thousands of labels recur within `bridge_under`, around a run that can't be taken.

## What's proved
- Joining the runs gives back the items exactly, and neighboring runs never share a label, both before and after cleaning.
- After cleaning, no run is under the minimum unless it's protected or no neighbor may take it. That goes by each run's `length` and `is_protected`. It's only tested that a joined run's length is the sum of its parts, and that it's protected only if one of them was.
- A protected run is never relabeled.
- `relabeled` has every item whose label changed, once each and in order, with the right labels, and has no others.
- `longest` has only cleaned runs, and for each label has one that's as long as any other.
- `by_key` puts each item in a run with that item's label. Grouping fails exactly when a length is negative or the total is too large.
- Cleaning always ends.

The proofs are about calls that return. They're checked for Int labels, with closures that look up their answers in arbitrary tables (proved.stet).

The rest is only tested, mostly against a slow, plain model: which breaks are bridged, the shortest-first order, the choice of neighbor, that a long run keeps its label, that `longest` is in order with one run for each label, and where `by_neighbors` cuts and how it numbers. Indexes and arithmetic are checked at run time where the compiler can't prove them, and `run.items` panics if it's given too short a list.
