# Reviews

## 2027-01-06, at 3e15346
**No bug found.**

### What I tried
- 200,000 random timelines against a model of my own, with no difference. They had up to 70 items, many ties and zero lengths, both ways of grouping, each label's limits, nine `may_take` rules, and good and bad corrections.
- Lengths that add up to the largest Int or just past it, and a correction from the smallest Int to the largest.
- 200,000 items with 3, 50 and 20,000 labels under those nine rules, and 400,000 with nested or overlapping breaks. Each took under 0.3 s. Correcting and cleaning two million Text runs took 0.8 s.
- Releasing 17 callers: README.md's examples, float readings, closures that read the items, cleaning runs that were already cleaned, and labels such as a Moment, a Frozen and types with a `where` or a claim. All were released.

### For the owner to decide
Each of these does what README.md or NOTES.md says, but could hurt a user. The likeliest are first. `d10` is one item with the label d and a length of 10, and the minimum is 3.

1. **One correction can block the next, by joining a neighbor.** `d10 b1 w20` is cleaned into d at 0..1 and w at 1..3. Correcting the first to b protects the blip too, which the rider never saw or confirmed. Correcting 1..3 to c is then refused as `inside_run(1)`, though the other order works. And the two labels of `d10 w10` can't be swapped in either order. Should a timeline remember where a corrected stretch ends?
2. **A protected run can't be corrected.** With the last run of `s9 d10 w1 d10` protected because it's still going on, as README.md shows, correcting the cleaned drive at 1..4 to b is refused. So is changing an earlier correction. The caller has to correct before protecting, and keep the earlier timeline. This is NOTES.md's open question.
3. **A `may_take` that goes by labels can be got around in two steps.** If it only says that d may not take s, `s1 w1 d10` still becomes d 12.
4. **Blips can still chop a drive in two.** `d4 w2 d1 w2 d4` becomes d 4, w 5, d 4.
5. **By default, a spike of two unlike readings isn't bridged.** If readings within 1 belong together, `20 20 20 95 60 20 20 20` is cleaned into runs of 5 and 3. A `look_past` of 2 gives one run of 8.
6. **The quadratic cases take seconds at 100,000 runs.** With 40,000 labels on both sides of two runs, and each label refusing one of the two, cleaning took 10 s. Grouping 100,000 unlike readings with a `look_past` as large took 8 s.

## 2027-01-06, a second review, at d5038ca
**One small bug, which shows at build time. No wrong answer was found.**

### The bug
**A `Str` label is refused, though README.md allows it.**
- Input: `streaks.by_key("d\nd\nw\nd".lines(), line => line, _ => 1)`.
- Right answer: the runs d, w and d. README.md says "A label is anything that can be a Map's key", and the same lines work as the keys of a `Map<Str, Int>`.
- What happened: the caller doesn't build, with "`streaks.by_key` needs a type that is Owned, and `Str` isn't". With `line => "{line}"` it works.

### What I tried
- The package built for JavaScript and for WebAssembly, against a new model of my own, with no difference. Half of the cases had their lengths and limits multiplied by 2^53 - 1.
  - All 300,577 timelines of up to 7 runs, 4 labels and lengths from 0 to 2, each with and without a `may_take`.
  - 300,000 random ones, mostly of zero lengths, with each label's limits and a `may_take` whose answer changes erratically as either run grows.
- A search for slow cleaning, over 12,000 lists made of patterns that repeat 5,000 times, with protection, firm lengths, support and rules on length. The slowest took 44 ms. 400,000 labels chosen to hash badly took under 1 s.
- Optional labels, a correction to `none`, NaN readings, a result written as JSON, and forging a `Timeline`, which is refused.
- Releasing callers that have `must` lines, and `stet prove deps` in a caller, which passes.

### For the owner to decide
None of these breaks a written rule, but each could hurt a user. The likeliest are first, and the minimum is 3.

1. **Raising one label's minimum can erase another label's long run.** `w40 s1 d25 s1 w40` is cleaned into w 41, d 25, w 41. Give s a minimum of 30, to ignore short stops, and it becomes w 107. That minimum is also s's break limit, so the two blips bridge over the drive. Passing `bridge_under: 3` keeps it. Should a label's break limit follow its own minimum?
2. **README.md's cure for blips can erase a noisy trip.** `s30 w1 d2 w1 d2 w1 d2 s30` is cleaned into s 31, d 8, s 30. With the suggested `neighbor.length >= 3`, it becomes s 69. README.md only warns of a list with no run that long.
3. **A label with no length at all can get a streak.** `s30 d0 w2 d0 c2 d0 s30` becomes s 30, d 4, s 30, though no time was spent driving.
4. **Reading the neighbor's items can be quadratic too.** README.md only warns of reading the scrap's. With a `prefer` that sums a score over `neighbor.items(…)`, 100,000 unlike labels took 1.6 s, and 400,000 took 29 s. A long drive with 10% noise stayed fast.
5. **A caller with `must not panic` can't release** if it calls `correcting` and `clean`. Both calls are refused, even with Int labels, for which README.md says that they're proved never to panic. A caller with `must only panic explicitly` was released.

## 2027-01-07, a third review, at d789ab8
**No new bug found.** The code and README.md haven't changed since the second review, so its `Str` bug is still open.

### What I tried
- A million random days, half with README.md's commute limits. I confirmed each cleaned run, or corrected it to a new label, and cleaned again. The stretch always kept the label that I gave.
- Changes that shouldn't matter, and didn't: splitting legs into minutes, renaming labels, limits that repeat the general ones, and `by_neighbors` with `==` and a long `look_past`.
- 200,000 days built from a known answer, with blips inside their runs. Each came back exactly.
- Labels such as `()`, a Decimal, an i128, a Box, an `Int??`, a list of empty Texts and a `Run`. `Limits` read from JSON, where a negative one is refused without a panic.
- Releasing callers that clean inside `may_take`, share a timeline between tasks, keep a generic undo history, or prove their own claims from the package's. Also a package that wraps this one, which I called from Python.
- Random walks, ramps and sawtooths of up to 1.6 million items, with very large minimums, and rules on nearby labels or positions. None was quadratic, and the slowest took 8 s.

### For the owner to decide
Each of these could hurt a user. The likeliest are first, and the minimum is 3.

1. **Confirming or correcting one run can erase the run beside it.** With the commute limits, `d20 w1 s6 d3 w10` is cleaned into d 21, s 6, w 13. Confirm that drive at 0..2, and cleaning gives d 30, w 10. The stop is gone, though the rider only agreed with what was shown. With no label's own limits, `s2 d2 w1 s30` gives d 4, s 31, and confirming the s at 2..4 gives s 35. About 1% of confirmations in my noisy days changed a cleaned label outside the stretch. Rule 14 holds, since it's the next cleaning that does it. Should README.md warn of this?
2. **A cleaned day can still hold a short break.** With the commute limits, `d30 s4 w2 s1 d30` becomes d 34, w 2, d 31, though `d30 w2 d30` becomes one drive. So a two-minute walk still chops the drive in two. NOTES.md says that bridging isn't tried again after absorbing. Should it be?
3. **A caller with `must only panic explicitly` can't release a plain `run.items(items)`,** for a cleaned run or in README.md's `careful` example. The release can't prove that the run lies within the items. For a cleaned run, testing `run.start <= run.end <= items.size` first gets it released.
4. **Cleaning takes time for each item, though README.md only counts runs.** Five runs with nothing to relabel took under 1 ms with 1,000 items, and 0.1 to 0.2 s with 30 million. It would show in a program that cleans again after each correction.
5. **A package that wraps this one can't pass a `BadLength` on to Python.** Its release is refused with "It fails with a type that isn't pub, or that's in a private module". Failing with a type of its own works, and a release for JavaScript passes as it is.
