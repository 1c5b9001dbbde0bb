# Reviews

## 2027-01-06, at 3e15346
**No bug found.**

### What I tried
- 200,000 random timelines against a model of my own, with no difference. They had up to 70 items, many ties and zero lengths, both ways of grouping, each label's limits, nine `may_take` rules, and good and bad corrections.
- Lengths that add up to the largest Int or just past it, and a correction from the smallest Int to the largest.
- 200,000 items with 3, 50 and 20,000 labels under those nine rules, and 400,000 with nested or overlapping breaks. Each took under 0.3 s. Correcting and cleaning two million Text runs took 0.8 s.
- Releasing 17 callers: README.md's examples, float readings, closures that read the items, cleaning runs that were already cleaned, and labels such as a Moment, a Frozen and types with a `where` or a claim. All were released.

### For the owner to decide
Each of these does what README.md or NOTES.md says, but could hurt a user. The likeliest are first. `d10` is one item with the label d and a length of 10, and the minimum is 3.

1. **One correction can block the next, by joining a neighbor.** `d10 b1 w20` is cleaned into d at 0..1 and w at 1..3. Correcting the first to b protects the blip too, which the rider never saw or confirmed. Correcting 1..3 to c is then refused as `inside_run(1)`, though the other order works. And the two labels of `d10 w10` can't be swapped in either order. Should a timeline remember where a corrected stretch ends?
2. **A protected run can't be corrected.** With the last run of `s9 d10 w1 d10` protected because it's still going on, as README.md shows, correcting the cleaned drive at 1..4 to b is refused. So is changing an earlier correction. The caller has to correct before protecting, and keep the earlier timeline. This is NOTES.md's open question.
3. **A `may_take` that goes by labels can be got around in two steps.** If it only says that d may not take s, `s1 w1 d10` still becomes d 12.
4. **Blips can still chop a drive in two.** `d4 w2 d1 w2 d4` becomes d 4, w 5, d 4.
5. **By default, a spike of two unlike readings isn't bridged.** If readings within 1 belong together, `20 20 20 95 60 20 20 20` is cleaned into runs of 5 and 3. A `look_past` of 2 gives one run of 8.
6. **The quadratic cases take seconds at 100,000 runs.** With 40,000 labels on both sides of two runs, and each label refusing one of the two, cleaning took 10 s. Grouping 100,000 unlike readings with a `look_past` as large took 8 s.
