# Notes

## Open questions about the spec
- Is it all right that a pattern which takes a Timeline apart has to end in `..`, as `Timeline { runs, .. }` does? A timeline has a private field, to remember where joined runs met, and Stet refuses a pattern that doesn't allow for it. So a caller who wrote `Timeline { runs, item_count } = …` needs that edit.

## Rules that must always hold
1. Joining the runs gives back my items exactly: none is lost, repeated or moved.
2. Neighboring runs never share a label.
3. After cleaning, no run is under its own label's minimum, unless it's protected or no neighbor may take it.
4. Cleaning never relabels a protected run, however long the runs on either side of it. Nothing relabels an item that I corrected or protected myself.
5. A real run is never mistaken for noise: a found run keeps its label through cleaning if it reaches its own minimum, and also either its firm length or every other label's break limit.
6. I'm told of every item whose label cleaning changed, and of no other.
7. A run's length is the sum of its items' lengths, and no run of a label is longer than that label's longest streak.
8. Cleaning invents nothing: a cleaned run's label comes from one of its own items, and it's protected only if one of its parts was.
9. No item gets a label from cleaning unless a run with that label was allowed to take it.
10. With a neighbor test, each run that's found passes the test with the last one before it that has its number.
11. A break is never bridged while a shorter one could be, or an equally long one with longer sides.
12. No break is bridged unless it's under its sides' break limit and those sides reach their support.
13. Once a correction is made, its items come out of cleaning with the label that I gave, whatever the limits.
14. Making a correction changes the label of no item outside its stretch.
15. If I give no break limit, a found run that reaches both its own minimum and the general minimum keeps its label through cleaning.
16. Corrections that could each be made alone, and whose stretches don't overlap, can all be made in any order, and give the same runs.

## Other rules
- In a tie, the earlier wins: of two scraps, two neighbors or two streaks.
- Of equally long breaks, the one whose two sides have the greater total length goes first, even if one lies inside the other. If the totals are equal too, it's the one that ends first.
- A break's sides are its two matching runs. They're measured by length and as they stand, so one that an earlier bridge made longer counts at its new length.
- A break is short if it's under the break limit of its sides' label. It may be several runs, and is measured by their total length.
- A label's minimum is its own, or else the general one. Its break limit is its own, even if the general one is 0, or else the general one, or else the smaller of that label's minimum and the general minimum.
- Firm length and support only stop bridges. A firm run under its minimum is still a scrap, and isn't reported as protected.
- Every limit goes by runs as they stand. A run can grow firm, a side can grow to give support, and a scrap that's taken is judged by its taker's minimum.
- Breaks, and then scraps, go in order of plain length across all labels, however far each is from its limit.
- A limit can be any length, and a negative one is refused. A firm length of 0 makes every run of that label firm.
- A break is bridged whole or not at all. None of its runs may be protected or firm, and for each, one side or the other must be allowed to take it.
- Unless their label asks for support, a break is bridged however short its two sides are, so blips can join into a run. It may hold runs that reach their own minimums.
- Bridging goes on until no break is left that it could bridge. It isn't tried again after absorbing.
- A scrap can take another scrap, and is kept if that brings it to its minimum.
- A scrap between two runs with the same label joins both, even if only one of them may take it, or they lack the support for a bridge.
- A scrap or a break that was refused gets another turn when a run beside it changes, and a break also when a run inside it does.
- `may_take` is asked about the runs as they stand. So an item can reach, in two allowed steps, a label that would have been refused in one.
- A protected run can take in others, and the joined run is protected.
- An item that ends up with the label it began with isn't reported as relabeled.
- The longest streaks are the longest run of each label, after cleaning.
- With a neighbor test, two runs match if the end of one and the start of the other pass the test. A run picks up the nearest earlier run that matches, but only the latest run with each number can be picked up.
- A corrected label counts as its items' own, so cleaning goes by its limits, and treats the run as one that was found and protected.
- A correction may start or end inside a joined run that I protected, if it keeps that run's label. A refusal then still names where that run starts, even if that's before the stretch.
- `protecting` asks its test about a joined run, though that already shows as protected. It doesn't ask about any other protected run.
- Two timelines with the same runs are only equal if they'd also answer every correction alike.
- A correction is refused for the first of these that applies: it's empty, it goes backwards, it reaches outside the items (even by a negative position), its start and then its end is in the middle of a found run or an earlier correction's stretch, or it would relabel something that I corrected or protected.
- A correction doesn't ask the neighbor test again, or renumber other runs. Given a number that's in use, the stretch matches the runs with that number, whatever the test would say.
