# Notes

## Open questions about the spec
- Which of two overlapping breaks should be bridged? Taken as the shorter, however short its sides. So noise can be joined into a run that chops a long one in two: with a minimum of 3, `ddddwwdwdddd` keeps a walk of 4, though `ddddwdwwdddd` is all driving. The alternative is to bridge first between the longer sides, or only beside a run that reaches the minimum.
- How short is a "short break"? The spec gives only the minimum, so by default a break is bridged if it's under that. `bridge_under` sets another limit.
- Can a break be several runs? Taken as yes, measured by their total length.
- Runs from a neighbor test have no labels, so which of them match? Taken as those where the end of one and the start of the other pass the test, if no run between them has already picked up from the first.
- Who is "allowed to take" a run? The caller decides, about the runs as they stand. So an item can reach, in two allowed steps, a label that would have been refused in one. README.md shows how to rule that out.
- Which are the "longest streaks"? Taken as the longest run of each label, after cleaning.

## Rules that must always hold
1. Joining the runs gives back my items exactly: none is lost, repeated or moved.
2. Neighboring runs never share a label.
3. After cleaning, no run is under the minimum, unless it's protected or no neighbor may take it.
4. A protected run is never relabeled.
5. A real run is never mistaken for noise: one that's too long to be a scrap or a break keeps its label.
6. I'm told of every item whose label changed, and of no other.
7. A run's length is the sum of its items' lengths, and no run of a label is longer than that label's longest streak.
8. Cleaning invents nothing: a cleaned run's label comes from one of its own items, and it's protected only if one of its parts was.
9. No item gets a label unless a run with that label was allowed to take it.
10. With a neighbor test, each run that's found passes the test with the last one before it that has its number.

## Other rules
- In a tie, the earlier wins: of two scraps, two neighbors or two streaks. Of two equally long breaks, it's the one that ends first.
- A break is bridged whole or not at all. None of its runs may be protected, and for each, one side or the other must be allowed to take it.
- A break is bridged however short its two sides are. If `bridge_under` is above the minimum, it may hold runs that reach the minimum.
- Bridging goes on until no break is left that it could bridge. It isn't tried again after absorbing.
- A scrap can take another scrap, and is kept if that brings it to the minimum.
- A scrap between two runs with the same label joins both, even if only one of them may take it.
- A scrap or a break that was refused gets another turn when a run beside it changes.
- A protected run can take in others, and the joined run is protected.
- An item that ends up with the label it began with isn't reported as relabeled.
- With a neighbor test, a run picks up the nearest earlier run that matches, but only the latest run with each number can be picked up.
