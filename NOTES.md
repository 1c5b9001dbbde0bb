# Notes

## Open questions about the spec
None.

## Rules that must always hold
1. Joining the runs gives back my items exactly: none is lost, repeated or moved.
2. Neighboring runs never share a label.
3. After cleaning, no run is under the minimum, unless it's protected or no neighbor may take it.
4. A protected run is never relabeled, however long the runs on either side of it.
5. A real run is never mistaken for noise: one that's too long to be a scrap or a break keeps its label.
6. I'm told of every item whose label changed, and of no other.
7. A run's length is the sum of its items' lengths, and no run of a label is longer than that label's longest streak.
8. Cleaning invents nothing: a cleaned run's label comes from one of its own items, and it's protected only if one of its parts was.
9. No item gets a label unless a run with that label was allowed to take it.
10. With a neighbor test, each run that's found passes the test with the last one before it that has its number.
11. A break is never bridged while a shorter one could be, or an equally long one with longer sides.

## Other rules
- In a tie, the earlier wins: of two scraps, two neighbors or two streaks.
- Of equally long breaks, the one whose two sides have the greater total length goes first, even if one lies inside the other. If the totals are equal too, it's the one that ends first.
- A break's sides are its two matching runs. They're measured by length and as they stand, so one that an earlier bridge made longer counts at its new length.
- By default a break is short if it's under the minimum. It may be several runs, and is measured by their total length.
- A break is bridged whole or not at all. None of its runs may be protected, and for each, one side or the other must be allowed to take it.
- A break is bridged however short its two sides are, so blips can join into a run. If `bridge_under` is above the minimum, it may hold runs that reach the minimum.
- Bridging goes on until no break is left that it could bridge. It isn't tried again after absorbing.
- A scrap can take another scrap, and is kept if that brings it to the minimum.
- A scrap between two runs with the same label joins both, even if only one of them may take it.
- A scrap or a break that was refused gets another turn when a run beside it changes, and a break also when a run inside it does.
- `may_take` is asked about the runs as they stand. So an item can reach, in two allowed steps, a label that would have been refused in one.
- A protected run can take in others, and the joined run is protected.
- An item that ends up with the label it began with isn't reported as relabeled.
- The longest streaks are the longest run of each label, after cleaning.
- With a neighbor test, two runs match if the end of one and the start of the other pass the test. A run picks up the nearest earlier run that matches, but only the latest run with each number can be picked up.
