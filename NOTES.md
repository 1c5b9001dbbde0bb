# Notes

## Rules that must always hold
1. Joining the runs gives back my items exactly: none is lost, repeated or moved.
2. Neighboring runs never share a label.
3. After cleaning, no run is under its own label's minimum, unless it's protected or no neighbor may take it.
4. Cleaning never relabels a protected run, whatever the limits and however long the runs on either side of it. Nothing takes away a label that I corrected or protected myself.
5. A real run is never mistaken for noise. A found run keeps its label through cleaning if it reaches its own minimum, and also either its firm length or every other label's break limit. If I give no break limit, its own minimum and the general one are enough.
6. I'm told of every item whose label cleaning changed, and of no other.
7. A run's length is the sum of its items' lengths, and no run of a label is longer than that label's longest streak.
8. Cleaning invents nothing. A cleaned run's label comes from one of its own items, and no item gets it unless a run with that label was allowed to take it. A cleaned run is protected only if a found run in it was.
9. With a neighbor test, each run that's found passes the test with the last one before it that has its number.
10. No break is bridged unless it's under its sides' break limit and those sides reach their support.
11. A break is never bridged while a shorter one could be, or an equally long one with longer sides, even if one lies inside the other.
12. Making a correction gives its stretch my label, and changes the label of no item outside it.
13. Corrections that could each be made alone, and whose stretches don't overlap, can all be made in any order, and give the same runs.

## Other rules
- Of two equally short scraps the earlier goes first, and of two equally preferred neighbors the earlier takes the scrap.
- A break may be several runs, even ones that reach their own minimums. It's measured by their total length, and is bridged whole or not at all. None of its runs may be protected or firm, and for each, one side or the other must be allowed to take it.
- A scrap can take another scrap, and a protected run can take in others.
- A scrap between two runs with the same label joins both, even if only one of them may take it.
- A scrap or a break that was refused gets another turn when a run beside it changes, and a break also when a run inside it does.
- An item can reach, in two steps that `may_take` allows, a label that it would have refused in one.
- With a neighbor test, two runs match if the end of one and the start of the other pass the test. A run picks up the nearest earlier run that matches.
- A correction is refused for the first of these that applies: it's empty, it goes backwards, its start and then its end is outside the items, its start and then its end is in the middle of a found run or an earlier correction's stretch, or it would relabel something that I corrected or protected.
- A correction may start or end inside a joined run that I protected, if it keeps that run's label. A refusal then still names where that run starts, even if that's before the stretch.
- A correction doesn't ask the neighbor test again, or renumber other runs. Given a number that's in use, the stretch matches the runs with that number, whatever the test would say.
- `protecting` asks its test about a joined run, though that already shows as protected. It doesn't ask about any other protected run.
- Two timelines with the same runs are only equal if they'd also answer every correction alike.
