# Notes

## Rules that must always hold
1. Joining the runs gives back my items exactly: none is lost, repeated or moved.
2. Neighboring runs never share a label.
3. After cleaning, no run is under the minimum, unless it's protected or no neighbor may take it.
4. A protected run is never relabeled.
5. A real run is never mistaken for noise: one that's too long to be a scrap or a break keeps its label.
6. I'm told of every item whose label changed, and of no other.
7. A run's length is the sum of its items' lengths, and no run of a label is longer than that label's longest streak.
