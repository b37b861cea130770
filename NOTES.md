# Notes

## Open questions about the spec

1. **Should a week that nobody sampled borrow from its neighbors?** It is the thinnest week of
   all, but the spec calls unsampled catch unknown. So it is never pooled, and the weeks on either
   side of it aren't adjacent.
2. **How thin is too thin?** The spec gives no number. The default is under 20% of the catch, the
   usual target for coded-wire tags, and the user can change it. If a whole run of weeks is under
   it, the run becomes one pool and is marked as thin. Should there be a longest pool?
3. **Is the last week of a year adjacent to the first of the next?** Agencies number their weeks
   differently, and ages change at the new year, so pools stay within a year. A winter fishery may
   want otherwise.
4. **What does a pool's estimate mean for one week?** It is shared among the pool's weeks in
   proportion to their catch, whichever week the tags came from.
5. **What of a tag whose code is in no release record?** It could be a typing mistake or a missing
   release, and guessing would move other hatcheries' estimates. So the run is refused.

## Rules that must always hold

1. Each recovered tag counts once: none is dropped, and none is counted twice.
2. A week is pooled only with adjacent weeks in the same area and species, and only because one of
   them was sampled too thinly. Every week is in exactly one pool.
3. Catch that nobody sampled is reported as unknown, and is never credited to a hatchery.
4. An estimate is exactly its tags times the factors that are shown beside it. Nothing is rounded
   until it is printed.
5. Every fish that was caught is accounted for: a week's rows add up to its catch.
6. Records that contradict each other give no estimates, and I'm told which lines to mend.
