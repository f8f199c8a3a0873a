# Notes

## Open questions
- **A reading dated in the future.** SPEC.md is silent, and one bad timestamp would age a year of
  history at once. So a reading that's further ahead of the daemon's clock than a set lead is
  refused. Should it be held until its time comes instead?
- **A late counter reading that lands between two others in one bucket.** A bucket of fixed size
  can't keep its neighbors, so a reset that only this reading reveals may be missed. The increase
  is then marked as a lower bound. Is that enough?
- **One resolution for each answer.** A range that crosses tiers is answered at the width of the
  coarsest one, so that its points can be compared. Would operators rather have mixed widths?

## Rules that must always hold
1. Folding never changes the count, total, minimum or maximum of my readings.
2. A counter that resets never shows a negative rate.
3. A stretch with no readings shows as missing, and never as zero.
4. A late reading goes into the bucket for its own time, or I'm told that it was refused.
5. An answer has the finest resolution that's still available, and says which that is.
6. The true percentile is always within the bounds that I'm given.
7. However long the daemon runs, the history's memory doesn't grow.

## Other rules
- Times are rounded down to microseconds, and have to be within about 36,000 years of 1970. A
  counter's readings are still put in order by the nanosecond.
- Buckets begin at multiples of their width from 1970 in UTC, whatever the local time zone.
- It's the newest reading that ages a history, and not the clock, so an idle one keeps its detail.
- A tier may hold readings for longer than its `Keep`, by up to one bucket of the next tier.
- Readings with the same time all count, and a counter takes them in the order that they arrived.
- A counter's count, total, extremes and percentiles are of its raw readings.
- A counter that resets and passes its old value before the next reading can't be seen to reset.
- A range with no readings left in it is answered at the finest tier's resolution.
- Everything from the first to the last reading that has aged out is expired, even the gaps between.
- A history is only in memory, and doesn't outlive the daemon.
