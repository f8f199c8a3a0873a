# Notes

## Open questions
- **A reading dated in the future.** SPEC.md is silent, and one bad timestamp would age a year of
  history at once. So a reading that's further ahead of the daemon's clock than a set lead is
  refused. Should it be held until its time comes instead? And should a config be refused if that
  lead is longer than its last tier keeps? One early reading can then expire all the others.
- **A late counter reading that lands between two others in one bucket.** A bucket of fixed size
  can't keep its neighbors, so a reset that only this reading reveals may be missed. The increase
  is then marked as a lower bound. It can be far too low: six hours with five resets, filled in late
  between their first and last readings, show a sixth of their growth. Is that enough?
- **A reset that leaves no drop.** A counter that resets and passes its old value before the next
  reading isn't seen to reset, so its rate is too low, and is still marked exact. Should the daemon
  be able to say that it restarted?
- **Gaps among readings that have aged out.** SPEC.md says that a stretch with no readings is
  missing, but fixed memory can't keep every old gap. So everything from the first to the last
  reading that has aged out is expired, even an outage. Is that right?
- **One resolution for each answer.** A range that crosses tiers is answered at the width of the
  coarsest one, so that its points can be compared. That holds even if the range only meets the
  empty end of a wide bucket, whose point then shows readings from outside the range. Would operators
  rather have mixed widths?

## Rules that must always hold
1. Folding never changes the count, total, minimum or maximum of my readings.
2. A counter that resets never shows a negative rate.
3. A stretch with no readings shows as missing, and never as zero.
4. A late reading goes into the bucket for its own time, or I'm told that it was refused.
5. An answer has the finest resolution that's still available, and says which that is.
6. The true percentile is always within the bounds that I'm given.
7. However long the daemon runs, the history's memory doesn't grow.
8. Unless I confirm it, no reading moves my history on by more than `MaxLeap`, and a refused one
   changes nothing.
9. If no reading of my counter is lower than one with an earlier time, I never see a reset, or an
   increase above its highest reading less its lowest, in whatever order they arrive.

## Other rules
- Times are rounded down to microseconds, and have to be within about 36,000 years of 1970. A
  counter's readings are still put in order by the nanosecond.
- Buckets begin at multiples of their width from 1970 in UTC, whatever the local time zone.
- It's the newest reading that ages a history, and not the clock, so an idle one keeps its detail.
- A tier may hold readings for longer than its `Keep`, by up to one bucket of the next tier.
- Readings with the same time all count, in every figure but a rate.
- A counter's count, total, extremes and percentiles are of its raw readings.
- A range with no readings left in it is answered at the finest tier's resolution.
- A history is only in memory, and doesn't outlive the daemon.
