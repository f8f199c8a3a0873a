# Notes

## Rules that must always hold
1. Folding never changes the count, total, minimum or maximum of my readings.
2. A counter that resets never shows a negative rate.
3. A stretch with no readings shows as missing, and never as zero.
4. A late reading goes into the bucket for its own time, or I'm told that it was refused.
5. An answer has the finest resolution that's still available, but none finer than a step that I ask
   for, and says which that is.
6. The true percentile is always within the bounds that I'm given.
7. However long the daemon runs, the history's memory doesn't grow.
8. Unless I confirm it, no reading moves my history on by more than `MaxLeap`.
9. If no reading of my counter is lower than one with an earlier time, I never see a reset, or an
   increase above its highest reading less its lowest, in whatever order they arrive.
10. Given enough memory, any config that makes a history also restores that history's save, wherever
    its lists and the save's bytes are kept. The history then gives every answer and refusal that it
    would have given had it never stopped, whatever I record next.
11. With a changed config, no reading is lost, counted twice or shown outside its own time, except
    that a shorter last tier expires old ones.
12. A save that's cut short, or has any one byte changed, is refused.
13. No bytes, even crafted ones, crash the daemon, then or later, or give a history beyond its memory
    limit.
14. Every later release opens today's saves, on any machine.
15. A query, a save or a refused reading changes nothing in my history.
16. Any answer whose times are in the years 1 to 9999 can be sent as JSON, and reads back the same.
17. I'm told that my config is bad only if it is.

## Other rules
- Times are rounded down to microseconds, and have to be within about 36,000 years of 1970. A
  counter's readings are still put in order by the nanosecond.
- Buckets begin at multiples of their width from 1970 in UTC, whatever the local time zone.
- It's the newest reading that ages a history, and not the clock, so an idle one keeps its detail.
- A reading that's more than `MaxLead` ahead of the clock is refused, and isn't held for later.
  `MaxLead` may be longer than the last tier keeps.
- A tier may hold readings for longer than its `Keep`, by up to one bucket of the next tier.
- Readings with the same time all count, in every figure but a rate.
- A counter's count, total, extremes and percentiles are of its raw readings.
- A rate is a lower bound if a late reading lands between two others in one bucket.
- A reset that leaves no drop isn't seen.
- A struct that embeds a `Rate` takes its JSON methods, and is sent as just that rate. One that has it
  as a named field keeps its other fields.
- Everything from the first to the last reading that has aged out is expired, even an outage.
- Without a step, an answer's resolution is that of the widest bucket with readings that its range
  meets. That holds even if the range only meets the empty end of that bucket, whose point then shows
  readings from outside the range.
- A range with no readings left in it is answered at its step, or else at the finest tier's
  resolution.
- With a step, the resolution is the step, even one that's finer than the buckets, unless it splits a
  bucket. It does if a bucket has readings on both sides of the start or the end of a step in the
  range. The step is then rounded up to a multiple of a tier's width, for the finest tier with which
  that splits none.
- A step that has any reading that has aged out is expired. The next rate is still measured from the
  last reading before its own point.
- A step has to be a positive whole number of microseconds. A bad range or percentile, or a closed
  history, is reported before a bad step.
- In Go, a step is also refused if it has to be rounded up past the 292 years that a `time.Duration`
  holds, since the answer couldn't state its resolution.
- A save is the history at one instant. Its size follows the buckets that have readings. On the
  defaults, it's under 4 KB if there are none, and never more than the history's memory.
- A restored history has just the memory of a new one, and takes its clock and its limits from the
  config. The clock ages nothing, and a leap is measured from the newest saved reading.
- The kind, the number of tiers and their widths have to be as saved, and each edge has to be among
  the saved ones. That holds for a save with no readings too, which then restores as a new history.
- A restored tier begins where it did in the save or where its new `Keep` puts it, whichever is
  later. That lasts through further saves.
- A failed restore gives the first of these that applies: a bad config, an unreadable save, a mismatch.
- A save's checksum finds damage, and not forgery. One that's crafted with a right checksum is
  unreadable if its figures contradict one another, or if it counts more than 2^62 readings, which
  would take 40,000 years to record. Otherwise it's believed.
- In Go, a save is also unreadable if a tier's width or keep doesn't fit in a `time.Duration`. Only a
  caller in C can write such a save.
