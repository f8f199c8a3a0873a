# Notes

## Rules that must always hold
1. Folding never changes the count, total, minimum or maximum of my readings.
2. A counter that resets never shows a negative rate.
3. A stretch with no readings shows as missing, and never as zero.
4. A late reading goes into the bucket for its own time, or I'm told that it was refused.
5. An answer has the finest resolution that's still available, but none finer than a step that I ask
   for, and says which that is.
6. The true percentile is always within the bounds that I'm given.
7. However long the daemon runs, the history's memory doesn't grow.
8. Unless I confirm it, no reading moves my history on by more than `MaxLeap`.
9. If no reading of my counter is lower than one with an earlier time, I never see a reset, or an
   increase above its highest reading less its lowest, in whatever order they arrive.
10. Given enough memory, any config that makes a history also restores that history's save, wherever
    its lists and the save's bytes are kept. The history then gives every answer and refusal that it
    would have given had it never stopped, whatever I record next.
11. With a changed config, no reading is lost, counted twice or shown outside its own time, except
    that a shorter last tier expires old ones.
12. A save that's cut short, or has any one byte changed, is refused.
13. No bytes, even crafted ones, crash the daemon, then or later, or give a history beyond its memory
    limit.
14. Every later release opens today's saves, on any machine.
15. A query, a save or a refused reading changes nothing in my history.
16. Any answer whose times are in the years 1 to 9999 can be sent as JSON, and reads back the same.
17. I'm told that my config is bad only if it is.

## Other rules
- A counter's count, total, extremes and percentiles are of its raw readings.
- The rate after an expired step is still measured from the last reading before its own point.
- On the defaults, a save is never larger than its history's memory.
- A save with no readings still needs a config that matches it.
- Where a restored tier begins lasts through further saves.
- A save that's crafted with a right checksum is unreadable if its figures contradict one another, or
  if it counts more than 2^62 readings, which would take 40,000 years to record. Otherwise it's
  believed.
- In Go, a save is also unreadable if a tier's width or keep doesn't fit in a `time.Duration`. Only a
  caller in C can write such a save.
