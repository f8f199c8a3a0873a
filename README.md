# metrichistory
This library lets a Go daemon keep a year of graphs without its memory growing. The daemon passes in
timestamped whole numbers, and the library holds them in a history of fixed size. Recent readings stay
in narrow buckets, and older ones are folded into wider buckets of counts, totals, extremes and
histograms. A query returns points to plot, says how wide they are, and marks the gaps. Collecting and
plotting are left to the daemon.

A metric is either a *gauge*, such as a latency, or a *counter*, which only rises until it resets to
zero. A history can be saved as bytes, and restored after a restart.

## Build it, record and query
The logic is written in Stet, and the Go package in go/ calls it through cgo. You need Stet, Go 1.24
or later and a C compiler. Build the library in this folder:

    stet release metrichistory.stet --lib c -o go/lib

Then put this in a new folder, as main.go:
```go
package main

import (
	"fmt"
	"log"
	"time"

	"metrichistory"
)

func main() {
	latency, err := metrichistory.New(metrichistory.DefaultConfig(metrichistory.Gauge))
	if err != nil {
		log.Fatal(err)
	}
	defer latency.Close()

	// Record four readings from a minute ago.
	now := time.Now()
	for _, ms := range []int64{12, 15, 31, 240} {
		if err := latency.Record(now.Add(-time.Minute), ms); err != nil {
			log.Print(err)
		}
	}

	// Ask for the last hour, with its 75th percentiles.
	answer, err := latency.Query(now.Add(-time.Hour), now, 75)
	if err != nil {
		log.Fatal(err)
	}
	fmt.Println("resolution", answer.Resolution)
	for _, point := range answer.Points {
		if point.Status != metrichistory.Present {
			fmt.Println(point.Status)
			continue
		}
		p75 := point.Figures.Percentiles[0]
		fmt.Printf("mean %v, p75 from %d to %d\n", point.Figures.Mean(), p75.Low, p75.High)
	}
}
```
Run it in that folder, with the path of this project's go/ in place of `PATH/TO/go`:

    go mod init example
    go mod edit -require metrichistory@v0.0.0 -replace metrichistory=PATH/TO/go
    go run .

It prints one point for the readings, and one for the gap on each side of them:
```text
resolution 10s
missing
mean 74.5, p75 from 21 to 50
missing
```
Make one history for each metric. Any number of goroutines may share it. In go/, `go doc -all`
describes each call and field, and `go run ./demo` plays a daemon for a year and plots it. Read
[the limits](#limits) before you rely on a history.

## What's proved, and what's only tested
Stet's compiler proves these of a history that was never restored, for any config and any readings, in
any order:
- A point's count, total, minimum, maximum and histogram are exactly those of the readings in its
  time, however late they came and however often they were folded.
- The true percentile is within the bounds that you're given, if it has up to four decimal places.
- A stretch with no readings never shows figures, and one with readings is never shown as missing.
- No rate is negative, and a counter that never drops never shows a reset.
- Recording allocates no memory in the library, so a history never grows.

It also proves that a save is refused if it's cut short or has any one byte changed.

Some things are tested, and not proved:
- All of the Go package is only tested, including its locks, its memory limit and its JSON.
- It's only tested that a save reads back unchanged, and so that a restored history has true figures.
- A rate's figure per second is only tested, and so is the increase of a counter that has dropped.

[The last section](#the-proofs-in-full) says just where the proofs stop.

## Recording
A config lists *tiers*. Each has buckets of one `Width`, which begin at multiples of it from 1970 in
UTC, and holds readings for its `Keep`. It's the newest reading that ages a history, and not the clock,
so an idle one keeps its detail. These are the default tiers:

| `Width` | 10 seconds | 1 minute | 15 minutes | 1 hour  | 6 hours  |
|---------|------------|----------|------------|---------|----------|
| `Keep`  | 1 hour     | 1 day    | 7 days     | 31 days | 366 days |

They take 2.7 MB for a gauge and 0.8 MB for a counter, all of which `New` allocates. A history that
would take more than `MaxBytes` is `ErrConfig`. If it's the process that has no memory left, `New` and
`Restore` give `ErrStopped`, and may work once some is freed. If both are so, the error may be either.

A late reading goes into the bucket for its own time. `Record` refuses a reading that's older than the
last tier, more than `MaxLead` (a minute) ahead of the clock, negative for a counter, or a leap. On a
server core, it takes about 0.3 µs.

### When the clock leaps
A history can't tell a wrong clock from a long sleep. So `Record` returns `ErrLeap` for a reading
that's more than `MaxLeap` after the newest accepted one, unless another refusal applies. `MaxLeap`
is 35 days by default, and zero means no limit.

If the time really passed, every new reading is a leap until the daemon confirms one with
`RecordLeap`. That happens when a machine boots in 1970, records a little and then has its clock set.
Don't confirm every leap, since that's the same as having no limit.
```go
synced := clockIsSynced() // Your own check, such as asking NTP. Make it before you read the clock.
at := time.Now()
err := history.Record(at, value)
if errors.Is(err, metrichistory.ErrLeap) && synced {
	err = history.RecordLeap(at, value) // The readings from 1970 expire, and Record works again.
}
```

### When the clock steps back
A clock that steps back can give a counter [a false spike](#clocks). To avoid that, skip its readings
until the wall clock passes the last one that was recorded. Call this in place of `Record`, as in
`recordInOrder(requests, time.Now(), served)`:
```go
// recordInOrder skips a reading unless its wall clock time is after that of every recorded one.
func recordInOrder(history *metrichistory.History, at time.Time, value int64) error {
	later, err := history.Query(at, at.AddDate(10_000, 0, 0))
	if err != nil {
		return err
	}
	for _, point := range later.Points {
		if point.Figures != nil && point.Figures.Latest.UnixMicro() >= at.UnixMicro() {
			return nil
		}
	}
	return history.Record(at, value)
}
```
It asks the history for the last reading, so it also works after a restore, and a reading that was
refused holds nothing up. It compares wall clock times, where `After` would compare two results of
`time.Now` by the monotonic clock, which never steps back.

## Querying
All the points of an answer have one resolution, and the range is widened to multiples of it. For
`Query`, it's the width of the widest bucket that has readings and reaches into the range. A query for
a year takes about 3 ms.

A stretch with no readings is one `Missing` point. One whose readings have aged out of the last tier
is `Expired`. Any other point has `Figures`, with bounds for each percentile that you asked for. The
config's `Edges` divide the histogram, so more of them give tighter bounds.

A counter's points also have a `Rate`. A drop from one time to a later one is a reset to zero. Growth
is measured from the reading before the point, so a gap causes no spike in `PerSecond`. Where no time
has passed, as at a counter's very first reading, `PerSecond` is NaN.

An answer, a point or a rate can be sent with `encoding/json`, and reads back the same. NaN is sent as
`null`.

### Choosing a step
`QueryStep` is `Query` with points that are a step wide. This asks for the last week by the day:
```go
answer, err := latency.QueryStep(now.AddDate(0, 0, -7), now, 24*time.Hour, 75)
```
Steps begin at multiples of the step from 1970 in UTC. So a day begins at midnight UTC, and a week on
a Thursday. A run of steps with no readings is one point.

The resolution may be wider than the step, so read it from the answer. If a bucket has readings on
both sides of a step's start or end, they can't be told apart. The step is then rounded up to a
multiple of a tier's width, for the finest tier with which that splits no bucket. With a reading each
second, 15 s becomes 20 s in the last hour, and 5 minutes becomes 15 for the last week. To be sure of
your step, make it a multiple of the width of a tier that keeps all of the widened range. A multiple of
the last tier's width, such as a day on the defaults, is never rounded.

A step that's zero, negative or not a whole number of microseconds gives `ErrStep`, unless another
error applies. So does one that would be rounded up past the 292 years that a `time.Duration` holds.

## Saving and restoring
`history.Save()` returns the history at one instant, as bytes for you to store. `Restore(save, config)`
makes a history from them, in any later process, release or machine, with just the memory of a new one.
On the defaults, a gauge's save takes 0.5 KB and 376 bytes for each bucket with readings, which is
1.6 MB after a year. Saving or restoring that takes about 2 ms, and `Record` waits while a save is made.
core/seal.stet and core/save.stet describe the format.

The time that the daemon was down shows as missing, and ages nothing. If it was longer than `MaxLeap`,
every reading is a leap until you confirm one. A counter goes on from its saved readings, so a drop
across the restart is a reset.

The config may differ from the one that was saved:
- The clock, `MaxLead`, `MaxLeap` and `MaxBytes` are the new config's.
- The kind, the number of tiers and their widths have to be as saved. Edges may be dropped or
  reordered, but not added.
- A tier that keeps less folds or expires what's too old for it at once, counting from the newest saved
  reading. One that keeps more grows into that as newer readings come. A time that had passed to a
  wider tier stays there, and one that was too old is still refused.

`Restore` gives the first that applies of `ErrConfig`, `ErrUnreadable` and `ErrMismatch`. After a
mismatch, `ReadShape(save)` gives the kind, tiers and edges that open it.

### The sample daemon
The daemon in [go/daemon](go/daemon/main.go) shows how to keep a save safely. It restores at its start,
and saves every five minutes and when it's stopped. A crash in the middle of a save leaves the last good
one. A save that it can't restore is set aside, and never overwritten.

After more than 35 days off, it logs each reading as a leap. Check the clock, and if it's right, stop
the daemon and start it once as `daemon -confirm-leap`. That confirms its first reading, 10 s after it
starts, and no later one. **Don't leave the option on,** as in a service's file. Any start with a wrong
clock could then expire the whole history for good.

## Limits
### Memory
- A query's memory is outside `MaxBytes`, and can be about three times the history's.
- While they run, `Save`, `Restore` and `ReadShape` need up to about six times the save's size, which
  is outside `MaxBytes` too.
- Histories that are dropped without `Close` pile up, since Go's collector doesn't see their size.

### Clocks
- Times are rounded down to microseconds, and have to be within about 36,000 years of 1970. A counter's
  readings are still put in order by the nanosecond.
- The first reading is trusted, and so is a leap within `MaxLeap`. If the clock is two years ahead for
  the first reading, true ones are too old, and you need a new history. If it's 34 days ahead for one
  reading, the history ages by 34 days, and true readings go into wide buckets until time catches up.
- Keep `MaxLead` short. It may be longer than the last tier keeps, and then one early reading can expire
  all the others, unless `MaxLeap` refuses it.
- **A clock that steps back can give a counter a huge false spike, marked exact,** since its readings
  are put in order by their times alone. New, higher readings land among the old ones, and each drop
  after one is taken for a reset. If a counter at a billion grows by 800 in a minute, during which the
  clock goes back 25 s, that minute can show two resets and an increase of 2,000,002,100.
- [`recordInOrder`](#when-the-clock-steps-back) avoids that spike, but it has its costs:
  - Nothing is recorded for as long as the clock went back. If a reading was accepted while the clock
    was 34 days ahead, that's 34 days. The skipped readings are in no count, total or percentile.
  - Their growth shows at the next recorded reading. It's divided by the time on the wall clock, which
    is less than really passed, so that point's `PerSecond` is too high, and is still marked exact.
  - A restart among the skipped readings can lose growth, and isn't seen unless it leaves a drop.
  - A reading that's really late is skipped too, and so is one in the same microsecond as the last.
  - Its query adds about 12 µs to each reading.

### Counters
- **Goroutines that share a counter have to take its time and its value under one lock.** Otherwise a
  lower value can get a later time, and that's a reset. If they call `recordInOrder`, that call has to
  be under the same lock.
- The `Increase` after a gap includes the gap's growth. A counter that gains 2,400 a day, and isn't read
  for three days, shows 9,600 on the next. `Since` and `PerSecond` allow for the gap.
- A reset that leaves no drop isn't seen. If the counter passes its old value before the next reading,
  the rate is too low, and is still marked exact. So record a 0 when your counter restarts, before its
  next reading and with a later time than its last.
- If a late reading lands between two others in one bucket, the rate is marked as a lower bound. It can
  be far too low: six hours with five resets, filled in late, can show a sixth of their growth.
- Readings with the same time all count, in every figure but a rate. If two have the same time, to the
  nanosecond, and the lower arrives later, it's left out of the rate, which is marked as a lower bound.
  A real reset then waits for a later reading to show it. A bucket can't see such a tie strictly
  between its first and last times, so there it's a late reading like any other.

### Answers
- Without a step, a point can show readings from outside your range, even if the range only meets the
  empty end of their bucket. The point's `Start` and `End` say what it covers.
- Everything from the first to the last reading that has aged out is `Expired`, even an outage.
- A step is `Expired` if any of its readings has aged out, since figures for the rest would pass for
  the whole step's. A finer step, or none, shows the rest.
- A percentile with more than four decimal places, such as `200.0 / 3`, gets bounds that cover the
  nearest four-place percentile on each side. So an edge may divide those bounds.
- JSON only holds times in the years 1 to 9999.
- A struct that embeds a `Rate` takes its JSON methods, and is sent as just that rate. One that has it
  as a named field keeps its other fields.

### Saves
- Readings since the last save are lost in a crash, and their time then shows as missing.
- **A mistyped `Keep` or forgotten edges restore with no warning, and the next save makes the loss
  permanent.** The right `Keep` doesn't bring the readings back, and the right edges are then a
  mismatch. Keep a copy of the save when you change a config.
- A save's checksum finds damage, and isn't a signature. A crafted save can't harm the daemon, but it
  can show false figures.
- The sample daemon replaces a link to its save with a plain file, and doesn't keep a save's
  permissions. Run only one daemon on each file.

## The proofs in full
The proofs are of the Stet library. Most of its claims are in metrichistory.stet, and are stated
against the list of every reading that was accepted. To check them and run the tests, run
`stet prove --thorough` and `stet test --thorough --scripts`. That also runs Go tests under the race
detector and the address sanitizer. The tests of memory need Linux with glibc 2.33 or later, and those
of the daemon's leaps need Go 1.25 or later.

These are proved of each answer, with a step or without, if the history was never restored:
- Its points cover the range, widened to the resolution, with no holes or overlaps.
- A point's count, total, minimum, maximum, first and last times and histogram are exactly those of
  all the readings recorded in its time, however late they came and however often they were folded.
- Each true percentile of those readings is within the bounds given. The bounds are within the
  minimum and maximum, and no edge divides them. That's for percentiles of up to four decimal places.
- A missing stretch has no readings, and a point with figures has some.
- The stretch from the first to the last reading that has aged out is expired, and nothing else is.
  It's widened to the resolution, so with a step it can hide readings that are still held.
- Without a step, the resolution is that of the widest bucket with readings that reaches into the
  range, or else the finest tier's. So a range that starts within a tier's `Keep` of the newest
  reading is at least as fine as that tier.
- With a step, the resolution is the step, unless that splits a bucket's readings. The step is then
  rounded up to a multiple of a tier's width, for the finest tier with which that splits none.
- A step that's a multiple of a tier's width is never rounded, if the widened range starts within that
  tier's `Keep` of the newest reading.
- No rate is negative.
- If no reading of a counter is lower than one with an earlier time, no point shows a reset. Each
  point's increase is then the difference between two readings, at the times that its rate gives, so
  it's at most the highest reading less the lowest. Turning that into `PerSecond` is only tested.

These are proved of such a history itself:
- Each tier reaches back its `Keep` from the newest reading, and less than one bucket of the next
  tier further. The last tier goes by its own buckets.
- A reading is refused only if it's out of range, too far ahead, older than the last tier reaches,
  negative for a counter or an unconfirmed leap, and then nothing changes. A config or a query is
  refused only if it's invalid. The reason given for refusing a reading or a query is a true one, and
  is a leap or a bad step only if there's no other.
- A query can't change the history, which the compiler checks.
- If there's a `MaxLeap`, no reading after the first moves the history on by more than that, unless
  it's confirmed.
- The library allocates no memory when it records a reading, so a history never grows.

These are proved of the bytes of a save:
- A save that's cut short, lengthened or changed in any one byte is refused.
- Reading a save ends and doesn't panic, whatever its bytes are, given enough memory. That takes it on
  trust that Stet's own libraries don't panic.

These are proved of a *snapshot*, which is the list of a history's buckets that a save is written from
and read back into. That the bytes bring the snapshot back unchanged is only tested.
- Restoring a history's own snapshot, with any keeps and any of its edges, counts no reading twice. It
  loses none either, except that a shorter `Keep` for the last tier expires the old ones.
- All of the above about answers then still holds, of the old readings and the new. But a tier that
  now keeps more doesn't get back the detail that it had already folded away.
- A mismatch is reported if the kind, the number of tiers or a width differs, or an edge is new, and
  never otherwise.

These are proved of any restored history, even from a crafted save:
- Each tier begins where the snapshot says or where its `Keep` puts it, whichever is later, and only
  moves on when its `Keep` says so. A snapshot with no readings leaves a new history as it is.
- An answer's points cover the range with no holes or overlaps, and no rate is negative. A stretch is
  never missing if it has a reading since the restore, or the first or last one of a saved bucket.
- A reading is refused for just the reasons above, where a leap is measured from the newest reading,
  saved or not. A refusal changes nothing.
- Neither filling it from the snapshot nor recording allocates any memory.

### Where the proofs stop
- Of saves, it's only tested that a history's own is always readable and reads back the same, and that
  a crafted one can't make a restore or a later call stop. It's only tested that a history restored
  with the same config answers just as one that never stopped, rates included. A save's size, the order
  of the errors and their messages are only tested too.
- Much of a rate is only tested, against a model that keeps every reading. That covers whether a
  counter's points have a rate, which readings it's measured between, whether it's marked exact, that
  `PerSecond` is the increase divided by the time, and every increase and reset of a counter that has
  ever dropped.
- The reason given for a bad config is only tested.
- The proofs are about calls that return. Indexes and overflow are checked at run time, and are tested
  at the limits of times, spans and values. If one of those checks ever failed, the call would return
  `ErrStopped`, and in `Record` the history would be lost.
- The Go package is only tested. That includes its defaults, its rounding of times, the bounds of
  percentiles with more decimal places, its own reasons to refuse a step and their order, JSON,
  `MaxBytes` and telling that from running out of memory, that a caller's lists may be kept anywhere,
  its locks, that a save is of one instant, a year of readings in fixed memory, and that it frees all
  its C memory and returns none of it.
- The claims take each reading's time to be true. That `recordInOrder` avoids a false spike is only
  tested.
