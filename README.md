# metrichistory
A history of one metric, of fixed size, for a Go daemon. It keeps recent readings in fine buckets and
folds older ones into wider buckets of counts, totals, extremes and histograms. A query returns
points at the finest resolution still available, or at a step that you choose, with bounds on
percentiles and with gaps marked. A history can be saved as bytes, and restored after a restart.

## Build it
The Go package in go/ calls the Stet library through cgo, so it needs a C compiler.

    stet release metrichistory.stet --lib c -o go/lib
    cd go && go run ./demo

The demo plays a daemon for a year and plots it. To use the package from a module of your own:

    go mod edit -require metrichistory@v0.0.0 -replace metrichistory=PATH/TO/go

## Use it
```go
package main

import (
	"fmt"
	"log"
	"time"

	"metrichistory"
)

func main() {
	latency, err := metrichistory.New(metrichistory.DefaultConfig(metrichistory.Gauge))
	if err != nil {
		log.Fatal(err)
	}
	defer latency.Close()

	now := time.Now()
	for _, ms := range []int64{12, 15, 31, 240} {
		if err := latency.Record(now.Add(-time.Minute), ms); err != nil {
			log.Print(err)
		}
	}

	answer, err := latency.Query(now.Add(-time.Hour), now, 75)
	if err != nil {
		log.Fatal(err)
	}
	fmt.Println(answer.Resolution) // 10s
	for _, point := range answer.Points {
		if point.Status != metrichistory.Present {
			fmt.Println(point.Status) // missing, once before the readings and once after
			continue
		}
		fmt.Println(point.Figures.Mean(), point.Figures.Percentiles[0]) // 74.5 {21 50}
	}
}
```
Make one history for each metric. Any number of goroutines may share it. `go doc -all`, in go/,
describes each field.

- **Tiers.** By default, buckets are 10 s wide for an hour, 1 minute for a day, 15 minutes for a
  week, 1 hour for 31 days and 6 hours for 366 days. That takes 2.7 MB for a gauge and 0.8 MB for a
  counter, all allocated by `New`. `Config` sets the tiers and the histogram's edges.
- **Memory.** A history that would take more than `MaxBytes` is `ErrConfig`. If it's the process that
  has no memory left, `New` and `Restore` give `ErrStopped`, and may work once some is freed. If both
  are so, the error may be either.
- **Resolution.** An answer has one. Without a step, it's that of the widest bucket that has readings
  and reaches into the range. The range is widened to multiples of it.
- **Gaps.** A stretch with no readings is one `Missing` point. One whose readings have aged out of
  the last tier is `Expired`.
- **Percentiles.** One with more than four decimal places, such as `200.0 / 3`, gets bounds that
  cover the nearest four-place percentile on each side. So an edge may divide those bounds.
- **Counters.** A `Counter`'s points have a `Rate`. A drop from one time to a later one is a reset to
  zero. Growth is measured from the reading before the point, so a gap doesn't cause a spike. If a
  late reading lands between two others in one bucket, the rate is marked as a lower bound. It can be
  far too low: six hours with five resets, filled in late, can show a sixth of their growth. **A clock
  that steps back can give a false spike,** unless you [skip some readings](#when-the-clock-steps-back).
- **Restarts.** A reset that leaves no drop isn't seen. If the counter passes its old value before the
  next reading, the rate is too low, and is still marked exact. So record a 0 when your counter
  restarts, before its next reading and with a later time than its last.
- **Counter readings with one time.** If two have the same time, to the nanosecond, and the lower
  arrives later, it's left out of the rate, which is marked as a lower bound. It counts in every other
  figure. A real reset then waits for a later reading to show it. A bucket can't see such a tie
  strictly between its first and last times, so there it's a late reading like any other. If several
  goroutines record one counter, each still has to take its time and its value under one lock.
  Otherwise a lower value can get a later time, and that's a reset.
- **JSON.** An answer, a point or a rate can be sent with `encoding/json`, and reads back the same, if
  its times are in the years 1 to 9999. Where no time has passed, as at a counter's very first
  reading, `PerSecond` is NaN. That's `null` in JSON, and is read back as NaN.
- **Refusals.** `Record` returns an error for a reading that's older than the last tier, more than
  `MaxLead` (a minute) ahead of the clock, negative for a counter, or a leap. Keep `MaxLead` short.
  It may be longer than the last tier keeps, and then one early reading can expire all the others,
  unless `MaxLeap` refuses it.

On a server core, `Record` takes about 0.3 µs, and a query for a year about 3 ms.

## Choose a step
`QueryStep` is `Query` with points that are a step wide. This reports the last week by the day:
```go
answer, err = latency.QueryStep(now.AddDate(0, 0, -7), now, 24*time.Hour, 75)
if err != nil {
	log.Fatal(err)
}
fmt.Println(answer.Resolution) // 24h0m0s
for _, point := range answer.Points {
	if point.Status == metrichistory.Present {
		fmt.Println(point.Start.Format(time.DateOnly), point.Figures.Count, point.Figures.Percentiles[0])
	}
}
```
- **Steps** begin at multiples of the step from 1970 in UTC, and the range is widened to those. So a
  day begins at midnight UTC, and a week on a Thursday. A run of steps with no readings is one point.
- **The resolution may be wider than the step,** so read it from the answer. If a bucket has readings
  on both sides of a step's start or end, they can't be told apart. The step is then rounded up to a
  multiple of a tier's width, for the finest tier with which that splits no bucket. With a reading
  each second, 15 s becomes 20 s in the last hour, and 5 minutes becomes 15 for the last week.
- **To be sure of your step,** make it a multiple of the width of a tier that keeps all of the widened
  range. A multiple of the last tier's width, such as a day on the defaults, is never rounded.
- **A step is `Expired` if any of its readings has aged out,** since figures for the rest would pass
  for the whole step's. A finer step, or none, shows the rest.
- **Errors.** A step that's zero, negative or not a whole number of microseconds gives `ErrStep`,
  unless another error applies. So does one that would be rounded up past the 292 years that a
  `time.Duration` holds.

## When the clock leaps
A history can't tell a wrong clock from a long sleep. So `Record` returns `ErrLeap` for a reading
that's more than `MaxLeap` after the newest accepted one, unless another refusal applies. `MaxLeap`
is 35 days by default, and zero means no limit.

If the time really passed, every new reading is a leap until the daemon confirms one with
`RecordLeap`. That happens when a machine boots in 1970, records a little and then has its clock set:
```go
synced := clockIsSynced() // Your own check, such as asking NTP. Make it before you read the clock.
at := time.Now()
err := history.Record(at, value)
if errors.Is(err, metrichistory.ErrLeap) && synced {
	err = history.RecordLeap(at, value) // The readings from 1970 expire, and Record works again.
}
if err != nil {
	log.Print(err)
}
```
Don't confirm every leap, since that's the same as having no limit.

A smaller leap and the first reading are still trusted. If the clock is 34 days ahead for one
reading, the history ages by 34 days, and true readings go into wide buckets until time catches up.
If it's two years ahead for the first reading, true ones are too old, and you need a new history.

## When the clock steps back
**A counter's readings are put in order by their times alone, so a clock that steps back can give it a
huge false spike, marked exact.** New, higher readings land among the old ones, and each drop after
one is taken for a reset. A history can't tell that from late readings around real resets. If a
counter at a billion grows by 800 in a minute, during which the clock goes back 25 s, that minute can
show two resets and an increase of 2,000,002,100.

To avoid that, skip a counter's readings until the wall clock passes the last one that was recorded.
Call this in place of `Record`, as in `recordInOrder(requests, time.Now(), served)`:
```go
// recordInOrder skips a reading unless its wall clock time is after that of every recorded one.
func recordInOrder(history *metrichistory.History, at time.Time, value int64) error {
	later, err := history.Query(at, at.AddDate(10_000, 0, 0))
	if err != nil {
		return err
	}
	for _, point := range later.Points {
		if point.Figures != nil && point.Figures.Latest.UnixMicro() >= at.UnixMicro() {
			return nil
		}
	}
	return history.Record(at, value)
}
```
It asks the history for the last reading, so it also works after a restore, and a reading that was
refused holds nothing up. It compares wall clock times, where `After` would compare two results of
`time.Now` by the monotonic clock, which never steps back. If several goroutines record one counter,
each has to take its time and its value and make this call under one lock.

Skipping has its costs:
- **Nothing is recorded for as long as the clock went back.** If a reading was accepted while the clock
  was 34 days ahead, that's 34 days. The skipped readings are in no count, total or percentile.
- **Their growth shows at the next recorded reading.** It's divided by the time on the wall clock,
  which is less than really passed, so that point's `PerSecond` is too high, and is still marked exact.
- **A restart among the skipped readings can lose growth,** and isn't seen unless it leaves a drop.
- A reading that's really late is skipped too, and so is one in the same microsecond as the last.
- The query adds about 12 µs to each reading.

## Save it and restore it
`history.Save()` returns the history at one instant, as bytes for you to store.
`Restore(save, config)` makes a history from them, in any later process, release or machine.
**Readings since the last save are lost in a crash,** and their time then shows as missing.

This daemon, which is in go/daemon, restores at its start, and saves every five minutes and when
it's stopped. A crash in the middle of a save leaves the last good one. A save that it can't restore
is set aside, and never overwritten. Run only one daemon on each file.
```go
// Command daemon keeps a history of its own goroutines across restarts.
package main

import (
	"context"
	"errors"
	"flag"
	"io/fs"
	"log"
	"os"
	"os/signal"
	"path/filepath"
	"runtime"
	"syscall"
	"time"

	"metrichistory"
)

var confirmLeap = flag.Bool("confirm-leap", false,
	"record the first reading even if it's a leap; check the clock first, and don't leave this on")

var clock = time.Now // Tests replace this.

func main() {
	flag.Parse()
	ctx, stop := signal.NotifyContext(context.Background(), os.Interrupt, syscall.SIGTERM)
	defer stop()
	if err := run(ctx, "goroutines.history"); err != nil {
		log.Fatal(err)
	}
}

func run(ctx context.Context, path string) error {
	config := metrichistory.DefaultConfig(metrichistory.Gauge)
	config.Now = clock
	history, err := open(path, config)
	if err != nil {
		return err
	}
	defer history.Close()

	record := history.Record
	if *confirmLeap {
		record = history.RecordLeap
	}

	readings, saves := time.Tick(10*time.Second), time.Tick(5*time.Minute)
	for {
		select {
		case <-readings:
			err = record(clock(), int64(runtime.NumGoroutine()))
			record = history.Record // Only the first reading is ever confirmed.
		case <-saves:
			err = store(path, history)
		case <-ctx.Done():
			return store(path, history)
		}
		if errors.Is(err, metrichistory.ErrLeap) {
			log.Printf("%v: check the clock, and if it's right, restart with -confirm-leap", err)
		} else if err != nil {
			log.Print(err)
		}
	}
}

// open restores the save at path. It only starts afresh if there's none, or once it's set aside.
func open(path string, config metrichistory.Config) (*metrichistory.History, error) {
	save, err := os.ReadFile(path)
	if errors.Is(err, fs.ErrNotExist) {
		return metrichistory.New(config)
	}
	if err != nil {
		return nil, err
	}

	history, problem := metrichistory.Restore(save, config)
	if !errors.Is(problem, metrichistory.ErrUnreadable) && !errors.Is(problem, metrichistory.ErrMismatch) {
		return history, problem // Any other error isn't the save's fault, so it stays where it is.
	}

	// The name is a new one, so that an earlier save that was set aside isn't overwritten either.
	aside, err := os.CreateTemp(filepath.Dir(path), filepath.Base(path)+".unrestored-*")
	if err != nil {
		return nil, err
	}
	aside.Close()
	if err := rename(path, aside.Name()); err != nil {
		return nil, err
	}
	log.Printf("%v, so it's now at %s", problem, aside.Name())
	return metrichistory.New(config)
}

// store only replaces the last save once all of the new one is on the disk.
func store(path string, history *metrichistory.History) error {
	save, err := history.Save()
	if err != nil {
		return err
	}
	file, err := os.Create(path + ".new")
	if err != nil {
		return err
	}
	_, err = file.Write(save)
	if err := errors.Join(err, file.Sync(), file.Close()); err != nil {
		return err
	}
	return rename(file.Name(), path)
}

// rename syncs the folder, so that the new name survives a power cut.
func rename(from, to string) error {
	if err := os.Rename(from, to); err != nil {
		return err
	}
	folder, err := os.Open(filepath.Dir(to))
	if err != nil {
		return err
	}
	return errors.Join(folder.Sync(), folder.Close())
}
```
- **Downtime.** The clock ages nothing, and the downtime shows as missing. If it was longer than
  `MaxLeap`, every reading is a leap until you confirm one, as above. A counter goes on from its saved
  readings, so a drop across the restart is a reset.
- **After more than 35 days off,** this daemon logs each reading as a leap. Check the clock, and if it's
  right, stop the daemon and start it once as `daemon -confirm-leap`. That confirms its first reading,
  10 s after it starts, and no later one. **Don't leave the option on,** as in a service's file. Any
  start with a wrong clock could then expire the whole history for good.
- **A changed config.** The clock, `MaxLead`, `MaxLeap` and `MaxBytes` are the config's. The kind, the
  number of tiers and their widths have to be as saved. Edges may be dropped or reordered, but not
  added, so one that's dropped is gone from later saves for good.
- **A changed `Keep`.** A tier that keeps less folds or expires what's too old for it at once,
  counting from the newest saved reading. One that keeps more grows into that as newer readings come.
  A time that had passed to a wider tier stays there, and one that was too old is still refused.
- **Errors.** `Restore` gives the first that applies of `ErrConfig`, `ErrUnreadable` and
  `ErrMismatch`. After a mismatch, `ReadShape(save)` gives the kind, tiers and edges that open it.
- **Forgery.** The checksum finds damage, and isn't a signature. A crafted save can't harm the daemon,
  but it can show false figures.
- **Cost.** On the defaults, a gauge's save takes 0.5 KB and 376 bytes for each bucket with readings,
  which is 1.6 MB after a year. Saving or restoring that takes about 2 ms, and `Record` waits while a
  save is made. A restored history has just the memory of a new one. While they run, `Save`, `Restore`
  and `ReadShape` need up to about six times the save's size as well, which `MaxBytes` doesn't cover.

core/seal.stet and core/save.stet describe the format.

## What's proved
The proofs are of the Stet library, and **the Go package that calls it is only tested.** Most of the
claims are in metrichistory.stet, and are stated against the list of every reading that was accepted.

The first two lists hold of a history that was never restored, for any config and any readings, in any
order.

Of each answer to a query, with a step or without:
- Its points cover the range, widened to the resolution, with no holes or overlaps.
- A point's count, total, minimum, maximum, first and last times and histogram are exactly those of
  all the readings recorded in its time, however late they came and however often they were folded.
- Each true percentile of those readings is within the bounds given. The bounds are within the
  minimum and maximum, and no edge divides them. That's for percentiles of up to four decimal places.
- A missing stretch has no readings, and a point with figures has some.
- The stretch from the first to the last reading that has aged out is expired, and nothing else is.
  It's widened to the resolution, so with a step it can hide readings that are still held.
- Without a step, the resolution is that of the widest bucket with readings that reaches into the
  range, or else the finest tier's. So a range that starts within a tier's `Keep` of the newest
  reading is at least as fine as that tier.
- With a step, the resolution is the step, unless that splits a bucket's readings. The step is then
  rounded up to a multiple of a tier's width, for the finest tier with which that splits none.
- A step that's a multiple of a tier's width is never rounded, if the widened range starts within that
  tier's `Keep` of the newest reading.
- No rate is negative.
- If no reading of a counter is lower than one with an earlier time, no point shows a reset. Each
  point's increase is then the difference between two readings, at the times that its rate gives, so
  it's at most the highest reading less the lowest. Turning that into `PerSecond` is only tested.

Of the history:
- Each tier reaches back its `Keep` from the newest reading, and less than one bucket of the next
  tier further. The last tier goes by its own buckets.
- A reading is refused only if it's out of range, too far ahead, older than the last tier reaches,
  negative for a counter or an unconfirmed leap, and then nothing changes. A config or a query is
  refused only if it's invalid. The reason given for refusing a reading or a query is a true one, and
  is a leap or a bad step only if there's no other.
- A query can't change the history, which the compiler checks.
- If there's a `MaxLeap`, no reading after the first moves the history on by more than that, unless
  it's confirmed.
- The library allocates no memory when it records a reading, so a history never grows.

Of saving and restoring:
- A save that's cut short, lengthened or changed in any one byte is refused.
- Reading a save ends and doesn't panic, whatever its bytes are, given enough memory. That takes it on
  trust that Stet's own libraries don't panic.

The rest is proved of a *snapshot*, which is the list of a history's buckets that a save is written
from and read back into. **That the bytes bring the snapshot back unchanged is only tested.**
- Restoring a history's own snapshot, with any keeps and any of its edges, counts no reading twice. It
  loses none either, except that **a shorter `Keep` for the last tier expires the old ones.**
- All of the above about answers then still holds, of the old readings and the new. But a tier that
  now keeps more doesn't get back the detail that it had already folded away.
- A mismatch is reported if the kind, the number of tiers or a width differs, or an edge is new, and
  never otherwise.

Of any restored history, even from a crafted save:
- Each tier begins where the snapshot says or where its `Keep` puts it, whichever is later, and only
  moves on when its `Keep` says so. A snapshot with no readings leaves a new history as it is.
- An answer's points cover the range with no holes or overlaps, and no rate is negative. A stretch is
  never missing if it has a reading since the restore, or the first or last one of a saved bucket.
- A reading is refused for just the reasons above, where a leap is measured from the newest reading,
  saved or not. A refusal changes nothing.
- Neither filling it from the snapshot nor recording allocates any memory.

## Where the proofs stop
- **Saves.** These are only tested: that a history's own save is always readable and reads back the
  same, and so that a restored history has the true figures; that with the same config it answers just
  as one that never stopped, rates included; that a crafted save can't make a restore or a later call
  stop; and a save's size, the order of the errors and their messages.
- **Rates.** These are only tested, against a model that keeps every reading: that a counter's points
  have a rate; which readings it's measured between; whether it's marked exact; that `PerSecond` is the
  increase divided by the time; and every increase and reset of a counter that has ever dropped.
- **Configs.** The reason given for a bad config is only tested.
- **Calls that stop.** The proofs are about calls that return. Indexes and overflow are checked at run
  time, and are tested at the limits of times, spans and values. If one of those checks ever failed,
  the call would return `ErrStopped`, and in `Record` the history would be lost.
- **The Go package** is only tested. That includes its defaults, its rounding of times, the bounds
  of percentiles with more decimal places, its own reasons to refuse a step and their order, JSON,
  `MaxBytes` and telling that from running out of memory, that a caller's lists may be kept anywhere,
  its locks, that a save is of one instant, a year of readings in fixed memory, and that it frees all
  its C memory and returns none of it. The tests of memory need Linux with glibc 2.33 or later.
- **A clock that steps back.** The claims take each reading's time to be true. That `recordInOrder`
  avoids a false spike is only tested.

To check all of this, run `stet prove --thorough` and `stet test --thorough --scripts`. The script
also runs Go tests under the race detector and the address sanitizer. The tests of the daemon's leaps
need Go 1.25 or later.
