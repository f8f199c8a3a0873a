# metrichistory
A history of one metric, of fixed size, for a Go daemon. It keeps recent readings in fine buckets and
folds older ones into wider buckets of counts, totals, extremes and histograms. A query returns
points at the finest resolution still available, with bounds on percentiles and with gaps marked.

## Build it
The Go package in go/ calls the Stet library through cgo, so it needs a C compiler.

    stet release metrichistory.stet --lib c -o go/lib
    cd go && go run ./demo

The demo plays a daemon for a year and plots it. To use the package from a module of your own:

    go mod edit -require metrichistory@v0.0.0 -replace metrichistory=PATH/TO/go

## Use it
```go
package main

import (
	"fmt"
	"log"
	"time"

	"metrichistory"
)

func main() {
	latency, err := metrichistory.New(metrichistory.DefaultConfig(metrichistory.Gauge))
	if err != nil {
		log.Fatal(err)
	}
	defer latency.Close()

	now := time.Now()
	for _, ms := range []int64{12, 15, 31, 240} {
		if err := latency.Record(now.Add(-time.Minute), ms); err != nil {
			log.Print(err)
		}
	}

	answer, err := latency.Query(now.Add(-time.Hour), now, 75)
	if err != nil {
		log.Fatal(err)
	}
	fmt.Println(answer.Resolution) // 10s
	for _, point := range answer.Points {
		if point.Status != metrichistory.Present {
			fmt.Println(point.Status) // missing, once before the readings and once after
			continue
		}
		fmt.Println(point.Figures.Mean(), point.Figures.Percentiles[0]) // 74.5 {21 50}
	}
}
```
Make one history for each metric. Any number of goroutines may share it. `go doc -all`, in go/,
describes each field.

- **Tiers.** By default, buckets are 10 s wide for an hour, 1 minute for a day, 15 minutes for a
  week, 1 hour for 31 days and 6 hours for 366 days. That takes 2.6 MB for a gauge and 0.8 MB for a
  counter, all allocated by `New`. `Config` sets the tiers and the histogram's edges.
- **Resolution.** An answer has one: that of the widest bucket with readings in the range. The range
  is widened to multiples of it.
- **Gaps.** A stretch with no readings is one `Missing` point. One whose readings have aged out of
  the last tier is `Expired`.
- **Counters.** A `Counter`'s points have a `Rate`. A drop is a reset to zero. Growth is measured
  from the reading before the point, so a gap doesn't cause a spike. If a late reading lands between
  two others in one bucket, the rate is marked as a lower bound.
- **Refusals.** `Record` returns an error for a reading that's older than the last tier, more than
  `MaxLead` (a minute) ahead of the clock, or negative for a counter.

On a server core, `Record` takes about 0.3 µs, and a query for a year about 3 ms.

## What's proved
- Each accepted reading is counted in exactly one bucket, however often it's folded. A bucket's count,
  total, minimum and maximum are exactly those of its readings. (What has aged out is in one last
  bucket, which queries report as expired.)
- A tier's bucket only has readings from its own stretch of time, and each new reading goes into one
  of those, however late it is. A refused reading changes nothing.
- No answer has a negative rate, or figures for a point that has no readings.
- A bucket's histogram stays right as it's filled and merged, and the true percentile of its readings
  is within the bounds that are worked out from it.
- The library allocates no memory when it records a reading, so a history never grows.

## What's only tested
These are compared with a model that keeps every reading: when readings move to a wider tier or age
out, the resolution that's chosen, which buckets make up each point and so the figures and
percentiles in an answer, where gaps are marked, and the size of a counter's increase and rate.

The Go package is only tested, including a year of readings in fixed memory and use from several
goroutines. Indexes and overflow are checked at run time. If one of those checks ever failed, the
call would return `ErrStopped`, and in `Record` the history would be lost.
