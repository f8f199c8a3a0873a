package metrichistory_test

import (
	"errors"
	"fmt"
	"math"
	"math/big"
	"sync"
	"sync/atomic"
	"testing"
	"time"

	. "metrichistory"
)

func TestFiguresAndGaps(t *testing.T) {
	history := newHistory(t, defaults(Gauge))
	record(t, history, second(38), 7, 30, 40)
	record(t, history, second(31), -1)

	answer := query(t, history, second(5), second(40), 0, 50, 50.0001, 100)
	wantEqual(t, answer.Resolution, 10*time.Second)
	wantEqual(t, len(answer.Points), 2)
	wantEqual(t, answer.Points[0], Point{second(0), second(30), Missing, nil})
	figures := answer.Points[1].Figures
	wantEqual(t, answer.Points[1], Point{second(30), second(40), Present, figures})
	wantEqual(t, fmt.Sprint(figures.Count, figures.Total, figures.Min, figures.Max), "4 76 -1 40")
	wantEqual(t, figures.Mean(), 19.0)
	wantEqual(t, []time.Time{figures.Earliest, figures.Latest}, []time.Time{second(31), second(38)})
	wantEqual(t, figures.AtMost[:7], []int64{1, 1, 1, 1, 2, 2, 4})
	wantEqual(t, figures.Percentiles, []Bounds{{-1, -1}, {6, 10}, {21, 40}, {40, 40}})
	wantEqual(t, figures.Rate, (*Rate)(nil))

	wantError(t, history.RecordLeap(now, 1), nil)
	answer = query(t, history, second(30), second(40))
	wantEqual(t, answer.Points, []Point{{second(30), second(40), Expired, nil}})
}

// With a million readings, each ten-thousandth of a percent has a rank of its own.
func TestPercentilesGoByMillionths(t *testing.T) {
	ranks := map[float64]Bounds{
		50.00004: {500_000, 500_001},
		50.00006: {500_000, 500_001},
		99.99:    {999_900, 999_900},
		0.57:     {5_700, 5_700}, // As floats, 0.57 * 1e4 is a little under 5700,
		0.07:     {700, 700},     // and 0.07 * 1e4 is a little over 700.
	}
	config := defaults(Gauge)
	config.Tiers, config.Edges = []Tier{{time.Hour, time.Hour}}, nil
	for _, rank := range ranks {
		config.Edges = append(config.Edges, rank.Low-1, rank.Low, rank.High)
	}
	history := newHistory(t, config)
	for value := range int64(1_000_000) {
		if err := history.Record(start, value+1); err != nil {
			t.Fatal(err)
		}
	}

	for percentile, rank := range ranks {
		figures := query(t, history, start, second(1), percentile).Points[0].Figures
		wantEqual(t, figures.Percentiles, []Bounds{rank})
	}
}

func TestAPercentileWithManyDecimalsIsWithinItsBounds(t *testing.T) {
	history := newHistory(t, defaults(Gauge))
	record(t, history, start, 1, 10, 1000)
	for percentile, want := range map[float64]int64{66.66666: 10, 33.33334: 10} {
		bounds := query(t, history, start, second(1), percentile).Points[0].Figures.Percentiles[0]
		if want < bounds.Low || bounds.High < want {
			t.Errorf("percentile %v is %d, but its bounds are %v", percentile, want, bounds)
		}
	}
}

// Before 1970, rounding down isn't rounding toward zero.
func TestTimesRoundDownToMicroseconds(t *testing.T) {
	for _, edge := range []time.Time{start, time.Date(1960, 1, 1, 0, 0, 0, 0, time.UTC)} {
		history := newHistory(t, defaults(Gauge))
		record(t, history, edge.Add(-time.Nanosecond).In(time.FixedZone("", 3607)), 1)

		points := query(t, history, edge.Add(-time.Nanosecond), edge).Points
		wantEqual(t, points, []Point{{edge.Add(-10 * time.Second), edge, Present, points[0].Figures}})
		wantEqual(t, points[0].Figures.Latest, edge.Add(-time.Microsecond))
		points = query(t, history, edge, edge.Add(time.Nanosecond)).Points
		wantEqual(t, points, []Point{{edge, edge.Add(10 * time.Second), Missing, nil}})
	}
}

func TestTotalsBeyondInt64(t *testing.T) {
	history := newHistory(t, defaults(Gauge))
	record(t, history, second(0), math.MaxInt64, math.MaxInt64, math.MaxInt64)
	record(t, history, second(10), math.MinInt64, math.MinInt64, -1)
	points := query(t, history, second(0), second(20)).Points
	wantEqual(t, points[0].Figures.Total.String(), "27670116110564327421")
	wantEqual(t, points[1].Figures.Total.String(), "-18446744073709551617")
}

func TestRatesAcrossAResetAndAGap(t *testing.T) {
	history := newHistory(t, defaults(Counter))
	for _, reading := range [][2]int{{0, 900}, {10, 950}, {20, 30}, {120, 230}, {128, 246}, {124, 240}} {
		record(t, history, second(reading[0]), int64(reading[1]))
	}

	var rates []string
	for _, point := range query(t, history, second(0), second(130)).Points {
		if point.Status == Present {
			r := point.Figures.Rate
			rates = append(rates, fmt.Sprint(r.Increase, r.Until.Sub(r.Since), r.PerSecond, r.Resets, r.Exact))
		}
	}
	wantEqual(t, rates, []string{"0 0s NaN 0 true", "50 10s 5 0 true", "30 10s 3 1 true", "216 1m48s 2 0 false"})
}

func TestALateReadingInTheSameMicrosecondIsNotAReset(t *testing.T) {
	history := newHistory(t, defaults(Counter))
	record(t, history, second(0), 1_000_000)
	record(t, history, second(10).Add(700*time.Nanosecond), 1_000_002)
	record(t, history, second(10).Add(200*time.Nanosecond), 1_000_001)

	rate := query(t, history, second(10), second(20)).Points[0].Figures.Rate
	wantEqual(t, fmt.Sprint(rate.Increase, rate.Resets, rate.Exact), "2 0 true")
}

// Later queries reuse the memory that this answer was made in. test/hosts.sh also runs this under
// the address sanitizer, which stops at any read of freed memory.
func TestAnAnswerOutlivesItsHistory(t *testing.T) {
	config := defaults(Counter)
	config.Edges = []int64{10, 20}
	history := newHistory(t, config)
	record(t, history, second(1), 5)
	record(t, history, second(3), 15, 25)
	answer := query(t, history, second(0), second(10), 50)

	for range 100 {
		record(t, history, second(5), 0)
		query(t, history, second(0), second(10), 50)
	}
	history.Close()

	wantEqual(t, answer.Points[0].Figures, &Figures{
		Count: 3, Min: 5, Max: 25, Total: big.NewInt(45),
		Earliest: second(1), Latest: second(3),
		AtMost:      []int64{1, 2},
		Percentiles: []Bounds{{11, 20}},
		Rate: &Rate{
			Since: second(1), Until: second(3), Increase: big.NewInt(20), PerSecond: 10, Exact: true,
		},
	})
}

func TestQueryLimits(t *testing.T) {
	history := newHistory(t, defaults(Gauge))
	record(t, history, start, 1)
	wantEqual(t, query(t, history, start, start.Add(1)).Points[0].Status, Present)
	wantEqual(t, len(query(t, history, time.Time{}, start.AddDate(30_000, 0, 0)).Points), 3)

	_, err := history.Query(start, start)
	wantError(t, err, ErrEmptyRange)
	_, err = history.Query(start, start.AddDate(40_000, 0, 0))
	wantError(t, err, ErrTimeRange)
	for _, percentile := range []float64{-1, 100.1, math.NaN()} {
		_, err = history.Query(start, now, percentile)
		wantError(t, err, ErrPercentile)
	}
	history.Close()
	_, err = history.Query(start, now)
	wantError(t, err, ErrClosed)
}

// Times from time.Now also have a monotonic reading, which falls behind the wall clock when that's
// set or the machine sleeps. A test can do neither, but the two are read a varying moment apart.
func TestARangeGoesByTheWallClock(t *testing.T) {
	history := newHistory(t, defaults(Gauge))
	for range 100_000 {
		from, to := time.Now(), time.Now()
		to = to.Add(-to.Sub(from)) // Their monotonic readings are now equal.
		if from.UnixNano() < to.UnixNano() {
			query(t, history, from, to)
			return
		}
	}
	t.Skip("this machine's two clocks never differ")
}

func TestAYearInFixedMemory(t *testing.T) {
	history := newHistory(t, defaults(Gauge))
	bytes := history.Bytes()
	end := start.Add(366 * day)
	var count, total int64
	for at := start; at.Before(end); at = at.Add(10 * time.Second) {
		if err := history.Record(at, count%977); err != nil {
			t.Fatal(err)
		}
		count, total = count+1, total+count%977
	}

	for _, tier := range documentedTiers {
		answer := query(t, history, end.Add(-tier.Keep), end, 99)
		wantEqual(t, answer.Resolution, tier.Width)
		wantEqual(t, len(answer.Points), int(tier.Keep/tier.Width))
	}
	gotCount, gotTotal := countAndTotal(query(t, history, start, end))
	wantEqual(t, []int64{gotCount, gotTotal}, []int64{count, total})
	if bytes < 1<<20 || history.Bytes() != bytes {
		t.Fatalf("it held %d bytes, and now holds %d", bytes, history.Bytes())
	}
}

func TestGoroutinesShareAHistory(t *testing.T) {
	const writers, each = 4, 2000
	history := newHistory(t, defaults(Gauge))
	var group sync.WaitGroup
	for range writers {
		group.Add(2)
		go func() {
			defer group.Done()
			for i := range each {
				if err := history.Record(second(i*600), 3); err != nil {
					t.Error(err)
				}
			}
		}()
		go func() {
			defer group.Done()
			var seen int64
			for range 20 {
				answer, err := history.Query(start, now, 50)
				count, total := countAndTotal(answer)
				if err != nil || count < seen || total != 3*count {
					t.Errorf("after %d readings, saw %d with total %d and error %v", seen, count, total, err)
				}
				seen = count
			}
		}()
	}
	group.Wait()
	count, _ := countAndTotal(query(t, history, start, now))
	wantEqual(t, count, int64(writers*each))
}

// The race detector can't see the library's memory, so it would miss a call that took no lock. This
// holds the lock as another call would, and sees which calls wait for it.
func TestGoroutinesWaitForTheLock(t *testing.T) {
	for name, test := range map[string]struct {
		call      func(*History)
		onlyReads bool
	}{
		"Record":     {func(h *History) { h.Record(start, 1) }, false},
		"RecordLeap": {func(h *History) { h.RecordLeap(start, 1) }, false},
		"Close":      {func(h *History) { h.Close() }, false},
		"Query":      {func(h *History) { h.Query(start, now) }, true},
		"QueryStep":  {func(h *History) { h.QueryStep(start, now, day) }, true},
		"Save":       {func(h *History) { h.Save() }, true},
		"Bytes":      {func(h *History) { h.Bytes() }, true},
	} {
		history := newHistory(t, defaults(Counter))
		endsWithin := func(limit time.Duration, held sync.Locker) bool {
			done := make(chan struct{})
			held.Lock()
			go func() { test.call(history); close(done) }()
			defer func() { held.Unlock(); <-done }()
			select {
			case <-done:
				return true
			case <-time.After(limit):
				return false
			}
		}

		if endsWithin(100*time.Millisecond, LockOf(history)) {
			t.Errorf("%s didn't wait for a call that writes", name)
		}
		if test.onlyReads && !endsWithin(30*time.Second, LockOf(history).RLocker()) {
			t.Errorf("%s waited for a call that only reads", name)
		}
		if !test.onlyReads && endsWithin(100*time.Millisecond, LockOf(history).RLocker()) {
			t.Errorf("%s didn't wait for a call that reads", name)
		}
	}
}

// The writer folds buckets with every reading, so a query that let go of the lock too soon would
// count some twice or not at all. One that raced with Close would read freed memory.
func TestGoroutinesSeeWholeChangesUntilClose(t *testing.T) {
	for range 10 {
		history := newHistory(t, defaults(Gauge))
		var group sync.WaitGroup
		var recorded atomic.Int64
		for range 3 {
			group.Add(1)
			go func() {
				defer group.Done()
				for history.Bytes() != 0 {
					atLeast := recorded.Load()
					answer, err := history.Query(start, now, 50)
					if errors.Is(err, ErrClosed) {
						return
					}
					// The readings are 1, 2, 3 and so on.
					count, total := countAndTotal(answer)
					if err != nil || count < atLeast || total != count*(count+1)/2 {
						t.Errorf("after %d readings, saw %d with total %d and error %v", atLeast, count, total, err)
						return
					}
				}
			}()
		}

		for n := 1; n <= 100; n++ {
			record(t, history, start.Add(time.Duration(n)*3*day), int64(n))
			recorded.Add(1)
			time.Sleep(10 * time.Microsecond)
		}
		history.Close()
		group.Wait()
	}
}

func BenchmarkQueryAYear(b *testing.B) {
	history := newHistory(b, defaults(Gauge))
	for at := now.Add(-366 * day); at.Before(now); at = at.Add(time.Minute) {
		record(b, history, at, at.Unix()%1000)
	}
	for b.Loop() {
		query(b, history, start, now, 50, 99)
	}
}
