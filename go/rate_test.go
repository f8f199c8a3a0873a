package metrichistory_test

import (
	"fmt"
	"math/rand/v2"
	"slices"
	"sync"
	"sync/atomic"
	"testing"
	"time"

	. "metrichistory"
)

type reading struct {
	at    time.Time
	value int64
}

// counterPoints records pairs of a second and a value in turn, and returns the first 20 seconds.
func counterPoints(t *testing.T, readings [][2]int) []Point {
	t.Helper()
	history := newHistory(t, defaults(Counter))
	for _, each := range readings {
		record(t, history, second(each[0]), int64(each[1]))
	}
	return query(t, history, second(0), second(20)).Points
}

func TestRatesAcrossAResetAndAGap(t *testing.T) {
	history := newHistory(t, defaults(Counter))
	for _, reading := range [][2]int{{0, 900}, {10, 950}, {20, 30}, {120, 230}, {128, 246}, {124, 240}} {
		record(t, history, second(reading[0]), int64(reading[1]))
	}

	var rates []string
	for _, point := range query(t, history, second(0), second(130)).Points {
		if point.Status == Present {
			r := point.Figures.Rate
			rates = append(rates, fmt.Sprint(r.Increase, r.Until.Sub(r.Since), r.PerSecond, r.Resets, r.Exact))
		}
	}
	wantEqual(t, rates, []string{"0 0s NaN 0 true", "50 10s 5 0 true", "30 10s 3 1 true", "216 1m48s 2 0 false"})
}

func TestTheIncreaseAfterAGapIncludesTheGapsGrowth(t *testing.T) {
	config, clock := withClock(DefaultConfig(Counter))
	history := newHistory(t, config)
	for hour := range int64(6 * 24) {
		if hour < 48 || hour >= 120 {
			record(t, history, clock.set(time.Duration(hour)*time.Hour), 100*hour)
		}
	}

	points := queryStep(t, history, start, start.Add(6*day), day).Points
	wantEqual(t, len(points), 4)
	wantGrowth(t, points[0], 2300, 0, true)
	wantGrowth(t, points[1], 2400, 0, true)
	wantEqual(t, points[2], Point{start.Add(2 * day), start.Add(5 * day), Missing, nil})
	wantGrowth(t, points[3], 9600, 0, true)
	wantEqual(t, points[3].Figures.Rate.Since, start.Add(47*time.Hour))
}

func TestALateReadingInTheSameMicrosecondIsNotAReset(t *testing.T) {
	history := newHistory(t, defaults(Counter))
	record(t, history, second(0), 1_000_000)
	record(t, history, second(10).Add(700*time.Nanosecond), 1_000_002)
	record(t, history, second(10).Add(200*time.Nanosecond), 1_000_001)

	rate := query(t, history, second(10), second(20)).Points[0].Figures.Rate
	wantEqual(t, fmt.Sprint(rate.Increase, rate.Resets, rate.Exact), "2 0 true")
}

func TestADropAtOneTimeIsNotAReset(t *testing.T) {
	drop := counterPoints(t, [][2]int{{0, 1_000_000}, {1, 1_000_002}, {1, 1_000_001}, {2, 1_000_003}})[0]
	rise := counterPoints(t, [][2]int{{0, 1_000_000}, {1, 1_000_001}, {1, 1_000_002}, {2, 1_000_003}})[0]
	wantGrowth(t, drop, 3, 0, false)
	wantGrowth(t, rise, 3, 0, true)
	wantEqual(t, fmt.Sprint(drop.Figures.Count, drop.Figures.Total), "4 4000006")

	drop.Figures.Rate.Exact = true // Nothing else differs.
	wantEqual(t, drop.Figures, rise.Figures)
}

func TestALateDropAtABucketsFirstTimeIsNotAReset(t *testing.T) {
	point := counterPoints(t, [][2]int{{0, 1_000_002}, {1, 1_000_003}, {0, 1_000_001}})[0]
	wantEqual(t, point.Figures.Min, int64(1_000_001))
	wantGrowth(t, point, 1, 0, false)
}

func TestAResetAtOneTimeWaitsForALaterReading(t *testing.T) {
	points := counterPoints(t, [][2]int{{0, 900}, {1, 950}, {1, 5}, {12, 10}})
	wantGrowth(t, points[0], 50, 0, false)
	wantGrowth(t, points[1], 10, 1, true)
	wantEqual(t, points[1].Figures.Rate.Since, second(1))
}

func TestAZeroShowsARestartThatLeavesNoDrop(t *testing.T) {
	wantGrowth(t, counterPoints(t, [][2]int{{0, 10}, {2, 30}})[0], 20, 0, true)
	wantGrowth(t, counterPoints(t, [][2]int{{0, 10}, {2, 0}, {2, 30}})[0], 30, 1, true)
}

// drawCounter returns a counter's readings in the order that they arrive. They're from a nanosecond
// to hours apart, and some have the same time. Half of the counters never reset.
func drawCounter(random *rand.Rand) []reading {
	at := start.AddDate(-60*random.IntN(2), 0, 0) // This is on either side of 1970.
	mayReset := random.IntN(2) == 0
	value := int64(1_000_000)
	readings := make([]reading, 1+random.IntN(60))
	for i := range readings {
		at = at.Add(time.Duration(random.Int64N(1 << random.IntN(46))))
		if mayReset && random.IntN(8) == 0 {
			value = 0
		}
		value += random.Int64N(100)
		readings[i] = reading{at, value}
	}
	for range random.IntN(len(readings)) {
		from := random.IntN(len(readings))
		to := min(from+1+random.IntN(3), len(readings)-1)
		readings[from], readings[to] = readings[to], readings[from]
	}
	return readings
}

// rated leaves out each reading that arrived after a higher one with the same time. But it keeps one
// that came strictly between two others in the point, since its bucket may not have seen the tie.
func rated(point Point, readings []reading) (kept []reading) {
	highest := map[int64]int64{}
	first, last := point.End, point.Start
	for _, next := range readings {
		at := next.at.UnixNano()
		isBetween := first.Before(next.at) && next.at.Before(last)
		if isBetween || next.value >= highest[at] {
			kept = append(kept, next)
		}

		highest[at] = max(highest[at], next.value)
		if !next.at.Before(point.Start) && next.at.Before(first) {
			first = next.at
		}
		if next.at.After(last) && next.at.Before(point.End) {
			last = next.at
		}
	}
	return kept
}

// growthIn works out a point's growth from the times that the caller gave, without rounding them.
func growthIn(point Point, readings []reading) (increase, resets int64) {
	sorted := rated(point, readings)
	slices.SortStableFunc(sorted, func(a, b reading) int { return a.at.Compare(b.at) })
	for i := 1; i < len(sorted); i++ {
		before, next := sorted[i-1], sorted[i]
		switch {
		case next.at.Before(point.Start) || !next.at.Before(point.End):
		case next.value < before.value:
			increase, resets = increase+next.value, resets+1
		default:
			increase += next.value - before.value
		}
	}
	return increase, resets
}

// A rate is never too high, and it's right if it says that it's exact or the counter didn't reset.
func wantTrueRates(t *testing.T, answer Answer, readings []reading) {
	t.Helper()
	for _, point := range answer.Points {
		if point.Status != Present {
			continue
		}
		rate := point.Figures.Rate
		increase, resets := growthIn(point, readings)
		isTooHigh := rate.Increase.Int64() > increase || rate.Resets > resets
		isRight := rate.Increase.Int64() == increase && rate.Resets == resets
		if isTooHigh || !isRight && (rate.Exact || resets == 0) {
			t.Fatalf("got %+v, but it grew by %d with %d resets", *rate, increase, resets)
		}
	}
}

func TestRatesFollowTheTimesThatWereGiven(t *testing.T) {
	random := rand.New(rand.NewPCG(1, 2))
	for range 500 {
		history := newHistory(t, defaults(Counter))
		readings := drawCounter(random)
		for _, each := range readings {
			record(t, history, each.at, each.value)
		}
		for range 5 {
			from := readings[random.IntN(len(readings))].at
			wantTrueRates(t, query(t, history, from, now), readings)
		}
		history.Close()
	}
}

// This needs no model. The counter never drops, so even all of its points together can't show more
// growth than its highest reading less its lowest.
func wantNoSpike(t *testing.T, answer Answer, spread int64) {
	t.Helper()
	var increase, resets int64
	for _, point := range answer.Points {
		if point.Status == Present {
			increase += point.Figures.Rate.Increase.Int64()
			resets += point.Figures.Rate.Resets
		}
	}
	if increase > spread || resets > 0 {
		t.Fatalf("it grew by %d, but shows %d with %d resets", spread, increase, resets)
	}
}

func TestACounterThatNeverDropsHasNoSpikeInAnyOrder(t *testing.T) {
	random := rand.New(rand.NewPCG(5, 6))
	pauses := []time.Duration{0, 0, 0, 0, 0, 1, time.Second, 7 * time.Second, time.Hour, day}
	for range 300 {
		readings := []reading{{start, 1_000_000}}
		for last := range 1 + random.IntN(30) {
			at := readings[last].at.Add(pauses[random.IntN(len(pauses))])
			readings = append(readings, reading{at, readings[last].value + random.Int64N(4)})
		}
		spread := readings[len(readings)-1].value - readings[0].value

		history := newHistory(t, defaults(Counter))
		for _, at := range random.Perm(len(readings)) {
			record(t, history, readings[at].at, readings[at].value)
		}
		wantNoSpike(t, query(t, history, start, now), spread)
		wantNoSpike(t, query(t, history, readings[random.IntN(len(readings))].at, now), spread)
		history.Close()
	}
}

// The times are in whole seconds, so most of the readings that race have the same one.
func TestGoroutinesShareACounterAndItsTimes(t *testing.T) {
	const writers, each = 8, 2000
	history := newHistory(t, defaults(Counter))
	var group sync.WaitGroup
	var taken atomic.Int64
	for range writers {
		group.Add(1)
		go func() {
			defer group.Done()
			for range each {
				n := taken.Add(1)
				if err := history.Record(second(int(n/500)), 1_000_000+n); err != nil {
					t.Error(err)
				}
			}
		}()
	}
	group.Wait()
	wantNoSpike(t, query(t, history, start, now), writers*each-1)
}

// Each goroutine takes its time and its value together, and then races the others to record them.
func TestGoroutinesShareACounter(t *testing.T) {
	history := newHistory(t, defaults(Counter))
	var group sync.WaitGroup
	var mutex sync.Mutex
	var readings []reading
	take := func() reading {
		mutex.Lock()
		defer mutex.Unlock()
		n := int64(len(readings))
		readings = append(readings, reading{start.Add(time.Duration(n * 50)), 1_000_000 + n})
		return readings[n]
	}
	for range 8 {
		group.Add(1)
		go func() {
			defer group.Done()
			for range 2000 {
				each := take()
				if err := history.Record(each.at, each.value); err != nil {
					t.Error(err)
				}
			}
		}()
	}
	group.Wait()
	wantTrueRates(t, query(t, history, start, now), readings)
}
