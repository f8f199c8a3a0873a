package metrichistory_test

import (
	"errors"
	"fmt"
	"math"
	"slices"
	"testing"
	"time"

	. "metrichistory"
)

func counts(answer Answer) (counts []int64) {
	for _, point := range answer.Points {
		counts = append(counts, point.Figures.Count)
	}
	return counts
}

func TestAStepMergesPointsAndChangesNothing(t *testing.T) {
	history := newHistory(t, defaults(Gauge))
	for _, reading := range [][2]int64{{0, 12}, {70, 15}, {150, 31}, {290, 240}, {300, 7}} {
		record(t, history, start.Add(time.Duration(reading[0])*time.Second), reading[1])
	}
	saved, bytes := save(t, history), history.Bytes()

	answer := queryStep(t, history, start, start.Add(10*time.Minute), 5*time.Minute, 75)
	wantEqual(t, describe(answer), "by 5m, 0s..5m count 4 total 298, 5m..10m count 1 total 7")
	first := answer.Points[0].Figures
	wantEqual(t, []int64{first.Min, first.Max}, []int64{12, 240})
	wantEqual(t, first.Percentiles, []Bounds{{21, 50}})

	from, to := start.Add(4*time.Minute), start.Add(6*time.Minute)
	wantSameAnswer(t, queryStep(t, history, from, to, 5*time.Minute, 75), answer)
	wantEqual(t, describe(query(t, history, from, to)),
		"by 10s, 4m..4m50s missing, 4m50s..5m count 1 total 240, 5m..5m10s count 1 total 7, 5m10s..6m missing")
	wantEqual(t, save(t, history), saved)
	wantEqual(t, history.Bytes(), bytes)
}

func TestARunOfEmptyStepsIsOnePoint(t *testing.T) {
	history := newHistory(t, defaults(Gauge))
	recordEvery(t, history, 30*time.Minute, 1, 2)
	wantEqual(t, describe(queryStep(t, history, start, start.Add(time.Hour), 5*time.Minute)),
		"by 5m, 0s..5m count 1 total 1, 5m..30m missing, 30m..35m count 1 total 2, 35m..1h missing")
}

func TestAStepsRateIsFromTheReadingBeforeIt(t *testing.T) {
	history := newHistory(t, defaults(Counter))
	recordEvery(t, history, 30*time.Second, 100, 160, 220, 20, 80)
	var rates []string
	for _, point := range queryStep(t, history, start, start.Add(3*time.Minute), time.Minute).Points {
		r := point.Figures.Rate
		rates = append(rates, fmt.Sprint(r.Increase, r.Since.Sub(start), r.Resets, r.Exact))
	}
	wantEqual(t, rates, []string{"60 0s 0 true", "80 30s 1 true", "60 1m30s 0 true"})
}

func TestACounterThatIsReadEvery15SecondsHasNoGaps(t *testing.T) {
	history := newHistory(t, defaults(Counter))
	for i := range 40 {
		record(t, history, start.Add(time.Duration(i)*15*time.Second), int64(i)*150)
	}
	end := start.Add(10 * time.Minute)
	answer := queryStep(t, history, start, end, 30*time.Second)
	wantEqual(t, counts(answer), slices.Repeat([]int64{2}, 20))
	for _, point := range answer.Points {
		wantEqual(t, point.Figures.Rate.PerSecond, 10.0)
	}

	// This isn't a multiple of 10 s, but no bucket has two readings for it to split.
	answer = queryStep(t, history, start, end, 15*time.Second)
	wantEqual(t, answer.Resolution, 15*time.Second)
	wantEqual(t, counts(answer), slices.Repeat([]int64{1}, 40))
}

func TestAStepMayBeWiderThanEveryTier(t *testing.T) {
	history := newHistory(t, defaults(Gauge))
	recordEvery(t, history, time.Hour, slices.Repeat([]int64{1}, 960)...)
	end := start.Add(40 * day)
	wantEqual(t, counts(queryStep(t, history, start, end, day)), slices.Repeat([]int64{24}, 40))

	weeks := queryStep(t, history, start, end, 7*day)
	wantEqual(t, weeks.Points[0].Start, start.Add(-day))
	wantEqual(t, counts(weeks), []int64{144, 168, 168, 168, 168, 144})
}

func TestAStepThatSplitsABucketIsRoundedUp(t *testing.T) {
	history := newHistory(t, defaults(Gauge))
	recordEvery(t, history, time.Minute, slices.Repeat([]int64{1}, 2*24*60)...)
	end := start.Add(30 * time.Minute)
	wantEqual(t, describe(queryStep(t, history, start, end, 5*time.Minute)),
		"by 15m, 0s..15m count 15 total 15, 15m..30m count 15 total 15")
	wantEqual(t, describe(queryStep(t, history, start, end, 20*time.Minute)),
		"by 30m, 0s..30m count 30 total 30")
}

func TestAStepLeavesOutAReadingThatOnlySharesABucketWithTheRange(t *testing.T) {
	config, clock := withClock(DefaultConfig(Gauge))
	history := newHistory(t, config)
	record(t, history, clock.set(time.Hour), 999)
	record(t, history, clock.set(20*day), 1)
	record(t, history, clock.set(40*day), 1)

	from, to := start.Add(4*time.Hour), start.Add(5*time.Hour)
	answer := query(t, history, from, to)
	wantEqual(t, describe(answer), "by 6h, 0s..6h count 1 total 999")
	wantEqual(t, answer.Points[0].Figures.Max, int64(999))
	wantEqual(t, describe(queryStep(t, history, from, to, time.Hour)), "by 1h, 4h..5h missing")
}

func TestAStepThatHasPartlyAgedOutIsExpired(t *testing.T) {
	history := newHistory(t, defaults(Counter))
	for hour := range 366*24 + 13 { // The last tier then begins at noon of the first day.
		record(t, history, start.Add(time.Duration(hour)*time.Hour), int64(hour))
	}
	points := queryStep(t, history, start, start.Add(2*day), day).Points
	wantEqual(t, points[0], Point{start, start.Add(day), Expired, nil})
	figures := points[1].Figures
	wantEqual(t, fmt.Sprint(figures.Count, figures.Rate.Increase), "24 24")
	wantEqual(t, figures.Rate.Since, start.Add(23*time.Hour))

	halves := queryStep(t, history, start, start.Add(day), 12*time.Hour).Points
	wantEqual(t, []Status{halves[0].Status, halves[1].Status}, []Status{Expired, Present})
}

func TestABadStepIsRefusedAfterAnyOtherError(t *testing.T) {
	history := newHistory(t, defaults(Gauge))
	end := start.Add(90 * time.Minute)
	wantEqual(t, describe(queryStep(t, history, start, end, time.Hour)), "by 1h, 0s..2h missing")

	for _, step := range []time.Duration{0, -time.Minute, 1500, 1, -1, math.MinInt64, math.MaxInt64} {
		wantOnly := func(want error, to time.Time, percentile float64) {
			t.Helper()
			_, err := history.QueryStep(start, to, step, percentile)
			for _, kind := range []error{ErrStep, ErrEmptyRange, ErrTimeRange, ErrPercentile} {
				if errors.Is(err, kind) != (kind == want) {
					t.Errorf("with a step of %v, got error %v, want %v", step, err, want)
				}
			}
		}
		wantOnly(ErrStep, end, 50)
		wantOnly(ErrEmptyRange, start, 50)
		wantOnly(ErrTimeRange, start.AddDate(40_000, 0, 0), 50)  // The library finds this one,
		wantOnly(ErrTimeRange, start.AddDate(200_000, 0, 0), 50) // and Go finds this.
		wantOnly(ErrPercentile, end, 101)
	}

	history.Close()
	_, err := history.QueryStep(start, end, 0)
	wantError(t, err, ErrClosed)
}

func TestTheShortestAndLongestSteps(t *testing.T) {
	longest := time.Duration(math.MaxInt64).Truncate(time.Microsecond)
	edge := time.Unix(0, 0).Add(longest)
	config, clock := withClock(DefaultConfig(Gauge))
	clock.set(250 * 365 * day)
	history := newHistory(t, config)

	record(t, history, edge, 1)
	for _, step := range []time.Duration{time.Microsecond, longest} {
		answer := queryStep(t, history, start.AddDate(-36_000, 0, 0), start.AddDate(36_000, 0, 0), step)
		wantEqual(t, answer.Resolution, step)
		wantEqual(t, len(answer.Points), 3)
		wantEqual(t, answer.Points[1].End.Sub(edge), step)
	}

	// The step now splits a bucket, and no Duration could state a wider resolution.
	record(t, history, edge.Add(-time.Microsecond), 1)
	_, err := history.QueryStep(start, edge, longest)
	wantError(t, err, ErrStep)
}
