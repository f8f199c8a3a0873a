package metrichistory_test

import (
	"fmt"
	"math"
	"testing"
	"time"

	. "metrichistory"
)

func TestFiguresAndGaps(t *testing.T) {
	history := newHistory(t, defaults(Gauge))
	record(t, history, second(38), 7, 30, 40)
	record(t, history, second(31), -1)

	answer := query(t, history, second(5), second(40), 0, 50, 50.0001, 100)
	wantEqual(t, answer.Resolution, 10*time.Second)
	wantEqual(t, len(answer.Points), 2)
	wantEqual(t, answer.Points[0], Point{second(0), second(30), Missing, nil})
	figures := answer.Points[1].Figures
	wantEqual(t, answer.Points[1], Point{second(30), second(40), Present, figures})
	wantEqual(t, fmt.Sprint(figures.Count, figures.Total, figures.Min, figures.Max), "4 76 -1 40")
	wantEqual(t, figures.Mean(), 19.0)
	wantEqual(t, []time.Time{figures.Earliest, figures.Latest}, []time.Time{second(31), second(38)})
	wantEqual(t, figures.AtMost[:7], []int64{1, 1, 1, 1, 2, 2, 4})
	wantEqual(t, figures.Percentiles, []Bounds{{-1, -1}, {6, 10}, {21, 40}, {40, 40}})
	wantEqual(t, figures.Rate, (*Rate)(nil))

	wantError(t, history.RecordLeap(now, 1), nil)
	answer = query(t, history, second(30), second(40))
	wantEqual(t, answer.Points, []Point{{second(30), second(40), Expired, nil}})
}

// Before 1970, rounding down isn't rounding toward zero.
func TestTimesRoundDownToMicroseconds(t *testing.T) {
	for _, edge := range []time.Time{start, time.Date(1960, 1, 1, 0, 0, 0, 0, time.UTC)} {
		history := newHistory(t, defaults(Gauge))
		record(t, history, edge.Add(-time.Nanosecond).In(time.FixedZone("", 3607)), 1)

		points := query(t, history, edge.Add(-time.Nanosecond), edge).Points
		wantEqual(t, points, []Point{{edge.Add(-10 * time.Second), edge, Present, points[0].Figures}})
		wantEqual(t, points[0].Figures.Latest, edge.Add(-time.Microsecond))
		points = query(t, history, edge, edge.Add(time.Nanosecond)).Points
		wantEqual(t, points, []Point{{edge, edge.Add(10 * time.Second), Missing, nil}})
	}
}

func TestTotalsBeyondInt64(t *testing.T) {
	history := newHistory(t, defaults(Gauge))
	record(t, history, second(0), math.MaxInt64, math.MaxInt64, math.MaxInt64)
	record(t, history, second(10), math.MinInt64, math.MinInt64, -1)
	points := query(t, history, second(0), second(20)).Points
	wantEqual(t, points[0].Figures.Total.String(), "27670116110564327421")
	wantEqual(t, points[1].Figures.Total.String(), "-18446744073709551617")
}

func TestQueryLimits(t *testing.T) {
	history := newHistory(t, defaults(Gauge))
	record(t, history, start, 1)
	wantEqual(t, query(t, history, start, start.Add(1)).Points[0].Status, Present)
	wantEqual(t, len(query(t, history, time.Time{}, start.AddDate(30_000, 0, 0)).Points), 3)

	_, err := history.Query(start, start)
	wantError(t, err, ErrEmptyRange)
	_, err = history.Query(start, start.AddDate(40_000, 0, 0))
	wantError(t, err, ErrTimeRange)
	for _, percentile := range []float64{-1, 100.1, math.NaN()} {
		_, err = history.Query(start, now, percentile)
		wantError(t, err, ErrPercentile)
	}
	history.Close()
	_, err = history.Query(start, now)
	wantError(t, err, ErrClosed)
}

func TestABadRangeOrPercentileIsReportedBeforeAClosedHistory(t *testing.T) {
	history := newHistory(t, defaults(Counter))
	record(t, history, start, 1)
	history.Close()
	_, err := history.Query(start, start, 101)
	wantError(t, err, ErrEmptyRange)
	_, err = history.Query(start, start.Add(time.Hour), 101)
	wantError(t, err, ErrPercentile)
	_, err = history.Query(start, start.Add(time.Hour), 50)
	wantError(t, err, ErrClosed)
}

// Times from time.Now also have a monotonic reading, which falls behind the wall clock when that's
// set or the machine sleeps. A test can do neither, but the two are read a varying moment apart.
func TestARangeGoesByTheWallClock(t *testing.T) {
	history := newHistory(t, defaults(Gauge))
	for range 100_000 {
		from, to := time.Now(), time.Now()
		to = to.Add(-to.Sub(from)) // Their monotonic readings are now equal.
		if from.UnixNano() < to.UnixNano() {
			query(t, history, from, to)
			return
		}
	}
	t.Skip("this machine's two clocks never differ")
}

func BenchmarkQueryAYear(b *testing.B) {
	history := newHistory(b, defaults(Gauge))
	for at := now.Add(-366 * day); at.Before(now); at = at.Add(time.Minute) {
		record(b, history, at, at.Unix()%1000)
	}
	for b.Loop() {
		query(b, history, start, now, 50, 99)
	}
}
