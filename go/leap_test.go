package metrichistory_test

import (
	"testing"
	"time"

	. "metrichistory"
)

func TestADayOfReadingsSurvivesAWrongClock(t *testing.T) {
	config, clock := withClock(DefaultConfig(Gauge))
	history := newHistory(t, config)
	for after := time.Duration(0); after < day; after += 10 * time.Second {
		record(t, history, clock.set(after), 1)
	}
	before := query(t, history, start, start.Add(day), 50)

	wantError(t, history.Record(clock.set(730*day), 1), ErrLeap)
	wantSameAnswer(t, query(t, history, start, start.Add(day), 50), before)
	record(t, history, clock.set(day), 1)
}

func TestARefusedLeapKeepsTheFinestDetail(t *testing.T) {
	config, clock := withClock(DefaultConfig(Gauge))
	history := newHistory(t, config)
	record(t, history, clock.set(0), 5)
	wantError(t, history.Record(clock.set(730*day), 6), ErrLeap)
	record(t, history, clock.set(10*time.Second), 7)

	wantEqual(t, describe(query(t, history, start, second(20))),
		"by 10s, 0s..10s count 1 total 5, 10s..20s count 1 total 7")
}

func TestALeapIsMeasuredFromTheNewestReading(t *testing.T) {
	config, clock := withClock(DefaultConfig(Gauge))
	history := newHistory(t, config)
	record(t, history, clock.set(0), 1)
	wantError(t, history.Record(clock.set(35*day+time.Microsecond), 1), ErrLeap)
	record(t, history, start.Add(35*day), 1)
	record(t, history, start.Add(day), 1)
	record(t, history, clock.set(70*day), 1)
}

// Before 1970, rounding down isn't rounding toward zero.
func TestALeapIsMeasuredInWholeMicroseconds(t *testing.T) {
	for _, first := range []time.Time{start, time.Unix(0, 0), start.AddDate(-60, 0, 0)} {
		history := newHistory(t, defaults(Counter))
		record(t, history, first, 1)
		record(t, history, first.Add(35*day+999), 1)
		wantError(t, history.Record(first.Add(70*day+1000), 1), ErrLeap)
	}
}

func TestRecordLeapLiftsOneCheckForOneReading(t *testing.T) {
	config, clock := withClock(DefaultConfig(Gauge))
	history := newHistory(t, config)
	record(t, history, clock.set(0), 1)
	later := clock.set(730 * day)
	wantError(t, history.RecordLeap(later.Add(2*time.Minute), 1), ErrFuture)
	wantError(t, history.Record(later.Add(2*time.Minute), 1), ErrFuture)
	wantError(t, history.RecordLeap(later, 1), nil)
	record(t, history, clock.set(730*day+10*time.Second), 1)

	end := start.Add(10 * time.Second)
	wantEqual(t, query(t, history, start, end).Points, []Point{{start, end, Expired, nil}})
	wantError(t, history.Record(clock.set(800*day), 1), ErrLeap)
}

func TestAnotherRefusalComesBeforeALeap(t *testing.T) {
	config, clock := withClock(DefaultConfig(Counter))
	history := newHistory(t, config)
	record(t, history, clock.set(0), 5)
	wantError(t, history.Record(clock.set(730*day), -1), ErrNegativeCounter)
}

func TestAMaxLeapOfZeroIsNoLimit(t *testing.T) {
	config, clock := withClock(DefaultConfig(Counter))
	config.MaxLeap = 0
	history := newHistory(t, config)
	record(t, history, clock.set(0), 5)
	record(t, history, clock.set(730*day), 6)
}
