package metrichistory_test

import (
	"testing"
	"time"

	. "metrichistory"
)

func TestRefusals(t *testing.T) {
	history := newHistory(t, defaults(Counter))
	wantError(t, history.Record(now.Add(time.Minute), 1), nil)
	wantError(t, history.Record(now.Add(time.Minute+time.Microsecond), 1), ErrFuture)
	wantError(t, history.Record(start, 1), ErrTooOld)
	wantError(t, history.Record(now, -1), ErrNegativeCounter)
	wantError(t, history.Record(now.AddDate(-40_000, 0, 0), 1), ErrTimeRange)
	// In microseconds, this wraps around to the present.
	wantError(t, history.Record(time.Unix(now.Unix()+1<<58, 0), 1), ErrTimeRange)

	history.Close()
	wantError(t, history.Record(now, 1), ErrClosed)
}

func TestTheFirstRefusalThatAppliesIsGiven(t *testing.T) {
	config, _ := withClock(DefaultConfig(Counter))
	history := newHistory(t, config)
	record(t, history, start, 1)
	wantError(t, history.Record(second(120), -1), ErrFuture)
	wantError(t, history.Record(start.Add(-400*day), -1), ErrTooOld)
	history.Close()
	wantError(t, history.Record(second(120), -1), ErrClosed)
}

func TestARefusalThatGoDoesNotKnowIsStillAnError(t *testing.T) {
	ForgetRefusals(t)
	if newHistory(t, defaults(Counter)).Record(now, -1) == nil {
		t.Fatal("a refused reading was reported as recorded")
	}
}

// In microseconds, both of these times wrap around to the present.
func TestNoTimeWrapsIntoRange(t *testing.T) {
	farPast, farFuture := time.Unix(now.Unix()-1<<58, 0), time.Unix(now.Unix()+1<<58, 0)
	config, clock := withClock(DefaultConfig(Gauge))
	history := newHistory(t, config)
	clock.now = now
	wantError(t, history.Record(farPast, 1), ErrTimeRange)
	_, err := history.Query(farPast, now.Add(day))
	wantError(t, err, ErrTimeRange)
	_, err = history.Query(start, farFuture)
	wantError(t, err, ErrTimeRange)

	clock.now = farPast
	wantError(t, history.Record(now, 1), ErrTimeRange)
}

func BenchmarkRecord(b *testing.B) {
	history := newHistory(b, defaults(Gauge))
	for i := int64(0); b.Loop(); i++ {
		if err := history.Record(start.Add(time.Duration(i)*time.Second), i%1000); err != nil {
			b.Fatal(err)
		}
	}
}
