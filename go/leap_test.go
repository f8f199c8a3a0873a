package metrichistory

import (
	"testing"
	"time"
)

var newYear = time.Date(2027, 1, 1, 0, 0, 0, 0, time.UTC)

// setClock sets a history's clock to this long after newYear, and returns that time.
func setClock(history *History, after time.Duration) time.Time {
	at := newYear.Add(after)
	history.now = func() time.Time { return at }
	return at
}

func TestADayOfReadingsSurvivesAWrongClock(t *testing.T) {
	history := newHistory(t, Gauge)
	for after := time.Duration(0); after < day; after += 10 * time.Second {
		record(t, history, setClock(history, after), 1)
	}
	before := query(t, history, newYear, newYear.Add(day), 50)

	if history.Record(setClock(history, 730*day), 1) == nil {
		t.Fatal("a reading from a clock that's two years ahead was accepted")
	}
	wantEqual(t, query(t, history, newYear, newYear.Add(day), 50), before)
	record(t, history, setClock(history, day), 1)
}
