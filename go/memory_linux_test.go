// The address sanitizer replaces malloc, so these tests would see nothing under it.
//go:build !asan

package metrichistory

import (
	"runtime"
	"testing"
	"time"

	"metrichistory/internal/malloc"
)

// A new thread, or malloc's cache of freed blocks, holds a little memory that isn't a leak. So each
// test repeats its calls until even a leak of one small block a call would be well over this.
const slack = 128 << 10
const repeats = 20_000

func wantNoLeak(t *testing.T, calls func()) {
	t.Helper()
	calls() // The first call may set something up.
	before := malloc.InUse()
	for range repeats {
		calls()
	}
	if grown := malloc.InUse() - before; grown > slack {
		t.Fatalf("%d bytes weren't freed after %d repeats", grown, repeats)
	}
}

func smallConfig() Config {
	return Config{
		Tiers: []Tier{{time.Second, 2 * time.Second}, {2 * time.Second, 4 * time.Second}},
		Edges: []int64{10},
		Now:   func() time.Time { return now },
	}
}

func TestRecordsAndQueriesDoNotLeak(t *testing.T) {
	history, err := New(smallConfig())
	wantError(t, err, nil)
	defer history.Close()
	at := start
	wantNoLeak(t, func() {
		at = at.Add(time.Second)
		record(t, history, at, 1)
		query(t, history, start, now, 50)
	})
}

func TestRefusedCallsDoNotLeak(t *testing.T) {
	history := newHistory(t, Counter)
	closed := newHistory(t, Counter)
	closed.Close()
	invalid, tooLarge := smallConfig(), smallConfig()
	invalid.MaxLead = -time.Second
	tooLarge.MaxBytes = 100

	wantNoLeak(t, func() {
		wantError(t, history.Record(now, -1), ErrNegativeCounter)
		_, err := history.Query(start, start.AddDate(40_000, 0, 0))
		wantError(t, err, ErrTimeRange)
		_, err = closed.Query(start, now)
		wantError(t, err, ErrClosed)
		_, err = New(invalid)
		wantError(t, err, ErrConfig)
		_, err = New(tooLarge)
		wantError(t, err, ErrConfig)
	})
}

func TestCloseFreesAHistory(t *testing.T) {
	wantNoLeak(t, func() {
		history, err := New(smallConfig())
		wantError(t, err, nil)
		history.Close()
		history.Close()
		wantEqual(t, history.Bytes(), uint64(0))
	})
	runtime.GC() // A cleanup that Close left behind would free them again.
}

func TestAHistoryThatIsDroppedIsFreed(t *testing.T) {
	before := malloc.InUse()
	_, err := New(DefaultConfig(Gauge))
	wantError(t, err, nil)

	for deadline := time.Now().Add(30 * time.Second); malloc.InUse()-before > slack; {
		if time.Now().After(deadline) {
			t.Fatalf("%d bytes weren't freed", malloc.InUse()-before)
		}
		runtime.GC()
		time.Sleep(time.Millisecond)
	}
}

// This also shows that the tests above can see the library's memory.
func TestBytesIsWhatAHistoryHolds(t *testing.T) {
	for kind, documented := range map[Kind]int64{Gauge: 2_700_000, Counter: 800_000} {
		before := malloc.InUse()
		bytes := int64(newHistory(t, kind).Bytes())
		held := malloc.InUse() - before
		if max(held-bytes, bytes-held) > slack || max(documented-bytes, bytes-documented) > 50_000 {
			t.Errorf("it holds %d bytes, says %d, and is documented as %d", held, bytes, documented)
		}
	}
}
