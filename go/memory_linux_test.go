// The address sanitizer replaces malloc, so these tests would see nothing under it.
//go:build !asan

package metrichistory_test

import (
	"runtime"
	"runtime/debug"
	"slices"
	"testing"
	"time"

	. "metrichistory"
	"metrichistory/internal/malloc"
)

// A new thread, or malloc's cache of freed blocks, holds a little memory that isn't a leak. So each
// test repeats its calls until even a leak of one small block a call would be well over this.
const slack = 128 << 10
const repeats = 20_000

func wantNoLeak(t *testing.T, calls func()) {
	t.Helper()
	calls() // The first call may set something up.
	before := malloc.InUse()
	for range repeats {
		calls()
	}
	if grown := malloc.InUse() - before; grown > slack {
		t.Fatalf("%d bytes weren't freed after %d repeats", grown, repeats)
	}
}

func TestRecordsAndQueriesDoNotLeak(t *testing.T) {
	history := newHistory(t, small(Gauge))
	at := start
	wantNoLeak(t, func() {
		at = at.Add(time.Second)
		record(t, history, at, 1)
		query(t, history, start, now, 50)
		queryStep(t, history, start, now, 3*time.Second, 50)
	})
}

func TestRefusedCallsDoNotLeak(t *testing.T) {
	history := newHistory(t, defaults(Counter))
	closed := newHistory(t, defaults(Counter))
	closed.Close()
	invalid, tooLarge := small(Gauge), small(Gauge)
	invalid.MaxLead = -time.Second
	tooLarge.MaxBytes = 100

	wantNoLeak(t, func() {
		wantError(t, history.Record(now, -1), ErrNegativeCounter)
		_, err := history.Query(start, start.AddDate(40_000, 0, 0))
		wantError(t, err, ErrTimeRange)
		_, err = history.QueryStep(start, now, 0)
		wantError(t, err, ErrStep)
		_, err = closed.Query(start, now)
		wantError(t, err, ErrClosed)
		_, err = New(invalid)
		wantError(t, err, ErrConfig)
		_, err = New(tooLarge)
		wantError(t, err, ErrConfig)
	})
}

// This test and the next call New themselves, since newHistory would keep a history from the collector.
func TestCloseFreesAHistory(t *testing.T) {
	wantNoLeak(t, func() {
		history, err := New(small(Gauge))
		wantError(t, err, nil)
		history.Close()
		history.Close()
		wantEqual(t, history.Bytes(), uint64(0))
	})
	runtime.GC() // A cleanup that Close left behind would free them again.
}

func TestAHistoryThatIsDroppedIsFreed(t *testing.T) {
	before := malloc.InUse()
	_, err := New(DefaultConfig(Gauge))
	wantError(t, err, nil)

	for deadline := time.Now().Add(30 * time.Second); malloc.InUse()-before > slack; {
		if time.Now().After(deadline) {
			t.Fatalf("%d bytes weren't freed", malloc.InUse()-before)
		}
		runtime.GC()
		time.Sleep(time.Millisecond)
	}
}

// This also shows that the tests above can see the library's memory.
func TestBytesIsWhatAHistoryHolds(t *testing.T) {
	for kind, documented := range map[Kind]int64{Gauge: 2_700_000, Counter: 800_000} {
		before := malloc.InUse()
		bytes := int64(newHistory(t, defaults(kind)).Bytes())
		held := malloc.InUse() - before
		if max(held-bytes, bytes-held) > slack || max(documented-bytes, bytes-documented) > 50_000 {
			t.Errorf("it holds %d bytes, says %d, and is documented as %d", held, bytes, documented)
		}
	}
}

func TestSavesAndRestoresDoNotLeak(t *testing.T) {
	saved := sealed(1, firstVersion[Gauge])
	impossible := sealed(1, append(slices.Clone(firstVersion[Gauge]), 1))
	tooLarge := small(Gauge)
	tooLarge.MaxBytes = 100

	defer debug.SetGCPercent(debug.SetGCPercent(-1)) // A cleanup would hide a history that's left open.
	wantNoLeak(t, func() {
		history, err := Restore(saved, small(Gauge))
		wantError(t, err, nil)
		save(t, history)
		history.Close()
		_, err = history.Save()
		wantError(t, err, ErrClosed)
		_, err = ReadShape(saved)
		wantError(t, err, nil)

		wantNoRestore(t, saved, tooLarge, ErrConfig)
		wantUnreadable(t, impossible)
		wantNoRestore(t, saved, small(Counter), ErrMismatch)
	})
}

// These come close to the default MaxBytes, one by its buckets and one by its edges.
func TestTheLargestHistoriesAreRestored(t *testing.T) {
	long, detailed := defaults(Counter), defaults(Gauge)
	long.Tiers = []Tier{{time.Second, 1_400_000 * time.Second}}
	detailed.Tiers, detailed.Edges = []Tier{{time.Second, 10 * time.Second}}, nil
	for edge := range int64(2_000_000) {
		detailed.Edges = append(detailed.Edges, -edge)
	}

	for _, config := range []Config{long, detailed} {
		history := newHistory(t, config)
		fill(t, history, config)
		saved, bytes := save(t, history), history.Bytes()
		history.Close()

		history = restore(t, saved, config)
		wantEqual(t, history.Bytes(), bytes)
		wantEqual(t, slices.Equal(save(t, history), saved), true)
		history.Close()
	}
}
