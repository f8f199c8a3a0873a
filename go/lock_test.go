// test/hosts.sh runs each test that has Goroutines in its name under the race detector too.

package metrichistory_test

import (
	"errors"
	"sync"
	"sync/atomic"
	"testing"
	"time"

	. "metrichistory"
)

func TestGoroutinesShareAHistory(t *testing.T) {
	const writers, each = 4, 2000
	history := newHistory(t, defaults(Gauge))
	var group sync.WaitGroup
	for range writers {
		group.Add(2)
		go func() {
			defer group.Done()
			for i := range each {
				if err := history.Record(second(i*600), 3); err != nil {
					t.Error(err)
				}
			}
		}()
		go func() {
			defer group.Done()
			var seen int64
			for range 20 {
				answer, err := history.Query(start, now, 50)
				count, total := countAndTotal(answer)
				if err != nil || count < seen || total != 3*count {
					t.Errorf("after %d readings, saw %d with total %d and error %v", seen, count, total, err)
				}
				seen = count
			}
		}()
	}
	group.Wait()
	count, _ := countAndTotal(query(t, history, start, now))
	wantEqual(t, count, int64(writers*each))
}

// The race detector can't see the library's memory, so it would miss a call that took no lock. This
// holds the lock as another call would, and sees which calls wait for it.
func TestGoroutinesWaitForTheLock(t *testing.T) {
	for name, test := range map[string]struct {
		call      func(*History)
		onlyReads bool
	}{
		"Record":     {func(h *History) { h.Record(start, 1) }, false},
		"RecordLeap": {func(h *History) { h.RecordLeap(start, 1) }, false},
		"Close":      {func(h *History) { h.Close() }, false},
		"Query":      {func(h *History) { h.Query(start, now) }, true},
		"QueryStep":  {func(h *History) { h.QueryStep(start, now, day) }, true},
		"Save":       {func(h *History) { h.Save() }, true},
		"Bytes":      {func(h *History) { h.Bytes() }, true},
	} {
		history := newHistory(t, defaults(Counter))
		endsWithin := func(limit time.Duration, held sync.Locker) bool {
			done := make(chan struct{})
			held.Lock()
			go func() { test.call(history); close(done) }()
			defer func() { held.Unlock(); <-done }()
			select {
			case <-done:
				return true
			case <-time.After(limit):
				return false
			}
		}

		if endsWithin(100*time.Millisecond, LockOf(history)) {
			t.Errorf("%s didn't wait for a call that writes", name)
		}
		if test.onlyReads && !endsWithin(30*time.Second, LockOf(history).RLocker()) {
			t.Errorf("%s waited for a call that only reads", name)
		}
		if !test.onlyReads && endsWithin(100*time.Millisecond, LockOf(history).RLocker()) {
			t.Errorf("%s didn't wait for a call that reads", name)
		}
	}
}

// The writer folds buckets with every reading, so a query that let go of the lock too soon would
// count some twice or not at all. One that raced with Close would read freed memory.
func TestGoroutinesSeeWholeChangesUntilClose(t *testing.T) {
	for range 10 {
		history := newHistory(t, defaults(Gauge))
		var group sync.WaitGroup
		var recorded atomic.Int64
		for range 3 {
			group.Add(1)
			go func() {
				defer group.Done()
				for history.Bytes() != 0 {
					atLeast := recorded.Load()
					answer, err := history.Query(start, now, 50)
					if errors.Is(err, ErrClosed) {
						return
					}
					// The readings are 1, 2, 3 and so on.
					count, total := countAndTotal(answer)
					if err != nil || count < atLeast || total != count*(count+1)/2 {
						t.Errorf("after %d readings, saw %d with total %d and error %v", atLeast, count, total, err)
						return
					}
				}
			}()
		}

		for n := 1; n <= 100; n++ {
			record(t, history, start.Add(time.Duration(n)*3*day), int64(n))
			recorded.Add(1)
			time.Sleep(10 * time.Microsecond)
		}
		history.Close()
		group.Wait()
	}
}

func TestGoroutinesEachHaveTheirOwnStep(t *testing.T) {
	history := newHistory(t, defaults(Gauge))
	var group sync.WaitGroup
	for _, step := range []time.Duration{6 * time.Hour, day, 7 * day} {
		group.Add(1)
		go func() {
			defer group.Done()
			for range 50 {
				// The readings are 1, 2, 3 and so on.
				answer, err := history.QueryStep(start, now, step, 50)
				count, total := countAndTotal(answer)
				if err != nil || answer.Resolution != step || total != count*(count+1)/2 {
					t.Errorf("by %v, saw %d with total %d and error %v", answer.Resolution, count, total, err)
				}
			}
		}()
	}
	for n := 1; n <= 5000; n++ {
		record(t, history, start.Add(time.Duration(n)*time.Hour), int64(n))
	}
	group.Wait()
}

func TestGoroutinesSaveAHistoryAtOneInstant(t *testing.T) {
	const readings = 20_000
	at := func(n int64) time.Time { return start.Add(time.Duration(n) * time.Second) }
	history, steady := newHistory(t, defaults(Gauge)), newHistory(t, defaults(Gauge))

	// Each save begins as the recorder begins another run of readings.
	runs := make(chan struct{})
	go func() {
		defer close(runs)
		for n := range int64(readings) {
			if n%500 == 0 {
				runs <- struct{}{}
			}
			if err := history.Record(at(n), 1); err != nil {
				t.Error(err)
			}
		}
	}()
	var saves [][]byte
	for range runs {
		saves = append(saves, save(t, history), save(t, history))
	}

	var recorded int64
	for _, saved := range append(saves, save(t, history)) {
		restored := restore(t, saved, defaults(Gauge))
		n, _ := countAndTotal(query(t, restored, at(0), at(readings)))
		for ; recorded < n; recorded++ {
			record(t, steady, at(recorded), 1)
		}
		for _, from := range []time.Time{at(0), at(n - 3600)} {
			wantSameAnswer(t, query(t, restored, from, at(readings), 50), query(t, steady, from, at(readings), 50))
		}
		wantEqual(t, restored.Bytes(), steady.Bytes())
		restored.Close()
	}
	wantEqual(t, recorded, int64(readings))
}
