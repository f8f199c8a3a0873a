// The address sanitizer replaces malloc, and ends the process when memory runs out.
//go:build !asan

package metrichistory_test

import (
	"errors"
	"fmt"
	"math"
	"math/rand/v2"
	"os"
	"os/exec"
	"runtime"
	"strings"
	"sync"
	"syscall"
	"testing"
	"time"

	. "metrichistory"
	"metrichistory/internal/malloc"
)

func wantStopped(t *testing.T, err error) {
	t.Helper()
	if !errors.Is(err, ErrStopped) || errors.Is(err, ErrConfig) {
		t.Fatalf("got error %v, want %v", err, ErrStopped)
	}
}

// limitMemory lets the process take only this much more. What Go has taken depends on the machine.
func limitMemory(t *testing.T, more uint64) {
	_, line, _ := strings.Cut(string(readFile(t, "/proc/self/status")), "VmData:")
	var kilobytes uint64
	_, err := fmt.Sscan(line, &kilobytes)
	wantError(t, err, nil)
	limit := kilobytes<<10 + more
	wantError(t, syscall.Setrlimit(syscall.RLIMIT_DATA, &syscall.Rlimit{Cur: limit, Max: limit}), nil)
}

func TestAProcessThatRunsOutOfMemoryIsNotToldOfABadConfig(t *testing.T) {
	if os.Getenv("RUN_OUT_OF_MEMORY") == "" {
		// Go can't survive running out itself, so it gets no reason to start a thread or collect garbage.
		// With several arenas, glibc may keep what one thread's gauges freed from another thread.
		child := exec.Command(os.Args[0], "-test.run=^"+t.Name()+"$")
		child.Env = append(os.Environ(), "RUN_OUT_OF_MEMORY=1", "GOMAXPROCS=1", "GOGC=off", "MALLOC_ARENA_MAX=1")
		if output, err := child.CombinedOutput(); err != nil {
			t.Fatalf("%v:\n%s", err, output)
		}
		return
	}

	saved, config := fourLatencies(t), DefaultConfig(Gauge)
	gauges := make([]*History, 0, 200)
	limitMemory(t, 220<<20)
	var err error
	for err == nil && len(gauges) < cap(gauges) {
		var gauge *History
		if gauge, err = New(config); err == nil {
			gauges = append(gauges, gauge)
		}
	}
	wantStopped(t, err)
	_, err = Restore(saved, config)
	wantStopped(t, err)

	for _, gauge := range gauges[len(gauges)-10:] {
		gauge.Close()
	}
	_, err = New(config)
	wantError(t, err, nil)
	restore(t, saved, config)
}

// wantStopsUntilItHasMemory has memory run out at each of the call's blocks in turn, and then at none.
func wantStopsUntilItHasMemory(t *testing.T, call func() error) {
	t.Helper()
	for after := 0; ; after++ {
		var err error
		if !malloc.Deny(after, func() { err = call() }) {
			wantError(t, err, nil)
			wantEqual(t, after > 1, true) // Otherwise the library's own blocks weren't seen.
			return
		}
		wantStopped(t, err)
	}
}

func closed(history *History, err error) error {
	if err == nil {
		history.Close()
	}
	return err
}

func TestAConfigIsOnlyBadIfItIsOverItsLimitWhereverMemoryRunsOut(t *testing.T) {
	runtime.LockOSThread() // A denial mustn't be held against the thread's next call.
	defer runtime.UnlockOSThread()
	random := rand.New(rand.NewPCG(15, 16))
	for range 100 {
		config := drawConfig(random)
		if random.IntN(10) == 0 {
			config.Edges = make([]int64, 5000) // Blocks this large are allocated one by one.
		}
		history := newHistory(t, config)
		record(t, history, start, 5)
		size, saved := history.Bytes(), save(t, history)

		calls := []func() error{
			func() error { return closed(New(config)) },
			func() error { return closed(Restore(saved, config)) },
		}
		for _, call := range calls {
			for _, limit := range []uint64{0, size, 256 << 20, math.MaxUint64} {
				config.MaxBytes = limit
				wantStopsUntilItHasMemory(t, call)
				config.MaxBytes = size - 1
				wantError(t, call(), ErrConfig)
			}
		}

		wantStopsUntilItHasMemory(t, func() error { _, err := ReadShape(saved); return err })
		wantStopsUntilItHasMemory(t, func() error { _, err := history.Save(); return err })
		wantStopsUntilItHasMemory(t, func() error { _, err := history.Query(start, now, 50); return err })
		wantEqual(t, save(t, history), saved)
		history.Close()
	}
}

// No machine has the exabyte that this takes, but it's within the limit.
func TestAHugeHistoryWithinItsLimitIsNotABadConfig(t *testing.T) {
	config := Config{Tiers: []Tier{{time.Microsecond, 290 * 365 * day}}, MaxBytes: math.MaxUint64}
	wantStopped(t, closed(New(config)))
}

func TestGoroutinesAreEachToldTheirOwnReasonForNoMemory(t *testing.T) {
	var group sync.WaitGroup
	for n := range 8 {
		config, want := Config{Tiers: []Tier{{time.Microsecond, 290 * 365 * day}}, MaxBytes: 1 << 20}, ErrConfig
		if n%2 == 0 {
			config.MaxBytes, want = math.MaxUint64, ErrStopped
		}
		group.Add(1)
		go func() {
			defer group.Done()
			for range 2000 {
				if err := closed(New(config)); !errors.Is(err, want) {
					t.Errorf("got error %v, want %v", err, want)
					return
				}
			}
		}()
	}
	group.Wait()
}
