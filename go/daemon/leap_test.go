// These tests run the daemon on simulated time, which Go has had since 1.25.
//go:build go1.25

package main

import (
	"context"
	"flag"
	"log"
	"os"
	"path/filepath"
	"strings"
	"testing"
	"testing/synctest"
	"time"

	"metrichistory"
)

const day = 24 * time.Hour

// saveOfOneReading writes a save whose only reading is this old.
func saveOfOneReading(path string, age time.Duration) {
	history := must(metrichistory.New(metrichistory.DefaultConfig(metrichistory.Gauge)))
	defer history.Close()
	check(history.Record(time.Now().Add(-age), 1))
	check(store(path, history))
}

func readingsIn(path string) (count int64) {
	history := must(metrichistory.Restore(must(os.ReadFile(path)), metrichistory.DefaultConfig(metrichistory.Gauge)))
	defer history.Close()
	for _, point := range must(history.Query(time.Time{}, time.Now().AddDate(100, 0, 0))).Points {
		if point.Figures != nil {
			count += point.Figures.Count
		}
	}
	return count
}

// takeReadings runs the daemon until it has taken this many readings, and returns how many leaps it
// logged. It mustn't log anything else.
func takeReadings(t *testing.T, path string, readings int, confirms bool) (leaps int) {
	t.Helper()
	if confirms {
		if err := flag.Set("confirm-leap", "true"); err != nil {
			t.Fatal(err)
		}
		defer flag.Set("confirm-leap", "false")
	}
	var logged strings.Builder
	log.SetOutput(&logged)
	defer log.SetOutput(os.Stderr)

	ctx, stop := context.WithTimeout(t.Context(), time.Duration(readings)*10*time.Second+time.Second)
	defer stop()
	check(run(ctx, path))

	for line := range strings.Lines(logged.String()) {
		for _, want := range []string{metrichistory.ErrLeap.Error(), "check the clock", "restart with -confirm-leap"} {
			if !strings.Contains(line, want) {
				t.Fatalf("%q isn't in %q", want, line)
			}
		}
		leaps++
	}
	return leaps
}

func wantCounts(t *testing.T, leaps, wantLeaps int, path string, wantReadings int64) {
	t.Helper()
	if readings := readingsIn(path); leaps != wantLeaps || readings != wantReadings {
		t.Fatalf("got %d leaps and %d readings, want %d and %d", leaps, readings, wantLeaps, wantReadings)
	}
}

func TestALeapIsLoggedWithTheWayOn(t *testing.T) {
	synctest.Test(t, func(t *testing.T) {
		path := filepath.Join(t.TempDir(), "history")
		saveOfOneReading(path, 36*day)
		wantCounts(t, takeReadings(t, path, 2, false), 2, path, 1)
	})
}

func TestTheOptionGetsPast36DaysOff(t *testing.T) {
	synctest.Test(t, func(t *testing.T) {
		path := filepath.Join(t.TempDir(), "history")
		saveOfOneReading(path, 36*day)
		wantCounts(t, takeReadings(t, path, 2, true), 0, path, 3)
	})
}
