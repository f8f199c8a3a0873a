// These tests run the daemon on simulated time, which Go has had since 1.25.
//go:build go1.25

package main

import (
	"context"
	"flag"
	"log"
	"math/rand/v2"
	"os"
	"path/filepath"
	"strings"
	"testing"
	"testing/synctest"
	"time"

	"metrichistory"
)

const day = 24 * time.Hour

// saveOfOneReading writes a save whose only reading is this old.
func saveOfOneReading(path string, age time.Duration) {
	history := must(metrichistory.New(metrichistory.DefaultConfig(metrichistory.Gauge)))
	defer history.Close()
	check(history.Record(time.Now().Add(-age), 1))
	check(store(path, history))
}

// takeReadings runs the daemon until it has taken this many readings, and returns how many leaps it
// logged. It mustn't log anything else.
func takeReadings(t *testing.T, path string, readings int, confirms bool) (leaps int) {
	t.Helper()
	if confirms {
		if err := flag.Set("confirm-leap", "true"); err != nil {
			t.Fatal(err)
		}
		defer flag.Set("confirm-leap", "false")
	}
	var logged strings.Builder
	log.SetOutput(&logged)
	defer log.SetOutput(os.Stderr)

	ctx, stop := context.WithTimeout(t.Context(), time.Duration(readings)*10*time.Second+time.Second)
	defer stop()
	check(run(ctx, path))

	for line := range strings.Lines(logged.String()) {
		for _, want := range []string{metrichistory.ErrLeap.Error(), "check the clock", "restart with -confirm-leap"} {
			if !strings.Contains(line, want) {
				t.Fatalf("%q isn't in %q", want, line)
			}
		}
		leaps++
	}
	return leaps
}

func wantCounts(t *testing.T, leaps, wantLeaps int, path string, wantReadings int64) {
	t.Helper()
	if readings := readingsIn(path); leaps != wantLeaps || readings != wantReadings {
		t.Fatalf("got %d leaps and %d readings, want %d and %d", leaps, readings, wantLeaps, wantReadings)
	}
}

func TestALeapIsLoggedWithTheWayOn(t *testing.T) {
	synctest.Test(t, func(t *testing.T) {
		path := filepath.Join(t.TempDir(), "history")
		saveOfOneReading(path, 36*day)
		wantCounts(t, takeReadings(t, path, 2, false), 2, path, 1)
	})
}

func TestTheOptionGetsPast36DaysOff(t *testing.T) {
	synctest.Test(t, func(t *testing.T) {
		path := filepath.Join(t.TempDir(), "history")
		saveOfOneReading(path, 36*day)
		wantCounts(t, takeReadings(t, path, 2, true), 0, path, 3)
	})
}

// setClock puts the daemon's clock this far ahead at each of its next readings.
func setClock(t *testing.T, ahead ...time.Duration) {
	started := time.Now()
	clock = func() time.Time { return time.Now().Add(ahead[time.Since(started)/(10*time.Second)-1]) }
	t.Cleanup(func() { clock = time.Now })
}

func TestTheOptionConfirmsNoLaterReading(t *testing.T) {
	synctest.Test(t, func(t *testing.T) {
		path := filepath.Join(t.TempDir(), "history")
		setClock(t, 0, 730*day)
		wantCounts(t, takeReadings(t, path, 2, true), 1, path, 1)
	})
}

// However the clock moves, the daemon keeps each reading that's no leap, and its first if it's told
// to. It logs each of the others. No run is long enough for a reading to expire.
func TestEveryReadingIsKeptOrLoggedWithTheWayOn(t *testing.T) {
	random := rand.New(rand.NewPCG(1, 2))
	moves := []time.Duration{0, 0, 0, -2 * day, 34 * day, 36 * day}
	for range 100 {
		synctest.Test(t, func(t *testing.T) {
			path := filepath.Join(t.TempDir(), "history")
			var newest, ahead time.Duration
			var wantReadings int64
			if random.IntN(4) > 0 {
				newest, wantReadings = -[]time.Duration{0, 34 * day, 36 * day, 60 * day}[random.IntN(4)], 1
				saveOfOneReading(path, -newest)
			}

			for range 2 {
				confirms, wantLeaps := random.IntN(2) == 0, 0
				clocks := make([]time.Duration, random.IntN(5))
				for n := range clocks {
					ahead += moves[random.IntN(len(moves))]
					clocks[n] = ahead
					switch {
					case wantReadings == 0:
						newest, wantReadings = ahead, 1
					case ahead-newest < 35*day || confirms && n == 0:
						newest, wantReadings = max(newest, ahead), wantReadings+1
					default:
						wantLeaps++
					}
				}
				setClock(t, clocks...)
				wantCounts(t, takeReadings(t, path, len(clocks), confirms), wantLeaps, path, wantReadings)
			}
		})
	}
}
