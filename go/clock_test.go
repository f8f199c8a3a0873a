// This file names the package in full, so that README.md can show its code as a daemon would write it.

package metrichistory_test

import (
	"fmt"
	"math/rand/v2"
	"strings"
	"testing"
	"time"
	"unsafe"

	"metrichistory"
)

// recordInOrder skips a reading unless its wall clock time is after that of every recorded one.
func recordInOrder(history *metrichistory.History, at time.Time, value int64) error {
	later, err := history.Query(at, at.AddDate(10_000, 0, 0))
	if err != nil {
		return err
	}
	for _, point := range later.Points {
		if point.Figures != nil && point.Figures.Latest.UnixMicro() >= at.UnixMicro() {
			return nil
		}
	}
	return history.Record(at, value)
}

// steppedBack records a counter whose clock goes back 25 s, and describes its first two minutes.
func steppedBack(t *testing.T, add func(*metrichistory.History, time.Time, int64) error) (minutes []string) {
	history := newHistory(t, defaults(metrichistory.Counter))
	for n, seconds := range []int{0, 10, 20, 30, 40, 50, 35, 45, 55, 65, 75, 85} {
		wantError(t, add(history, second(seconds), 1e9+100*int64(n)), nil)
	}
	for _, point := range queryStep(t, history, start, second(120), time.Minute).Points {
		rate := point.Figures.Rate
		minutes = append(minutes, fmt.Sprintf("count %d, increase %v, resets %d, exact %t",
			point.Figures.Count, rate.Increase, rate.Resets, rate.Exact))
	}
	return minutes
}

func TestACountersReadingsAreOrderedByTheirTimesAlone(t *testing.T) {
	got := steppedBack(t, (*metrichistory.History).Record)[0]
	if want := "count 9, increase 2000002100, resets 2, exact true"; got != want {
		t.Fatalf("got %q, want %q", got, want)
	}
}

func TestSkippingAvoidsTheSpikeOfAClockThatStepsBack(t *testing.T) {
	got := strings.Join(steppedBack(t, recordInOrder), "; ")
	want := "count 7, increase 800, resets 0, exact true; count 3, increase 300, resets 0, exact true"
	if got != want {
		t.Fatalf("got %q, want %q", got, want)
	}
}

// systemTime returns what time.Now would if the wall clock showed this time, in a process that has
// run for this long. Go has no call for that, so it writes the field with the monotonic reading.
func systemTime(wall time.Time, running time.Duration) time.Time {
	at := time.Now()
	at = at.Add(wall.Sub(at))
	(*struct {
		_         uint64
		monotonic time.Duration
	})(unsafe.Pointer(&at)).monotonic = running
	return at
}

func TestSystemTimesKeepTheirOrderWhenTheWallClockStepsBack(t *testing.T) {
	first, second := systemTime(start, 1), systemTime(start.Add(-time.Hour), 2)
	if !second.After(first) || !second.Round(0).Equal(start.Add(-time.Hour)) {
		t.Fatalf("got %v and then %v", first, second)
	}
}

// The counter never resets, so whatever its clock does, it has to show just its true growth. Only
// the readings that aren't after the last recorded one may be left out, even across a restore.
func TestNoClockGivesASpikeToACounterThatSkips(t *testing.T) {
	moves := []time.Duration{
		0, 300, time.Microsecond, time.Second, 10 * time.Second, 10 * time.Second, time.Hour, 2 * day,
		-300, -time.Second, -25 * time.Second, -time.Hour, -2 * day,
	}
	random := rand.New(rand.NewPCG(9, 10))
	for range 300 {
		config, clock := withClock(metrichistory.DefaultConfig(metrichistory.Counter))
		history := newHistory(t, config)

		wall, value := start, int64(1e9)
		var last time.Time
		var wantCount, wantIncrease int64
		for n := range 30 {
			clock.now = systemTime(wall, time.Duration(n)*10*time.Second)
			wantError(t, recordInOrder(history, clock.now, value), nil)
			if wall.UnixMicro() > last.UnixMicro() {
				last, wantCount, wantIncrease = wall, wantCount+1, value-1e9
			}
			wall, value = wall.Add(moves[random.IntN(len(moves))]), value+1+random.Int64N(100)

			switch random.IntN(15) {
			case 0:
				saved := save(t, history)
				history.Close()
				history = restore(t, saved, config)
			case 1: // A reading that's refused mustn't hold up the ones after it.
				clock.now = clock.now.AddDate(2, 0, 0)
				wantError(t, recordInOrder(history, clock.now, value), metrichistory.ErrLeap)
			}
		}

		var count, increase, resets int64
		for _, point := range query(t, history, start.Add(-100*day), start.Add(100*day)).Points {
			if figures := point.Figures; figures != nil {
				count += figures.Count
				increase += figures.Rate.Increase.Int64()
				resets += figures.Rate.Resets
			}
		}
		if count != wantCount || increase != wantIncrease || resets != 0 {
			t.Fatalf("%d readings grew by %d, but it shows %d that grew by %d, with %d resets",
				wantCount, wantIncrease, count, increase, resets)
		}
		history.Close()
	}
}

func TestTheReadmeShowsThisWayToSkip(t *testing.T) {
	_, code, _ := strings.Cut(string(readFile(t, "clock_test.go")), "\nfunc recordInOrder")
	code, _, _ = strings.Cut(code, "\n}\n")
	if !strings.Contains(string(readFile(t, "../README.md")), "\nfunc recordInOrder"+code+"\n}\n") {
		t.Fatal("README.md doesn't have recordInOrder as it is now")
	}
}
