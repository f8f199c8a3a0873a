// This is outside the package, so that README.md can show its code as a daemon would write it.
package metrichistory_test

import (
	"errors"
	"fmt"
	"math/rand/v2"
	"os"
	"strings"
	"testing"
	"time"
	"unsafe"

	"metrichistory"
)

// recordInOrder skips a reading unless its wall clock time is after that of every recorded one.
func recordInOrder(history *metrichistory.History, at time.Time, value int64) error {
	later, err := history.Query(at, at.AddDate(10_000, 0, 0))
	if err != nil {
		return err
	}
	for _, point := range later.Points {
		if point.Figures != nil && point.Figures.Latest.UnixMicro() >= at.UnixMicro() {
			return nil
		}
	}
	return history.Record(at, value)
}

var newYear = time.Date(2027, 1, 1, 0, 0, 0, 0, time.UTC)

func must[T any](value T, err error) T {
	check(err)
	return value
}

func check(err error) {
	if err != nil {
		panic(err)
	}
}

// counterAt returns the defaults, with a clock that stands this long after newYear.
func counterAt(after time.Duration) metrichistory.Config {
	config := metrichistory.DefaultConfig(metrichistory.Counter)
	config.Now = func() time.Time { return newYear.Add(after) }
	return config
}

// steppedBack records a counter whose clock goes back 25 s, and describes its first two minutes.
func steppedBack(record func(*metrichistory.History, time.Time, int64) error) (minutes []string) {
	history := must(metrichistory.New(counterAt(85 * time.Second)))
	defer history.Close()
	for n, second := range []time.Duration{0, 10, 20, 30, 40, 50, 35, 45, 55, 65, 75, 85} {
		check(record(history, newYear.Add(second*time.Second), 1e9+100*int64(n)))
	}
	for _, point := range must(history.QueryStep(newYear, newYear.Add(2*time.Minute), time.Minute)).Points {
		rate := point.Figures.Rate
		minutes = append(minutes, fmt.Sprintf("count %d, increase %v, resets %d, exact %t",
			point.Figures.Count, rate.Increase, rate.Resets, rate.Exact))
	}
	return minutes
}

func TestACountersReadingsAreOrderedByTheirTimesAlone(t *testing.T) {
	got := steppedBack((*metrichistory.History).Record)[0]
	if want := "count 9, increase 2000002100, resets 2, exact true"; got != want {
		t.Fatalf("got %q, want %q", got, want)
	}
}

func TestSkippingAvoidsTheSpikeOfAClockThatStepsBack(t *testing.T) {
	got := strings.Join(steppedBack(recordInOrder), "; ")
	want := "count 7, increase 800, resets 0, exact true; count 3, increase 300, resets 0, exact true"
	if got != want {
		t.Fatalf("got %q, want %q", got, want)
	}
}

// systemTime returns what time.Now would if the wall clock showed this time, in a process that has
// run for this long. Go has no call for that, so it writes the field with the monotonic reading.
func systemTime(wall time.Time, running time.Duration) time.Time {
	at := time.Now()
	at = at.Add(wall.Sub(at))
	(*struct {
		_         uint64
		monotonic time.Duration
	})(unsafe.Pointer(&at)).monotonic = running
	return at
}

func TestSystemTimesKeepTheirOrderWhenTheWallClockStepsBack(t *testing.T) {
	first, second := systemTime(newYear, 1), systemTime(newYear.Add(-time.Hour), 2)
	if !second.After(first) || !second.Round(0).Equal(newYear.Add(-time.Hour)) {
		t.Fatalf("got %v and then %v", first, second)
	}
}

// The counter never resets, so whatever its clock does, it has to show just its true growth. Only
// the readings that aren't after the last recorded one may be left out, even across a restore.
func TestNoClockGivesASpikeToACounterThatSkips(t *testing.T) {
	const day = 24 * time.Hour
	moves := []time.Duration{
		0, 300, time.Microsecond, time.Second, 10 * time.Second, 10 * time.Second, time.Hour, 2 * day,
		-300, -time.Second, -25 * time.Second, -time.Hour, -2 * day,
	}
	random := rand.New(rand.NewPCG(9, 10))
	for range 300 {
		var clock time.Time
		config := metrichistory.DefaultConfig(metrichistory.Counter)
		config.Now = func() time.Time { return clock }
		history := must(metrichistory.New(config))

		wall, value := newYear, int64(1e9)
		var last time.Time
		var wantCount, wantIncrease int64
		for n := range 30 {
			clock = systemTime(wall, time.Duration(n)*10*time.Second)
			check(recordInOrder(history, clock, value))
			if wall.UnixMicro() > last.UnixMicro() {
				last, wantCount, wantIncrease = wall, wantCount+1, value-1e9
			}
			wall, value = wall.Add(moves[random.IntN(len(moves))]), value+1+random.Int64N(100)

			switch random.IntN(15) {
			case 0:
				saved := must(history.Save())
				history.Close()
				history = must(metrichistory.Restore(saved, config))
			case 1: // A reading that's refused mustn't hold up the ones after it.
				clock = clock.AddDate(2, 0, 0)
				if err := recordInOrder(history, clock, value); !errors.Is(err, metrichistory.ErrLeap) {
					t.Fatalf("got %v, want a leap", err)
				}
			}
		}

		var count, increase, resets int64
		for _, point := range must(history.Query(newYear.Add(-100*day), newYear.Add(100*day))).Points {
			if figures := point.Figures; figures != nil {
				count += figures.Count
				increase += figures.Rate.Increase.Int64()
				resets += figures.Rate.Resets
			}
		}
		if count != wantCount || increase != wantIncrease || resets != 0 {
			t.Fatalf("%d readings grew by %d, but it shows %d that grew by %d, with %d resets",
				wantCount, wantIncrease, count, increase, resets)
		}
		history.Close()
	}
}

func TestTheReadmeShowsThisWayToSkip(t *testing.T) {
	_, code, _ := strings.Cut(string(must(os.ReadFile("clock_test.go"))), "\nfunc recordInOrder")
	code, _, _ = strings.Cut(code, "\n}\n")
	if !strings.Contains(string(must(os.ReadFile("../README.md"))), "\nfunc recordInOrder"+code+"\n}\n") {
		t.Fatal("README.md doesn't have recordInOrder as it is now")
	}
}
