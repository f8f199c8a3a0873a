// This is outside the package, so that README.md can show its code as a daemon would write it.
package metrichistory_test

import (
	"fmt"
	"os"
	"strings"
	"testing"
	"time"

	"metrichistory"
)

func recordInOrder(history *metrichistory.History, at time.Time, value int64) error {
	return history.Record(at, value)
}

var newYear = time.Date(2027, 1, 1, 0, 0, 0, 0, time.UTC)

func must[T any](value T, err error) T {
	check(err)
	return value
}

func check(err error) {
	if err != nil {
		panic(err)
	}
}

// counterAt returns the defaults, with a clock that stands this long after newYear.
func counterAt(after time.Duration) metrichistory.Config {
	config := metrichistory.DefaultConfig(metrichistory.Counter)
	config.Now = func() time.Time { return newYear.Add(after) }
	return config
}

// steppedBack records a counter whose clock goes back 25 s, and describes its first two minutes.
func steppedBack(record func(*metrichistory.History, time.Time, int64) error) (minutes []string) {
	history := must(metrichistory.New(counterAt(85 * time.Second)))
	defer history.Close()
	for n, second := range []time.Duration{0, 10, 20, 30, 40, 50, 35, 45, 55, 65, 75, 85} {
		check(record(history, newYear.Add(second*time.Second), 1e9+100*int64(n)))
	}
	for _, point := range must(history.QueryStep(newYear, newYear.Add(2*time.Minute), time.Minute)).Points {
		rate := point.Figures.Rate
		minutes = append(minutes, fmt.Sprintf("count %d, increase %v, resets %d, exact %t",
			point.Figures.Count, rate.Increase, rate.Resets, rate.Exact))
	}
	return minutes
}

func TestACountersReadingsAreOrderedByTheirTimesAlone(t *testing.T) {
	got := steppedBack((*metrichistory.History).Record)[0]
	if want := "count 9, increase 2000002100, resets 2, exact true"; got != want {
		t.Fatalf("got %q, want %q", got, want)
	}
}

func TestSkippingAvoidsTheSpikeOfAClockThatStepsBack(t *testing.T) {
	got := strings.Join(steppedBack(recordInOrder), "; ")
	want := "count 7, increase 800, resets 0, exact true; count 3, increase 300, resets 0, exact true"
	if got != want {
		t.Fatalf("got %q, want %q", got, want)
	}
}

func TestTheReadmeShowsThisWayToSkip(t *testing.T) {
	_, code, _ := strings.Cut(string(must(os.ReadFile("clock_test.go"))), "\nfunc recordInOrder")
	code, _, _ = strings.Cut(code, "\n}\n")
	if !strings.Contains(string(must(os.ReadFile("../README.md"))), "\nfunc recordInOrder"+code+"\n}\n") {
		t.Fatal("README.md doesn't have recordInOrder as it is now")
	}
}
