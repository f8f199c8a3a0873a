package metrichistory_test

import (
	"errors"
	"math"
	"testing"
	"time"

	. "metrichistory"
)

var documentedEdges = []int64{
	0, 1, 2, 5, 10, 20, 50, 100, 200, 500,
	1e3, 2e3, 5e3, 1e4, 2e4, 5e4, 1e5, 2e5, 5e5,
	1e6, 2e6, 5e6, 1e7, 2e7, 5e7, 1e8, 2e8, 5e8,
	1e9, 2e9, 5e9, 1e10, 2e10, 5e10, 1e11, 2e11, 5e11,
	1e12, 2e12, 5e12,
}

func TestTheDefaultsAreAsDocumented(t *testing.T) {
	want := Config{
		Kind: Counter, Tiers: documentedTiers, MaxLead: time.Minute, MaxLeap: 35 * day, MaxBytes: 256 << 20,
	}
	wantEqual(t, DefaultConfig(Counter), want)
	want.Kind, want.Edges = Gauge, documentedEdges
	wantEqual(t, DefaultConfig(Gauge), want)
}

// The library only sees microseconds, so this tries each duration where rounding could hide a fault.
func TestEveryDurationIsJudgedAsItWasGiven(t *testing.T) {
	const micro = time.Microsecond
	check := func(config Config, isValid bool) {
		t.Helper()
		history, err := New(config)
		if err == nil {
			history.Close()
		}
		if isValid && err != nil || !isValid && !errors.Is(err, ErrConfig) {
			t.Fatalf("got error %v for %+v", err, config)
		}
	}

	durations := []time.Duration{math.MinInt64, math.MaxInt64}
	for d := -2*micro - 1; d <= 2*micro+1; d++ {
		durations = append(durations, d)
	}
	tiers := []Tier{{micro, micro}}
	for _, d := range durations {
		isWhole := d%micro == 0
		check(Config{Tiers: tiers, MaxLead: d}, d >= 0)
		check(Config{Tiers: tiers, MaxLeap: d}, d >= 0 && isWhole)
		check(Config{Tiers: []Tier{{d, micro}}}, d > 0 && isWhole)
		check(Config{Tiers: []Tier{{micro, d}}}, d > 0 && isWhole)
	}
}

func TestEveryDefaultEdgeBoundsAPercentile(t *testing.T) {
	for at := 1; at < len(documentedEdges); at++ {
		history := newHistory(t, defaults(Gauge))
		record(t, history, start, -1, documentedEdges[at], 1e13)
		figures := query(t, history, start, second(1), 50).Points[0].Figures
		wantEqual(t, figures.Percentiles, []Bounds{{documentedEdges[at-1] + 1, documentedEdges[at]}})
		history.Close()
	}
}

func TestAHistoryHasItsOwnCopyOfTheEdges(t *testing.T) {
	config := DefaultConfig(Gauge)
	config.Edges = []int64{10, 20}
	history := newHistory(t, config)
	clear(config.Edges)

	at := time.Now()
	record(t, history, at, 5, 15, 25)
	wantEqual(t, query(t, history, at, at.Add(1)).Points[0].Figures.AtMost, []int64{1, 2})
}
