package metrichistory_test

import (
	"errors"
	"math"
	"strings"
	"testing"
	"time"

	. "metrichistory"
)

var documentedEdges = []int64{
	0, 1, 2, 5, 10, 20, 50, 100, 200, 500,
	1e3, 2e3, 5e3, 1e4, 2e4, 5e4, 1e5, 2e5, 5e5,
	1e6, 2e6, 5e6, 1e7, 2e7, 5e7, 1e8, 2e8, 5e8,
	1e9, 2e9, 5e9, 1e10, 2e10, 5e10, 1e11, 2e11, 5e11,
	1e12, 2e12, 5e12,
}

func TestTheDefaultsAreAsDocumented(t *testing.T) {
	want := Config{
		Kind: Counter, Tiers: documentedTiers, MaxLead: time.Minute, MaxLeap: 35 * day, MaxBytes: 256 << 20,
	}
	wantEqual(t, DefaultConfig(Counter), want)
	want.Kind, want.Edges = Gauge, documentedEdges
	wantEqual(t, DefaultConfig(Gauge), want)
}

// The library only sees microseconds, so this tries each duration where rounding could hide a fault.
func TestEveryDurationIsJudgedAsItWasGiven(t *testing.T) {
	const micro = time.Microsecond
	check := func(config Config, isValid bool) {
		t.Helper()
		history, err := New(config)
		if err == nil {
			history.Close()
		}
		if isValid && err != nil || !isValid && !errors.Is(err, ErrConfig) {
			t.Fatalf("got error %v for %+v", err, config)
		}
	}

	durations := []time.Duration{math.MinInt64, math.MaxInt64}
	for d := -2*micro - 1; d <= 2*micro+1; d++ {
		durations = append(durations, d)
	}
	tiers := []Tier{{micro, micro}}
	for _, d := range durations {
		isWhole := d%micro == 0
		check(Config{Tiers: tiers, MaxLead: d}, d >= 0)
		check(Config{Tiers: tiers, MaxLeap: d}, d >= 0 && isWhole)
		check(Config{Tiers: []Tier{{d, micro}}}, d > 0 && isWhole)
		check(Config{Tiers: []Tier{{micro, d}}}, d > 0 && isWhole)
	}
}

func TestEveryDefaultEdgeBoundsAPercentile(t *testing.T) {
	for at := 1; at < len(documentedEdges); at++ {
		history := newHistory(t, defaults(Gauge))
		record(t, history, start, -1, documentedEdges[at], 1e13)
		figures := query(t, history, start, second(1), 50).Points[0].Figures
		wantEqual(t, figures.Percentiles, []Bounds{{documentedEdges[at-1] + 1, documentedEdges[at]}})
		history.Close()
	}
}

func TestAHistoryHasItsOwnCopyOfTheEdges(t *testing.T) {
	config := DefaultConfig(Gauge)
	config.Edges = []int64{10, 20}
	history := newHistory(t, config)
	clear(config.Edges)

	at := time.Now()
	record(t, history, at, 5, 15, 25)
	wantEqual(t, query(t, history, at, at.Add(1)).Points[0].Figures.AtMost, []int64{1, 2})
}

func TestBadConfigs(t *testing.T) {
	for message, change := range map[string]func(*Config){
		"at least one tier":               func(c *Config) { c.Tiers = nil },
		"tier 0's width and keep":         func(c *Config) { c.Tiers[0].Width = 0 },
		"tier 1's width isn't a multiple": func(c *Config) { c.Tiers[1].Width = 15 * time.Second },
		"tier 2 keeps less":               func(c *Config) { c.Tiers[2].Keep = time.Hour },
		"whole microseconds":              func(c *Config) { c.Tiers[0].Width = 1500 },
		"tier 3 isn't in whole":           func(c *Config) { c.Tiers[3].Keep++ },
		"has to be at least one":          func(c *Config) { c.Tiers, c.MaxBytes = nil, 1 },
		"lead can't be negative":          func(c *Config) { c.MaxLead = -time.Second },
		"the lead can't be":               func(c *Config) { c.MaxLead = -time.Nanosecond },
		"leap can't be negative":          func(c *Config) { c.MaxLeap = -time.Second },
		"MaxLeap isn't in whole":          func(c *Config) { c.MaxLeap = 500 },
		"no kind 7":                       func(c *Config) { c.Kind = 7 },
		"MaxBytes, which is 100000":       func(c *Config) { c.MaxBytes = 100000 },
		"MaxBytes, which is 268435456": func(c *Config) {
			c.Tiers = []Tier{{time.Microsecond, 290 * 365 * day}}
		},
	} {
		config := DefaultConfig(Gauge)
		change(&config)
		_, err := New(config)
		if !errors.Is(err, ErrConfig) || !strings.Contains(err.Error(), message) {
			t.Errorf("got %v, want %q", err, message)
		}
	}
}

func TestTheDefaultClockIsTheRealOne(t *testing.T) {
	history := newHistory(t, DefaultConfig(Gauge))
	wantError(t, history.Record(time.Now(), 1), nil)
	wantError(t, history.Record(time.Now().Add(day), 1), ErrFuture)
}

func TestAConfigsFaultsAreReportedInOrder(t *testing.T) {
	config := DefaultConfig(Gauge)
	config.Kind, config.MaxLead, config.Tiers[1].Width, config.MaxBytes = 7, -time.Second, 15*time.Second, 1000
	for _, fault := range []struct {
		message string
		mend    func()
	}{
		{"there's no kind 7", func() { config.Kind = Gauge }},
		{"the lead can't be negative", func() { config.MaxLead = time.Minute }},
		{"tier 1's width isn't a multiple of the one before", func() { config.Tiers[1].Width = time.Minute }},
		{"it doesn't fit in MaxBytes, which is 1000", func() { config.MaxBytes = 256 << 20 }},
	} {
		want := "metrichistory: bad config: " + fault.message
		_, err := New(config)
		wantError(t, err, ErrConfig)
		wantEqual(t, err.Error(), want)
		wantEqual(t, wantNoRestore(t, []byte("x"), config, ErrConfig).Error(), want)
		fault.mend()
	}
	newHistory(t, config)
	wantNoRestore(t, []byte("x"), config, ErrUnreadable)
}
