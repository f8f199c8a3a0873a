package metrichistory_test

import (
	"errors"
	"strings"
	"testing"
	"time"

	. "metrichistory"
)

func TestBadConfigs(t *testing.T) {
	for message, change := range map[string]func(*Config){
		"at least one tier":               func(c *Config) { c.Tiers = nil },
		"tier 0's width and keep":         func(c *Config) { c.Tiers[0].Width = 0 },
		"tier 1's width isn't a multiple": func(c *Config) { c.Tiers[1].Width = 15 * time.Second },
		"tier 2 keeps less":               func(c *Config) { c.Tiers[2].Keep = time.Hour },
		"whole microseconds":              func(c *Config) { c.Tiers[0].Width = 1500 },
		"tier 3 isn't in whole":           func(c *Config) { c.Tiers[3].Keep++ },
		"has to be at least one":          func(c *Config) { c.Tiers, c.MaxBytes = nil, 1 },
		"lead can't be negative":          func(c *Config) { c.MaxLead = -time.Second },
		"the lead can't be":               func(c *Config) { c.MaxLead = -time.Nanosecond },
		"leap can't be negative":          func(c *Config) { c.MaxLeap = -time.Second },
		"MaxLeap isn't in whole":          func(c *Config) { c.MaxLeap = 500 },
		"no kind 7":                       func(c *Config) { c.Kind = 7 },
		"MaxBytes, which is 100000":       func(c *Config) { c.MaxBytes = 100000 },
		"MaxBytes, which is 268435456": func(c *Config) {
			c.Tiers = []Tier{{time.Microsecond, 290 * 365 * day}}
		},
	} {
		config := DefaultConfig(Gauge)
		change(&config)
		_, err := New(config)
		if !errors.Is(err, ErrConfig) || !strings.Contains(err.Error(), message) {
			t.Errorf("got %v, want %q", err, message)
		}
	}
}

func TestRefusals(t *testing.T) {
	history := newHistory(t, defaults(Counter))
	wantError(t, history.Record(now.Add(time.Minute), 1), nil)
	wantError(t, history.Record(now.Add(time.Minute+time.Microsecond), 1), ErrFuture)
	wantError(t, history.Record(start, 1), ErrTooOld)
	wantError(t, history.Record(now, -1), ErrNegativeCounter)
	wantError(t, history.Record(now.AddDate(-40_000, 0, 0), 1), ErrTimeRange)
	// In microseconds, this wraps around to the present.
	wantError(t, history.Record(time.Unix(now.Unix()+1<<58, 0), 1), ErrTimeRange)

	history.Close()
	wantError(t, history.Record(now, 1), ErrClosed)
}

func TestARefusalThatGoDoesNotKnowIsStillAnError(t *testing.T) {
	ForgetRefusals(t)
	if newHistory(t, defaults(Counter)).Record(now, -1) == nil {
		t.Fatal("a refused reading was reported as recorded")
	}
}

// In microseconds, both of these times wrap around to the present.
func TestNoTimeWrapsIntoRange(t *testing.T) {
	farPast, farFuture := time.Unix(now.Unix()-1<<58, 0), time.Unix(now.Unix()+1<<58, 0)
	config, clock := withClock(DefaultConfig(Gauge))
	history := newHistory(t, config)
	clock.now = now
	wantError(t, history.Record(farPast, 1), ErrTimeRange)
	_, err := history.Query(farPast, now.Add(day))
	wantError(t, err, ErrTimeRange)
	_, err = history.Query(start, farFuture)
	wantError(t, err, ErrTimeRange)

	clock.now = farPast
	wantError(t, history.Record(now, 1), ErrTimeRange)
}

func TestTheDefaultClockIsTheRealOne(t *testing.T) {
	history := newHistory(t, DefaultConfig(Gauge))
	wantError(t, history.Record(time.Now(), 1), nil)
	wantError(t, history.Record(time.Now().Add(day), 1), ErrFuture)
}

func BenchmarkRecord(b *testing.B) {
	history := newHistory(b, defaults(Gauge))
	for i := int64(0); b.Loop(); i++ {
		if err := history.Record(start.Add(time.Duration(i)*time.Second), i%1000); err != nil {
			b.Fatal(err)
		}
	}
}
