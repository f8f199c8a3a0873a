package metrichistory_test

import (
	"bytes"
	"fmt"
	"os"
	"os/exec"
	"slices"
	"strings"
	"testing"
	"time"

	. "metrichistory"
)

// tenSeconds describes the answer for the 10 s from this long after start.
func tenSeconds(t *testing.T, history *History, after time.Duration) string {
	t.Helper()
	return describe(query(t, history, start.Add(after), start.Add(after+10*time.Second)))
}

func TestAGaugeIsRestoredInAnotherProcess(t *testing.T) {
	if path := os.Getenv("SAVE_TO"); path != "" {
		wantError(t, os.WriteFile(path, fourLatencies(t), 0o600), nil)
		return
	}
	path := t.TempDir() + "/save"
	saver := exec.Command(os.Args[0], "-test.run=^"+t.Name()+"$")
	saver.Env = append(os.Environ(), "SAVE_TO="+path)
	wantError(t, saver.Run(), nil)
	saved := readFile(t, path)

	config, clock := withClock(DefaultConfig(Gauge))
	later := clock.set(10 * time.Minute)
	history := restore(t, saved, config)
	clear(saved) // The history doesn't depend on the bytes.
	record(t, history, later, 7)

	answer := query(t, history, start, later.Add(10*time.Second), 75)
	wantEqual(t, answer.Resolution, 10*time.Second)
	wantEqual(t, len(answer.Points), 3)
	first, last := answer.Points[0].Figures, answer.Points[2].Figures
	wantEqual(t, fmt.Sprint(first.Count, first.Total, first.Percentiles), "4 298 [{21 50}]")
	wantEqual(t, answer.Points[1], Point{start.Add(10 * time.Second), later, Missing, nil})
	wantEqual(t, fmt.Sprint(last.Count, last.Total), "1 7")
}

func TestACounterGoesOnFromItsSave(t *testing.T) {
	config, clock := withClock(DefaultConfig(Counter))
	history := newHistory(t, config)
	record(t, history, start, 5000)
	tie := clock.set(10*time.Second + 500)
	record(t, history, tie, 6000)

	saved, later := save(t, history), clock.set(30*time.Minute)
	dropped, risen, tied := restore(t, saved, config), restore(t, saved, config), restore(t, saved, config)
	record(t, dropped, later, 100)
	record(t, risen, later, 6500)
	record(t, tied, tie, 5)

	point := query(t, dropped, later, later.Add(time.Second)).Points[0]
	wantGrowth(t, point, 100, 1, true)
	wantEqual(t, point.Figures.Rate.Since, start.Add(10*time.Second))
	wantGrowth(t, query(t, risen, later, later.Add(time.Second)).Points[0], 500, 0, true)
	point = query(t, tied, tie, tie.Add(time.Second)).Points[0]
	wantGrowth(t, point, 1000, 0, false)
	wantEqual(t, point.Figures.Count, int64(2))
}

func TestTheDowntimeAgesNothingAndMayBeALeap(t *testing.T) {
	config, clock := withClock(DefaultConfig(Gauge))
	history := newHistory(t, config)
	empty := save(t, history)
	record(t, history, start, 1)
	saved, later := save(t, history), clock.set(40*day)

	history = restore(t, saved, config)
	wantEqual(t, tenSeconds(t, history, 0), "by 10s, 0s..10s count 1 total 1")
	wantError(t, history.Record(later, 1), ErrLeap)
	wantError(t, history.RecordLeap(later, 1), nil)
	wantEqual(t, tenSeconds(t, history, 0), "by 6h, 0s..6h count 1 total 1")

	record(t, restore(t, empty, config), later, 1)
	config.MaxLeap = 60 * day
	record(t, restore(t, saved, config), later, 1)
	config.MaxLead = time.Hour
	record(t, restore(t, saved, config), later.Add(time.Hour), 1)
}

func TestLostDetailDoesNotComeBack(t *testing.T) {
	history := newHistory(t, defaults(Gauge))
	record(t, history, start, 1)
	record(t, history, start.Add(10*time.Second), 2)
	record(t, history, start.Add(30*time.Minute), 3)

	short := defaults(Gauge)
	short.Tiers[0].Keep = 10 * time.Minute
	for _, config := range []Config{short, defaults(Gauge)} {
		history = restore(t, save(t, history), config)
		answer := query(t, history, start, start.Add(20*time.Second))
		wantEqual(t, describe(answer), "by 1m, 0s..1m count 2 total 3")
	}

	record(t, history, start.Add(5*time.Minute), 4)
	record(t, history, start.Add(20*time.Minute), 5)
	wantEqual(t, tenSeconds(t, history, 5*time.Minute), "by 1m, 5m..6m count 1 total 4")
	wantEqual(t, tenSeconds(t, history, 20*time.Minute), "by 10s, 20m..20m10s count 1 total 5")
}

func TestWhatAShorterKeepExpiredDoesNotComeBack(t *testing.T) {
	full, clock := withClock(DefaultConfig(Gauge))
	history := newHistory(t, full)
	for after := time.Duration(0); after <= 100*day; after += day {
		record(t, history, clock.set(after), 1)
	}

	short := full
	short.Tiers = slices.Clone(full.Tiers)
	short.Tiers[4].Keep = 36 * day
	for _, config := range []Config{short, full} {
		history = restore(t, save(t, history), config)
		wantEqual(t, describe(queryStep(t, history, start.Add(62*day), start.Add(65*day), day)),
			"by 1d, 62d..64d expired, 64d..65d count 1 total 1")
	}
	wantError(t, history.Record(start.Add(63*day), 1), ErrTooOld)
	record(t, history, start.Add(64*day), 1)
}

func TestALastTierGrowsIntoALongerKeep(t *testing.T) {
	config, clock := withClock(DefaultConfig(Gauge))
	history := newHistory(t, config)
	record(t, history, start, 1)
	wantError(t, history.RecordLeap(clock.set(400*day), 2), nil)

	config.Tiers[4].Keep = 732 * day
	for range 2 {
		history = restore(t, save(t, history), config)
	}
	wantEqual(t, tenSeconds(t, history, 0), "by 10s, 0s..10s expired")
	wantError(t, history.Record(start.Add(33*day), 3), ErrTooOld)
	record(t, history, start.Add(34*day), 3)

	wantError(t, history.RecordLeap(clock.set(766*day), 4), nil)
	wantEqual(t, tenSeconds(t, history, 34*day), "by 6h, 34d..34d6h count 1 total 3")
	record(t, history, clock.set(767*day), 5)
	wantEqual(t, tenSeconds(t, history, 34*day), "by 10s, 34d..34d10s expired")
}

func TestEdgesMayBeDroppedOrReordered(t *testing.T) {
	config := defaults(Gauge)
	config.Edges = []int64{50, 10}
	history := restore(t, fourLatencies(t), config)
	figures := query(t, history, start, start.Add(time.Second), 75).Points[0].Figures
	wantEqual(t, figures.AtMost, []int64{3, 0})
	wantEqual(t, figures.Percentiles, []Bounds{{12, 50}})
}

func TestAMismatchSaysWhatDiffers(t *testing.T) {
	saved := fourLatencies(t)
	for message, change := range map[string]func(*Config){
		"the edge 30":     func(c *Config) { c.Edges = append(c.Edges, 30) },
		"the kind":        func(c *Config) { *c = DefaultConfig(Counter) },
		"tier 0's width":  func(c *Config) { c.Tiers[0].Width = 5 * time.Second },
		"number of tiers": func(c *Config) { c.Tiers = c.Tiers[:4] },
	} {
		config := DefaultConfig(Gauge)
		change(&config)
		if err := wantNoRestore(t, saved, config, ErrMismatch); !strings.Contains(err.Error(), message) {
			t.Errorf("got %v, want %q", err, message)
		}
	}
}

func TestASaveTellsItsShape(t *testing.T) {
	for kind, saved := range map[Kind][]byte{Gauge: fourLatencies(t), Counter: save(t, newHistory(t, defaults(Counter)))} {
		shape, err := ReadShape(saved)
		wantError(t, err, nil)
		config := DefaultConfig(kind)
		wantEqual(t, shape, Shape{kind, config.Tiers, config.Edges})
	}
}

func TestADamagedSaveIsUnreadable(t *testing.T) {
	saved := fourLatencies(t)
	wantUnreadable(t, nil)
	wantUnreadable(t, append(slices.Clone(saved), 0))
	wantUnreadable(t, bytes.Repeat([]byte("not a save"), 100))
	for at := range saved {
		wantUnreadable(t, saved[:at])
		for bit := range 8 {
			saved[at] ^= 1 << bit
			wantUnreadable(t, saved)
			saved[at] ^= 1 << bit
		}
	}
}

func TestTheFirstErrorThatAppliesIsGiven(t *testing.T) {
	saved := fourLatencies(t)
	short := saved[:len(saved)-1]
	for _, kind := range []Kind{Gauge, Counter} {
		config := DefaultConfig(kind)
		wantNoRestore(t, short, config, ErrUnreadable)
		config.MaxBytes = 1000
		wantNoRestore(t, saved, config, ErrConfig)
		wantNoRestore(t, short, config, ErrConfig)
	}
}

func TestAClosedHistoryIsNotSaved(t *testing.T) {
	history := newHistory(t, defaults(Gauge))
	history.Close()
	_, err := history.Save()
	wantError(t, err, ErrClosed)
}

func TestASavesSizeFollowsItsBuckets(t *testing.T) {
	for _, kind := range []Kind{Gauge, Counter} {
		history := newHistory(t, defaults(kind))
		empty := len(save(t, history))
		fill(t, history, DefaultConfig(kind))
		before := query(t, history, start, now, 50)
		full := save(t, history)
		if empty >= 4000 || uint64(len(full)) > history.Bytes() {
			t.Errorf("saves take %d and %d bytes, and the history %d", empty, len(full), history.Bytes())
		}
		wantSameAnswer(t, query(t, history, start, now, 50), before)
		wantEqual(t, save(t, history), full)
	}
}

func TestASavesSizeWhenNewAndAfter400Days(t *testing.T) {
	for kind, want := range map[Kind][]int{Gauge: {488, 1_487_944}, Counter: {168, 474_888}} {
		config, clock := withClock(DefaultConfig(kind))
		history := newHistory(t, config)
		empty := len(save(t, history))
		for minute := range int64(576_000) {
			if err := history.Record(clock.set(time.Duration(minute)*time.Minute), minute); err != nil {
				t.Fatal(err)
			}
		}
		wantEqual(t, []int{empty, len(save(t, history))}, want)
	}
}

// What a restore needs for a while doesn't count against MaxBytes, and isn't kept.
func TestARestoreFitsWhereANewHistoryDoes(t *testing.T) {
	history := newHistory(t, defaults(Gauge))
	fill(t, history, DefaultConfig(Gauge))
	saved := save(t, history)

	smaller := DefaultConfig(Gauge)
	smaller.Edges, smaller.Tiers[1].Keep = []int64{10}, time.Hour
	for _, config := range []Config{DefaultConfig(Gauge), smaller} {
		config.MaxBytes = newHistory(t, config).Bytes()
		wantEqual(t, restore(t, saved, config).Bytes(), config.MaxBytes)
		config.MaxBytes /= 2
		wantNoRestore(t, saved, config, ErrConfig)
	}
}

func BenchmarkSaveAndRestore(b *testing.B) {
	history := newHistory(b, defaults(Gauge))
	fill(b, history, DefaultConfig(Gauge))
	saved := save(b, history)
	b.Run("Save", func(b *testing.B) {
		for b.Loop() {
			save(b, history)
		}
		b.ReportMetric(float64(len(saved)), "bytes")
	})
	b.Run("Restore", func(b *testing.B) {
		for b.Loop() {
			restore(b, saved, DefaultConfig(Gauge)).Close()
		}
	})
}
