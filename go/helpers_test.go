// This file has each helper that the tests of more than one subject use.

package metrichistory_test

import (
	"encoding/binary"
	"errors"
	"fmt"
	"hash/crc32"
	"math/rand/v2"
	"os"
	"reflect"
	"slices"
	"testing"
	"time"

	. "metrichistory"
)

const day = 24 * time.Hour

// Every test counts its times from start. The clock in these helpers' configs stands at now, which
// leaves room for over a year of readings. A test that needs to move it calls withClock.
var (
	start = time.Date(2027, 1, 1, 0, 0, 0, 0, time.UTC)
	now   = start.Add(500 * day)
)

func second(n int) time.Time { return start.Add(time.Duration(n) * time.Second) }

// defaults is DefaultConfig with the tests' clock.
func defaults(kind Kind) Config {
	config := DefaultConfig(kind)
	config.Now = func() time.Time { return now }
	return config
}

// small keeps a few seconds, and has no limits on leaps or memory.
func small(kind Kind) Config {
	return Config{
		Kind:  kind,
		Tiers: []Tier{{time.Second, 2 * time.Second}, {2 * time.Second, 4 * time.Second}},
		Edges: []int64{10},
		Now:   func() time.Time { return now },
	}
}

// A clock only moves when its test sets it.
type clock struct{ now time.Time }

// withClock gives a config a clock of its own, which begins at start.
func withClock(config Config) (Config, *clock) {
	own := &clock{start}
	config.Now = func() time.Time { return own.now }
	return config, own
}

// set puts the clock this long after start, and returns that time.
func (c *clock) set(after time.Duration) time.Time {
	c.now = start.Add(after)
	return c.now
}

// drawConfig returns a valid config. Its edges may be unsorted, repeated or absent.
func drawConfig(random *rand.Rand) Config {
	config := defaults(Kind(random.IntN(2)))
	config.Tiers, config.Edges = nil, nil
	width, keep := time.Microsecond<<random.IntN(40), time.Duration(0)
	for range 1 + random.IntN(4) {
		width *= time.Duration(1 + random.IntN(4))
		keep += time.Microsecond + time.Duration(random.Int64N(int64(8*width))).Truncate(time.Microsecond)
		config.Tiers = append(config.Tiers, Tier{width, keep})
	}
	for range random.IntN(7) {
		config.Edges = append(config.Edges, random.Int64N(12)-2)
	}
	return config
}

// The defaults are written out here as README.md gives them, and aren't read from DefaultConfig.
var documentedTiers = []Tier{
	{10 * time.Second, time.Hour},
	{time.Minute, day},
	{15 * time.Minute, 7 * day},
	{time.Hour, 31 * day},
	{6 * time.Hour, 366 * day},
}

// newHistory makes a history that's closed when the test ends, if not before.
func newHistory(t testing.TB, config Config) *History {
	t.Helper()
	history, err := New(config)
	wantError(t, err, nil)
	t.Cleanup(history.Close)
	return history
}

func record(t testing.TB, history *History, at time.Time, values ...int64) {
	t.Helper()
	for _, value := range values {
		wantError(t, history.Record(at, value), nil)
	}
}

// recordEvery records the values this far apart, from start.
func recordEvery(t testing.TB, history *History, apart time.Duration, values ...int64) {
	t.Helper()
	for i, value := range values {
		record(t, history, start.Add(time.Duration(i)*apart), value)
	}
}

// fill records a reading in every bucket that the config keeps, up to now.
func fill(t testing.TB, history *History, config Config) {
	for _, tier := range slices.Backward(config.Tiers) {
		for back := tier.Keep; back >= 0; back -= tier.Width {
			if err := history.Record(now.Add(-back), int64(back%(1<<40))); err != nil {
				t.Fatal(err)
			}
		}
	}
}

func query(t testing.TB, history *History, from, to time.Time, percentiles ...float64) Answer {
	t.Helper()
	answer, err := history.Query(from, to, percentiles...)
	wantError(t, err, nil)
	return answer
}

func queryStep(
	t testing.TB, history *History, from, to time.Time, step time.Duration, percentiles ...float64,
) Answer {
	t.Helper()
	answer, err := history.QueryStep(from, to, step, percentiles...)
	wantError(t, err, nil)
	return answer
}

func save(t testing.TB, history *History) []byte {
	t.Helper()
	saved, err := history.Save()
	wantError(t, err, nil)
	return saved
}

func restore(t testing.TB, saved []byte, config Config) *History {
	t.Helper()
	history, err := Restore(saved, config)
	wantError(t, err, nil)
	t.Cleanup(history.Close)
	return history
}

func fourLatencies(t *testing.T) []byte {
	history := newHistory(t, defaults(Gauge))
	defer history.Close()
	record(t, history, start, 12, 15, 31, 240)
	return save(t, history)
}

// sealed writes a save as core/seal.stet and core/save.stet describe it, with none of their code.
func sealed(version uint32, numbers []int64) []byte {
	saved := binary.BigEndian.AppendUint32([]byte("METRHIST"), version)
	saved = binary.BigEndian.AppendUint64(saved, uint64(24+8*len(numbers)))
	for _, number := range numbers {
		saved = binary.BigEndian.AppendUint64(saved, uint64(number))
	}
	return binary.BigEndian.AppendUint32(saved, crc32.ChecksumIEEE(saved))
}

// Users have saves like these, so every later release has to open them. Don't change them.
var firstVersion = map[Kind][]int64{
	Gauge: {
		0, 2, 1e6, 2e6, 8e6, 2e6, 4e6, 6e6, 1, 10,
		1, -1, -5, -5, -5, 0, 0, 1,
		2, 0, 37, 7, 30, 6e6, 7e6, 1,
		1, 0, 9, 9, 9, 10e6, 10e6, 1,
	},
	Counter: {
		1, 2, 1e6, 2e6, 8e6, 2e6, 4e6, 6e6, 1, 10,
		1, 0, 5, 5, 5, 0, 0, 1, 0, 5, 0, 5, 0, 0, 0, 1,
		2, 0, 37, 7, 30, 6e6, 7e6, 1, 0, 30, 500, 7, 0, 7, 1, 1,
		1, 0, 9, 9, 9, 10e6, 10e6, 1, 0, 9, 0, 9, 0, 0, 0, 1,
	},
}

func readFile(t testing.TB, path string) []byte {
	t.Helper()
	contents, err := os.ReadFile(path)
	wantError(t, err, nil)
	return contents
}

func countAndTotal(answer Answer) (count, total int64) {
	for _, point := range answer.Points {
		if point.Status == Present {
			count += point.Figures.Count
			total += point.Figures.Total.Int64()
		}
	}
	return count, total
}

// describe prints an answer, for a test to compare with its own text. It gives the resolution, and
// then each point's times from start, with its status or its count and total.
func describe(answer Answer) string {
	text := "by " + span(answer.Resolution)
	for _, point := range answer.Points {
		content := string(point.Status)
		if point.Status == Present {
			content = fmt.Sprintf("count %d total %v", point.Figures.Count, point.Figures.Total)
		}
		text += fmt.Sprintf(", %s..%s %s", span(point.Start.Sub(start)), span(point.End.Sub(start)), content)
	}
	return text
}

// span prints a duration with days and no zeros, as in 34d6h.
func span(length time.Duration) (text string) {
	for at, unit := range []time.Duration{day, time.Hour, time.Minute} {
		if length >= unit {
			text, length = fmt.Sprintf("%s%d%c", text, length/unit, "dhm"[at]), length%unit
		}
	}
	if text == "" || length != 0 {
		text += length.String()
	}
	return text
}

// wantSameAnswer compares every field. wantEqual can't, since NaN isn't equal to itself, and a zero
// big.Int can be stored in two ways.
func wantSameAnswer(t testing.TB, got, want Answer) {
	t.Helper()
	wantEqual(t, got.Resolution, want.Resolution)
	wantEqual(t, len(got.Points), len(want.Points))
	for at := range got.Points {
		wantEqual(t, partsOf(got.Points[at]), partsOf(want.Points[at]))
	}
}

// partsOf takes a point apart, with text in place of the numbers that wantEqual can't compare.
func partsOf(point Point) []any {
	if point.Figures == nil {
		return []any{point}
	}
	figures := *point.Figures
	parts := []any{figures.Total.String()}
	if figures.Rate != nil {
		rate := *figures.Rate
		parts = append(parts, fmt.Sprint(rate.Increase, rate.PerSecond))
		rate.Increase, rate.PerSecond = nil, 0
		parts = append(parts, rate)
	}
	point.Figures, figures.Total, figures.Rate = nil, nil, nil
	return append(parts, point, figures)
}

func wantEqual(t testing.TB, got, want any) {
	t.Helper()
	if !reflect.DeepEqual(got, want) {
		t.Fatalf("got %+v, want %+v", got, want)
	}
}

func wantError(t testing.TB, got, want error) {
	t.Helper()
	if !errors.Is(got, want) {
		t.Fatalf("got error %v, want %v", got, want)
	}
}

func wantGrowth(t *testing.T, point Point, increase, resets int, exact bool) {
	t.Helper()
	rate := point.Figures.Rate
	wantEqual(t, fmt.Sprint(rate.Increase, rate.Resets, rate.Exact), fmt.Sprint(increase, resets, exact))
}

func wantNoRestore(t testing.TB, saved []byte, config Config, want error) error {
	t.Helper()
	history, err := Restore(saved, config)
	wantError(t, err, want)
	wantEqual(t, history, (*History)(nil))
	return err
}

func wantUnreadable(t *testing.T, saved []byte) {
	t.Helper()
	_, err := ReadShape(saved)
	wantError(t, err, ErrUnreadable)
	wantNoRestore(t, saved, small(Gauge), ErrUnreadable)
}
