package metrichistory_test

import (
	"math"
	"math/rand/v2"
	"slices"
	"strings"
	"testing"
	"time"

	. "metrichistory"
)

func TestTheFirstVersionOfTheFormatOpens(t *testing.T) {
	for kind, first := range map[Kind]int64{Gauge: -5, Counter: 5} {
		history := newHistory(t, small(kind))
		record(t, history, time.Unix(0, 0), first)
		record(t, history, time.Unix(6, 0), 30)
		record(t, history, time.Unix(7, 500), 7)
		record(t, history, time.Unix(10, 0), 9)

		saved := sealed(1, firstVersion[kind])
		restored := restore(t, saved, small(kind))
		wantSameAnswer(t, query(t, restored, time.Unix(0, 0), now, 50), query(t, history, time.Unix(0, 0), now, 50))
		wantEqual(t, save(t, history), saved)
	}
}

func TestAnUnknownVersionIsUnreadable(t *testing.T) {
	saved := sealed(2, firstVersion[Gauge])
	wantUnreadable(t, saved)
	_, err := ReadShape(saved)
	wantEqual(t, strings.Contains(err.Error(), "version 2"), true)
}

func TestASavedKeepTakesNoMemoryAndHasToFitADuration(t *testing.T) {
	numbers := slices.Clone(firstVersion[Gauge])
	numbers[6] = math.MaxInt64 / 1000
	history := restore(t, sealed(1, numbers), small(Gauge))
	wantEqual(t, history.Bytes(), restore(t, sealed(1, firstVersion[Gauge]), small(Gauge)).Bytes())
	numbers[6]++
	wantUnreadable(t, sealed(1, numbers))
}

func TestACraftedSaveIsRefusedOrWorks(t *testing.T) {
	random := rand.New(rand.NewPCG(1, 2))
	odd := []int64{math.MinInt64, -1 << 60, -1e6, -1, 0, 1, 2, 999, 1e6, 2e6, 1 << 60, 1 << 62, math.MaxInt64}
	opened := 0
	for range 20_000 {
		kind := Kind(random.IntN(2))
		numbers := slices.Clone(firstVersion[kind])
		for range 1 + random.IntN(3) {
			at := random.IntN(len(numbers))
			numbers[at] = numbers[at]*random.Int64N(2) + odd[random.IntN(len(odd))]
		}
		saved := sealed(1, numbers)
		if _, err := ReadShape(saved); err != nil {
			wantUnreadable(t, saved)
			continue
		}
		history, err := Restore(saved, small(kind))
		if err != nil {
			wantError(t, err, ErrMismatch)
			continue
		}

		opened++
		for _, seconds := range []int64{20, 21, 23, 1000} {
			record(t, history, time.Unix(seconds, 0), math.MaxInt64, 0)
			for _, point := range query(t, history, time.Unix(-1<<40, 0), now, 50).Points {
				if point.Figures != nil {
					point.Figures.Mean()
				}
			}
		}
		history.Close()
	}
	if opened < 100 {
		t.Fatalf("only %d saves opened", opened)
	}
}
