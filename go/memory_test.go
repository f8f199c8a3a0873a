package metrichistory_test

import (
	"math/big"
	"testing"
	"time"

	. "metrichistory"
)

func TestAYearInFixedMemory(t *testing.T) {
	history := newHistory(t, defaults(Gauge))
	bytes := history.Bytes()
	end := start.Add(366 * day)
	var count, total int64
	for at := start; at.Before(end); at = at.Add(10 * time.Second) {
		if err := history.Record(at, count%977); err != nil {
			t.Fatal(err)
		}
		count, total = count+1, total+count%977
	}

	for _, tier := range documentedTiers {
		answer := query(t, history, end.Add(-tier.Keep), end, 99)
		wantEqual(t, answer.Resolution, tier.Width)
		wantEqual(t, len(answer.Points), int(tier.Keep/tier.Width))
	}
	gotCount, gotTotal := countAndTotal(query(t, history, start, end))
	wantEqual(t, []int64{gotCount, gotTotal}, []int64{count, total})
	if bytes < 1<<20 || history.Bytes() != bytes {
		t.Fatalf("it held %d bytes, and now holds %d", bytes, history.Bytes())
	}
}

// Later queries reuse the memory that this answer was made in. test/hosts.sh also runs this under
// the address sanitizer, which stops at any read of freed memory.
func TestAnAnswerOutlivesItsHistory(t *testing.T) {
	config := defaults(Counter)
	config.Edges = []int64{10, 20}
	history := newHistory(t, config)
	record(t, history, second(1), 5)
	record(t, history, second(3), 15, 25)
	answer := query(t, history, second(0), second(10), 50)

	for range 100 {
		record(t, history, second(5), 0)
		query(t, history, second(0), second(10), 50)
	}
	history.Close()

	wantEqual(t, answer.Points[0].Figures, &Figures{
		Count: 3, Min: 5, Max: 25, Total: big.NewInt(45),
		Earliest: second(1), Latest: second(3),
		AtMost:      []int64{1, 2},
		Percentiles: []Bounds{{11, 20}},
		Rate: &Rate{
			Since: second(1), Until: second(3), Increase: big.NewInt(20), PerSecond: 10, Exact: true,
		},
	})
}
