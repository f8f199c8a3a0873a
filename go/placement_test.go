package metrichistory

import (
	"testing"
	"time"
)

// cgo judges a pointer by the whole variable that it points into, so it matters what's kept beside
// a caller's slice.
var latency = struct {
	name  string
	edges [4]int64
}{"latency", [4]int64{1, 10, 100, 1000}}

func configWithEdges(edges []int64) Config {
	config := configAt(Gauge, 0)
	config.Edges = edges
	return config
}

func saveOfAFive(t *testing.T, config Config) []byte {
	t.Helper()
	history, err := New(config)
	wantError(t, err, nil)
	defer history.Close()
	record(t, history, newYear, 5)
	return save(t, history)
}

func wantOneReading(t *testing.T, history *History, atMost ...int64) {
	t.Helper()
	figures := query(t, history, newYear, newYear.Add(time.Second)).Points[0].Figures
	wantEqual(t, figures.Count, int64(1))
	wantEqual(t, append([]int64(nil), figures.AtMost...), atMost)
}

func TestEdgesInAGlobalStructAreRestored(t *testing.T) {
	saved := saveOfAFive(t, configWithEdges(latency.edges[:]))
	wantOneReading(t, restore(t, saved, configWithEdges(latency.edges[:])), 0, 1, 1, 1)
	wantOneReading(t, restore(t, saved, configWithEdges(latency.edges[1:3])), 1, 1)
	wantOneReading(t, restore(t, saved, configWithEdges(latency.edges[:0])))
}

func TestEdgesBesideTheirHistoryAreRestored(t *testing.T) {
	metric := &struct {
		edges   [4]int64
		history *History
	}{edges: latency.edges}
	config := configWithEdges(metric.edges[:])
	saved := saveOfAFive(t, config)
	for range 2 {
		metric.history = restore(t, saved, config)
		wantOneReading(t, metric.history, 0, 1, 1, 1)
	}
}
