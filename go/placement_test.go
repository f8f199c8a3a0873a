package metrichistory_test

import (
	"math/rand/v2"
	"slices"
	"testing"
	"time"

	. "metrichistory"
)

// cgo judges a pointer by the whole variable that it points into, so it matters what's kept beside
// a caller's slice.
var latency = struct {
	name  string
	edges [4]int64
}{"latency", [4]int64{1, 10, 100, 1000}}

func saveOfAFive(t *testing.T, config Config) []byte {
	t.Helper()
	history := newHistory(t, config)
	record(t, history, start, 5)
	return save(t, history)
}

func wantOneReading(t *testing.T, history *History, atMost ...int64) {
	t.Helper()
	figures := query(t, history, start, start.Add(time.Second)).Points[0].Figures
	wantEqual(t, figures.Count, int64(1))
	wantEqual(t, append([]int64(nil), figures.AtMost...), atMost)
}

func TestEdgesInAGlobalStructAreRestored(t *testing.T) {
	config := defaults(Gauge)
	config.Edges = latency.edges[:]
	saved := saveOfAFive(t, config)
	wantOneReading(t, restore(t, saved, config), 0, 1, 1, 1)
	config.Edges = latency.edges[1:3]
	wantOneReading(t, restore(t, saved, config), 1, 1)
	config.Edges = latency.edges[:0]
	wantOneReading(t, restore(t, saved, config))
}

func TestEdgesBesideTheirHistoryAreRestored(t *testing.T) {
	metric := &struct {
		edges   [4]int64
		history *History
	}{edges: latency.edges}
	config := defaults(Gauge)
	config.Edges = metric.edges[:]
	saved := saveOfAFive(t, config)
	for range 2 {
		metric.history = restore(t, saved, config)
		wantOneReading(t, metric.history, 0, 1, 1, 1)
	}
}

// A crowded has room for each list that a caller passes in, between pointers that aren't pinned.
type crowded struct {
	before      *int
	tiers       [4]Tier
	edges       [6]int64
	percentiles [3]float64
	save        [4000]byte
	after       *int
}

var globalCrowded crowded

// moved copies a list to somewhere in the room. Even an empty one points into it.
func moved[T any](random *rand.Rand, room, list []T) []T {
	room = room[random.IntN(len(room)-len(list)+1):]
	return room[:copy(room, list)]
}

// lifeOf makes, fills, saves, restores and queries a history, with lists that are where it's told.
func lifeOf(
	t *testing.T, config Config, percentiles []float64, place func(save []byte) []byte,
) (saved []byte, shape Shape, answers []Answer) {
	t.Helper()
	history := newHistory(t, config)
	last := config.Tiers[len(config.Tiers)-1]
	for back := range int64(10) {
		record(t, history, start.Add(-last.Keep/10*time.Duration(back)), back)
	}

	saved = save(t, history)
	shape, err := ReadShape(place(saved))
	wantError(t, err, nil)
	restored := restore(t, place(saved), config)
	wantEqual(t, save(t, restored), saved)
	from, to := start.Add(-last.Keep), start.Add(1)
	return saved, shape, []Answer{
		query(t, restored, from, to, percentiles...),
		queryStep(t, restored, from, to, last.Width, percentiles...),
	}
}

func TestNoCallCaresWhereItsListsAreKept(t *testing.T) {
	random := rand.New(rand.NewPCG(7, 8))
	for range 500 {
		config := drawConfig(random)
		percentiles := []float64{50, 0, 99.9}[:random.IntN(4)]
		wantSave, wantShape, wantAnswers := lifeOf(t, config, percentiles, slices.Clone)

		for _, room := range []*crowded{&globalCrowded, new(crowded), &make([]crowded, 20)[7]} {
			room.before, room.after = new(int), new(int)
			placed := config
			placed.Tiers = moved(random, room.tiers[:], config.Tiers)
			placed.Edges = moved(random, room.edges[:], config.Edges)
			saved, shape, answers := lifeOf(t, placed, moved(random, room.percentiles[:], percentiles),
				func(save []byte) []byte { return moved(random, room.save[:], save) })
			wantEqual(t, saved, wantSave)
			wantEqual(t, shape, wantShape)
			for at := range answers {
				wantSameAnswer(t, answers[at], wantAnswers[at])
			}
		}
	}
}
