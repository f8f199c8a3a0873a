package metrichistory_test

import (
	"math/big"
	"math/rand/v2"
	"strconv"
	"testing"
	"time"

	. "metrichistory"
)

// trueRank is the nearest rank of a percentile as its caller would write it, with no rounding.
func trueRank(percentile float64, count int64) int64 {
	share, _ := new(big.Rat).SetString(strconv.FormatFloat(percentile, 'f', -1, 64))
	share.Mul(share, big.NewRat(count, 100))
	rank := int64(1)
	for big.NewRat(rank, 1).Cmp(share) < 0 {
		rank++
	}
	return rank
}

// The readings are 1, 2, 3 and so on, with an edge at each, so bounds that are one rank out show.
// That's likeliest near a percentile where the rank changes, so that's where they're drawn.
func TestEveryPercentileIsWithinItsBounds(t *testing.T) {
	random := rand.New(rand.NewPCG(3, 4))
	config := defaults(Gauge)
	config.Tiers, config.Edges = []Tier{{time.Hour, time.Hour}}, nil
	for edge := range int64(50) {
		config.Edges = append(config.Edges, edge+1)
	}
	history := newHistory(t, config)

	for _, count := range config.Edges {
		record(t, history, start, count)
		var percentiles []float64
		for range 100 {
			change := 100 * float64(random.Int64N(count+1)) / float64(count)
			near := min(max(change+random.NormFloat64()*1e-4, 0), 100)
			short, _ := strconv.ParseFloat(strconv.FormatFloat(near, 'f', 4, 64), 64)
			percentiles = append(percentiles, short, near, change)
		}

		found := query(t, history, start, second(1), percentiles...).Points[0].Figures.Percentiles
		wantEqual(t, len(found), len(percentiles))
		for at, bounds := range found {
			want := trueRank(percentiles[at], count)
			widest := int64(1)
			if isShort := at%3 == 0; isShort {
				widest = 0
			}
			if want < bounds.Low || bounds.High < want || bounds.High-bounds.Low > widest {
				t.Fatalf("percentile %v of %d is %d, but its bounds are %v", percentiles[at], count, want, bounds)
			}
		}
	}
}

// With a million readings, each ten-thousandth of a percent has a rank of its own.
func TestPercentilesGoByMillionths(t *testing.T) {
	ranks := map[float64]Bounds{
		50.00004: {500_000, 500_001},
		50.00006: {500_000, 500_001},
		99.99:    {999_900, 999_900},
		0.57:     {5_700, 5_700}, // As floats, 0.57 * 1e4 is a little under 5700,
		0.07:     {700, 700},     // and 0.07 * 1e4 is a little over 700.
	}
	config := defaults(Gauge)
	config.Tiers, config.Edges = []Tier{{time.Hour, time.Hour}}, nil
	for _, rank := range ranks {
		config.Edges = append(config.Edges, rank.Low-1, rank.Low, rank.High)
	}
	history := newHistory(t, config)
	for value := range int64(1_000_000) {
		if err := history.Record(start, value+1); err != nil {
			t.Fatal(err)
		}
	}

	for percentile, rank := range ranks {
		figures := query(t, history, start, second(1), percentile).Points[0].Figures
		wantEqual(t, figures.Percentiles, []Bounds{rank})
	}
}

func TestAPercentileWithManyDecimalsIsWithinItsBounds(t *testing.T) {
	history := newHistory(t, defaults(Gauge))
	record(t, history, start, 1, 10, 1000)
	for percentile, want := range map[float64]int64{66.66666: 10, 33.33334: 10} {
		bounds := query(t, history, start, second(1), percentile).Points[0].Figures.Percentiles[0]
		if want < bounds.Low || bounds.High < want {
			t.Errorf("percentile %v is %d, but its bounds are %v", percentile, want, bounds)
		}
	}
}
