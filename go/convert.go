// This file converts values between Go's types and the library's.

package metrichistory

// #include "lib/metrichistory.h"
import "C"

import (
	"fmt"
	"math"
	"math/big"
	"runtime"
	"slices"
	"time"
	"unsafe"
)

// convertConfig returns a config that C may read until the pinner is unpinned. It only refuses what
// the library wouldn't be able to see.
func convertConfig(config Config, pinner *runtime.Pinner) (C.metrichistory_Config, error) {
	converted := C.metrichistory_Config{max_lead: C.int64_t(config.MaxLead.Microseconds())}
	if config.MaxLead%time.Microsecond < 0 {
		converted.max_lead-- // It's rounded down, so that the library sees every negative lead.
	}

	switch config.Kind {
	case Gauge:
		converted.kind = C.metrichistory_Kind_gauge
	case Counter:
		converted.kind = C.metrichistory_Kind_counter
	default:
		return converted, fmt.Errorf("%w: there's no kind %d", ErrConfig, config.Kind)
	}

	if config.MaxLeap%time.Microsecond != 0 {
		return converted, fmt.Errorf("%w: MaxLeap isn't in whole microseconds", ErrConfig)
	}
	converted.max_leap = C.int64_t(config.MaxLeap.Microseconds())

	var tiers []C.metrichistory_Tier
	for at, tier := range config.Tiers {
		if tier.Width%time.Microsecond != 0 || tier.Keep%time.Microsecond != 0 {
			return converted, fmt.Errorf("%w: tier %d isn't in whole microseconds", ErrConfig, at)
		}
		tiers = append(tiers, C.metrichistory_Tier{
			width: C.int64_t(tier.Width.Microseconds()),
			keep:  C.int64_t(tier.Keep.Microseconds()),
		})
	}

	// The caller's slice may be part of a variable that has pointers, which cgo wouldn't let C reach.
	edges := make([]int64, len(config.Edges))
	copy(edges, config.Edges)

	converted.tiers.data, converted.tiers.size = unsafe.SliceData(tiers), C.size_t(len(tiers))
	converted.edges.data, converted.edges.size = (*C.int64_t)(unsafe.SliceData(edges)), C.size_t(len(edges))
	pinner.Pin(converted.tiers.data)
	pinner.Pin(converted.edges.data)
	return converted, nil
}

func convertShape(from C.metrichistory_Shape) Shape {
	shape := Shape{Kind: Gauge}
	if from.kind == C.metrichistory_Kind_counter {
		shape.Kind = Counter
	}
	shape.Edges = append(shape.Edges, unsafe.Slice((*int64)(from.edges.data), from.edges.size)...)
	for _, tier := range unsafe.Slice(from.tiers.data, from.tiers.size) {
		shape.Tiers = append(shape.Tiers, Tier{Width: toDuration(tier.width), Keep: toDuration(tier.keep)})
	}
	return shape
}

// toMicros rounds down. It refuses a time for which UnixMicro would wrap into the library's range.
func toMicros(t time.Time) (C.int64_t, bool) {
	const limit = 1 << 42
	return C.int64_t(t.UnixMicro()), -limit < t.Unix() && t.Unix() < limit
}

func fromMicros(micros C.int64_t) time.Time { return time.UnixMicro(int64(micros)).UTC() }

func fitsDuration(micros C.int64_t) bool {
	return int64(micros) <= math.MaxInt64/int64(time.Microsecond)
}

func toDuration(micros C.int64_t) time.Duration { return time.Duration(micros) * time.Microsecond }

// quantilesAround returns the nearest millionths at or below a percentile, and at or above it.
func quantilesAround(percentile float64) (below, above C.int64_t) {
	nearest := math.Round(percentile * 1e4)
	below, above = C.int64_t(nearest), C.int64_t(nearest)
	// Dividing gives just the float that 0.57 is, where 0.57 * 1e4 isn't a whole number.
	if nearest/1e4 > percentile {
		below--
	} else if nearest/1e4 < percentile {
		above++
	}
	return below, above
}

func convertPoint(from C.metrichistory_Point) Point {
	point := Point{Start: fromMicros(from.start), End: fromMicros(from.end)}
	switch from.content.kind {
	case C.metrichistory_Content_missing:
		point.Status = Missing
	case C.metrichistory_Content_expired:
		point.Status = Expired
	case C.metrichistory_Content_readings:
		point.Status = Present
		point.Figures = convertFigures(payload[C.metrichistory_Figures](&from.content.anon0))
	}
	return point
}

func convertFigures(from *C.metrichistory_Figures) *Figures {
	atMost := from.histogram.at_most
	figures := &Figures{
		Count:    int64(from.summary.count),
		Min:      int64(from.summary.min),
		Max:      int64(from.summary.max),
		Total:    fromI128(from.summary.total),
		Earliest: fromMicros(from.summary.earliest),
		Latest:   fromMicros(from.summary.latest),
		AtMost:   slices.Clone(unsafe.Slice((*int64)(atMost.data), atMost.size)),
	}
	for pair := range slices.Chunk(unsafe.Slice(from.percentiles.data, from.percentiles.size), 2) {
		figures.Percentiles = append(figures.Percentiles, Bounds{int64(pair[0].low), int64(pair[1].high)})
	}
	if from.rate.is_some {
		figures.Rate = convertRate(from.rate.value)
	}
	return figures
}

func convertRate(from C.metrichistory_Rate) *Rate {
	rate := &Rate{
		Since:     fromMicros(from.since),
		Until:     fromMicros(from.until),
		Increase:  fromI128(from.growth.increase),
		Resets:    int64(from.growth.resets),
		PerSecond: math.NaN(),
		Exact:     bool(from.growth.is_exact),
	}
	if from.per_second.is_some {
		rate.PerSecond = float64(from.per_second.value)
	}
	return rate
}

func fromI128(n C.metrichistory_I128) *big.Int {
	result := big.NewInt(int64(n.high))
	return result.Lsh(result, 64).Add(result, new(big.Int).SetUint64(uint64(n.low)))
}
