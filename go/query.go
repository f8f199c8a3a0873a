package metrichistory

// #include "lib/metrichistory.h"
import "C"

import (
	"errors"
	"fmt"
	"math/big"
	"time"
	"unsafe"
)

var (
	ErrEmptyRange = errors.New("metrichistory: a range has to end after it starts")
	ErrPercentile = errors.New("metrichistory: a percentile has to be from 0 to 100")
	ErrStep       = errors.New("metrichistory: bad step")
)

var queryProblems = map[C.metrichistory_QueryProblem]error{
	C.metrichistory_QueryProblem_time_out_of_range: ErrTimeRange,
	C.metrichistory_QueryProblem_empty_range:       ErrEmptyRange,
	C.metrichistory_QueryProblem_bad_step: fmt.Errorf(
		"%w: it has to be a positive whole number of microseconds", ErrStep),
}

// An Answer's points follow one another with no holes. They cover the range that was asked for,
// widened to multiples of the Resolution.
type Answer struct {
	Resolution time.Duration
	Points     []Point
}

// A Point covers the times from Start up to, but not including, End. One that's Present is as wide
// as the answer's Resolution. A gap is one point, however long it is.
type Point struct {
	Start, End time.Time
	Status     Status
	// Figures is nil in a gap, so that a gap can't be plotted as zero by mistake.
	Figures *Figures
}

// Status says whether a point has readings, and if not, why.
type Status string

const (
	Present Status = "present"
	// Missing means that no reading was recorded.
	Missing Status = "missing"
	// Expired covers the time from the first to the last of the readings that have aged out.
	// That includes the whole of a step in which only some have.
	Expired Status = "expired"
)

// Figures describe the readings in a point. For a counter, all but Rate are about its raw readings.
type Figures struct {
	Count, Min, Max int64
	// Total is exact, and may not fit in an int64.
	Total *big.Int
	// Earliest and Latest are the times of the first and last readings.
	Earliest, Latest time.Time
	// AtMost[i] is how many readings were at most Config.Edges[i].
	AtMost []int64
	// Percentiles has bounds for each percentile that was asked for.
	Percentiles []Bounds
	// Rate is nil for a gauge.
	Rate *Rate
}

// Mean returns Total divided by Count.
func (f *Figures) Mean() float64 {
	mean, _ := new(big.Rat).SetFrac(f.Total, big.NewInt(f.Count)).Float64()
	return mean
}

// Bounds include both ends.
type Bounds struct {
	Low, High int64
}

// Rate is a counter's growth from the last reading before a point to the last one in it. So after a
// gap, Since is before the gap.
type Rate struct {
	Since, Until time.Time
	Increase     *big.Int
	Resets       int64
	// PerSecond is never negative. It's NaN if Since equals Until, as for the very first reading.
	// In JSON, that's null.
	PerSecond float64
	// If Exact is false, Increase, Resets and PerSecond are lower bounds, which can be far too low if
	// the counter reset. Either a late reading came between two others in a bucket, or one was left
	// out because it was lower than one with the same time that arrived before it.
	Exact bool
}

// Query describes the times from start up to, but not including, end. Percentiles go from 0 to 100,
// and follow the nearest-rank definition. One with more than four decimal places gets bounds that
// cover the nearest four-place percentile on each side of it.
func (h *History) Query(start, end time.Time, percentiles ...float64) (Answer, error) {
	return h.checkAndQuery(start, end, nil, percentiles)
}

// QueryStep is Query with points that are a step wide, and begin at multiples of the step from 1970
// in UTC. If a bucket has readings on both sides of such a multiple, they can't be told apart, so the
// step is rounded up to a multiple of a tier's Width. The answer's Resolution is the width it used.
//
// It returns ErrStep unless the step is a positive whole number of microseconds, or if rounding it up
// overflows a time.Duration. Any other error comes first.
func (h *History) QueryStep(
	start, end time.Time, step time.Duration, percentiles ...float64,
) (Answer, error) {
	micros := C.int64_t(step.Microseconds())
	if step%time.Microsecond != 0 {
		micros = 0 // The library refuses this, but only once it has checked the range.
	}
	return h.checkAndQuery(start, end, &micros, percentiles)
}

// checkAndQuery checks and converts a query's arguments, asks the library, and converts its answer.
// The step is in microseconds, or nil if there's none.
func (h *History) checkAndQuery(
	start, end time.Time, step *C.int64_t, percentiles []float64,
) (Answer, error) {
	// Round(0) drops the monotonic reading, since a history's times are those of the wall clock.
	if !end.Round(0).After(start) {
		return Answer{}, ErrEmptyRange
	}
	first, firstOK := toMicros(start)
	last, lastOK := toMicros(end.Add(-time.Nanosecond))
	if !firstOK || !lastOK {
		return Answer{}, ErrTimeRange
	}

	// Each percentile is asked for as a pair of quantiles, whose bounds convertFigures joins.
	var quantiles []C.int64_t
	for _, percentile := range percentiles {
		if !(0 <= percentile && percentile <= 100) {
			return Answer{}, ErrPercentile
		}
		below, above := quantilesAround(percentile)
		quantiles = append(quantiles, below, above)
	}

	// The answer has a heap of its own, so queries can run side by side, and can't harm the history.
	heap, err := newHeap()
	if err != nil {
		return Answer{}, err
	}
	defer freeHeap(heap)

	answer, err := h.queryUnderLock(heap, first, last+1, step, quantiles)
	if err != nil {
		return Answer{}, err
	}
	if step != nil && !fitsDuration(answer.resolution) {
		return Answer{}, fmt.Errorf("%w: it splits a bucket, and is too long to round up", ErrStep)
	}
	points := make([]Point, answer.points.size)
	for at, point := range unsafe.Slice(answer.points.data, answer.points.size) {
		points[at] = convertPoint(point)
	}
	return Answer{toDuration(answer.resolution), points}, nil
}

// queryUnderLock is the only part of a query that reads the history, so Record waits for no other.
// Its answer lasts as long as the heap.
func (h *History) queryUnderLock(
	heap *C.metrichistory_Heap, start, end C.int64_t, step *C.int64_t, quantiles []C.int64_t,
) (*C.metrichistory_Answer, error) {
	h.mutex.RLock()
	defer h.mutex.RUnlock()
	if h.state == nil {
		return nil, ErrClosed
	}

	asked := C.metrichistory_IntSlice{data: unsafe.SliceData(quantiles), size: C.size_t(len(quantiles))}
	var result C.metrichistory_AnswerOrQueryProblem
	if err := call(func() C.metrichistory_TryStatus {
		if step != nil {
			return C.metrichistory_try_History_query_step(
				heap, &h.state.history, start, end, *step, asked, &result)
		}
		return C.metrichistory_try_History_query(heap, &h.state.history, start, end, asked, &result)
	}); err != nil {
		return nil, err
	}
	if result.kind != C.metrichistory_AnswerOrQueryProblem_ok {
		problem := *payload[C.metrichistory_QueryProblem](&result.anon0)
		return nil, errorFor(queryProblems, problem)
	}
	return payload[C.metrichistory_Answer](&result.anon0), nil
}
