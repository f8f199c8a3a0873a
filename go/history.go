// Package metrichistory keeps the history of one metric in a fixed amount of memory. It folds older
// readings into wider buckets, and answers range queries at the finest resolution still available.
//
// The logic is in the Stet library in lib/. This package converts its types and locks its calls.
package metrichistory

// #cgo LDFLAGS: ${SRCDIR}/lib/libmetrichistory.a
// #include <stdlib.h>
// #include "lib/metrichistory.h"
//
// // The library keeps pointers to its heap, so this has to be in C's memory.
// typedef struct {
//   metrichistory_Heap heap;
//   metrichistory_History history;
// } state;
import "C"

import (
	"embed"
	"errors"
	"fmt"
	"runtime"
	"sync"
	"time"
	"unsafe"
)

// Go's build cache doesn't look at an archive in LDFLAGS. This makes it notice a new one, and
// has `go mod vendor` copy the library's files.
//
//go:embed lib/*.a lib/*.c lib/*.h
var _ embed.FS

var (
	ErrConfig          = errors.New("metrichistory: bad config")
	ErrTimeRange       = errors.New("metrichistory: the time is over 36,000 years from 1970")
	ErrFuture          = errors.New("metrichistory: the reading is more than MaxLead ahead of the clock")
	ErrLeap            = errors.New("metrichistory: the reading is more than MaxLeap after the newest one")
	ErrTooOld          = errors.New("metrichistory: the reading is older than the history keeps")
	ErrNegativeCounter = errors.New("metrichistory: a counter's reading can't be negative")
	ErrClosed          = errors.New("metrichistory: the history is closed")
	// ErrStopped means that the library ran out of memory or met a bug of its own.
	ErrStopped = errors.New("metrichistory: the call stopped")
)

var refusals = map[C.metrichistory_Refusal]error{
	C.metrichistory_Refusal_time_out_of_range: ErrTimeRange,
	C.metrichistory_Refusal_in_the_future:     ErrFuture,
	C.metrichistory_Refusal_too_old:           ErrTooOld,
	C.metrichistory_Refusal_negative_counter:  ErrNegativeCounter,
	C.metrichistory_Refusal_leap:              ErrLeap,
}

// errorFor never returns nil, so a case that the library gains later can't pass for a success.
func errorFor[Problem comparable](known map[Problem]error, problem Problem) error {
	if err, ok := known[problem]; ok {
		return err
	}
	return fmt.Errorf("metrichistory: the call was refused for an unknown reason, %v", problem)
}

// History is the history of one metric. Make one with New or Restore. Any number of goroutines may
// use it.
type History struct {
	now     func() time.Time
	mutex   sync.RWMutex
	state   *C.state // This is nil once the history is closed.
	cleanup runtime.Cleanup
}

// New makes an empty history, with all the memory that it will ever hold. If the history is within
// MaxBytes but the process has no memory for it, the error is ErrStopped, and not ErrConfig.
func New(config Config) (*History, error) {
	var pinner runtime.Pinner
	defer pinner.Unpin()
	converted, err := convertConfig(config, &pinner)
	if err != nil {
		return nil, err
	}

	state := (*C.state)(C.calloc(1, C.sizeof_state))
	if state == nil {
		return nil, fmt.Errorf("%w: out of memory", ErrStopped)
	}
	if err := build(state, &converted, config.MaxBytes); err != nil {
		freeState(state)
		return nil, err
	}

	h := &History{now: config.Now, state: state}
	if h.now == nil {
		h.now = time.Now
	}
	h.cleanup = runtime.AddCleanup(h, freeState, state)
	return h, nil
}

func convertConfig(config Config, pinner *runtime.Pinner) (C.metrichistory_Config, error) {
	converted := C.metrichistory_Config{max_lead: C.int64_t(config.MaxLead.Microseconds())}
	if config.MaxLead%time.Microsecond < 0 {
		converted.max_lead-- // It's rounded down, so that the library sees every negative lead.
	}

	switch config.Kind {
	case Gauge:
		converted.kind = C.metrichistory_Kind_gauge
	case Counter:
		converted.kind = C.metrichistory_Kind_counter
	default:
		return converted, fmt.Errorf("%w: there's no kind %d", ErrConfig, config.Kind)
	}

	if config.MaxLeap%time.Microsecond != 0 {
		return converted, fmt.Errorf("%w: MaxLeap isn't in whole microseconds", ErrConfig)
	}
	converted.max_leap = C.int64_t(config.MaxLeap.Microseconds())

	var tiers []C.metrichistory_Tier
	for at, tier := range config.Tiers {
		if tier.Width%time.Microsecond != 0 || tier.Keep%time.Microsecond != 0 {
			return converted, fmt.Errorf("%w: tier %d isn't in whole microseconds", ErrConfig, at)
		}
		tiers = append(tiers, C.metrichistory_Tier{
			width: C.int64_t(tier.Width.Microseconds()),
			keep:  C.int64_t(tier.Keep.Microseconds()),
		})
	}

	// The caller's slice may be part of a variable that has pointers, which cgo wouldn't let C reach.
	edges := make([]int64, len(config.Edges))
	copy(edges, config.Edges)

	converted.tiers.data, converted.tiers.size = unsafe.SliceData(tiers), C.size_t(len(tiers))
	converted.edges.data, converted.edges.size = (*C.int64_t)(unsafe.SliceData(edges)), C.size_t(len(edges))
	pinner.Pin(converted.tiers.data)
	pinner.Pin(converted.edges.data)
	return converted, nil
}

func build(state *C.state, config *C.metrichistory_Config, maxBytes uint64) error {
	state.heap.limit = C.size_t(maxBytes)
	var result C.metrichistory_HistoryOrConfigProblem
	status, wasDenied, err := callNotingDenials(func() C.metrichistory_TryStatus {
		return C.metrichistory_try_History_new(&state.heap, config, &result)
	})
	if status == C.metrichistory_OUT_OF_MEMORY && maxBytes != 0 && !wasDenied {
		return fmt.Errorf("%w: it doesn't fit in MaxBytes, which is %d", ErrConfig, maxBytes)
	}
	if err != nil {
		return err
	}

	state.heap.limit = 0
	if result.kind == C.metrichistory_HistoryOrConfigProblem_ok {
		state.history = *(*C.metrichistory_History)(unsafe.Pointer(&result.anon0))
		return nil
	}

	problem := (*C.metrichistory_ConfigProblem)(unsafe.Pointer(&result.anon0))
	return explained(ErrConfig, func(text *C.metrichistory_Text) C.metrichistory_TryStatus {
		return C.metrichistory_try_explain(&state.heap, problem, text)
	})
}

// Record adds a reading to the bucket for its own time, however late it is. A reading that's refused
// changes nothing. After ErrStopped, the history is lost and closed.
//
// A counter's readings are put in order by their wall clock times alone. So if the clock steps back,
// they can show false resets and a huge increase, marked exact. To avoid that, skip its readings
// until the wall clock passes the last one that was recorded, as README.md shows.
func (h *History) Record(at time.Time, value int64) error {
	return h.record(at, value, false)
}

// RecordLeap is Record without the check of MaxLeap, for a daemon that knows that the time really
// passed. It lifts the limit for this reading alone. What the reading ages can't be brought back.
func (h *History) RecordLeap(at time.Time, value int64) error {
	return h.record(at, value, true)
}

func (h *History) record(at time.Time, value int64, mayLeap bool) error {
	micros, atOK := toMicros(at)
	now, nowOK := toMicros(h.now())
	if !atOK || !nowOK {
		return ErrTimeRange
	}
	nanos := C.int64_t(at.Nanosecond() % 1000)

	h.mutex.Lock()
	defer h.mutex.Unlock()
	if h.state == nil {
		return ErrClosed
	}

	var result C.metrichistory_NothingOrRefusal
	if _, err := call(func() C.metrichistory_TryStatus {
		return C.metrichistory_try_History_record(
			&h.state.heap, &h.state.history, micros, C.int64_t(value), now, nanos, C.bool(mayLeap), &result)
	}); err != nil {
		h.release() // A call that stops frees its heap, so nothing may read the history again.
		return err
	}
	if result.kind != C.metrichistory_NothingOrRefusal_ok {
		return errorFor(refusals, *(*C.metrichistory_Refusal)(unsafe.Pointer(&result.anon0)))
	}
	return nil
}

// Bytes returns how much memory the history holds. That only changes when it's closed.
func (h *History) Bytes() uint64 {
	h.mutex.RLock()
	defer h.mutex.RUnlock()
	if h.state == nil {
		return 0
	}
	return uint64(h.state.heap.size)
}

// Close frees the history's memory now, which otherwise waits for the garbage collector.
func (h *History) Close() {
	h.mutex.Lock()
	defer h.mutex.Unlock()
	if h.state != nil {
		h.release()
	}
}

func (h *History) release() {
	h.cleanup.Stop()
	freeState(h.state)
	h.state = nil
}

func freeState(state *C.state) {
	C.metrichistory_free_heap(&state.heap)
	C.free(unsafe.Pointer(state))
}

// newHeap makes a heap for what one call needs, so that a history's own heap never changes.
func newHeap() (*C.metrichistory_Heap, error) {
	heap := (*C.metrichistory_Heap)(C.calloc(1, C.sizeof_metrichistory_Heap))
	if heap == nil {
		return nil, fmt.Errorf("%w: out of memory", ErrStopped)
	}
	return heap, nil
}

func freeHeap(heap *C.metrichistory_Heap) {
	C.metrichistory_free_heap(heap)
	C.free(unsafe.Pointer(heap))
}

// explained returns an error of this kind, with the message that the call writes.
func explained(kind error, explain func(*C.metrichistory_Text) C.metrichistory_TryStatus) error {
	var text C.metrichistory_Text
	if _, err := call(func() C.metrichistory_TryStatus { return explain(&text) }); err != nil {
		return err
	}
	return fmt.Errorf("%w: %s", kind, C.GoStringN(text.data, C.int(text.size)))
}

// call stays on one thread, because the reason that a call stopped belongs to its thread.
func call(try func() C.metrichistory_TryStatus) (C.metrichistory_TryStatus, error) {
	runtime.LockOSThread()
	defer runtime.UnlockOSThread()
	status := try()
	if status != C.metrichistory_RETURNED {
		return status, fmt.Errorf("%w: %s", ErrStopped, C.GoString(C.metrichistory_stopped()))
	}
	return status, nil
}

// toMicros rounds down. It refuses a time for which UnixMicro would wrap into the library's range.
func toMicros(t time.Time) (C.int64_t, bool) {
	const limit = 1 << 42
	return C.int64_t(t.UnixMicro()), -limit < t.Unix() && t.Unix() < limit
}
