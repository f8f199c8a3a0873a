// Package metrichistory keeps the history of one metric in a fixed amount of memory. It folds older
// readings into wider buckets, and answers range queries at the finest resolution still available.
//
// The logic is in the Stet library in lib/. This package converts its types and locks its calls.
package metrichistory

// #include "lib/metrichistory.h"
import "C"

import (
	"errors"
	"fmt"
	"runtime"
	"sync"
	"time"
)

var (
	ErrConfig          = errors.New("metrichistory: bad config")
	ErrTimeRange       = errors.New("metrichistory: the time is over 36,000 years from 1970")
	ErrFuture          = errors.New("metrichistory: the reading is more than MaxLead ahead of the clock")
	ErrLeap            = errors.New("metrichistory: the reading is more than MaxLeap after the newest one")
	ErrTooOld          = errors.New("metrichistory: the reading is older than the history keeps")
	ErrNegativeCounter = errors.New("metrichistory: a counter's reading can't be negative")
	ErrClosed          = errors.New("metrichistory: the history is closed")
	// ErrStopped means that the library ran out of memory or met a bug of its own.
	ErrStopped = errors.New("metrichistory: the call stopped")
)

var refusals = map[C.metrichistory_Refusal]error{
	C.metrichistory_Refusal_time_out_of_range: ErrTimeRange,
	C.metrichistory_Refusal_in_the_future:     ErrFuture,
	C.metrichistory_Refusal_too_old:           ErrTooOld,
	C.metrichistory_Refusal_negative_counter:  ErrNegativeCounter,
	C.metrichistory_Refusal_leap:              ErrLeap,
}

// History is the history of one metric. Make one with New or Restore. Any number of goroutines may
// use it.
//
// Goroutines that share a counter still have to take each reading's time and its value under one lock
// of their own. Otherwise a lower value can get a later time, and that's taken for a reset.
type History struct {
	now     func() time.Time
	mutex   sync.RWMutex
	state   *state // This is nil once the history is closed.
	cleanup runtime.Cleanup
}

// New makes an empty history, with all the memory that it will ever hold. If the history is within
// MaxBytes but the process has no memory for it, the error is ErrStopped, and not ErrConfig.
func New(config Config) (*History, error) {
	var pinner runtime.Pinner
	defer pinner.Unpin()
	converted, err := convertConfig(config, &pinner)
	if err != nil {
		return nil, err
	}
	return create(config, &converted)
}

// create is New for a config that's already converted.
func create(config Config, converted *C.metrichistory_Config) (*History, error) {
	state, err := newState()
	if err != nil {
		return nil, err
	}
	if err := build(state, converted, config.MaxBytes); err != nil {
		freeState(state)
		return nil, err
	}

	h := &History{now: config.Now, state: state}
	if h.now == nil {
		h.now = time.Now
	}
	h.cleanup = runtime.AddCleanup(h, freeState, state)
	return h, nil
}

// build makes an empty history in the state.
func build(state *state, config *C.metrichistory_Config, maxBytes uint64) error {
	var result C.metrichistory_HistoryOrConfigProblem
	isOverLimit, err := callWithin(&state.heap, maxBytes, func() C.metrichistory_TryStatus {
		return C.metrichistory_try_History_new(&state.heap, config, &result)
	})
	if isOverLimit {
		return fmt.Errorf("%w: it doesn't fit in MaxBytes, which is %d", ErrConfig, maxBytes)
	}
	if err != nil {
		return err
	}

	if result.kind == C.metrichistory_HistoryOrConfigProblem_ok {
		state.history = *payload[C.metrichistory_History](&result.anon0)
		return nil
	}

	problem := payload[C.metrichistory_ConfigProblem](&result.anon0)
	return explained(ErrConfig, func(text *C.metrichistory_Text) C.metrichistory_TryStatus {
		return C.metrichistory_try_explain_config(&state.heap, problem, text)
	})
}

// Record adds a reading to the bucket for its own time, however late it is. A reading that's refused
// changes nothing. After ErrStopped, the history is lost and closed.
//
// A counter's readings are put in order by their wall clock times alone. So if the clock steps back,
// they can show false resets and a huge increase, marked exact. To avoid that, skip its readings
// until the wall clock passes the last one that was recorded, as README.md shows. For the same
// reason, goroutines that share a counter have to take its time and its value under one lock.
func (h *History) Record(at time.Time, value int64) error {
	return h.record(at, value, false)
}

// RecordLeap is Record without the check of MaxLeap, for a daemon that knows that the time really
// passed. It lifts the limit for this reading alone. What the reading ages can't be brought back.
func (h *History) RecordLeap(at time.Time, value int64) error {
	return h.record(at, value, true)
}

func (h *History) record(at time.Time, value int64, mayLeap bool) error {
	micros, atOK := toMicros(at)
	now, nowOK := toMicros(h.now())
	if !atOK || !nowOK {
		return ErrTimeRange
	}
	nanos := C.int64_t(at.Nanosecond() % 1000)

	h.mutex.Lock()
	defer h.mutex.Unlock()
	if h.state == nil {
		return ErrClosed
	}

	var result C.metrichistory_NothingOrRefusal
	if err := call(func() C.metrichistory_TryStatus {
		return C.metrichistory_try_History_record(
			&h.state.heap, &h.state.history, micros, C.int64_t(value), now, nanos, C.bool(mayLeap), &result)
	}); err != nil {
		h.release() // A call that stops frees its heap, so nothing may read the history again.
		return err
	}
	if result.kind != C.metrichistory_NothingOrRefusal_ok {
		return errorFor(refusals, *payload[C.metrichistory_Refusal](&result.anon0))
	}
	return nil
}

// Bytes returns how much memory the history holds. That only changes when it's closed.
func (h *History) Bytes() uint64 {
	h.mutex.RLock()
	defer h.mutex.RUnlock()
	if h.state == nil {
		return 0
	}
	return uint64(h.state.heap.size)
}

// Close frees the history's memory now, which otherwise waits for the garbage collector.
func (h *History) Close() {
	h.mutex.Lock()
	defer h.mutex.Unlock()
	if h.state != nil {
		h.release()
	}
}

func (h *History) release() {
	h.cleanup.Stop()
	freeState(h.state)
	h.state = nil
}
