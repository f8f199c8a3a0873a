package metrichistory

// #include "lib/metrichistory.h"
import "C"

import (
	"errors"
	"fmt"
	"math"
	"runtime"
	"slices"
	"time"
	"unsafe"
)

var (
	// ErrUnreadable means that the bytes are cut short, lengthened, altered, of an unknown version, or
	// not a save at all.
	ErrUnreadable = errors.New("metrichistory: unreadable save")
	// ErrMismatch means that the save is sound, and needs another config. ReadShape tells which.
	ErrMismatch = errors.New("metrichistory: the config doesn't match the save")
)

// Shape is the part of a Config that a save remembers.
type Shape struct {
	Kind  Kind
	Tiers []Tier
	Edges []int64
}

// Save returns the history at one instant, as bytes that Restore reads on any machine and in any
// later release. It changes nothing. Queries run beside it, and Record waits for it.
func (h *History) Save() ([]byte, error) {
	heap, err := newHeap()
	if err != nil {
		return nil, err
	}
	defer freeHeap(heap)

	var save C.metrichistory_U8List
	if err := h.save(heap, &save); err != nil {
		return nil, err
	}
	return slices.Clone(unsafe.Slice((*byte)(save.data), save.size)), nil
}

func (h *History) save(heap *C.metrichistory_Heap, save *C.metrichistory_U8List) error {
	h.mutex.RLock()
	defer h.mutex.RUnlock()
	if h.state == nil {
		return ErrClosed
	}
	_, err := call(func() C.metrichistory_TryStatus {
		return C.metrichistory_try_History_save(heap, &h.state.history, save)
	})
	return err
}

// Restore makes a history with the readings of a save, and with just the memory of a new one.
//
// The config's Kind, and the number of its Tiers and their widths, have to be as saved. Each of its
// Edges has to be among the saved ones. A tier that keeps less folds or expires what's now too old
// for it, and one that keeps more grows into that as newer readings come.
//
// It gives the first of ErrConfig, ErrUnreadable and ErrMismatch that applies, or ErrStopped if the
// process runs out of memory.
func Restore(save []byte, config Config) (*History, error) {
	h, err := New(config)
	if err != nil {
		return nil, err
	}
	if err := h.restore(save, config); err != nil {
		h.Close()
		return nil, err
	}
	return h, nil
}

func (h *History) restore(save []byte, config Config) error {
	heap, err := newHeap()
	if err != nil {
		return err
	}
	defer freeHeap(heap)

	snapshot, _, err := decode(heap, save)
	if err != nil {
		return err
	}
	if err := adapt(heap, snapshot, config); err != nil {
		return err
	}
	_, err = call(func() C.metrichistory_TryStatus {
		return C.metrichistory_try_History_restore(&h.state.heap, &h.state.history, snapshot)
	})
	return err
}

// ReadShape returns a save's kind, tiers and edges without restoring it. It gives ErrUnreadable for
// just the bytes that Restore does.
func ReadShape(save []byte) (Shape, error) {
	heap, err := newHeap()
	if err != nil {
		return Shape{}, err
	}
	defer freeHeap(heap)

	_, shape, err := decode(heap, save)
	return shape, err
}

// decode returns a snapshot that lasts as long as the heap.
func decode(heap *C.metrichistory_Heap, save []byte) (*C.metrichistory_Snapshot, Shape, error) {
	input := C.metrichistory_Bytes{data: (*C.uint8_t)(unsafe.SliceData(save)), size: C.size_t(len(save))}
	var result C.metrichistory_SnapshotOrUnreadable
	if _, err := call(func() C.metrichistory_TryStatus {
		return C.metrichistory_try_decode(heap, input, &result)
	}); err != nil {
		return nil, Shape{}, err
	}
	if result.kind != C.metrichistory_SnapshotOrUnreadable_ok {
		problem := (*C.metrichistory_Unreadable)(unsafe.Pointer(&result.anon0))
		return nil, Shape{}, explained(ErrUnreadable, func(text *C.metrichistory_Text) C.metrichistory_TryStatus {
			return C.metrichistory_try_explain_unreadable(heap, problem, text)
		})
	}

	snapshot := (*C.metrichistory_Snapshot)(unsafe.Pointer(&result.anon0))
	shape, err := shapeOf(heap, snapshot)
	return snapshot, shape, err
}

func shapeOf(heap *C.metrichistory_Heap, snapshot *C.metrichistory_Snapshot) (Shape, error) {
	var from C.metrichistory_Shape
	if _, err := call(func() C.metrichistory_TryStatus {
		return C.metrichistory_try_Snapshot_shape(heap, snapshot, &from)
	}); err != nil {
		return Shape{}, err
	}

	shape := Shape{Kind: Gauge}
	if from.kind == C.metrichistory_Kind_counter {
		shape.Kind = Counter
	}
	shape.Edges = append(shape.Edges, unsafe.Slice((*int64)(from.edges.data), from.edges.size)...)
	for at, tier := range unsafe.Slice(from.tiers.data, from.tiers.size) {
		// The library allows 570 years, which no Config in Go can have given it.
		if int64(max(tier.width, tier.keep)) > math.MaxInt64/int64(time.Microsecond) {
			return Shape{}, fmt.Errorf("%w: tier %d is too long for a time.Duration", ErrUnreadable, at)
		}
		shape.Tiers = append(shape.Tiers, Tier{
			Width: time.Duration(tier.width) * time.Microsecond,
			Keep:  time.Duration(tier.keep) * time.Microsecond,
		})
	}
	return shape, nil
}

func adapt(heap *C.metrichistory_Heap, snapshot *C.metrichistory_Snapshot, config Config) error {
	var pinner runtime.Pinner
	defer pinner.Unpin()
	converted, err := convertConfig(config, &pinner)
	if err != nil {
		return err
	}

	var result C.metrichistory_NothingOrMismatch
	if _, err := call(func() C.metrichistory_TryStatus {
		return C.metrichistory_try_Snapshot_adapt(heap, snapshot, &converted, &result)
	}); err != nil {
		return err
	}
	if result.kind != C.metrichistory_NothingOrMismatch_ok {
		problem := (*C.metrichistory_Mismatch)(unsafe.Pointer(&result.anon0))
		return explained(ErrMismatch, func(text *C.metrichistory_Text) C.metrichistory_TryStatus {
			return C.metrichistory_try_explain_mismatch(heap, problem, text)
		})
	}
	return nil
}
