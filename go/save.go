package metrichistory

// #include "lib/metrichistory.h"
import "C"

import (
	"errors"
	"fmt"
	"runtime"
	"slices"
	"unsafe"
)

var (
	// ErrUnreadable means that the bytes are cut short, lengthened, altered, of an unknown version, or
	// not a save at all.
	ErrUnreadable = errors.New("metrichistory: unreadable save")
	// ErrMismatch means that the save is sound, and needs another config. ReadShape tells which.
	ErrMismatch = errors.New("metrichistory: the config doesn't match the save")
)

// Shape is the part of a Config that a save remembers.
type Shape struct {
	Kind  Kind
	Tiers []Tier
	Edges []int64
}

// Save returns the history at one instant, as bytes that Restore reads on any machine and in any
// later release. It changes nothing. Queries run beside it, and Record waits for it.
func (h *History) Save() ([]byte, error) {
	heap, err := newHeap()
	if err != nil {
		return nil, err
	}
	defer freeHeap(heap)

	var save C.metrichistory_U8List
	if err := h.saveUnderLock(heap, &save); err != nil {
		return nil, err
	}
	return slices.Clone(unsafe.Slice((*byte)(save.data), save.size)), nil
}

func (h *History) saveUnderLock(heap *C.metrichistory_Heap, save *C.metrichistory_U8List) error {
	h.mutex.RLock()
	defer h.mutex.RUnlock()
	if h.state == nil {
		return ErrClosed
	}
	return call(func() C.metrichistory_TryStatus {
		return C.metrichistory_try_History_save(heap, &h.state.history, save)
	})
}

// Restore makes a history with the readings of a save, and with just the memory of a new one.
//
// The config's Kind, and the number of its Tiers and their widths, have to be as saved. Each of its
// Edges has to be among the saved ones. A tier that keeps less folds or expires what's now too old
// for it, and one that keeps more grows into that as newer readings come.
//
// It gives the first of ErrConfig, ErrUnreadable and ErrMismatch that applies, or ErrStopped if the
// process runs out of memory.
func Restore(save []byte, config Config) (*History, error) {
	var pinner runtime.Pinner
	defer pinner.Unpin()
	converted, err := convertConfig(config, &pinner)
	if err != nil {
		return nil, err
	}
	h, err := create(config, &converted)
	if err != nil {
		return nil, err
	}
	if err := h.restore(save, &converted); err != nil {
		h.Close()
		return nil, err
	}
	return h, nil
}

func (h *History) restore(save []byte, config *C.metrichistory_Config) error {
	heap, err := newHeap()
	if err != nil {
		return err
	}
	defer freeHeap(heap)

	decoded, err := decode(heap, save)
	if err != nil {
		return err
	}
	if err := adapt(heap, decoded.snapshot, config); err != nil {
		return err
	}
	return call(func() C.metrichistory_TryStatus {
		return C.metrichistory_try_History_restore(&h.state.heap, &h.state.history, decoded.snapshot)
	})
}

// ReadShape returns a save's kind, tiers and edges without restoring it. It gives ErrUnreadable for
// just the bytes that Restore does.
func ReadShape(save []byte) (Shape, error) {
	heap, err := newHeap()
	if err != nil {
		return Shape{}, err
	}
	defer freeHeap(heap)

	decoded, err := decode(heap, save)
	if err != nil {
		return Shape{}, err
	}
	return convertShape(decoded.shape), nil
}

// A decodedSave lasts as long as the heap that it was decoded on.
type decodedSave struct {
	snapshot *C.metrichistory_Snapshot
	shape    C.metrichistory_Shape
}

// decode has every check that gives ErrUnreadable, so that Restore and ReadShape agree. The last is
// of the save's tiers, so it gets the shape even for Restore, since Go can't see into a snapshot.
func decode(heap *C.metrichistory_Heap, save []byte) (decodedSave, error) {
	input := C.metrichistory_Bytes{data: (*C.uint8_t)(unsafe.SliceData(save)), size: C.size_t(len(save))}
	var result C.metrichistory_SnapshotOrUnreadable
	if err := call(func() C.metrichistory_TryStatus {
		return C.metrichistory_try_decode(heap, input, &result)
	}); err != nil {
		return decodedSave{}, err
	}
	if result.kind != C.metrichistory_SnapshotOrUnreadable_ok {
		problem := payload[C.metrichistory_Unreadable](&result.anon0)
		return decodedSave{}, explained(ErrUnreadable, func(text *C.metrichistory_Text) C.metrichistory_TryStatus {
			return C.metrichistory_try_explain_unreadable(heap, problem, text)
		})
	}

	snapshot := payload[C.metrichistory_Snapshot](&result.anon0)
	var shape C.metrichistory_Shape
	if err := call(func() C.metrichistory_TryStatus {
		return C.metrichistory_try_Snapshot_shape(heap, snapshot, &shape)
	}); err != nil {
		return decodedSave{}, err
	}
	return decodedSave{snapshot, shape}, checkTierLengths(shape)
}

// The library allows tiers of 570 years, which no Config in Go can have given it.
func checkTierLengths(shape C.metrichistory_Shape) error {
	for at, tier := range unsafe.Slice(shape.tiers.data, shape.tiers.size) {
		if !fitsDuration(max(tier.width, tier.keep)) {
			return fmt.Errorf("%w: tier %d is too long for a time.Duration", ErrUnreadable, at)
		}
	}
	return nil
}

func adapt(
	heap *C.metrichistory_Heap, snapshot *C.metrichistory_Snapshot, config *C.metrichistory_Config,
) error {
	var result C.metrichistory_NothingOrMismatch
	if err := call(func() C.metrichistory_TryStatus {
		return C.metrichistory_try_Snapshot_adapt(heap, snapshot, config, &result)
	}); err != nil {
		return err
	}
	if result.kind != C.metrichistory_NothingOrMismatch_ok {
		problem := payload[C.metrichistory_Mismatch](&result.anon0)
		return explained(ErrMismatch, func(text *C.metrichistory_Text) C.metrichistory_TryStatus {
			return C.metrichistory_try_explain_mismatch(heap, problem, text)
		})
	}
	return nil
}
