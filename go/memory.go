// This file owns the C memory that the library uses. Every call into it is given a heap, which
// records the blocks that the call allocates, and frees them all together.

package metrichistory

// #include <stdlib.h>
// #include "lib/metrichistory.h"
//
// typedef struct {
//   metrichistory_Heap heap;
//   metrichistory_History history;
// } state;
//
// static _Thread_local bool was_denied;
//
// static void *noted(void *block) {
//   if (block == NULL) was_denied = true;
//   return block;
// }
// static void *allocate(size_t size) { return noted(malloc(size)); }
// static void *allocate_zeros(size_t size) { return noted(calloc(1, size)); }
// static void *resize(void *block, size_t size) { return noted(realloc(block, size)); }
//
// static void note_denials(void) {
//   static const metrichistory_Allocator allocator = {
//     .allocate = allocate, .allocate_zeros = allocate_zeros, .resize = resize, .release = free,
//   };
//   metrichistory_use_allocator(&allocator);
// }
// static void forget_denials(void) { was_denied = false; }
// static bool has_denial(void) { return was_denied; }
import "C"

import (
	"fmt"
	"unsafe"
)

// A state is a history and the heap that holds its buckets. The library keeps pointers to a heap, so
// each has to be in C's memory.
type state = C.state

func newState() (*state, error) {
	made := (*state)(C.calloc(1, C.sizeof_state))
	if made == nil {
		return nil, fmt.Errorf("%w: out of memory", ErrStopped)
	}
	return made, nil
}

func freeState(state *state) {
	C.metrichistory_free_heap(&state.heap)
	C.free(unsafe.Pointer(state))
}

// newHeap makes a heap for what one call needs, so that a history's own heap never changes.
func newHeap() (*C.metrichistory_Heap, error) {
	heap := (*C.metrichistory_Heap)(C.calloc(1, C.sizeof_metrichistory_Heap))
	if heap == nil {
		return nil, fmt.Errorf("%w: out of memory", ErrStopped)
	}
	return heap, nil
}

func freeHeap(heap *C.metrichistory_Heap) {
	C.metrichistory_free_heap(heap)
	C.free(unsafe.Pointer(heap))
}

// The library's status is the same whether a heap reaches its limit or the system has no memory to
// give. So its blocks come from an allocator that notes the second.
func init() { C.note_denials() }

// callWithin is call, on a heap that may hold at most this many bytes, where zero means no limit. If
// the call stops, it also says whether that limit was the reason, and not the system.
func callWithin(
	heap *C.metrichistory_Heap, limit uint64, try func() C.metrichistory_TryStatus,
) (isOverLimit bool, err error) {
	heap.limit = C.size_t(limit)
	err = call(func() C.metrichistory_TryStatus {
		C.forget_denials()
		status := try()
		isOverLimit = status == C.metrichistory_OUT_OF_MEMORY && limit != 0 && !bool(C.has_denial())
		return status
	})

	// The limit is for this call alone. A bad config's message is written on the same heap, and a tiny
	// limit mustn't hide it. A history needs none once it's made, since it never allocates again.
	heap.limit = 0
	return isOverLimit, err
}
