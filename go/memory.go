package metrichistory

// #include <stdlib.h>
// #include "lib/metrichistory.h"
//
// static _Thread_local bool was_denied;
//
// static void *noted(void *block) {
//   if (block == NULL) was_denied = true;
//   return block;
// }
// static void *allocate(size_t size) { return noted(malloc(size)); }
// static void *allocate_zeros(size_t size) { return noted(calloc(1, size)); }
// static void *resize(void *block, size_t size) { return noted(realloc(block, size)); }
//
// static void note_denials(void) {
//   static const metrichistory_Allocator allocator = {
//     .allocate = allocate, .allocate_zeros = allocate_zeros, .resize = resize, .release = free,
//   };
//   metrichistory_use_allocator(&allocator);
// }
// static void forget_denials(void) { was_denied = false; }
// static bool has_denial(void) { return was_denied; }
import "C"

// The library's status is the same whether a heap reaches its limit or the system has no memory to
// give. So its blocks come from an allocator that notes the second.
func init() { C.note_denials() }

// callNotingDenials is call, and also says whether the system denied it any memory.
func callNotingDenials(
	try func() C.metrichistory_TryStatus,
) (status C.metrichistory_TryStatus, wasDenied bool, err error) {
	status, err = call(func() C.metrichistory_TryStatus {
		C.forget_denials()
		defer func() { wasDenied = bool(C.has_denial()) }()
		return try()
	})
	return status, wasDenied, err
}
