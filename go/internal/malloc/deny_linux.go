package malloc

// #cgo LDFLAGS: -Wl,--wrap=malloc -Wl,--wrap=calloc -Wl,--wrap=realloc
// #include <errno.h>
// #include <limits.h>
// #include <stdbool.h>
// #include <stddef.h>
//
// // How many more blocks this thread may have. It's negative once one has been denied.
// static _Thread_local long left = LONG_MAX;
//
// static long set_left(long blocks) {
//   long before = left;
//   left = blocks;
//   return before;
// }
// static bool denies(void) {
//   if (left-- > 0) return false;
//   errno = ENOMEM;
//   return true;
// }
//
// void *__real_malloc(size_t), *__real_calloc(size_t, size_t), *__real_realloc(void *, size_t);
// void *__wrap_malloc(size_t size) { return denies() ? NULL : __real_malloc(size); }
// void *__wrap_calloc(size_t count, size_t size) { return denies() ? NULL : __real_calloc(count, size); }
// void *__wrap_realloc(void *block, size_t size) { return denies() ? NULL : __real_realloc(block, size); }
import "C"

import "runtime"

// Deny runs the call, and lets it have only this many blocks from C's allocator. It says whether the
// call asked for more. Denying just one wouldn't do, since the library asks again for some.
func Deny(after int, call func()) (wasDenied bool) {
	runtime.LockOSThread()
	defer runtime.UnlockOSThread()
	C.set_left(C.long(after))
	defer func() { wasDenied = C.set_left(C.LONG_MAX) < 0 }()
	call()
	return
}
