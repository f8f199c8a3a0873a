// Package malloc lets tests watch and deny C's memory, which Go's own tools can't see. It needs glibc,
// and is a package because a test file can't use cgo.
package malloc

// #include <malloc.h>
import "C"

// InUse returns how many bytes have been allocated and not yet freed, by all threads.
func InUse() int64 {
	info := C.mallinfo2()
	return int64(info.uordblks + info.hblkhd)
}
