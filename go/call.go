// This file makes a call into the library, and turns the ways that it can end into errors.

package metrichistory

// #cgo LDFLAGS: ${SRCDIR}/lib/libmetrichistory.a
// #include "lib/metrichistory.h"
import "C"

import (
	"embed"
	"fmt"
	"runtime"
	"unsafe"
)

// Go's build cache doesn't look at an archive in LDFLAGS. This makes it notice a new one, and
// has `go mod vendor` copy the library's files.
//
//go:embed lib/*.a lib/*.c lib/*.h
var _ embed.FS

// call gives ErrStopped if the library's call stopped, which frees all that its heap held. It stays on
// one thread, because the reason that a call stopped belongs to its thread.
func call(try func() C.metrichistory_TryStatus) error {
	runtime.LockOSThread()
	defer runtime.UnlockOSThread()
	if try() != C.metrichistory_RETURNED {
		return fmt.Errorf("%w: %s", ErrStopped, C.GoString(C.metrichistory_stopped()))
	}
	return nil
}

// payload reads what one of the library's variants holds, such as a call's result or its failure.
// In C, a variant is a kind and a union with no name. cgo calls that union anon0 and shows only its
// bytes, so the caller has to look at the kind, and name the type that goes with it.
func payload[Held, Union any](anon0 *Union) *Held { return (*Held)(unsafe.Pointer(anon0)) }

// errorFor never returns nil, so a case that the library gains later can't pass for a success.
func errorFor[Problem comparable](known map[Problem]error, problem Problem) error {
	if err, ok := known[problem]; ok {
		return err
	}
	return fmt.Errorf("metrichistory: the call was refused for an unknown reason, %v", problem)
}

// explained returns an error of this kind, with the message that the call writes.
func explained(kind error, explain func(*C.metrichistory_Text) C.metrichistory_TryStatus) error {
	var text C.metrichistory_Text
	if err := call(func() C.metrichistory_TryStatus { return explain(&text) }); err != nil {
		return err
	}
	return fmt.Errorf("%w: %s", kind, C.GoStringN(text.data, C.int(text.size)))
}
