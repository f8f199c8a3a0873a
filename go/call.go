// This file makes a call into the library, and turns the ways that it can end into errors.

package metrichistory

// #cgo LDFLAGS: ${SRCDIR}/lib/libmetrichistory.a
// #include "lib/metrichistory.h"
import "C"

import (
	"embed"
	"fmt"
	"runtime"
)

// Go's build cache doesn't look at an archive in LDFLAGS. This makes it notice a new one, and
// has `go mod vendor` copy the library's files.
//
//go:embed lib/*.a lib/*.c lib/*.h
var _ embed.FS

// call stays on one thread, because the reason that a call stopped belongs to its thread.
func call(try func() C.metrichistory_TryStatus) (C.metrichistory_TryStatus, error) {
	runtime.LockOSThread()
	defer runtime.UnlockOSThread()
	status := try()
	if status != C.metrichistory_RETURNED {
		return status, fmt.Errorf("%w: %s", ErrStopped, C.GoString(C.metrichistory_stopped()))
	}
	return status, nil
}

// errorFor never returns nil, so a case that the library gains later can't pass for a success.
func errorFor[Problem comparable](known map[Problem]error, problem Problem) error {
	if err, ok := known[problem]; ok {
		return err
	}
	return fmt.Errorf("metrichistory: the call was refused for an unknown reason, %v", problem)
}

// explained returns an error of this kind, with the message that the call writes.
func explained(kind error, explain func(*C.metrichistory_Text) C.metrichistory_TryStatus) error {
	var text C.metrichistory_Text
	if _, err := call(func() C.metrichistory_TryStatus { return explain(&text) }); err != nil {
		return err
	}
	return fmt.Errorf("%w: %s", kind, C.GoStringN(text.data, C.int(text.size)))
}
