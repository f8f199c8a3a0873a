// The address sanitizer replaces malloc, and ends the process when memory runs out.
//go:build !asan

package metrichistory

import (
	"errors"
	"fmt"
	"os"
	"os/exec"
	"strings"
	"syscall"
	"testing"
)

func wantStopped(t *testing.T, err error) {
	t.Helper()
	if !errors.Is(err, ErrStopped) || errors.Is(err, ErrConfig) {
		t.Fatalf("got error %v, want %v", err, ErrStopped)
	}
}

// limitMemory lets the process take only this much more. What Go has taken depends on the machine.
func limitMemory(t *testing.T, more uint64) {
	status, err := os.ReadFile("/proc/self/status")
	wantError(t, err, nil)
	_, line, _ := strings.Cut(string(status), "VmData:")
	var kilobytes uint64
	_, err = fmt.Sscan(line, &kilobytes)
	wantError(t, err, nil)
	limit := kilobytes<<10 + more
	wantError(t, syscall.Setrlimit(syscall.RLIMIT_DATA, &syscall.Rlimit{Cur: limit, Max: limit}), nil)
}

func TestAProcessThatRunsOutOfMemoryIsNotToldOfABadConfig(t *testing.T) {
	if os.Getenv("RUN_OUT_OF_MEMORY") == "" {
		// Go can't survive running out itself, so it gets no reason to start a thread or collect garbage.
		child := exec.Command(os.Args[0], "-test.run=^"+t.Name()+"$")
		child.Env = append(os.Environ(), "RUN_OUT_OF_MEMORY=1", "GOMAXPROCS=1", "GOGC=off")
		if output, err := child.CombinedOutput(); err != nil {
			t.Fatalf("%v:\n%s", err, output)
		}
		return
	}

	saved, config := fourLatencies(t), DefaultConfig(Gauge)
	gauges := make([]*History, 0, 200)
	limitMemory(t, 220<<20)
	var err error
	for err == nil && len(gauges) < cap(gauges) {
		var gauge *History
		if gauge, err = New(config); err == nil {
			gauges = append(gauges, gauge)
		}
	}
	wantStopped(t, err)
	_, err = Restore(saved, config)
	wantStopped(t, err)

	for _, gauge := range gauges[len(gauges)-10:] {
		gauge.Close()
	}
	_, err = New(config)
	wantError(t, err, nil)
	restore(t, saved, config)
}
