package main

import (
	"bytes"
	"context"
	"errors"
	"os"
	"os/exec"
	"path/filepath"
	"slices"
	"testing"
	"time"

	"metrichistory"
)

// live plays one run of the daemon, which takes one reading.
func live(path string, kind metrichistory.Kind) {
	history := must(open(path, metrichistory.DefaultConfig(kind)))
	defer history.Close()
	check(history.Record(time.Now(), 1))
	check(store(path, history))
}

func TestReadingsOutliveRestartsAndASaveThatWasCutOff(t *testing.T) {
	path := filepath.Join(t.TempDir(), "history")
	live(path, metrichistory.Gauge)
	check(os.WriteFile(path+".new", bytes.Repeat([]byte("torn"), 1000), 0o600))

	stopped, stop := context.WithCancel(context.Background())
	stop()
	check(run(stopped, path))
	live(path, metrichistory.Gauge)
	if count := readingsIn(path); count != 2 {
		t.Fatalf("got %d readings, want 2", count)
	}
}

func TestEverySaveThatIsNotRestoredIsKept(t *testing.T) {
	path := filepath.Join(t.TempDir(), "history")
	check(os.WriteFile(path, []byte("not a save"), 0o600))
	live(path, metrichistory.Counter)
	want := []string{string(must(os.ReadFile(path))), "not a save"}
	live(path, metrichistory.Gauge)

	var kept []string
	for _, name := range must(filepath.Glob(path + ".unrestored-*")) {
		kept = append(kept, string(must(os.ReadFile(name))))
	}
	if slices.Sort(kept); !slices.Equal(kept, want) {
		t.Fatalf("kept %q, want %q", kept, want)
	}
}

func TestABadConfigOrAFailedStoreLeavesTheLastSave(t *testing.T) {
	path := filepath.Join(t.TempDir(), "history")
	live(path, metrichistory.Gauge)
	last := must(os.ReadFile(path))

	if _, err := open(path, metrichistory.Config{}); !errors.Is(err, metrichistory.ErrConfig) {
		t.Fatalf("got %v, want a bad config", err)
	}
	check(os.Mkdir(path+".new", 0o700))
	if store(path, must(metrichistory.New(metrichistory.DefaultConfig(metrichistory.Gauge)))) == nil {
		t.Fatal("a store that failed was reported as done")
	}
	if !bytes.Equal(must(os.ReadFile(path)), last) {
		t.Fatal("the last save changed")
	}
}

func TestTheDaemonReadsItsOptions(t *testing.T) {
	if os.Getenv("BE_THE_DAEMON") != "" {
		os.Args = []string{"daemon", "-confirm-leap", "-help"}
		main()
	}
	ctx, stop := context.WithTimeout(t.Context(), 30*time.Second)
	defer stop()
	daemon := exec.CommandContext(ctx, must(os.Executable()), "-test.run=^"+t.Name()+"$")
	daemon.Dir, daemon.Env = t.TempDir(), append(os.Environ(), "BE_THE_DAEMON=1")
	if usage, err := daemon.CombinedOutput(); err != nil || !bytes.Contains(usage, []byte("-confirm-leap")) {
		t.Fatalf("got error %v and %q, want its usage", err, usage)
	}
}
