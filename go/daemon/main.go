// Command daemon keeps a history of its own goroutines across restarts.
package main

import (
	"context"
	"errors"
	"flag"
	"io/fs"
	"log"
	"os"
	"os/signal"
	"path/filepath"
	"runtime"
	"syscall"
	"time"

	"metrichistory"
)

var confirmLeap = flag.Bool("confirm-leap", false,
	"record the first reading even if it's a leap; check the clock first, and don't leave this on")

var clock = time.Now // Tests replace this.

func main() {
	flag.Parse()
	ctx, stop := signal.NotifyContext(context.Background(), os.Interrupt, syscall.SIGTERM)
	defer stop()
	if err := run(ctx, "goroutines.history"); err != nil {
		log.Fatal(err)
	}
}

func run(ctx context.Context, path string) error {
	config := metrichistory.DefaultConfig(metrichistory.Gauge)
	config.Now = clock
	history, err := open(path, config)
	if err != nil {
		return err
	}
	defer history.Close()

	record := history.Record
	if *confirmLeap {
		record = history.RecordLeap
	}

	readings, saves := time.Tick(10*time.Second), time.Tick(5*time.Minute)
	for {
		select {
		case <-readings:
			err = record(clock(), int64(runtime.NumGoroutine()))
			record = history.Record // Only the first reading is ever confirmed.
		case <-saves:
			err = store(path, history)
		case <-ctx.Done():
			return store(path, history)
		}
		if errors.Is(err, metrichistory.ErrLeap) {
			log.Printf("%v: check the clock, and if it's right, restart with -confirm-leap", err)
		} else if err != nil {
			log.Print(err)
		}
	}
}

// open restores the save at path. It only starts afresh if there's none, or once it's set aside.
func open(path string, config metrichistory.Config) (*metrichistory.History, error) {
	save, err := os.ReadFile(path)
	if errors.Is(err, fs.ErrNotExist) {
		return metrichistory.New(config)
	}
	if err != nil {
		return nil, err
	}

	history, problem := metrichistory.Restore(save, config)
	if !errors.Is(problem, metrichistory.ErrUnreadable) && !errors.Is(problem, metrichistory.ErrMismatch) {
		return history, problem // Any other error isn't the save's fault, so it stays where it is.
	}

	// The name is a new one, so that an earlier save that was set aside isn't overwritten either.
	aside, err := os.CreateTemp(filepath.Dir(path), filepath.Base(path)+".unrestored-*")
	if err != nil {
		return nil, err
	}
	aside.Close()
	if err := rename(path, aside.Name()); err != nil {
		return nil, err
	}
	log.Printf("%v, so it's now at %s", problem, aside.Name())
	return metrichistory.New(config)
}

// store only replaces the last save once all of the new one is on the disk.
func store(path string, history *metrichistory.History) error {
	save, err := history.Save()
	if err != nil {
		return err
	}
	file, err := os.Create(path + ".new")
	if err != nil {
		return err
	}
	_, err = file.Write(save)
	if err := errors.Join(err, file.Sync(), file.Close()); err != nil {
		return err
	}
	return rename(file.Name(), path)
}

// rename syncs the folder, so that the new name survives a power cut.
func rename(from, to string) error {
	if err := os.Rename(from, to); err != nil {
		return err
	}
	folder, err := os.Open(filepath.Dir(to))
	if err != nil {
		return err
	}
	return errors.Join(folder.Sync(), folder.Close())
}
