package main

import (
	"os"
	"time"

	"metrichistory"
)

func must[T any](value T, err error) T {
	check(err)
	return value
}

func check(err error) {
	if err != nil {
		panic(err)
	}
}

// readingsIn counts the readings in a gauge's save.
func readingsIn(path string) (count int64) {
	history := must(metrichistory.Restore(must(os.ReadFile(path)), metrichistory.DefaultConfig(metrichistory.Gauge)))
	defer history.Close()
	for _, point := range must(history.Query(time.Time{}, time.Now().AddDate(100, 0, 0))).Points {
		if point.Figures != nil {
			count += point.Figures.Count
		}
	}
	return count
}
