// Command demo plays a daemon that runs for a year, with restarts, an outage and some late readings.
// It then plots what its histories hold.
package main

import (
	"fmt"
	"io"
	"log"
	"math"
	"math/rand/v2"
	"os"
	"strings"
	"time"

	"metrichistory"
)

const day = 24 * time.Hour

var end = time.Date(2027, 1, 1, 0, 0, 0, 0, time.UTC)

func main() {
	if err := run(os.Stdout); err != nil {
		log.Fatal(err)
	}
}

func run(out io.Writer) error {
	latency, err := newHistory(metrichistory.Gauge)
	if err != nil {
		return err
	}
	defer latency.Close()
	requests, err := newHistory(metrichistory.Counter)
	if err != nil {
		return err
	}
	defer requests.Close()

	fmt.Fprintln(out, "Bytes when empty:  ", latency.Bytes()+requests.Bytes())
	if err := collect(latency, requests); err != nil {
		return err
	}
	fmt.Fprintln(out, "Bytes after a year:", latency.Bytes()+requests.Bytes())

	for _, graph := range []struct {
		title        string
		history      *metrichistory.History
		back, length time.Duration
	}{
		{"Requests in the last two minutes", requests, 2 * time.Minute, 2 * time.Minute},
		{"Latency last week", latency, 6 * day, 2 * time.Hour},
		{"Latency as far back as it goes", latency, 366*day + 18*time.Hour, 2 * day},
	} {
		from := end.Add(-graph.back)
		answer, err := graph.history.Query(from, from.Add(graph.length), 95)
		if err != nil {
			return err
		}
		fmt.Fprintf(out, "\n%s, at a resolution of %v\n", graph.title, answer.Resolution)
		for _, point := range answer.Points {
			fmt.Fprintf(out, "  %s  %s\n", point.Start.Format(time.DateTime), describe(point))
		}
	}
	return nil
}

func newHistory(kind metrichistory.Kind) (*metrichistory.History, error) {
	config := metrichistory.DefaultConfig(kind)
	config.Now = func() time.Time { return end } // A real daemon would leave this alone.
	return metrichistory.New(config)
}

// collect takes a reading of each metric every ten seconds.
func collect(latency, requests *metrichistory.History) error {
	random := rand.New(rand.NewPCG(1, 2))
	var served int64
	for at := end.Add(-370 * day); at.Before(end); at = at.Add(10 * time.Second) {
		left := end.Sub(at)
		if left%(30*day) == time.Minute || left%(30*day) == 70*time.Second {
			served = 0 // The daemon is restarting.
			continue
		}

		load := 1 - 0.6*math.Cos(2*math.Pi*float64(at.Hour())/24)
		served += int64(load * float64(300+random.IntN(400)))
		if err := requests.Record(at, served); err != nil {
			return err
		}

		measured := at
		if random.IntN(100) == 0 {
			measured = at.Add(-5 * time.Minute) // This reading was held up on its way.
		}
		if outage := measured.Sub(end.Add(-6 * day)); 30*time.Minute <= outage && outage < 75*time.Minute {
			continue
		}
		if err := latency.Record(measured, int64(load*(20+30*random.ExpFloat64()))); err != nil {
			return err
		}
	}
	return nil
}

func describe(point metrichistory.Point) string {
	if point.Status != metrichistory.Present {
		return fmt.Sprintf("(%s for %v)", point.Status, point.End.Sub(point.Start))
	}
	figures := point.Figures
	if rate := figures.Rate; rate != nil {
		text := fmt.Sprintf("%s %.1f/s", bar(rate.PerSecond), rate.PerSecond)
		if rate.Resets > 0 {
			text += ", after a reset"
		}
		return text
	}
	p95 := figures.Percentiles[0]
	return fmt.Sprintf("%s mean %.0f ms, p95 %d to %d ms, max %d ms",
		bar(figures.Mean()), figures.Mean(), p95.Low, p95.High, figures.Max)
}

func bar(value float64) string {
	if math.IsNaN(value) {
		value = 0 // A counter's first reading has no rate yet.
	}
	return fmt.Sprintf("%-30s", strings.Repeat("#", int(value/4)))
}
