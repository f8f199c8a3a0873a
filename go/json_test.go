package metrichistory_test

import (
	"encoding/json"
	"fmt"
	"math"
	"math/big"
	"math/rand/v2"
	"strings"
	"testing"
	"time"

	. "metrichistory"
)

func encoded(t *testing.T, value any) string {
	t.Helper()
	text, err := json.Marshal(value)
	wantError(t, err, nil)
	return string(text)
}

func decoded[T any](t *testing.T, text string) (value T) {
	t.Helper()
	wantError(t, json.Unmarshal([]byte(text), &value), nil)
	return value
}

func TestAGaugesAnswerIsSentAsJSON(t *testing.T) {
	config := defaults(Gauge)
	config.Edges = []int64{10}
	history := newHistory(t, config)
	record(t, history, start, 5, math.MaxInt64, math.MaxInt64)
	wantEqual(t, encoded(t, query(t, history, start, second(20), 50)),
		`{"Resolution":10000000000,"Points":[`+
			`{"Start":"2027-01-01T00:00:00Z","End":"2027-01-01T00:00:10Z","Status":"present","Figures":{`+
			`"Count":3,"Min":5,"Max":9223372036854775807,"Total":18446744073709551619,`+
			`"Earliest":"2027-01-01T00:00:00Z","Latest":"2027-01-01T00:00:00Z",`+
			`"AtMost":[1],"Percentiles":[{"Low":11,"High":9223372036854775807}],"Rate":null}},`+
			`{"Start":"2027-01-01T00:00:10Z","End":"2027-01-01T00:00:20Z","Status":"missing","Figures":null}]}`)
}

func TestAYoungCountersAnswerIsSentAsJSON(t *testing.T) {
	history := newHistory(t, defaults(Counter))
	recordEvery(t, history, 10*time.Second, 100, 150)
	answer := query(t, history, start, start.Add(20*time.Second))

	for at, want := range []string{
		`{"Since":"2027-01-01T00:00:00Z","Until":"2027-01-01T00:00:00Z",` +
			`"Increase":0,"Resets":0,"PerSecond":null,"Exact":true}`,
		`{"Since":"2027-01-01T00:00:00Z","Until":"2027-01-01T00:00:10Z",` +
			`"Increase":50,"Resets":0,"PerSecond":5,"Exact":true}`,
	} {
		point := answer.Points[at]
		wantEqual(t, encoded(t, point.Figures.Rate), want)
		wantEqual(t, encoded(t, *point.Figures.Rate), want)
		wantEqual(t, strings.Contains(encoded(t, point), `"Rate":`+want), true)
		wantEqual(t, strings.Contains(encoded(t, answer), encoded(t, point)), true)
	}
}

func TestNoFigurePerSecondIsNotReadBackAsZero(t *testing.T) {
	history := newHistory(t, defaults(Counter))
	record(t, history, start, 100, 130)
	record(t, history, start.Add(10*time.Second), 130)

	sent := query(t, history, start, start.Add(30*time.Second))
	for _, answer := range []Answer{sent, decoded[Answer](t, encoded(t, sent))} {
		wantEqual(t, len(answer.Points), 3)
		for at, want := range []string{"30 NaN", "0 0"} {
			rate := answer.Points[at].Figures.Rate
			wantEqual(t, fmt.Sprint(rate.Increase, rate.PerSecond), want)
		}
		wantEqual(t, answer.Points[2], Point{start.Add(20 * time.Second), sent.Points[2].End, Missing, nil})
	}
}

func TestANamedRateIsSentWithItsNeighborsAndReadInPart(t *testing.T) {
	history := newHistory(t, defaults(Counter))
	recordEvery(t, history, 10*time.Second, 100, 150)
	report := struct {
		Name string
		Rate Rate
	}{"requests", *query(t, history, start, second(20)).Points[1].Figures.Rate}
	const rateBegins = `{"Since":"2027-01-01T00:00:00Z","Until":"2027-01-01T00:00:10Z","Increase":50,`
	wantEqual(t, encoded(t, report),
		`{"Name":"requests","Rate":`+rateBegins+`"Resets":0,"PerSecond":5,"Exact":true}}`)

	wantError(t, json.Unmarshal([]byte(`{"Resets":2}`), &report.Rate), nil)
	wantEqual(t, encoded(t, report.Rate), rateBegins+`"Resets":2,"PerSecond":5,"Exact":true}`)
	wantError(t, json.Unmarshal([]byte(`{"PerSecond":null}`), &report.Rate), nil)
	wantEqual(t, fmt.Sprint(report.Rate.Increase, report.Rate.PerSecond), "50 NaN")
}

// drawAnswer returns an answer from anywhere in the years 1 to 9999, with ties and extreme values.
func drawAnswer(t *testing.T, random *rand.Rand) Answer {
	config, clock := withClock(drawConfig(random))
	config.MaxLeap, clock.now = 0, start.AddDate(9000, 0, 0)
	history := newHistory(t, config)
	defer history.Close()

	// The years leave room for the readings, and for the range to be widened.
	from := time.Date([]int{100, 1969, 2027, 9700}[random.IntN(4)], 1, 1, 0, 0, 0, 0, time.UTC)
	at, width := from, config.Tiers[random.IntN(len(config.Tiers))].Width
	for range random.IntN(12) {
		at = at.Add([]time.Duration{0, 1, time.Microsecond, width, 3 * width}[random.IntN(5)])
		value := []int64{0, 5, random.Int64(), math.MaxInt64}[random.IntN(4)]
		if config.Kind == Gauge && random.IntN(2) == 0 {
			value = -value - 1
		}
		record(t, history, at, value)
	}

	to, percentiles := at.Add(width), []float64{50, 100}[:random.IntN(3)]
	if random.IntN(2) == 0 {
		return queryStep(t, history, from, to, 2*width, percentiles...)
	}
	return query(t, history, from, to, percentiles...)
}

func TestEveryAnswerReadsBackFromJSON(t *testing.T) {
	random := rand.New(rand.NewPCG(11, 12))
	for range 3000 {
		answer := drawAnswer(t, random)
		wantSameAnswer(t, decoded[Answer](t, encoded(t, answer)), answer)
	}
}

func TestARateWithAFigureIsEncodedAsItsFieldsAre(t *testing.T) {
	type fields Rate // This has none of Rate's methods.
	random := rand.New(rand.NewPCG(13, 14))
	for range 1000 {
		rate := Rate{
			Since: second(-random.IntN(1e9)), Until: start.Add(time.Duration(random.Int64())),
			Increase: big.NewInt(random.Int64()), Resets: random.Int64N(3),
			PerSecond: math.Ldexp(float64(random.IntN(1000)), random.IntN(200)-60), Exact: random.IntN(2) == 0,
		}
		wantEqual(t, encoded(t, rate), encoded(t, fields(rate)))
	}
}
