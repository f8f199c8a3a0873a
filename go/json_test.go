package metrichistory

import (
	"encoding/json"
	"fmt"
	"strings"
	"testing"
	"time"
)

func encoded(t *testing.T, value any) string {
	t.Helper()
	text, err := json.Marshal(value)
	wantError(t, err, nil)
	return string(text)
}

func decoded[T any](t *testing.T, text string) (value T) {
	t.Helper()
	wantError(t, json.Unmarshal([]byte(text), &value), nil)
	return value
}

func TestAYoungCountersAnswerIsSentAsJSON(t *testing.T) {
	history := newHistory(t, Counter)
	recordEvery(t, history, 10*time.Second, 100, 150)
	answer := query(t, history, newYear, newYear.Add(20*time.Second))

	for at, want := range []string{
		`{"Since":"2027-01-01T00:00:00Z","Until":"2027-01-01T00:00:00Z",` +
			`"Increase":0,"Resets":0,"PerSecond":null,"Exact":true}`,
		`{"Since":"2027-01-01T00:00:00Z","Until":"2027-01-01T00:00:10Z",` +
			`"Increase":50,"Resets":0,"PerSecond":5,"Exact":true}`,
	} {
		point := answer.Points[at]
		wantEqual(t, encoded(t, point.Figures.Rate), want)
		wantEqual(t, encoded(t, *point.Figures.Rate), want)
		wantEqual(t, strings.Contains(encoded(t, point), `"Rate":`+want), true)
		wantEqual(t, strings.Contains(encoded(t, answer), encoded(t, point)), true)
	}
}

func TestNoFigurePerSecondIsNotReadBackAsZero(t *testing.T) {
	history := newHistory(t, Counter)
	record(t, history, newYear, 100, 130)
	record(t, history, newYear.Add(10*time.Second), 130)

	sent := query(t, history, newYear, newYear.Add(30*time.Second))
	for _, answer := range []Answer{sent, decoded[Answer](t, encoded(t, sent))} {
		wantEqual(t, len(answer.Points), 3)
		for at, want := range []string{"30 NaN", "0 0"} {
			rate := answer.Points[at].Figures.Rate
			wantEqual(t, fmt.Sprint(rate.Increase, rate.PerSecond), want)
		}
		wantEqual(t, answer.Points[2], Point{newYear.Add(20 * time.Second), sent.Points[2].End, Missing, nil})
	}
}
