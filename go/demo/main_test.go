package main

import (
	"strings"
	"testing"
)

func TestDemo(t *testing.T) {
	var out strings.Builder
	if err := run(&out); err != nil {
		t.Fatal(err)
	}
	for _, want := range []string{
		"two minutes, at a resolution of 10s",
		"2026-12-31 23:58:50  (missing for 20s)",
		"6.4/s, after a reset",
		"last week, at a resolution of 15m0s",
		"2026-12-26 00:30:00  (missing for 45m0s)",
		"as it goes, at a resolution of 6h0m0s",
		"2025-12-30 06:00:00  (expired for 12h0m0s)",
	} {
		if !strings.Contains(out.String(), want) {
			t.Errorf("%q isn't in:\n%s", want, &out)
		}
	}
}
