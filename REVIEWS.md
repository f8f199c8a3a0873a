# Reviews

## 2027-01-07, at bf30a7a
I called a release build from a Go module of my own, with Go 1.26.8, and found one bug.

### Bug: `Restore` panics on a config that `New` accepts
The input is a config whose `Edges` are a slice of an array, in a struct that also has a pointer or a
string:
```go
var latency = struct {
	name  string
	edges [4]int64
}{"latency", [4]int64{1, 10, 100, 1000}}

func main() {
	config := metrichistory.DefaultConfig(metrichistory.Gauge)
	config.Edges = latency.edges[:]
	h, _ := metrichistory.New(config) // This works, and so do Record and Save.
	h.Record(time.Now(), 5)
	save, _ := h.Save()
	metrichistory.Restore(save, config)
}
```
- **The right answer** is a history with that reading. The save is sound and the config is the same
  (NOTES.md, rule 10). With those edges as a plain `[]int64{…}`, it's restored.
- **The program** ends with `panic: runtime error: argument of cgo function has Go pointer to unpinned
  Go pointer`, at go/save.go:168. So such a daemon runs well the first time, and then crashes at every
  start for as long as it has a save.
- It happens on the heap too, depending on what the other fields hold. With
  `m := &struct{ edges [4]int64; history *metrichistory.History }{…}`, `Restore` works while
  `m.history` is nil, and panics once it's set.

### For the owner to decide
I don't count these as bugs. All but the last follow from what README.md or NOTES.md says, but each
could hurt a user. The configs are the defaults, and T is 2027-01-01 00:00 UTC.

1. **A clock that steps back gives a counter a huge spike, marked exact.** A counter at 1,000,000,000
   gains 100 every 10 s from T, and the clock goes back 25 s before the seventh reading. The first
   minute shows two resets and an increase of 2,000,002,100, where it grew by 800.
2. **The sample daemon never records again after 35 days off.** Started on a 36 day old save, it logs
   `ErrLeap` for each reading, and writes the same save back. It has no call of `RecordLeap`.
3. **A wide step hides readings that are still held** (open question 2). With hourly readings for the
   400 days up to T, I asked for the last 365 days, which are all held. A step of 90 days shows the
   first 66 as expired, one of 365 days shows just the last 14, and one of 730 days shows nothing.
4. **One reading from a wrong clock does lasting harm.** One that's 34 days ahead turns the last hour's
   10 s points into one of 6 hours. If the first is two years ahead, true readings get `ErrTooOld`,
   even after a restart from the save.
5. **A rate can be far too low.** Six hours with five resets, filled in late, show an increase of 5,900
   and no reset, for a true 35,400. That's marked as a lower bound. But 100, a restart and then 150
   show 50, marked exact.
6. **A boot in 1970 makes decades expired.** After one reading in 1970 and 400 days of them from T,
   all of 2017 is expired, though nothing was recorded then.
7. **A step may come back wider** (open question 1). With a reading every 10 s, a week at 5 minutes is
   answered at 15, and only `Resolution` says so.
8. **The sample daemon replaces a link to its save.** If goroutines.history is a link to a file on
   another volume, the first save puts a plain file in the link's place, with the default
   permissions. The linked file silently stops getting readings.

### What else I tried, and found right
- 30,000 random histories against a model of my own that keeps every reading, 2 million points in all.
  They had one to four tiers, late readings, resets, extreme values, repeated and unsorted edges, times
  around 1970 and the year 1, steps, and restores with changed keeps and edges.
- 24 goroutines that record, query, save, restore and collect garbage at once.
- `MaxBytes` at a history's size and a byte either side, tiers of 1 µs and of 292 years, and the
  longest step over 32,000 years.
- A 238 MB history of 8.6 million readings. No query, save or restore took over 1.4 s.
- The demo, and the sample daemon with no save, a good one and one that's cut short.
