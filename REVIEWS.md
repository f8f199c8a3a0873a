# Reviews
Each review describes the commit that it names. Both bugs have since been fixed, as have the stuck
daemon and the JSON. README.md now warns of a clock that steps back, and the owner has kept both of
the open questions about steps as they were built.

## 2027-01-07, at bf30a7a
I called a release build from a Go module of my own, with Go 1.26.8, and found one bug.

### Bug: `Restore` panics on a config that `New` accepts
The input is a config whose `Edges` are a slice of an array, in a struct that also has a pointer or a
string:
```go
var latency = struct {
	name  string
	edges [4]int64
}{"latency", [4]int64{1, 10, 100, 1000}}

func main() {
	config := metrichistory.DefaultConfig(metrichistory.Gauge)
	config.Edges = latency.edges[:]
	h, _ := metrichistory.New(config) // This works, and so do Record and Save.
	h.Record(time.Now(), 5)
	save, _ := h.Save()
	metrichistory.Restore(save, config)
}
```
- **The right answer** is a history with that reading. The save is sound and the config is the same
  (NOTES.md, rule 10). With those edges as a plain `[]int64{…}`, it's restored.
- **The program** ends with `panic: runtime error: argument of cgo function has Go pointer to unpinned
  Go pointer`, at go/save.go:168. So such a daemon runs well the first time, and then crashes at every
  start for as long as it has a save.
- It happens on the heap too, depending on what the other fields hold. With
  `m := &struct{ edges [4]int64; history *metrichistory.History }{…}`, `Restore` works while
  `m.history` is nil, and panics once it's set.

### For the owner to decide
I don't count these as bugs. All but the last follow from what README.md or NOTES.md says, but each
could hurt a user. The configs are the defaults, and T is 2027-01-01 00:00 UTC.

1. **A clock that steps back gives a counter a huge spike, marked exact.** A counter at 1,000,000,000
   gains 100 every 10 s from T, and the clock goes back 25 s before the seventh reading. The first
   minute shows two resets and an increase of 2,000,002,100, where it grew by 800.
2. **The sample daemon never records again after 35 days off.** Started on a 36 day old save, it logs
   `ErrLeap` for each reading, and writes the same save back. It has no call of `RecordLeap`.
3. **A wide step hides readings that are still held** (open question 2). With hourly readings for the
   400 days up to T, I asked for the last 365 days, which are all held. A step of 90 days shows the
   first 66 as expired, one of 365 days shows just the last 14, and one of 730 days shows nothing.
4. **One reading from a wrong clock does lasting harm.** One that's 34 days ahead turns the last hour's
   10 s points into one of 6 hours. If the first is two years ahead, true readings get `ErrTooOld`,
   even after a restart from the save.
5. **A rate can be far too low.** Six hours with five resets, filled in late, show an increase of 5,900
   and no reset, for a true 35,400. That's marked as a lower bound. But 100, a restart and then 150
   show 50, marked exact.
6. **A boot in 1970 makes decades expired.** After one reading in 1970 and 400 days of them from T,
   all of 2017 is expired, though nothing was recorded then.
7. **A step may come back wider** (open question 1). With a reading every 10 s, a week at 5 minutes is
   answered at 15, and only `Resolution` says so.
8. **The sample daemon replaces a link to its save.** If goroutines.history is a link to a file on
   another volume, the first save puts a plain file in the link's place, with the default
   permissions. The linked file silently stops getting readings.

### What else I tried, and found right
- 30,000 random histories against a model of my own that keeps every reading, 2 million points in all.
  They had one to four tiers, late readings, resets, extreme values, repeated and unsorted edges, times
  around 1970 and the year 1, steps, and restores with changed keeps and edges.
- 24 goroutines that record, query, save, restore and collect garbage at once.
- `MaxBytes` at a history's size and a byte either side, tiers of 1 µs and of 292 years, and the
  longest step over 32,000 years.
- A 238 MB history of 8.6 million readings. No query, save or restore took over 1.4 s.
- The demo, and the sample daemon with no save, a good one and one that's cut short.

## 2027-01-07, at 39142ac
This second review looked where the first didn't: running out of memory, ties, crafted saves, ways to
build, and the release before steps. I called a release build from Go 1.26.8, and found one small bug.
I found no wrong figure, lost reading or crash. The code hasn't changed, so the bug above is still open.

### Bug: running out of memory is reported as a bad config
Build this, and run it after `ulimit -d 300000`, which gives the process about 300 MB:
```go
func main() {
	var all []*metrichistory.History
	for range 200 {
		h, err := metrichistory.New(metrichistory.DefaultConfig(metrichistory.Gauge))
		if err != nil {
			fmt.Println(len(all), err)
			return
		}
		all = append(all, h)
	}
}
```
- **The right answer** is `ErrStopped`, which go/history.go gives as the error for running out of
  memory. README.md says that a config is refused only if it's invalid, and this one is the default.
  Its history takes 2.7 MB, a hundredth of `MaxBytes`. With `MaxBytes` at 0, it does get `ErrStopped`.
- **The program** makes about 80 histories, and then returns `ErrConfig`: `metrichistory: bad config:
  it doesn't fit in MaxBytes, which is 268435456`. That's false, and sends an operator to raise a limit
  that wasn't reached. A daemon that retries after `ErrStopped` would give up.
- `Restore` does the same, with a sound save and the config that made it. No data is lost.

### For the owner to decide
I don't count these as bugs, but each could hurt a user. The configs are the defaults, unless I say.

1. **A mistake in a config loses most of a save, with no warning.** I restored a year of 8,760 hourly
   readings with a last `Keep` of 36 days for 366, and with no edges. There was no error, and 870 were
   left. After the next save, the right `Keep` doesn't bring them back, and the right edges are a
   mismatch. The sample daemon keeps no copy of a save that restored, and replaces it in five minutes.
2. **Goroutines that share an atomic counter get huge false rates.** Four of them each called
   `Record(time.Now(), n.Add(1))` 100,000 times, from 1,000,000,000. That showed 30 to 37 resets and an
   increase of over 30 billion, marked as a lower bound, for a true 400,000. README.md says to take a
   lock, but `go doc` only says that any number of goroutines may use a history.
3. **A query can take three times the history's memory.** On a 192 MB gauge with one tier of 1 s, a
   query for all of it, with no step, took 579 MB more. `MaxBytes` doesn't cover that, and README.md
   only warns of saves and restores.
4. **Histories that are dropped without `Close` pile up.** Go's collector doesn't see their size. A
   loop that made and dropped 2,000 gauges reached 4.4 GB, and had been collected just once.
5. **A daily report puts an outage's growth on the day after.** A counter gains 2,400 a day, and isn't
   read for three days. At a step of a day, the next day's increase is 9,600, marked exact. `Since` and
   `PerSecond` allow for the gap, so it only misleads a report that reads `Increase`.
6. **A young counter's answer can't be sent as JSON.** `PerSecond` is NaN in a point that has only the
   very first reading, so `json.Marshal` fails for the whole answer.
7. **A point can show a reading from outside the range.** With one reading of 999 at 01:00, 40 days
   ago, a query from 04:00 to 05:00 that day has a maximum of 999. Only its `Start` and `End` say why.

### What else I tried, and found right
- 200,000 random counters with many ties and repeats, up to six tiers, times finer than a microsecond,
  and restores with changed keeps, against my own model: 2 million points. I didn't check a lower bound
  where a late reading may have tied inside a bucket, which README.md treats as any late reading.
- 3 million altered saves with right checksums. I recorded into, queried and saved each of the 187,000
  that opened, and no call stopped.
- 20,000 random histories gave the same answers and the same saves as at ab7d0b9, before steps, and
  queries are as fast.
- `Query` and `Save` return `ErrStopped` when memory runs out, and the history is unchanged.
- `MaxBytes` at a history's size and a byte under, for 5,000 configs. 1,000 histories take what `Bytes`
  says, and a save or restore took at most 5.1 times the save's size.
- Memory stayed level over a minute of mixed calls from 32 goroutines, under the CPU profiler, and over
  200,000 threads that each made two calls and ended.
- Saves that are unaligned, or a slice of an array in a struct with pointers, as in the bug above.
- README.md's first two examples, built static, as a PIE, unoptimized, with `-race`, `checkptr` and
  `cgocheck2`, from a folder with a space in its name.
- The sample daemon with a full disk, an empty file, a folder in the save's place, and 300 kills just
  after it was told to stop. It never damaged its last save.
