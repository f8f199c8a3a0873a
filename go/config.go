package metrichistory

import "time"

// Kind says how a metric's readings behave.
type Kind int

const (
	// Gauge readings go up and down.
	Gauge Kind = iota
	// Counter readings only rise, until the counter resets to zero. Their points have a Rate.
	Counter
)

// A Tier holds readings in buckets of one Width, until they're at least Keep older than the newest
// reading. Both have to be whole microseconds.
type Tier struct {
	Width, Keep time.Duration
}

// Config fixes a history's shape, and so its size. Start from DefaultConfig.
type Config struct {
	Kind Kind
	// Tiers go from the finest to the widest. Each Width has to be a multiple of the one before,
	// and no Keep may be less than the one before.
	Tiers []Tier
	// Each bucket counts how many of its readings are at most each edge. More edges give tighter
	// percentiles, and each takes 8 bytes a bucket.
	Edges []int64
	// A reading further ahead of Now than this is refused, since it would age all the others. It
	// can't be negative.
	MaxLead time.Duration
	// Record refuses a reading that's further than this after the newest accepted one, since Now
	// may be wrong too. It has to be whole microseconds. Zero means no limit.
	MaxLeap time.Duration
	// New and Restore fail if the history would take more memory than this. Zero means no limit.
	MaxBytes uint64
	// Now is the daemon's clock. If it's nil, time.Now is used.
	Now func() time.Time
}

// DefaultConfig keeps 366 days. A gauge's edges are 0, 1, 2, 5, 10, 20, 50 and so on to 5e12. A
// counter has none, since percentiles of a running count say little.
func DefaultConfig(kind Kind) Config {
	const day = 24 * time.Hour
	config := Config{
		Kind: kind,
		Tiers: []Tier{
			{Width: 10 * time.Second, Keep: time.Hour},
			{Width: time.Minute, Keep: day},
			{Width: 15 * time.Minute, Keep: 7 * day},
			{Width: time.Hour, Keep: 31 * day},
			{Width: 6 * time.Hour, Keep: 366 * day},
		},
		MaxLead:  time.Minute,
		MaxLeap:  35 * day,
		MaxBytes: 256 << 20,
	}
	if kind == Gauge {
		config.Edges = []int64{0}
		for power := int64(1); power <= 1e12; power *= 10 {
			config.Edges = append(config.Edges, power, 2*power, 5*power)
		}
	}
	return config
}
