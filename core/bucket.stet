// All that's kept about the readings in one stretch of time.

import ./counter { Sample, Trace }
import ./histogram { Histogram }
import ./reading { Kind, Reading, Span }
import ./summary { Summary, merging_is_exact }

pub type Bucket {
  pub readonly summary: Summary = Summary {},
  pub readonly histogram: Histogram,
  // This is none for a gauge, and in an empty bucket.
  pub readonly trace: Trace? = none,
  // The readings that the bucket stands for. They're only for claims, and take no memory.
  pub readonly readings: ProofOnly<List<Reading>> = proof_only([]),
}
  // However a bucket was filled or folded, its count, total and extremes are exact.
  claim @summary.describes(@readings)
  claim if @trace is some(trace) { trace.agrees_with(@readings) }

pub spec fn Bucket.has_histogram(self, edges: [Int]) -> Bool {
  @histogram.describes(edges, @readings)
}

pub spec fn Bucket.is_within(self, start: Int, width: Int) -> Bool {
  @summary.count == 0 or (start <= @summary.earliest and @summary.latest < start + width)
}

pub spec fn Bucket.is_before(self, time: Int) -> Bool {
  @summary.count == 0 or @summary.latest < time
}

// Whether a tier with this start and width can take the bucket whole, or else has none of its time.
pub spec fn Bucket.fits(self, start: Int, width: Span) -> Bool {
  @summary.latest < start
    or (start <= @summary.earliest
      and @summary.latest < @summary.earliest - @summary.earliest.floor_mod(width) + width)
}

// Whether the bucket has each recorded reading from `start` up to `end`, and no others.
pub spec fn Bucket.holds(self, recorded: [Reading], start: Int, end: Int) -> Bool {
  every each: Reading {
    @readings.count_of(each) == if start <= each.time < end { recorded.count_of(each) } else { 0 }
  }
}

pub fn Bucket.new(edges: [Int]) -> Bucket {
  claim result.readings.is_empty() and result.has_histogram(edges)

  Bucket { histogram: Histogram.new(edges) }
}

pub fn Bucket.from_save(summary: Summary, take histogram: Histogram, trace: Trace?) -> Bucket {
  Bucket { summary, histogram, trace }
}

pub fn Bucket.is_empty(self) -> Bool { @summary.is_empty() }

pub fn Bucket.add(edit self, kind: Kind, edges: [Int], reading: Reading) {
  require kind == :gauge or reading.value >= 0

  claim @readings == old @readings + [reading]
  claim @summary == (old @summary).merged(Summary.of(reading))
  claim if (old self).has_histogram(edges) { @has_histogram(edges) }

  @summary = @summary.merged(Summary.of(reading))
  @histogram.add(edges, reading.value)
  @readings = proof_only(@readings + [reading])
  if kind == :counter {
    sample = Sample { time: reading.time, nanos: reading.nanos, level: reading.value }
    @trace = if @trace is some(trace) { trace.added(sample) } else { Trace.of(sample) }
  }
}

pub fn Bucket.merge(edit self, other: Bucket) {
  // Otherwise a tie between the two buckets could pass for a reset.
  proved require other.trace is none or @is_before(other.summary.earliest)

  claim @readings == old @readings + other.readings
  claim @summary == (old @summary).merged(other.summary)
  claim every edges: List<Int> {
    if (old self).has_histogram(edges) and other.has_histogram(edges) { @has_histogram(edges) }
  }

  // This is why folding keeps the type's claim true.
  proof merging_is_exact(@summary, @readings, other.summary, other.readings)
  @summary = @summary.merged(other.summary)
  @histogram.merge(other.histogram)
  @readings = proof_only(@readings + other.readings)
  if other.trace is some(trace) { @trace = extended(@trace, trace) }
}

// Keeps the counts for just the edges at these positions, in this order.
pub fn Bucket.keep_edges(edit self, positions: [Int]) {
  @histogram = Histogram { at_most: positions.map(at => @histogram.at_most[at]) }
}

// Empties the bucket, and keeps its memory for reuse.
pub fn Bucket.clear(edit self) {
  claim @readings.is_empty()
  claim every edges: List<Int> {
    if (old self).has_histogram(edges) { @has_histogram(edges) }
  }

  @summary = Summary {}
  @histogram.clear()
  @trace = none
  @readings = proof_only([])
}

fn extended(so_far: Trace?, more: Trace) -> Trace {
  if so_far is some(trace) { trace.merged(more) } else { more }
}
