// All that's kept about the readings in one stretch of time.

import ./counter { Sample, Trace }
import ./histogram { Histogram }
import ./reading { Kind, Reading, Span }
import ./summary { Summary, merging_keeps_figures }

pub type Bucket {
  pub readonly summary: Summary = Summary {},
  pub readonly histogram: Histogram,
  // This is none for a gauge, and in an empty bucket.
  pub readonly trace: Trace? = none,
  // The readings that the bucket stands for. They're only for claims, and take no memory.
  pub readonly readings: ProofOnly<List<Reading>> = proof_only([]),
}
  claim @summary.spans(@readings)

// Whether all of the bucket's figures are exactly those of its readings. That's so of a new bucket,
// however it's then filled or folded. It isn't known of one that was read from a save.
pub spec fn Bucket.has_figures(self, edges: [Int]) -> Bool {
  @summary.describes(@readings)
    and @histogram.describes(edges, @readings)
    and if @trace is some(trace) { trace.agrees_with(@readings) }
}

// Whether the bucket has readings, and a count for each of this many edges.
pub spec fn Bucket.is_filled(self, edge_count: Int) -> Bool {
  @summary.count > 0 and @histogram.at_most.size == edge_count
}

pub spec fn Bucket.is_within(self, start: Int, width: Int) -> Bool {
  @summary.count == 0 or (start <= @summary.earliest and @summary.latest < start + width)
}

pub spec fn Bucket.is_before(self, time: Int) -> Bool {
  @summary.count == 0 or @summary.latest < time
}

// Whether a tier with this start and width can take the bucket whole, or else has none of its time.
pub spec fn Bucket.fits(self, start: Int, width: Span) -> Bool {
  @summary.latest < start
    or (start <= @summary.earliest
      and @summary.latest < @summary.earliest - @summary.earliest.floor_mod(width) + width)
}

// Whether the bucket has each recorded reading from `start` up to `end`, and no others.
pub spec fn Bucket.holds(self, recorded: [Reading], start: Int, end: Int) -> Bool {
  every each: Reading {
    @readings.count_of(each) == if start <= each.time < end { recorded.count_of(each) } else { 0 }
  }
}

pub fn Bucket.new(edges: [Int]) -> Bucket {
  claim result.readings.is_empty() and result.has_figures(edges)

  Bucket { histogram: Histogram.new(edges) }
}

// A save doesn't list a bucket's readings. For the claims, two stand in for them, at its first and
// last times.
pub fn Bucket.from_save(summary: Summary, take histogram: Histogram, trace: Trace?) -> Bucket {
  proved require summary.count > 0 and summary.earliest <= summary.latest

  spec first = Reading { time: summary.earliest, value: summary.min }
  spec last = Reading { time: summary.latest, value: summary.max }
  Bucket { summary, histogram, trace, readings: proof_only([first, last]) }
}

pub fn Bucket.is_empty(self) -> Bool { @summary.is_empty() }

pub fn Bucket.add(edit self, kind: Kind, edges: [Int], reading: Reading) {
  require kind == :gauge or reading.value >= 0

  claim @readings == old @readings + [reading]
  claim @summary == (old @summary).merged(Summary.of(reading))
  claim if (old self).has_figures(edges) { @has_figures(edges) }

  @summary = @summary.merged(Summary.of(reading))
  @histogram.add(edges, reading.value)
  @readings = proof_only(@readings + [reading])
  if kind == :counter {
    sample = Sample { time: reading.time, nanos: reading.nanos, level: reading.value }
    @trace = if @trace is some(trace) { trace.added(sample) } else { Trace.of(sample) }
  }
}

pub fn Bucket.merge(edit self, other: Bucket) {
  // Otherwise a tie between the two buckets could pass for a reset.
  proved require other.trace is none or @is_before(other.summary.earliest)

  claim @readings == old @readings + other.readings
  claim @summary == (old @summary).merged(other.summary)
  claim every edges: List<Int> {
    if (old self).has_figures(edges) and other.has_figures(edges) { @has_figures(edges) }
  }

  // This is why folding keeps the count, total and extremes exact.
  proof merging_keeps_figures(@summary, @readings, other.summary, other.readings)
  @summary = @summary.merged(other.summary)
  @histogram.merge(other.histogram)
  @readings = proof_only(@readings + other.readings)
  if other.trace is some(trace) { @trace = extended(@trace, trace) }
}

// Whether the edges are those at these positions among the saved ones.
pub spec fn are_picked(edges: [Int], saved: [Int], positions: [Int]) -> Bool {
  edges.size == positions.size
    and every i, at in positions { 0 <= at < saved.size and saved[at] == edges[i] }
}

// Keeps the counts for just the edges at these positions, in this order.
pub fn Bucket.keep_edges(edit self, positions: [Int]) {
  claim @summary == old @summary and @readings == old @readings
  claim every saved: List<Int> {
    every edges: List<Int> {
      if (old self).has_figures(saved) and are_picked(edges, saved, positions) {
        @has_figures(edges)
      }
    }
  }

  @histogram = Histogram { at_most: positions.map(at => @histogram.at_most[at]) }
}

// Empties the bucket, and keeps its memory for reuse.
pub fn Bucket.clear(edit self) {
  claim @readings.is_empty()
  claim every edges: List<Int> {
    if (old self).has_figures(edges) { @has_figures(edges) }
  }

  @summary = Summary {}
  @histogram.clear()
  @trace = none
  @readings = proof_only([])
}

fn extended(so_far: Trace?, more: Trace) -> Trace {
  if so_far is some(trace) { trace.merged(more) } else { more }
}
