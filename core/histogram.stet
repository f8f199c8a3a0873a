// Counts of readings against a list of edges, and the bounds that they put on a percentile.

import ./reading { Reading }
import ./summary { Summary }

// at_most[i] is how many readings are at most edges[i]. Every bucket of a history uses the same
// edges, so they're passed in and not stored here.
pub data Histogram { at_most: List<Int> }

// A place among the sorted readings, in millionths. The 99th percentile is 990_000.
pub type Quantile = Int where 0 <= it <= 1_000_000

// Both ends are included.
pub data Bounds { low: Int, high: Int }

pub spec fn Histogram.describes(self, edges: [Int], readings: [Reading]) -> Bool {
  @at_most.size == edges.size
    and every i in 0..edges.size { @at_most[i] == count_at_most(readings, edges[i]) }
}

pub spec fn count_at_most(readings: [Reading], limit: Int) -> Int {
  readings.count(each => each.value <= limit)
}

// Whether the percentile is within the bounds. It's the least reading that has this share of the
// readings at or below it.
pub spec fn Bounds.contain(self, readings: [Reading], quantile: Int) -> Bool {
  reaches(readings, @high, quantile) and not reaches(readings, @low - 1, quantile)
}

spec fn reaches(readings: [Reading], limit: Int, quantile: Int) -> Bool {
  count = count_at_most(readings, limit)
  count > 0 and count * 1_000_000 >= readings.size * quantile
}

// Whether the bounds are within the extremes, with no edge between them.
pub spec fn Bounds.are_tight(self, summary: Summary, edges: [Int]) -> Bool {
  summary.min <= @low
    and @high <= summary.max
    and every edge in edges { not (@low <= edge < @high) }
}

pub fn Histogram.new(edges: [Int]) -> Histogram {
  claim result.describes(edges, [])

  Histogram { at_most: List.filled(edges.size, 0) }
}

pub fn Histogram.add(edit self, edges: [Int], value: Int) {
  require @at_most.size == edges.size

  claim @at_most.size == edges.size
  claim every i in 0..edges.size {
    @at_most[i] == (old @at_most)[i] + if value <= edges[i] { 1 } else { 0 }
  }

  for i, edge in edges {
    if value <= edge { @at_most[i] += 1 }
  }
}

pub fn Histogram.merge(edit self, other: Histogram) {
  require @at_most.size == other.at_most.size

  claim @at_most.size == other.at_most.size
  claim every i in 0..@at_most.size { @at_most[i] == (old @at_most)[i] + other.at_most[i] }

  for i, count in other.at_most { @at_most[i] += count }
}

pub fn Histogram.clear(edit self) {
  claim @at_most.size == (old @at_most).size and @at_most.all(count => count == 0)

  for edit count in @at_most { count = 0 }
}

// Whether the counts agree with the summary and with one another. `rising` has the edges'
// positions, from the lowest edge to the highest.
pub fn Histogram.is_possible(self, summary: Summary, edges: [Int], rising: [Int]) -> Bool {
  proved require @at_most.size == edges.size and every at in rising { 0 <= at < edges.size }

  for place, at in rising {
    count = @at_most[at]
    if not 0 <= count <= summary.count { return false }
    if (count == 0) != (edges[at] < summary.min) { return false }
    if (count == summary.count) != (edges[at] >= summary.max) { return false }

    lower = rising.get(place - 1) else continue
    if count < @at_most[lower] { return false }
    if count > @at_most[lower] and edges[at] == edges[lower] { return false }
  }

  true
}

// Returns the position, from 1, of the first sorted reading that has this share of them at or
// below it. That's the nearest-rank definition of a percentile.
pub fn nearest_rank(count: Int, quantile: Quantile) -> Int {
  require count >= 1

  claim 1 <= result <= count
  claim result * 1_000_000 >= count * quantile
  claim result == 1 or (result - 1) * 1_000_000 < count * quantile

  max(1, Int((i128(count) * quantile + 999_999) / 1_000_000))
}

// Returns bounds on the reading that would be at this position, from 1, if they were sorted.
pub fn Histogram.bounds_at(self, edges: [Int], summary: Summary, rank: Int) -> Bounds {
  require @at_most.size == edges.size, 1 <= rank <= summary.count

  claim if rank == 1 { result.low == summary.min and result.high == summary.min }
  claim if rank > 1 and rank == summary.count {
    result.low == summary.max and result.high == summary.max
  }

  claim if 1 < rank < summary.count {
    result.low == summary.min
      or any i in 0..edges.size { result.low == edges[i] + 1 and @at_most[i] < rank }
  }

  claim if 1 < rank < summary.count {
    result.high == summary.max
      or any i in 0..edges.size { result.high == edges[i] and @at_most[i] >= rank }
  }

  claim if summary.min <= summary.max { summary.min <= result.low and result.high <= summary.max }

  // No edge divides the bounds, so they're as tight as the histogram allows.
  claim every edge in edges { not (result.low <= edge < result.high) }

  if rank == 1 { return Bounds { low: summary.min, high: summary.min } }
  if rank == summary.count { return Bounds { low: summary.max, high: summary.max } }

  var low = summary.min, high = summary.max
  for i, edge in edges {
    // Each edge so far has been put outside the bounds.
    invariant high <= summary.max and every k in 0..i { edges[k] < low or high <= edges[k] }

    if @at_most[i] >= rank {
      high = min(high, edge)
    } else if edge < summary.max {
      low = max(low, edge + 1)
    }
  }

  Bounds { low, high }
}

// Too few readings are below the bounds for the one at this rank to be among them, and enough are
// at or below the top for it to be one of those.
pub proof fn bounds_hold(
  readings: [Reading],
  edges: [Int],
  summary: Summary,
  histogram: Histogram,
  rank: Int,
) {
  require summary.describes(readings), histogram.describes(edges, readings)
  require 1 <= rank <= readings.size

  spec bounds = histogram.bounds_at(edges, summary, rank)

  claim count_at_most(readings, bounds.low - 1) < rank <= count_at_most(readings, bounds.high)
}
