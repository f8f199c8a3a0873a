// What a query returns, and how it's drawn up from a history's buckets. That has three stages, each
// in a part of its own, with its proofs in another: the resolution, the groups and the points.

part resolution, groups, points
part proofs/resolution, proofs/groups, proofs/points

import ./bucket { Bucket }
import ./counter { Rate, Sample, is_recorded_before }
import ./histogram { Bounds, Histogram, Quantile, bounds_hold, nearest_rank }
import ./reading { Reading, between, is_gap, newest_time, time_limit }
import ./ring {
  Ring, are_laid_out, end_of, have_figures, multiple_of_multiple, multiples_are_apart, oldest_time,
  starts_descend, tiers_follow, widths_nest,
}
import ./summary { Summary }

// The points follow one another with no holes, and cover the range that was asked for, widened to
// multiples of the resolution.
pub data Answer { resolution: Width, points: List<Point> }

// It covers the times from `start` up to, but not including, `end`. A point that has readings is as
// wide as the resolution. A gap is one point however long it is, so an answer's size is bounded.
pub data Point { start: Int, end: Int, content: Content }

pub type Content =
  | missing  // No reading was recorded here.
  | expired  // It's between the first and the last of the readings that have aged out.
  | readings(Figures)

pub data Figures {
  summary: Summary,
  histogram: Histogram,
  // One for each quantile that was asked for.
  percentiles: List<Bounds>,
  // This is none for a gauge.
  rate: Rate?,
}

// The times from `start` up to, but not including, `end`.
pub data Range { start: Int, end: Int }

// How wide a point is. A step can make it wider than any tier may be.
pub type Width = Int where it >= 1

// A point never shows figures for no readings, or for readings from before it, or a negative rate.
pub spec fn Point.is_honest(self) -> Bool {
  :readings(figures) = @content else return true
  figures.summary.count > 0
    and @start <= figures.summary.earliest < @end
    and if figures.rate is some(rate) { rate.is_not_negative() }
}

pub spec fn Point.has_no_false_spike(self, recorded: [Reading]) -> Bool {
  :readings(figures) = @content else return true
  rate = figures.rate else return true
  rate.has_no_false_spike(recorded)
}

// Whether the points cover the range, widened to the resolution, with no holes or overlaps.
pub spec fn Answer.covers(self, asked: Range) -> Bool {
  first = @points.first() else return false
  last = @points.last() else return false
  first.start <= asked.start < first.start + @resolution
    and last.end - @resolution < asked.end <= last.end
    and are_joined(@points, @resolution)
}

// Each point begins where the one before it ends, and no missing stretch is split in two.
spec fn are_joined(points: [Point], width: Int) -> Bool {
  width > 0
    and every point in points {
      point.start < point.end
        and point.start % width == 0
        and point.end % width == 0
        and (point.content is not :readings(_) or point.end == point.start + width)
    }
    and every at in 1..points.size {
      points[at - 1].end == points[at].start
        and not (points[at - 1].content is :missing and points[at].content is :missing)
    }
}

// Whether the point is right to be missing, expired or neither. Readings from before `oldest` have
// aged out.
pub spec fn Point.has_true_status(self, recorded: [Reading], oldest: Int, width: Int) -> Bool {
  match @content {
    :missing => is_gap(recorded, @start, @end)
      and (is_gap(recorded, -time_limit, @start) or is_gap(recorded, @end, oldest))
    :expired => not is_gap(recorded, -time_limit, min(@start + width, oldest))
      and not is_gap(recorded, @end - width, oldest)
    :readings(_) => is_gap(recorded, @start, oldest) and not is_gap(recorded, @start, @end)
  }
}

// Whether an expired point ends by `oldest`, and one with readings begins no earlier. That needn't
// be so of a step.
pub spec fn Point.is_on_its_side_of(self, oldest: Int) -> Bool {
  (@content is not :expired or @end <= oldest)
    and (@content is not :readings(_) or oldest <= @start)
}

// Whether any figures that the point has are those of all the readings recorded in its time.
pub spec fn Point.has_true_figures(
  self,
  recorded: [Reading],
  edges: [Int],
  quantiles: [Quantile],
) -> Bool {
  :readings(figures) = @content else return true
  figures.describe(between(recorded, @start, @end), edges, quantiles)
}

spec fn Figures.describe(self, readings: [Reading], edges: [Int], quantiles: [Quantile]) -> Bool {
  @summary.describes(readings)
    and @histogram.describes(edges, readings)
    and @percentiles.size == quantiles.size
    and every at, bounds in @percentiles {
      bounds.contain(readings, quantiles[at]) and bounds.are_tight(@summary, edges)
    }
}

// Where the bucket of this width that has this time begins.
pub spec fn bucket_start(time: Int, width: Width) -> Int {
  claim result % width == 0 and result <= time < result + width

  time - time.floor_mod(width)
}

// Whether some reading is in a bucket of the ring at this position that reaches into the range.
pub spec fn Range.needs_ring(self, rings: [Ring], at: Int, recorded: [Reading]) -> Bool {
  ring = rings.get(at) else return false
  any each in recorded {
    spec start = bucket_start(each.time, ring.width)
    ring.start <= each.time < end_of(rings, at) and start < @end and @start < start + ring.width
  }
}

// Whether this is the width of the widest ring that the range needs, or else of the finest ring.
pub spec fn Range.has_resolution(self, width: Int, rings: [Ring], recorded: [Reading]) -> Bool {
  any at, ring in rings {
    ring.width == width
      and (at == 0 or @needs_ring(rings, at, recorded))
      and every wider in at + 1..rings.size { not @needs_ring(rings, wider, recorded) }
  }
}

// Whether two readings that share a bucket are on either side of a multiple of the width, within
// the widened range or at one of its ends.
pub spec fn Range.is_split(self, width: Width, rings: [Ring], recorded: [Reading]) -> Bool {
  any at, ring in rings {
    any early in recorded {
      any late in recorded {
        ring.start <= early.time
          and late.time < end_of(rings, at)
          and bucket_start(early.time, ring.width) == bucket_start(late.time, ring.width)
          and @parts(early.time, late.time, width)
      }
    }
  }
}

spec fn Range.parts(self, early: Int, late: Int, width: Width) -> Bool {
  early < bucket_start(late, width)
    and early < bucket_start(@end - 1, width) + width
    and bucket_start(@start, width) <= late
}

// Whether the width is the step, or the step rounded up to a multiple of some ring's width.
spec fn is_near(width: Int, step: Int, rings: [Ring]) -> Bool {
  width == step or any ring in rings {
    width % ring.width == 0 and step <= width < step + ring.width
  }
}

// Whether this is the finest width near the step that splits no bucket.
pub spec fn Range.has_resolution_near(
  self,
  step: Int,
  width: Width,
  rings: [Ring],
  recorded: [Reading],
) -> Bool {
  is_near(width, step, rings) and not @is_split(width, rings, recorded) and every finer: Width {
    if finer < width and is_near(finer, step, rings) { @is_split(finer, rings, recorded) }
  }
}

pub fn answer(
  rings: [Ring],
  forgotten: Bucket,
  edges: [Int],
  asked: Range,
  step: Width?,
  quantiles: [Quantile],
  recorded: ProofOnly<List<Reading>>,
) -> Answer {
  proved require rings.size > 0 and are_laid_out(rings, forgotten, recorded)
  proved require widths_nest(rings) and asked.start < asked.end

  claim match step {
    some(width) => asked.has_resolution_near(width, result.resolution, rings, recorded)
    none => asked.has_resolution(result.resolution, rings, recorded)
  }

  claim result.covers(asked)
  claim every point in result.points {
    point.is_honest() and point.has_true_status(recorded, oldest_time(rings), result.resolution)
  }

  claim if have_figures(rings, forgotten, edges) {
    every point in result.points {
      point.has_true_figures(recorded, edges, quantiles) and point.has_no_false_spike(recorded)
    }
  }

  resolution = choose_resolution(rings, forgotten, asked, step, recorded)
  range = widened(asked, resolution)
  proof split_buckets_tell(rings, recorded, asked, resolution, range)

  var points = List<Point>()
  oldest: ProofOnly<Int> = proof_only(oldest_time(rings))
  unexpired = mark_expired(edit points, forgotten, range, resolution, recorded, oldest)
  groups = regrouped(rings, unexpired, resolution, recorded)
  previous = sample_before(rings, forgotten, unexpired.start, recorded)
  proof expired_is_before_groups(forgotten, groups, recorded, oldest, unexpired, resolution)
  draw_groups(edit points, groups, previous, range, resolution, edges, quantiles, recorded, oldest)
  mark_missing(edit points, range.start, range.end)
  Answer { resolution, points }
}
