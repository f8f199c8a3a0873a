// What a query returns, and how it's drawn up from a history's buckets.

part proofs/answer

import ./bucket { Bucket }
import ./counter { Rate, Sample, is_recorded_before }
import ./histogram { Bounds, Histogram, Quantile, bounds_hold, nearest_rank }
import ./reading { Reading, between, is_gap, newest_time, time_limit }
import ./ring {
  Ring, are_laid_out, end_of, have_figures, multiple_of_multiple, multiples_are_apart, oldest_time,
  starts_descend, tiers_follow, widths_nest,
}
import ./summary { Summary }

// The points follow one another with no holes, and cover the range that was asked for, widened to
// multiples of the resolution.
pub data Answer { resolution: Int, points: List<Point> }

// It covers the times from `start` up to, but not including, `end`. A point that has readings is as
// wide as the resolution. A gap is one point however long it is, so an answer's size is bounded.
pub data Point { start: Int, end: Int, content: Content }

pub type Content =
  | missing  // No reading was recorded here.
  | expired  // It's between the first and the last of the readings that have aged out.
  | readings(Figures)

pub data Figures {
  summary: Summary,
  histogram: Histogram,
  // One for each quantile that was asked for.
  percentiles: List<Bounds>,
  // This is none for a gauge.
  rate: Rate?,
}

// The times from `start` up to, but not including, `end`.
pub data Range { start: Int, end: Int }

// How wide a point is. A step can make it wider than any tier may be.
pub type Width = Int where it >= 1

// A point never shows figures for no readings, or for readings from before it, or a negative rate.
pub spec fn Point.is_honest(self) -> Bool {
  :readings(figures) = @content else return true
  figures.summary.count > 0
    and @start <= figures.summary.earliest < @end
    and if figures.rate is some(rate) { rate.is_not_negative() }
}

pub spec fn Point.has_no_false_spike(self, recorded: [Reading]) -> Bool {
  :readings(figures) = @content else return true
  rate = figures.rate else return true
  rate.has_no_false_spike(recorded)
}

// Whether the points cover the range, widened to the resolution, with no holes or overlaps.
pub spec fn Answer.covers(self, asked: Range) -> Bool {
  first = @points.first() else return false
  last = @points.last() else return false
  first.start <= asked.start < first.start + @resolution
    and last.end - @resolution < asked.end <= last.end
    and are_joined(@points, @resolution)
}

// Each point begins where the one before it ends, and no missing stretch is split in two.
spec fn are_joined(points: [Point], width: Int) -> Bool {
  width > 0
    and every point in points {
      point.start < point.end
        and point.start % width == 0
        and point.end % width == 0
        and (point.content is not :readings(_) or point.end == point.start + width)
    }
    and every at in 1..points.size {
      points[at - 1].end == points[at].start
        and not (points[at - 1].content is :missing and points[at].content is :missing)
    }
}

// Whether the point is right to be missing, expired or neither. Readings from before `oldest` have
// aged out.
pub spec fn Point.has_true_status(self, recorded: [Reading], oldest: Int, width: Int) -> Bool {
  match @content {
    :missing => is_gap(recorded, @start, @end)
      and (is_gap(recorded, -time_limit, @start) or is_gap(recorded, @end, oldest))
    :expired => @end <= oldest
      and not is_gap(recorded, -time_limit, @start + width)
      and not is_gap(recorded, @end - width, oldest)
    :readings(_) => oldest <= @start and not is_gap(recorded, @start, @end)
  }
}

// Whether any figures that the point has are those of all the readings recorded in its time.
pub spec fn Point.has_true_figures(
  self,
  recorded: [Reading],
  edges: [Int],
  quantiles: [Quantile],
) -> Bool {
  :readings(figures) = @content else return true
  figures.describe(between(recorded, @start, @end), edges, quantiles)
}

spec fn Figures.describe(self, readings: [Reading], edges: [Int], quantiles: [Quantile]) -> Bool {
  @summary.describes(readings)
    and @histogram.describes(edges, readings)
    and @percentiles.size == quantiles.size
    and every at, bounds in @percentiles {
      bounds.contain(readings, quantiles[at]) and bounds.are_tight(@summary, edges)
    }
}

// Where the bucket of this width that has this time begins.
pub spec fn bucket_start(time: Int, width: Width) -> Int {
  claim result % width == 0 and result <= time < result + width

  time - time.floor_mod(width)
}

// Whether some reading is in a bucket of the ring at this position that reaches into the range.
pub spec fn Range.needs_ring(self, rings: [Ring], at: Int, recorded: [Reading]) -> Bool {
  ring = rings.get(at) else return false
  any each in recorded {
    spec start = bucket_start(each.time, ring.width)
    ring.start <= each.time < end_of(rings, at) and start < @end and @start < start + ring.width
  }
}

// Whether this is the width of the widest ring that the range needs, or else of the finest ring.
pub spec fn Range.has_resolution(self, width: Int, rings: [Ring], recorded: [Reading]) -> Bool {
  any at, ring in rings {
    ring.width == width
      and (at == 0 or @needs_ring(rings, at, recorded))
      and every wider in at + 1..rings.size { not @needs_ring(rings, wider, recorded) }
  }
}

pub fn answer(
  rings: [Ring],
  forgotten: Bucket,
  edges: [Int],
  asked: Range,
  step: Width?,
  quantiles: [Quantile],
  recorded: ProofOnly<List<Reading>>,
) -> Answer {
  proved require rings.size > 0 and are_laid_out(rings, forgotten, recorded)
  proved require widths_nest(rings) and asked.start < asked.end

  spec is_exact = have_figures(rings, forgotten, edges)

  claim if step is none { asked.has_resolution(result.resolution, rings, recorded) }
  claim result.points.all(point => point.is_honest())
  claim result.covers(asked)
  claim if is_exact {
    every point in result.points { point.has_no_false_spike(recorded) }
  }

  claim if is_exact {
    every point in result.points { point.has_true_figures(recorded, edges, quantiles) }
  }

  claim every point in result.points {
    point.has_true_status(recorded, oldest_time(rings), result.resolution)
  }

  resolution = match step {
    some(width) => resolution_near(width, rings, asked)
    none => resolution_for(rings, asked)
  }

  proof resolution_is_finest(rings, forgotten, recorded, asked, resolution)
  range = widened(asked, resolution)
  proof widened_range_fits(rings, recorded, asked, resolution, range)
  var points = List<Point>()

  spec oldest = oldest_time(rings)
  spec from = range.clamp(oldest)
  proof expired_part_is_true(forgotten, recorded, oldest, range, resolution)

  // A step that's expired may also have readings that the rings still hold, and those aren't shown.
  var unexpired = copy range
  if expired_part(forgotten.summary, range, resolution) is some(part) {
    mark_missing(edit points, range.start, part.start)
    points.push(Point { start: part.start, end: part.end, content: :expired })
    unexpired.start = part.end
  }

  proof trace_is_of_stretch(forgotten, recorded, -time_limit, oldest)
  var previous = sample_before(rings, unexpired.start, recorded) else forgotten.trace?.last
  groups = regrouped(rings, unexpired, resolution, recorded)
  for at, bucket in groups {
    // The prover can find these two by itself, but only after a long search.
    invariant every point in points { point.is_honest() }
    invariant if is_exact {
      every point in points { point.has_true_figures(recorded, edges, quantiles) }
    }

    // Each rate is measured from a reading that's before its group.
    invariant if is_exact {
      every point in points { point.has_no_false_spike(recorded) }
    }

    invariant if is_exact {
      is_recorded_before(previous, recorded, max(oldest, end_before(groups, at, resolution, from)))
    }

    // The points are right up to the last group that was drawn.
    invariant are_drawn(
      points,
      range,
      resolution,
      recorded,
      oldest,
      end_before(groups, at, resolution, from),
    )

    start = bucket.summary.earliest.round_down(resolution)
    proof group_is_whole(groups, at, resolution, recorded, from, range, start)
    proof trace_is_of_stretch(bucket, recorded, start, start + resolution)
    found = figures(bucket, edges, quantiles, previous, recorded)
    proof figures_are_of_stretch(
      found,
      bucket,
      recorded,
      start,
      start + resolution,
      edges,
      quantiles,
    )
    spec before = points
    mark_missing(edit points, range.start, start)
    point = Point { start, end: start + resolution, content: :readings(found) }

    // Saying this of the one new point saves a long search.
    prove point.is_honest() and if is_exact { point.has_no_false_spike(recorded) }
    spec next = end_before(groups, at, resolution, from)

    // The points are now right up to the end of this one.
    proof point_follows(before, points, point, range, resolution, recorded, oldest, next)
    points.push(point)
    previous = bucket.trace?.last
  }

  mark_missing(edit points, range.start, range.end)
  Answer { resolution, points }
}

// A wide bucket can't be split, so the widest that has readings in the range sets the resolution.
// An empty one has lost no detail, so a young history answers even a year's range finely.
fn resolution_for(rings: [Ring], range: Range) -> Width {
  claim is_widest_with_readings(result, rings, range)

  ring = rings.last_where(each => has_readings_in(each, range)) else rings[0]
  ring.width
}

fn has_readings_in(ring: Ring, range: Range) -> Bool {
  claim result == range.meets_readings_of(ring)

  ring.size().any_below(place => {
    start = ring.start + place * ring.width
    start < range.end and range.start < start + ring.width and not ring.bucket(place).is_empty()
  })
}

// Returns the step, unless it splits a bucket. It's then rounded up to a multiple of a ring's
// width, for the finest ring with which it splits none. A multiple of the widest never does.
fn resolution_near(step: Width, rings: [Ring], asked: Range) -> Width {
  var width = step
  for ring in rings {
    if width % ring.width == 0 { continue }

    range = widened(asked, width)
    if not rings.any(each => has_split_bucket(each, range, width)) { break }
    width = step.round_up(ring.width)
  }

  width
}

// Whether a bucket has readings on both sides of a multiple of the width, within the range or at
// one of its ends.
fn has_split_bucket(ring: Ring, range: Range, width: Width) -> Bool {
  ring.size().any_below(place => {
    Summary { count, earliest, latest, .. } = ring.bucket(place).summary
    count > 0
      and earliest < range.end
      and range.start <= latest
      and earliest < latest.round_down(width)
  })
}

fn widened(range: Range, width: Width) -> Range {
  Range { start: range.start.round_down(width), end: range.end.round_up(width) }
}

fn expired_part(forgotten: Summary, range: Range, width: Width) -> Range? {
  if forgotten.is_empty() { return none }
  all = widened(Range { start: forgotten.earliest, end: forgotten.latest + 1 }, width)
  part = Range { start: max(all.start, range.start), end: min(all.end, range.end) }
  if part.start < part.end { part } else { none }
}

// Adds a gap from the last point, or from `start` if there are none yet, up to `end`.
fn mark_missing(edit points: List<Point>, start: Int, end: Int) {
  claim is_marked(points, old points, start, end)

  reached = points.last()?.end else start
  if reached < end {
    points.push(Point { start: reached, end, content: :missing })
  }
}

// Returns the readings in the range as buckets of this width, oldest first, with no empty ones.
fn regrouped(
  rings: [Ring],
  range: Range,
  width: Width,
  recorded: ProofOnly<List<Reading>>,
) -> List<Bucket> {
  proved require range.fits(width, rings, recorded)

  spec from = range.clamp(oldest_time(rings))

  claim are_grouped(result, width, recorded, from, range.clamp(time_limit + 1))
  claim every edges: List<Int> {
    if rings.all(ring => ring.has_figures(edges)) { result.all(group => group.has_figures(edges)) }
  }

  var groups = List<Bucket>()
  for at, ring in reverse rings {
    // The groups have all the readings up to the end of the last ring that was visited.
    invariant from <= range.clamp(end_of(rings, at))
    invariant are_grouped(groups, width, recorded, from, range.clamp(end_of(rings, at)))

    for place in 0..ring.size() {
      // They also have all the readings from before this bucket.
      invariant from <= range.reached(rings, at, place)
      invariant are_grouped(groups, width, recorded, from, range.reached(rings, at, place))

      bucket = ring.bucket(place)
      time = bucket.summary.earliest
      spec reached = range.reached(rings, at, place)
      spec next = range.reached(rings, at, place + 1)
      proof bucket_is_in_or_out(rings, at, place, recorded, range, width)
      if bucket.is_empty() or not range.start <= time < range.end {
        proof groups_pass_gap(groups, width, recorded, from, reached, next)
        continue
      }

      spec before = groups
      if groups.last() is some(group) and group.summary.earliest >= time.round_down(width) {
        proof last_group_is_before(groups, bucket, width, recorded, from, reached, next)
        groups[groups.size - 1].merge(bucket)
        proof last_group_grows(before, bucket, groups, width, recorded, from, reached, next)
      } else {
        groups.push(bucket)
        proof new_group_follows(before, bucket, width, recorded, from, reached, next)
      }
    }

    proof groups_pass_gap(
      groups,
      width,
      recorded,
      from,
      range.reached(rings, at, ring.size()),
      range.clamp(end_of(rings, at)),
    )
  }

  groups
}

// Returns a counter's last sample before this time, among those that the rings still hold.
fn sample_before(rings: [Ring], time: Int, recorded: ProofOnly<List<Reading>>) -> Sample? {
  proved require every at, ring in rings { ring.is_laid_out(recorded, end_of(rings, at)) }

  claim every edges: List<Int> {
    if rings.all(ring => ring.has_figures(edges)) { is_recorded_before(result, recorded, time) }
  }

  for at, ring in rings {
    for place in reverse 0..ring.size() {
      spec end = min(ring.time_at(place + 1), end_of(rings, at))
      proof trace_is_of_stretch(ring.bucket(place), recorded, ring.time_at(place), end)
      if ring.bucket(place).trace is some(trace) and trace.last.time < time { return trace.last }
    }
  }

  none
}

fn figures(
  bucket: Bucket,
  edges: [Int],
  quantiles: [Quantile],
  previous: Sample?,
  recorded: ProofOnly<List<Reading>>,
) -> Figures {
  proved require bucket.summary.count > 0

  claim result.summary == bucket.summary
  claim if bucket.has_figures(edges) { result.describe(bucket.readings, edges, quantiles) }
  claim if result.rate is some(rate) {
    rate.is_not_negative()
      and bucket.trace is some(trace)
      and if trace.agrees_with(recorded)
          and is_recorded_before(previous, recorded, trace.first.time) {
            rate.has_no_false_spike(recorded)
          }
  }

  percentiles = quantiles.map(quantile => percentile(bucket, edges, quantile))
  rate = bucket.trace.map(trace => trace.rate(previous))
  Figures { summary: bucket.summary, histogram: bucket.histogram, percentiles, rate }
}

fn percentile(bucket: Bucket, edges: [Int], quantile: Quantile) -> Bounds {
  proved require bucket.summary.count > 0

  claim if bucket.has_figures(edges) {
    result.contain(bucket.readings, quantile) and result.are_tight(bucket.summary, edges)
  }

  rank = nearest_rank(bucket.summary.count, quantile)

  // The bounds hold because the bucket's summary and histogram are true of its readings.
  bounds = bucket.histogram.bounds_at(edges, bucket.summary, rank)
  prove if bucket.has_figures(edges) { bounds.contain(bucket.readings, quantile) } by {
    bounds_hold(bucket.readings, edges, bucket.summary, bucket.histogram, rank)
  }

  bounds
}
