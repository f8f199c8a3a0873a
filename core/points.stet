// How an answer's points are drawn, from its groups and the gaps between them. Only the claims need
// `oldest`, which is where the last tier begins. Readings from before it have aged out.

part of answer

// Draws the range up to the end of what's expired in it, and returns the rest. A step that's
// expired may also have readings that the rings still hold, and those aren't shown.
fn mark_expired(
  edit points: List<Point>,
  forgotten: Bucket,
  range: Range,
  width: Width,
  recorded: ProofOnly<List<Reading>>,
  oldest: ProofOnly<Int>,
) -> Range {
  proved require points.is_empty() and forgotten.holds(recorded, -time_limit, oldest)
  proved require range.start < range.end and range.start % width == 0 and range.end % width == 0

  claim result.start == drawn_to(points, range.start) and result.end == range.end
  claim range.start <= result.start <= result.end and result.start % width == 0
  claim are_drawn(points, range, width, recorded, oldest, result.start)
  claim every point in points { point.content is not :readings(_) }

  proof expired_part_is_true(forgotten, recorded, oldest, range, width)
  part = expired_part(forgotten.summary, range, width) else return range
  mark_missing(edit points, range.start, part.start)
  points.push(Point { start: part.start, end: part.end, content: :expired })
  Range { start: part.end, end: range.end }
}

fn expired_part(forgotten: Summary, range: Range, width: Width) -> Range? {
  claim if result is some(part) and range.start % width == 0 and range.end % width == 0 {
    part.start % width == 0 and part.end % width == 0
  }

  if forgotten.is_empty() { return none }
  all = widened(Range { start: forgotten.earliest, end: forgotten.latest + 1 }, width)
  part = Range { start: max(all.start, range.start), end: min(all.end, range.end) }
  if part.start < part.end { part } else { none }
}

// Adds a gap from the last point, or from `start` if there are none yet, up to `end`.
fn mark_missing(edit points: List<Point>, start: Int, end: Int) {
  claim is_marked(points, old points, start, end)

  reached = points.last()?.end else start
  if reached < end {
    points.push(Point { start: reached, end, content: :missing })
  }
}

// Returns a counter's last sample before this time, or else the last that has aged out.
fn sample_before(
  rings: [Ring],
  forgotten: Bucket,
  time: Int,
  recorded: ProofOnly<List<Reading>>,
) -> Sample? {
  proved require are_laid_out(rings, forgotten, recorded)

  claim every edges: List<Int> {
    if have_figures(rings, forgotten, edges) and forgotten.is_before(time) {
      is_recorded_before(result, recorded, time)
    }
  }

  for at, ring in rings {
    for place in reverse 0..ring.size() {
      spec end = min(ring.time_at(place + 1), end_of(rings, at))
      proof trace_is_of_stretch(ring.bucket(place), recorded, ring.time_at(place), end)
      if ring.bucket(place).trace is some(trace) and trace.last.time < time { return trace.last }
    }
  }

  proof trace_is_of_stretch(forgotten, recorded, -time_limit, oldest_time(rings))
  forgotten.trace?.last
}

// Adds a point for each group, with the gap before it. `previous` is the sample before them all.
fn draw_groups(
  edit points: List<Point>,
  groups: [Bucket],
  previous: Sample?,
  range: Range,
  width: Width,
  edges: [Int],
  quantiles: [Quantile],
  recorded: ProofOnly<List<Reading>>,
  oldest: ProofOnly<Int>,
) {
  proved require range.start % width == 0 and range.end % width == 0
  proved require every point in points { point.content is not :readings(_) }
  proved require are_ready(points, groups, range, width, recorded, oldest)

  spec from = drawn_to(old points, range.start)
  spec has_figures = groups.all(group => group.has_figures(edges))
    and (groups.is_empty() or is_recorded_before(previous, recorded, from))

  claim are_drawn(
    points,
    range,
    width,
    recorded,
    oldest,
    end_before(groups, groups.size, width, from),
  )
  claim every point in points { point.is_honest() }
  claim if has_figures {
    every point in points { point.is_true_to(recorded, edges, quantiles) }
  }

  var last = previous
  for at, group in groups {
    invariant are_drawn(points, range, width, recorded, oldest, end_before(groups, at, width, from))
    invariant every point in points { point.is_honest() }
    invariant if has_figures {
      every point in points { point.is_true_to(recorded, edges, quantiles) }
    }

    // Each rate is measured from a reading that's before its group.
    invariant if has_figures and not groups.is_empty() {
      is_recorded_before(last, recorded, end_before(groups, at, width, from))
    }

    proof group_is_whole(groups, at, width, recorded, from, range.end)
    point = point_of(group, last, width, edges, quantiles, recorded)
    spec before = points
    mark_missing(edit points, range.start, point.start)
    spec next = end_before(groups, at, width, from)
    proof point_follows(before, points, point, range, width, recorded, oldest, next)
    points.push(point)
    last = group.trace?.last
  }
}

fn point_of(
  group: Bucket,
  previous: Sample?,
  width: Width,
  edges: [Int],
  quantiles: [Quantile],
  recorded: ProofOnly<List<Reading>>,
) -> Point {
  spec from = group_start(group, width)

  proved require group.summary.count > 0 and group.holds(recorded, from, from + width)

  claim result.start == from and result.end == from + width
  claim result.content is :readings(_) and result.is_honest()
  claim if group.has_figures(edges) and is_recorded_before(previous, recorded, from) {
    result.is_true_to(recorded, edges, quantiles)
      and is_recorded_before(group.trace?.last, recorded, result.end)
  }

  start = group.summary.earliest.round_down(width)
  proof trace_is_of_stretch(group, recorded, start, start + width)
  found = figures(group, edges, quantiles, previous, recorded)
  proof figures_are_of_stretch(found, group, recorded, start, start + width, edges, quantiles)
  Point { start, end: start + width, content: :readings(found) }
}

fn figures(
  bucket: Bucket,
  edges: [Int],
  quantiles: [Quantile],
  previous: Sample?,
  recorded: ProofOnly<List<Reading>>,
) -> Figures {
  proved require bucket.summary.count > 0

  claim result.summary == bucket.summary
  claim if bucket.has_figures(edges) { result.describe(bucket.readings, edges, quantiles) }
  claim if result.rate is some(rate) {
    rate.is_not_negative()
      and bucket.trace is some(trace)
      and if trace.agrees_with(recorded)
          and is_recorded_before(previous, recorded, trace.first.time) {
            rate.has_no_false_spike(recorded)
          }
  }

  percentiles = quantiles.map(quantile => percentile(bucket, edges, quantile))
  rate = bucket.trace.map(trace => trace.rate(previous))
  Figures { summary: bucket.summary, histogram: bucket.histogram, percentiles, rate }
}

fn percentile(bucket: Bucket, edges: [Int], quantile: Quantile) -> Bounds {
  proved require bucket.summary.count > 0

  claim if bucket.has_figures(edges) {
    result.contain(bucket.readings, quantile) and result.are_tight(bucket.summary, edges)
  }

  rank = nearest_rank(bucket.summary.count, quantile)

  // The bounds hold because the bucket's summary and histogram are true of its readings.
  bounds = bucket.histogram.bounds_at(edges, bucket.summary, rank)
  prove if bucket.has_figures(edges) { bounds.contain(bucket.readings, quantile) } by {
    bounds_hold(bucket.readings, edges, bucket.summary, bucket.histogram, rank)
  }

  bounds
}
