// How an answer's points are drawn, from its groups and the gaps between them.

part of answer

fn expired_part(forgotten: Summary, range: Range, width: Width) -> Range? {
  claim if result is some(part) and range.start % width == 0 and range.end % width == 0 {
    part.start % width == 0 and part.end % width == 0
  }

  if forgotten.is_empty() { return none }
  all = widened(Range { start: forgotten.earliest, end: forgotten.latest + 1 }, width)
  part = Range { start: max(all.start, range.start), end: min(all.end, range.end) }
  if part.start < part.end { part } else { none }
}

// Adds a gap from the last point, or from `start` if there are none yet, up to `end`.
fn mark_missing(edit points: List<Point>, start: Int, end: Int) {
  claim is_marked(points, old points, start, end)

  reached = points.last()?.end else start
  if reached < end {
    points.push(Point { start: reached, end, content: :missing })
  }
}

// Returns a counter's last sample before this time, among those that the rings still hold.
fn sample_before(rings: [Ring], time: Int, recorded: ProofOnly<List<Reading>>) -> Sample? {
  proved require every at, ring in rings { ring.is_laid_out(recorded, end_of(rings, at)) }

  claim every edges: List<Int> {
    if rings.all(ring => ring.has_figures(edges)) { is_recorded_before(result, recorded, time) }
  }

  for at, ring in rings {
    for place in reverse 0..ring.size() {
      spec end = min(ring.time_at(place + 1), end_of(rings, at))
      proof trace_is_of_stretch(ring.bucket(place), recorded, ring.time_at(place), end)
      if ring.bucket(place).trace is some(trace) and trace.last.time < time { return trace.last }
    }
  }

  none
}

fn figures(
  bucket: Bucket,
  edges: [Int],
  quantiles: [Quantile],
  previous: Sample?,
  recorded: ProofOnly<List<Reading>>,
) -> Figures {
  proved require bucket.summary.count > 0

  claim result.summary == bucket.summary
  claim if bucket.has_figures(edges) { result.describe(bucket.readings, edges, quantiles) }
  claim if result.rate is some(rate) {
    rate.is_not_negative()
      and bucket.trace is some(trace)
      and if trace.agrees_with(recorded)
          and is_recorded_before(previous, recorded, trace.first.time) {
            rate.has_no_false_spike(recorded)
          }
  }

  percentiles = quantiles.map(quantile => percentile(bucket, edges, quantile))
  rate = bucket.trace.map(trace => trace.rate(previous))
  Figures { summary: bucket.summary, histogram: bucket.histogram, percentiles, rate }
}

fn percentile(bucket: Bucket, edges: [Int], quantile: Quantile) -> Bounds {
  proved require bucket.summary.count > 0

  claim if bucket.has_figures(edges) {
    result.contain(bucket.readings, quantile) and result.are_tight(bucket.summary, edges)
  }

  rank = nearest_rank(bucket.summary.count, quantile)

  // The bounds hold because the bucket's summary and histogram are true of its readings.
  bounds = bucket.histogram.bounds_at(edges, bucket.summary, rank)
  prove if bucket.has_figures(edges) { bounds.contain(bucket.readings, quantile) } by {
    bounds_hold(bucket.readings, edges, bucket.summary, bucket.histogram, rank)
  }

  bounds
}
