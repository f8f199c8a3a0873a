// Why the points are true to what was recorded. Each group becomes a point, and only stretches with
// no readings are left between them (`are_drawn`). None of this is built.

part of answer

spec fn Point.is_true_to(self, recorded: [Reading], edges: [Int], quantiles: [Quantile]) -> Bool {
  @has_true_figures(recorded, edges, quantiles) and @has_no_false_spike(recorded)
}

// Where the points end, or `start` if there are none yet.
spec fn drawn_to(points: [Point], start: Int) -> Int {
  if points.is_empty() { start } else { points[points.size - 1].end }
}

// Whether the points are right so far, and only a missing stretch is left before `next`.
spec fn are_drawn(
  points: [Point],
  range: Range,
  width: Width,
  recorded: [Reading],
  oldest: Int,
  next: Int,
) -> Bool {
  reached = drawn_to(points, range.start)
  are_joined(points, width)
    and (points.is_empty()
      or (points[0].start == range.start and points[points.size - 1].content is not :missing))
    and every point in points { point.has_true_status(recorded, oldest, width) }
    and (is_gap(recorded, next, oldest)
      or next == range.end
      or is_gap(recorded, -time_limit, range.end))
    and reached <= next <= range.end
    and is_gap(recorded, reached, next)
    and (reached == range.end
      or is_gap(recorded, reached, oldest)
      or is_gap(recorded, -time_limit, range.end))
}

// Whether the points are right so far, and the groups have the readings in the rest of the range.
spec fn are_ready(
  points: [Point],
  groups: [Bucket],
  range: Range,
  width: Width,
  recorded: [Reading],
  oldest: Int,
) -> Bool {
  rest = Range { start: drawn_to(points, range.start), end: range.end }
  are_drawn(points, range, width, recorded, oldest, rest.start)
    and are_grouped(groups, width, recorded, rest.start, rest.clamp(time_limit + 1))
}

// Whether these are the points from before, and then any missing stretch up to `end`.
spec fn is_marked(points: [Point], before: [Point], start: Int, end: Int) -> Bool {
  reached = drawn_to(before, start)
  if reached >= end { return identical(points, before) }
  gap = points.last() else return false
  identical(points, before + [gap])
    and gap.content is :missing
    and gap.start == reached
    and gap.end == end
}

// With this lemma, the loop in `draw_groups` doesn't need a long search.
proof fn point_follows(
  before: [Point],
  marked: [Point],
  point: Point,
  range: Range,
  width: Width,
  recorded: [Reading],
  oldest: Int,
  next: Int,
) {
  require are_drawn(before, range, width, recorded, oldest, next), range.start % width == 0
  require is_marked(marked, before, range.start, point.start)
  require point.content is :readings(_), point.start % width == 0, point.end % width == 0
  require next <= point.start, point.end == point.start + width, point.end <= range.end
  require is_gap(recorded, next, point.start), not is_gap(recorded, point.start, point.end)

  claim are_drawn(marked + [point], range, width, recorded, oldest, point.end)

  prove are_joined(marked, width)
}

proof fn expired_part_is_true(
  forgotten: Bucket,
  recorded: [Reading],
  oldest: Int,
  range: Range,
  width: Width,
) {
  require forgotten.holds(recorded, -time_limit, oldest)
  require range.start < range.end, range.start % width == 0, range.end % width == 0

  claim match expired_part(forgotten.summary, range, width) {
    some(part) => range.start <= part.start < part.end <= range.end
      and part.start % width == 0
      and part.end % width == 0
      and (part.start == range.start or is_gap(recorded, -time_limit, part.start))
      and (part.end == range.end or is_gap(recorded, part.end, oldest))
      and not is_gap(recorded, -time_limit, min(part.start + width, oldest))
      and not is_gap(recorded, part.end - width, oldest)
    none => is_gap(recorded, range.start, oldest) or is_gap(recorded, -time_limit, range.end)
  }

  held_readings(forgotten, recorded, -time_limit, oldest)
  if forgotten.summary.count > 0 {
    prove every each in recorded {
      if each.time < oldest {
        forgotten.summary.earliest <= each.time <= forgotten.summary.latest
      }
    }
  }
}

// If there's a group, then all that has aged out is before it.
proof fn expired_is_before_groups(
  forgotten: Bucket,
  groups: [Bucket],
  recorded: [Reading],
  oldest: Int,
  range: Range,
  width: Width,
) {
  require forgotten.holds(recorded, -time_limit, oldest)
  require range.start <= range.end, range.end % width == 0
  require are_grouped(groups, width, recorded, range.start, range.clamp(time_limit + 1))
  require is_gap(recorded, range.start, oldest)
    or range.start == range.end
    or is_gap(recorded, -time_limit, range.end)

  claim if not groups.is_empty() { forgotten.is_before(range.start) } by {
    group_is_whole(groups, 0, width, recorded, range.start, range.end)
    held_readings(forgotten, recorded, -time_limit, oldest)
  }
}

// A bucket has the readings of its stretch in another order, which none of the figures depends on.
proof fn figures_are_of_stretch(
  figures: Figures,
  bucket: Bucket,
  recorded: [Reading],
  start: Int,
  end: Int,
  edges: [Int],
  quantiles: [Quantile],
) {
  require bucket.holds(recorded, start, end)

  claim if figures.describe(bucket.readings, edges, quantiles) {
    figures.describe(between(recorded, start, end), edges, quantiles)
  } by {
    order_is_ignored(figures, bucket.readings, between(recorded, start, end), edges, quantiles)
  }
}

// If all the readings never drop, then nor do those of one stretch.
proof fn trace_is_of_stretch(bucket: Bucket, recorded: [Reading], start: Int, end: Int) {
  require bucket.holds(recorded, start, end)

  claim if bucket.trace is some(trace) and trace.agrees_with(bucket.readings) {
    trace.agrees_with(recorded) and start <= trace.first.time and trace.last.time < end
  }
}

proof fn order_is_ignored(
  figures: Figures,
  a: [Reading],
  b: [Reading],
  edges: [Int],
  quantiles: [Quantile],
) {
  require is_permutation(a, b), figures.describe(a, edges, quantiles)

  claim figures.describe(b, edges, quantiles)
}
