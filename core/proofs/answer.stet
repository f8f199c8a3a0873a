// Why an answer is true to what was recorded. None of this is built.
//
// The proof follows the code. The resolution is that of the widest ring that the range needs, or
// one near the step that was checked, so no bucket has to be split (`Range.fits`). The walk from
// the oldest bucket to the newest then keeps the groups true up to the time that it has reached
// (`are_grouped`). Last, each group becomes a point, and only stretches with no readings are left
// between them (`are_drawn`).

part of answer

// The code chooses a resolution by looking at buckets, where the claims speak of readings.
spec fn Range.meets_readings_of(self, ring: Ring) -> Bool {
  any place in 0..ring.size() { @meets_bucket(ring, place) }
}

spec fn Range.meets_bucket(self, ring: Ring, place: Int) -> Bool {
  0 <= place < ring.size()
    and ring.time_at(place) < @end
    and @start < ring.time_at(place + 1)
    and ring.bucket(place).summary.count > 0
}

spec fn is_widest_with_readings(width: Int, rings: [Ring], range: Range) -> Bool {
  any at, ring in rings {
    ring.width == width
      and (at == 0 or range.meets_readings_of(ring))
      and every wider in at + 1..rings.size { not range.meets_readings_of(rings[wider]) }
  }
}

proof fn resolution_is_finest(
  rings: [Ring],
  forgotten: Bucket,
  recorded: [Reading],
  asked: Range,
  width: Int,
) {
  require are_laid_out(rings, forgotten, recorded), is_widest_with_readings(width, rings, asked)

  claim asked.has_resolution(width, rings, recorded)

  prove every at, ring in rings {
    asked.meets_readings_of(ring) == asked.needs_ring(rings, at, recorded)
  } by {
    met_ring_is_needed(rings, at, recorded, asked)
    needed_ring_is_met(rings, at, recorded, asked)
  }
}

proof fn met_ring_is_needed(rings: [Ring], at: Int, recorded: [Reading], asked: Range) {
  require 0 <= at < rings.size, rings[at].is_laid_out(recorded, end_of(rings, at))

  claim if asked.meets_readings_of(rings[at]) { asked.needs_ring(rings, at, recorded) }

  ring = rings[at]
  prove every place in 0..ring.size() {
    if asked.meets_bucket(ring, place) { asked.needs_ring(rings, at, recorded) }
  } by {
    each = ring.bucket(place).readings[0]
    place_has_time(ring, place, each.time)
  }
}

proof fn needed_ring_is_met(rings: [Ring], at: Int, recorded: [Reading], asked: Range) {
  require 0 <= at < rings.size, rings[at].is_laid_out(recorded, end_of(rings, at))

  claim if asked.needs_ring(rings, at, recorded) { asked.meets_readings_of(rings[at]) }

  ring = rings[at]
  prove every each in recorded {
    if ring.start <= each.time < end_of(rings, at)
        and bucket_start(each.time, ring.width) < asked.end
        and asked.start < bucket_start(each.time, ring.width) + ring.width {
      asked.meets_readings_of(ring)
    }
  } by {
    place = (each.time - ring.start) / ring.width
    place_has_time(ring, place, each.time)
  }
}

proof fn place_has_time(ring: Ring, place: Int, time: Int) {
  require ring.time_at(place) <= time < ring.time_at(place + 1)

  claim bucket_start(time, ring.width) == ring.time_at(place)
  claim ring.time_at(place + 1) == ring.time_at(place) + ring.width

  prove ring.time_at(place) % ring.width == 0
}

// A tier's width divides the time at which the last tier begins.
pub proof fn own_resolution_straddles_nothing(
  found: Answer,
  rings: [Ring],
  recorded: [Reading],
  asked: Range,
) {
  spec oldest = oldest_time(rings)
  spec width = found.resolution

  require widths_nest(rings), asked.has_resolution(width, rings, recorded), found.covers(asked)
  require every point in found.points { point.has_true_status(recorded, oldest, width) }

  claim every point in found.points { point.is_on_its_side_of(oldest) } by {
    multiple_of_multiple(oldest, rings[rings.size - 1].width, width)
    multiples_are_apart(point.start, oldest, width)
    multiples_are_apart(oldest, point.end, width)
  }
}

// The harm that a wrong resolution would do is to blur detail that a tier still has to keep.
pub proof fn recent_ranges_are_fine(rings: [Ring], recorded: [Reading], asked: Range, width: Int) {
  require widths_nest(rings), tiers_follow(rings), starts_descend(rings)
  require asked.has_resolution(width, rings, recorded)
  require every ring in rings { ring.is_aged_to(newest_time(recorded)) }

  claim every ring in rings {
    if asked.start >= ring.start { width <= ring.width }
  }

  prove every wide in 1..rings.size {
    if asked.start >= rings[wide - 1].start { not asked.needs_ring(rings, wide, recorded) }
  } by {
    prove every each in recorded {
      if each.time < rings[wide - 1].start {
        bucket_start(each.time, rings[wide].width) + rings[wide].width <= rings[wide - 1].start
      }
    } by {
      multiples_are_apart(
        bucket_start(each.time, rings[wide].width),
        rings[wide - 1].start,
        rings[wide].width,
      )
    }
  }
}

spec fn Range.clamp(self, time: Int) -> Int { max(@start, min(time, @end)) }

// How far into the range a walk through the rings has come, when it gets to this bucket.
spec fn Range.reached(self, rings: [Ring], at: Int, place: Int) -> Int {
  ring = rings.get(at) else return @start
  @clamp(min(ring.time_at(place), end_of(rings, at)))
}

spec fn Range.splits_ring(self, ring: Ring, width: Width) -> Bool {
  any place in 0..ring.size() { @splits_bucket(ring, place, width) }
}

// Whether the bucket's readings reach into the range, and cross a multiple of the width.
spec fn Range.splits_bucket(self, ring: Ring, place: Int, width: Width) -> Bool {
  0 <= place < ring.size()
    and ring.bucket(place).summary.count > 0
    and ring.bucket(place).summary.earliest < @end
    and @start <= ring.bucket(place).summary.latest
    and ring.bucket(place).summary.earliest < bucket_start(ring.bucket(place).summary.latest, width)
}

// Whether the rings have all the readings in the range, and they can be put in buckets of this
// width with no bucket split.
spec fn Range.fits(self, width: Width, rings: [Ring], recorded: [Reading]) -> Bool {
  @start <= @end
    and @start % width == 0
    and @end % width == 0
    and rings.size > 0
    and is_gap(recorded, @start, @clamp(oldest_time(rings)))
    and every at, ring in rings {
      ring.is_laid_out(recorded, end_of(rings, at)) and not @splits_ring(ring, width)
    }
}

spec fn Range.is_widening_of(self, asked: Range, width: Width) -> Bool {
  @start % width == 0
    and @end % width == 0
    and @start <= asked.start < @start + width
    and @end - width < asked.end <= @end
}

// The code finds a split from each bucket's first and last times, where the claims speak of
// readings.
proof fn split_buckets_tell(
  rings: [Ring],
  recorded: [Reading],
  asked: Range,
  width: Width,
  range: Range,
) {
  require range.is_widening_of(asked, width)
  require every at, ring in rings { ring.is_laid_out(recorded, end_of(rings, at)) }

  claim asked.is_split(width, rings, recorded)
    == any ring in rings { range.splits_ring(ring, width) }

  multiples_are_apart(range.start, bucket_start(asked.start, width), width)
  multiples_are_apart(bucket_start(asked.start, width), range.start, width)
  multiples_are_apart(range.end, bucket_start(asked.end - 1, width) + width, width)
  multiples_are_apart(bucket_start(asked.end - 1, width) + width, range.end, width)
  prove range.start == bucket_start(asked.start, width)
  prove range.end == bucket_start(asked.end - 1, width) + width

  prove every at, ring in rings {
    every place in 0..ring.size() {
      if range.splits_bucket(ring, place, width) { asked.is_split(width, rings, recorded) }
    }
  } by {
    bucket = ring.bucket(place)
    end = min(ring.time_at(place + 1), end_of(rings, at))
    held_readings(bucket, recorded, ring.time_at(place), end)
    place_has_time(ring, place, bucket.summary.earliest)
    place_has_time(ring, place, bucket.summary.latest)
  }

  prove every at, ring in rings {
    every early in recorded {
      every late in recorded {
        if ring.start <= early.time
            and late.time < end_of(rings, at)
            and bucket_start(early.time, ring.width) == bucket_start(late.time, ring.width)
            and asked.parts(early.time, late.time, width) {
          range.splits_ring(ring, width)
        }
      }
    }
  } by {
    parted_readings_split(ring, end_of(rings, at), recorded, range, width, early, late)
  }
}

proof fn parted_readings_split(
  ring: Ring,
  end: Int,
  recorded: [Reading],
  range: Range,
  width: Width,
  early: Reading,
  late: Reading,
) {
  require ring.is_laid_out(recorded, end), recorded.has(early), recorded.has(late)
  require ring.start <= early.time < range.end, range.start <= late.time < end
  require bucket_start(early.time, ring.width) == bucket_start(late.time, ring.width)
  require early.time < bucket_start(late.time, width)

  claim range.splits_ring(ring, width)

  place = (early.time - ring.start) / ring.width
  place_has_time(ring, place, early.time)
  bucket = ring.bucket(place)
  prove bucket.readings.count_of(early) > 0 and bucket.readings.count_of(late) > 0
  last = bucket_start(bucket.summary.latest, width)
  multiples_are_apart(last, bucket_start(late.time, width), width)
  prove range.splits_bucket(ring, place, width)
}

// Two times in one bucket are also in one step, if that's a multiple of the bucket's width.
proof fn multiple_keeps_together(narrow: Width, width: Width, recorded: [Reading]) {
  require width % narrow == 0

  claim every late in recorded {
    bucket_start(late.time, width) <= bucket_start(late.time, narrow)
  } by {
    multiple_of_multiple(bucket_start(late.time, width), width, narrow)
    multiples_are_apart(bucket_start(late.time, narrow), bucket_start(late.time, width), narrow)
  }
}

proof fn multiple_splits_nothing(rings: [Ring], recorded: [Reading], asked: Range, width: Width) {
  require every ring in rings { width % ring.width == 0 }

  claim not asked.is_split(width, rings, recorded)

  prove every ring in rings {
    every late in recorded {
      bucket_start(late.time, width) <= bucket_start(late.time, ring.width)
    }
  } by {
    multiple_keeps_together(ring.width, width, recorded)
  }
}

// The harm that rounding a step would do is to blur detail that a tier has.
pub proof fn recent_steps_are_kept(rings: [Ring], recorded: [Reading], asked: Range, step: Width) {
  require widths_nest(rings), starts_descend(rings)

  claim every at, ring in rings {
    if step % ring.width == 0 and bucket_start(asked.start, step) >= ring.start {
      not asked.is_split(step, rings, recorded)
    }
  } by {
    prove every fine in 0..=at {
      every late in recorded {
        bucket_start(late.time, step) <= bucket_start(late.time, rings[fine].width)
      }
    } by {
      multiple_of_multiple(step, ring.width, rings[fine].width)
      multiple_keeps_together(rings[fine].width, step, recorded)
    }

    prove every wide in at + 1..rings.size { end_of(rings, wide) <= ring.start }
  }
}

// Each width near the step is at most the one that was just tried, or at least the next.
proof fn no_width_is_skipped(step: Width, rings: [Ring], at: Int, tried: Int, next: Int) {
  require widths_nest(rings), 0 <= at < rings.size, step <= tried
  require every fine in 0..at { tried % rings[fine].width == 0 }
  require next % rings[at].width == 0, step <= next < step + rings[at].width

  claim every fine in 0..=at { next % rings[fine].width == 0 } by {
    multiple_of_multiple(next, rings[at].width, rings[fine].width)
  }

  claim every width: Width {
    if is_near(width, step, rings) { width <= tried or next <= width }
  } by {
    prove every i, ring in rings {
      if width % ring.width == 0 and step <= width < step + ring.width {
        width <= tried or next <= width
      }
    } by {
      if i < at {
        multiples_are_apart(tried, width, ring.width)
      } else {
        multiple_of_multiple(width, ring.width, rings[at].width)
        multiples_are_apart(width, next, rings[at].width)
      }
    }
  }
}

proof fn own_resolution_splits_nothing(
  rings: [Ring],
  recorded: [Reading],
  asked: Range,
  width: Width,
) {
  require widths_nest(rings), asked.has_resolution(width, rings, recorded)

  claim not asked.is_split(width, rings, recorded)

  prove every ring in rings {
    if width % ring.width == 0 {
      every late in recorded {
        bucket_start(late.time, width) <= bucket_start(late.time, ring.width)
      }
    }
  } by {
    multiple_keeps_together(ring.width, width, recorded)
  }

  prove every at, ring in rings {
    if width % ring.width != 0 {
      every each in recorded {
        spec start = bucket_start(each.time, ring.width)
        if ring.start <= each.time < end_of(rings, at) {
          start + ring.width <= bucket_start(asked.start, width)
            or bucket_start(asked.end - 1, width) + width <= start
        }
      }
    }
  } by {
    prove ring.width % width == 0 and not asked.needs_ring(rings, at, recorded)
    prove every each in recorded {
      spec start = bucket_start(each.time, ring.width)
      if ring.start <= each.time < end_of(rings, at) {
        start + ring.width <= bucket_start(asked.start, width)
          or bucket_start(asked.end - 1, width) + width <= start
      }
    } by {
      start = bucket_start(each.time, ring.width)
      multiple_of_multiple(start, ring.width, width)
      multiple_of_multiple(start + ring.width, ring.width, width)
      multiples_are_apart(bucket_start(asked.start, width), start + ring.width, width)
      multiples_are_apart(bucket_start(asked.end - 1, width), start, width)
    }
  }
}

spec fn group_start(group: Bucket, width: Width) -> Int {
  bucket_start(group.summary.earliest, width)
}

// Where the groups before this position end.
spec fn end_before(groups: [Bucket], at: Int, width: Width, from: Int) -> Int {
  if 0 < at <= groups.size { group_start(groups[at - 1], width) + width } else { from }
}

// Whether the groups are the buckets of this width that have readings from `from` up to `to`, in
// order.
spec fn are_grouped(
  groups: [Bucket],
  width: Width,
  recorded: [Reading],
  from: Int,
  to: Int,
) -> Bool {
  is_gap(recorded, end_before(groups, groups.size, width, from), to)
    and every at in 0..groups.size {
      is_group(groups[at], width, recorded, end_before(groups, at, width, from), to)
    }
}

// Whether this is the first bucket of this width that has readings from `from` up to `to`.
spec fn is_group(group: Bucket, width: Width, recorded: [Reading], from: Int, to: Int) -> Bool {
  start = group_start(group, width)
  group.summary.count > 0
    and from <= start < to
    and is_gap(recorded, from, start)
    and group.holds(recorded, start, min(start + width, to))
}

// Whether this bucket has the readings from `from` up to `to`, and those are all in one group.
spec fn is_piece(bucket: Bucket, width: Width, recorded: [Reading], from: Int, to: Int) -> Bool {
  bucket.summary.count > 0
    and bucket.holds(recorded, from, to)
    and group_start(bucket, width) <= from < to <= group_start(bucket, width) + width
}

// One reading tells whether all of a bucket is in the range.
proof fn bucket_is_in_or_out(
  rings: [Ring],
  at: Int,
  place: Int,
  recorded: [Reading],
  range: Range,
  width: Width,
) {
  require range.fits(width, rings, recorded), 0 <= at < rings.size, 0 <= place < rings[at].size()

  spec bucket = rings[at].bucket(place)
  spec reached = range.reached(rings, at, place)
  spec next = range.reached(rings, at, place + 1)

  claim reached <= next
  claim if bucket.summary.count > 0 and range.start <= bucket.summary.earliest < range.end {
    reached <= bucket.summary.earliest
      and bucket.summary.latest < next
      and is_gap(recorded, reached, bucket.summary.earliest)
      and is_piece(bucket, width, recorded, bucket.summary.earliest, bucket.summary.latest + 1)
      and is_gap(recorded, bucket.summary.latest + 1, next)
  } else {
    is_gap(recorded, reached, next)
  }

  ring = rings[at]
  start = ring.time_at(place)
  end = min(ring.time_at(place + 1), end_of(rings, at))
  held_readings(bucket, recorded, start, end)
  prove not range.splits_bucket(ring, place, width)
  if bucket.summary.count > 0 {
    prove every each in recorded {
      if start <= each.time < end {
        bucket.summary.earliest <= each.time <= bucket.summary.latest
      }
    }

    last = bucket_start(bucket.summary.latest, width)
    multiples_are_apart(last, range.start, width)
    multiples_are_apart(last, range.end, width)
    multiples_are_apart(group_start(bucket, width), last, width)
    multiples_are_apart(last, group_start(bucket, width), width)
  }
}

proof fn held_readings(bucket: Bucket, recorded: [Reading], start: Int, end: Int) {
  require bucket.holds(recorded, start, end)

  claim (bucket.summary.count == 0) == is_gap(recorded, start, end)
  claim if bucket.summary.count > 0 {
    start <= bucket.summary.earliest <= bucket.summary.latest < end
      and recorded.any(each => each.time == bucket.summary.earliest)
      and recorded.any(each => each.time == bucket.summary.latest)
  }
}

proof fn groups_pass_gap(
  groups: [Bucket],
  width: Width,
  recorded: [Reading],
  from: Int,
  to: Int,
  next: Int,
) {
  require are_grouped(groups, width, recorded, from, to), to <= next, is_gap(recorded, to, next)

  claim are_grouped(groups, width, recorded, from, next)
}

// Only the last group can still be waiting for readings.
proof fn earlier_groups_are_whole(
  groups: [Bucket],
  width: Width,
  recorded: [Reading],
  from: Int,
  to: Int,
  next: Int,
) {
  require are_grouped(groups, width, recorded, from, to), to <= next

  claim every at in 0..groups.size - 1 {
    is_group(groups[at], width, recorded, end_before(groups, at, width, from), next)
  }
}

proof fn last_group_is_before(
  groups: [Bucket],
  bucket: Bucket,
  width: Width,
  recorded: [Reading],
  from: Int,
  to: Int,
  next: Int,
) {
  spec last = groups.size - 1

  require groups.size > 0, are_grouped(groups, width, recorded, from, to)
  require is_piece(bucket, width, recorded, to, next)

  claim groups[last].is_before(bucket.summary.earliest)

  start = group_start(groups[last], width)
  held_readings(groups[last], recorded, start, min(start + width, to))
  held_readings(bucket, recorded, to, next)
}

proof fn last_group_grows(
  before: [Bucket],
  bucket: Bucket,
  after: [Bucket],
  width: Width,
  recorded: [Reading],
  from: Int,
  to: Int,
  next: Int,
) {
  spec last = before.size - 1

  require before.size > 0, after.size == before.size
  require are_grouped(before, width, recorded, from, to),
    is_piece(bucket, width, recorded, to, next)
  require before[last].summary.earliest >= group_start(bucket, width)
  require every at in 0..last { identical(after[at], before[at]) }
  require after[last].readings == before[last].readings + bucket.readings
  require after[last].summary.count > 0
  require after[last].summary.earliest
    == min(before[last].summary.earliest, bucket.summary.earliest)

  claim are_grouped(after, width, recorded, from, next)

  start = group_start(before[last], width)
  prove is_group(before[last], width, recorded, end_before(before, last, width, from), to)
  held_readings(before[last], recorded, start, min(start + width, to))
  held_readings(bucket, recorded, to, next)
  multiples_are_apart(start, group_start(bucket, width), width)
  earlier_groups_are_whole(before, width, recorded, from, to, next)
}

proof fn new_group_follows(
  groups: [Bucket],
  bucket: Bucket,
  width: Width,
  recorded: [Reading],
  from: Int,
  to: Int,
  next: Int,
) {
  require from <= to, from % width == 0
  require are_grouped(groups, width, recorded, from, to),
    is_piece(bucket, width, recorded, to, next)
  require groups.size == 0 or groups[groups.size - 1].summary.earliest < group_start(bucket, width)

  claim are_grouped(groups + [bucket], width, recorded, from, next)

  start = group_start(bucket, width)
  multiples_are_apart(start, from, width)
  if groups.size > 0 {
    multiples_are_apart(group_start(groups[groups.size - 1], width), start, width)
  }

  prove every each: Reading {
    if start <= each.time < to { recorded.count_of(each) == 0 }
  }

  earlier_groups_are_whole(groups, width, recorded, from, to, next)
}

// Whether the points are right so far, and only a missing stretch is left before `next`.
spec fn are_drawn(
  points: [Point],
  range: Range,
  width: Width,
  recorded: [Reading],
  oldest: Int,
  next: Int,
) -> Bool {
  reached = if points.is_empty() { range.start } else { points[points.size - 1].end }
  are_joined(points, width)
    and (points.is_empty()
      or (points[0].start == range.start and points[points.size - 1].content is not :missing))
    and every point in points { point.has_true_status(recorded, oldest, width) }
    and (is_gap(recorded, next, oldest)
      or next == range.end
      or is_gap(recorded, -time_limit, range.end))
    and reached <= next <= range.end
    and is_gap(recorded, reached, next)
    and (reached == range.end
      or is_gap(recorded, reached, oldest)
      or is_gap(recorded, -time_limit, range.end))
}

// Whether these are the points from before, and then any missing stretch up to `end`.
spec fn is_marked(points: [Point], before: [Point], start: Int, end: Int) -> Bool {
  reached = if before.is_empty() { start } else { before[before.size - 1].end }
  if reached >= end { return identical(points, before) }
  gap = points.last() else return false
  identical(points, before + [gap])
    and gap.content is :missing
    and gap.start == reached
    and gap.end == end
}

// With this lemma, the loop in `answer` doesn't need a long search.
proof fn point_follows(
  before: [Point],
  marked: [Point],
  point: Point,
  range: Range,
  width: Width,
  recorded: [Reading],
  oldest: Int,
  next: Int,
) {
  require are_drawn(before, range, width, recorded, oldest, next), range.start % width == 0
  require is_marked(marked, before, range.start, point.start)
  require point.content is :readings(_), point.start % width == 0, point.end % width == 0
  require next <= point.start, point.end == point.start + width, point.end <= range.end
  require is_gap(recorded, next, point.start), not is_gap(recorded, point.start, point.end)

  claim are_drawn(marked + [point], range, width, recorded, oldest, point.end)

  prove are_joined(marked, width)
}

proof fn expired_part_is_true(
  forgotten: Bucket,
  recorded: [Reading],
  oldest: Int,
  range: Range,
  width: Width,
) {
  require forgotten.holds(recorded, -time_limit, oldest)
  require range.start < range.end, range.start % width == 0, range.end % width == 0

  claim match expired_part(forgotten.summary, range, width) {
    some(part) => range.start <= part.start < part.end <= range.end
      and part.start % width == 0
      and part.end % width == 0
      and (part.start == range.start or is_gap(recorded, -time_limit, part.start))
      and (part.end == range.end or is_gap(recorded, part.end, oldest))
      and not is_gap(recorded, -time_limit, min(part.start + width, oldest))
      and not is_gap(recorded, part.end - width, oldest)
    none => is_gap(recorded, range.start, oldest) or is_gap(recorded, -time_limit, range.end)
  }

  held_readings(forgotten, recorded, -time_limit, oldest)
  if forgotten.summary.count > 0 {
    prove every each in recorded {
      if each.time < oldest {
        forgotten.summary.earliest <= each.time <= forgotten.summary.latest
      }
    }
  }
}

proof fn group_is_whole(
  groups: [Bucket],
  at: Int,
  width: Width,
  recorded: [Reading],
  range: Range,
  start: Int,
) {
  spec from = range.start

  require are_grouped(groups, width, recorded, from, range.clamp(time_limit + 1)),
    0 <= at < groups.size
  require range.start <= range.end, range.end % width == 0
  require start % width == 0, start <= groups[at].summary.earliest < start + width

  claim start == group_start(groups[at], width) and groups[at].summary.count > 0
  claim end_before(groups, at, width, from) <= start and start + width <= range.end
  claim (start + width) % width == 0
  claim is_gap(recorded, end_before(groups, at, width, from), start)
  claim groups[at].holds(recorded, start, start + width)
    and not is_gap(recorded, start, start + width)

  held_readings(groups[at], recorded, start, min(start + width, range.clamp(time_limit + 1)))
}

// A bucket has the readings of its stretch in another order, which none of the figures depends on.
proof fn figures_are_of_stretch(
  figures: Figures,
  bucket: Bucket,
  recorded: [Reading],
  start: Int,
  end: Int,
  edges: [Int],
  quantiles: [Quantile],
) {
  require bucket.holds(recorded, start, end)

  claim if figures.describe(bucket.readings, edges, quantiles) {
    figures.describe(between(recorded, start, end), edges, quantiles)
  } by {
    order_is_ignored(figures, bucket.readings, between(recorded, start, end), edges, quantiles)
  }
}

// If all the readings never drop, then nor do those of one stretch.
proof fn trace_is_of_stretch(bucket: Bucket, recorded: [Reading], start: Int, end: Int) {
  require bucket.holds(recorded, start, end)

  claim if bucket.trace is some(trace) and trace.agrees_with(bucket.readings) {
    trace.agrees_with(recorded) and start <= trace.first.time and trace.last.time < end
  }
}

proof fn order_is_ignored(
  figures: Figures,
  a: [Reading],
  b: [Reading],
  edges: [Int],
  quantiles: [Quantile],
) {
  require is_permutation(a, b), figures.describe(a, edges, quantiles)

  claim figures.describe(b, edges, quantiles)
}
