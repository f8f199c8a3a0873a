// Why each group has just the readings of its own time. No bucket has to be split (`Range.fits`),
// so the walk from the oldest bucket to the newest keeps the groups true up to the time that it has
// reached (`are_grouped`). None of this is built.

part of answer

spec fn Range.clamp(self, time: Int) -> Int { max(@start, min(time, @end)) }

// How far into the range a walk through the rings has come, when it gets to this bucket.
spec fn Range.reached(self, rings: [Ring], at: Int, place: Int) -> Int {
  ring = rings.get(at) else return @start
  @clamp(min(ring.time_at(place), end_of(rings, at)))
}

// Whether the rings have all the readings in the range, and they can be put in buckets of this
// width with no bucket split.
spec fn Range.fits(self, width: Width, rings: [Ring], recorded: [Reading]) -> Bool {
  @start <= @end
    and @start % width == 0
    and @end % width == 0
    and rings.size > 0
    and is_gap(recorded, @start, @clamp(oldest_time(rings)))
    and every at, ring in rings {
      ring.is_laid_out(recorded, end_of(rings, at)) and not @splits_ring(ring, width)
    }
}

spec fn group_start(group: Bucket, width: Width) -> Int {
  bucket_start(group.summary.earliest, width)
}

// Where the groups before this position end.
spec fn end_before(groups: [Bucket], at: Int, width: Width, from: Int) -> Int {
  if 0 < at <= groups.size { group_start(groups[at - 1], width) + width } else { from }
}

// Whether the groups are the buckets of this width that have readings from `from` up to `to`, in
// order.
spec fn are_grouped(
  groups: [Bucket],
  width: Width,
  recorded: [Reading],
  from: Int,
  to: Int,
) -> Bool {
  is_gap(recorded, end_before(groups, groups.size, width, from), to)
    and every at in 0..groups.size {
      is_group(groups[at], width, recorded, end_before(groups, at, width, from), to)
    }
}

// Whether this is the first bucket of this width that has readings from `from` up to `to`.
spec fn is_group(group: Bucket, width: Width, recorded: [Reading], from: Int, to: Int) -> Bool {
  start = group_start(group, width)
  group.summary.count > 0
    and from <= start < to
    and is_gap(recorded, from, start)
    and group.holds(recorded, start, min(start + width, to))
}

// Whether this bucket has the readings from `from` up to `to`, and those are all in one group.
spec fn is_piece(bucket: Bucket, width: Width, recorded: [Reading], from: Int, to: Int) -> Bool {
  bucket.summary.count > 0
    and bucket.holds(recorded, from, to)
    and group_start(bucket, width) <= from < to <= group_start(bucket, width) + width
}

// One reading tells whether all of a bucket is in the range.
proof fn bucket_is_in_or_out(
  rings: [Ring],
  at: Int,
  place: Int,
  recorded: [Reading],
  range: Range,
  width: Width,
) {
  require range.fits(width, rings, recorded), 0 <= at < rings.size, 0 <= place < rings[at].size()

  spec bucket = rings[at].bucket(place)
  spec reached = range.reached(rings, at, place)
  spec next = range.reached(rings, at, place + 1)

  claim reached <= next
  claim if bucket.summary.count > 0 and range.start <= bucket.summary.earliest < range.end {
    reached <= bucket.summary.earliest
      and bucket.summary.latest < next
      and is_gap(recorded, reached, bucket.summary.earliest)
      and is_piece(bucket, width, recorded, bucket.summary.earliest, bucket.summary.latest + 1)
      and is_gap(recorded, bucket.summary.latest + 1, next)
  } else {
    is_gap(recorded, reached, next)
  }

  ring = rings[at]
  start = ring.time_at(place)
  end = min(ring.time_at(place + 1), end_of(rings, at))
  held_readings(bucket, recorded, start, end)
  prove not range.splits_bucket(ring, place, width)
  if bucket.summary.count > 0 {
    prove every each in recorded {
      if start <= each.time < end {
        bucket.summary.earliest <= each.time <= bucket.summary.latest
      }
    }

    last = bucket_start(bucket.summary.latest, width)
    multiples_are_apart(last, range.start, width)
    multiples_are_apart(last, range.end, width)
    multiples_are_apart(group_start(bucket, width), last, width)
    multiples_are_apart(last, group_start(bucket, width), width)
  }
}

proof fn held_readings(bucket: Bucket, recorded: [Reading], start: Int, end: Int) {
  require bucket.holds(recorded, start, end)

  claim (bucket.summary.count == 0) == is_gap(recorded, start, end)
  claim if bucket.summary.count > 0 {
    start <= bucket.summary.earliest <= bucket.summary.latest < end
      and recorded.any(each => each.time == bucket.summary.earliest)
      and recorded.any(each => each.time == bucket.summary.latest)
  }
}

proof fn groups_pass_gap(
  groups: [Bucket],
  width: Width,
  recorded: [Reading],
  from: Int,
  to: Int,
  next: Int,
) {
  require are_grouped(groups, width, recorded, from, to), to <= next, is_gap(recorded, to, next)

  claim are_grouped(groups, width, recorded, from, next)
}

// Only the last group can still be waiting for readings.
proof fn earlier_groups_are_whole(
  groups: [Bucket],
  width: Width,
  recorded: [Reading],
  from: Int,
  to: Int,
  next: Int,
) {
  require are_grouped(groups, width, recorded, from, to), to <= next

  claim every at in 0..groups.size - 1 {
    is_group(groups[at], width, recorded, end_before(groups, at, width, from), next)
  }
}

proof fn last_group_is_before(
  groups: [Bucket],
  bucket: Bucket,
  width: Width,
  recorded: [Reading],
  from: Int,
  to: Int,
  next: Int,
) {
  spec last = groups.size - 1

  require groups.size > 0, are_grouped(groups, width, recorded, from, to)
  require is_piece(bucket, width, recorded, to, next)

  claim groups[last].is_before(bucket.summary.earliest)

  start = group_start(groups[last], width)
  held_readings(groups[last], recorded, start, min(start + width, to))
  held_readings(bucket, recorded, to, next)
}

proof fn last_group_grows(
  before: [Bucket],
  bucket: Bucket,
  after: [Bucket],
  width: Width,
  recorded: [Reading],
  from: Int,
  to: Int,
  next: Int,
) {
  spec last = before.size - 1

  require before.size > 0, after.size == before.size
  require are_grouped(before, width, recorded, from, to),
    is_piece(bucket, width, recorded, to, next)
  require before[last].summary.earliest >= group_start(bucket, width)
  require every at in 0..last { identical(after[at], before[at]) }
  require after[last].readings == before[last].readings + bucket.readings
  require after[last].summary.count > 0
  require after[last].summary.earliest
    == min(before[last].summary.earliest, bucket.summary.earliest)

  claim are_grouped(after, width, recorded, from, next)

  start = group_start(before[last], width)
  prove is_group(before[last], width, recorded, end_before(before, last, width, from), to)
  held_readings(before[last], recorded, start, min(start + width, to))
  held_readings(bucket, recorded, to, next)
  multiples_are_apart(start, group_start(bucket, width), width)
  earlier_groups_are_whole(before, width, recorded, from, to, next)
}

proof fn new_group_follows(
  groups: [Bucket],
  bucket: Bucket,
  width: Width,
  recorded: [Reading],
  from: Int,
  to: Int,
  next: Int,
) {
  require from <= to, from % width == 0
  require are_grouped(groups, width, recorded, from, to),
    is_piece(bucket, width, recorded, to, next)
  require groups.size == 0 or groups[groups.size - 1].summary.earliest < group_start(bucket, width)

  claim are_grouped(groups + [bucket], width, recorded, from, next)

  start = group_start(bucket, width)
  multiples_are_apart(start, from, width)
  if groups.size > 0 {
    multiples_are_apart(group_start(groups[groups.size - 1], width), start, width)
  }

  prove every each: Reading {
    if start <= each.time < to { recorded.count_of(each) == 0 }
  }

  earlier_groups_are_whole(groups, width, recorded, from, to, next)
}

proof fn group_is_whole(
  groups: [Bucket],
  at: Int,
  width: Width,
  recorded: [Reading],
  from: Int,
  end: Int,
) {
  spec to = Range { start: from, end }.clamp(time_limit + 1)

  require are_grouped(groups, width, recorded, from, to), 0 <= at < groups.size
  require from <= end, end % width == 0

  spec start = group_start(groups[at], width)

  claim groups[at].summary.count > 0
  claim end_before(groups, at, width, from) <= start and start + width <= end
  claim (start + width) % width == 0
  claim is_gap(recorded, end_before(groups, at, width, from), start)
  claim groups[at].holds(recorded, start, start + width)
    and not is_gap(recorded, start, start + width)

  held_readings(groups[at], recorded, start, min(start + width, to))
}
