// Why an answer's resolution is the finest that's allowed, and splits no bucket. It's that of the
// widest ring that the range needs, or one near the step that was checked. None of this is built.

part of answer

// The code chooses a resolution by looking at buckets, where the claims speak of readings.
spec fn Range.meets_readings_of(self, ring: Ring) -> Bool {
  any place in 0..ring.size() { @meets_bucket(ring, place) }
}

spec fn Range.meets_bucket(self, ring: Ring, place: Int) -> Bool {
  0 <= place < ring.size()
    and ring.time_at(place) < @end
    and @start < ring.time_at(place + 1)
    and ring.bucket(place).summary.count > 0
}

spec fn is_widest_with_readings(width: Int, rings: [Ring], range: Range) -> Bool {
  any at, ring in rings {
    ring.width == width
      and (at == 0 or range.meets_readings_of(ring))
      and every wider in at + 1..rings.size { not range.meets_readings_of(rings[wider]) }
  }
}

proof fn resolution_is_finest(
  rings: [Ring],
  forgotten: Bucket,
  recorded: [Reading],
  asked: Range,
  width: Int,
) {
  require are_laid_out(rings, forgotten, recorded), is_widest_with_readings(width, rings, asked)

  claim asked.has_resolution(width, rings, recorded)

  prove every at, ring in rings {
    asked.meets_readings_of(ring) == asked.needs_ring(rings, at, recorded)
  } by {
    met_ring_is_needed(rings, at, recorded, asked)
    needed_ring_is_met(rings, at, recorded, asked)
  }
}

proof fn met_ring_is_needed(rings: [Ring], at: Int, recorded: [Reading], asked: Range) {
  require 0 <= at < rings.size, rings[at].is_laid_out(recorded, end_of(rings, at))

  claim if asked.meets_readings_of(rings[at]) { asked.needs_ring(rings, at, recorded) }

  ring = rings[at]
  prove every place in 0..ring.size() {
    if asked.meets_bucket(ring, place) { asked.needs_ring(rings, at, recorded) }
  } by {
    each = ring.bucket(place).readings[0]
    place_has_time(ring, place, each.time)
  }
}

proof fn needed_ring_is_met(rings: [Ring], at: Int, recorded: [Reading], asked: Range) {
  require 0 <= at < rings.size, rings[at].is_laid_out(recorded, end_of(rings, at))

  claim if asked.needs_ring(rings, at, recorded) { asked.meets_readings_of(rings[at]) }

  ring = rings[at]
  prove every each in recorded {
    if ring.start <= each.time < end_of(rings, at)
        and bucket_start(each.time, ring.width) < asked.end
        and asked.start < bucket_start(each.time, ring.width) + ring.width {
      asked.meets_readings_of(ring)
    }
  } by {
    place = (each.time - ring.start) / ring.width
    place_has_time(ring, place, each.time)
  }
}

proof fn place_has_time(ring: Ring, place: Int, time: Int) {
  require ring.time_at(place) <= time < ring.time_at(place + 1)

  claim bucket_start(time, ring.width) == ring.time_at(place)
  claim ring.time_at(place + 1) == ring.time_at(place) + ring.width

  prove ring.time_at(place) % ring.width == 0
}

// A tier's width divides the time at which the last tier begins.
pub proof fn own_resolution_straddles_nothing(
  found: Answer,
  rings: [Ring],
  recorded: [Reading],
  asked: Range,
) {
  spec oldest = oldest_time(rings)
  spec width = found.resolution

  require widths_nest(rings), asked.has_resolution(width, rings, recorded), found.covers(asked)
  require every point in found.points { point.has_true_status(recorded, oldest, width) }

  claim every point in found.points { point.is_on_its_side_of(oldest) } by {
    multiple_of_multiple(oldest, rings[rings.size - 1].width, width)
    multiples_are_apart(point.start, oldest, width)
    multiples_are_apart(oldest, point.end, width)
  }
}

// The harm that a wrong resolution would do is to blur detail that a tier still has to keep.
pub proof fn recent_ranges_are_fine(rings: [Ring], recorded: [Reading], asked: Range, width: Int) {
  require widths_nest(rings), tiers_follow(rings), starts_descend(rings)
  require asked.has_resolution(width, rings, recorded)
  require every ring in rings { ring.is_aged_to(newest_time(recorded)) }

  claim every ring in rings {
    if asked.start >= ring.start { width <= ring.width }
  }

  prove every wide in 1..rings.size {
    if asked.start >= rings[wide - 1].start { not asked.needs_ring(rings, wide, recorded) }
  } by {
    prove every each in recorded {
      if each.time < rings[wide - 1].start {
        bucket_start(each.time, rings[wide].width) + rings[wide].width <= rings[wide - 1].start
      }
    } by {
      multiples_are_apart(
        bucket_start(each.time, rings[wide].width),
        rings[wide - 1].start,
        rings[wide].width,
      )
    }
  }
}

spec fn Range.splits_ring(self, ring: Ring, width: Width) -> Bool {
  any place in 0..ring.size() { @splits_bucket(ring, place, width) }
}

// Whether the bucket's readings reach into the range, and cross a multiple of the width.
spec fn Range.splits_bucket(self, ring: Ring, place: Int, width: Width) -> Bool {
  0 <= place < ring.size()
    and ring.bucket(place).summary.count > 0
    and ring.bucket(place).summary.earliest < @end
    and @start <= ring.bucket(place).summary.latest
    and ring.bucket(place).summary.earliest < bucket_start(ring.bucket(place).summary.latest, width)
}

spec fn Range.is_widening_of(self, asked: Range, width: Width) -> Bool {
  @start % width == 0
    and @end % width == 0
    and @start <= asked.start < @start + width
    and @end - width < asked.end <= @end
}

// The code finds a split from each bucket's first and last times, where the claims speak of
// readings.
proof fn split_buckets_tell(
  rings: [Ring],
  recorded: [Reading],
  asked: Range,
  width: Width,
  range: Range,
) {
  require range.is_widening_of(asked, width)
  require every at, ring in rings { ring.is_laid_out(recorded, end_of(rings, at)) }

  claim asked.is_split(width, rings, recorded)
    == any ring in rings { range.splits_ring(ring, width) }

  multiples_are_apart(range.start, bucket_start(asked.start, width), width)
  multiples_are_apart(bucket_start(asked.start, width), range.start, width)
  multiples_are_apart(range.end, bucket_start(asked.end - 1, width) + width, width)
  multiples_are_apart(bucket_start(asked.end - 1, width) + width, range.end, width)
  prove range.start == bucket_start(asked.start, width)
  prove range.end == bucket_start(asked.end - 1, width) + width

  prove every at, ring in rings {
    every place in 0..ring.size() {
      if range.splits_bucket(ring, place, width) { asked.is_split(width, rings, recorded) }
    }
  } by {
    bucket = ring.bucket(place)
    end = min(ring.time_at(place + 1), end_of(rings, at))
    held_readings(bucket, recorded, ring.time_at(place), end)
    place_has_time(ring, place, bucket.summary.earliest)
    place_has_time(ring, place, bucket.summary.latest)
  }

  prove every at, ring in rings {
    every early in recorded {
      every late in recorded {
        if ring.start <= early.time
            and late.time < end_of(rings, at)
            and bucket_start(early.time, ring.width) == bucket_start(late.time, ring.width)
            and asked.parts(early.time, late.time, width) {
          range.splits_ring(ring, width)
        }
      }
    }
  } by {
    parted_readings_split(ring, end_of(rings, at), recorded, range, width, early, late)
  }
}

proof fn parted_readings_split(
  ring: Ring,
  end: Int,
  recorded: [Reading],
  range: Range,
  width: Width,
  early: Reading,
  late: Reading,
) {
  require ring.is_laid_out(recorded, end), recorded.has(early), recorded.has(late)
  require ring.start <= early.time < range.end, range.start <= late.time < end
  require bucket_start(early.time, ring.width) == bucket_start(late.time, ring.width)
  require early.time < bucket_start(late.time, width)

  claim range.splits_ring(ring, width)

  place = (early.time - ring.start) / ring.width
  place_has_time(ring, place, early.time)
  bucket = ring.bucket(place)
  prove bucket.readings.count_of(early) > 0 and bucket.readings.count_of(late) > 0
  last = bucket_start(bucket.summary.latest, width)
  multiples_are_apart(last, bucket_start(late.time, width), width)
  prove range.splits_bucket(ring, place, width)
}

// Two times in one bucket are also in one step, if that's a multiple of the bucket's width.
proof fn multiple_keeps_together(narrow: Width, width: Width, recorded: [Reading]) {
  require width % narrow == 0

  claim every late in recorded {
    bucket_start(late.time, width) <= bucket_start(late.time, narrow)
  } by {
    multiple_of_multiple(bucket_start(late.time, width), width, narrow)
    multiples_are_apart(bucket_start(late.time, narrow), bucket_start(late.time, width), narrow)
  }
}

proof fn multiple_splits_nothing(rings: [Ring], recorded: [Reading], asked: Range, width: Width) {
  require every ring in rings { width % ring.width == 0 }

  claim not asked.is_split(width, rings, recorded)

  prove every ring in rings {
    every late in recorded {
      bucket_start(late.time, width) <= bucket_start(late.time, ring.width)
    }
  } by {
    multiple_keeps_together(ring.width, width, recorded)
  }
}

// The harm that rounding a step would do is to blur detail that a tier has.
pub proof fn recent_steps_are_kept(rings: [Ring], recorded: [Reading], asked: Range, step: Width) {
  require widths_nest(rings), starts_descend(rings)

  claim every at, ring in rings {
    if step % ring.width == 0 and bucket_start(asked.start, step) >= ring.start {
      not asked.is_split(step, rings, recorded)
    }
  } by {
    prove every fine in 0..=at {
      every late in recorded {
        bucket_start(late.time, step) <= bucket_start(late.time, rings[fine].width)
      }
    } by {
      multiple_of_multiple(step, ring.width, rings[fine].width)
      multiple_keeps_together(rings[fine].width, step, recorded)
    }

    prove every wide in at + 1..rings.size { end_of(rings, wide) <= ring.start }
  }
}

// Each width near the step is at most the one that was just tried, or at least the next.
proof fn no_width_is_skipped(step: Width, rings: [Ring], at: Int, tried: Int, next: Int) {
  require widths_nest(rings), 0 <= at < rings.size, step <= tried
  require every fine in 0..at { tried % rings[fine].width == 0 }
  require next % rings[at].width == 0, step <= next < step + rings[at].width

  claim every fine in 0..=at { next % rings[fine].width == 0 } by {
    multiple_of_multiple(next, rings[at].width, rings[fine].width)
  }

  claim every width: Width {
    if is_near(width, step, rings) { width <= tried or next <= width }
  } by {
    prove every i, ring in rings {
      if width % ring.width == 0 and step <= width < step + ring.width {
        width <= tried or next <= width
      }
    } by {
      if i < at {
        multiples_are_apart(tried, width, ring.width)
      } else {
        multiple_of_multiple(width, ring.width, rings[at].width)
        multiples_are_apart(width, next, rings[at].width)
      }
    }
  }
}

proof fn own_resolution_splits_nothing(
  rings: [Ring],
  recorded: [Reading],
  asked: Range,
  width: Width,
) {
  require widths_nest(rings), asked.has_resolution(width, rings, recorded)

  claim not asked.is_split(width, rings, recorded)

  prove every ring in rings {
    if width % ring.width == 0 {
      every late in recorded {
        bucket_start(late.time, width) <= bucket_start(late.time, ring.width)
      }
    }
  } by {
    multiple_keeps_together(ring.width, width, recorded)
  }

  prove every at, ring in rings {
    if width % ring.width != 0 {
      every each in recorded {
        spec start = bucket_start(each.time, ring.width)
        if ring.start <= each.time < end_of(rings, at) {
          start + ring.width <= bucket_start(asked.start, width)
            or bucket_start(asked.end - 1, width) + width <= start
        }
      }
    }
  } by {
    prove ring.width % width == 0 and not asked.needs_ring(rings, at, recorded)
    prove every each in recorded {
      spec start = bucket_start(each.time, ring.width)
      if ring.start <= each.time < end_of(rings, at) {
        start + ring.width <= bucket_start(asked.start, width)
          or bucket_start(asked.end - 1, width) + width <= start
      }
    } by {
      start = bucket_start(each.time, ring.width)
      multiple_of_multiple(start, ring.width, width)
      multiple_of_multiple(start + ring.width, ring.width, width)
      multiples_are_apart(bucket_start(asked.start, width), start + ring.width, width)
      multiples_are_apart(bucket_start(asked.end - 1, width), start, width)
    }
  }
}
