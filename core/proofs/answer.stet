// Why an answer is true to what was recorded. None of this is built.

part of answer

spec fn Range.meets_readings_of(self, ring: Ring) -> Bool {
  any place in 0..ring.size() { @meets_bucket(ring, place) }
}

spec fn Range.meets_bucket(self, ring: Ring, place: Int) -> Bool {
  0 <= place < ring.size()
    and ring.time_at(place) < @end
    and @start < ring.time_at(place + 1)
    and ring.bucket(place).summary.count > 0
}

spec fn is_widest_with_readings(width: Int, rings: [Ring], range: Range) -> Bool {
  any at, ring in rings {
    ring.width == width
      and (at == 0 or range.meets_readings_of(ring))
      and every wider in at + 1..rings.size { not range.meets_readings_of(rings[wider]) }
  }
}

proof fn resolution_is_finest(
  rings: [Ring],
  forgotten: Bucket,
  recorded: [Reading],
  asked: Range,
  width: Int,
) {
  require are_laid_out(rings, forgotten, recorded), is_widest_with_readings(width, rings, asked)

  claim asked.has_resolution(width, rings, recorded)

  prove every at, ring in rings {
    asked.meets_readings_of(ring) == asked.needs_ring(rings, at, recorded)
  } by {
    met_ring_is_needed(rings, at, recorded, asked)
    needed_ring_is_met(rings, at, recorded, asked)
  }
}

proof fn met_ring_is_needed(rings: [Ring], at: Int, recorded: [Reading], asked: Range) {
  require 0 <= at < rings.size, rings[at].is_laid_out(recorded, end_of(rings, at))

  claim if asked.meets_readings_of(rings[at]) { asked.needs_ring(rings, at, recorded) }

  ring = rings[at]
  prove every place in 0..ring.size() {
    if asked.meets_bucket(ring, place) { asked.needs_ring(rings, at, recorded) }
  } by {
    each = ring.bucket(place).readings[0]
    prove ring.bucket(place).readings.count_of(each) > 0
    prove recorded.has(each) and ring.time_at(place) <= each.time < ring.time_at(place + 1)
    place_has_time(ring, place, each.time)
  }
}

proof fn needed_ring_is_met(rings: [Ring], at: Int, recorded: [Reading], asked: Range) {
  require 0 <= at < rings.size, rings[at].is_laid_out(recorded, end_of(rings, at))

  claim if asked.needs_ring(rings, at, recorded) { asked.meets_readings_of(rings[at]) }

  ring = rings[at]
  prove every each in recorded {
    if ring.start <= each.time < end_of(rings, at)
        and bucket_start(each.time, ring.width) < asked.end
        and asked.start < bucket_start(each.time, ring.width) + ring.width {
      asked.meets_readings_of(ring)
    }
  } by {
    place = (each.time - ring.start) / ring.width
    prove 0 <= place < ring.size() and ring.time_at(place) <= each.time < ring.time_at(place + 1)
    place_has_time(ring, place, each.time)
    prove ring.bucket(place).readings.count_of(each) > 0
    prove asked.meets_bucket(ring, place)
  }
}

proof fn place_has_time(ring: Ring, place: Int, time: Int) {
  require ring.time_at(place) <= time < ring.time_at(place + 1)

  claim bucket_start(time, ring.width) == ring.time_at(place)
  claim ring.time_at(place + 1) == ring.time_at(place) + ring.width

  prove ring.time_at(place) % ring.width == 0

  multiples_are_apart(bucket_start(time, ring.width), ring.time_at(place), ring.width)
  multiples_are_apart(ring.time_at(place), bucket_start(time, ring.width), ring.width)
}

// The harm that a wrong resolution would do is to blur detail that a tier still has to keep.
pub proof fn recent_ranges_are_fine(rings: [Ring], recorded: [Reading], asked: Range, width: Int) {
  require widths_nest(rings), tiers_follow(rings), asked.has_resolution(width, rings, recorded)
  require every ring in rings { ring.is_aged_to(newest_time(recorded)) }

  claim every ring in rings {
    if asked.start >= newest_time(recorded) - ring.keep { width <= ring.width }
  }

  starts_descend(rings, newest_time(recorded))
  prove every wide in 1..rings.size {
    if asked.start >= rings[wide - 1].start { not asked.needs_ring(rings, wide, recorded) }
  } by {
    prove every each in recorded {
      if each.time < rings[wide - 1].start {
        bucket_start(each.time, rings[wide].width) + rings[wide].width <= rings[wide - 1].start
      }
    } by {
      multiples_are_apart(
        bucket_start(each.time, rings[wide].width),
        rings[wide - 1].start,
        rings[wide].width,
      )
    }
  }

  prove every fine in 0..rings.size {
    every wide in fine..rings.size { rings[fine].width <= rings[wide].width }
  }
}
