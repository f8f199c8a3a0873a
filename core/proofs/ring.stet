// Lemmas about rings. None of this is built.

part of ring

pub proof fn multiple_of_multiple(a: Int, b: Int, c: Int) {
  require b > 0, c > 0, a % b == 0, b % c == 0

  claim a % c == 0
}

pub proof fn copies_split(rings: [Ring], at: Int) {
  require 0 <= at < rings.size

  claim every each: Reading {
    rings.sum(ring => ring.copies_of(each))
      == rings[..at].sum(ring => ring.copies_of(each))
        + rings[at].copies_of(each)
        + rings[at + 1..].sum(ring => ring.copies_of(each))
  }
}

// A narrow bucket doesn't reach past the end of a wide one, or past a wide ring's start.
pub proof fn narrow_bucket_fits(
  bucket: Bucket,
  start: Int,
  width: Int,
  wide_start: Int,
  wide: Span,
) {
  require bucket.summary.count > 0, bucket.is_within(start, width)
  require width > 0, start % width == 0, wide % width == 0, wide_start % wide == 0

  claim bucket.fits(wide_start, wide)

  end = bucket.summary.earliest - bucket.summary.earliest.floor_mod(wide) + wide
  multiple_of_multiple(end, wide, width)
}

proof fn bucket_fills_one_place(bucket: Bucket, start: Int, place: Int, width: Span) {
  require bucket.summary.count > 0, bucket.fits(start, width), start % width == 0, place >= 0
  require 0 <= bucket.summary.earliest - (start + place * width) < width

  claim bucket.is_within(start + place * width, width)
}

// The rules that a history keeps as it's changed imply the one that a query needs.
pub proof fn rings_are_laid_out(rings: [Ring], forgotten: Bucket, recorded: [Reading]) {
  require rings.size > 0, starts_descend(rings), are_in_order(rings, forgotten)
  require every ring in rings { ring.is_aged_to(newest_time(recorded)) }
  require every each: Reading { copies_in(rings, forgotten, each) == recorded.count_of(each) }

  claim are_laid_out(rings, forgotten, recorded)

  prove every at in 0..rings.size { rings[at].is_laid_out(recorded, end_of(rings, at)) } by {
    prove every each: Reading {
      rings[at].copies_of(each)
        == if rings[at].start <= each.time < end_of(rings, at) {
          recorded.count_of(each)
        } else {
          0
        }
    } by {
      only_one_ring(rings, forgotten, at, each)
    }

    ring_is_laid_out(rings[at], recorded, end_of(rings, at))
  }

  prove forgotten.holds(recorded, -time_limit, oldest_time(rings)) by {
    prove every each: Reading {
      forgotten.readings.count_of(each)
        == if each.time < oldest_time(rings) { recorded.count_of(each) } else { 0 }
    } by {
      prove every ring in rings { each.time >= ring.start or ring.copies_of(each) == 0 }
    }
  }
}

// A wider ring's keep never puts its start after a finer one's.
pub proof fn keeps_descend(rings: [Ring], newest: Int) {
  require widths_nest(rings), tiers_follow(rings)

  claim every fine in 0..rings.size {
    every wide in fine..rings.size { rings[wide].start_at(newest) <= rings[fine].start_at(newest) }
  }

  if rings.size > 1 {
    keeps_descend(rings[1..], newest)
    multiples_are_apart(rings[0].start_at(newest), rings[1].start_at(newest), rings[1].width)
  }
}

pub proof fn multiples_are_apart(a: Int, b: Int, width: Int) {
  require width > 0, a % width == 0, b % width == 0

  claim if a < b { a + width <= b }
}

proof fn only_one_ring(rings: [Ring], forgotten: Bucket, at: Int, each: Reading) {
  require 0 <= at < rings.size, are_in_order(rings, forgotten)
  require every fine in 0..at { rings[at - 1].start <= rings[fine].start }

  claim rings[at].copies_of(each)
    == if rings[at].start <= each.time < end_of(rings, at) {
      copies_in(rings, forgotten, each)
    } else {
      0
    }

  if rings[at].start <= each.time < end_of(rings, at) {
    prove every other in 0..rings.size { other == at or rings[other].copies_of(each) == 0 }
  }
}

proof fn ring_is_laid_out(ring: Ring, recorded: [Reading], end: Int) {
  require ring.start <= end
  require every each: Reading {
    ring.copies_of(each) == if ring.start <= each.time < end { recorded.count_of(each) } else { 0 }
  }

  claim ring.is_laid_out(recorded, end)

  prove every place in 0..ring.size() {
    ring.bucket(place).holds(recorded, ring.time_at(place), min(ring.time_at(place + 1), end))
  } by {
    prove every each: Reading {
      ring.bucket(place).readings.count_of(each)
        == if ring.time_at(place) <= each.time < ring.time_at(place + 1) {
          ring.copies_of(each)
        } else {
          0
        }
    } by {
      only_one_bucket(ring, place, each)
    }
  }
}

proof fn only_one_bucket(ring: Ring, place: Int, each: Reading) {
  require 0 <= place < ring.size()

  claim ring.bucket(place).readings.count_of(each)
    == if ring.time_at(place) <= each.time < ring.time_at(place + 1) {
      ring.copies_of(each)
    } else {
      0
    }

  slot = ring.slot_at(place)
  if ring.time_at(place) <= each.time < ring.time_at(place + 1) {
    prove every other in 0..ring.slots.size {
      other == slot or ring.slots[other].readings.count_of(each) == 0
    }
  }
}

// A bucket that fitted a tier still does when the tier begins later.
pub proof fn later_start_fits(bucket: Bucket, saved: Int, start: Int, width: Span) {
  require bucket.summary.count > 0, bucket.fits(saved, width), saved <= start, start % width == 0

  claim bucket.fits(start, width)
}

pub proof fn unused_rings_are_empty(rings: [Ring], forgotten: Bucket) {
  require every each: Reading { copies_in(rings, forgotten, each) == 0 }

  claim every time: Int { are_before(rings, forgotten, time) }

  prove every ring in rings {
    every bucket in ring.slots { bucket.summary.count == 0 }
  } by {
    if bucket.readings.first() is some(each) {
      prove ring.copies_of(each) > 0
      prove copies_in(rings, forgotten, each) > 0
    }
  }

  if forgotten.readings.first() is some(each) { prove copies_in(rings, forgotten, each) > 0 }
}
