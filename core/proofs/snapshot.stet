// Why a snapshot has each reading once, in buckets that any later tiers can take. None of this is
// built.

part of snapshot

// Whether the buckets have just the recorded readings from before `end`.
spec fn are_listed(buckets: [Bucket], rings: [Ring], recorded: [Reading], end: Int) -> Bool {
  follow_in_time(buckets)
    and every bucket in buckets {
      bucket.is_before(end) and every ring in rings { bucket.fits(ring.start, ring.width) }
    }
    and every each: Reading {
      copies_among(buckets, each) == if each.time < end { recorded.count_of(each) } else { 0 }
    }
}

// Where a walk through the rings has come to, when it gets to this bucket.
spec fn reached(rings: [Ring], at: Int, place: Int) -> Int {
  ring = rings.get(at) else return 0
  min(ring.time_at(place), end_of(rings, at))
}

spec fn with_any_readings(buckets: [Bucket], bucket: Bucket) -> [Bucket] {
  if bucket.summary.count > 0 { buckets + [bucket] } else { buckets }
}

proof fn forgotten_is_listed(rings: [Ring], forgotten: Bucket, recorded: [Reading]) {
  require rings.size > 0, starts_descend(rings)
  require forgotten.holds(recorded, -time_limit, oldest_time(rings))

  claim are_listed(with_any_readings([], forgotten), rings, recorded, oldest_time(rings))
}

proof fn next_is_listed(
  buckets: [Bucket],
  rings: [Ring],
  at: Int,
  place: Int,
  recorded: [Reading],
) {
  require 0 <= at < rings.size, 0 <= place < rings[at].size()
  require widths_nest(rings), starts_descend(rings)
  require rings[at].is_laid_out(recorded, end_of(rings, at))
  require are_listed(buckets, rings, recorded, reached(rings, at, place))

  spec bucket = rings[at].bucket(place)

  claim are_listed(
    with_any_readings(buckets, bucket),
    rings,
    recorded,
    reached(rings, at, place + 1),
  )

  start = rings[at].time_at(place)
  end = reached(rings, at, place + 1)
  prove bucket.holds(recorded, start, end)
  if bucket.summary.count > 0 {
    prove start <= bucket.summary.earliest and bucket.summary.latest < end
    prove every i in at..rings.size { bucket.fits(rings[i].start, rings[i].width) } by {
      narrow_bucket_fits(bucket, start, rings[at].width, rings[i].start, rings[i].width)
    }
  }
}

pub proof fn last_is_newest(buckets: [Bucket], recorded: [Reading]) {
  require follow_in_time(buckets)
  require every each: Reading { copies_among(buckets, each) == recorded.count_of(each) }

  claim recorded.is_empty() == buckets.is_empty()
  claim newest_time(recorded) == latest_among(buckets)

  prove every each in recorded {
    not buckets.is_empty() and each.time <= latest_among(buckets)
  } by {
    prove any bucket in buckets { bucket.readings.count_of(each) > 0 }
  }

  if buckets.last() is some(last) {
    prove every each in last.readings { recorded.has(each) } by {
      prove copies_among(buckets, each) > 0
    }
  }
}

spec fn tiers_nest(tiers: [SavedTier]) -> Bool {
  every fine in 0..tiers.size {
    every wide in fine..tiers.size {
      tiers[wide].width % tiers[fine].width == 0 and tiers[wide].start <= tiers[fine].start
    }
  }
}

proof fn neighbors_nest(tiers: [SavedTier]) {
  require every at in 1..tiers.size {
    tiers[at].width % tiers[at - 1].width == 0 and tiers[at].start <= tiers[at - 1].start
  }

  claim tiers_nest(tiers)

  if tiers.size > 1 { neighbors_nest(tiers[1..]) }
}

// A bucket that fits its own tier and the one before it fits them all.
proof fn own_tier_is_enough(bucket: Bucket, tiers: [SavedTier], own: Int) {
  require bucket.summary.count > 0, tiers_nest(tiers), 0 <= own <= tiers.size
  require every tier in tiers { tier.start % tier.width == 0 }
  require own == 0 or bucket.summary.latest < tiers[own - 1].start
  require own == tiers.size
    or bucket.summary.latest.round_down(tiers[own].width) <= bucket.summary.earliest

  claim every tier in tiers { bucket.fits(tier.start, tier.width) }

  prove every i in own..tiers.size { bucket.fits(tiers[i].start, tiers[i].width) } by {
    width = tiers[own].width
    narrow_bucket_fits(
      bucket,
      bucket.summary.latest.round_down(width),
      width,
      tiers[i].start,
      tiers[i].width,
    )
  }
}
