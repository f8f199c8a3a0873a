// A history at one instant, as a save holds it.

part proofs/snapshot

import ./bucket { Bucket, are_picked }
import ./config { Config, Shape, Tier }
import ./reading { Kind, Reading, Span, Time, newest_time, time_limit }
import ./ring {
  Ring, are_laid_out, end_of, have_figures, multiple_of_multiple, narrow_bucket_fits, oldest_time,
  starts_descend, tiers_follow, widths_nest,
}
import ./summary { Summary }

// A save with more readings than this is crafted, since they'd take 40,000 years to record. It
// leaves room for as many again, before a count, a total or an increase could overflow.
const reading_limit = 1 << 62

// `start` is where the tier began, which its keep alone can't tell once that has been raised.
pub data SavedTier { width: Span, keep: Span, start: Int }

pub type Snapshot {
  pub readonly kind: Kind,
  pub readonly tiers: List<SavedTier>,
  pub readonly edges: List<Int>,
  // Every bucket that has readings, oldest first. Its times tell which tier it was in, if any.
  pub readonly buckets: List<Bucket>,
}
  // These hold of a history's own snapshot, and are checked of one that's read from a save.
  claim follow_in_time(@buckets) and are_placed(@tiers, latest_among(@buckets))
  claim every bucket in @buckets {
    every tier in @tiers { bucket.fits(tier.start, tier.width) }
  }

// Whether each bucket has readings, and they're all before those of the buckets after it.
pub spec fn follow_in_time(buckets: [Bucket]) -> Bool {
  every late in 0..buckets.size {
    buckets[late].summary.count > 0 and every early in 0..late {
      buckets[early].summary.latest < buckets[late].summary.earliest
    }
  }
}

// Whether each tier begins before the newest reading and the finer tiers, between two wider
// buckets.
spec fn are_placed(tiers: [SavedTier], newest: Int) -> Bool {
  every at, tier in tiers {
    tier.start % tiers[min(at + 1, tiers.size - 1)].width == 0
      and tier.start % tier.width == 0
      and tier.start < newest
      and every wide in at..tiers.size { tiers[wide].start <= tier.start }
  }
}

pub spec fn latest_among(buckets: [Bucket]) -> Time {
  if buckets.is_empty() { -time_limit } else { buckets[buckets.size - 1].summary.latest }
}

// How many times this reading is counted, in all of the buckets.
pub spec fn copies_among(buckets: [Bucket], reading: Reading) -> Int {
  buckets.sum(bucket => bucket.readings.count_of(reading))
}

// Whether every bucket's figures are exactly those of its readings.
pub spec fn Snapshot.has_figures(self) -> Bool {
  every bucket in @buckets { bucket.has_figures(@edges) }
}

// How a config differs from a save. A number is the saved count of tiers, a tier's position or an
// edge.
pub type Mismatch = kind | tier_count(Int) | width(Int) | edge(Int)

pub Mismatch is Shown {
  fn text(self) -> Text {
    match self {
      :kind => "the kind isn't as saved"
      :tier_count(saved) => "the number of tiers isn't the saved {saved}"
      :width(at) => "tier {at}'s width isn't as saved"
      :edge(edge) => "the edge {edge} isn't among the saved ones"
    }
  }
}

pub fn Snapshot.of(
  kind: Kind,
  edges: [Int],
  rings: [Ring],
  forgotten: Bucket,
  recorded: ProofOnly<List<Reading>>,
) -> Snapshot {
  proved require widths_nest(rings) and tiers_follow(rings) and starts_descend(rings)
  proved require are_laid_out(rings, forgotten, recorded)
  proved require every ring in rings { ring.is_aged_to(newest_time(recorded)) }

  spec has_figures = have_figures(rings, forgotten, edges)

  claim every each: Reading {
    copies_among(result.buckets, each) == recorded.count_of(each)
  }

  claim if has_figures { result.has_figures() }

  var buckets = List<Bucket>()
  if not forgotten.is_empty() { buckets.push(forgotten) }
  proof forgotten_is_listed(rings, forgotten, recorded)
  for at, ring in reverse rings {
    invariant are_listed(buckets, rings, recorded, end_of(rings, at))
    invariant if has_figures {
      every bucket in buckets { bucket.has_figures(edges) }
    }

    for place in 0..ring.size() {
      invariant are_listed(buckets, rings, recorded, reached(rings, at, place))
      invariant if has_figures {
        every bucket in buckets { bucket.has_figures(edges) }
      }

      proof next_is_listed(buckets, rings, at, place, recorded)
      if not ring.bucket(place).is_empty() { buckets.push(ring.bucket(place)) }
    }
  }

  proof last_is_newest(buckets, recorded)
  tiers = rings.map(ring => SavedTier { width: ring.width, keep: ring.keep, start: ring.start })
  Snapshot { kind, tiers, edges, buckets }
}

// Returns none for parts that no history could have had. Since they may be crafted, the time that
// this takes mustn't grow much faster than their size.
pub fn Snapshot.from_save(
  kind: Kind,
  take tiers: List<SavedTier>,
  take edges: List<Int>,
  take buckets: List<Bucket>,
) -> Snapshot? {
  proved require every bucket in buckets { bucket.is_filled(edges.size) }

  newest = buckets.last()?.summary.latest else -time_limit
  if not have_possible_starts(tiers, newest) { return none }
  if not have_possible_times(buckets, tiers) { return none }
  if not have_possible_figures(buckets, edges) { return none }
  Snapshot { kind, tiers, edges, buckets }
}

fn have_possible_starts(tiers: [SavedTier], newest: Time) -> Bool {
  claim if result { tiers_nest(tiers) and are_placed(tiers, newest) }

  for at, tier in tiers {
    wider = tiers.get(at + 1) else tier
    if wider.width % tier.width != 0 or wider.keep < tier.keep { return false }
    if tier.start % wider.width != 0 or tier.start < wider.start { return false }
    if not newest - tier.keep - wider.width < tier.start < newest { return false }
  }

  proof neighbors_nest(tiers)
  not tiers.is_empty()
}

fn have_possible_times(buckets: [Bucket], tiers: [SavedTier]) -> Bool {
  proved require tiers_nest(tiers) and every tier in tiers { tier.start % tier.width == 0 }
  proved require every bucket in buckets { bucket.summary.count > 0 }

  claim if result {
    follow_in_time(buckets) and every bucket in buckets {
      every tier in tiers { bucket.fits(tier.start, tier.width) }
    }
  }

  for at, bucket in buckets {
    Summary { earliest, latest, .. } = bucket.summary
    if at > 0 and buckets[at - 1].summary.latest >= earliest { return false }

    // It has to be before the finer tiers, and in one bucket of its own tier, unless it has
    // expired.
    own = tiers.partition_point(tier => earliest < tier.start)
    if own > 0 and latest >= tiers[own - 1].start { return false }
    if tiers.get(own) is some(tier) and earliest < latest.round_down(tier.width) { return false }
    proof own_tier_is_enough(bucket, tiers, own)
  }

  true
}

fn have_possible_figures(buckets: [Bucket], edges: [Int]) -> Bool {
  proved require every bucket in buckets { bucket.is_filled(edges.size) }

  rising = List.filled_by(edges.size, at => at).sorted_by(at => edges[at])
  var room = reading_limit
  for bucket in buckets {
    Bucket { summary, histogram, trace, .. } = bucket
    if summary.count > room or not summary.is_possible() { return false }
    if not histogram.is_possible(summary, edges, rising) { return false }
    if trace is some(known) and not known.is_possible(summary) { return false }
    room -= summary.count
  }

  true
}

// Returns the time of the newest reading.
pub fn Snapshot.newest(self) -> Time? { @buckets.last()?.summary.latest }

export fn Snapshot.shape(self) -> Shape {
  tiers = @tiers.map(tier => Tier { width: tier.width, keep: tier.keep })
  Shape { kind: @kind, tiers, edges: @edges }
}

// Readies a snapshot for a history with this config, by giving it the config's edges. It's a call
// of its own so that a host can keep the memory that it takes apart from the history's.
export fn Snapshot.adapt(edit self, config: Config) fails Mismatch {
  claim succeeds
    == (config.kind == old @kind
      and config.tiers.size == (old @tiers).size
      and (every at, tier in config.tiers { tier.width == (old @tiers)[at].width })
      and every edge in config.edges { (old @edges).has(edge) })

  claim @kind == old @kind and @tiers == old @tiers
  claim if succeeds { @edges == config.edges }
  claim every each: Reading {
    copies_among(@buckets, each) == copies_among(old @buckets, each)
  }

  claim if (old self).has_figures() { @has_figures() }

  if config.kind != @kind { fail :kind }
  if config.tiers.size != @tiers.size { fail :tier_count(@tiers.size) }
  for at, tier in config.tiers {
    if tier.width != @tiers[at].width { fail :width(at) }
  }

  positions = positions_of(config.edges, @edges)
  for edit bucket in @buckets { bucket.keep_edges(positions) }
  @edges = config.edges
}

fn positions_of(wanted: [Int], saved: [Int]) -> List<Int> fails Mismatch {
  claim succeeds == every edge in wanted { saved.has(edge) }
  claim if succeeds { are_picked(wanted, saved, result) }

  // Only the config's edges become keys, since a crafted save could choose ones that collide.
  needed = Set.of(wanted)
  var known = Map<Int, Int>()
  for at, edge in saved {
    invariant every key, position in known { 0 <= position < at and saved[position] == key }
    invariant every i in 0..at { known.has(saved[i]) or not needed.has(saved[i]) }

    if needed.has(edge) { known[edge] = at }
  }

  var positions = List<Int>()
  for edge in wanted { positions.push(known.get(edge) else fail :edge(edge)) }
  positions
}
