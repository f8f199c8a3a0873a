// A history at one instant, as a save holds it.

import ./bucket { Bucket }
import ./config { Config, Shape, Tier }
import ./reading { Kind, Span, Time, time_limit }
import ./ring { Ring }
import ./summary { Summary }

// A save with more readings than this is crafted, since they'd take 40,000 years to record. It
// leaves room for as many again, before a count, a total or an increase could overflow.
const reading_limit = 1 << 62

// `start` is where the tier began, which its keep alone can't tell once that has been raised.
pub data SavedTier { width: Span, keep: Span, start: Int }

pub type Snapshot {
  pub readonly kind: Kind,
  pub readonly tiers: List<SavedTier>,
  pub readonly edges: List<Int>,
  // Every bucket that has readings, oldest first. Its times tell which tier it was in, if any.
  pub readonly buckets: List<Bucket>,
}

// How a config differs from a save. A number is the saved count of tiers, a tier's position or an
// edge.
pub type Mismatch = kind | tier_count(Int) | width(Int) | edge(Int)

pub Mismatch is Shown {
  fn text(self) -> Text {
    match self {
      :kind => "the kind isn't as saved"
      :tier_count(saved) => "the number of tiers isn't the saved {saved}"
      :width(at) => "tier {at}'s width isn't as saved"
      :edge(edge) => "the edge {edge} isn't among the saved ones"
    }
  }
}

pub fn Snapshot.of(kind: Kind, edges: [Int], rings: [Ring], forgotten: Bucket) -> Snapshot {
  var buckets = List<Bucket>()
  if not forgotten.is_empty() { buckets.push(forgotten) }
  for ring in reverse rings {
    for place in 0..ring.size() {
      if not ring.bucket(place).is_empty() { buckets.push(ring.bucket(place)) }
    }
  }

  tiers = rings.map(ring => SavedTier { width: ring.width, keep: ring.keep, start: ring.start })
  Snapshot { kind, tiers, edges, buckets }
}

// Returns none for parts that no history could have had. Since they may be crafted, the time that
// this takes mustn't grow much faster than their size.
pub fn Snapshot.from_save(
  kind: Kind,
  take tiers: List<SavedTier>,
  take edges: List<Int>,
  take buckets: List<Bucket>,
) -> Snapshot? {
  newest = buckets.last()?.summary.latest else -time_limit
  if not have_possible_starts(tiers, newest) { return none }
  if not have_possible_times(buckets, tiers) { return none }
  if not have_possible_figures(buckets, edges) { return none }
  Snapshot { kind, tiers, edges, buckets }
}

fn have_possible_starts(tiers: [SavedTier], newest: Time) -> Bool {
  for at, tier in tiers {
    wider = tiers.get(at + 1) else tier
    if wider.width % tier.width != 0 or wider.keep < tier.keep { return false }
    if tier.start % wider.width != 0 or tier.start < wider.start { return false }
    if not newest - tier.keep - wider.width < tier.start < newest { return false }
  }

  not tiers.is_empty()
}

fn have_possible_times(buckets: [Bucket], tiers: [SavedTier]) -> Bool {
  for at, bucket in buckets {
    Summary { earliest, latest, .. } = bucket.summary
    if at > 0 and buckets[at - 1].summary.latest >= earliest { return false }

    // It has to be before the finer tiers, and in one bucket of its own tier, unless it has
    // expired.
    own = tiers.partition_point(tier => earliest < tier.start)
    if own > 0 and latest >= tiers[own - 1].start { return false }
    if tiers.get(own) is some(tier) and earliest < latest.round_down(tier.width) { return false }
  }

  true
}

fn have_possible_figures(buckets: [Bucket], edges: [Int]) -> Bool {
  rising = List.filled_by(edges.size, at => at).sorted_by(at => edges[at])
  var room = reading_limit
  for bucket in buckets {
    Bucket { summary, histogram, trace, .. } = bucket
    if summary.count > room or not summary.is_possible() { return false }
    if not histogram.is_possible(summary, edges, rising) { return false }
    if trace is some(known) and not known.is_possible(summary) { return false }
    room -= summary.count
  }

  true
}

// Returns the time of the newest reading.
pub fn Snapshot.newest(self) -> Time? { @buckets.last()?.summary.latest }

export fn Snapshot.shape(self) -> Shape {
  tiers = @tiers.map(tier => Tier { width: tier.width, keep: tier.keep })
  Shape { kind: @kind, tiers, edges: @edges }
}

// Readies a snapshot for a history with this config, by giving it the config's edges. It's a call
// of its own so that a host can keep the memory that it takes apart from the history's.
export fn Snapshot.adapt(edit self, config: Config) fails Mismatch {
  if config.kind != @kind { fail :kind }
  if config.tiers.size != @tiers.size { fail :tier_count(@tiers.size) }
  for at, tier in config.tiers {
    if tier.width != @tiers[at].width { fail :width(at) }
  }

  positions = positions_of(config.edges, @edges)
  for edit bucket in @buckets { bucket.keep_edges(positions) }
  @edges = config.edges
}

fn positions_of(wanted: [Int], saved: [Int]) -> List<Int> fails Mismatch {
  var known = Map<Int, Int>()
  for at, edge in saved { known[edge] = at }

  var positions = List<Int>()
  for edge in wanted { positions.push(known.get(edge) else fail :edge(edge)) }
  positions
}
