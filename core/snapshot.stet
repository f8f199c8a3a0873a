// A history at one instant, as a save holds it.

import ./bucket { Bucket }
import ./reading { Kind, Span, Time }
import ./ring { Ring }

// `start` is where the tier began, which its keep alone can't tell once that has been raised.
pub data SavedTier { width: Span, keep: Span, start: Int }

pub type Snapshot {
  pub readonly kind: Kind,
  pub readonly tiers: List<SavedTier>,
  pub readonly edges: List<Int>,
  // Every bucket that has readings, oldest first. Its times tell which tier it was in, if any.
  pub readonly buckets: List<Bucket>,
}

pub fn Snapshot.of(kind: Kind, edges: [Int], rings: [Ring], forgotten: Bucket) -> Snapshot {
  var buckets = List<Bucket>()
  if not forgotten.is_empty() { buckets.push(forgotten) }
  for ring in reverse rings {
    for place in 0..ring.size() {
      if not ring.bucket(place).is_empty() { buckets.push(ring.bucket(place)) }
    }
  }

  tiers = rings.map(ring => SavedTier { width: ring.width, keep: ring.keep, start: ring.start })
  Snapshot { kind, tiers, edges, buckets }
}

// Returns the time of the newest reading.
pub fn Snapshot.newest(self) -> Time? { @buckets.last()?.summary.latest }
