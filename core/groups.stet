// How a history's buckets are merged into groups that are each as wide as a point.

part of answer

// Returns the readings in the range as buckets of this width, oldest first, with no empty ones.
fn regrouped(
  rings: [Ring],
  range: Range,
  width: Width,
  recorded: ProofOnly<List<Reading>>,
) -> List<Bucket> {
  proved require range.fits(width, rings, recorded)

  spec from = range.start

  claim are_grouped(result, width, recorded, from, range.clamp(time_limit + 1))
  claim every edges: List<Int> {
    if rings.all(ring => ring.has_figures(edges)) { result.all(group => group.has_figures(edges)) }
  }

  var groups = List<Bucket>()
  for at, ring in reverse rings {
    // The groups have all the readings up to the end of the last ring that was visited.
    invariant from <= range.clamp(end_of(rings, at))
    invariant are_grouped(groups, width, recorded, from, range.clamp(end_of(rings, at)))

    for place in 0..ring.size() {
      // They also have all the readings from before this bucket.
      invariant from <= range.reached(rings, at, place)
      invariant are_grouped(groups, width, recorded, from, range.reached(rings, at, place))

      bucket = ring.bucket(place)
      time = bucket.summary.earliest
      spec reached = range.reached(rings, at, place)
      spec next = range.reached(rings, at, place + 1)
      proof bucket_is_in_or_out(rings, at, place, recorded, range, width)
      if bucket.is_empty() or not range.start <= time < range.end {
        proof groups_pass_gap(groups, width, recorded, from, reached, next)
        continue
      }

      // Its readings are all in one group, though the rest of its time needn't be.
      spec end = bucket.summary.latest + 1
      proof groups_pass_gap(groups, width, recorded, from, reached, time)
      spec before = groups
      if groups.last() is some(group) and group.summary.earliest >= time.round_down(width) {
        proof last_group_is_before(groups, bucket, width, recorded, from, time, end)
        groups[groups.size - 1].merge(bucket)
        proof last_group_grows(before, bucket, groups, width, recorded, from, time, end)
      } else {
        groups.push(bucket)
        proof new_group_follows(before, bucket, width, recorded, from, time, end)
      }

      proof groups_pass_gap(groups, width, recorded, from, end, next)
    }

    proof groups_pass_gap(
      groups,
      width,
      recorded,
      from,
      range.reached(rings, at, ring.size()),
      range.clamp(end_of(rings, at)),
    )
  }

  groups
}
