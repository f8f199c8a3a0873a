// How wide an answer's points are.

part of answer

fn choose_resolution(
  rings: [Ring],
  forgotten: Bucket,
  asked: Range,
  step: Width?,
  recorded: ProofOnly<List<Reading>>,
) -> Width {
  proved require rings.size > 0 and widths_nest(rings) and are_laid_out(rings, forgotten, recorded)

  claim not asked.is_split(result, rings, recorded)
  claim match step {
    some(width) => asked.has_resolution_near(width, result, rings, recorded)
    none => asked.has_resolution(result, rings, recorded)
  }

  if step is some(width) { return resolution_near(width, rings, asked, recorded) }

  resolution = resolution_for(rings, asked)
  proof resolution_is_finest(rings, forgotten, recorded, asked, resolution)
  proof own_resolution_splits_nothing(rings, recorded, asked, resolution)
  resolution
}

// A wide bucket can't be split, so the widest that has readings in the range sets the resolution.
// An empty one has lost no detail, so a young history answers even a year's range finely.
fn resolution_for(rings: [Ring], range: Range) -> Width {
  claim is_widest_with_readings(result, rings, range)

  ring = rings.last_where(each => has_readings_in(each, range)) else rings[0]
  ring.width
}

fn has_readings_in(ring: Ring, range: Range) -> Bool {
  claim result == range.meets_readings_of(ring)

  ring.size().any_below(place => {
    start = ring.start + place * ring.width
    start < range.end and range.start < start + ring.width and not ring.bucket(place).is_empty()
  })
}

// Returns the step, unless it splits a bucket. It's then rounded up to a multiple of a ring's
// width, for the finest ring with which it splits none. A multiple of the widest never does.
fn resolution_near(
  step: Width,
  rings: [Ring],
  asked: Range,
  recorded: ProofOnly<List<Reading>>,
) -> Width {
  proved require widths_nest(rings)
  proved require every at, ring in rings { ring.is_laid_out(recorded, end_of(rings, at)) }

  claim asked.has_resolution_near(step, result, rings, recorded)

  var width = step
  for at, ring in rings {
    invariant is_near(width, step, rings) and every fine in 0..at { width % rings[fine].width == 0 }
    invariant every finer: Width {
      if finer < width and is_near(finer, step, rings) { asked.is_split(finer, rings, recorded) }
    }

    if width % ring.width == 0 { continue }

    range = widened(asked, width)
    proof split_buckets_tell(rings, recorded, asked, width, range)
    if not rings.any(each => has_split_bucket(each, range, width)) { return width }
    spec before = width
    width = step.round_up(ring.width)
    proof no_width_is_skipped(step, rings, at, before, width)
  }

  proof multiple_splits_nothing(rings, recorded, asked, width)
  width
}

// Whether a bucket has readings on both sides of a multiple of the width, within the range or at
// one of its ends.
fn has_split_bucket(ring: Ring, range: Range, width: Width) -> Bool {
  claim result == range.splits_ring(ring, width)

  ring.size().any_below(place => {
    Summary { count, earliest, latest, .. } = ring.bucket(place).summary
    count > 0
      and earliest < range.end
      and range.start <= latest
      and earliest < latest.round_down(width)
  })
}

fn widened(range: Range, width: Width) -> Range {
  claim result.is_widening_of(range, width)

  Range { start: range.start.round_down(width), end: range.end.round_up(width) }
}
