// One tier of a history: a fixed number of buckets of one width, reused as time moves on.

part proofs/ring

import ./bucket { Bucket }
import ./reading { Kind, Reading, Span, Time, is_gap, newest_time, time_limit }

pub type Ring {
  pub readonly width: Span,
  // How far back from the newest reading the ring has to reach.
  pub readonly keep: Span,
  // The width of the buckets that this ring folds into. It gives up that much time at once, so that
  // a wider bucket never shares its stretch of time with one that's still here.
  pub readonly fold_width: Span,
  // Where the oldest bucket begins. That bucket is slots[head], and later ones follow it around.
  pub readonly start: Int,
  head: Size,
  slots: List<Bucket>,
} where head < slots.size
  claim @fold_width % @width == 0 and @start % @width == 0

  // Each bucket only has readings from its own stretch of time.
  claim every slot in 0..@slots.size {
    @slots[slot].is_within(@start + place_of(slot, @head, @slots.size) * @width, @width)
  }

// How many places after the oldest bucket a slot is.
spec fn place_of(slot: Int, head: Int, size: Int) -> Int {
  if slot >= head { slot - head } else { slot - head + size }
}

// How many times this reading is counted, in all of the ring's buckets.
pub spec fn Ring.copies_of(self, reading: Reading) -> Int {
  @slots.sum(bucket => bucket.readings.count_of(reading))
}

pub spec fn copies_in(rings: [Ring], forgotten: Bucket, reading: Reading) -> Int {
  rings.sum(ring => ring.copies_of(reading)) + forgotten.readings.count_of(reading)
}

// Whether the ring has this time, and reaches back no whole fold further than its keep from it.
pub spec fn Ring.is_aged_to(self, newest: Int) -> Bool {
  @start % @fold_width == 0 and @start < newest and newest - @keep < @start + @fold_width
}

// Where its keep puts the ring's start.
pub spec fn Ring.start_at(self, newest: Int) -> Int {
  claim result % @fold_width == 0 and result <= newest - @keep < result + @fold_width

  newest - @keep - (newest - @keep).floor_mod(@fold_width)
}

// Whether each ring reaches back all of its keep. One that was restored to keep more may not yet.
pub spec fn reach_their_keeps(rings: [Ring], newest: Int) -> Bool {
  every ring in rings { ring.start <= newest - ring.keep }
}

pub spec fn starts_descend(rings: [Ring]) -> Bool {
  every fine in 0..rings.size {
    every wide in fine..rings.size { rings[wide].start <= rings[fine].start }
  }
}

pub spec fn Ring.has_tier_of(self, other: Ring) -> Bool {
  @width == other.width and @keep == other.keep and @fold_width == other.fold_width
}

pub spec fn Ring.has_figures(self, edges: [Int]) -> Bool {
  every bucket in @slots { bucket.has_figures(edges) }
}

// Whether every bucket's figures are true of its readings.
pub spec fn have_figures(rings: [Ring], forgotten: Bucket, edges: [Int]) -> Bool {
  forgotten.has_figures(edges) and every ring in rings { ring.has_figures(edges) }
}

pub spec fn Ring.is_before(self, time: Int) -> Bool {
  every bucket in @slots { bucket.is_before(time) }
}

pub spec fn are_before(rings: [Ring], forgotten: Bucket, time: Int) -> Bool {
  forgotten.is_before(time) and every ring in rings { ring.is_before(time) }
}

// Whether all that's in a wider ring, or forgotten, is from before each ring's start.
pub spec fn are_in_order(rings: [Ring], forgotten: Bucket) -> Bool {
  every fine in 0..rings.size {
    forgotten.is_before(rings[fine].start)
      and every wide in fine + 1..rings.size { rings[wide].is_before(rings[fine].start) }
  }
}

pub spec fn widths_nest(rings: [Ring]) -> Bool {
  every fine in 0..rings.size {
    every wide in fine..rings.size { rings[wide].width % rings[fine].width == 0 }
  }
}

// Each ring folds into the next, which keeps at least as much time. The last ages out by the
// bucket.
pub spec fn tiers_follow(rings: [Ring]) -> Bool {
  rings.size > 0
    and rings[rings.size - 1].fold_width == rings[rings.size - 1].width
    and every at in 1..rings.size {
      rings[at - 1].fold_width == rings[at].width and rings[at - 1].keep <= rings[at].keep
    }
}

// Where the bucket that's this many places after the oldest begins.
pub spec fn Ring.time_at(self, place: Int) -> Int { @start + place * @width }

// A ring has the times up to the start of the one before it.
pub spec fn end_of(rings: [Ring], at: Int) -> Int {
  if 0 < at <= rings.size { rings[at - 1].start } else { time_limit + 1 }
}

// Readings from before this time have aged out.
pub spec fn oldest_time(rings: [Ring]) -> Int { end_of(rings, rings.size) }

// Whether every recorded reading is in the bucket for its own time, and nothing else is in any.
pub spec fn are_laid_out(rings: [Ring], forgotten: Bucket, recorded: [Reading]) -> Bool {
  forgotten.holds(recorded, -time_limit, oldest_time(rings))
    and every at, ring in rings { ring.is_laid_out(recorded, end_of(rings, at)) }
}

pub spec fn Ring.is_laid_out(self, recorded: [Reading], end: Int) -> Bool {
  @start <= end and is_gap(recorded, @time_at(@size()), end) and every place in 0..@size() {
    @bucket(place).holds(recorded, @time_at(place), min(@time_at(place + 1), end))
  }
}

pub fn Ring.new(width: Span, keep: Span, fold_width: Span, edges: [Int]) -> Ring {
  require fold_width % width == 0

  claim result.width == width and result.keep == keep and result.fold_width == fold_width
  claim result.start == result.start_at(-time_limit) and result.has_figures(edges)
  claim every each: Reading { result.copies_of(each) == 0 }
  claim every time: Int { result.is_before(time) }

  size = keep.ceil_div(width) + fold_width / width
  slots = List.filled_by(size, _ => Bucket.new(edges))
  Ring { width, keep, fold_width, start: start_for(-time_limit, keep, fold_width), head: 0, slots }
}

fn start_for(newest: Time, keep: Span, fold_width: Span) -> Int {
  (newest - keep).round_down(fold_width)
}

// Moves an empty ring to where it began in a save, or to where its keep puts it, if that's later.
pub fn Ring.resume(edit self, saved_start: Int, newest: Time) {
  proved require @is_before(-time_limit) and saved_start % @fold_width == 0

  claim @has_tier_of(old self) and @start == max(saved_start, @start_at(newest))
  claim every each: Reading { @copies_of(each) == (old self).copies_of(each) }
  claim every time: Int { @is_before(time) }
  claim every edges: List<Int> {
    if (old self).has_figures(edges) { @has_figures(edges) }
  }

  proof multiple_of_multiple(max(saved_start, @start_at(newest)), @fold_width, @width)
  @start = max(saved_start, start_for(newest, @keep, @fold_width))
}

pub fn Ring.size(self) -> Size { @slots.size }

// Returns the bucket that's this many places after the oldest.
pub fn Ring.bucket(self, place: Int) -> read Bucket { @slots[@slot_at(place)] }

fn Ring.slot_at(self, place: Int) -> Size {
  require 0 <= place < @slots.size

  if @head + place < @slots.size { @head + place } else { @head + place - @slots.size }
}

fn Ring.slot_for(self, time: Time) -> Size {
  require time >= @start

  claim result < @slots.size
  claim 0 <= time - (@start + place_of(result, @head, @slots.size) * @width) < @width

  @slot_at((time - @start) / @width)
}

// The ring has to have been advanced to the reading's time, or beyond it.
pub fn Ring.add(edit self, kind: Kind, edges: [Int], reading: Reading) {
  claim @has_tier_of(old self) and @start == old @start
  claim if (old self).has_figures(edges) { @has_figures(edges) }
  claim every each: Reading {
    @copies_of(each) == (old self).copies_of(each) + if each == reading { 1 } else { 0 }
  }

  claim every time: Int {
    if (old self).is_before(time) and reading.time < time { @is_before(time) }
  }

  slot = @slot_for(reading.time)
  @slots[slot].add(kind, edges, reading)
}

// Makes room for a reading at `newest`, by folding the buckets that are now too old into the wider
// rings. Those have to have been advanced already. What's too old for them all goes to `forgotten`.
pub fn Ring.advance(edit self, newest: Time, edit wider: [Ring], edit forgotten: Bucket) {
  proved require wider.all(ring => ring.width % @width == 0)
  proved require are_before(wider, forgotten, @start)

  claim @has_tier_of(old self) and have_same_spans(wider, old wider)
  claim @start == max(old @start, @start_at(newest))

  claim every each: Reading {
    @copies_of(each) + copies_in(wider, forgotten, each)
      == (old self).copies_of(each) + copies_in(old wider, old forgotten, each)
  }

  claim every edges: List<Int> {
    if (old self).has_figures(edges) and have_figures(old wider, old forgotten, edges) {
      @has_figures(edges) and have_figures(wider, forgotten, edges)
    }
  }

  claim every time: Int {
    if (old self).is_before(time) and are_before(old wider, old forgotten, time) {
      @is_before(time) and are_before(wider, forgotten, time)
    }
  }

  claim are_before(wider, forgotten, @start)
  claim if are_in_order(old wider, old forgotten) { are_in_order(wider, forgotten) }

  start = start_for(newest, @keep, @fold_width)
  if start <= @start { return }

  proof multiple_of_multiple(start, @fold_width, @width)

  // After a long silence, one turn of the ring empties it.
  for done in 0..min((start - @start) / @width, @slots.size) {
    invariant @head < @slots.size and @start == old @start + done * @width and @start % @width == 0
    invariant every slot in 0..@slots.size {
      spec place = place_of(slot, @head, @slots.size)
      @slots[slot].is_within(@start + place * @width, @width)
        and (place < @slots.size - done or @slots[slot].summary.count == 0)
    }

    invariant are_before(wider, forgotten, @start)

    if not @slots[@head].is_empty() {
      prove every ring in wider { @slots[@head].fits(ring.start, ring.width) } by {
        narrow_bucket_fits(@slots[@head], @start, @width, ring.start, ring.width)
      }

      fold_into(edit wider, edit forgotten, @slots[@head])
      @slots[@head].clear()
    }

    @head = if @head + 1 < @slots.size { @head + 1 } else { 0 }
    @start += @width
  }

  @start = start
}

// Adds a bucket to the finest ring that reaches back to it, or else to `forgotten`.
pub fn fold_into(edit rings: [Ring], edit forgotten: Bucket, bucket: Bucket) {
  proved require bucket.summary.count > 0
  proved require rings.all(ring => bucket.fits(ring.start, ring.width))
  proved require are_before(rings, forgotten, bucket.summary.earliest)

  claim have_same_spans(rings, old rings)
  claim every each: Reading {
    copies_in(rings, forgotten, each)
      == copies_in(old rings, old forgotten, each) + bucket.readings.count_of(each)
  }

  claim every edges: List<Int> {
    if bucket.has_figures(edges) and have_figures(old rings, old forgotten, edges) {
      have_figures(rings, forgotten, edges)
    }
  }

  claim every time: Int {
    if bucket.is_before(time) and are_before(old rings, old forgotten, time) {
      are_before(rings, forgotten, time)
    }
  }

  claim if are_in_order(old rings, old forgotten) { are_in_order(rings, forgotten) }

  time = bucket.summary.earliest
  if finest_for(rings, time) is some(at) {
    slot = rings[at].slot_for(time)
    proof bucket_fills_one_place(
      bucket,
      rings[at].start,
      place_of(slot, rings[at].head, rings[at].slots.size),
      rings[at].width,
    )
    rings[at].slots[slot].merge(bucket)
  } else {
    forgotten.merge(bucket)
  }
}

// Returns the position of the ring that a time belongs to, among rings that go from fine to wide.
pub fn finest_for(rings: [Ring], time: Time) -> Size? {
  rings.find_where(ring => ring.start <= time)
}

pub spec fn have_same_tiers(a: [Ring], b: [Ring]) -> Bool {
  a.size == b.size and every at in 0..a.size { a[at].has_tier_of(b[at]) }
}

// Whether each pair of rings has its buckets at the same times.
pub spec fn have_same_spans(a: [Ring], b: [Ring]) -> Bool {
  have_same_tiers(a, b) and every at in 0..a.size { a[at].start == b[at].start }
}
