// A history of one metric, of fixed size, that folds older readings into wider buckets. Times are
// in microseconds since 1970.

import ./core/answer {
  Answer, Range, Width, answer, bucket_start, own_resolution_straddles_nothing,
  recent_ranges_are_fine, recent_steps_are_kept,
}
import ./core/bucket { Bucket }
import ./core/config { Config, ConfigProblem }
import ./core/histogram { Quantile }
import ./core/reading { Kind, Nanos, Reading, Time, newest_time, time_limit }
import ./core/ring {
  Ring, are_before, are_in_order, copies_in, copies_split, finest_for, fold_into, have_figures,
  have_same_spans, have_same_tiers, keeps_descend, later_start_fits, unused_rings_are_empty,
  oldest_time, reach_their_keeps, rings_are_laid_out, starts_descend, tiers_follow, widths_nest,
}
import ./core/save { encode }
import ./core/seal { Unreadable, is_intact }
import ./core/snapshot { Mismatch, Snapshot, copies_among, last_is_newest }

// Why a reading wasn't recorded.
pub type Refusal = time_out_of_range | in_the_future | too_old | negative_counter | leap

pub type QueryProblem = time_out_of_range | empty_range | bad_step

pub type History {
  kind: Kind,
  edges: List<Int>,
  max_lead: Int,
  max_leap: Int,
  // The time of the newest reading that was accepted.
  newest: Time? = none,
  // From the finest to the widest. Each has the time from its start to that of the one before it.
  rings: List<Ring>,
  // All that has aged out of the widest ring.
  forgotten: Bucket,
  // Every reading that was ever accepted. It's only for claims, and takes no memory.
  recorded: ProofOnly<List<Reading>> = proof_only([]),
}
  // Every reading is counted once, in all of the buckets together, and nothing else is.
  claim every each: Reading {
    copies_in(@rings, @forgotten, each) == @recorded.count_of(each)
  }

  // The rings divide time among them, counting back from the newest reading.
  claim match @newest {
    some(time) => not @recorded.is_empty() and time == newest_time(@recorded)
    none => @recorded.is_empty()
  }
  claim widths_nest(@rings) and tiers_follow(@rings) and starts_descend(@rings)
  claim every ring in @rings { ring.is_aged_to(newest_time(@recorded)) }
  claim are_in_order(@rings, @forgotten)

  // A new history has both of these, so one that's never restored always has them.
  claim every method except [restore] {
    if (old self).has_figures() { @has_figures() }
  }
  claim every method except [restore] {
    if (old self).is_full_grown() { @is_full_grown() }
  }

// Whether every bucket's figures are exactly those of its readings.
spec fn History.has_figures(self) -> Bool { have_figures(@rings, @forgotten, @edges) }

// Whether each tier reaches back all of its keep.
spec fn History.is_full_grown(self) -> Bool { reach_their_keeps(@rings, newest_time(@recorded)) }

// Whether all that the two took from their configs is the same.
spec fn History.has_settings_of(self, other: History) -> Bool {
  @kind == other.kind
    and @edges == other.edges
    and @max_lead == other.max_lead
    and @max_leap == other.max_leap
    and have_same_tiers(@rings, other.rings)
}

// Whether this time is more than `max_leap` after every reading. The first is never a leap.
spec fn History.is_leap(self, time: Int) -> Bool {
  @max_leap > 0 and not @recorded.is_empty() and time > newest_time(@recorded) + @max_leap
}

// Makes an empty history, with all the memory that it will ever hold.
export fn History.new(config: Config) -> History fails ConfigProblem {
  claim succeeds == config.is_valid()
  claim if succeeds {
    result.recorded.is_empty() and result.has_figures() and result.is_full_grown()
  }

  // It has the config's settings.
  claim if succeeds { result.kind == config.kind and result.edges == config.edges }
  claim if succeeds {
    result.max_lead == config.max_lead and result.max_leap == config.max_leap
  }

  claim if succeeds {
    result.rings.size == config.tiers.size and every at, tier in config.tiers {
      result.rings[at].width == tier.width and result.rings[at].keep == tier.keep
    }
  }

  config.check()

  Config { kind, tiers, edges, max_lead, max_leap } = config
  var rings = List<Ring>()
  for at, tier in tiers {
    invariant every each: Reading { rings.sum(ring => ring.copies_of(each)) == 0 }
    invariant rings.size == at and widths_nest(rings)

    // A multiple of the tier before is a multiple of all the finer ones.
    prove every fine in 0..at { tier.width % tiers[fine].width == 0 }

    wider = tiers.get(at + 1) else tier
    rings.push(Ring.new(tier.width, tier.keep, wider.width, edges))
  }

  proof keeps_descend(rings, -time_limit)
  History { kind, edges, max_lead, max_leap, rings, forgotten: Bucket.new(edges) }
}

// Each of these returns a problem's message, for a caller in another language.
export fn explain_config(problem: ConfigProblem) -> Text { "{problem}" }
export fn explain_unreadable(problem: Unreadable) -> Text { "{problem}" }
export fn explain_mismatch(problem: Mismatch) -> Text { "{problem}" }

// Adds a reading to the bucket for its own time. `now` is the caller's clock, and only serves to
// refuse a reading from the future. It's the newest reading that ages the others. `nanos` is what
// was rounded off its time. `may_leap` lifts `max_leap` for this reading alone.
//
// A counter's readings are put in order by their times alone, so a clock that steps back can give
// it false resets and a huge increase, marked exact.
export fn History.record(
  edit self,
  time: Int,
  value: Int,
  now: Int,
  nanos: Nanos = 0,
  may_leap: Bool = false,
) fails Refusal {
  // It's accepted unless there's a reason to refuse it, and the reason that's given is a true one.
  spec is_acceptable = -time_limit <= time <= min(time_limit, now + old @max_lead)
    and (old @rings).any(ring => ring.start <= time)
    and (old @kind == :gauge or value >= 0)

  claim succeeds == (is_acceptable and (may_leap or not (old self).is_leap(time)))
  claim if fails :time_out_of_range { not -time_limit <= time <= time_limit }
  claim if fails :in_the_future { time > now + @max_lead }
  claim if fails :negative_counter { @kind == :counter and value < 0 }

  // No reading is too old while some tier still has to keep its time.
  claim if fails :too_old {
    every ring in @rings {
      time < ring.start and if @is_full_grown() { time < newest_time(@recorded) - ring.keep }
    }
  }

  // A leap is only given as the reason if there's no other. Unless it's confirmed, no reading moves
  // the history on by more than `max_leap`, or ages any tier further than that.
  claim if fails :leap { @is_leap(time) and not may_leap and is_acceptable }
  claim if not may_leap and @max_leap > 0 and not (old @recorded).is_empty() {
    spec furthest = newest_time(old @recorded) + @max_leap
    newest_time(@recorded) <= furthest
      and if (old self).is_full_grown() { reach_their_keeps(@rings, furthest) }
  }

  // The reading goes into a ring, and not straight to what's forgotten. By the type's claims, it's
  // then counted once, and whatever was folded, no other is lost or counted twice.
  claim if succeeds {
    spec added = Reading { time, nanos, value }
    @recorded == old @recorded + [added] and @rings.any(ring => ring.copies_of(added) > 0)
  }

  // A tier only moves on when its keep says so, and so one that was restored grows into its keep.
  claim every at, ring in @rings {
    ring.start == max((old @rings)[at].start, ring.start_at(newest_time(@recorded)))
  }

  // A refusal changes nothing, and no reading changes the settings or takes memory.
  claim if fails { identical(self, old self) }
  claim @has_settings_of(old self)
  claim never allocates

  reading = Reading { time: Time.of(time) else fail :time_out_of_range, nanos, value }
  if @refusal(reading, now, may_leap) is some(refusal) { fail refusal }

  // The widest goes first, so that each ring has room for what the finer ones fold into it.
  for at in reverse 0..@rings.size {
    invariant every each: Reading {
      copies_in(@rings, @forgotten, each) == @recorded.count_of(each)
    }

    invariant have_same_tiers(@rings, old @rings)
    invariant every i in 0..at { @rings[i].start == (old @rings)[i].start }
    invariant every i in at..@rings.size {
      @rings[i].start == max((old @rings)[i].start, (old @rings)[i].start_at(reading.time))
    }

    invariant if (old self).has_figures() { have_figures(@rings, @forgotten, @edges) }
    invariant are_in_order(@rings, @forgotten)

    // Only this ring and the wider ones change, and all that they have is before the finer ones.
    spec before = @rings
    prove are_in_order(@rings[at + 1..], @forgotten)
    prove every fine in 0..=at { are_before(@rings[at + 1..], @forgotten, @rings[fine].start) }
    @rings[at].advance(reading.time, edit @rings[at + 1..], edit @forgotten)
    proof copies_split(before, at)
    proof copies_split(@rings, at)
    prove identical(@rings[..at], before[..at])
  }

  proof keeps_descend(old @rings, reading.time)
  at = finest_for(@rings, reading.time) else panic("a reading that isn't too old has a ring")
  @rings[at].add(@kind, @edges, reading)
  @newest = max(@newest else reading.time, reading.time)
  @recorded = proof_only(@recorded + [reading])
}

fn History.refusal(self, reading: Reading, now: Int, may_leap: Bool) -> Refusal? {
  // One wild timestamp would otherwise age the whole history away.
  if i128(reading.time) - now > @max_lead { return :in_the_future }
  if finest_for(@rings, reading.time) is none { return :too_old }
  if @kind == :counter and reading.value < 0 { return :negative_counter }

  // The clock may be wrong too, and only the caller can tell that from a long sleep.
  if not may_leap
      and @max_leap > 0
      and @newest is some(newest)
      and reading.time - newest > @max_leap {
    return :leap
  }

  none
}

spec fn is_good_range(start: Int, end: Int) -> Bool { -time_limit <= start < end <= time_limit + 1 }

// What every answer promises, with a step or without. Its points cover the range. A stretch is
// missing only if nothing was recorded in it, and has figures only if something was. A point's
// count, total, extremes, histogram and percentiles are those of its readings. A counter that never
// drops shows no reset, and no more growth than its readings do.
spec fn History.is_true_answer(self, found: Answer, asked: Range, quantiles: [Quantile]) -> Bool {
  found.covers(asked) and every point in found.points {
    point.is_honest()
      and point.has_true_status(@recorded, oldest_time(@rings), found.resolution)
      and if @has_figures() {
        point.has_true_figures(@recorded, @edges, quantiles) and point.has_no_false_spike(@recorded)
      }
  }
}

// Whether this tier reaches back to the time, or still has to keep it.
spec fn History.keeps_in(self, ring: Ring, time: Int) -> Bool {
  time >= ring.start or (@is_full_grown() and time >= newest_time(@recorded) - ring.keep)
}

// Describes the times from `start` up to, but not including, `end`.
export fn History.query(self, start: Int, end: Int, quantiles: [Quantile]) -> Answer
    fails QueryProblem {
  claim succeeds == is_good_range(start, end)
  claim if fails :empty_range { end <= start }
  claim if fails :time_out_of_range { start < -time_limit or end > time_limit + 1 }
  claim never fails :bad_step

  claim if succeeds { @is_true_answer(result, Range { start, end }, quantiles) }
  claim if succeeds {
    Range { start, end }.has_resolution(result.resolution, @rings, @recorded)
  }

  // A range that a tier keeps is answered at least as finely as its buckets.
  claim if succeeds {
    every ring in @rings {
      if @keeps_in(ring, start) { result.resolution <= ring.width }
    }
  } by {
    recent_ranges_are_fine(@rings, @recorded, Range { start, end }, result.resolution)
  }

  // Only a missing point can straddle the start of the last tier. `query_step` can't promise this,
  // since a step needn't begin where that tier does.
  claim if succeeds {
    every point in result.points { point.is_on_its_side_of(oldest_time(@rings)) }
  } by {
    own_resolution_straddles_nothing(result, @rings, @recorded, Range { start, end })
  }

  asked = checked_range(start, end)
  proof rings_are_laid_out(@rings, @forgotten, @recorded)
  answer(@rings, @forgotten, @edges, asked, none, quantiles, @recorded)
}

// Is like `query`, but its points are a step wide. If that would split a bucket's readings between
// two steps, they're wider, and the answer's resolution says so.
export fn History.query_step(self, start: Int, end: Int, step: Int, quantiles: [Quantile]) -> Answer
    fails QueryProblem {
  claim succeeds == (is_good_range(start, end) and step > 0)
  claim if fails :empty_range { end <= start }
  claim if fails :time_out_of_range { start < -time_limit or end > time_limit + 1 }
  claim if fails :bad_step { is_good_range(start, end) }

  claim if succeeds { @is_true_answer(result, Range { start, end }, quantiles) }
  claim if succeeds {
    Range { start, end }.has_resolution_near(step, result.resolution, @rings, @recorded)
  }

  // A multiple of a tier's width is never rounded, if that tier keeps the widened range.
  claim if succeeds {
    every ring in @rings {
      if step % ring.width == 0 and @keeps_in(ring, bucket_start(start, step)) {
        result.resolution == step
      }
    }
  } by {
    recent_steps_are_kept(@rings, @recorded, Range { start, end }, step)
  }

  asked = checked_range(start, end)
  width = Width.of(step) else fail :bad_step
  proof rings_are_laid_out(@rings, @forgotten, @recorded)
  answer(@rings, @forgotten, @edges, asked, width, quantiles, @recorded)
}

fn checked_range(start: Int, end: Int) -> Range fails QueryProblem {
  if end <= start { fail :empty_range }
  if Time.of(start) is none or Time.of(end - 1) is none { fail :time_out_of_range }
  Range { start, end }
}

fn History.snapshot(self) -> Snapshot {
  claim every each: Reading {
    copies_among(result.buckets, each) == @recorded.count_of(each)
  }

  claim if @has_figures() { result.has_figures() }
  claim result.kind == @kind and result.edges == @edges
  claim result.tiers.size == @rings.size and every at, tier in result.tiers {
    tier.width == @rings[at].width
      and tier.keep == @rings[at].keep
      and tier.start == @rings[at].start
  }

  proof rings_are_laid_out(@rings, @forgotten, @recorded)
  Snapshot.of(@kind, @edges, @rings, @forgotten, @recorded)
}

// Returns the history as bytes. To get it back, call `decode`, `Snapshot.adapt` and then `restore`.
export fn History.save(self) -> List<u8> {
  claim is_intact(result)

  encode(@snapshot())
}

// Gives a new history the readings of a snapshot that was adapted to its config. Its tiers may keep
// more or less than they did.
export fn History.restore(edit self, snapshot: Snapshot) {
  require @newest is none, @has_shape_of(snapshot)

  claim @has_settings_of(old self)
  claim never allocates

  // No reading is lost or counted twice. The type's claims then put each in its own time.
  claim every each: Reading {
    @recorded.count_of(each) == copies_among(snapshot.buckets, each)
  }

  claim if (old self).has_figures() and snapshot.has_figures() { @has_figures() }

  // Each tier begins where it did or where its keep puts it, whichever is later.
  claim if snapshot.buckets.is_empty() {
    identical(self, old self)
  } else {
    every at, ring in @rings {
      ring.start == max(snapshot.tiers[at].start, ring.start_at(newest_time(@recorded)))
    }
  }

  newest = snapshot.newest() else return
  spec has_figures = @has_figures() and snapshot.has_figures()
  proof unused_rings_are_empty(@rings, @forgotten)
  proof keeps_descend(@rings, newest)
  for at, tier in snapshot.tiers {
    invariant have_same_tiers(@rings, old @rings)
    invariant every i in 0..at {
      @rings[i].start == max(snapshot.tiers[i].start, (old @rings)[i].start_at(newest))
    }

    invariant every time: Int { are_before(@rings, @forgotten, time) }
    invariant every each: Reading { copies_in(@rings, @forgotten, each) == 0 }
    invariant if has_figures { have_figures(@rings, @forgotten, @edges) }

    @rings[at].resume(tier.start, newest)
  }

  spec resumed = @rings
  for at, bucket in snapshot.buckets {
    invariant have_same_spans(@rings, resumed) and are_in_order(@rings, @forgotten)
    invariant every later in at..snapshot.buckets.size {
      are_before(@rings, @forgotten, snapshot.buckets[later].summary.earliest)
    }

    invariant every each: Reading {
      @recorded.count_of(each) == copies_among(snapshot.buckets[..at], each)
        and copies_in(@rings, @forgotten, each) == @recorded.count_of(each)
    }

    invariant if has_figures { have_figures(@rings, @forgotten, @edges) }

    prove every i, ring in @rings { bucket.fits(ring.start, ring.width) } by {
      later_start_fits(bucket, snapshot.tiers[i].start, ring.start, ring.width)
    }

    fold_into(edit @rings, edit @forgotten, bucket)
    @recorded = proof_only(@recorded + bucket.readings)
  }

  proof last_is_newest(snapshot.buckets, @recorded)
  @newest = newest
}

fn History.has_shape_of(self, snapshot: Snapshot) -> Bool {
  @kind == snapshot.kind
    and @edges == snapshot.edges
    and @rings.size == snapshot.tiers.size
    and every at in 0..@rings.size { @rings[at].width == snapshot.tiers[at].width }
}
