// How much a counter grew, worked out from readings of it that drop when it resets.

import ./reading { Nanos, Reading, Time, never_drop }
import ./summary { Summary }

pub type Level = Int where it >= 0
pub data Sample { time: Time, nanos: Nanos = 0, level: Level }

pub spec fn Sample.is_one_of(self, readings: [Reading]) -> Bool {
  readings.has(Reading { time: @time, nanos: @nanos, value: @level })
}

// Whether the sample, if there is one, is a reading from before this time.
pub spec fn is_recorded_before(previous: Sample?, readings: [Reading], time: Int) -> Bool {
  if previous is some(sample) { sample.is_one_of(readings) and sample.time < time }
}

// Two samples in the wrong order would look like a reset, so even a nanosecond counts.
pub fn Sample.is_before(self, other: Sample) -> Bool { (@time, @nanos) < (other.time, other.nanos) }

// Samples with one time have no true order, so a drop between them doesn't show a reset.
fn Sample.is_tied_below(self, other: Sample) -> Bool {
  (@time, @nanos) == (other.time, other.nanos) and @level < other.level
}

pub data Growth {
  increase: i128 where it >= 0 = 0,
  resets: Int where it >= 0 = 0,
  // If this is false, a reading was left out or came late between two others, and both figures are
  // lower bounds.
  is_exact: Bool = true,
}

// What's kept of a run of samples: its two ends, and the growth between them.
pub data Trace { first: Sample, last: Sample, growth: Growth } where not last.is_before(first)

// Whether the trace's ends are among the readings, and it's steady if they never drop.
pub spec fn Trace.agrees_with(self, readings: [Reading]) -> Bool {
  @first.is_one_of(readings)
    and @last.is_one_of(readings)
    and if never_drop(readings) { @is_steady() }
}

pub spec fn Trace.is_steady(self) -> Bool {
  @growth.resets == 0 and @growth.increase == @last.level - @first.level
}

// The growth from the reading at `since` to the one at `until`.
pub data Rate {
  growth: Growth,
  since: Time,
  until: Time,
  // This is none if no time passed between them, as with a counter's very first reading.
  per_second: F64?,
}

pub spec fn Rate.is_not_negative(self) -> Bool {
  @growth.increase >= 0 and if @per_second is some(rate) { rate >= 0.0 }
}

// If the readings never drop, there's no reset, and the increase is just the difference between two
// of them, at the rate's two ends.
pub spec fn Rate.has_no_false_spike(self, recorded: [Reading]) -> Bool {
  if not never_drop(recorded) { return true }

  @growth.resets == 0 and any from in recorded {
    any to in recorded {
      from.time == @since and to.time == @until and @growth.increase == to.value - from.value
    }
  }
}

// A drop means that the counter began again at 0, so all that it shows now is new.
fn growth_between(from: Sample, to: Sample) -> Growth {
  if to.level >= from.level { return Growth { increase: to.level - from.level } }
  Growth { increase: to.level, resets: 1 }
}

fn Growth.plus(self, other: Growth) -> Growth {
  Growth {
    increase: @increase + other.increase,
    resets: @resets + other.resets,
    is_exact: @is_exact and other.is_exact,
  }
}

pub fn Trace.of(sample: Sample) -> Trace {
  Trace { first: sample, last: sample, growth: Growth {} }
}

// Whether the trace agrees with the summary of its readings. Each one after the first can add one
// reset, and an increase of at most its own level.
pub fn Trace.is_possible(self, summary: Summary) -> Bool {
  others = i128(summary.count) - 1
  0 <= summary.min <= min(@first.level, @last.level)
    and max(@first.level, @last.level) <= summary.max
    and (others > 0 or @first == @last)
    and @growth.resets <= others
    and @growth.increase <= others * summary.max
}

// Returns the trace with a sample that has just arrived. Only a tie with one of the ends can be
// seen, since the samples between them are gone.
pub fn Trace.added(self, sample: Sample) -> Trace {
  claim result.growth.increase >= @growth.increase and result.growth.resets >= @growth.resets
  claim every readings: List<Reading> {
    if @agrees_with(readings) and sample.is_one_of(readings) { result.agrees_with(readings) }
  }

  if sample.is_tied_below(@first) or sample.is_tied_below(@last) {
    return Trace { ..self, growth: Growth { ..@growth, is_exact: false } }
  }

  @merged(Trace.of(sample))
}

// Returns the trace of both runs together. It takes any drop for a reset, so a sample that may tie
// with another has to go through `added`.
pub fn Trace.merged(self, other: Trace) -> Trace {
  // Nothing that was already counted is lost.
  claim result.growth.increase >= max(@growth.increase, other.growth.increase)
  claim result.growth.resets >= max(@growth.resets, other.growth.resets)
  claim every readings: List<Reading> {
    if @last.time < other.first.time and @agrees_with(readings) and other.agrees_with(readings) {
      result.agrees_with(readings)
    }
  }

  if other.first.is_before(@first) { join(other, self) } else { join(self, other) }
}

fn join(early: Trace, late: Trace) -> Trace {
  require not late.first.is_before(early.first)

  if not late.first.is_before(early.last) {
    growth = early.growth.plus(growth_between(early.last, late.first)).plus(late.growth)
    return Trace { first: early.first, last: late.last, growth }
  }

  // The runs overlap, and the samples that would interleave are gone. Leaving samples out can only
  // hide growth, so each of these two paths gives a lower bound.
  last = if late.last.is_before(early.last) { early.last } else { late.last }
  via_late =
    growth_between(early.first, late.first).plus(late.growth).plus(growth_between(late.last, last))
  growth = Growth {
    increase: max(early.growth.increase, via_late.increase),
    resets: max(early.growth.resets, via_late.resets),
    is_exact: false,
  }

  Trace { first: early.first, last, growth }
}

// Returns the rate up to the end of this run. It's measured from the sample before the run, if
// there's one, so that growth between buckets is counted once, and over the time that it took.
pub fn Trace.rate(self, previous: Sample?) -> Rate {
  claim result.is_not_negative()
  claim every readings: List<Reading> {
    if @agrees_with(readings) and is_recorded_before(previous, readings, @first.time) {
      result.has_no_false_spike(readings)
    }
  }

  Trace { first, last, growth } = if previous is some(sample) {
    Trace.of(sample).merged(self)
  } else {
    self
  }

  micros = last.time - first.time
  Rate { growth, since: first.time, until: last.time, per_second: per_second(growth, micros) }
}

fn per_second(growth: Growth, micros: Int) -> F64? {
  claim if result is some(rate) { rate >= 0.0 }

  if micros <= 0 { return none }

  // It's converted as two Ints, since the prover doesn't know the sign of a converted i128.
  base: i128 = 1 << 63
  high = Int(growth.increase / base)
  low = Int(growth.increase % base)
  (F64(high) * 9223372036854775808.0 + F64(low)) * 1e6 / F64(micros)
}
