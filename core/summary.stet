// The exact figures that are kept for a group of readings.

import ./reading { Reading, Time, time_limit }

// With no readings, each extreme is at the far end of its range, so that any reading replaces it.
pub data Summary {
  count: Int where it >= 0 = 0,
  // Two readings can overflow an Int, but an i128 holds the total of as many as can be counted.
  total: i128 = 0,
  min: Int = Int.max_value(),
  max: Int = Int.min_value(),
  earliest: Time = time_limit,
  latest: Time = -time_limit,
}

// Whether the summary is empty just if there are no readings, and has their first and last times.
pub spec fn Summary.spans(self, readings: [Reading]) -> Bool {
  if readings.is_empty() { return self == Summary {} }

  @count > 0
    and readings.all(each => @earliest <= each.time <= @latest)
    and readings.any(each => each.time == @earliest)
    and readings.any(each => each.time == @latest)
}

// Whether these are exactly the count, total and extremes of the readings.
pub spec fn Summary.describes(self, readings: [Reading]) -> Bool {
  if readings.is_empty() { return self == Summary {} }

  @count == readings.size
    and @total == readings.sum(each => each.value)
    and readings.all(each => @min <= each.value <= @max and @earliest <= each.time <= @latest)
    and readings.any(each => each.value == @min)
    and readings.any(each => each.value == @max)
    and readings.any(each => each.time == @earliest)
    and readings.any(each => each.time == @latest)
}

pub fn Summary.of(reading: Reading) -> Summary {
  claim result.describes([reading])

  Reading { time, value, .. } = reading
  Summary { count: 1, total: value, min: value, max: value, earliest: time, latest: time }
}

pub fn Summary.is_empty(self) -> Bool { @count == 0 }

// Whether some readings, and at least one, could have these figures.
pub fn Summary.is_possible(self) -> Bool {
  others = i128(@count) - 1
  others >= 0
    and @min <= @max
    and others * @min + @max <= @total <= others * @max + @min
    and if others == 0 { @earliest == @latest } else { @earliest <= @latest }
}

// Returns the summary of both groups together.
pub fn Summary.merged(self, other: Summary) -> Summary {
  Summary {
    count: @count + other.count,
    total: @total + other.total,
    min: min(@min, other.min),
    max: max(@max, other.max),
    earliest: min(@earliest, other.earliest),
    latest: max(@latest, other.latest),
  }
}

pub proof fn merging_keeps_figures(a: Summary, in_a: [Reading], b: Summary, in_b: [Reading]) {
  require a.spans(in_a), b.spans(in_b)

  claim a.merged(b).spans(in_a + in_b)
  claim if a.describes(in_a) and b.describes(in_b) { a.merged(b).describes(in_a + in_b) }
}
