// Readings, and the times that they can have.

// About 36,000 years in microseconds. It leaves room to add a few times and spans in an Int.
pub const time_limit = 1 << 60

// Microseconds since 1970.
pub type Time = Int where -time_limit <= it <= time_limit

// Nanoseconds past a Time. They only serve to put a counter's readings in order.
pub type Nanos = Int where 0 <= it < 1000

pub data Reading { time: Time, nanos: Nanos = 0, value: Int }

// The time of the newest reading. If there are none, it's the earliest time that one could have.
pub spec fn newest_time(readings: [Reading]) -> Time {
  claim every each in readings { each.time <= result }
  claim result == -time_limit or any each in readings { each.time == result }

  last = readings.last() else return -time_limit
  max(newest_time(readings[..readings.size - 1]), last.time)
}

// The readings from `start` up to, but not including, `end`.
pub spec fn between(readings: [Reading], start: Int, end: Int) -> [Reading] {
  readings.filter(each => start <= each.time < end)
}

// Whether none of the readings is from `start` up to, but not including, `end`.
pub spec fn is_gap(readings: [Reading], start: Int, end: Int) -> Bool {
  every each in readings { not start <= each.time < end }
}

// Whether no reading is lower than one with an earlier time. They may be listed in any order.
pub spec fn never_drop(readings: [Reading]) -> Bool {
  every early in readings {
    every late in readings {
      if (early.time, early.nanos) < (late.time, late.nanos) { early.value <= late.value }
    }
  }
}

// A gauge's readings go up and down. A counter's only rise, until it resets to zero.
pub type Kind = gauge | counter

// A length of time in microseconds, up to about 570 years.
pub type Span = Int where 1 <= it <= 1 << 54
