// Takes (time, level) pairs in the order that they arrive.
fn trace_of(arrivals: [(Time, Level)]) -> Trace {
  samples = arrivals.map(((time, level)) => Sample { time, level })
  var all = Trace.of(samples[0])
  for sample in samples[1..] { all = all.added(sample) }
  all
}

test "a reset counts from zero" {
  expect trace_of([(1, 100), (2, 150), (3, 20), (4, 25)]).growth
    == Growth { increase: 75, resets: 1 }
}

test "a late reading isn't taken for a reset" {
  expect trace_of([(2, 150), (3, 170), (1, 100)]).growth == Growth { increase: 70 }
  expect trace_of([(1, 100), (3, 170), (2, 150)]).growth == Growth { increase: 70, is_exact: false }
}

test "a late reading can reveal a reset" {
  growth = trace_of([(1, 100), (3, 120), (2, 5)]).growth
  expect growth == Growth { increase: 120, resets: 1, is_exact: false }
}

test "a late reading doesn't hide a reset that was already counted" {
  growth = trace_of([(1, 10), (2, 5), (4, 30), (3, 20)]).growth
  expect growth == Growth { increase: 30, resets: 1, is_exact: false }
}

test "a drop at the same time is left out" {
  expect trace_of([(1, 900), (1, 0), (1, 5)]).growth == Growth { is_exact: false }
  expect trace_of([(1, 10), (1, 20), (1, 15)]).growth == Growth { increase: 10, is_exact: false }
  expect trace_of([(1, 10), (2, 20), (1, 5)]).growth == Growth { increase: 10, is_exact: false }
}

test "readings at the same time count if they rise or stay level" {
  expect trace_of([(1, 10), (1, 10), (1, 15), (1, 15)]).growth == Growth { increase: 5 }
}

test "a tie between a trace's ends isn't seen" {
  growth = trace_of([(1, 100), (2, 110), (3, 120), (2, 5)]).growth
  expect growth == Growth { increase: 120, resets: 1, is_exact: false }
}

test "a drop after one nanosecond is a reset" {
  trace = trace_of([(1, 900)]).added(Sample { time: 1, nanos: 1, level: 5 })
  expect trace.growth == Growth { increase: 5, resets: 1 }
}

test "nanoseconds put readings in order" {
  first = Trace.of(Sample { time: 1, nanos: 200, level: 900 })
  second = Trace.of(Sample { time: 1, nanos: 700, level: 901 })
  expect second.merged(first).growth == Growth { increase: 1 }
}

test "a rate is measured from the reading before" {
  trace = trace_of([(10_000_000, 30)])
  expect trace.rate(none).per_second is none
  expect trace.rate(Sample { time: 0, level: 10 }).per_second == 2.0
  expect trace.rate(Sample { time: 0, level: 500 }).per_second == 3.0
}

type Tick = Int where 0 <= it < 8

test "growth is never overstated, and is exact if it says so" (ticks: List<(Tick, Level)>) {
  if ticks.is_empty() { return }
  var kept = List<(Tick, Level)>()
  for (time, level) in ticks {
    is_drop = kept.any(tick => tick.0 == time and tick.1 > level)
    is_between = kept.any(tick => tick.0 < time) and kept.any(tick => tick.0 > time)
    if is_between or not is_drop { kept.push((time, level)) }
  }

  levels = kept.sorted_by(tick => tick.0).map(tick => tick.1)
  var increase: i128 = 0, resets = 0
  for i in 1..levels.size {
    if levels[i] < levels[i - 1] { resets += 1 } else { increase -= levels[i - 1] }
    increase += levels[i]
  }

  var arrivals = List<(Time, Level)>()
  for (time, level) in ticks { arrivals.push((time, level)) }
  growth = trace_of(arrivals).growth
  expect growth.increase <= increase and growth.resets <= resets
  is_in_order = ticks.map(tick => tick.0).is_sorted()
  if growth.is_exact or is_in_order or resets == 0 {
    expect growth.increase == increase and growth.resets == resets
  }

  if kept.size < ticks.size {
    expect not growth.is_exact
  } else if is_in_order {
    expect growth.is_exact
  }
}

test "a rate may be too large for an Int" {
  expect per_second(Growth { increase: i128(Int.max_value()) * 6 }, 1_000_000) == 6.0 * 2.0.powi(63)
}
