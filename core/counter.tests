// Takes (time, level) pairs in the order that they arrive.
fn trace_of(arrivals: [(Time, Level)]) -> Trace {
  traces = arrivals.map(((time, level)) => Trace.of(Sample { time, level }))
  var all = traces[0]
  for trace in traces[1..] { all = all.merged(trace) }
  all
}

test "a reset counts from zero" {
  expect trace_of([(1, 100), (2, 150), (3, 20), (4, 25)]).growth
    == Growth { increase: 75, resets: 1 }
}

test "a late reading isn't taken for a reset" {
  expect trace_of([(2, 150), (3, 170), (1, 100)]).growth == Growth { increase: 70 }
  expect trace_of([(1, 100), (3, 170), (2, 150)]).growth == Growth { increase: 70, is_exact: false }
}

test "a late reading can reveal a reset" {
  growth = trace_of([(1, 100), (3, 120), (2, 5)]).growth
  expect growth == Growth { increase: 120, resets: 1, is_exact: false }
}

test "a late reading doesn't hide a reset that was already counted" {
  growth = trace_of([(1, 10), (2, 5), (4, 30), (3, 20)]).growth
  expect growth == Growth { increase: 30, resets: 1, is_exact: false }
}

test "readings at the same time count in the order that they arrived" {
  expect trace_of([(1, 900), (1, 0), (1, 5)]).growth == Growth { increase: 5, resets: 1 }
}

test "nanoseconds put readings in order" {
  first = Trace.of(Sample { time: 1, nanos: 200, level: 900 })
  second = Trace.of(Sample { time: 1, nanos: 700, level: 901 })
  expect second.merged(first).growth == Growth { increase: 1 }
}

test "a rate is measured from the reading before" {
  trace = trace_of([(10_000_000, 30)])
  expect trace.rate(none).per_second is none
  expect trace.rate(Sample { time: 0, level: 10 }).per_second == 2.0
  expect trace.rate(Sample { time: 0, level: 500 }).per_second == 3.0
}

type Tick = Int where 0 <= it < 8

test "growth is never overstated, and is exact if it says so" (ticks: List<(Tick, Level)>) {
  if ticks.is_empty() { return }
  levels = ticks.sorted_by(tick => tick.0).map(tick => tick.1)
  var increase: i128 = 0, resets = 0
  for i in 1..levels.size {
    if levels[i] < levels[i - 1] { resets += 1 } else { increase -= levels[i - 1] }
    increase += levels[i]
  }

  var arrivals = List<(Time, Level)>()
  for (time, level) in ticks { arrivals.push((time, level)) }
  growth = trace_of(arrivals).growth
  expect growth.increase <= increase and growth.resets <= resets
  if growth.is_exact or resets == 0 {
    expect growth.increase == increase and growth.resets == resets
  }

  if ticks.map(tick => tick.0).is_sorted() { expect growth.is_exact }
}

test "a rate may be too large for an Int" {
  expect per_second(Growth { increase: i128(Int.max_value()) * 6 }, 1_000_000) == 6.0 * 2.0.powi(63)
}
