import ./core/config { Tier }
import ./core/reading { time_limit }

// Buckets of 10 for the last 20, of 30 for the last 60, and of 90 for the last 180.
fn history_of(kind: Kind, readings: [(Int, Int)]) -> History {
  var history = History.new(Config {
    kind,
    tiers: [
      Tier { width: 10, keep: 20 },
      Tier { width: 30, keep: 60 },
      Tier { width: 90, keep: 180 },
    ],
    edges: [10, 100],
    max_lead: 5,
  })

  for (time, value) in readings { history.record(time, value, time) }
  history
}

test "a reading from the future is refused, and ages nothing" {
  var history = history_of(:gauge, [(0, 1)])
  expect history.record(1_000_000, 1, 0) fails :in_the_future
  expect history.record(6, 1, 0) fails :in_the_future
  expect history.record(0, 1, Int.min_value()) fails :in_the_future
  history.record(5, 1, 0)
  expect history.forgotten.is_empty()
}

test "a reading older than the widest tier is refused" {
  var history = history_of(:gauge, [(275, 1)])
  expect history.record(89, 1, 275) fails :too_old
  history.record(90, 1, 275)
}

test "only a gauge can be negative" {
  _ = history_of(:gauge, [(0, -1)])
  expect history_of(:counter, [(0, -1)]) fails Refusal.negative_counter
}

test "times have a range" {
  _ = history_of(:gauge, [(-time_limit, 1), (time_limit, 1)])
  time = each(-time_limit - 1, time_limit + 1, Int.min_value(), Int.max_value())
  expect history_of(:gauge, [(time, 1)]) fails Refusal.time_out_of_range
}

expect explain(:keeps_less(2)) == "tier 2 keeps less time than the one before"
