import ./core/config { Shape, Tier }
import ./core/reading { time_limit }
import ./core/save { decode }

// Buckets of 10 for the last 20, of 30 for the last 60, and of 90 for the last 180.
fn config_of(kind: Kind, max_leap: Int = 0) -> Config {
  Config {
    kind,
    tiers: [
      Tier { width: 10, keep: 20 },
      Tier { width: 30, keep: 60 },
      Tier { width: 90, keep: 180 },
    ],
    edges: [10, 100],
    max_lead: 5,
    max_leap,
  }
}

fn history_of(kind: Kind, readings: [(Int, Int)], max_leap: Int = 0) -> History {
  var history = History.new(config_of(kind, max_leap))
  for (time, value) in readings { history.record(time, value, time) }
  history
}

test "a reading from the future is refused, and ages nothing" {
  var history = history_of(:gauge, [(0, 1)])
  expect history.record(1_000_000, 1, 0) fails :in_the_future
  expect history.record(6, 1, 0) fails :in_the_future
  expect history.record(0, 1, Int.min_value()) fails :in_the_future
  history.record(5, 1, 0)
  expect history.forgotten.is_empty()
}

test "a leap is refused unless it's confirmed, and ages nothing" {
  var history = history_of(:gauge, [(1000, 1), (990, 2)], max_leap: 50)
  expect history.record(5000, 1, 5000) fails :leap
  expect history.record(1051, 1, 1051) fails :leap
  expect graph(history, 990, 1010) == "by 10: 990..1000 2, 1000..1010 1"
  history.record(1050, 1, 1050, nanos: 999)
  history.record(5000, 1, 5000, may_leap: true)
  expect history.record(5051, 1, 5051) fails :leap
}

test "a leap may span all of time" {
  ends = [(-time_limit, 1), (time_limit, 1)]
  _ = history_of(:gauge, ends, max_leap: each(2 * time_limit, Int.max_value()))
  expect history_of(:gauge, ends, max_leap: 2 * time_limit - 1) fails Refusal.leap
}

test "a reading older than the widest tier is refused" {
  var history = history_of(:gauge, [(275, 1)])
  expect history.record(89, 1, 275) fails :too_old
  history.record(90, 1, 275)
}

test "only a gauge can be negative" {
  _ = history_of(:gauge, [(0, -1)])
  expect history_of(:counter, [(0, -1)]) fails Refusal.negative_counter
}

test "times have a range" {
  _ = history_of(:gauge, [(-time_limit, 1), (time_limit, 1)])
  time = each(-time_limit - 1, time_limit + 1, Int.min_value(), Int.max_value())
  expect history_of(:gauge, [(time, 1)]) fails Refusal.time_out_of_range
}

expect explain_config(:keeps_less(2)) == "tier 2 keeps less time than the one before"

// Writes each point as its times and then its total, or its increase for a counter.
fn graph(history: History, start: Int, end: Int, step: Int? = none) -> Text {
  found = match step {
    some(width) => history.query_step(start, end, width, [])
    none => history.query(start, end, [])
  }

  points = found.points.map(point => {
    content = match point.content {
      :missing => "missing"
      :expired => "expired"
      :readings(figures) => "{figures.rate?.growth.increase else figures.summary.total}"
    }

    "{point.start}..{point.end} {content}"
  })

  "by {found.resolution}: {points.join(", ")}"
}

test "a stretch with no readings is missing, and a zero isn't" {
  expect graph(history_of(:gauge, []), 3, 1001) == "by 10: 0..1010 missing"
  history = history_of(:gauge, [(-11, 7), (19, 0)])
  expect graph(history, -25, 21)
    == "by 10: -30..-20 missing, -20..-10 7, -10..10 missing, 10..20 0, 20..30 missing"
}

test "an answer has the finest resolution that its range still has" {
  history = history_of(:gauge, [(100, 1), (215, 2), (275, 4), (285, 8), (290, 16)])
  expect graph(history, 270, 300) == "by 10: 270..280 4, 280..290 8, 290..300 16"
  expect graph(history, 239, 280) == "by 30: 210..240 2, 240..270 missing, 270..300 28"
  expect graph(history, 179, 300) == "by 90: 90..180 1, 180..270 2, 270..360 28"
  expect graph(history, 240, 280) == "by 10: 240..270 missing, 270..280 4"
}

test "a late reading goes into the bucket for its own time" {
  history = history_of(:gauge, [(290, 1), (271, 2), (211, 4), (95, 8)])
  expect graph(history, 270, 300) == "by 10: 270..280 2, 280..290 missing, 290..300 1"
  expect graph(history, 210, 240) == "by 30: 210..240 4"
  expect graph(history, 90, 180) == "by 90: 90..180 8"
}

test "what has aged out is expired, and not missing" {
  history = history_of(:gauge, [(15, 1), (40, 1), (1000, 5)])
  expect graph(history, 0, 1010)
    == "by 10: 0..10 missing, 10..50 expired, 50..1000 missing, 1000..1010 5"
}

test "a counter's increase is the same after a reset has been folded" {
  readings = [(0, 100), (10, 130), (20, 4), (30, 10)]
  expect graph(history_of(:counter, readings), 10, 40) == "by 10: 10..20 30, 20..30 4, 30..40 6"
  expect graph(history_of(:counter, readings + [(200, 11)]), 0, 90) == "by 90: 0..90 40"
  expect graph(history_of(:counter, readings + [(900, 11)]), 900, 910) == "by 10: 900..910 1"
}

test "a query's range has to hold a time" {
  history = history_of(:gauge, [(time_limit, 1)])
  expect history.query(5, 5, []) fails :empty_range
  expect history.query(5, 4, []) fails :empty_range
  expect history.query(Int.min_value(), 0, []) fails :time_out_of_range
  expect history.query(0, time_limit + 2, []) fails :time_out_of_range
  expect history.query(-time_limit, time_limit + 1, []).points.size == 2
}

test "points are a step wide, and begin at its multiples" {
  expect graph(history_of(:gauge, []), 3, 90, step: 60) == "by 60: 0..120 missing"
  history = history_of(:gauge, [(-101, 1), (-11, 2), (-1, 4), (0, 8), (19, 16)])
  expect graph(history, -25, 21, step: 20)
    == "by 20: -40..-20 missing, -20..0 6, 0..20 24, 20..40 missing"
  expect graph(history, -1, 1, step: 450) == "by 450: -450..0 7, 0..450 24"
}

test "a step needn't fit the tiers, if it splits no bucket's readings" {
  history = history_of(:gauge, [(100, 1), (104, 2), (270, 4), (285, 8), (300, 16)])
  expect graph(history, 270, 315, step: 15) == "by 15: 270..285 4, 285..300 8, 300..315 16"
  expect graph(history, 95, 110, step: 5) == "by 5: 95..100 missing, 100..105 3, 105..110 missing"
  expect graph(history, 105, 107, step: 1) == "by 1: 105..107 missing"
}

test "a step that splits a bucket is rounded up to a multiple of a tier's width" {
  history = history_of(:gauge, [(100, 1), (170, 2), (215, 4), (235, 8), (281, 16), (289, 32)])
  expect graph(history, 280, 290, step: 1) == "by 10: 280..290 48"
  expect graph(history, 280, 290, step: 15) == "by 20: 280..300 48"
  expect graph(history, 220, 230, step: 10) == "by 30: 210..240 12"
  expect graph(history, 130, 140, step: 10) == "by 90: 90..180 3"

  // Only widening these ranges takes them to a bucket that's split.
  expect graph(history, 270, 271, step: 110) == "by 120: 240..360 48"
  expect graph(history, 295, 296, step: 41) == "by 50: 250..300 48"
}

test "a step is expired if any of its readings has aged out" {
  history = history_of(:counter, [(15, 1), (100, 10), (200, 100), (290, 1000)])
  expect graph(history, 0, 300, step: 90)
    == "by 90: 0..90 expired, 90..180 9, 180..270 90, 270..360 900"
  expect graph(history, 0, 300, step: 180) == "by 180: 0..180 expired, 180..360 990"
  expect graph(history, 100, 101, step: 180) == "by 180: 0..180 expired"

  // The last tier begins in the middle of the second step, which has lost nothing.
  expect graph(history, 0, 120, step: 60) == "by 60: 0..60 expired, 60..120 9"
}

test "a step has to be positive, and a bad range is reported first" {
  history = history_of(:gauge, [(0, 1)])
  step = each(0, -1, Int.min_value())
  expect history.query_step(0, 1, step, []) fails :bad_step
  expect history.query_step(0, 0, step, []) fails :empty_range
  expect history.query_step(0, time_limit + 2, step, []) fails :time_out_of_range
}

test "a step may be longer than all of time" {
  step = Int.max_value()
  history = history_of(:gauge, [(-time_limit, 1), (time_limit, 2)])
  expect graph(history, -time_limit, time_limit + 1, step)
    == "by {step}: {-step}..0 expired, 0..{step} 2"
}

fn restored(history: History, keeps: [Int] = [20, 60, 180], max_leap: Int = 0) -> History {
  var config = config_of(history.kind, max_leap)
  for at, keep in keeps { config.tiers[at].keep = keep }
  var next = History.new(config)
  next.restore(decode(history.save()))
  next
}

test "a restored counter goes on from its saved readings" {
  var history = restored(history_of(:counter, [(0, 100), (215, 130), (290, 150)]), max_leap: 50)
  expect history.record(341, 4, 341) fails :leap
  history.record(300, 4, 300)
  expect graph(history, 0, 10) == "by 10: 0..10 expired"
  expect graph(history, 210, 330) == "by 30: 210..240 30, 240..270 missing, 270..300 20, 300..330 4"
}

test "a tier that keeps less folds or expires at once" {
  history = history_of(:gauge, [(100, 1), (215, 2), (265, 4), (285, 8)])
  expect graph(history, 260, 270) == "by 10: 260..270 4"
  expect graph(restored(history, [10, 60, 180]), 260, 270) == "by 30: 240..270 4"
  expect graph(restored(history, [10, 10, 10]), 90, 290)
    == "by 10: 90..100 missing, 100..270 expired, 270..280 missing, 280..290 8"
}

test "a tier that keeps more begins where it did, and grows from there" {
  longer = [1000, 1000, 1000]
  var history = restored(restored(history_of(:gauge, [(290, 1)]), longer), longer)
  expect history.record(89, 1, 290) fails :too_old
  for time in [90, 269, 270, 1089] { history.record(time, 2, 1089) }
  expect graph(history, 90, 100) == "by 90: 90..180 2"
  expect graph(history, 260, 270) == "by 30: 240..270 2"
  expect graph(history, 270, 280) == "by 10: 270..280 2"
}

test "a history with no readings restores as a new one" {
  var history = restored(history_of(:gauge, []), [1000, 1000, 1000], max_leap: 50)
  history.record(5000, 1, 5000)
  history.record(4000, 2, 5000)
  expect graph(history, 4000, 4010) == "by 10: 4000..4010 2"
}

test "edges may be dropped, reordered or repeated" {
  var snapshot = history_of(:gauge, [(0, 5), (290, 5), (290, 50), (290, 500)]).snapshot()
  (edges, counts) = each<(List<Int>, List<Int>)>(([], []), ([100, 10, 100], [2, 1, 2]))
  config = Config { ..config_of(:gauge), edges }
  snapshot.adapt(config)
  var history = History.new(config)
  history.restore(snapshot)
  expect history.query(290, 300, []).points[0].content is :readings(figures)
    and figures.histogram.at_most == counts
}

test "the kind, the widths and the edges have to be as saved, even with no readings" {
  var snapshot = history_of(:gauge, []).snapshot()
  saved = config_of(:gauge)
  expect snapshot.adapt(config_of(:counter)) fails :kind
  expect snapshot.adapt(Config { ..saved, tiers: saved.tiers[..2] }) fails :tier_count(3)
  expect snapshot.adapt(Config { ..saved, tiers: saved.tiers + saved.tiers }) fails :tier_count(3)
  expect snapshot.adapt(Config { ..saved, tiers: saved.tiers.reversed() }) fails :width(0)
  expect snapshot.adapt(Config { ..saved, edges: [100, 30] }) fails :edge(30)
}

test "a save tells its kind, tiers and edges" {
  Config { kind, tiers, edges, .. } = config_of(each(Kind.all))
  expect decode(history_of(kind, [(0, 1)]).save()).shape() == Shape { kind, tiers, edges }
}
