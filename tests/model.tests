// Compares a history with a model that keeps every reading, and works out each answer from those.
// The model shares only the library's data types.

import random
import /core/answer { Answer, Figures, Point }
import /core/config { Config, Tier }
import /core/histogram { Quantile }
import /core/reading { Kind, Reading, time_limit }
import /core/save { decode }
import /metrichistory { History, Refusal }

const edges = [-5, 0, 3, 20, 100]
const quantiles: List<Quantile> = [0, 1, 250_000, 500_000, 900_000, 1_000_000]

// The readings are in the order that they arrived. `rated` has those that count in a rate.
type Model {
  kind: Kind,
  tiers: List<Tier>,
  max_leap: Int,
  edges: List<Int>,
  readings: List<Reading> = [],
  rated: List<Reading> = [],
  // For each restore of a history with readings, where its tiers began in the save.
  saved_starts: List<List<Int>> = [],
}

fn floor_to(time: Int, width: Int) -> Int { time - time.floor_mod(width) }

// A time leaves a tier once all of the bucket that it would fold into is older than the tier keeps.
// If it had left by the time of a save, it never comes back.
fn Model.width_at(self, time: Int) -> Int? {
  newest = @readings.map(each => each.time).max() else time
  for at, tier in @tiers {
    if @saved_starts.any(starts => time < starts[at]) { continue }
    wider = @wider(at)
    if floor_to(time, wider) + wider > newest - tier.keep { return tier.width }
  }

  none
}

fn Model.wider(self, at: Int) -> Int { @tiers[min(at + 1, @tiers.size - 1)].width }

fn Model.refusal(self, reading: Reading, may_leap: Bool) -> Refusal? {
  if @width_at(reading.time) is none { return :too_old }
  if @kind == :counter and reading.value < 0 { return :negative_counter }
  if may_leap or @max_leap == 0 or @readings.is_empty() { return none }
  if @readings.all(each => reading.time > each.time + @max_leap) { return :leap }
  none
}

// A reading that's lower than one with the same time is left out of the rate, unless it's strictly
// between the first and the last of the bucket that it arrives in.
fn Model.leaves_out(self, reading: Reading) -> Bool {
  Reading { time, value, .. } = reading
  if not @readings.any(each => each.time == time and each.value > value) { return false }

  width = @width_at(time) else panic("the reading was accepted")
  bucket = @readings.filter(each => floor_to(each.time, width) == floor_to(time, width))
  bucket.all(each => each.time <= time) or bucket.all(each => each.time >= time)
}

fn Model.resolution(self, start: Int, end: Int) -> Int {
  var resolution = @tiers[0].width
  for reading in @readings {
    width = @width_at(reading.time) else continue
    bucket = floor_to(reading.time, width)
    if bucket < end and start < bucket + width { resolution = max(resolution, width) }
  }

  resolution
}

// Whether some step in the range begins or ends between two readings that share a bucket.
fn Model.splits(self, start: Int, end: Int, step: Int) -> Bool {
  from = floor_to(start, step)
  to = floor_to(end - 1, step) + step
  times = @readings.map(each => each.time).sorted()
  for at in 1..times.size {
    (early, late) = (times[at - 1], times[at])
    if floor_to(early, step) == floor_to(late, step) or late < from or to <= early { continue }
    if @width_at(early) is some(width) and floor_to(early, width) == floor_to(late, width) {
      return true
    }
  }

  false
}

fn Model.resolution_near(self, start: Int, end: Int, step: Int) -> Int {
  if not @splits(start, end, step) { return step }
  rounded = @tiers.map(tier => floor_to(step - 1, tier.width) + tier.width)
  rounded.filter(width => not @splits(start, end, width)).min() else panic("the widest splits none")
}

fn Model.check_answer(self, found: Answer, start: Int, end: Int, width: Int) {
  expect found.resolution == width

  var reached = floor_to(start, width)
  for point in found.points {
    expect point.start == reached and point.start < point.end and point.end % width == 0
    @check_point(point, width)
    reached = point.end
  }

  expect reached == floor_to(end - 1, width) + width
  expect found.points.size <= 2 * @readings.size + 1
}

fn Model.check_point(self, point: Point, width: Int) {
  inside = @readings.filter(each => point.start <= each.time < point.end)
  lost = @readings.map(each => each.time).filter(time => @width_at(time) is none)
  overlaps_lost = lost.any(time => time < point.end) and lost.any(time => time >= point.start)

  match point.content {
    :missing => expect inside.is_empty() and not overlaps_lost
    :expired => {
      // Only its last step can have readings that are still held, and only if a tier begins there.
      held = inside.filter(each => not lost.has(each.time))
      expect held.all(each => each.time >= point.end - width)
      expect held.is_empty() or @tiers[@tiers.size - 1].width % width != 0
      expect lost.any(time => time < point.start + width)
      expect lost.any(time => time >= point.end - width)
    }
    :readings(figures) => {
      expect point.end == point.start + width and not overlaps_lost
      @check_figures(figures, inside)
      if @kind == :gauge {
        expect figures.rate is none
      } else {
        @check_rate(figures, point, inside)
      }
    }
  }
}

fn Model.check_figures(self, figures: Figures, readings: [Reading]) {
  values = readings.map(each => each.value).sorted()
  times = readings.map(each => each.time)
  var total: i128 = 0
  for value in values { total += value }

  summary = figures.summary
  expect summary.count == values.size and summary.total == total
  expect summary.min == values.first() and summary.max == values.last()
  expect summary.earliest == times.min() and summary.latest == times.max()
  expect figures.histogram.at_most == @edges.map(edge => values.count(value => value <= edge))

  expect figures.percentiles.size == quantiles.size
  for at, bounds in figures.percentiles {
    var rank = 1
    while rank * 1_000_000 < quantiles[at] * values.size { rank += 1 }
    expect summary.min <= bounds.low <= values[rank - 1] <= bounds.high <= summary.max
    expect not @edges.any(edge => bounds.low <= edge < bounds.high)
  }
}

fn Model.check_rate(self, figures: Figures, point: Point, inside: [Reading]) {
  rated = @rated.filter(each => point.start <= each.time < point.end)
  before = @rated.filter(each => each.time < point.start).sorted_by(each => each.time)
  run = before.last_items(1) + rated.sorted_by(each => each.time)
  var increase: i128 = 0, resets = 0
  for i in 1..run.size {
    if run[i].value < run[i - 1].value { resets += 1 } else { increase -= run[i - 1].value }
    increase += run[i].value
  }

  rate = figures.rate else panic("a counter has a rate")
  growth = rate.growth
  expect rate.since == run[0].time and rate.until == run[run.size - 1].time
  expect growth.increase <= increase and growth.resets <= resets
  is_in_order = inside.map(each => each.time).is_sorted()
  if growth.is_exact or is_in_order or resets == 0 {
    expect growth.increase == increase and growth.resets == resets
  }

  if rated.size < inside.size {
    expect not growth.is_exact
  } else if is_in_order {
    expect growth.is_exact
  }

  expect (rate.per_second is none) == (rate.since == rate.until)
  if rate.per_second is some(per_second) {
    wanted = F64(growth.increase) / (F64(rate.until - rate.since) / 1e6)
    expect per_second >= 0.0 and (per_second - wanted).abs() <= wanted * 1e-12
  }
}

type Factor = Int where 1 <= it <= 4
type Extra = Int where 0 <= it <= 30
type Near = Int where -3 <= it <= 8
type Far = Int where -200 <= it <= 200

// Each time is counted from the newest reading's.
type Action = soon(Near, Extra) | anywhen(Far, Int) | confirmed(Far, Int) | query(Far, Far)

fn tiers_of(shape: [(Factor, Extra)]) -> List<Tier> {
  var tiers = List<Tier>(), width = 1, keep = 1
  for (factor, extra) in shape {
    width *= factor
    keep += extra
    tiers.push(Tier { width, keep })
  }

  tiers
}

// A history and its model, which are given the same readings.
type Trial { history: History, model: Model }

fn Trial.new(config: Config) -> Trial {
  Config { kind, tiers, max_leap, .. } = config
  Trial {
    history: History.new(config),
    model: Model { kind, tiers, max_leap, edges: config.edges },
  }
}

fn Trial.record(edit self, reading: Reading, may_leap: Bool = false) {
  refusal = refusal_of(edit @history, reading, may_leap)
  expect refusal == @model.refusal(reading, may_leap)
  if refusal is not none { return }

  if not @model.leaves_out(reading) { @model.rated.push(reading) }
  @model.readings.push(reading)
}

// Records a reading with the clock at its time, and returns why it was refused, if it was.
fn refusal_of(edit history: History, reading: Reading, may_leap: Bool) -> Refusal? {
  Reading { time, nanos, value } = reading
  history.record(time, value, time, nanos, may_leap) catch refusal { return refusal }
  none
}

fn Trial.check_query(self, start: Int, end: Int) {
  found = @history.query(start, end, quantiles)
  @model.check_answer(found, start, end, @model.resolution(start, end))
}

fn Trial.check_step(self, start: Int, end: Int, step: Int) {
  found = @history.query_step(start, end, step, quantiles)
  @model.check_answer(found, start, end, @model.resolution_near(start, end, step))
}

fn Trial.restart(edit self, config: Config) {
  var snapshot = decode(@history.save())
  snapshot.adapt(config)
  @history = History.new(config)
  @history.restore(snapshot)

  edit model = @model
  if model.readings.map(each => each.time).max() is some(newest) {
    starts = List.filled_by(model.tiers.size, at => {
      floor_to(newest - model.tiers[at].keep, model.wider(at))
    })

    model.saved_starts.push(starts)
  }

  model.tiers = config.tiers
  model.edges = config.edges
  model.max_leap = config.max_leap
}

fn Trial.play(edit self, actions: [Action]) {
  for action in actions {
    newest = @model.readings.map(each => each.time).max() else -20
    match action {
      :soon(by, value) => @record(Reading { time: newest + by, value })
      :anywhen(by, value) => @record(Reading { time: newest + by, value })
      :confirmed(by, value) => @record(Reading { time: newest + by, value }, may_leap: true)
      :query(back, length) => {
        start = newest - back.abs()
        end = start + length.abs() + 1
        @check_query(start, end)
        @check_step(start, end, 1 + (back * length).abs() % 97)
      }
    }
  }

  last = @model.readings.map(each => each.time).max() else 0
  for back in [0, 5, 20, 60, 100_000] {
    @check_query(last - back, last + 1)
    for step in [1, 7, 12, 50] { @check_step(last - back, last + 1, step) }
  }
}

fn run(kind: Kind, shape: [(Factor, Extra)], actions: [Action], max_leap: Int = 0) {
  var trial = Trial.new(Config { kind, tiers: tiers_of(shape), edges, max_lead: 0, max_leap })
  trial.play(actions)
}

test "a history agrees with the model" (
  kind: Kind,
  finest: (Factor, Extra),
  wider: List<(Factor, Extra)>,
  actions: List<Action>,
) {
  run(kind, [finest] + wider.first_items(3), actions)
}

test "a history that limits leaps agrees with the model" (
  kind: Kind,
  max_leap: Extra,
  actions: List<Action>,
) {
  run(kind, [(2, 6), (3, 20)], actions, max_leap)
}

// Generated lists are short, so this one turns every ring many times.
test "a long, steady run agrees with the model" {
  var rng = random.new(each(1, 2, 3)), actions = List<Action>()
  for _ in 0..400 {
    actions.push(match rng.below(10) {
      0 => :query(rng.below(200), rng.below(200))
      1 => :anywhen(-rng.below(150), rng.below(200))
      else => :soon(rng.below(9) - 3, rng.below(31))
    })
  }

  run(each(Kind.all), [(2, 6), (3, 20), (2, 30), (2, 30)], actions)
}

type TierCount = Int where 1 <= it <= 3
type Few = List<Action> where it.size <= 12

// One run of a daemon, with its own config. `picks` chooses its edges from those of the run before.
data Life { keeps: [Extra; 3], picks: [Extra; 4], max_leap: Extra, actions: Few }
type Lives = List<Life> where it.size <= 6

test "a history that's restored with other configs agrees with the model" (
  kind: Kind,
  factors: [Factor; 3],
  tier_count: TierCount,
  lives: Lives,
) {
  tiers = tiers_of(List.filled_by(tier_count, at => (factors[at], 0)))
  var trial = Trial.new(Config { kind, tiers, edges, max_lead: 0, max_leap: 0 })
  for life in lives {
    config = Config {
      kind,
      tiers: tiers_of(List.filled_by(tier_count, at => (factors[at], life.keeps[at]))),
      edges: life.picks.map(pick => trial.model.edges[pick % trial.model.edges.size]),
      max_lead: 0,
      max_leap: life.max_leap,
    }

    trial.restart(config)
    trial.play([])
    trial.play(life.actions)
  }
}

// `by` is counted from the arrival before. The times are drawn from few, so that there are ties.
data Arrival { by: Shift, nanos: Factor, value: Near, may_leap: Bool }
type Arrivals = List<Arrival> where it.size <= 60
type Shift = Int where -9 <= it <= 12

// The model leaves some rates open, so this compares whole answers.
test "a history that's restored after every reading answers as one that never stopped" (
  kind: Kind,
  arrivals: Arrivals,
) {
  tiers = tiers_of([(2, 4), (3, 8), (2, 12)])
  config = Config { kind, tiers, edges, max_lead: 0, max_leap: 10 }
  var steady = History.new(config), restarted = History.new(config), time = 0
  for arrival in arrivals {
    time += arrival.by
    reading = Reading { time, nanos: arrival.nanos, value: arrival.value }
    expect refusal_of(edit restarted, reading, arrival.may_leap)
      == refusal_of(edit steady, reading, arrival.may_leap)

    snapshot = decode(restarted.save())
    restarted = History.new(config)
    restarted.restore(snapshot)
    for start in [time - 1000, time - 12, time - 3] {
      expect restarted.query(start, time + 9, quantiles) == steady.query(start, time + 9, quantiles)
    }
  }
}

// The proofs are about calls that return, and an overflow in `record` would lose the history. So
// the tests below are at each end of time, in units of a microsecond and in units so long that 16
// are the most that a tier may keep.
type Limit { origin: Int, unit: Int }

fn each_limit() -> Limit {
  Limit { origin: each(-time_limit, time_limit), unit: each(1, 1 << 50) }
}

// Returns a config with these finer tiers, and then a last one that keeps 16 units.
fn Limit.config(self, kind: Kind, finer: [Tier]) -> Config {
  tiers = copy finer + [Tier { width: 15 * @unit, keep: 16 * @unit }]
  Config { kind, tiers, edges, max_lead: 0, max_leap: 0 }
}

fn Limit.time(self, offset: Int) -> Int { (@origin + offset).clamp(-time_limit, time_limit) }

fn Trial.record_all(edit self, time: Int, values: [Int]) {
  for value in values { @record(Reading { time, value }) }
}

fn Trial.check_all_time(self) { @check_query(-time_limit, time_limit + 1) }

test "a history agrees with the model at its limits" (
  kind: Kind,
  arrivals: List<(Far, Near, Int)>,
) {
  limit = each_limit()
  unit = limit.unit
  finer = [Tier { width: unit, keep: 2 * unit }, Tier { width: 3 * unit, keep: 7 * unit }]
  var trial = Trial.new(Config { ..limit.config(kind, finer), max_lead: Int.max_value() })
  for (units, micros, value) in arrivals {
    time = limit.time(units * unit + micros)
    trial.record_all(time, [Int.max_value(), value, Int.min_value(), Int.max_value()])
    trial.check_query(time, time + 1)
  }

  trial.check_all_time()
  trial.record_all(time_limit, [0])
  trial.check_all_time()
}

// Each has its units from the origin, a factor that the test varies something by, and its value.
type FarReadings = List<(Far, Factor, Int)> where it.size <= 12

test "a history at its limits is restored as the model says" (kind: Kind, arrivals: FarReadings) {
  limit = each_limit()
  var config = limit.config(kind, [Tier { width: limit.unit, keep: 1 }])
  config.edges = [Int.max_value(), 0, Int.min_value()]
  var trial = Trial.new(config)
  for (units, keep, value) in arrivals {
    time = limit.time(units * limit.unit)
    trial.record_all(time, [value, value, value, Int.max_value(), Int.min_value()])
    config.tiers[0].keep = keep * limit.unit
    config.tiers[1].keep = 4 * keep * limit.unit
    trial.restart(config)
    trial.check_all_time()
  }
}

test "a step at the limits agrees with the model" (
  kind: Kind,
  arrivals: FarReadings,
  any_step: Int,
) {
  limit = each_limit()
  var trial = Trial.new(limit.config(kind, [Tier { width: limit.unit, keep: 1 }]))
  for (units, parts, value) in arrivals {
    time = limit.time(units * limit.unit / parts)
    trial.record_all(time, [value, Int.max_value()])
    trial.check_step(time, time + 1, max(1, any_step))
  }

  for step in [1, limit.unit + 1, 1 << 54, time_limit - 1, time_limit + 1, Int.max_value()] {
    trial.check_step(-time_limit, time_limit + 1, step)
  }
}
