import /metrichistory { History }
import ./config { Config }
import ./reading { time_limit }

fn contents_of(numbers: [Int]) -> List<u8> {
  var out = List<u8>()
  put(edit out, numbers)
  out
}

// A counter with two tiers and the edges 50 and 10.
const head = [1, 2, 10, 20, 60, 30, 60, 30, 2, 50, 10]

// It recorded 5 at 20, 100 and 7 at 41, 60 at 59 and 20 at 100. The 7 was left out of its rate.
const expired = [1, 0, 5, 5, 5, 20, 20, 1, 1, 0, 5, 0, 5, 0, 0, 0, 1]
const wide = [3, 0, 167, 7, 100, 41, 59, 1, 1, 0, 100, 999, 60, 0, 60, 1, 0]
const fine = [1, 0, 20, 20, 20, 100, 100, 1, 0, 0, 20, 0, 20, 0, 0, 0, 1]

fn sample() -> List<Int> { copy head[..] + expired + wide + fine }

test "a save is read as the format says, and written back the same" {
  save = seal(contents_of(sample()))
  snapshot = decode(save)
  expect snapshot.kind == :counter and snapshot.edges == [50, 10] and snapshot.newest() == 100
  expect snapshot.tiers[0] == SavedTier { width: 10, keep: 20, start: 60 }

  bucket = snapshot.buckets[1]
  expect bucket.summary
    == Summary { count: 3, total: 167, min: 7, max: 100, earliest: 41, latest: 59 }
  expect bucket.trace == Trace {
    first: Sample { time: 41, level: 100 },
    last: Sample { time: 59, nanos: 999, level: 60 },
    growth: Growth { increase: 60, resets: 1, is_exact: false },
  }

  expect encode(snapshot) == save
}

test "a wide number reads back" (number: i128) {
  var out = List<u8>()
  put_wide(edit out, number)
  var input = cursor.new(out)
  expect read_wide(edit input) == number and input.is_at_end()
}

test "contents that end inside a bucket are unreadable" {
  contents = contents_of(sample())
  expect decode(seal(contents[..contents.size - each(1..fine.size * 8)])) fails :impossible
}

// Each case gives positions in the sample and their new numbers. Its buckets are at 11, 28 and 45.
test "contents that no history could have written are unreadable" {
  changes = each<List<(Int, Int)>>(
    [(0, 2)],        // There's no such kind.
    [(1, 1 << 56)],  // There aren't that many tiers, or edges.
    [(8, 1 << 56)],
    [(2, 20)],  // The tiers aren't those of a config.
    [(3, 61)],
    [(4, 70)],  // A tier begins inside a wider bucket, or before a wider tier.
    [(7, 90), (33, 30), (34, 30)],
    [(3, 1)],  // A tier reaches back further than it keeps, or begins after the newest reading.
    [(4, 120)],
    [(16, 45), (17, 45)],  // Buckets overlap.
    [(33, 29)],            // A bucket straddles a tier's start.
    [(34, 60)],
    [(4, 90), (34, 60)],  // A bucket is wider than its tier's.
    [(11, 0)],            // A summary contradicts itself.
    [(16, 19)],
    [(30, 113)],
    [(30, 208)],
    [(31, -1), (30, 100)],  // A counter was negative.
    [(35, 3)],              // A histogram contradicts its summary, or itself.
    [(36, 0)],
    [(36, 2)],
    [(9, 10), (35, 2), (52, 0)],
    [(38, 101)],  // A trace contradicts its summary.
    [(22, 1)],
    [(42, 201)],
    [(43, 3)],
  )

  var numbers = sample()
  for (at, number) in changes { numbers[at] = number }
  expect decode(seal(contents_of(numbers))) fails :impossible
}

test "a save has to have a tier" {
  expect decode(seal(contents_of([0, 0, 0]))) fails :impossible
}

// Restores a save, and then folds all of its buckets together, with the largest readings among
// them.
fn exercise(save: [u8], checks_saves: Bool = true) {
  var snapshot = decode(save)
  shape = snapshot.shape()
  var config = Config {
    kind: shape.kind,
    tiers: shape.tiers,
    edges: shape.edges,
    max_lead: 0,
    max_leap: 0,
  }

  for edit tier in config.tiers { tier.keep = min(tier.keep, 60) }
  var history = History.new(config)
  snapshot.adapt(config)
  history.restore(snapshot)

  newest = snapshot.newest() else 0
  for by in [0, 1, 30, 60, 1000, 2 * time_limit] {
    time = min(newest + by, time_limit)
    for value in [0, Int.max_value()] { history.record(time, value, time) }
    var points = history.query(-time_limit, time_limit + 1, [500_000]).points
    for step in [7, 900] {
      points.append(history.query_step(-time_limit, time_limit + 1, step, [500_000]).points)
    }

    for point in points {
      :readings(figures) = point.content else continue
      expect figures.summary.is_possible()
      expect figures.percentiles[0].low <= figures.percentiles[0].high
    }

    if checks_saves { _ = decode(history.save()) }
  }
}

type Position = Int where 0 <= it < 62

test "a crafted save is unreadable, or gives a history that works" (at: Position, number: Int) {
  var numbers = sample()
  numbers[at] = each(number, numbers[at] - 1, numbers[at] + 1)
  save = seal(contents_of(numbers))
  _ = decode(save) catch _ { return }
  exercise(save)
}

test "a save with any number at an extreme is unreadable, or gives a history that works" {
  var numbers = sample()
  numbers[each(0..numbers.size)] =
    each(Int.min_value(), -time_limit, -1, 0, 1 << 54, time_limit, Int.max_value())
  save = seal(contents_of(numbers))
  _ = decode(save) catch _ { return }
  exercise(save)
}

// Returns a counter's save with two buckets in one wider one, whose figures are as large as can be.
fn heavy_save(counts: [Int]) -> List<u8> {
  top = Int.max_value()
  var out = contents_of([1, 2, 10, 20, 0, 30, 60, -30, 1, top])
  for at, count in counts {
    put(edit out, [count])
    put_wide(edit out, i128(count) * top)
    put(edit out, [top, top, 10 * at, 10 * at + 9, count, 0, top, 0, top])
    put_wide(edit out, i128(count - 1) * top)
    put(edit out, [count - 1, 1])
  }

  seal(out)
}

test "a save can't have so many readings that a figure would overflow later" {
  // One more reading takes this over the limit, so its own saves are unreadable.
  exercise(heavy_save([1 << 61, 1 << 61]), checks_saves: false)
  expect decode(heavy_save([1 << 61, (1 << 61) + 1])) fails :impossible
  expect decode(heavy_save([Int.max_value(), Int.max_value()])) fails :impossible
}
