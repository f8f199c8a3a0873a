fn contents_of(numbers: [Int]) -> List<u8> {
  var out = List<u8>()
  put(edit out, numbers)
  out
}

// A counter with two tiers and the edges 50 and 10.
const head = [1, 2, 10, 20, 60, 30, 60, 30, 2, 50, 10]

// It recorded 5 at 20, 100 and 7 at 41, 60 at 59 and 20 at 100. The 7 was left out of its rate.
const expired = [1, 0, 5, 5, 5, 20, 20, 1, 1, 0, 5, 0, 5, 0, 0, 0, 1]
const wide = [3, 0, 167, 7, 100, 41, 59, 1, 1, 0, 100, 999, 60, 0, 60, 1, 0]
const fine = [1, 0, 20, 20, 20, 100, 100, 1, 0, 0, 20, 0, 20, 0, 0, 0, 1]

fn sample() -> List<Int> { copy head[..] + expired + wide + fine }

test "a save is read as the format says, and written back the same" {
  save = seal(contents_of(sample()))
  snapshot = decode(save)
  expect snapshot.kind == :counter and snapshot.edges == [50, 10] and snapshot.newest() == 100
  expect snapshot.tiers[0] == SavedTier { width: 10, keep: 20, start: 60 }

  bucket = snapshot.buckets[1]
  expect bucket.summary
    == Summary { count: 3, total: 167, min: 7, max: 100, earliest: 41, latest: 59 }
  expect bucket.trace == Trace {
    first: Sample { time: 41, level: 100 },
    last: Sample { time: 59, nanos: 999, level: 60 },
    growth: Growth { increase: 60, resets: 1, is_exact: false },
  }

  expect encode(snapshot) == save
}

test "a wide number reads back" (number: i128) {
  var out = List<u8>()
  put_wide(edit out, number)
  var input = cursor.new(out)
  expect read_wide(edit input) == number and input.is_at_end()
}

test "contents that end inside a bucket are unreadable" {
  contents = contents_of(sample())
  expect decode(seal(contents[..contents.size - each(1..fine.size * 8)])) fails :impossible
}
