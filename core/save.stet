// A snapshot as bytes. Inside the seal, each number is signed and big-endian, and takes 8 bytes,
// or 16 for a total or an increase. So what a save unpacks to is at most a few times its own size.
//
//     the kind       0 for a gauge, or 1 for a counter
//     the tiers      how many, and then each one's width, keep and start
//     the edges      how many, and then each one
//     to the end     each bucket that has readings, oldest first
//
// A bucket is its count, total, minimum, maximum, earliest and latest times, and a count for each
// edge. A counter's goes on with the nanoseconds and level of its first reading and of its last,
// its increase, its resets, and 1 if those are exact, or else 0.

import cursor { Cursor }
import ./bucket { Bucket }
import ./counter { Growth, Level, Sample, Trace }
import ./histogram { Histogram }
import ./reading { Kind, Nanos, Span, Time }
import ./seal { Unreadable, is_intact, seal, unseal }
import ./snapshot { SavedTier, Snapshot }
import ./summary { Summary }

pub fn encode(snapshot: Snapshot) -> List<u8> {
  claim is_intact(result)

  var out = List<u8>()
  put(edit out, [Int(snapshot.kind == :counter), snapshot.tiers.size])
  for tier in snapshot.tiers { put(edit out, [tier.width, tier.keep, tier.start]) }
  put(edit out, [snapshot.edges.size])
  put(edit out, snapshot.edges)
  for bucket in snapshot.buckets { put_bucket(edit out, bucket) }
  seal(out)
}

fn put_bucket(edit out: List<u8>, bucket: Bucket) {
  Summary { count, total, min, max, earliest, latest } = bucket.summary
  put(edit out, [count])
  put_wide(edit out, total)
  put(edit out, [min, max, earliest, latest])
  put(edit out, bucket.histogram.at_most)

  Trace { first, last, growth } = bucket.trace else return
  put(edit out, [first.nanos, first.level, last.nanos, last.level])
  put_wide(edit out, growth.increase)
  put(edit out, [growth.resets, Int(growth.is_exact)])
}

fn put(edit out: List<u8>, numbers: [Int]) {
  for number in numbers { out.put_be64(u64.wrap(number)) }
}

fn put_wide(edit out: List<u8>, number: i128) {
  put(edit out, [Int(number >> 64), Int.wrap(number)])
}

// Reads a save. The bytes may be anything.
export fn decode(save: [u8]) -> Snapshot fails Unreadable {
  claim if succeeds { is_intact(save) }
  claim terminates
  claim never panics

  var input = cursor.new(unseal(save))
  read_snapshot(edit input) else fail :impossible
}

fn read_snapshot(edit input: Cursor) -> Snapshot? {
  kind: Kind = if try read_flag(edit input) { :counter } else { :gauge }

  var tiers = List<SavedTier>()
  for _ in 0..try Size.of(try read_number(edit input)) {
    width = try Span.of(try read_number(edit input))
    keep = try Span.of(try read_number(edit input))
    tiers.push(SavedTier { width, keep, start: try read_number(edit input) })
  }

  edge_count = try Size.of(try read_number(edit input))
  edges = try read_numbers(edit input, edge_count)

  var buckets = List<Bucket>()
  while not input.is_at_end() {
    decreases input.remaining()

    buckets.push(try read_bucket(edit input, kind, edge_count))
  }

  Snapshot.from_save(kind, tiers, edges, buckets)
}

fn read_bucket(edit input: Cursor, kind: Kind, edge_count: Size) -> Bucket? {
  claim if result is some(bucket) {
    bucket.is_filled(edge_count) and input.remaining() < old input.remaining()
  }

  count = try read_number(edit input)
  total = try read_wide(edit input)
  min = try read_number(edit input)
  max = try read_number(edit input)
  earliest = try Time.of(try read_number(edit input))
  latest = try Time.of(try read_number(edit input))
  if count < 1 or latest < earliest { return none }

  summary = Summary { count, total, min, max, earliest, latest }
  histogram = Histogram { at_most: try read_numbers(edit input, edge_count) }
  if kind == :gauge { return Bucket.from_save(summary, histogram, none) }
  Bucket.from_save(summary, histogram, try read_trace(edit input, summary))
}

fn read_trace(edit input: Cursor, summary: Summary) -> Trace? {
  first = try read_sample(edit input, summary.earliest)
  last = try read_sample(edit input, summary.latest)
  increase = try read_wide(edit input)
  resets = try read_number(edit input)
  is_exact = try read_flag(edit input)
  if increase < 0 or resets < 0 or last.is_before(first) { return none }
  Trace { first, last, growth: Growth { increase, resets, is_exact } }
}

fn read_sample(edit input: Cursor, time: Time) -> Sample? {
  nanos = try Nanos.of(try read_number(edit input))
  Sample { time, nanos, level: try Level.of(try read_number(edit input)) }
}

// The list grows as it's read, so a count that's false takes no memory.
fn read_numbers(edit input: Cursor, count: Size) -> List<Int>? {
  claim input.remaining() <= old input.remaining()
  claim if result is some(numbers) { numbers.size == count }

  var numbers = List<Int>()
  for _ in 0..count { numbers.push(try read_number(edit input)) }
  numbers
}

fn read_flag(edit input: Cursor) -> Bool? {
  match try read_number(edit input) {
    0 => false
    1 => true
    else => none
  }
}

fn read_wide(edit input: Cursor) -> i128? {
  high = try read_number(edit input)
  low = try read_number(edit input)
  (i128(high) << 64) + u64.wrap(low)
}

fn read_number(edit input: Cursor) -> Int? {
  bits = input.be64() catch _ { return none }
  Int.wrap(bits)
}
