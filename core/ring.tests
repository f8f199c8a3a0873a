fn counts(ring: Ring) -> List<Int> {
  List.filled_by(ring.size(), place => ring.bucket(place).summary.count)
}

fn Ring.record(edit self, time: Time, edit wider: [Ring], edit forgotten: Bucket) {
  var no_rings = List<Ring>()
  for edit ring in wider { ring.advance(time, edit no_rings, edit forgotten) }
  @advance(time, edit wider, edit forgotten)
  @add(:gauge, [], Reading { time, value: time })
}

test "old buckets fold a whole wider bucket at a time" {
  var fine = Ring.new(10, 20, 30, []), forgotten = Bucket.new([])
  var wide: List<Ring> = [Ring.new(30, 60, 30, [])]
  for time in [0, 10, 25, 30, 49] { fine.record(time, edit wide, edit forgotten) }
  expect fine.start == 0 and counts(fine) == [1, 1, 1, 1, 1]

  fine.record(50, edit wide, edit forgotten)
  expect fine.start == 30 and counts(fine) == [1, 1, 1, 0, 0]
  expect wide[0].start == -30 and counts(wide[0]) == [0, 3, 0]
  expect forgotten.is_empty()
}

test "a long silence empties every ring" {
  var fine = Ring.new(10, 20, 30, []), forgotten = Bucket.new([])
  var wide: List<Ring> = [Ring.new(30, 60, 30, [])]
  for time in [-time_limit, -5, 0, 50, time_limit] { fine.record(time, edit wide, edit forgotten) }
  expect counts(fine).sum() == 1 and counts(wide[0]).sum() == 0
  expect forgotten.summary.count == 4
}
