const edges = [0, 10]

fn bucket_of(kind: Kind, readings: [Reading]) -> Bucket {
  var bucket = Bucket.new(edges)
  for reading in readings { bucket.add(kind, edges, reading) }
  bucket
}

test "merging is the same as adding the readings" (a: List<Reading>, b: List<Reading>) {
  var merged = bucket_of(:gauge, a)
  merged.merge(bucket_of(:gauge, b))
  whole = bucket_of(:gauge, a + b)
  expect merged.summary == whole.summary and merged.histogram == whole.histogram
  expect merged.trace is none
}

test "a reset between two buckets is counted when they merge" {
  var bucket = bucket_of(:counter, [Reading { time: 1, value: 5 }, Reading { time: 2, value: 9 }])
  bucket.merge(bucket_of(:counter, [Reading { time: 3, value: 2 }]))
  expect bucket.trace?.growth.increase == 6 and bucket.trace?.growth.resets == 1
}

test "a cleared bucket is as good as new" {
  var bucket = bucket_of(:counter, [Reading { time: 1, value: 5 }])
  bucket.clear()
  expect bucket.summary == Summary {} and bucket.trace is none
  expect bucket.histogram == Histogram.new(edges)
}
