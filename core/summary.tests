fn summary_of(readings: [Reading]) -> Summary {
  var summary = Summary {}
  for reading in readings { summary = summary.merged(Summary.of(reading)) }
  summary
}

test "merging keeps the count, total and extremes" {
  early = summary_of([Reading { time: 2, value: 7 }, Reading { time: 1, value: -3 }])
  late = summary_of([Reading { time: 9, value: 5 }])
  expect early.merged(late)
    == Summary { count: 3, total: 9, min: -3, max: 7, earliest: 1, latest: 9 }
}

test "a total may be too large for an Int" {
  largest = Reading { time: 0, value: Int.max_value() }
  expect summary_of([largest, largest, largest]).total == i128(Int.max_value()) * 3
}

test "grouping doesn't matter" (a: List<Reading>, b: List<Reading>) {
  expect summary_of(b).merged(summary_of(a)) == summary_of(a + b)
}
