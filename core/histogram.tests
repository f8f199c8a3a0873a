fn percentile(edges: [Int], values: [Int], quantile: Quantile) -> Bounds {
  var histogram = Histogram.new(edges), summary = Summary {}
  for value in values {
    histogram.add(edges, value)
    summary = summary.merged(Summary.of(Reading { time: 0, value }))
  }

  histogram.bounds_at(edges, summary, nearest_rank(summary.count, quantile))
}

test "a percentile is bounded by the edges around it, and by the extremes" {
  edges = [10, 20, 50]
  values = [3, 7, 12, 20, 21, 30, 60, 70]
  expect percentile(edges, values, 0) == Bounds { low: 3, high: 3 }
  expect percentile(edges, values, 250_000) == Bounds { low: 3, high: 10 }
  expect percentile(edges, values, 500_000) == Bounds { low: 11, high: 20 }
  expect percentile(edges, values, 500_001) == Bounds { low: 21, high: 50 }
  expect percentile(edges, values, 800_000) == Bounds { low: 51, high: 70 }
  expect percentile(edges, values, 1_000_000) == Bounds { low: 70, high: 70 }
}

expect percentile([], [1, 5, 9], 500_000) == Bounds { low: 1, high: 9 }
expect nearest_rank(Int.max_value(), 1_000_000) == Int.max_value()

test "the bounds hold the true percentile" (edges: List<Int>, values: List<Int>, share: Quantile) {
  if values.is_empty() { return }
  truth = values.sorted()[nearest_rank(values.size, share) - 1]
  bounds = percentile(edges, values, share)
  expect bounds.low <= truth <= bounds.high
}

test "merging adds the counts, and clearing forgets them" {
  var a = Histogram { at_most: [1, 2] }
  a.merge(Histogram { at_most: [0, 5] })
  expect a.at_most == [1, 7]
  a.clear()
  expect a.at_most == [0, 0]
}
