fn check(tiers: [(Int, Int)], max_lead: Int = 0, max_leap: Int = 0) {
  Config {
    kind: :gauge,
    tiers: tiers.map(((width, keep)) => Tier { width, keep }),
    edges: [],
    max_lead,
    max_leap,
  }.check()
}

test "tiers have to nest" {
  check([(10, 25), (30, 25), (90, 1000)])
  expect check([]) fails :no_tiers
  expect check([(10, 60), (25, 100)]) fails :not_a_multiple(1)
  expect check([(10, 60), (5, 100)]) fails :not_a_multiple(1)
  expect check([(10, 60), (20, 59)]) fails :keeps_less(1)
}

test "lengths of time have to be in range" {
  bad = each(0, -1, (1 << 54) + 1)
  expect check([(bad, 10)]) fails :bad_span(0)
  expect check([(1, 1), (10, bad)]) fails :bad_span(1)
  expect check([(1, 1)], max_lead: -1) fails :negative_lead
  expect check([(1, 1)], max_leap: -1) fails :negative_leap
}
