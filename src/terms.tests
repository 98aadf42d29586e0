test "the lowest of overlapping reductions applies, and none raises the capacity" {
  terms = Terms {
    period_minutes: 60,
    capacity: Capacity { forward: 600, reverse: 500 },
    reductions: [
      Reduction { first_period: 3, last_period: 3, forward: 0, reverse: 900 },
      Reduction { first_period: 2, last_period: 4, forward: 200 },
      Reduction { first_period: 4, last_period: 4, reverse: 50 },
    ],
    ramp: Ramp { up: 100, down: 100 },
    shares: Map(),
  }

  capacities = [1, 2, 3, 4, 5].map(number => terms.capacity_in(number))
  expect capacities.map(capacity => capacity.forward) == [600, 200, 0, 200, 600]
  expect capacities.map(capacity => capacity.reverse) == [500, 500, 500, 50, 500]
}
