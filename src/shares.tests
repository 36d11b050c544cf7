fn percents(bids: [Bid], limit: Limit) -> List<F64> {
  share_out(bids, limit).map(share => (F64(share) * 100 / F64(all_parts)).round_to(3))
}

fn present(weights: [F64]) -> List<Bid> {
  weights.map(weight => Bid { weight, presence: fully_present })
}

expect percents(present([3, 3, 2, 2]), 40) == [30, 30, 20, 20]
expect percents(present([1, 100, 2, 3]), 40) == [10, 40, 20, 30]
expect percents(present([100, 1, 10, 1]), 40) == [40, 10, 40, 10]
expect percents(present([1e12, 1e-12, 3e-12, 2e-12]), 40) == [40, 10, 30, 20]
expect percents(present([9, 1]), 100) == [90, 10]

test "with too few pollsters, they count equally" {
  expect percents(present([9]), 40) == [100]
  expect percents(present([9, 1]), 40) == [50, 50]
}

test "a pollster that has nearly faded out isn't handed the rest of the weight" {
  fading = Bid { weight: 0.001, presence: 4 }
  expect percents(present([9, 1]) + [fading], 40) == [49.999, 49.999, 0.002]
}

type Weights = List<u16> where it.size > 0

test "shares follow the weights, apart from those held at the limit" (
  sizes: Weights,
  limit: Limit,
) {
  weights = sizes.map(size => F64(size) + 1)
  held_at = max(F64(limit), 100 / F64(weights.size))

  // Finds by bisection the percent that a unit of weight earns.
  var low = 0.0, high = 100.0
  for _ in 0..60 {
    rate = (low + high) / 2
    if weights.sum(weight => min(weight * rate, held_at)) < 100 { low = rate } else { high = rate }
  }

  for i, percent in percents(present(weights), limit) {
    expect percent.is_near(min(weights[i] * high, held_at), 0.001)
  }
}
