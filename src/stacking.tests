import ./patterns
import ./samples { RealJob }

test "each alternating layer is all of its pattern that the one below supports" (real: RealJob) {
  var job = real.job()
  job.carton.height = 50_000
  job.carton.crush_limit = 9 * job.carton.weight
  job.pallet.weight_limit = 10_000_000_000
  candidates = patterns.candidates(job)
  for second in candidates.last_items(3) {
    layers = alternating(job, candidates[0], second)
    for level, layer in layers {
      pattern = if level % 2 == 0 { candidates[0] } else { second }
      expect layer == contacts.supported(job, layers[..level], pattern)
    }
  }
}

test "the last height that's accepted is the tallest safe one" {
  (fewest, most, limit) = (each(1..=3), each(3..=9), each(0..=10))
  var tallest: Int? = none
  try_heights(fewest, most, height => {
    expect fewest <= height <= most
    if height <= limit { tallest = height }
    height <= limit
  })

  expect if limit < fewest { tallest is none } else { tallest == min(limit, most) }
}
