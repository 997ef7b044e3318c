import ./patterns
import ./samples { RealJob }

test "each alternating layer is all of its pattern that the one below supports" (real: RealJob) {
  var job = real.job()
  job.carton.height = 50_000
  job.carton.crush_limit = 9 * job.carton.weight
  job.pallet.weight_limit = 10_000_000_000
  candidates = patterns.candidates(job)
  for second in candidates.last_items(3) {
    layers = alternating(job, candidates[0], second)
    for level, layer in layers {
      pattern = if level % 2 == 0 { candidates[0] } else { second }
      expect layer == contacts.supported(job, layers[..level], pattern)
    }
  }
}
