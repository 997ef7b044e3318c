import ./job { Pallet }
import ./model
import ./samples { SmallJob, SmallLimits, four_layer_job, layer_counts }

fn upright_counts(job: Job, to_beat: Int = 0) -> List<Int>? {
  layer_counts(try fuller_load(job, :upright, :upright, to_beat))
}

test "a load is valid, and has the lower way under the upper" (
  small: SmallJob,
  limits: SmallLimits,
  lower: Way,
  upper: Way,
) {
  set_time_limit(120s)
  job = small.with_ways(limits).with_long_sides_first()
  if not (job.allows(lower) and job.allows(upper)) { return }
  load = fuller_load(job, lower, upper, 0) else return
  expect model.is_valid_with_ways(job, load.layers, load.ways)
  var runs = load.ways
  runs.dedup()
  expect runs == if lower == upper { [lower] } else { [lower, upper] }
}

test "there's no load unless it holds more than the count to beat" {
  expect upright_counts(four_layer_job(400, 300), 39) == [10, 10, 10, 10]
  expect upright_counts(four_layer_job(400, 300), 40) is none
}

test "the top layer stops at the weight limit" {
  var job = four_layer_job(400, 300)
  job.pallet.weight_limit = 259
  expect upright_counts(job) == [10, 10, 5]
}

// Six columns of two can each take half a carton more.
test "a partial layer uses the strength that's left" {
  expect upright_counts(four_layer_job(400, 500, 15)) == [6, 6, 3]
}

test "each layer may be wider than the one below" {
  var job = Job { ..four_layer_job(300, 300), overhang: 200, min_support: 50_000 }
  job.pallet = Pallet { ..job.pallet, length: 500, width: 300, height_limit: 750 }
  expect upright_counts(job) == [2, 4, 6]
}

test "a stack of very many layers is left to the pattern search" {
  var job = four_layer_job(400, 300, 1_000_000)
  job.pallet = Pallet { ..job.pallet, height_limit: 250 * 200, weight_limit: 1_000_000 }
  expect upright_counts(job, 1999)?.size == 200
  job.pallet.height_limit += 250
  expect upright_counts(job) is none
}
