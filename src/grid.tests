import ./inspection
import ./model
import ./samples { RealJob, SmallJob, roomy_job, straight }

fn check_best_grid(job: Job) {
  layers = best_stack(job)
  expect model.is_valid(job, layers)
  expect inspection.inspect_upright(job, layers).count() == model.best_grid_count(job)
}

test "the best grid is valid, and as large as any that a model finds" (small: SmallJob) {
  check_best_grid(small.job())
}

test "a real pallet's best grid is valid, and as large as the model's" (real: RealJob) {
  check_best_grid(real.job())
}

test "a grid only uses as much of the overhang as its corners' support allows" {
  var job = Job { ..roomy_job(), overhang: 2 }
  job.pallet.length = 10
  expect largest(job) == Grid { length: 2, width: 4, columns: 5, rows: 2 }  // It overhangs by 1.
  job.min_support = 75_001
  expect largest(job).size() == 6
}

test "a partial layer sits in the middle" {
  var job = roomy_job()
  job.pallet.weight_limit = 100
  expect best_stack(job)[1] == [straight(4, 2)]
}

test "tiny, heavy cartons on a huge deck are quick" {
  var job = roomy_job()
  job.pallet.length = 100_000_000
  job.pallet.width = 100_000_000
  expect inspection.inspect_upright(job, best_stack(job)).count() == 1000
}
