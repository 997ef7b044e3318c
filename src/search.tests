import ./geometry
import ./grid
import ./model
import ./patterns
import ./samples { RealJob, SmallJob, four_layer_job, layer_counts, with_sides_swapped }

fn check_best_load(job: Job) {
  load = best_upright_load(job)
  expect model.is_valid(job, load.layers)
  expect load.count() >= model.best_grid_count(job)
}

test "the load is valid, and holds no fewer than any valid plain grid" (small: SmallJob) {
  set_time_limit(120s)
  check_best_load(small.job())
}

test "a real pallet's load is valid, and holds no fewer than its plain grid" (real: RealJob) {
  set_time_limit(120s)
  check_best_load(real.job())
}

fn check_swapped_sides(job: Job) {
  var figures = Set<(Int, Int, Int)>()
  for given in with_sides_swapped(job) {
    load = best_upright_load(given)
    expect model.is_valid(given, load.layers)
    figures.add((load.count(), load.layers.size, model.most_overhang(given, load.layers)))
  }

  expect figures.size == 1
}

test "the order of the sides changes no count, number of layers or overhang" (small: SmallJob) {
  set_time_limit(120s)
  check_swapped_sides(small.job())
}

test "the order of the sides changes none of the figures of a real pallet" (real: RealJob) {
  set_time_limit(120s)
  check_swapped_sides(real.job())
}

test "the pattern search's load is only given up for one that holds more" (real: RealJob) {
  set_time_limit(120s)
  (planned, best) = (planned_load(real.job()), best_upright_load(real.job()))
  expect best.layers == planned.layers or best.count() > planned.count()
}

test "a denser pattern replaces the plain grid" {
  job = four_layer_job(400, 300)
  expect grid.best_count(job) == 36
  expect best_upright_load(job).count() == 40
}

test "a pattern uses the overhang" {
  job = four_layer_job(410, 310)
  expect best_upright_load(job).count() == 32
  expect best_upright_load(Job { ..job, overhang: 20 }).count() == 40
}

test "a denser pattern is refused if its corners lack support" {
  expect best_upright_load(Job { ..four_layer_job(410, 310), overhang: 20, min_support: 99_000 })
      .count()
    == 32
}

test "the overhang isn't used when it gains nothing" {
  var job = Job { ..four_layer_job(410, 310), overhang: 20 }
  job.pallet.weight_limit = 80
  expect best_upright_load(job).layers.size == 1
  expect geometry.most_overhang(job, best_upright_load(job).layers) == 0
}

// The plain grid needs three layers of at most nine.
test "a denser pattern that saves a layer wins, though it gains no carton" {
  var job = four_layer_job(400, 300)
  job.pallet.weight_limit = 200
  expect grid.best_count(job) == 20
  expect layer_counts(best_upright_load(job)) == [10, 10]
}

test "the lower layer is filled before the top one" {
  var job = four_layer_job(400, 300)
  job.pallet.weight_limit = 150
  expect grid.best_stack(job).map(layer => layer.size) == [9, 6]
  expect layer_counts(best_upright_load(job)) == [10, 5]
}

test "layers interlock when that costs no carton, even at exactly the crush limit" {
  var job = four_layer_job(400, 300)
  job.carton.crush_limit = 30
  load = best_upright_load(job)
  expect load.count() == 40
  expect patterns.mirror_images(job, load.layers[0]).has(load.layers[1])
}

// Two cartons run along the deck and one across it, which leaves a gap that a mirror image covers.
test "layers stay in columns when interlocking would leave a carton short of support" {
  var job = four_layer_job(600, 400)
  job.pallet.length = 1000
  job.pallet.width = 800
  expect best_upright_load(job).layers[0] != best_upright_load(job).layers[1]
  job.min_support = 100_000
  load = best_upright_load(job)
  expect load.count() == 12
  expect load.layers.all(layer => layer == load.layers[0])
}

// A square of four has half of each carton on a row of two, but only 42% of each on the deck.
test "an upper layer may be wider than the deck can support" {
  var job = Job { ..four_layer_job(300, 300), overhang: 200, min_support: 50_000 }
  job.pallet.length = 500
  job.pallet.width = 300
  job.pallet.height_limit = 500
  expect grid.best_count(job) == 4
  expect layer_counts(best_upright_load(job)) == [2, 4]
}

// Six columns of two can each take half a carton more.
test "cartons straddle columns that have strength to spare" {
  var job = four_layer_job(400, 500)
  job.carton.crush_limit = 15
  expect grid.best_count(job) == 12
  expect layer_counts(best_upright_load(job)) == [6, 6, 3]
}

test "a denser stack is rejected if it crushes a carton" {
  var job = four_layer_job(400, 500)
  job.carton.crush_limit = 12
  expect best_upright_load(job).count() == 12
}

test "a partial top layer stops at the weight limit" {
  var job = four_layer_job(400, 500)
  job.carton.crush_limit = 15
  job.pallet.weight_limit = 139
  expect best_upright_load(job).count() == 13
}

test "a long deck that's too narrow for any carton is quick" {
  var job = four_layer_job(154, 49)
  job.pallet.length = 1
  job.pallet.width = 100_000_000
  expect best_upright_load(job).count() == 0
}
