import ./job { Carton, Pallet }
import ./model
import ./samples { RealJob, SmallJob }

// In mm and kg, on a deck of 1200 by 1000 with room for four layers.
fn job_for(length: job.Length, width: job.Length) -> Job {
  Job {
    carton: Carton { length, width, height: 250, weight: 10, crush_limit: 100 },
    pallet: Pallet { length: 1200, width: 1000, height_limit: 1000, weight_limit: 5000 },
    overhang: 0,
    min_support: 75_000,
  }
}

fn check_best_load(job: Job) {
  load = best_load(job)
  expect model.is_valid(job, load.layers)
  expect load.count() >= model.best_grid_count(job)
}

test "the load is valid, and holds no fewer than any valid plain grid" (small: SmallJob) {
  set_time_limit(120s)
  check_best_load(small.job())
}

test "a real pallet's load is valid, and holds no fewer than its plain grid" (real: RealJob) {
  set_time_limit(120s)
  check_best_load(real.job())
}

fn check_swapped_sides(job: Job) {
  var figures = Set<(Int, Int, Int)>()
  for (swaps_deck, swaps_carton) in [(false, false), (false, true), (true, false), (true, true)] {
    var given = job
    if swaps_deck { swap(edit given.pallet.length, edit given.pallet.width) }
    if swaps_carton { swap(edit given.carton.length, edit given.carton.width) }
    load = best_load(given)
    expect model.is_valid(given, load.layers)
    figures.add((load.count(), load.layers.size, model.most_overhang(given, load.layers)))
  }

  expect figures.size == 1
}

test "the order of the sides changes no count, number of layers or overhang" (small: SmallJob) {
  set_time_limit(120s)
  check_swapped_sides(small.job())
}

test "nor does the order of the sides on a real pallet" (real: RealJob) {
  set_time_limit(120s)
  check_swapped_sides(real.job())
}

test "another order's load is only taken if it's better, and is listed by x and y" (real: RealJob) {
  set_time_limit(120s)
  job = real.job()
  as_given = Search.run(job)
  layers = best_load(job).layers
  expect layers == as_given.best.layers or Merit.of(job, layers) > as_given.best_merit
  expect layers.all(layer => layer.map(base => (base.x, base.y)).is_sorted())
}

test "the first search's load is only given up for one that holds more" (real: RealJob) {
  set_time_limit(120s)
  (first, best) = (first_load(real.job()), best_load(real.job()))
  expect best.layers == first.layers or best.count() > first.count()
}

test "a denser pattern replaces the plain grid" {
  job = job_for(400, 300)
  expect grid.best_count(job) == 36
  expect best_load(job).count() == 40
}

test "a pattern uses the overhang" {
  job = job_for(410, 310)
  expect best_load(job).count() == 32
  expect best_load(Job { ..job, overhang: 20 }).count() == 40
}

test "a denser pattern is refused if its corners lack support" {
  expect best_load(Job { ..job_for(410, 310), overhang: 20, min_support: 99_000 }).count() == 32
}

test "the overhang isn't used when it gains nothing" {
  var job = Job { ..job_for(410, 310), overhang: 20 }
  job.pallet.weight_limit = 80
  expect best_load(job).layers.size == 1
  expect geometry.most_overhang(job, best_load(job).layers) == 0
}

// The plain grid needs three layers of at most nine.
test "a denser pattern that saves a layer wins, though it gains no carton" {
  var job = job_for(400, 300)
  job.pallet.weight_limit = 200
  expect grid.best_count(job) == 20
  expect best_load(job).layers.map(layer => layer.size) == [10, 10]
}

test "the lower layer is filled before the top one" {
  var job = job_for(400, 300)
  job.pallet.weight_limit = 150
  expect grid.best_stack(job).map(layer => layer.size) == [9, 6]
  expect best_load(job).layers.map(layer => layer.size) == [10, 5]
}

test "layers interlock when that costs no carton, even at exactly the crush limit" {
  var job = job_for(400, 300)
  job.carton.crush_limit = 30
  load = best_load(job)
  expect load.count() == 40
  expect patterns.mirror_images(job, load.layers[0]).has(load.layers[1])
}

// Two cartons run along the deck and one across it, which leaves a gap that a mirror image covers.
test "layers stay in columns when interlocking would leave a carton short of support" {
  var job = job_for(600, 400)
  job.pallet.length = 1000
  job.pallet.width = 800
  expect best_load(job).layers[0] != best_load(job).layers[1]
  job.min_support = 100_000
  load = best_load(job)
  expect load.count() == 12
  expect load.layers.all(layer => layer == load.layers[0])
}

// A square of four has half of each carton on a row of two, but only 42% of each on the deck.
test "an upper layer may be wider than the deck can support" {
  var job = Job { ..job_for(300, 300), overhang: 200, min_support: 50_000 }
  job.pallet.length = 500
  job.pallet.width = 300
  job.pallet.height_limit = 500
  expect grid.best_count(job) == 4
  expect best_load(job).layers.map(layer => layer.size) == [2, 4]
}

// Six columns of two can each take half a carton more.
test "cartons straddle columns that have strength to spare" {
  var job = job_for(400, 500)
  job.carton.crush_limit = 15
  expect grid.best_count(job) == 12
  expect best_load(job).layers.map(layer => layer.size) == [6, 6, 3]
}

test "a denser stack is rejected if it crushes a carton" {
  var job = job_for(400, 500)
  job.carton.crush_limit = 12
  expect best_load(job).count() == 12
}

test "a stack that's too tall for its cartons is kept at the greatest height that's safe" {
  var job = job_for(400, 300)
  job.pallet.height_limit = 5000
  pattern = patterns.candidates(job)[0]
  safe_height = each(1..=9)
  job.carton.crush_limit = 10 * (safe_height - 1)
  plain = inspection.inspect_upright(job, grid.best_stack(job))
  var search = Search { job, best_merit: Merit.of(job, plain.layers), best: plain }
  search.offer(List.filled(safe_height + each(0..=9), pattern))
  expect search.best.layers == List.filled(safe_height, pattern)
}

test "a partial top layer stops at the weight limit" {
  var job = job_for(400, 500)
  job.carton.crush_limit = 15
  job.pallet.weight_limit = 139
  expect best_load(job).count() == 13
}

test "a long deck that's too narrow for any carton is quick" {
  var job = job_for(154, 49)
  job.pallet.length = 1
  job.pallet.width = 100_000_000
  expect best_load(job).count() == 0
}
