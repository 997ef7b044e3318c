import ./samples { RealJob, four_layer_job }
import ./search { best_upright_load }

test "another order's load is only taken if it's better, and is listed by x and y" (real: RealJob) {
  set_time_limit(120s)
  job = real.job()
  as_given = Search.run(job)
  layers = best_upright_load(job).layers
  expect layers == as_given.best.layers or Merit.of(job, layers) > as_given.best_merit
  expect layers.all(layer => layer.map(base => (base.x, base.y)).is_sorted())
}

test "a stack that's too tall for its cartons is kept at the greatest height that's safe" {
  var job = four_layer_job(400, 300)
  job.pallet.height_limit = 5000
  pattern = patterns.candidates(job)[0]
  safe_height = each(1..=9)
  job.carton.crush_limit = 10 * (safe_height - 1)
  plain = inspection.inspect_upright(job, grid.best_stack(job))
  var search = Search { job, best_merit: Merit.of(job, plain.layers), best: plain }
  search.offer(List.filled(safe_height + each(0..=9), pattern))
  expect search.best.layers == List.filled(safe_height, pattern)
}
