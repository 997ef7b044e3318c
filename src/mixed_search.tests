import ./job { Carton, Pallet }
import ./samples { layer_counts }

// A layer has three cartons upright and 300 high, or two on their side and 200 high.
fn job_for(crush_limit: job.Allowance, side_crush_limit: job.Allowance) -> Job {
  Job {
    carton: Carton {
      length: 500,
      width: 200,
      height: 300,
      weight: 10,
      crush_limit,
      side_crush_limit,
    },
    pallet: Pallet { length: 600, width: 500, height_limit: 500, weight_limit: 1000 },
    overhang: 0,
    min_support: 75_000,
  }
}

test "the upper layer is partial if a whole one would crush the lower" {
  expect layer_counts(two_way_load(job_for(0, 15), :side, :upright, 0)) == [2, 3]
  expect layer_counts(two_way_load(job_for(0, 14), :side, :upright, 0)) == [2, 2]
}

test "as few layers are laid down as it takes" {
  var job = job_for(20, 1000)
  job.carton.height = 200
  job.pallet.height_limit = 1000
  expect two_way_load(job, :side, :upright, 0).ways == [:side, :side, :upright, :upright, :upright]
}

test "the upper layer stops at the weight limit" {
  var job = job_for(100, 0)
  job.pallet.weight_limit = 49
  expect layer_counts(two_way_load(job, :upright, :side, 4)) == [3, 1]
  expect two_way_load(job, :upright, :side, 5).count() == 0
}

// All on their side, the load would be 15, 15 and 8, and the 8 would support few upright cartons.
test "upper patterns are fitted to a whole lower layer when the weight limit binds" {
  var job = Job { ..job_for(35, 45), min_support: 90_000 }
  job.carton = Carton { ..job.carton, length: 400, width: 360, height: 200 }
  job.pallet = Pallet { length: 1200, width: 1000, height_limit: 1900, weight_limit: 380 }
  expect layer_counts(two_way_load(job, :side, :upright, 38)) == [15, 6, 6, 6, 5]
}
