import ./laying
import ./model
import ./samples { SmallJob, SmallLimits, roomy_job, straight, turned }

test "an exact half is rounded toward zero" {
  expect [-7, -6, -5, -3, -2, 0, 2, 3, 5, 6, 7].map(quarters => nearest(quarters, 4))
    == [-2, -1, -1, -1, 0, 0, 0, 1, 1, 1, 2]
}

// The centers are at (2, 1), (5, 2) and (2, 1), and the middle is at (6, 3).
test "each carton counts once toward the center of weight, whatever its layer" {
  expect off_center(roomy_job(), [[straight(0, 0), turned(4, 0)], [straight(0, 0)]])
    == Offset { x: -3, y: -2 }
}

test "a found load is as far off center as the model says" (small: SmallJob, limits: SmallLimits) {
  set_time_limit(120s)
  load = laying.best_answer(small.with_ways(limits)).load
  if load.count() == 0 { return }
  expect off_center(load.job, load.layers) == model.off_center(load.job, load.layers)
}
