// The printed positions, figures and drawings of generated jobs.
import server/scenarios
import ../job { Carton, Job, Pallet }
import ../samples { RealJob, SmallJob, SmallLimits }
import ./readback { check_output }

test "a small job's output agrees with the model" (small: SmallJob) with scenarios {
  set_time_limit(120s)
  check_output(small.job())
}

test "a real pallet's output agrees with the model" (real: RealJob) with scenarios {
  set_time_limit(120s)
  check_output(real.job())
}

test "output with very large numbers agrees with the model" (small: SmallJob) with scenarios {
  set_time_limit(120s)
  check_output(small.magnified())
}

test "output for a job that allows other ways up agrees with the model" (
  small: SmallJob,
  limits: SmallLimits,
) with scenarios {
  set_time_limit(120s)
  check_output(small.with_ways(limits))
}

test "output for 22 cartons along a side, on their end, agrees with the model" with scenarios {
  check_output(Job {
    carton: Carton {
      length: 2,
      width: 3,
      height: 1,
      weight: 1,
      crush_limit: 0,
      end_crush_limit: 0,
    },
    pallet: Pallet { length: 22, width: 22, height_limit: 5, weight_limit: 10_000 },
    overhang: 0,
    min_support: 0,
  })
}

test "a real pallet's output with every way allowed agrees with the model" (real: RealJob)
    with scenarios {
  set_time_limit(120s)
  check_output(real.with_ways())
}

test "a centered load's output agrees with the model" (small: SmallJob, limits: SmallLimits)
    with scenarios {
  set_time_limit(120s)
  check_output(small.with_ways(limits), centers: true)
}

test "a real pallet's centered output agrees with the model" (real: RealJob) with scenarios {
  set_time_limit(120s)
  check_output(real.job(), centers: true)
}
