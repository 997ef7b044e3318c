import ./model
import ./samples { RealJob, SmallJob, SmallLimits, with_sides_swapped }

fn checked_load(job: Job) -> Load {
  Answer { load, upright_count, .. } = best_answer(job)
  expect model.is_valid_with_ways(job, load.layers, load.ways)
  for way in Way.all {
    retyped = model.retyped(job, way) else continue
    alone = search.best_upright_load(retyped)
    expect load.count() >= alone.count()
    if way == :upright {
      expect upright_count == alone.count()
      expect load.count() > upright_count
        or (load.layers == alone.layers and load.ways == alone.ways)
    }
  }

  load
}

test "the load is valid, beats each retyped job, and is only laid down for a gain" (
  small: SmallJob,
  limits: SmallLimits,
) {
  set_time_limit(120s)
  _ = checked_load(small.with_ways(limits))
}

test "allowing one more way never loses a carton" (real: RealJob) {
  set_time_limit(120s)
  job = real.with_ways()
  var no_side = job, no_end = job
  no_side.carton.side_crush_limit = none
  no_end.carton.end_crush_limit = none
  count = checked_load(job).count()
  for fewer in [no_side, no_end] {
    answer = best_answer(fewer)
    expect answer.upright_count <= answer.load.count() <= count
  }
}

test "the order of the sides changes no count, ways or overhang" (real: RealJob) {
  set_time_limit(120s)
  var figures = Set<(Int, List<Way>, Int)>()
  for given in with_sides_swapped(real.with_ways()) {
    load = best_answer(given).load
    expect model.is_valid_with_ways(given, load.layers, load.ways)
    figures.add((load.count(), load.ways, model.most_overhang(given, load.layers)))
  }

  expect figures.size == 1
}

// Few jobs have a simple load that's hard to find, so this tries more than a quick run would draw.
test "no simple load with two ways up holds more" {
  set_time_limit(120s)
  job = RealJob { seed: u64(each(0..100)) }.for_two_ways()
  count = best_answer(job).load.count()
  expect model.best_simple_count(job, :upright, :side, count) == count
  expect model.best_simple_count(job, :side, :upright, count) == count
}
