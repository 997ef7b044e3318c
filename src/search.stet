// Finds the best load of upright cartons. laying.stet does the same for the other ways up.
//
// There are three searches. The pattern search plans loads that are all one way up, and the mixed
// search those that have two ways. The beam search runs after either one, to find a fuller load.
import ./beam_search
import ./inspection { Load }
import ./job { Job }
import ./pattern_search { planned_load }
import ./rules
import ./turning

// The pattern search's load is only given up for one that holds more.
pub fn best_upright_load(job: Job) -> Load {
  claim result.job == job and result.is_upright()
  claim rules.matches_grids(job, rules.total_cartons(result.layers))
  claim planned_load(job) returns _
  claim second_load(job.with_long_sides_first(), planned_load(job).count()) returns _
  claim if second_load(job.with_long_sides_first(), planned_load(job).count()) returns second {
    turning.have_same_figures(
      result,
      if second.count() > planned_load(job).count() { second } else { planned_load(job) },
    )
  }

  // The beam search gets the sides in one order, so the order that they came in can't matter.
  first = planned_load(job)
  second = second_load(job.with_long_sides_first(), first.count())
  if second.count() > first.count() { turning.suited_to(job, second) } else { first }
}

fn second_load(job: Job, to_beat: Int) -> Load {
  claim result.job.pallet == job.pallet and result.is_upright()

  beam_search.built_load(job.retyped(:upright), :upright, :upright, to_beat + 1)
}

pub proof fn order_of_sides_is_ignored(a: Job, b: Job) {
  require rules.is_same_job(a, b)

  claim if best_upright_load(a) returns first {
    if best_upright_load(b) returns second {
      rules.total_cartons(first.layers) == rules.total_cartons(second.layers)
        and first.layers.size == second.layers.size
        and rules.most_overhang(a, first.layers) == rules.most_overhang(b, second.layers)
    }
  }

  pattern_search.order_of_sides_is_ignored(a, b)
}
