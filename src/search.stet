// Finds the best load of upright cartons. laying.stet does the same for the other ways up.
//
// There are three searches. The pattern search plans loads that are all one way up, and the mixed
// search those that have two ways. The beam search runs after either one, to find a fuller load.
import ./beam_search
import ./inspection { Load }
import ./job { Job }
import ./pattern_search { planned_load }
import ./rules
import ./turning

pub fn best_upright_load(job: Job) -> Load {
  claim result.job == job and result.is_upright()
  claim rules.matches_grids(job, rules.total_cartons(result.layers))
  claim planned_load(job) returns _
  claim fuller_upright_load(job.with_long_sides_first(), planned_load(job).count()) returns _
  claim if fuller_upright_load(
    job.with_long_sides_first(),
    planned_load(job).count(),
  ) returns fuller {
    turning.have_same_figures(result, fuller else planned_load(job))
  }

  // The beam search gets the sides in one order, so the order that they came in can't matter.
  planned = planned_load(job)
  fuller = fuller_upright_load(job.with_long_sides_first(), planned.count()) else return planned
  turning.suited_to(job, fuller)
}

fn fuller_upright_load(job: Job, to_beat: Int) -> Load? {
  claim if result is some(load) {
    load.job.pallet == job.pallet and load.is_upright() and load.count() > to_beat
  }

  beam_search.fuller_load(job.retyped(:upright), :upright, :upright, to_beat)
}

pub proof fn order_of_sides_is_ignored(a: Job, b: Job) {
  require rules.is_same_job(a, b)

  claim if best_upright_load(a) returns first {
    if best_upright_load(b) returns second {
      rules.total_cartons(first.layers) == rules.total_cartons(second.layers)
        and first.layers.size == second.layers.size
        and rules.most_overhang(a, first.layers) == rules.most_overhang(b, second.layers)
    }
  }

  pattern_search.order_of_sides_is_ignored(a, b)
}
