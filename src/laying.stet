// Decides whether to lay cartons down, and how.
part proofs/laying

import parallel
import ./beam_search
import ./geometry { Offset }
import ./grid
import ./inspection { Load }
import ./job { Job, Way }
import ./merit { Rank }
import ./mixed_search
import ./pattern_search
import ./rules
import ./search
import ./turning

// `upright_count` is what the job holds if no carton may be laid down. `moved` is given if the
// load has been centered, and is what that added to every carton's position.
pub data Answer { load: Load, upright_count: Int, moved: Offset? = none }

pub fn best_answer(job: Job) -> Answer {
  claim result.load.job == job and result.moved is none
  claim search.best_upright_load(rules.retyped(job, :upright)) returns _
    and result.upright_count
      == rules.total_cartons(search.best_upright_load(rules.retyped(job, :upright)).layers)

  claim rules.matches_grids_in_any_way(job, rules.total_cartons(result.load.layers))

  // Cartons are only laid down for a gain.
  claim rules.total_cartons(result.load.layers) >= result.upright_count
  claim result.load.is_upright() or rules.total_cartons(result.load.layers) > result.upright_count

  // The load is the best laid one if that holds more, and otherwise the best upright one.
  claim if may_gain(job, result.upright_count) {
    best_laid(job.with_long_sides_first(), result.upright_count) returns _
  }

  claim if may_gain(job, result.upright_count)
      and best_laid(job.with_long_sides_first(), result.upright_count).rank.count
        > result.upright_count {
    turning.have_same_figures(
      result.load,
      best_laid(job.with_long_sides_first(), result.upright_count).load,
    )
  } else {
    turning.have_same_figures(result.load, search.best_upright_load(rules.retyped(job, :upright)))
  }

  var best = search.best_upright_load(job.retyped(:upright))
  upright_count = best.count()
  if may_gain(job, upright_count) {
    // These searches get the sides in one order, so the order that they came in can't matter.
    laid = best_laid(job.with_long_sides_first(), upright_count).load
    if laid.count() > upright_count { best = laid }
    proof grids_of_each_way_turn(job.with_long_sides_first(), job, rules.total_cartons(best.layers))
  } else {
    proof full_load_matches_laid_grids(job, upright_count)
  }

  prove matches_laid_grids(job, rules.total_cartons(best.layers))
  prove rules.matches_grids_in_any_way(job, rules.total_cartons(best.layers))

  Answer { load: turning.suited_to(job, best), upright_count }
}

pub proof fn more_ways_never_hold_fewer(job: Job, more: Job) {
  require rules.only_adds_ways(job, more)

  claim if best_answer(job) returns first {
    if best_answer(more) returns second {
      rules.total_cartons(first.load.layers) <= rules.total_cartons(second.load.layers)
    }
  }

  if best_answer(job) returns first {
    more_trials_rank_no_lower(
      job.with_long_sides_first(),
      more.with_long_sides_first(),
      first.upright_count,
    )
  }
}

proof fn more_trials_rank_no_lower(job: Job, more: Job, upright_count: Size) {
  require rules.only_adds_ways(job, more)
  claim if best_laid(job, upright_count) returns first {
    if best_laid(more, upright_count) returns second { first.rank.count <= second.rank.count }
  } by {
    prove if best_laid(job, upright_count) returns first {
      one_way_trials(more).has(first.trial) or two_way_trials(more).has(first.trial)
    }
  }
}

pub proof fn order_of_sides_is_ignored(a: Job, b: Job) {
  require rules.is_same_job(a, b)

  claim if best_answer(a) returns first {
    if best_answer(b) returns second { turning.have_same_figures(first.load, second.load) }
  }

  search.order_of_sides_is_ignored(rules.retyped(a, :upright), rules.retyped(b, :upright))
}

fn may_gain(job: Job, upright_count: Int) -> Bool {
  job.allows_laying() and upright_count < job.most_cartons()
}

// A search for loads whose lower and upper layers are these ways up, which may be the same way. Its
// job knows nothing of any other way to lay a carton down, so allowing one only adds trials.
data Trial { job: Job, lower: Way, upper: Way }

fn Trial.new(job: Job, lower: Way, upper: Way) -> Trial {
  Trial { job: job.limited_to(lower, upper), lower, upper }
}

fn one_way_trials(job: Job) -> List<Trial> {
  claim every trial in result { trial.is_for(job) }
  claim every trial: Trial {
    if trial.is_for(job) and trial.lower == trial.upper { result.has(trial) }
  }

  var found = List<Trial>()
  if job.allows(:side) { found.push(Trial(job, :side, :side)) }
  if job.allows(:end) { found.push(Trial(job, :end, :end)) }
  found
}

fn two_way_trials(job: Job) -> List<Trial> {
  claim every trial in result { trial.is_for(job) }
  claim every trial: Trial {
    if trial.is_for(job) and trial.lower != trial.upper { result.has(trial) }
  }

  in_both_orders(job, :upright, :side)
    + in_both_orders(job, :upright, :end)
    + in_both_orders(job, :side, :end)
}

fn in_both_orders(job: Job, a: Way, b: Way) -> List<Trial> {
  if job.allows(a) and job.allows(b) { [Trial(job, a, b), Trial(job, b, a)] } else { [] }
}

spec fn Trial.is_for(self, job: Job) -> Bool {
  rules.is_allowed(job, @lower)
    and rules.is_allowed(job, @upper)
    and (@lower != :upright or @upper != :upright)
    and @job == job.limited_to(@lower, @upper)
}

// `is_planned` says that the load is the pattern search's or the mixed search's. Such a load wins a
// tie with one that the beam search found in another trial.
type Finding { trial: Trial, load: Load, rank: Rank, is_planned: Bool }
  claim @load.job == @trial.job and @rank.measures(@load)

fn best_laid(job: Job, upright_count: Int) -> Finding {
  claim result.trial.is_for(job)
  claim matches_laid_grids(job, result.rank.count)
  claim result.trial.run(upright_count) returns _
    and result.trial.run(upright_count).rank == result.rank
  claim every trial in one_way_trials(job) {
    trial.run(upright_count) returns _ and trial.run(upright_count).rank <= result.rank
  }

  claim every trial in two_way_trials(job) {
    trial.run(upright_count) returns _ and trial.run(upright_count).rank <= result.rank
  }

  // A trial of one way uses several cores by itself.
  (alone, mixed) = (one_way_trials(job), two_way_trials(job))
  var findings = List.filled_by(alone.size, at => alone[at].run(upright_count))
  findings.append(parallel.filled_by(mixed.size, at => mixed[at].run(upright_count)))
  winner = findings.find_max_by(finding => (finding.rank, finding.is_planned))
    else panic("the job allows laying")
  prove if job.allows(:side) { alone.has(Trial(job, :side, :side)) }
  prove if job.allows(:end) { alone.has(Trial(job, :end, :end)) }
  findings.remove(winner)
}

fn Trial.run(self, upright_count: Int) -> Finding {
  claim result.trial == self
  claim if @lower == @upper {
    rules.matches_grids(rules.retyped(@job, @lower), result.rank.count)
  }

  // With one way, these are the searches that the retyped job would get. A load with two ways is
  // only of use if it beats the upright one and matches every plain grid.
  is_mixed = @lower != @upper
  least = if is_mixed { max(upright_count + 1, grid.best_count_in_any_way(@job)) } else { 0 }
  planned = if is_mixed {
    mixed_search.two_way_load(@job, @lower, @upper, least)
  } else {
    one_way_load(@job, @lower)
  }

  fuller = beam_search.fuller_load(@job, @lower, @upper, max(planned.count(), least - 1))
  is_planned = fuller is none
  load = fuller else planned
  Finding { trial: self, rank: Rank.of(load), load, is_planned }
}

fn one_way_load(job: Job, way: Way) -> Load {
  layers = pattern_search.planned_load(job.retyped(way)).layers
  ways = List.filled(layers.size, way)
  inspection.inspect(job, layers, ways) catch _ {
    panic("a retyped job's load is safe that way up")
  }
}
