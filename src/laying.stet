// Decides whether to lay cartons down, and how.
import parallel
import ./inspection { Load }
import ./job { Job, Way }
import ./merit { Rank }
import ./mixing
import ./rules
import ./search
import ./grid

// `upright_count` is what the job holds if no carton may be laid down.
pub data Answer { load: Load, upright_count: Int }

pub fn best_answer(job: Job) -> Answer {
  claim result.load.job == job
  claim search.best_load(rules.retyped(job, :upright)) returns _
    and result.upright_count
      == rules.total_cartons(search.best_load(rules.retyped(job, :upright)).layers)

  // Cartons are only laid down for a gain.
  claim rules.total_cartons(result.load.layers) >= result.upright_count
  claim result.load.is_upright() or rules.total_cartons(result.load.layers) > result.upright_count

  var best = search.best_load(job.retyped(:upright))
  upright_count = best.count()
  if may_gain(job, upright_count) {
    // These searches get the sides in one order, so the order that they came in can't matter.
    laid = best_laid(job.with_long_sides_first(), upright_count).load
    if laid.count() > upright_count { best = laid }
  }

  Answer { load: search.suited_to(job, best), upright_count }
}

fn may_gain(job: Job, upright_count: Int) -> Bool {
  job.allows_laying() and upright_count < job.cartons_by_weight()
}

// A search for loads whose lower and upper layers are these ways up, which may be the same way. Its
// job knows nothing of any other way to lay a carton down, so allowing one only adds trials.
data Trial { job: Job, lower: Way, upper: Way }

fn Trial.new(job: Job, lower: Way, upper: Way) -> Trial {
  Trial { job: job.limited_to(lower, upper), lower, upper }
}

// Returns the trials that have two ways, or else those that have one.
fn trials(job: Job, is_mixed: Bool) -> List<Trial> {
  ways = job.allowed_ways()
  var found = List<Trial>()
  for lower in ways {
    for upper in ways {
      if (lower != upper) == is_mixed and (lower != :upright or upper != :upright) {
        found.push(Trial(job, lower, upper))
      }
    }
  }

  found
}

type Finding { trial: Trial, load: Load, rank: Rank }
  claim @load.job == @trial.job and @rank.measures(@load)

fn best_laid(job: Job, upright_count: Int) -> Finding {
  // A trial of one way uses several cores by itself.
  (alone, mixed) = (trials(job, false), trials(job, true))
  var findings = List.filled_by(alone.size, at => alone[at].run(upright_count))
  findings.append(parallel.filled_by(mixed.size, at => mixed[at].run(upright_count)))
  winner = findings.find_max_by(finding => finding.rank) else panic("the job allows laying")
  findings.remove(winner)
}

fn Trial.run(self, upright_count: Int) -> Finding {
  load = if @lower == @upper {
    all_one_way(@job, @lower)
  } else {
    least = max(upright_count + 1, grid.best_count_in_any_way(@job))
    mixing.best_load(@job, @lower, @upper, least)
  }

  Finding { trial: self, rank: Rank.of(load), load }
}

fn all_one_way(job: Job, way: Way) -> Load {
  layers = search.best_load(job.retyped(way)).layers
  ways = List.filled(layers.size, way)
  inspection.inspect(job, layers, ways) catch _ {
    panic("a retyped job's load is safe that way up")
  }
}
