// Decides whether to lay cartons down, and how.
import parallel
import ./inspection { Load }
import ./job { Job, Way }
import ./merit { Rank }
import ./mixing
import ./search
import ./grid

// The ways up of a load's lower and upper layers, if any of its cartons are laid down.
const way_pairs: List<(Way, Way)> = [
  (:side, :side),
  (:end, :end),
  (:upright, :side),
  (:upright, :end),
  (:side, :upright),
  (:end, :upright),
  (:side, :end),
  (:end, :side),
]

// `upright_count` is what the job holds if no carton may be laid down.
pub data Answer { load: Load, upright_count: Int }

pub fn best_answer(job: Job) -> Answer {
  claim result.load.job == job

  var best = search.best_load(job.retyped(:upright))
  upright_count = best.count()
  if job.allows_laying() and upright_count < job.cartons_by_weight() {
    // These searches get the sides in one order, so the order that they came in can't matter.
    laid = best_laid(job.with_long_sides_first(), upright_count).load
    if laid.count() > upright_count { best = laid }
  }

  Answer { load: search.suited_to(job, best), upright_count }
}

type Finding { load: Load, rank: Rank }
  claim @rank.measures(@load)

// Each pair of ways has a search of its own, which knows nothing of the third way. So allowing one
// more way only adds searches.
fn best_laid(job: Job, upright_count: Int) -> Finding {
  claim result.load.job.pallet == job.pallet

  pairs = way_pairs.filter(((lower, upper)) => job.allows(lower) and job.allows(upper))
  var findings = parallel.filled_by(pairs.size, at => {
    (lower, upper) = pairs[at]
    best_for_pair(job.limited_to(lower, upper), lower, upper, upright_count)
  })

  winner = findings.find_max_by(finding => finding.rank) else panic("the job allows laying")
  findings.remove(winner)
}

fn best_for_pair(job: Job, lower: Way, upper: Way, upright_count: Int) -> Finding {
  claim result.load.job == job

  load = if lower == upper {
    all_one_way(job, lower)
  } else {
    mixing.best_load(job, lower, upper, max(upright_count + 1, grid.best_count_in_any_way(job)))
  }

  Finding { rank: Rank.of(load), load }
}

fn all_one_way(job: Job, way: Way) -> Load {
  layers = search.best_load(job.retyped(way)).layers
  ways = List.filled(layers.size, way)
  inspection.inspect(job, layers, ways) catch _ {
    panic("a retyped job's load is safe that way up")
  }
}
