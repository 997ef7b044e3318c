// Decides whether to lay cartons down, and how.
import parallel
import ./inspection { Load }
import ./job { Job, Way }
import ./merit { Rank }
import ./rules
import ./search

// `upright_count` is what the job holds if no carton may be laid down.
pub data Answer { load: Load, upright_count: Int }

pub fn best_answer(job: Job) -> Answer {
  claim result.load.job == job

  var best = search.best_load(job.retyped(:upright))
  upright_count = best.count()
  if job.allows_laying() and upright_count < job.cartons_by_weight() {
    // These searches get the sides in one order, so the order that they came in can't matter.
    laid = best_laid(job.with_long_sides_first()).load
    if laid.count() > upright_count { best = laid }
  }

  Answer { load: search.suited_to(job, best), upright_count }
}

type Finding { load: Load, rank: Rank }
  claim @rank.measures(@load)

fn best_laid(job: Job) -> Finding {
  claim rules.is_same_pallet(job.pallet, result.load.job.pallet)

  ways = job.allowed_ways().filter(way => way != :upright)
  var findings = parallel.filled_by(ways.size, at => one_way(job, ways[at]))
  winner = findings.find_max_by(finding => finding.rank) else panic("the job allows laying")
  findings.remove(winner)
}

fn one_way(job: Job, way: Way) -> Finding {
  layers = search.best_load(job.retyped(way)).layers
  ways = List.filled(layers.size, way)
  load = inspection.inspect(job, layers, ways) catch _ {
    panic("a retyped job's load is safe that way up")
  }

  Finding { rank: Rank.of(load), load }
}
