// Looks for the best load. It starts from the best plain grid, and only gives up a load for a
// better one that has passed inspection.
import ./geometry { Layer }
import ./grid
import ./inspection { Load, carton_count }
import ./job { Job }
import ./patterns
import ./stacking

// Each stage of the search stops after about this many looks at a pair of cartons. Counting work
// instead of time gives the same answer on every machine.
const effort_per_stage = 20_000_000

type Search { job: Job, best: Load, best_merit: Merit, effort_left: Int = 0 }

// Loads are compared by these in turn, and more is better.
data Merit { count: Int, lowness: Int, tidiness: Int }

Merit is Ordered

fn merit(job: Job, layers: [Layer]) -> Merit {
  var overhang = 0
  for layer in layers { overhang = max(overhang, geometry.most_overhang(job, layer)) }
  Merit { count: carton_count(layers), lowness: -layers.size, tidiness: -overhang }
}

pub fn best_load(job: Job) -> Load {
  plain = inspection.inspect(job, grid.best_stack(job)) catch _ { panic("a plain grid is valid") }
  var search = Search { job, best_merit: merit(job, plain.layers), best: plain }
  candidates = patterns.candidates(job)
  search.try_each(candidates, pattern => stacking.columns(job, pattern))
  search.best
}

// Runs one stage, which offers a stack for each of `choices` until its effort is spent.
fn Search.try_each<T>(edit self, choices: [T], build: fn(T) -> List<Layer>) {
  @effort_left = effort_per_stage
  for choice in choices {
    if @effort_left <= 0 { break }
    @offer(build(choice))
  }
}

fn Search.offer(edit self, take layers: List<Layer>) {
  @effort_left -= effort_to_inspect(layers)
  offered = merit(@job, layers)
  if offered <= @best_merit { return }
  @best = inspection.inspect(@job, layers) catch _ { return }
  @best_merit = offered
}

fn effort_to_inspect(layers: [Layer]) -> Int {
  layers.sum(layer => layer.size * (layer.size.isqrt() + 4))
}
