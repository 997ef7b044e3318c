// The pattern search, which stacks a few dense layers of upright cartons that are planned for the
// deck. It starts from the best plain grid, and only gives up a load for a better one that has
// passed inspection.
part proofs/pattern_search

import parallel
import ./contacts
import ./geometry { Layer }
import ./grid
import ./inspection { Load, carton_count }
import ./job { Job }
import ./merit { Merit }
import ./patterns
import ./rules
import ./stacking
import ./topping
import ./turning

// Each stage of the search stops after about this many looks at a pair of cartons. Counting work
// instead of time gives the same answer on every machine.
const effort_per_stage = 40_000_000

// How many of the densest patterns are tried as the bottom layer under other patterns.
const varied_bottoms = 16

// How many of them are stacked in columns to be given a different top layer.
const topped_bottoms = 8

type Search { job: Job, best: Load, best_merit: Merit, effort_left: Int = 0 }
  claim @best.job == @job and @best.is_upright()
  claim @best_merit.measures(@job, @best.layers)
  claim rules.matches_grids(@job, rules.total_cartons(@best.layers))

// A search breaks ties and spends its effort by which side comes first. So there's one for each
// order of the sides, and the best is kept. In a tie, that's the one for the job as it was given.
pub fn planned_load(job: Job) -> Load {
  claim result.job == job and result.is_upright()
  claim rules.matches_grids(job, rules.total_cartons(result.layers))
  claim best_search(job) returns _ and has_figures(result, best_search(job).best_merit)

  turning.suited_to(job, best_search(job).best)
}

spec fn has_figures(load: Load, merit: Merit) -> Bool {
  rules.total_cartons(load.layers) == merit.count
    and load.layers.size == -merit.lowness
    and rules.most_overhang(load.job, load.layers) == -merit.tidiness
}

fn best_search(job: Job) -> Search {
  claim rules.is_same_job(job, result.job)
  claim rules.matches_grids(job, result.best_merit.count)
  claim Search.run(result.job) returns _ and Search.run(result.job).best_merit == result.best_merit
  claim every order in job.in_each_order() {
    Search.run(order) returns _ and Search.run(order).best_merit <= result.best_merit
  }

  orders = job.in_each_order()
  var searches = parallel.filled_by(orders.size, at => Search.run(orders[at]))
  winner = searches.find_max_by(search => search.best_merit) else panic("a job has an order")

  // The search for the job as it was given matches its plain grids, so the winner does too.
  prove searches[0].job == job and searches[0].best_merit.count <= searches[winner].best_merit.count
  searches.remove(winner)
}

pub proof fn order_of_sides_is_ignored(a: Job, b: Job) {
  require rules.is_same_job(a, b)

  claim if planned_load(a) returns first {
    if planned_load(b) returns second { turning.have_same_figures(first, second) }
  }

  winners_tie(a, b)
}

fn Search.run(job: Job) -> Search {
  claim result.job == job

  plain = inspection.inspect_upright(job, grid.best_stack(job)) catch _ {
    prove false  // No job gets here, since the best plain grid always passes.
    panic("a plain grid is valid")
  }

  var search = Search { job, best_merit: Merit.of(job, plain.layers), best: plain }

  // One carton in the middle of the deck is a plain grid, so if there's none, nothing fits.
  if search.best.count() == 0 { return search }

  candidates = patterns.candidates(job)
  search.try_each(candidates, pattern => stacking.columns(job, pattern))
  search.try_mirrored(candidates)
  uppers = patterns.uppers(job, candidates)
  search.try_varied(candidates.first_items(varied_bottoms), uppers)
  search.try_toppings(candidates.first_items(topped_bottoms), uppers)
  search
}

fn Search.try_mirrored(edit self, candidates: [Layer]) {
  job = @job
  var pairs = List<(Size, Layer)>()
  for at, pattern in candidates {
    for image in patterns.mirror_images(job, pattern) { pairs.push((at, image)) }
  }

  @try_each(pairs, ((at, image)) => stacking.alternating(job, candidates[at], image))
}

fn Search.try_varied(edit self, bottoms: [Layer], uppers: [Layer]) {
  job = @job
  @try_each(bottoms, bottom => stacking.widening(job, bottom, uppers))
  var pairs = List<(Size, Size)>()
  for bottom in 0..bottoms.size {
    for upper in 0..uppers.size { pairs.push((bottom, upper)) }
  }

  @try_each(pairs, ((bottom, upper)) => stacking.alternating(job, bottoms[bottom], uppers[upper]))
}

// Puts a different layer on the best stack and on columns, both above the top one and in its place.
fn Search.try_toppings(edit self, bottoms: [Layer], uppers: [Layer]) {
  @effort_left = effort_per_stage
  @top_off(copy @best.layers, uppers)
  for bottom in bottoms {
    if @effort_left <= 0 { break }
    columns = stacking.columns(@job, bottom)
    @top_off(columns, uppers)
    @top_off(columns.first_items(max(columns.size - 1, 0)), uppers)
  }

  // A partial layer may have the strength for a smaller one, and so on.
  @effort_left = effort_per_stage
  while @effort_left > 0 {
    count = @best.count()
    @top_off(copy @best.layers, uppers)
    if @best.count() == count { break }
  }
}

fn Search.top_off(edit self, body: [Layer], uppers: [Layer]) {
  top = body.last() else return
  if body.size == @job.layers_by_height() or @best.count() == @job.most_cartons() { return }
  load = inspection.inspect_upright(@job, copy body) catch _ { return }
  for pattern in topping.straddling(@job, top) + uppers {
    if @effort_left <= 0 { break }
    if load.count() + pattern.size <= @best.count() { continue }
    @effort_left -= load.count() + contacts.effort_to_find(@job, [pattern])
    layer = topping.partial_layer(load, :upright, pattern, edit @effort_left)
    if load.count() + layer.size > @best.count() { @offer(body + [layer]) }
  }
}

// Runs one stage, which offers a stack for each of `choices` until its effort is spent.
fn Search.try_each<T>(edit self, choices: [T], build: fn(T) -> List<Layer>) {
  @effort_left = effort_per_stage
  for choice in choices {
    if @effort_left <= 0 { break }
    @offer(build(choice))
  }
}

// Keeps the stack if it's the best so far and is safe. If it's rejected, it may pass with fewer
// layers.
fn Search.offer(edit self, layers: [Layer]) {
  claim @best == old @best or rules.is_better(@job, @best.layers, (old @best).layers)
  claim if inspection.is_acceptable_upright(@job, layers) {
    not rules.is_better(@job, layers, @best.layers)
  }

  @effort_left -= contacts.effort_to_find(@job, layers)
  stacking.try_heights(1, layers.size, height => @settle(layers[..height]))
}

// Keeps the stack if it's the best so far. Returns false if it would have been, but isn't safe.
fn Search.settle(edit self, layers: [Layer]) -> Bool {
  claim @job == old @job
  claim @best == old @best or rules.is_better(@job, @best.layers, (old @best).layers)
  claim if inspection.is_acceptable_upright(@job, layers) {
    result and not rules.is_better(@job, layers, @best.layers)
  }

  if carton_count(layers) < @best.count() { return true }
  @effort_left -= contacts.effort_to_find(@job, layers)
  merit = Merit.of(@job, layers)
  if merit <= @best_merit { return true }
  @best = inspection.inspect_upright(@job, copy layers) catch _ { return false }
  @best_merit = merit
  true
}
