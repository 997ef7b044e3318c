// The mixed search, which puts layers of one way up under layers of another. It first lists
// prospects, each with the most that it could hold, and then builds them, the most hopeful first.
import ./contacts { Index }
import ./geometry { Layer, Rect }
import ./grid
import ./inspection { Load, carton_count }
import ./job { Allowance, Job, Margin, Way }
import ./merit { Rank }
import ./patterns
import ./stacking
import ./topping

// Each of the two stages stops after about this many looks at a carton.
const effort_per_stage = 40_000_000

// About how many cartons are looked at to find one base's contacts.
const effort_per_carton = 16

// How many of the densest patterns are tried as the bottom layer.
const max_bottoms = 16

// At how many levels the change of way is tried, for each pair of patterns.
const max_splits = 16

// How many of a pattern's cartons are used to estimate its contacts.
const sampled_cartons = 4

// The most cartons that a prospect could hold, and how many of those would be upright.
type Hope = (Int, Int)

// The first `split` layers of `body`, with columns of `pattern` on them.
data Prospect {
  hope: Hope,
  body: Frozen<List<Layer>>,
  split: Size,
  pattern: Frozen<Layer>,
  joint_effort: Int,
}

type Mixer { job: Job, lower: Way, upper: Way, effort_left: Int = 0 }

// Returns an empty load if it finds none that holds at least `least`.
pub fn two_way_load(job: Job, lower: Way, upper: Way, least: Int) -> Load {
  claim result.job == job

  var mixer = Mixer { job, lower, upper }
  var best = inspection.inspect(job, [], []) catch _ { panic("an empty load is safe") }
  var best_rank = Rank.of(best)
  prospects = mixer.prospects(least)
  mixer.effort_left = effort_per_stage
  for prospect in prospects {
    to_match = (best_rank.count, best_rank.upright)
    if mixer.effort_left <= 0 or prospect.hope < to_match { break }
    load = mixer.build(prospect) else continue
    if load.layers.size == prospect.split or load.count() < max(least, best_rank.count) { continue }
    rank = Rank.of(load)
    if rank > best_rank {
      best = load
      best_rank = rank
    }
  }

  best
}

fn Mixer.prospects(edit self, least: Int) -> List<Prospect> {
  if not @may_fit() { return [] }
  @effort_left = effort_per_stage
  (below, above) = (@job.retyped(@lower), @job.retyped(@upper))
  candidates = patterns.candidates(below)
  wider = patterns.uppers(below, candidates)
  bottoms =
    candidates.first_items(1) + grid.bottom_layers(below) + candidates.first_items(max_bottoms)
  uppers = grid.bottom_layers(above) + patterns.uppers(above, patterns.candidates(above))
  var prospects = List<Prospect>()
  for bottom in Set.of(bottoms) {
    if @effort_left <= 0 { break }
    columns = stacking.columns(below, bottom)
    widening = stacking.widening(below, bottom, wider)
    if widening != columns {
      prospects.append(@prospects_on(Frozen.of(widening), uppers, least))
    }

    prospects.append(@prospects_on(Frozen.of(columns), uppers, least))
  }

  prospects.sort_with((a, b) => a.hope > b.hope)
  prospects
}

// An upper carton needn't have enough support on the deck, since the layer under it may be wider.
fn Mixer.may_fit(self) -> Bool {
  @job.height_of([@lower, @upper]) <= @job.headroom()
    and @job.retyped(@lower).carton.crush_limit > 0
    and grid.best_count(@job.retyped(@lower)) > 0
    and grid.best_count(Job { ..@job.retyped(@upper), min_support: 0 }) > 0
}

fn Mixer.prospects_on(
  edit self,
  body: Frozen<List<Layer>>,
  uppers: [Layer],
  least: Int,
) -> List<Prospect> {
  // The last layer may have been cut short by the weight limit, and then nothing goes on it.
  fullest = body.max_by(layer => layer.size) else return []
  above = @job.retyped(@upper)
  index = Index(fullest)
  var prospects = List<Prospect>(), seen = Set<Layer>()
  for whole in uppers + patterns.grids_over(above, fullest) {
    joint_effort = effort_to_rest(index, whole)
    if joint_effort > @effort_left { continue }
    @effort_left -= joint_effort + body.size * effort_per_carton
    layer = whole.filter(base => above.is_enough_support(index.area_under(base)))
    if layer.is_empty() or seen.has(layer) { continue }
    seen.add(layer)
    pattern = Frozen.of(layer)
    for (hope, split) in @best_splits(body, pattern.size, least) {
      prospects.push(Prospect { hope, body, split, pattern, joint_effort })
    }
  }

  @effort_left -= carton_count(body) * effort_per_carton
  prospects
}

// A thin carton may cross thousands of others, so a few are tried before a whole pattern is.
fn effort_to_rest(below: Index, pattern: [Rect]) -> Int {
  var touched = 0
  for sample in 0..sampled_cartons {
    touched += below.touching(
      pattern[pattern.size * (2 * sample + 1) / (2 * sampled_cartons + 1)]
    ).size
  }

  pattern.size * (effort_per_carton + touched / sampled_cartons)
}

// Returns the most hopeful numbers of the body's layers to keep, under layers of `per_layer`.
fn Mixer.best_splits(self, body: [Layer], per_layer: Int, least: Int) -> List<(Hope, Size)> {
  // The bottom layer carries all of the other cartons.
  carton = @job.retyped(@lower).carton
  by_strength = body[0].size + body[0].size * carton.crush_limit / carton.weight
  most = min(by_strength, @job.most_cartons())
  var splits = List<(Hope, Size)>(), kept = 0
  for level, layer in body {
    kept += layer.size
    count = min(kept + per_layer * grid.column_height(@job_above(level + 1, kept)), most)
    upright = if @lower == :upright { kept } else if @upper == :upright { count - kept } else { 0 }
    if count > kept and count >= least { splits.push(((count, upright), level + 1)) }
  }

  splits.sort_with((a, b) => a.0 > b.0)
  splits.truncate(max_splits)
  splits
}

// Returns the job for the upper way, with this many lower layers and cartons as part of its pallet.
// Its weight limit leaves room for just the cartons that the load may still take.
fn Mixer.job_above(self, layers: Int, cartons: Int) -> Job {
  var above = @job.retyped(@upper)
  above.pallet.deck_height += layers * @job.retyped(@lower).carton.height
  above.pallet.weight_limit = above.pallet.weight + @job.most_cartons() * @job.carton.weight
  above.pallet.weight += cartons * @job.carton.weight
  above
}

// Stacks as many whole upper layers as are safe, and then partial ones. Returns none if the lower
// layers aren't safe by themselves.
fn Mixer.build(edit self, prospect: Prospect) -> Load? {
  claim if result is some(load) { load.job == @job }

  body = prospect.body[..prospect.split]
  above = @job_above(body.size, carton_count(body))
  var load = try @tallest_safe(prospect, body + stacking.pile(above, _ => prospect.pattern))
  while load.layers.size < body.size + grid.column_height(above) and @effort_left > 0 {
    @effort_left -= load.count() + prospect.joint_effort
    layer = topping.partial_layer(load, @upper, prospect.pattern, edit @effort_left)
    if layer.is_empty() { break }
    load = @inspected(prospect, (copy load.layers) + [layer]) else break
  }

  load
}

fn Mixer.tallest_safe(edit self, prospect: Prospect, layers: [Layer]) -> Load? {
  claim if result is some(load) { load.job == @job }

  var tallest: Load? = none
  stacking.try_heights(prospect.split, layers.size, height => {
    tallest = @inspected(prospect, copy layers[..height]) else return false
    true
  })

  tallest
}

fn Mixer.inspected(edit self, prospect: Prospect, take layers: List<Layer>) -> Load? {
  claim if result is some(load) { load.job == @job }

  @effort_left -= carton_count(layers) * effort_per_carton + prospect.joint_effort
  ways = List.filled_by(layers.size, level => if level < prospect.split { @lower } else { @upper })
  inspection.inspect(@job, layers, ways) catch _ { return none }
}
