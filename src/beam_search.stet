// The beam search, which builds stacks from the catalog one layer at a time, and keeps the most
// promising ones at each level. It finds what the pattern search and the mixed search miss by
// trying few layers, and by planning them anew for each deck and overhang.
import ./beam { Beam, Promise, Stack }
import ./catalog { Catalog }
import ./footing { Footing }
import ./geometry { Layer }
import ./inspection { Load }
import ./job { Job, Way }
import ./merit { Rank }
import ./patterns
import ./topping

// The search stops after about this many looks at a pair of cartons, or up to three times as many
// if a layer has hundreds.
const usual_effort = 70_000_000

// The last of the effort is kept for finishing the stacks in columns.
const finishing_effort = 10_000_000

// About how many looks it takes to rank a carton of a new top layer, and to inspect a carton.
const ranking_effort_per_carton = 20
const inspecting_effort_per_carton = 100

// A job with room for more layers than this isn't searched.
const max_layers = 200

const max_width = 256

// A layer isn't watched if it could bear this many times all that might go on it.
const ample_strength = 3

// The layers for one way up, with the job as it's retyped for that way.
data Stock { way: Way, job: Job, catalog: Catalog }

fn Stock.new(job: Job, way: Way) -> Stock {
  retyped = job.retyped(way).with_long_sides_first()
  Stock { way, job: retyped, catalog: Catalog(retyped) }
}

// Returns the most cartons that could rest on a layer of `size`.
fn Stock.bearing(self, size: Int) -> Int { size * @job.carton.crush_limit / @job.carton.weight }

fn Stock.most_within(self, height: Int) -> Int {
  densest = @catalog.densest()
  min(densest * (height / @job.carton.height), densest + @bearing(densest))
}

// At best, `most` more cartons go on a layer: `layers` more the same way up, and then `beyond`.
data Outlook { most: Int, layers: Int, beyond: Int = 0 }

fn Stock.outlook(self, height: Int) -> Outlook {
  Outlook { most: @most_within(height), layers: height / @job.carton.height }
}

// Returns none if there's no room for a layer of `upper`.
fn Stock.outlook_under(self, upper: Stock, height: Int) -> Outlook? {
  var best: Outlook? = none
  for own in 0..=height - upper.job.carton.height by @job.carton.height {
    beyond = upper.most_within(height - own)
    most = @most_within(own) + beyond
    if most > (best?.most else -1) { best = Outlook { ..@outlook(own), most, beyond } }
  }

  best
}

type Builder {
  best: Load,
  least: Int,  // a stack is dropped once it can't hold this many
  effort_left: Int,
  wants_columns: Bool = false,  // whether the upper layers have to reach `least` in plain columns
  width: Size = 1,
  was_narrow: Bool = false,  // whether a wider beam would have kept more stacks
}

// Returns a load that holds more than `to_beat`, if it finds one. If the two ways differ, the load
// has layers of the first under layers of the second.
pub fn fuller_load(job: Job, lower: Way, upper: Way, to_beat: Int) -> Load? {
  require job.pallet.length >= job.pallet.width
  claim if result is some(load) { load.job == job and load.count() > to_beat }

  empty = inspection.inspect(job, [], []) catch _ { panic("an empty load is safe") }
  is_tall = [lower, upper].any(way => job.retyped(way).layers_by_height() > max_layers)
  if is_tall or to_beat >= job.most_cartons() { return none }
  below = Stock(job, lower)
  above: Stock? = if upper == lower { none } else { Stock(job, upper) }
  densest = max(below.catalog.densest(), above?.catalog.densest() else 0)
  effort = usual_effort / 100 * densest.clamp(100, 300)
  var builder = Builder { best: empty, least: to_beat + 1, effort_left: effort }

  // Few pairs of layers fit each other, so half of the effort may go to trying very many of them.
  if upper != lower {
    builder.wants_columns = true
    builder.effort_left -= effort / 2
    builder.widen(below, above)
    builder.wants_columns = false
    builder.effort_left += effort / 2
  }

  builder.widen(below, above)
  if builder.best.count() > to_beat { builder.best } else { none }
}

// Searches again and again, each time with as wide a beam as there seems to be the effort for.
fn Builder.widen(edit self, lower: Stock, upper: Stock?) {
  @width = 1
  loop {
    before = @effort_left
    @was_narrow = false
    if upper is some(above) {
      @climb_both(lower, above)
    } else {
      @climb([@deck(lower)], lower, @best.job.headroom())
    }

    if not @was_narrow { return }
    affordable = @width * (@effort_left - finishing_effort) / (before - @effort_left)
    wider = min(affordable, min(16 * @width, max_width))
    if wider <= @width { return }
    @width = wider
  }
}

fn Builder.deck(self, stock: Stock) -> Frozen<Stack> {
  Frozen.of(Stack {
    below: none,
    top: Footing.deck(@best.job),
    way: stock.way,
    count: 0,
    most: @best.job.most_cartons(),
    is_full: false,
    promise: Promise { estimate: 0 },
  })
}

// Fills `height` with layers from one stock.
fn Builder.climb(edit self, bases: [Frozen<Stack>], stock: Stock, height: Int) {
  var stacks = copy bases, left = height - stock.job.carton.height
  while left >= 0 and not stacks.is_empty() {
    stacks = @grow(stacks, stock, stock.outlook(left))
    @keep_best(stacks)
    left -= stock.job.carton.height
  }
}

// Changes to the upper way after each number of lower layers.
fn Builder.climb_both(edit self, lower: Stock, upper: Stock) {
  var stacks: List<Frozen<Stack>> = [@deck(lower)], left: Int = @best.job.headroom()
  while @effort_left > finishing_effort {
    left -= lower.job.carton.height
    stacks = @grow(stacks, lower, lower.outlook_under(upper, left) else return)
    @climb(stacks, upper, left)
  }
}

// Returns the most promising stacks that have one more layer. Those that repeat their top layer
// have a beam of their own, so that they don't crowd out the new layers that may lead further.
fn Builder.grow(
  edit self,
  stacks: [Frozen<Stack>],
  stock: Stock,
  ahead: Outlook,
) -> List<Frozen<Stack>> {
  is_bottom = stacks.any(stack => stack.count == 0)
  var columns = Beam(2 * @width, 0)
  for stack in stacks {
    if is_bottom or stack.way != stock.way { continue }
    columns.offer(@stacked(stack, stock, stack.top.layer, 1, ahead) else continue)
  }

  width = if is_bottom { 2 * @width } else { @width }
  var changed = Beam(width, if @wants_columns and ahead.beyond == 0 { @least } else { 0 })
  for stack in stacks { @try_layers(stack, stock, ahead, columns, edit changed) }

  var grown = changed.best()
  if grown.size == width { @was_narrow = true }
  grown = columns.best() + grown
  grown.sort_with((a, b) => a.promise > b.promise)
  grown
}

// Offers `changed` the stack with each layer on it that may be worth having.
fn Builder.try_layers(
  edit self,
  stack: Frozen<Stack>,
  stock: Stock,
  ahead: Outlook,
  columns: Beam,
  edit changed: Beam,
) {
  // A stack that could go on in columns only changes for a larger layer, and as early as it can.
  is_same_way = stack.count > 0 and stack.way == stock.way
  must_widen = is_same_way and not stack.is_full
  if must_widen and stack.below?.top.layer == stack.top.layer { return }
  if is_same_way and stack.is_full {
    for pattern in topping.straddling(stock.job, stack.top.layer) {
      next = @stacked(stack, stock, pattern, 1, ahead) else continue
      if not columns.covers(next) { changed.offer(next) }
    }
  }

  outline = patterns.outline(stack.top.layer)
  growth = patterns.most_growth(stock.job)
  for entry in if stack.count == 0 { stock.catalog.bottoms } else { stock.catalog.uppers } {
    @effort_left -= 1

    // A layer that's too wide loses a whole edge, which only suits one that's partial anyway.
    excess = max(entry.outline.length - outline.length, entry.outline.width - outline.width)
    if excess > growth and not stack.is_full { continue }

    // The layers only get smaller, so once one has too few cartons, the rest do too.
    to_beat = changed.to_beat.estimate
    to_promise = (to_beat - stack.count - ahead.beyond).ceil_div(ahead.layers + 1)
    least = max(to_promise, if must_widen { stack.top.layer.size + 1 } else { 1 })
    is_hopeless = stack.most < max(@least, to_beat)
      or entry.layer.size < max(least, @least - stack.count - ahead.most)
    if is_hopeless or @effort_left <= finishing_effort { return }
    next = @stacked(stack, stock, entry.layer, least, ahead) else continue
    if next.promise > changed.to_beat and not columns.covers(next) { changed.offer(next) }
  }
}

// Returns the stack with what it can take of `pattern`. It's none if that's fewer than `least`, or
// if the stack could then never hold enough.
fn Builder.stacked(
  edit self,
  stack: Frozen<Stack>,
  stock: Stock,
  pattern: Layer,
  least: Int,
  ahead: Outlook,
) -> Stack? {
  needed = max(least, @least - stack.count - ahead.most)
  room = stack.most - stack.count
  if needed > room { return none }
  var top = try stack.top.with_layer(stock.job, pattern, needed, edit @effort_left)
  if top.layer.size > room {
    central = geometry.most_central(stock.job, top.layer, room)
    top = try stack.top.with_layer(stock.job, central, 1, edit @effort_left)
  }

  size = top.layer.size
  count = stack.count + size
  most = min(stack.most, count + min(ahead.most, stock.bearing(size)))
  if most < @least { return none }

  // The lowest layer of each way carries the most.
  is_lowest = stack.count == 0 or stack.way != stock.way
  if is_lowest and stock.bearing(size) < ample_strength * ahead.most { top.watch(stock.job) }
  @effort_left -= size * ranking_effort_per_carton
  in_columns = size * ahead.layers + ahead.beyond
  strength = top.strength(in_columns + size)

  // A wide layer can support a wider one. If strength is the limit, a compact one is better, and
  // it's also the one that a smaller deck would have.
  outline = patterns.outline(top.layer)
  area = outline.length * outline.width
  promise = Promise {
    estimate: min(most, count + min(in_columns, strength)),
    count,
    shape: if strength >= in_columns { area } else { -area },
  }

  Stack { below: stack, top, way: stock.way, count, most, is_full: strength < size, promise }
}

// Inspects the stacks that hold enough, the fullest and most compact first, until one is safe.
fn Builder.keep_best(edit self, stacks: [Frozen<Stack>]) {
  claim @best.job == (old @best).job

  enough = stacks.filter(stack => stack.count >= @least)
  for stack in enough.sorted_by(stack => (-stack.count, stack.promise.shape.abs())) {
    (layers, ways) = stack.layers()
    @effort_left -= stack.count * inspecting_effort_per_carton
    load = inspection.inspect(@best.job, layers, ways) catch _ { continue }
    if Rank.of(load) > Rank.of(@best) { @best = load }
    @least = stack.count
    return
  }
}
