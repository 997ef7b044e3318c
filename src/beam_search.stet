// The beam search, which builds stacks from the catalog one layer at a time, and keeps the most
// promising ones at each level. It finds what the pattern search and the mixed search miss by
// trying few layers, and by planning them anew for each deck and overhang.
import ./beam { Beam, Promise, Stack }
import ./catalog { Catalog }
import ./footing { Footing }
import ./geometry { Layer }
import ./inspection { Load }
import ./job { Job, Way }
import ./merit { Rank }
import ./patterns
import ./stock { Outlook, Stock }
import ./topping

// The search stops after about this many looks at a pair of cartons, or up to three times as many
// if a layer has hundreds.
const usual_effort = 70_000_000

// The last of the effort is kept for finishing the stacks in columns.
const finishing_effort = 10_000_000

// About how many looks it takes to rank a carton of a new top layer, and to inspect a carton.
const ranking_effort_per_carton = 20
const inspecting_effort_per_carton = 100

// A job with room for more layers than this isn't searched.
const max_layers = 200

const max_width = 256

// A layer isn't watched if it could bear this many times all that might go on it.
const ample_strength = 3

type Builder {
  best: Load,
  target: Int,  // a stack is dropped once it can't hold this many cartons
  effort_left: Int = 0,
}

// One climb from the deck to the height limit.
data Pass {
  width: Size,          // how many stacks a beam keeps
  wants_columns: Bool,  // whether the upper layers have to reach the target in plain columns
}

// `was_narrow` says that a wider beam might have kept more stacks.
data Grown { stacks: List<Frozen<Stack>>, was_narrow: Bool }

// Returns a load that holds more than `to_beat`, if it finds one. If the two ways differ, the load
// has layers of the first under layers of the second.
pub fn fuller_load(job: Job, lower: Way, upper: Way, to_beat: Int) -> Load? {
  require job.pallet.length >= job.pallet.width
  claim if result is some(load) { load.job == job and load.count() > to_beat }

  empty = inspection.inspect(job, [], []) catch _ { panic("an empty load is safe") }
  is_tall = [lower, upper].any(way => job.retyped(way).layers_by_height() > max_layers)
  if is_tall or to_beat >= job.most_cartons() { return none }
  below = Stock(job, lower)
  above: Stock? = if upper == lower { none } else { Stock(job, upper) }
  densest = max(below.catalog.densest(), above?.catalog.densest() else 0)
  effort = usual_effort / 100 * densest.clamp(100, 300)
  var builder = Builder { best: empty, target: to_beat + 1 }

  // Few pairs of layers fit each other, so half of the effort may go to trying very many of them.
  spent = if upper == lower {
    0
  } else {
    builder.widen(below, above, effort / 2, wants_columns: true)
  }

  _ = builder.widen(below, above, effort - spent, wants_columns: false)
  if builder.best.count() > to_beat { builder.best } else { none }
}

// Makes pass after pass, each as wide as there seems to be the effort for. Returns how much of
// `effort` it spent, which may be a little more than all of it.
fn Builder.widen(edit self, lower: Stock, upper: Stock?, effort: Int, wants_columns: Bool) -> Int {
  @effort_left = effort
  var pass = Pass { width: 1, wants_columns }
  loop {
    before = @effort_left
    was_narrow = if upper is some(above) {
      @climb_both(pass, lower, above)
    } else {
      @climb(pass, [@deck(lower)], lower, @best.job.headroom())
    }

    if not was_narrow { break }
    affordable = pass.width * (@effort_left - finishing_effort) / (before - @effort_left)
    wider = min(affordable, min(16 * pass.width, max_width))
    if wider <= pass.width { break }
    pass.width = wider
  }

  effort - @effort_left
}

fn Builder.deck(self, stock: Stock) -> Frozen<Stack> {
  Frozen.of(Stack {
    below: none,
    top: Footing.deck(@best.job),
    way: stock.way,
    count: 0,
    most: @best.job.most_cartons(),
    is_full: false,
    promise: Promise { estimate: 0 },
  })
}

// Fills `height` with layers from one stock. Returns whether any beam was narrow.
fn Builder.climb(edit self, pass: Pass, bases: [Frozen<Stack>], stock: Stock, height: Int) -> Bool {
  var stacks = copy bases, left = height - stock.job.carton.height, was_narrow = false
  while left >= 0 and not stacks.is_empty() {
    grown = @grow(pass, stacks, stock, stock.outlook(left))
    was_narrow = was_narrow or grown.was_narrow
    stacks = grown.stacks
    @keep_best(stacks)
    left -= stock.job.carton.height
  }

  was_narrow
}

// Changes to the upper way after each number of lower layers. Returns whether any beam was narrow.
fn Builder.climb_both(edit self, pass: Pass, lower: Stock, upper: Stock) -> Bool {
  var stacks: List<Frozen<Stack>> = [@deck(lower)], left: Int = @best.job.headroom()
  var was_narrow = false
  while @effort_left > finishing_effort {
    left -= lower.job.carton.height
    ahead = lower.outlook_under(upper, left) else break
    grown = @grow(pass, stacks, lower, ahead)
    was_narrow_above = @climb(pass, grown.stacks, upper, left)
    was_narrow = was_narrow or grown.was_narrow or was_narrow_above
    stacks = grown.stacks
  }

  was_narrow
}

// Returns the most promising stacks that have one more layer. Those that repeat their top layer
// have a beam of their own, so that they don't crowd out the new layers that may lead further.
fn Builder.grow(
  edit self,
  pass: Pass,
  stacks: [Frozen<Stack>],
  stock: Stock,
  ahead: Outlook,
) -> Grown {
  is_bottom = stacks.any(stack => stack.count == 0)
  var columns = Beam(2 * pass.width, 0)
  for stack in stacks {
    if is_bottom or stack.way != stock.way { continue }
    columns.offer(@stacked(stack, stock, stack.top.layer, 1, ahead) else continue)
  }

  width = if is_bottom { 2 * pass.width } else { pass.width }
  var changed = Beam(width, if pass.wants_columns and ahead.beyond == 0 { @target } else { 0 })
  for stack in stacks { @try_layers(stack, stock, ahead, columns, edit changed) }

  var grown = changed.best()
  was_narrow = grown.size == width
  grown = columns.best() + grown
  grown.sort_with((a, b) => a.promise > b.promise)
  Grown { stacks: grown, was_narrow }
}

// Offers `changed` the stack with each layer on it that may be worth having.
fn Builder.try_layers(
  edit self,
  stack: Frozen<Stack>,
  stock: Stock,
  ahead: Outlook,
  columns: Beam,
  edit changed: Beam,
) {
  // A stack that could go on in columns only changes for a larger layer, and as early as it can.
  is_same_way = stack.count > 0 and stack.way == stock.way
  must_widen = is_same_way and not stack.is_full
  if must_widen and stack.below?.top.layer == stack.top.layer { return }
  if is_same_way and stack.is_full {
    for pattern in topping.straddling(stock.job, stack.top.layer) {
      next = @stacked(stack, stock, pattern, 1, ahead) else continue
      if not columns.covers(next) { changed.offer(next) }
    }
  }

  outline = patterns.outline(stack.top.layer)
  growth = patterns.most_growth(stock.job)
  for entry in if stack.count == 0 { stock.catalog.bottoms } else { stock.catalog.uppers } {
    @effort_left -= 1

    // A layer that's too wide loses a whole edge, which only suits one that's partial anyway.
    excess = max(entry.outline.length - outline.length, entry.outline.width - outline.width)
    if excess > growth and not stack.is_full { continue }

    // The layers only get smaller, so once one has too few cartons, the rest do too.
    to_beat = changed.to_beat.estimate
    to_promise = (to_beat - stack.count - ahead.beyond).ceil_div(ahead.layers + 1)
    least = max(to_promise, if must_widen { stack.top.layer.size + 1 } else { 1 })
    is_hopeless = stack.most < max(@target, to_beat)
      or entry.layer.size < max(least, @target - stack.count - ahead.most)
    if is_hopeless or @effort_left <= finishing_effort { return }
    next = @stacked(stack, stock, entry.layer, least, ahead) else continue
    if next.promise > changed.to_beat and not columns.covers(next) { changed.offer(next) }
  }
}

// Returns the stack with what it can take of `pattern`. It's none if that's fewer than `least`, or
// if the stack could then never hold enough.
fn Builder.stacked(
  edit self,
  stack: Frozen<Stack>,
  stock: Stock,
  pattern: Layer,
  least: Int,
  ahead: Outlook,
) -> Stack? {
  needed = max(least, @target - stack.count - ahead.most)
  room = stack.most - stack.count
  if needed > room { return none }
  var top = try stack.top.with_layer(stock.job, pattern, needed, edit @effort_left)
  if top.layer.size > room {
    central = geometry.most_central(stock.job, top.layer, room)
    top = try stack.top.with_layer(stock.job, central, 1, edit @effort_left)
  }

  size = top.layer.size
  count = stack.count + size
  most = min(stack.most, count + min(ahead.most, stock.bearing(size)))
  if most < @target { return none }

  // The lowest layer of each way carries the most.
  is_lowest = stack.count == 0 or stack.way != stock.way
  if is_lowest and stock.bearing(size) < ample_strength * ahead.most { top.watch(stock.job) }
  @effort_left -= size * ranking_effort_per_carton
  in_columns = size * ahead.layers + ahead.beyond
  strength = top.strength(in_columns + size)

  // A wide layer can support a wider one. If strength is the limit, a compact one is better, and
  // it's also the one that a smaller deck would have.
  outline = patterns.outline(top.layer)
  area = outline.length * outline.width
  promise = Promise {
    estimate: min(most, count + min(in_columns, strength)),
    count,
    shape: if strength >= in_columns { area } else { -area },
  }

  Stack { below: stack, top, way: stock.way, count, most, is_full: strength < size, promise }
}

// Inspects the stacks that hold enough, the fullest and most compact first, until one is safe.
fn Builder.keep_best(edit self, stacks: [Frozen<Stack>]) {
  claim @best.job == (old @best).job

  enough = stacks.filter(stack => stack.count >= @target)
  for stack in enough.sorted_by(stack => (-stack.count, stack.promise.shape.abs())) {
    (layers, ways) = stack.layers()
    @effort_left -= stack.count * inspecting_effort_per_carton
    load = inspection.inspect(@best.job, layers, ways) catch _ { continue }
    if Rank.of(load) > Rank.of(@best) { @best = load }
    @target = stack.count
    return
  }
}
