// The beam search, which builds stacks from the catalog one layer at a time, and keeps the most
// promising ones at each level. It finds what the pattern search and the mixed search miss by
// trying few layers, and by planning them anew for each deck and overhang.
import ./beam { Promise, Stack }
import ./catalog { Catalog }
import ./footing { Footing }
import ./inspection { Load }
import ./job { Job, Way }
import ./level { Level, Pass, finishing_effort }
import ./merit { Rank }
import ./stock { Stock }

// The search stops after about this many looks at a pair of cartons, or up to three times as many
// if a layer has hundreds.
const usual_effort = 70_000_000

// About how many looks it takes to inspect a carton.
const inspecting_effort_per_carton = 100

// A job with room for more layers than this isn't searched.
const max_layers = 200

// A beam keeps all of its stacks in memory, and a wider one than this seldom finds more.
const max_width = 256

// A pass's cost is guessed from the one before, and a pass that runs out of effort has to finish in
// columns. So a pass is at most this many times as wide as the last. Small steps would spend the
// effort on narrow passes, and this one reaches `max_width` in two.
const max_widening = 16

type Builder {
  best: Load,
  target: Int,  // a stack is dropped once it can't hold this many cartons
  effort_left: Int = 0,
}

// Returns a load that holds more than `to_beat`, if it finds one. If the two ways differ, the load
// has layers of the first under layers of the second.
pub fn fuller_load(job: Job, lower: Way, upper: Way, to_beat: Int) -> Load? {
  require job.pallet.length >= job.pallet.width
  claim if result is some(load) { load.job == job and load.count() > to_beat }

  empty = inspection.inspect(job, [], []) catch _ { panic("an empty load is safe") }
  is_tall = [lower, upper].any(way => job.retyped(way).layers_by_height() > max_layers)
  if is_tall or to_beat >= job.most_cartons() { return none }
  below = Stock(job, lower)
  above: Stock? = if upper == lower { none } else { Stock(job, upper) }
  densest = max(below.catalog.densest(), above?.catalog.densest() else 0)
  effort = usual_effort / 100 * densest.clamp(100, 300)
  var builder = Builder { best: empty, target: to_beat + 1 }

  // Few pairs of layers fit each other, so half of the effort may go to trying very many of them.
  spent = if upper == lower {
    0
  } else {
    builder.widen(below, above, effort / 2, wants_columns: true)
  }

  _ = builder.widen(below, above, effort - spent, wants_columns: false)
  if builder.best.count() > to_beat { builder.best } else { none }
}

// Makes pass after pass, each as wide as there seems to be the effort for. Returns how much of
// `effort` it spent, which may be a little more than all of it.
fn Builder.widen(edit self, lower: Stock, upper: Stock?, effort: Int, wants_columns: Bool) -> Int {
  @effort_left = effort
  var pass = Pass { width: 1, wants_columns }
  loop {
    before = @effort_left
    was_narrow = if upper is some(above) {
      @climb_both(pass, lower, above)
    } else {
      @climb(pass, [@deck(lower)], lower, @best.job.headroom())
    }

    if not was_narrow { break }
    affordable = pass.width * (@effort_left - finishing_effort) / (before - @effort_left)
    wider = min(affordable, min(max_widening * pass.width, max_width))
    if wider <= pass.width { break }
    pass.width = wider
  }

  effort - @effort_left
}

fn Builder.deck(self, stock: Stock) -> Frozen<Stack> {
  Frozen.of(Stack {
    below: none,
    top: Footing.deck(@best.job),
    way: stock.way,
    count: 0,
    most: @best.job.most_cartons(),
    is_full: false,
    promise: Promise { estimate: 0 },
  })
}

// Fills `height` with layers from one stock. Returns whether any beam was narrow.
fn Builder.climb(edit self, pass: Pass, bases: [Frozen<Stack>], stock: Stock, height: Int) -> Bool {
  var stacks = copy bases, left = height - stock.job.carton.height, was_narrow = false
  while left >= 0 and not stacks.is_empty() {
    next = Level { stock, ahead: stock.outlook(left), target: @target }
    grown = next.grow(stacks, pass, edit @effort_left)
    was_narrow = was_narrow or grown.was_narrow
    stacks = grown.stacks
    @keep_best(stacks)
    left -= stock.job.carton.height
  }

  was_narrow
}

// Changes to the upper way after each number of lower layers. Returns whether any beam was narrow.
fn Builder.climb_both(edit self, pass: Pass, lower: Stock, upper: Stock) -> Bool {
  var stacks: List<Frozen<Stack>> = [@deck(lower)], left: Int = @best.job.headroom()
  var was_narrow = false
  while @effort_left > finishing_effort {
    left -= lower.job.carton.height
    ahead = lower.outlook_under(upper, left) else break
    next = Level { stock: lower, ahead, target: @target }
    grown = next.grow(stacks, pass, edit @effort_left)
    was_narrow_above = @climb(pass, grown.stacks, upper, left)
    was_narrow = was_narrow or grown.was_narrow or was_narrow_above
    stacks = grown.stacks
  }

  was_narrow
}

// Inspects the stacks that hold enough, the fullest and most compact first, until one is safe.
fn Builder.keep_best(edit self, stacks: [Frozen<Stack>]) {
  claim @best.job == (old @best).job

  enough = stacks.filter(stack => stack.count >= @target)
  for stack in enough.sorted_by(stack => (-stack.count, stack.promise.shape.abs())) {
    (layers, ways) = stack.layers()
    @effort_left -= stack.count * inspecting_effort_per_carton
    load = inspection.inspect(@best.job, layers, ways) catch _ { continue }
    if Rank.of(load) > Rank.of(@best) { @best = load }
    @target = stack.count
    return
  }
}
