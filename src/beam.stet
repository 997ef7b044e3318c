// The most promising of the unfinished stacks that have the same number of layers.
import ./footing { Footing }
import ./geometry { Layer }
import ./job { Way }

// Stacks are compared by each field in turn, and more is better.
pub data Promise {
  estimate: Int,  // what the stack would hold if it went on in columns
  count: Int = 0,
  shape: Int = 0,  // the area of the top layer's outline if it should be large, or else minus that
}

pub Promise is Ordered

// The stack at the very bottom is the bare deck.
pub data Stack {
  below: Frozen<Stack>?,
  top: Footing,
  way: Way,
  count: Int,
  most: Int,      // no stack that's built on this one holds more
  is_full: Bool,  // whether another layer like the top one would crush a carton
  promise: Promise,
}

// Returns the layers and their ways up, from the bottom.
pub fn Stack.layers(self) -> (List<Layer>, List<Way>) {
  below = @below else return ([], [])
  (layers, ways) = below.layers()
  (layers + [@top.layer], ways + [@way])
}

// It keeps one stack for each top layer, since the same layers can go on all that share one.
pub type Beam {
  width: Size,
  pub readonly to_beat: Promise,
  stacks: Map<Layer, Frozen<Stack>> = Map(),
}

pub fn Beam.new(width: Size, least_estimate: Int) -> Beam {
  require width > 0

  Beam { width, to_beat: Promise { estimate: least_estimate } }
}

// Returns whether it has a stack with the same top layer that's at least as promising.
pub fn Beam.covers(self, stack: Stack) -> Bool {
  @stacks.get(stack.top.layer) is some(rival) and rival.promise >= stack.promise
}

pub fn Beam.offer(edit self, take stack: Stack) {
  if stack.promise <= @to_beat or @covers(stack) { return }
  layer = copy stack.top.layer
  @stacks[layer] = Frozen.of(stack)

  // Trimming takes a sort, so it waits until there are twice as many as are wanted.
  if @stacks.size < 2 * @width { return }
  kept = @best()
  @to_beat = kept[@width - 1].promise
  @stacks = Map.of(kept, each => (each.top.layer, each))
}

// Returns as many stacks as the beam is wide, the most promising first.
pub fn Beam.best(self) -> List<Frozen<Stack>> {
  var ranked = @stacks.values()
  ranked.sort_with((a, b) => a.promise > b.promise)
  ranked.truncate(@width)
  ranked
}
