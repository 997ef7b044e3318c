// One step of the beam search, which puts another layer on each of a few stacks and keeps the most
// promising results.
import ./beam { Beam, Promise, Stack }
import ./footing { Footing }
import ./geometry { Layer }
import ./patterns
import ./stock { Outlook, Stock }
import ./topping

// The last of the effort is kept for finishing the stacks in columns.
pub const finishing_effort = 10_000_000

// About how many looks at a pair of cartons it takes to rank a carton of a new top layer.
const ranking_effort_per_carton = 20

// A layer isn't watched if it could bear this many times all that might go on it.
const ample_strength = 3

// The settings for one climb from the deck to the height limit.
pub data Pass {
  width: Size,          // how many stacks a beam keeps
  wants_columns: Bool,  // whether the upper layers have to reach the target in plain columns
}

pub data Level {
  stock: read Stock,  // where its layers come from
  ahead: Outlook,     // what may go on top of them
  target: Int,        // a stack is dropped once it can't hold this many cartons in all
}

// `was_narrow` says that a wider beam might have kept more stacks.
pub data Grown { stacks: List<Frozen<Stack>>, was_narrow: Bool }

// Returns the most promising stacks that have one more layer. Those that repeat their top layer
// have a beam of their own, so that they don't crowd out the new layers that may lead further.
pub fn Level.grow(self, stacks: [Frozen<Stack>], pass: Pass, edit effort_left: Int) -> Grown {
  // This beam is doubled because it takes over the stacks of both beams of the level below.
  var columns = Beam(2 * pass.width, 0)
  for stack in stacks {
    if not @continues(stack) { continue }
    columns.offer(@stacked(stack, stack.top.layer, 1, edit effort_left) else continue)
  }

  // There are no columns on the bare deck, so there the new layers get the doubled beam.
  is_bottom = stacks.any(stack => stack.count == 0)
  width = if is_bottom { 2 * pass.width } else { pass.width }
  var changed = Beam(width, if pass.wants_columns and @ahead.beyond == 0 { @target } else { 0 })
  for stack in stacks {
    @try_straddling(stack, columns, edit changed, edit effort_left)
    @try_catalog(stack, columns, edit changed, edit effort_left)
  }

  kept = changed.best()
  was_narrow = kept.size == width
  var grown = columns.best() + kept
  grown.sort_with((a, b) => a.promise > b.promise)
  Grown { stacks: grown, was_narrow }
}

// Returns whether the stack has a top layer that's the same way up as this level.
fn Level.continues(self, stack: Stack) -> Bool { stack.count > 0 and stack.way == @stock.way }

// Columns that can't take another whole layer may have the strength for one that straddles them.
fn Level.try_straddling(
  self,
  stack: Frozen<Stack>,
  columns: Beam,
  edit changed: Beam,
  edit effort_left: Int,
) {
  if not (@continues(stack) and stack.is_full) { return }
  for pattern in topping.straddling(@stock.job, stack.top.layer) {
    next = @stacked(stack, pattern, 1, edit effort_left) else continue
    if not columns.covers(next) { changed.offer(next) }
  }
}

// Offers `changed` the stack with each of the catalog's layers on it that may be worth having.
fn Level.try_catalog(
  self,
  stack: Frozen<Stack>,
  columns: Beam,
  edit changed: Beam,
  edit effort_left: Int,
) {
  // A stack that could go on in columns only changes for a larger layer, and as early as it can.
  must_widen = @continues(stack) and not stack.is_full
  if must_widen and stack.below?.top.layer == stack.top.layer { return }
  size_to_change = if must_widen { stack.top.layer.size + 1 } else { 1 }
  useful_size = max(size_to_change, @size_to_reach_target(stack))

  outline = patterns.outline(stack.top.layer)
  growth = patterns.most_growth(@stock.job)
  for entry in if stack.count == 0 { @stock.catalog.bottoms } else { @stock.catalog.uppers } {
    effort_left -= 1

    // A layer that's too wide loses a whole edge, which only suits one that's partial anyway.
    excess = max(entry.outline.length - outline.length, entry.outline.width - outline.width)
    if excess > growth and not stack.is_full { continue }

    // The layers only get smaller, so once one has too few cartons, the rest do too.
    estimate = changed.to_beat.estimate
    min_size = max(useful_size, @size_to_promise(stack, estimate))
    is_hopeless = stack.most < max(@target, estimate) or entry.layer.size < min_size
    if is_hopeless or effort_left <= finishing_effort { return }
    next = @stacked(stack, entry.layer, min_size, edit effort_left) else continue
    if next.promise > changed.to_beat and not columns.covers(next) { changed.offer(next) }
  }
}

// Returns how many cartons a new layer needs, even if all goes well above it.
fn Level.size_to_reach_target(self, stack: Stack) -> Int { @target - stack.count - @ahead.most }

// Returns how many cartons a new layer needs for columns of it to bring the stack to `estimate`.
fn Level.size_to_promise(self, stack: Stack, estimate: Int) -> Int {
  (estimate - stack.count - @ahead.beyond).ceil_div(@ahead.layers + 1)
}

// Returns the stack with what it can take of `pattern`. It's none if that's under `min_size`, or if
// the stack could then never reach the target.
fn Level.stacked(
  self,
  stack: Frozen<Stack>,
  pattern: Layer,
  min_size: Int,
  edit effort_left: Int,
) -> Stack? {
  var top = try @next_top(stack, pattern, min_size, edit effort_left)
  bearing = @stock.bearing(top.layer.size)
  most = min(stack.most, stack.count + top.layer.size + min(@ahead.most, bearing))
  if most < @target { return none }

  // The lowest layer of each way carries the most.
  if not @continues(stack) and bearing < ample_strength * @ahead.most { top.watch(@stock.job) }
  effort_left -= top.layer.size * ranking_effort_per_carton
  @ranked(stack, top, most)
}

// Puts on the cartons of `pattern` that keep the rules, or the most central of them if the stack
// has no room for them all.
fn Level.next_top(
  self,
  stack: Stack,
  pattern: Layer,
  min_size: Int,
  edit effort_left: Int,
) -> Footing? {
  needed = max(min_size, @size_to_reach_target(stack))
  room = stack.most - stack.count
  if needed > room { return none }
  top = try stack.top.with_layer(@stock.job, pattern, needed, edit effort_left)
  if top.layer.size <= room { return top }
  central = geometry.most_central(@stock.job, top.layer, room)
  stack.top.with_layer(@stock.job, central, 1, edit effort_left)
}

// Returns the stack that has `top` on `below`, with how promising it is.
fn Level.ranked(self, below: Frozen<Stack>, take top: Footing, most: Int) -> Stack {
  size = top.layer.size
  count = below.count + size
  in_columns = size * @ahead.layers + @ahead.beyond
  strength = top.strength(in_columns + size)

  // A wide layer can support a wider one. If strength is the limit, a compact one is better, and
  // it's also the one that a smaller deck would have.
  outline = patterns.outline(top.layer)
  area = outline.length * outline.width
  promise = Promise {
    estimate: min(most, count + min(in_columns, strength)),
    count,
    shape: if strength >= in_columns { area } else { -area },
  }

  Stack { below, top, way: @stock.way, count, most, is_full: strength < size, promise }
}
