// The spec's rules in their slowest and plainest form. This calls none of the program's functions.
import big { Integer }
import ./geometry { Layer, Offset, Rect }
import ./job { Job, Way }

data Fraction { numerator: Integer, denominator: Integer }

fn whole(n: Int) -> Fraction {
  Fraction { numerator: Integer.from_int(n), denominator: Integer.from_int(1) }
}

// The sum is in lowest terms, or the fractions of a tall, interlocked stack would be enormous.
fn Fraction.plus(self, other: Fraction) -> Fraction {
  numerator = @numerator.mul(other.denominator).add(other.numerator.mul(@denominator))
  denominator = @denominator.mul(other.denominator)
  common = numerator.magnitude.gcd(denominator.magnitude).to_integer()
  Fraction { numerator: quotient(numerator, common), denominator: quotient(denominator, common) }
}

fn quotient(a: Integer, b: Integer) -> Integer {
  (a.div_rem_floor(b) else panic("a denominator isn't 0")).quotient
}

fn Fraction.scaled(self, up: Int, down: Int) -> Fraction {
  Fraction { numerator: @numerator.mul_int(up), denominator: @denominator.mul_int(down) }
}

fn Fraction.exceeds(self, n: Int) -> Bool { @numerator.compare(@denominator.mul_int(n)) > 0 }

fn Fraction.nearest(self) -> Int {
  rounded = quotient(@numerator.mul_int(2).add(@denominator), @denominator.mul_int(2))
  rounded.to_int() else panic("a load is no more than the weight limit")
}

fn shared_area(a: Rect, b: Rect) -> Int {
  max(0, min(a.x + a.length, b.x + b.length) - max(a.x, b.x))
    * max(0, min(a.y + a.width, b.y + b.width) - max(a.y, b.y))
}

// Returns the job as its owner would retype it for this way up, or none if that isn't allowed.
pub fn retyped(job: Job, way: Way) -> Job? {
  var carton = job.carton
  if way != :upright {
    carton.crush_limit = try if way == :side {
      carton.side_crush_limit
    } else {
      carton.end_crush_limit
    }

    if (carton.length < carton.width) == (way == :side) {
      swap(edit carton.length, edit carton.height)
    } else {
      swap(edit carton.width, edit carton.height)
    }
  }

  carton.side_crush_limit = none
  carton.end_crush_limit = none
  Job { ..job, carton }
}

pub fn layer_jobs(job: Job, ways: [Way]) -> List<Job> {
  ways.map(way => retyped(job, way) else panic("{way} isn't allowed"))
}

fn is_placed_well(job: Job, layer: [Rect], below: [Rect], base: Rect) -> Bool {
  carton = job.carton
  support = below.sum(other => shared_area(base, other))
  [(carton.length, carton.width), (carton.width, carton.length)].has((base.length, base.width))
    and layer.count(other => shared_area(base, other) > 0) == 1
    and base.x >= -job.overhang
    and base.x + base.length <= job.pallet.length + job.overhang
    and base.y >= -job.overhang
    and base.y + base.width <= job.pallet.width + job.overhang
    and support > 0
    and i128(support) * 100_000 >= i128(base.length * base.width) * job.min_support
}

fn exact_loads(job: Job, layers: [Layer]) -> List<List<Fraction>> {
  var carried = layers.map(layer => layer.map(_ => whole(0)))
  for level in reverse 1..layers.size {
    for at, upper in layers[level] {
      passed = carried[level][at].plus(whole(job.carton.weight))
      support = layers[level - 1].sum(lower => shared_area(upper, lower))
      for under, lower in layers[level - 1] {
        contact = shared_area(upper, lower)
        if contact == 0 { continue }
        carried[level - 1][under] = carried[level - 1][under].plus(passed.scaled(contact, support))
      }
    }
  }

  carried
}

fn crushes_a_carton(job: Job, layers: [Layer], ways: [Way]) -> Bool {
  jobs = layer_jobs(job, ways)
  for level, loads in exact_loads(job, layers) {
    if loads.any(load => load.exceeds(jobs[level].carton.crush_limit)) { return true }
  }

  false
}

// Returns whether a carton is over its limit if each share is rounded up to a whole part, of which
// a carton weighs `parts`. Every carton has to be supported.
pub fn crushes_when_rounded_up(job: Job, layers: [Layer], ways: [Way], parts: Int) -> Bool {
  var carried = layers.map(layer => layer.map(_ => 0))
  for level in reverse 1..layers.size {
    for at, upper in layers[level] {
      passed = carried[level][at] + parts
      support = layers[level - 1].sum(lower => shared_area(upper, lower))
      for under, lower in layers[level - 1] {
        carried[level - 1][under] += (passed * shared_area(upper, lower)).ceil_div(support)
      }
    }
  }

  for level, own in layer_jobs(job, ways) {
    limit = own.carton.crush_limit * parts
    if carried[level].any(load => load * job.carton.weight > limit) { return true }
  }

  false
}

// Returns the least and the most that may be printed as each carton's load. They only differ if the
// ten-billionth of a carton that NOTES.md allows at each contact can change the rounding.
pub fn printed_loads(job: Job, layers: [Layer]) -> List<(Int, Int)> {
  var contacts = 0
  for level in 1..layers.size {
    for upper in layers[level] {
      contacts += layers[level - 1].count(lower => shared_area(upper, lower) > 0)
    }
  }

  allowance = whole(job.carton.weight).scaled(contacts, 10_000_000_000)
  exact_loads(job, layers)
    .flat_map(layer => layer.map(load => (load.nearest(), load.plus(allowance).nearest())))
}

// Returns the share of `base` that's supported, in thousandths of a percent and rounded down.
pub fn support_share(job: Job, layers: [Layer], level: Int, base: Rect) -> Int {
  deck = Rect { x: 0, y: 0, length: job.pallet.length, width: job.pallet.width }
  below: Layer = if level == 0 { [deck] } else { layers[level - 1] }
  Int(i128(below.sum(other => shared_area(base, other))) * 100_000 / (base.length * base.width))
}

pub fn most_overhang(job: Job, layers: [Layer]) -> Int {
  past_edges = layers.flat_map(layer => layer.flat_map(base => [
    -base.x,
    -base.y,
    base.x + base.length - job.pallet.length,
    base.y + base.width - job.pallet.width,
  ]))

  max(past_edges.max() else 0, 0)
}

// Returns the average of the cartons' centers minus the middle of the deck, along x and along y.
fn exact_off_center(job: Job, layers: [Layer]) -> (Fraction, Fraction) {
  bases = layers.flat_map(layer => layer)
  var x = whole(-job.pallet.length).scaled(1, 2), y = whole(-job.pallet.width).scaled(1, 2)
  for base in bases {
    x = x.plus(whole(base.x).plus(whole(base.length).scaled(1, 2)).scaled(1, bases.size))
    y = y.plus(whole(base.y).plus(whole(base.width).scaled(1, 2)).scaled(1, bases.size))
  }

  (x, y)
}

// `nearest` takes a half upward, which is toward zero for a number that's below it.
fn Fraction.nearest_toward_zero(self) -> Int {
  if @exceeds(0) { -@scaled(-1, 1).nearest() } else { @nearest() }
}

pub fn off_center(job: Job, layers: [Layer]) -> Offset {
  (x, y) = exact_off_center(job, layers)
  Offset { x: x.nearest_toward_zero(), y: y.nearest_toward_zero() }
}

pub fn slid(layers: [Layer], x: Int, y: Int) -> List<Layer> {
  layers.map(layer => layer.map(base => Rect { ..base, x: base.x + x, y: base.y + y }))
}

fn Fraction.is_no_larger_than(self, other: Fraction) -> Bool {
  (own, others) = (@numerator.mul(other.denominator), other.numerator.mul(@denominator))
  own.mul(own).compare(others.mul(others)) <= 0
}

// Returns twice how far the center of `base` is past each edge of the deck, or 0 where it isn't.
fn center_past_edges(job: Job, base: Rect) -> List<Int> {
  (x, y) = (2 * base.x + base.length, 2 * base.y + base.width)
  [-x, -y, x - 2 * job.pallet.length, y - 2 * job.pallet.width].map(past => max(past, 0))
}

fn is_safe_slide(job: Job, found: [Layer], ways: [Way], x: Int, y: Int) -> Bool {
  after = slid(found, x, y)
  for at, base in found[0] {
    (was, now) = (center_past_edges(job, base), center_past_edges(job, after[0][at]))
    if [0, 1, 2, 3].any(edge => now[edge] > was[edge]) { return false }
  }

  is_valid_with_ways(job, after, ways)
}

// Checks that `after` is `found` with `moved` added, and that it's safe and was centered rightly.
pub fn check_slide(job: Job, found: [Layer], ways: [Way], moved: Offset, after: [Layer]) {
  expect after == slid(found, moved.x, moved.y)
  expect is_safe_slide(job, found, ways, moved.x, moved.y)

  (old_x, old_y) = exact_off_center(job, found)
  (new_x, new_y) = exact_off_center(job, after)
  expect new_x.is_no_larger_than(old_x) and new_y.is_no_larger_than(old_y)

  off = off_center(job, found)
  if is_safe_slide(job, found, ways, -off.x, -off.y) {
    expect moved == Offset { x: -off.x, y: -off.y }
  }

  // Along an axis where it stopped short, it can't go any further.
  (short_x, short_y) = (-off.x - moved.x, -off.y - moved.y)
  expect short_x == 0 or not is_safe_slide(job, found, ways, moved.x + short_x.sign(), moved.y)
  expect short_y == 0 or not is_safe_slide(job, found, ways, moved.x, moved.y + short_y.sign())
}

// Writes a number of thousandths with no more decimal places than it needs.
pub fn decimal(thousandths: Int) -> Text {
  var digits = "{thousandths.abs() / 1000}.{(thousandths.abs() % 1000).zero_pad(3)}"
  while digits.ends_with("0") { _ = digits.pop() }
  "{if thousandths < 0 { "-" } else { "" }}{digits.trim_suffix(".")}"
}

// Writes a count in plain digits, with its noun.
pub fn amount(count: Int, noun: Str) -> Text {
  if count == 1 { "1 {noun}" } else { "{count} {noun}s" }
}

pub fn is_valid(job: Job, layers: [Layer]) -> Bool {
  is_valid_with_ways(job, layers, layers.map(_ => Way.upright))
}

pub fn is_valid_with_ways(job: Job, layers: [Layer], ways: [Way]) -> Bool {
  if layers.is_empty() { return true }
  if ways.any(way => retyped(job, way) is none) { return false }
  jobs = layer_jobs(job, ways)
  pallet = job.pallet
  if pallet.deck_height + jobs.sum(own => own.carton.height) > pallet.height_limit { return false }
  count = layers.sum(layer => layer.size)
  if pallet.weight + count * job.carton.weight > pallet.weight_limit { return false }
  if count > 1_000_000 { return false }
  var below: Layer = [Rect { x: 0, y: 0, length: pallet.length, width: pallet.width }]
  for level, layer in layers {
    if layer.is_empty() { return false }
    if not layer.all(base => is_placed_well(jobs[level], layer, below, base)) { return false }
    below = layer
  }

  not crushes_a_carton(job, layers, ways)
}

// Returns the places where a line of cartons may start. That's all of them in a small job. A real
// one has thousands, of which this gives the two ends and those nearest the middle.
fn starts(job: Job, deck_side: Int, span: Int) -> List<Int> {
  first = -job.overhang
  last = min(job.overhang, deck_side + job.overhang - span)
  if last - first <= 10 {
    return List.filled_by(max(last - first + 1, 0), at => first + at)
  }

  middle = (deck_side - span) / 2
  [first, middle - 1, middle, middle + 1, last].map(at => at.clamp(first, last))
}

// If a grid's four corners are placed well, so are its other cartons.
fn grid_fits(job: Job, length: Int, width: Int, columns: Int, rows: Int) -> Bool {
  deck = Rect { x: 0, y: 0, length: job.pallet.length, width: job.pallet.width }
  for x in starts(job, deck.length, columns * length) {
    for y in starts(job, deck.width, rows * width) {
      far_x = x + (columns - 1) * length
      far_y = y + (rows - 1) * width
      corners = [(x, y), (x, far_y), (far_x, y), (far_x, far_y)].map(((left, front)) => Rect {
        x: left,
        y: front,
        length,
        width,
      })

      if corners.all(base => is_placed_well(job, [base], [deck], base)) { return true }
    }
  }

  false
}

// Returns the count of the best valid plain grid, by trying each one that's within the overhang.
pub fn best_grid_count(job: Job) -> Int {
  carton = job.carton
  pallet = job.pallet
  var per_layer = 0
  for (length, width) in [(carton.length, carton.width), (carton.width, carton.length)] {
    for columns in reverse 1..=(pallet.length + 2 * job.overhang) / length {
      for rows in reverse 1..=(pallet.width + 2 * job.overhang) / width {
        if columns * rows > per_layer and grid_fits(job, length, width, columns, rows) {
          per_layer = columns * rows
        }
      }
    }
  }

  var count = 0
  while per_layer > 0 {
    level = count / per_layer
    if pallet.deck_height + (level + 1) * carton.height > pallet.height_limit { break }
    if level * carton.weight > carton.crush_limit { break }
    if pallet.weight + (count + 1) * carton.weight > pallet.weight_limit { break }
    count += 1
  }

  count
}

// Returns as many rows as fit in `room`, centered in it, of `columns` cartons that start at `x`.
fn block(x: Int, columns: Int, length: Int, width: Int, room: Int) -> Layer {
  rows = room / width
  List.filled_by(columns * rows, at => Rect {
    x: x + at / rows * length,
    y: (room - rows * width) / 2 + at % rows * width,
    length,
    width,
  })
}

// Returns the layers that fill the deck with one block, or with two that face different ways.
fn simple_layers(job: Job) -> List<Layer> {
  Job { carton, pallet, .. } = job
  var layers = Set<Layer>()
  for (a, b) in [(carton.length, carton.width), (carton.width, carton.length)] {
    for is_turned in [false, true] {
      (along, across) = if is_turned {
        (pallet.width, pallet.length)
      } else {
        (pallet.length, pallet.width)
      }

      for first in 1..=along / a {
        for second in [0, (along - first * a) / b] {
          x = (along - first * a - second * b) / 2
          layer = block(x, first, a, b, across) + block(x + first * a, second, b, a, across)
          layers.add(layer.map(base => if is_turned {
            Rect { x: base.y, y: base.x, length: base.width, width: base.length }
          } else {
            base
          }))
        }
      }
    }
  }

  layers.keys()
}

// Returns the most that columns of a simple layer hold under columns of one that's another way up,
// or `least` if none holds more.
pub fn best_simple_count(job: Job, lower: Way, upper: Way, least: Int) -> Int {
  [below, above] = layer_jobs(job, [lower, upper]) else panic("there are two ways")
  height = job.pallet.height_limit - job.pallet.deck_height
  uppers = simple_layers(above)
  var best = least
  for bottom in simple_layers(below) {
    for top in uppers {
      if not top.all(base => is_placed_well(above, [base], bottom, base)) { continue }
      for lows in 1..=height / below.carton.height {
        for highs in reverse 1..=(height - lows * below.carton.height) / above.carton.height {
          count = lows * bottom.size + highs * top.size
          if count <= best { break }
          layers = List.filled(lows, bottom) + List.filled(highs, top)
          ways = List.filled(lows, lower) + List.filled(highs, upper)
          if is_valid_with_ways(job, layers, ways) { best = count }
        }
      }
    }
  }

  best
}
