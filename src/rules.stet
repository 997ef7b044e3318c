// The spec's rules, as claims use them. None of this runs, and it calls none of the code that it
// judges.
import ./geometry { Layer, Offset, Rect }
import ./job { Carton, Job, Pallet, Way }

// No load holds more cartons than this. It's kept apart from the code's `job.max_cartons`, so that
// a slip in that one is caught.
pub const carton_limit = 1_000_000

pub spec fn is_allowed(job: Job, way: Way) -> Bool {
  match way {
    :upright => true
    :side => job.carton.side_crush_limit is not none
    :end => job.carton.end_crush_limit is not none
  }
}

pub spec fn allows_laying(job: Job) -> Bool { is_allowed(job, :side) or is_allowed(job, :end) }

// Returns the job with its carton's sizes and crush limit as they are when it's `way` up. The rules
// that take no way are about upright cartons, and any other is judged by its retyped job.
pub spec fn retyped(job: Job, way: Way) -> Job {
  Carton { length, width, height, weight, crush_limit, side_crush_limit, end_crush_limit } =
    job.carton
  (longer, shorter) = (max(length, width), min(length, width))
  carton = match way {
    :upright => Carton { length, width, height, weight, crush_limit }
    :side => Carton {
      length: longer,
      width: height,
      height: shorter,
      weight,
      crush_limit: side_crush_limit else 0,
    }
    :end => Carton {
      length: shorter,
      width: height,
      height: longer,
      weight,
      crush_limit: end_crush_limit else 0,
    }
  }

  Job { ..job, carton }
}

pub spec fn height_of(job: Job, ways: [Way]) -> Int {
  ways.sum(way => retyped(job, way).carton.height)
}

pub spec fn shared_area(a: Rect, b: Rect) -> Int {
  claim result >= 0

  max(0, min(a.x + a.length, b.x + b.length) - max(a.x, b.x))
    * max(0, min(a.y + a.width, b.y + b.width) - max(a.y, b.y))
}

pub spec fn is_carton(job: Job, base: Rect) -> Bool {
  (base.length == job.carton.length and base.width == job.carton.width)
    or (base.length == job.carton.width and base.width == job.carton.length)
}

pub spec fn is_within_overhang(job: Job, base: Rect) -> Bool {
  -job.overhang <= base.x
    and base.x + base.length <= job.pallet.length + job.overhang
    and -job.overhang <= base.y
    and base.y + base.width <= job.pallet.width + job.overhang
}

// Returns how far the worst of these cartons sticks out past an edge of the deck.
pub spec fn layer_overhang(job: Job, layer: [Rect]) -> Int {
  claim result >= 0
  claim every base in layer { past_edge(job, base) <= result }
  claim result == 0 or any base in layer { past_edge(job, base) == result }

  last = layer.last() else return 0
  max(layer_overhang(job, layer[..layer.size - 1]), past_edge(job, last))
}

pub spec fn past_edge(job: Job, base: Rect) -> Int {
  past_ends = max(-base.x, base.x + base.length - job.pallet.length)
  past_sides = max(-base.y, base.y + base.width - job.pallet.width)
  max(past_ends, past_sides)
}

pub spec fn most_overhang(job: Job, layers: [Layer]) -> Int {
  claim result >= 0

  top = layers.last() else return 0
  max(most_overhang(job, layers[..layers.size - 1]), layer_overhang(job, top))
}

pub spec fn has_no_overlap(layer: [Rect]) -> Bool {
  every i in 0..layer.size {
    every j in i + 1..layer.size { shared_area(layer[i], layer[j]) == 0 }
  }
}

// Returns the positions of the cartons that share some area with `base`.
pub spec fn touching(layer: [Rect], base: Rect) -> [Int] {
  claim every at in result { 0 <= at < layer.size }
  claim every at in 0..layer.size { result.has(at) == (shared_area(base, layer[at]) > 0) }
  claim result.size == supporter_count(layer, base)

  last = layer.last() else return []
  earlier = touching(layer[..layer.size - 1], base)
  if shared_area(base, last) > 0 { earlier + [layer.size - 1] } else { earlier }
}

pub spec fn area_resting_on(layer: [Rect], base: Rect) -> Int {
  layer.sum(other => shared_area(base, other))
}

pub spec fn area_on_deck(job: Job, base: Rect) -> Int {
  shared_area(base, Rect { x: 0, y: 0, length: job.pallet.length, width: job.pallet.width })
}

pub spec fn is_required_share(job: Job, area: Int) -> Bool {
  area > 0 and area * 100_000 >= job.carton.length * job.carton.width * job.min_support
}

pub spec fn supported_area(job: Job, layers: [Layer], level: Int, base: Rect) -> Int {
  if 0 < level <= layers.size {
    area_resting_on(layers[level - 1], base)
  } else {
    area_on_deck(job, base)
  }
}

pub spec fn is_supported(job: Job, layers: [Layer], level: Int, base: Rect) -> Bool {
  is_required_share(job, supported_area(job, layers, level, base))
}

pub spec fn is_sound_layer(job: Job, layers: [Layer], level: Int) -> Bool {
  0 <= level < layers.size and has_no_overlap(layers[level]) and every base in layers[level] {
    is_carton(job, base)
      and is_within_overhang(job, base)
      and is_supported(job, layers, level, base)
  }
}

pub spec fn total_cartons(layers: [Layer]) -> Int { layers.sum(layer => layer.size) }

// A pallet that's over a limit by itself gets nothing.
pub spec fn is_within_limits(job: Job, layers: [Layer], height: Int) -> Bool {
  pallet = job.pallet
  count = total_cartons(layers)
  (layers.size == 0 or pallet.deck_height + height <= pallet.height_limit)
    and (count == 0 or pallet.weight + count * job.carton.weight <= pallet.weight_limit)
    and count <= carton_limit
}

// Returns the load on the carton `base` at `level`, if each carton weighs `pieces` pieces that
// can't be divided. What doesn't divide evenly is dropped, so this is never above the exact load,
// and it's the exact load when `pieces` is a common denominator of all the shares.
pub spec fn pieces_carried(layers: [Layer], level: Int, base: Rect, pieces: Int) -> Int {
  decreases layers.size - level

  if level < 0 or level + 1 >= layers.size { return 0 }
  layers[level + 1].sum(
    upper => portion(
      pieces + pieces_carried(layers, level + 1, upper, pieces),
      shared_area(upper, base),
      area_resting_on(layers[level], upper),
    )
  )
}

pub spec fn portion(load: Int, contact: Int, support: Int) -> Int {
  if support > 0 { (load * contact).floor_div(support) } else { 0 }
}

// Since this is about every number of pieces, it says that the exact load is within the limit.
pub spec fn is_uncrushed(job: Job, layers: [Layer], level: Int, base: Rect) -> Bool {
  every pieces: Int {
    if pieces > 0 {
      pieces_carried(layers, level, base, pieces) * job.carton.weight
        <= job.carton.crush_limit * pieces
    }
  }
}

// Says that the exact load is under `shown` plus half a thousandth.
pub spec fn is_not_understated(
  job: Job,
  layers: [Layer],
  level: Int,
  base: Rect,
  shown: Int,
) -> Bool {
  every pieces: Int {
    if pieces > 0 {
      2 * pieces_carried(layers, level, base, pieces) * job.carton.weight < (2 * shown + 1) * pieces
    }
  }
}

pub spec fn cartons_below_top(layers: [Layer]) -> Int {
  if layers.size == 0 { 0 } else { total_cartons(layers[..layers.size - 1]) }
}

pub spec fn supporter_count(below: [Rect], base: Rect) -> Int {
  below.count(other => shared_area(base, other) > 0)
}

// Returns how many cartons rest on two or more others.
pub spec fn bridging_cartons(layers: [Layer]) -> Int {
  if layers.size < 2 { return 0 }
  below = layers[layers.size - 2]
  bridging_cartons(layers[..layers.size - 1])
    + layers[layers.size - 1].count(base => supporter_count(below, base) >= 2)
}

pub spec fn upright_cartons(layers: [Layer], ways: [Way]) -> Int {
  range_list(0, layers.size).sum(level => upright_at(layers, ways, level))
}

pub spec fn upright_at(layers: [Layer], ways: [Way], level: Int) -> Int {
  if 0 <= level < layers.size and ways.get(level) == :upright { layers[level].size } else { 0 }
}

// Says that the stack `a` wins over `b` by the order in NOTES.md, leaving aside their ways up.
pub spec fn is_better(job: Job, a: [Layer], b: [Layer]) -> Bool {
  if total_cartons(a) != total_cartons(b) {
    total_cartons(a) > total_cartons(b)
  } else if a.size != b.size {
    a.size < b.size
  } else if most_overhang(job, a) != most_overhang(job, b) {
    most_overhang(job, a) < most_overhang(job, b)
  } else if cartons_below_top(a) != cartons_below_top(b) {
    cartons_below_top(a) > cartons_below_top(b)
  } else {
    bridging_cartons(a) > bridging_cartons(b)
  }
}

// These are the center of weight minus the middle of the deck, times twice the number of cartons.
pub spec fn imbalance_x(job: Job, layers: [Layer]) -> Int {
  layers.sum(layer => layer.sum(base => 2 * base.x + base.length - job.pallet.length))
}

pub spec fn imbalance_y(job: Job, layers: [Layer]) -> Int {
  layers.sum(layer => layer.sum(base => 2 * base.y + base.width - job.pallet.width))
}

// Says that `rounded` is the nearest whole number to the quotient, with a half going toward zero.
pub spec fn is_nearest(rounded: Int, dividend: Int, divisor: Int) -> Bool {
  excess = 2 * (rounded * divisor - dividend)
  if dividend >= 0 { -divisor <= excess < divisor } else { -divisor < excess <= divisor }
}

pub spec fn is_off_center_by(job: Job, layers: [Layer], x: Int, y: Int) -> Bool {
  is_nearest(x, imbalance_x(job, layers), 2 * total_cartons(layers))
    and is_nearest(y, imbalance_y(job, layers), 2 * total_cartons(layers))
}

// Says that `after` has the cartons of `found`, in the same layers and order, each moved by
// `slide`.
pub spec fn is_slid(found: [Layer], slide: Offset, after: [Layer]) -> Bool {
  after.size == found.size
    and every level in 0..found.size { is_layer_slid(found[level], slide, after[level]) }
}

pub spec fn is_layer_slid(found: [Rect], slide: Offset, after: [Rect]) -> Bool {
  after.size == found.size and every at in 0..found.size {
    after[at].x == found[at].x + slide.x
      and after[at].y == found[at].y + slide.y
      and after[at].length == found[at].length
      and after[at].width == found[at].width
  }
}

// Says that no carton's center is past an edge of the deck in `after`, unless it was at least as
// far past that edge in `found`.
pub spec fn tips_no_carton(job: Job, found: [Rect], after: [Rect]) -> Bool {
  after.size == found.size and every at in 0..found.size {
    (was, now) = (found[at], after[at])
    is_no_further_off(2 * was.x + was.length, 2 * now.x + now.length, job.pallet.length)
      and is_no_further_off(2 * was.y + was.width, 2 * now.y + now.width, job.pallet.width)
  }
}

// The centers are doubled, since one may be halfway between two thousandths.
spec fn is_no_further_off(was: Int, now: Int, deck_side: Int) -> Bool {
  (now >= 0 or now >= was) and (now <= 2 * deck_side or now <= was)
}

// Says that a stack would keep to the overhang, and have its support on the deck, if it were moved,
// and that the move would take no center of the bottom layer further off the deck.
pub spec fn allows_slide(job: Job, layers: [Layer], ways: [Way], x: Int, y: Int) -> Bool {
  layers.size > 0
    and ways.size > 0
    and (every base in layers[0] {
      is_required_share(
        retyped(job, ways[0]),
        part_on_deck(base.x + x, base.length, job.pallet.length)
          * part_on_deck(base.y + y, base.width, job.pallet.width),
      )
    })
    and (every base in layers[0] {
      (center_x, center_y) = (2 * base.x + base.length, 2 * base.y + base.width)
      is_no_further_off(center_x, center_x + 2 * x, job.pallet.length)
        and is_no_further_off(center_y, center_y + 2 * y, job.pallet.width)
    })
    and every layer in layers {
      every base in layer {
        is_line_within_overhang(job, base.x + x, base.length, job.pallet.length)
          and is_line_within_overhang(job, base.y + y, base.width, job.pallet.width)
      }
    }
}

// Says that `b` is `a`, but for the order of the deck's sides and of the carton's length and width.
pub spec fn is_same_job(a: Job, b: Job) -> Bool {
  (carton, pallet) = (b.carton, b.pallet)
  is_same_pair(a.carton.length, a.carton.width, carton.length, carton.width)
    and is_same_pair(a.pallet.length, a.pallet.width, pallet.length, pallet.width)
    and b == Job {
      ..a,
      carton: Carton { ..a.carton, length: carton.length, width: carton.width },
      pallet: Pallet { ..a.pallet, length: pallet.length, width: pallet.width },
    }
}

pub spec fn is_same_pallet(a: Pallet, b: Pallet) -> Bool {
  b == a or b == Pallet { ..a, length: a.width, width: a.length }
}

// Says that `more` is `job`, except that it may allow more ways up.
pub spec fn only_adds_ways(job: Job, more: Job) -> Bool {
  (fewer, others) = (job.carton, more.carton)
  retyped(job, :upright) == retyped(more, :upright)
    and (fewer.side_crush_limit is none or fewer.side_crush_limit == others.side_crush_limit)
    and (fewer.end_crush_limit is none or fewer.end_crush_limit == others.end_crush_limit)
}

spec fn is_same_pair(a: Int, b: Int, c: Int, d: Int) -> Bool {
  (a == c and b == d) or (a == d and b == c)
}

// Cartons that all face one way, in rows and columns whose first corner is at (x, y), and stacked
// straight up. Only `count` of the places need be filled.
pub spec data PlainGrid {
  x: Int,
  y: Int,
  length: Int,
  width: Int,
  columns: Int,
  rows: Int,
  layers: Int,
  count: Int,
}

pub spec fn part_on_deck(start: Int, side: Int, deck_side: Int) -> Int {
  max(0, min(start + side, deck_side) - max(start, 0))
}

pub spec fn is_line_within_overhang(job: Job, start: Int, span: Int, deck_side: Int) -> Bool {
  -job.overhang <= start and start + span <= deck_side + job.overhang
}

pub spec fn is_place_supported(job: Job, grid: PlainGrid, column: Int, row: Int) -> Bool {
  is_required_share(
    job,
    part_on_deck(grid.x + column * grid.length, grid.length, job.pallet.length)
      * part_on_deck(grid.y + row * grid.width, grid.width, job.pallet.width),
  )
}

pub spec fn is_valid_grid(job: Job, grid: PlainGrid) -> Bool {
  carton = job.carton
  pallet = job.pallet
  ((grid.length == carton.length and grid.width == carton.width)
      or (grid.length == carton.width and grid.width == carton.length))
    and grid.columns > 0
    and grid.rows > 0
    and grid.layers > 0
    and grid.count <= grid.columns * grid.rows * grid.layers
    and is_line_within_overhang(job, grid.x, grid.columns * grid.length, pallet.length)
    and is_line_within_overhang(job, grid.y, grid.rows * grid.width, pallet.width)
    and (grid.layers - 1) * carton.weight <= carton.crush_limit
    and pallet.deck_height + grid.layers * carton.height <= pallet.height_limit
    and pallet.weight + grid.count * carton.weight <= pallet.weight_limit
    and every column in 0..grid.columns {
      every row in 0..grid.rows { is_place_supported(job, grid, column, row) }
    }
}

pub spec fn is_no_fewer_than_any_grid(job: Job, count: Int) -> Bool {
  every grid: PlainGrid {
    if is_valid_grid(job, grid) { count >= grid.count }
  }
}

pub spec fn is_no_fewer_in_any_way(job: Job, count: Int) -> Bool {
  every way: Way {
    if is_allowed(job, way) { is_no_fewer_than_any_grid(retyped(job, way), count) }
  }
}

// Says that `count` is no fewer than any valid plain grid holds, up to the limit. A load stops
// there, so it can't match a grid that holds more. The command refuses a job that has one.
pub spec fn matches_grids(job: Job, count: Int) -> Bool {
  count >= carton_limit or is_no_fewer_than_any_grid(job, count)
}

pub spec fn matches_grids_in_any_way(job: Job, count: Int) -> Bool {
  count >= carton_limit or is_no_fewer_in_any_way(job, count)
}
