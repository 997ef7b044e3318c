// Finds dense ways to fill a rectangle with one layer of cartons. It works out the best way to fill
// each smaller rectangle first, so that a cut is judged by looking up its pieces.
import ./axis { Axis, CutPair, StraightCut }
import ./geometry { Layer, Rect }
import ./grid { Grid }
import ./job { Carton }

// How many cuts along each side are tried for a pinwheel that fills a whole layer.
const max_outer_cuts = 80

// About how many pinwheels are tried inside the smaller rectangles, all told.
const max_inner_pinwheels = 100_000_000

// Four pieces circle a fifth in the center, whose edges these are.
data Pinwheel { left: Int, right: Int, front: Int, back: Int }

type Division = block | cut_x(Int) | cut_y(Int) | pinwheel(Pinwheel)

data Plan { count: Int, division: Division }

// `counts` and `divisions` have an entry for each pair of a point of `xs` and a point of `ys`.
pub type Planner {
  carton: Carton,
  xs: Axis,
  ys: Axis,
  counts: List<Int> = [],
  divisions: List<Division> = [],
}

// Where a block goes if its piece of the layer has room to spare. Packing inward keeps cartons on
// the deck, and packing outward gives the load flat sides for a mirrored layer to rest on.
pub type Packing = inward | outward

// `lengths` and `widths` have the sizes of the areas that will be filled, and end with the largest.
pub fn Planner.new(carton: Carton, lengths: [Int], widths: [Int]) -> Planner {
  xs = Axis(carton, lengths)
  ys = Axis(carton, widths)
  y_cuts = ys.points.map(width => ys.straight_cuts(width))
  max_cuts = max_inner_cuts(xs, ys)
  y_pairs = ys.points.map(width => ys.cut_pairs(carton, width, max_cuts))
  var planner = Planner { carton, xs, ys }
  for i, length in xs.points {
    x_cuts = xs.straight_cuts(length)
    x_pairs = xs.cut_pairs(carton, length, max_cuts)
    for j in 0..ys.points.size {
      var plan = planner.best_guillotine(i, j, x_cuts, y_cuts[j])
      most = planner.most_by_area(i, j)
      if planner.pinwheel_above(plan.count, most, x_pairs, y_pairs[j]) is some(better) {
        plan = better
      }

      planner.counts.push(plan.count)
      planner.divisions.push(plan.division)
    }
  }

  planner
}

// With n cuts along each side, a rectangle has about n^4 / 4 pinwheels.
fn max_inner_cuts(xs: Axis, ys: Axis) -> Size {
  if max(xs.points.size, ys.points.size) > axis.max_fine_points { return 0 }
  (4 * max_inner_pinwheels / (xs.points.size * ys.points.size)).isqrt().isqrt()
}

fn Planner.entry(self, i: Size, j: Size) -> Int { i * @ys.points.size + j }
fn Planner.count(self, i: Size, j: Size) -> Int { @counts[@entry(i, j)] }

// Returns the counts from the rectangles of length `i` on, so that a width's position indexes them.
fn Planner.row(self, i: Size) -> [Int] { @counts[@entry(i, 0)..] }

// No layout beats the one that wastes less than a carton's area.
fn Planner.most_by_area(self, i: Size, j: Size) -> Int {
  @xs.points[i] * @ys.points[j] / @carton.base_area()
}

fn Planner.best_block(self, length: Int, width: Int) -> Grid {
  straight = Grid.within(length, width, @carton.length, @carton.width)
  turned = Grid.within(length, width, @carton.width, @carton.length)
  if turned.size() > straight.size() { turned } else { straight }
}

fn Planner.best_guillotine(
  self,
  i: Size,
  j: Size,
  x_cuts: [StraightCut],
  y_cuts: [StraightCut],
) -> Plan {
  var best = Plan { count: @best_block(@xs.points[i], @ys.points[j]).size(), division: :block }
  if best.count == @most_by_area(i, j) { return best }
  for cut in x_cuts {
    count = @count(cut.before, j) + @count(cut.after, j)
    if count > best.count { best = Plan { count, division: :cut_x(cut.at) } }
  }

  for cut in y_cuts {
    count = @count(i, cut.before) + @count(i, cut.after)
    if count > best.count { best = Plan { count, division: :cut_y(cut.at) } }
  }

  best
}

// Returns the best pinwheel that holds more than `least`. It stops looking if one holds `most`.
fn Planner.pinwheel_above(
  self,
  least: Int,
  most: Int,
  x_pairs: [CutPair],
  y_pairs: [CutPair],
) -> Plan? {
  base_area = @carton.base_area()
  var best: Plan? = none, best_count = least
  for x in x_pairs {
    if best_count >= most { break }
    to_far = @row(x.to_far)
    from_far = @row(x.from_far)
    from_near = @row(x.from_near)
    to_near = @row(x.to_near)
    between = @row(x.between)
    center_length = @xs.points[x.between]

    // The nth group of pairs has one far cut with each of the n cuts before it. It's skipped if no
    // near cut could win even with a center that wasted nothing.
    var first = 0, group_size = 0, near_area = Int.min_value()
    while first < y_pairs.size {
      group_size += 1
      group = y_pairs[first..first + group_size]
      first += group_size
      last = group[group_size - 1]
      near_count = to_far[last.to_near] + to_near[last.from_near]
      far_count = from_far[last.to_far] + from_near[last.from_far]
      near_area = max(near_area, near_count * base_area - center_length * last.near)
      far_area = far_count * base_area + center_length * last.far
      if near_area + far_area < (best_count + 1) * base_area { continue }
      for y in group {
        count = to_far[y.to_near]
          + from_far[y.to_far]
          + from_near[y.from_far]
          + to_near[y.from_near]
          + between[y.between]
        if count > best_count {
          best_count = count
          center = Pinwheel { left: x.near, right: x.far, front: y.near, back: y.far }
          best = Plan { count, division: :pinwheel(center) }
        }
      }
    }
  }

  best
}

// Returns the densest layers that were found for `area`, in each packing. The best pinwheel is
// among them even if it's no denser, since it may stack better.
pub fn Planner.layouts(self, area: Rect, max_cuts: Size = max_outer_cuts) -> List<Layer> {
  var divisions: List<Division> = [@division_of(area)]
  most = @most_by_area(@xs.position(area.length), @ys.position(area.width))
  x_pairs = @xs.cut_pairs(@carton, area.length, max_cuts)
  y_pairs = @ys.cut_pairs(@carton, area.width, max_cuts)
  if @pinwheel_above(0, most, x_pairs, y_pairs) is some(plan) {
    divisions.push_unique(plan.division)
  }

  divisions.flat_map(division => Packing.all.map(packing => @lay_out(area, division, packing)))
}

// Returns whether `area` would hold fewer if it were any shorter, or any narrower.
pub fn Planner.needs_all_of(self, area: Rect) -> Bool {
  (i, j) = (@xs.position(area.length), @ys.position(area.width))
  @count(i, j) > max(@count(i - 1, j), @count(i, j - 1))
}

fn Planner.division_of(self, area: Rect) -> Division {
  @divisions[@entry(@xs.position(area.length), @ys.position(area.width))]
}

// Returns the pieces that `area` is divided into, of which a block has none.
fn pieces(area: Rect, division: Division) -> List<Rect> {
  match division {
    :block => []
    :cut_x(at) => [
      Rect { ..area, length: at },
      Rect { ..area, x: area.x + at, length: area.length - at },
    ]
    :cut_y(at) => [
      Rect { ..area, width: at },
      Rect { ..area, y: area.y + at, width: area.width - at },
    ]
    :pinwheel(Pinwheel { left, right, front, back }) => [
      Rect { x: 0, y: 0, length: right, width: front },
      Rect { x: right, y: 0, length: area.length - right, width: back },
      Rect { x: left, y: back, length: area.length - left, width: area.width - back },
      Rect { x: 0, y: front, length: left, width: area.width - front },
      Rect { x: left, y: front, length: right - left, width: back - front },
    ].map(piece => piece.moved(area.x, area.y))
  }
}

fn Planner.lay_out(self, area: Rect, first: Division, packing: Packing) -> Layer {
  var layer = List<Rect>(), waiting: List<(Rect, Division)> = [(area, first)]
  while waiting.pop() is some((piece, division)) {
    for part in pieces(piece, division) { waiting.push((part, @division_of(part))) }
    if division is :block {
      block = @best_block(piece.length, piece.width)
      x = packing.start(
        piece.x,
        piece.length,
        block.columns * block.length,
        area.x + area.length / 2,
      )
      y = packing.start(piece.y, piece.width, block.rows * block.width, area.y + area.width / 2)
      layer.append(block.bases_at(x, y))
    }
  }

  geometry.in_order(layer)
}

// Returns where a block of this `size` starts, in the `room` that begins at `first`.
fn Packing.start(self, first: Int, room: Int, size: Int, middle: Int) -> Int {
  last = first + room - size
  match self {
    :inward => (middle - size / 2).clamp(first, last)
    :outward => if first + room / 2 <= middle { first } else { last }
  }
}
