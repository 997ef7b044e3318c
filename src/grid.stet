// Plain grids, whose cartons all face one way and stand in columns. The best one is the load that
// the search has to beat.
part proofs/grid, proofs/grid_validity

import ./crush
import ./geometry { Layer, Rect }
import ./inspection
import ./job { Job, Length, max_cartons }
import ./rules

// `columns` are counted along x and `rows` along y, and the carton's sides are named likewise.
pub data Grid { length: Length, width: Length, columns: Int, rows: Int }

// Returns the largest grid of cartons facing this way that fits in a rectangle.
pub fn Grid.within(room_x: Int, room_y: Int, length: Length, width: Length) -> Grid {
  Grid { length, width, columns: room_x / length, rows: room_y / width }
}

pub fn Grid.size(self) -> Int { @columns * @rows }

// Returns the grid's cartons with its first corner at (x, y).
pub fn Grid.bases_at(self, x: Int, y: Int) -> Layer {
  claim if @columns >= 0 and @rows >= 0 { result.size == @columns * @rows }
  claim every base in result { is_inside(self, x, y, base) }
  claim is_in_rows(result)

  var layer = List<Rect>()
  for column in 0..@columns {
    invariant if @rows >= 0 { layer.size == column * @rows }
    invariant is_in_rows(layer)
    invariant every base in layer {
      is_inside(self, x, y, base) and base.x + @length <= x + column * @length
    }

    for row in 0..@rows {
      invariant if @rows >= 0 { layer.size == column * @rows + row }
      invariant is_in_rows(layer)
      invariant every base in layer {
        is_inside(self, x, y, base) and comes_before(base, x + column * @length, y + row * @width)
      }

      layer.push(Rect {
        x: x + column * @length,
        y: y + row * @width,
        length: @length,
        width: @width,
      })
    }
  }

  layer
}

pub fn Grid.centered(self, job: Job) -> Layer {
  claim if can_stand(job, self) {
    result.size == @columns * @rows and is_bottom_layer(job, result)
  }

  x = (job.pallet.length - @columns * @length).floor_div(2)
  y = (job.pallet.width - @rows * @width).floor_div(2)
  layer = @bases_at(x, y)
  prove if can_stand(job, self) {
    every base in layer { stands_on_deck(job, base) }
  } by {
    prove every base in layer { stands_on_deck(job, base) } by {
      centered_carton_stands(job, self, x, y, base)
    }
  }

  proof rows_do_not_overlap(layer)
  layer
}

// Returns how much of an end carton's side is on the deck when a line of cartons is centered on
// it, or 0 if the line sticks out too far.
fn end_contact(job: Job, deck_side: Length, side: Length, count: Int) -> Int {
  claim result == centered_contact(job, deck_side, side, count)

  overhang = max(count * side - deck_side + 1, 0) / 2
  if overhang > job.overhang { 0 } else { min(max(side - overhang, 0), deck_side) }
}

// Returns the grid facing this way that has the most cartons, which may be none. A carton has to
// touch the deck, so a line has at most two more than fit with no overhang.
fn largest_facing(job: Job, length: Length, width: Length) -> Grid {
  proved require rules.is_carton(job, Rect { x: 0, y: 0, length, width })
  claim covers_all(job, length, width, result.columns * result.rows)
  claim is_empty_or_can_stand(job, result)

  var best = Grid { length, width, columns: 0, rows: 0 }
  for extra_columns in 0..3 {
    for extra_rows in 0..3 {
      invariant every c in 0..extra_columns {
        every r in 0..3 { covers(job, length, width, c, r, best.columns * best.rows) }
      }

      invariant every r in 0..extra_rows {
        covers(job, length, width, extra_columns, r, best.columns * best.rows)
      }

      columns = job.pallet.length / length + extra_columns
      rows = job.pallet.width / width + extra_rows
      corner_support = end_contact(job, job.pallet.length, length, columns)
        * end_contact(job, job.pallet.width, width, rows)
      if columns * rows > best.size() and job.is_enough_support(corner_support) {
        best = Grid { length, width, columns, rows }
      }
    }
  }

  best
}

fn largest(job: Job) -> Grid {
  claim covers_all(job, job.carton.length, job.carton.width, result.columns * result.rows)
  claim covers_all(job, job.carton.width, job.carton.length, result.columns * result.rows)
  claim is_empty_or_can_stand(job, result)

  straight = largest_facing(job, job.carton.length, job.carton.width)
  turned = largest_facing(job, job.carton.width, job.carton.length)
  if turned.size() > straight.size() { turned } else { straight }
}

// Returns how many cartons a column may have. The bottom one carries all of the others.
pub fn column_height(job: Job) -> Int {
  min(job.layers_by_height(), job.carton.crush_limit / job.carton.weight + 1)
}

// Returns how many cartons the best valid plain grid of upright cartons holds.
pub fn best_count(job: Job) -> Int {
  claim rules.is_no_fewer_than_any_grid(job, result)
  claim result == min(largest(job).size() * column_height(job), job.cartons_by_weight())

  size = largest(job).size()
  count = Int(min(i128(size) * column_height(job), i128(job.cartons_by_weight())))
  prove every grid: rules.PlainGrid {
    if rules.is_valid_grid(job, grid) { count >= grid.count }
  } by {
    if rules.is_valid_grid(job, grid) { stack_is_covered(job, grid, size) }
  }

  count
}

pub fn best_count_in_any_way(job: Job) -> Int {
  claim rules.is_no_fewer_in_any_way(job, result)

  ways = job.allowed_ways()
  var most = 0
  for done, way in ways {
    invariant every earlier in ways[..done] {
      rules.is_no_fewer_than_any_grid(rules.retyped(job, earlier), most)
    }

    most = max(most, best_count(job.retyped(way)))
  }

  most
}

// Drops the rows and columns that `count` cartons don't need. Tiny, heavy cartons would otherwise
// be laid out by the billion, only for a few to be kept.
fn Grid.shrunk_to(self, count: Int) -> Grid {
  require count > 0
  proved require @columns > 0, @rows > 0
  claim result.length == @length and result.width == @width
  claim 0 < result.columns <= @columns and 0 < result.rows <= @rows
  claim result.columns * result.rows >= min(count, @columns * @rows)

  side = (count - 1).isqrt() + 1
  columns = min(@columns, max(side, count.ceil_div(@rows)))
  Grid { ..self, columns, rows: min(@rows, count.ceil_div(columns)) }
}

// Returns the bottom layer of the largest valid plain grid that faces each way.
pub fn bottom_layers(job: Job) -> List<Layer> {
  require job.cartons_by_weight() > 0

  straight = largest_facing(job, job.carton.length, job.carton.width)
  turned = largest_facing(job, job.carton.width, job.carton.length)
  [straight, turned]
    .filter(grid => grid.size() > 0)
    .map(grid => grid.shrunk_to(job.cartons_by_weight()).centered(job))
}

// Returns the layers of the best valid plain grid, with no more cartons than a load may have.
pub fn best_stack(job: Job) -> List<Layer> {
  claim rules.matches_grids(job, rules.total_cartons(result))
  claim inspection.is_acceptable_upright(job, result)
  claim never panics
  claim terminates
  claim rules.total_cartons(result) == min(best_count(job), max_cartons)

  var layers = List<Layer>(), left = min(best_count(job), max_cartons)
  spec wanted = left
  if left == 0 { return layers }
  whole = largest(job)
  grid = whole.shrunk_to(left)
  proof smaller_grid_stands(job, whole, grid)
  layer = grid.centered(job)
  proof has_enough_room(wanted, whole.columns * whole.rows, layer.size, column_height(job))
  while left > 0 {
    invariant rules.total_cartons(layers) + left == wanted
    invariant left >= 0 and layers.size <= column_height(job)
    invariant left <= (column_height(job) - layers.size) * layer.size
    invariant is_in_columns(layers, layer)
    invariant if left > 0 {
      every each in layers { each == layer }
    }

    prove every base in layer { is_near_center(job, base) }
    count = min(left, layer.size)
    layers.push(geometry.most_central(job, layer, count))
    left -= count
  }

  proof columns_are_acceptable(job, layers, layer)
  layers
}
