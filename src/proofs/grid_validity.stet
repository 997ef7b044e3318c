// Shows that the best plain grid passes inspection.
part of grid

spec fn is_inside(grid: Grid, x: Int, y: Int, base: Rect) -> Bool {
  base.length == grid.length
    and base.width == grid.width
    and x <= base.x
    and base.x + base.length <= x + grid.columns * grid.length
    and y <= base.y
    and base.y + base.width <= y + grid.rows * grid.width
}

// Says that `base` is in an earlier column than the place (x, y), or earlier in the same one.
spec fn comes_before(base: Rect, x: Int, y: Int) -> Bool {
  base.x + base.length <= x or (base.x == x and base.y + base.width <= y)
}

spec fn is_in_rows(layer: [Rect]) -> Bool {
  every i in 0..layer.size {
    every j in i + 1..layer.size { comes_before(layer[i], layer[j].x, layer[j].y) }
  }
}

proof fn rows_do_not_overlap(layer: [Rect]) {
  require is_in_rows(layer)
  claim rules.has_no_overlap(layer)
}

// Says that the grid's worst corner keeps the rules when the grid is centered on the deck.
spec fn can_stand(job: Job, grid: Grid) -> Bool {
  grid.columns > 0
    and grid.rows > 0
    and rules.is_carton(job, Rect { x: 0, y: 0, length: grid.length, width: grid.width })
    and rules.is_required_share(
      job,
      centered_contact(job, job.pallet.length, grid.length, grid.columns)
        * centered_contact(job, job.pallet.width, grid.width, grid.rows),
    )
}

spec fn is_empty_or_can_stand(job: Job, grid: Grid) -> Bool {
  (grid.columns == 0 and grid.rows == 0) or can_stand(job, grid)
}

proof fn smaller_grid_stands(job: Job, whole: Grid, grid: Grid) {
  require can_stand(job, whole), grid.length == whole.length, grid.width == whole.width
  require 0 < grid.columns <= whole.columns, 0 < grid.rows <= whole.rows
  claim can_stand(job, grid)

  product_grows(
    centered_contact(job, job.pallet.length, whole.length, whole.columns),
    centered_contact(job, job.pallet.width, whole.width, whole.rows),
    centered_contact(job, job.pallet.length, grid.length, grid.columns),
    centered_contact(job, job.pallet.width, grid.width, grid.rows),
  )
}

spec fn stands_on_deck(job: Job, base: Rect) -> Bool {
  rules.is_carton(job, base)
    and rules.is_within_overhang(job, base)
    and rules.is_required_share(job, rules.area_on_deck(job, base))
}

// Within these bounds, the square of a carton's distance from the deck's center can't overflow.
spec fn is_near_center(job: Job, base: Rect) -> Bool {
  -400_000_000 <= 2 * base.x + base.length - job.pallet.length <= 400_000_000
    and -400_000_000 <= 2 * base.y + base.width - job.pallet.width <= 400_000_000
}

proof fn centered_carton_stands(job: Job, grid: Grid, x: Int, y: Int, base: Rect) {
  require can_stand(job, grid), is_inside(grid, x, y, base)
  require x == (job.pallet.length - grid.columns * grid.length).floor_div(2)
  require y == (job.pallet.width - grid.rows * grid.width).floor_div(2)
  claim stands_on_deck(job, base)

  // Along each side, no carton has less of itself on the deck than the one at the end.
  product_grows(
    centered_contact(job, job.pallet.length, grid.length, grid.columns),
    centered_contact(job, job.pallet.width, grid.width, grid.rows),
    rules.part_on_deck(base.x, base.length, job.pallet.length),
    rules.part_on_deck(base.y, base.width, job.pallet.width),
  )
}

spec fn is_bottom_layer(job: Job, layer: [Rect]) -> Bool {
  rules.has_no_overlap(layer) and every base in layer { stands_on_deck(job, base) }
}

proof fn has_enough_room(count: Int, whole_size: Int, size: Int, height: Int) {
  require count > 0, whole_size > 0, count <= whole_size * height, size >= min(count, whole_size)
  claim height > 0 and count <= height * size
}

// Says that each layer is `bottom`, except that the top one may be only some of it.
spec fn is_in_columns(layers: [Layer], bottom: [Rect]) -> Bool {
  (every level in 0..layers.size - 1 { layers[level] == bottom }) and every layer in layers {
    layer.size > 0 and rules.has_no_overlap(layer) and every base in layer { bottom.has(base) }
  }
}

proof fn rests_on_itself(job: Job, layer: [Rect], base: Rect) {
  require layer.has(base), rules.is_carton(job, base)
  claim rules.area_resting_on(layer, base) >= job.carton.length * job.carton.width
}

// If cartons don't overlap, at most one of them is `base`.
proof fn is_there_once(job: Job, layer: [Rect], base: Rect, load: Int) {
  require rules.has_no_overlap(layer), rules.is_carton(job, base), load >= 0
  claim layer.sum(upper => if upper == base { load } else { 0 }) <= load

  if layer.size > 0 { is_there_once(job, layer[..layer.size - 1], base, load) }
}

proof fn passes_straight_down(
  job: Job,
  bottom: [Rect],
  upper: Rect,
  base: Rect,
  load: Int,
  most: Int,
) {
  require is_bottom_layer(job, bottom), bottom.has(upper), bottom.has(base), 0 <= load <= most
  claim crush.share_rounded_up(
    load,
    rules.shared_area(upper, base),
    rules.area_resting_on(bottom, upper),
  ) <= if upper == base { most } else { 0 }

  rests_on_itself(job, bottom, upper)
}

// A carton carries no more than the rest of its own column.
proof fn carries_its_column(job: Job, layers: [Layer], bottom: [Rect], level: Int, base: Rect) {
  require is_bottom_layer(job, bottom), is_in_columns(layers, bottom)
  require 0 <= level < layers.size, bottom.has(base)
  decreases layers.size - level
  claim crush.load_rounded_up(layers, level, base)
    <= (layers.size - 1 - level) * crush.parts_per_carton

  if level + 1 < layers.size {
    spec uppers = layers[level + 1]
    spec most = (layers.size - 1 - level) * crush.parts_per_carton
    prove every upper in uppers {
      crush.share_rounded_up(
        crush.parts_per_carton + crush.load_rounded_up(layers, level + 1, upper),
        rules.shared_area(upper, base),
        rules.area_resting_on(layers[level], upper),
      ) <= if upper == base { most } else { 0 }
    } by {
      carries_its_column(job, layers, bottom, level + 1, upper)
      spec load = crush.parts_per_carton + crush.load_rounded_up(layers, level + 1, upper)
      passes_straight_down(job, layers[level], upper, base, load, most)
    }

    is_there_once(job, uppers, base, most)
  }
}

proof fn columns_are_acceptable(job: Job, layers: [Layer], bottom: [Rect]) {
  require is_bottom_layer(job, bottom), is_in_columns(layers, bottom)
  require layers.size <= column_height(job), rules.total_cartons(layers) <= job.most_cartons()
  claim inspection.is_acceptable_upright(job, layers)

  // Each carton stands on the deck or on its twin, and carries only its own column.
  prove every level in 0..layers.size {
    every base in layers[level] { rules.is_supported(job, layers, level, base) }
  }

  prove every level in 0..layers.size {
    every base in layers[level] {
      crush.load_rounded_up(layers, level, base) * job.carton.weight
        <= job.carton.crush_limit * crush.parts_per_carton
    }
  } by {
    carries_its_column(job, layers, bottom, level, base)
  }
}
