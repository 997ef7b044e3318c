// Shows that no valid plain grid, wherever it's put, beats the few centered ones that are tried.
part of grid

spec fn centered_contact(job: Job, deck_side: Int, side: Int, count: Int) -> Int {
  overhang = max(count * side - deck_side + 1, 0) / 2
  if overhang > job.overhang { 0 } else { min(max(side - overhang, 0), deck_side) }
}

// Says that `size` is no less than the centered grid with these extra lines, if that's valid.
spec fn covers(
  job: Job,
  length: Length,
  width: Length,
  extra_columns: Int,
  extra_rows: Int,
  size: Int,
) -> Bool {
  columns = job.pallet.length / length + extra_columns
  rows = job.pallet.width / width + extra_rows
  corner_support = centered_contact(job, job.pallet.length, length, columns)
    * centered_contact(job, job.pallet.width, width, rows)
  not rules.is_required_share(job, corner_support) or size >= columns * rows
}

spec fn covers_all(job: Job, length: Length, width: Length, size: Int) -> Bool {
  every extra_columns in 0..3 {
    every extra_rows in 0..3 { covers(job, length, width, extra_columns, extra_rows, size) }
  }
}

// Returns whichever end of a line has less of its carton on the deck.
spec fn worse_end(start: Int, side: Int, count: Int, deck_side: Int) -> Int {
  first = rules.part_on_deck(start, side, deck_side)
  if first <= rules.part_on_deck(start + (count - 1) * side, side, deck_side) {
    0
  } else {
    count - 1
  }
}

proof fn centering_is_best(job: Job, start: Int, side: Length, count: Int, deck_side: Length) {
  require count > 0, rules.is_line_within_overhang(job, start, count * side, deck_side)

  spec contact =
    rules.part_on_deck(start + worse_end(start, side, count, deck_side) * side, side, deck_side)
  claim contact <= centered_contact(job, deck_side, side, max(count, deck_side / side))
  claim if contact > 0 { count <= deck_side / side + 2 }
}

proof fn product_grows(a: Int, b: Int, larger_a: Int, larger_b: Int) {
  require 0 <= a <= larger_a, 0 <= b <= larger_b
  claim a * b <= larger_a * larger_b
}

proof fn layer_is_covered(
  job: Job,
  grid: rules.PlainGrid,
  length: Length,
  width: Length,
  size: Int,
) {
  require rules.is_valid_grid(job, grid), grid.length == length, grid.width == width
  require covers_all(job, length, width, size)
  claim size >= grid.columns * grid.rows

  spec deck = job.pallet
  spec column = worse_end(grid.x, length, grid.columns, deck.length)
  spec row = worse_end(grid.y, width, grid.rows, deck.width)
  prove rules.is_place_supported(job, grid, column, row)
  spec along_x = rules.part_on_deck(grid.x + column * length, length, deck.length)
  spec along_y = rules.part_on_deck(grid.y + row * width, width, deck.width)

  // Centering the grid helps its worse end along x,
  centering_is_best(job, grid.x, length, grid.columns, deck.length)

  // and along y.
  centering_is_best(job, grid.y, width, grid.rows, deck.width)
  spec columns = max(grid.columns, deck.length / length)
  spec rows = max(grid.rows, deck.width / width)
  product_grows(
    along_x,
    along_y,
    centered_contact(job, deck.length, length, columns),
    centered_contact(job, deck.width, width, rows),
  )

  // The grid's worst corner is supported, so that of this centered grid is, which is no smaller.
  prove size >= columns * rows
}

proof fn stack_is_covered(job: Job, grid: rules.PlainGrid, size: Int) {
  require covers_all(job, job.carton.length, job.carton.width, size)
  require covers_all(job, job.carton.width, job.carton.length, size)
  require rules.is_valid_grid(job, grid)
  claim grid.count <= size * column_height(job) and grid.count <= job.cartons_by_weight()

  if grid.length == job.carton.length and grid.width == job.carton.width {
    layer_is_covered(job, grid, job.carton.length, job.carton.width, size)
  } else {
    layer_is_covered(job, grid, job.carton.width, job.carton.length, size)
  }
}
