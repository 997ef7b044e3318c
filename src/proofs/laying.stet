// Shows that the answer holds no fewer than any plain grid of cartons that are laid down.
part of laying

spec fn matches_laid_grids(job: Job, count: Int) -> Bool {
  matches_grids_of_way(job, :side, count) and matches_grids_of_way(job, :end, count)
}

spec fn matches_grids_of_way(job: Job, way: Way, count: Int) -> Bool {
  not rules.is_allowed(job, way) or rules.matches_grids(rules.retyped(job, way), count)
}

spec fn turned(plain: rules.PlainGrid) -> rules.PlainGrid {
  rules.PlainGrid {
    ..plain,
    x: plain.y,
    y: plain.x,
    length: plain.width,
    width: plain.length,
    columns: plain.rows,
    rows: plain.columns,
  }
}

proof fn grid_turns(a: Job, b: Job, plain: rules.PlainGrid) {
  require rules.is_same_job(a, b), rules.is_valid_grid(b, plain)
  claim if a.pallet == b.pallet {
    rules.is_valid_grid(a, plain)
  } else {
    rules.is_valid_grid(a, turned(plain))
  }
}

proof fn grids_turn(a: Job, b: Job, count: Int) {
  require rules.is_same_job(a, b), rules.matches_grids(a, count)
  claim rules.matches_grids(b, count)

  prove every plain: rules.PlainGrid {
    if rules.is_valid_grid(b, plain) { count >= min(plain.count, rules.carton_limit) }
  } by {
    if rules.is_valid_grid(b, plain) { grid_turns(a, b, plain) }
  }
}

proof fn grids_of_each_way_turn(a: Job, b: Job, count: Int) {
  require rules.is_same_job(a, b), matches_laid_grids(a, count)
  claim matches_laid_grids(b, count)

  if rules.is_allowed(a, :side) {
    grids_turn(rules.retyped(a, :side), rules.retyped(b, :side), count)
  }

  if rules.is_allowed(a, :end) {
    // The same goes for cartons on their end.
    grids_turn(rules.retyped(a, :end), rules.retyped(b, :end), count)
  }
}

// A load that's at the weight limit or the carton limit leaves no grid anything to gain.
proof fn full_load_matches_laid_grids(job: Job, count: Int) {
  claim if count >= job.most_cartons() { matches_laid_grids(job, count) }
}
