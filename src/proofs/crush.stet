// Shows that rounding each share up never underestimates a load.
part of crush

proof fn share_covers_portion(exact: Int, rounded: Int, contact: Int, support: Int, pieces: Int) {
  require pieces > 0, contact >= 0, exact * parts_per_carton <= rounded * pieces
  claim rules.portion(exact, contact, support) * parts_per_carton
    <= share_rounded_up(rounded, contact, support) * pieces

  if support > 0 {
    spec high = share_rounded_up(rounded, contact, support)
    prove rounded * contact * pieces <= high * support * pieces
  }
}

proof fn scaled_sums(low: [Int], high: [Int], pieces: Int) {
  require low.size == high.size
  require every at in 0..low.size { low[at] * parts_per_carton <= high[at] * pieces }
  claim low.sum() * parts_per_carton <= high.sum() * pieces

  if low.size > 0 {
    scaled_sums(low[..low.size - 1], high[..low.size - 1], pieces)
  }
}

proof fn never_underestimates(layers: [Layer], level: Int, base: Rect, pieces: Int) {
  require pieces > 0
  decreases layers.size - level
  claim rules.pieces_carried(layers, level, base, pieces) * parts_per_carton
    <= load_rounded_up(layers, level, base) * pieces

  if 0 <= level < layers.size - 1 {
    spec lower = layers[level]
    spec uppers = layers[level + 1]
    spec low = uppers.map(
      upper => rules.portion(
        pieces + rules.pieces_carried(layers, level + 1, upper, pieces),
        rules.shared_area(upper, base),
        rules.area_resting_on(lower, upper),
      )
    )
    spec high = uppers.map(
      upper => share_rounded_up(
        parts_per_carton + load_rounded_up(layers, level + 1, upper),
        rules.shared_area(upper, base),
        rules.area_resting_on(lower, upper),
      )
    )
    prove every at in 0..uppers.size { low[at] * parts_per_carton <= high[at] * pieces } by {
      never_underestimates(layers, level + 1, uppers[at], pieces)
      share_covers_portion(
        pieces + rules.pieces_carried(layers, level + 1, uppers[at], pieces),
        parts_per_carton + load_rounded_up(layers, level + 1, uppers[at]),
        rules.shared_area(uppers[at], base),
        rules.area_resting_on(lower, uppers[at]),
        pieces,
      )
    }

    scaled_sums(low, high, pieces)
  }
}

proof fn within_limit(exact: Int, rounded: Int, pieces: Int, weight: Int, limit: Int) {
  require pieces > 0, weight > 0, exact * parts_per_carton <= rounded * pieces
  require rounded * weight <= limit * parts_per_carton
  claim exact * weight <= limit * pieces

  prove exact * parts_per_carton * weight <= rounded * pieces * weight
}

pub proof fn bearable_is_uncrushed(job: Job, layers: [Layer], level: Int, base: Rect) {
  require load_rounded_up(layers, level, base) * job.carton.weight
    <= job.carton.crush_limit * parts_per_carton
  claim rules.is_uncrushed(job, layers, level, base)

  prove every pieces: Int {
    if pieces > 0 {
      rules.pieces_carried(layers, level, base, pieces) * job.carton.weight
        <= job.carton.crush_limit * pieces
    }
  } by {
    if pieces > 0 {
      never_underestimates(layers, level, base, pieces)
      within_limit(
        rules.pieces_carried(layers, level, base, pieces),
        load_rounded_up(layers, level, base),
        pieces,
        job.carton.weight,
        job.carton.crush_limit,
      )
    }
  }
}

proof fn below_shown(exact: Int, rounded: Int, pieces: Int, weight: Int, shown: Int) {
  require pieces > 0, weight > 0, exact * parts_per_carton <= rounded * pieces
  require 2 * rounded * weight < (2 * shown + 1) * parts_per_carton
  claim 2 * exact * weight < (2 * shown + 1) * pieces
}

pub proof fn nearest_is_not_understated(
  job: Job,
  layers: [Layer],
  level: Int,
  base: Rect,
  shown: Int,
) {
  require is_nearest_weight(job, load_rounded_up(layers, level, base), shown)
  claim rules.is_not_understated(job, layers, level, base, shown)

  prove every pieces: Int {
    if pieces > 0 {
      2 * rules.pieces_carried(layers, level, base, pieces) * job.carton.weight
        < (2 * shown + 1) * pieces
    }
  } by {
    if pieces > 0 {
      never_underestimates(layers, level, base, pieces)
      below_shown(
        rules.pieces_carried(layers, level, base, pieces),
        load_rounded_up(layers, level, base),
        pieces,
        job.carton.weight,
        shown,
      )
    }
  }
}

proof fn sums_by_position(layers: [Layer], level: Int, above: [Int], supports: [Int], base: Rect) {
  require level >= 0, are_loads_at(layers, level + 1, above), supports.size == above.size
  require every at in 0..supports.size {
    supports[at] == rules.area_resting_on(layers[level], layers[level + 1][at])
  }

  claim load_rounded_up(layers, level, base)
    == range_list(0, above.size).sum(at => share_from(layers[level + 1], above, supports, base, at))
}
