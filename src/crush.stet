// Works out the weight that rests on each carton.
part proofs/crush

import ./contacts { Index }
import ./geometry { Layer, Rect }
import ./job { Job }
import ./rules

// Loads are counted in parts of one carton's weight. This number has many small factors, so the
// usual shares are exact. Any other share is rounded up, so that a load is never underestimated.
pub const parts_per_carton = 128 * 243 * 125 * 49 * 11 * 13

pub spec fn share_rounded_up(load: Int, contact: Int, support: Int) -> Int {
  if support > 0 { (load * contact + support - 1).floor_div(support) } else { 0 }
}

pub spec fn load_rounded_up(layers: [Layer], level: Int, base: Rect) -> Int {
  decreases layers.size - level
  claim result >= 0

  if level < 0 or level + 1 >= layers.size { return 0 }
  layers[level + 1].sum(
    upper => share_rounded_up(
      parts_per_carton + load_rounded_up(layers, level + 1, upper),
      rules.shared_area(upper, base),
      rules.area_resting_on(layers[level], upper),
    )
  )
}

pub spec fn are_loads_at(layers: [Layer], level: Int, carried: [Int]) -> Bool {
  0 <= level < layers.size and carried.size == layers[level].size and every at in 0..carried.size {
    carried[at] == load_rounded_up(layers, level, layers[level][at])
  }
}

// Returns the load on each carton, in the same order as `layers`. Every carton has to be supported.
pub fn loads(job: Job, layers: [Layer]) -> List<List<Int>> {
  claim result.size == layers.size
  claim every level in 0..layers.size { are_loads_at(layers, level, result[level]) }

  supports = contacts.stack_supports(job, layers)
  var carried = layers.map(layer => List.filled(layer.size, 0))
  for level in reverse 0..max(layers.size - 1, 0) {
    invariant every done in level..layers.size { are_loads_at(layers, done, carried[done]) }

    carried[level] = pass_down(layers, level, carried[level + 1], supports[level + 1])
  }

  carried
}

// Returns the load on each carton at `level`, given the load on each carton of the layer above.
fn pass_down(layers: [Layer], level: Size, above: [Int], supports: [Int]) -> List<Int> {
  proved require are_loads_at(layers, level + 1, above), supports.size == above.size
  proved require every at in 0..supports.size {
    supports[at] == rules.area_resting_on(layers[level], layers[level + 1][at])
  }

  claim are_loads_at(layers, level, result)

  lower = layers[level]
  upper = layers[level + 1]
  index = Index(upper)
  var carried = List<Int>()
  for base in lower {
    load = load_from(index, above, supports, base)
    proof sums_by_position(layers, level, above, supports, base)
    carried.push(load)
  }

  carried
}

spec fn share_from(upper: [Rect], carried: [Int], supports: [Int], base: Rect, at: Int) -> Int {
  if 0 <= at < upper.size and carried.size == upper.size and supports.size == upper.size {
    share_rounded_up(
      parts_per_carton + carried[at],
      rules.shared_area(upper[at], base),
      supports[at],
    )
  } else {
    0
  }
}

// Returns the load that the cartons of `upper` put on `base`.
fn load_from(upper: Index, carried: [Int], supports: [Int], base: Rect) -> Int {
  proved require carried.size == upper.layer.size, supports.size == upper.layer.size
  claim result
    == range_list(0, carried.size).sum(at => share_from(upper.layer, carried, supports, base, at))

  touched = upper.touching(base)
  var load = 0
  for done, at in touched {
    invariant load
      == touched[..done].sum(each => share_from(upper.layer, carried, supports, base, each))

    contact = geometry.contact_area(upper.layer[at], base)
    load += share(parts_per_carton + carried[at], contact, supports[at])
  }

  proof contacts.only_touching_count(
    upper.layer,
    base,
    at => share_from(upper.layer, carried, supports, base, at),
  )
  load
}

pub fn share(load: Int, contact: Int, support: Int) -> Int {
  require load >= 0, contact > 0, support > 0
  claim result == share_rounded_up(load, contact, support)

  Int((i128(load) * contact + support - 1) / support)
}

pub spec fn is_within_limit(job: Job, load: Int) -> Bool {
  load * job.carton.weight <= job.carton.crush_limit * parts_per_carton
}

pub fn is_bearable(job: Job, load: Int) -> Bool {
  i128(load) * job.carton.weight <= i128(job.carton.crush_limit) * parts_per_carton
}

pub fn are_bearable(job: Job, carried: [Int]) -> Bool {
  claim result == every load in carried { is_within_limit(job, load) }

  carried.all(load => is_bearable(job, load))
}

pub spec fn is_nearest_weight(job: Job, load: Int, weight: Int) -> Bool {
  (2 * weight - 1) * parts_per_carton
    <= 2 * load * job.carton.weight
    < (2 * weight + 1) * parts_per_carton
}

// Converts a load to the nearest thousandth of the user's unit of weight.
pub fn as_weight(job: Job, load: Int) -> Int {
  claim if load >= 0 { is_nearest_weight(job, load, result) }

  Int((i128(load) * job.carton.weight + parts_per_carton / 2) / parts_per_carton)
}
