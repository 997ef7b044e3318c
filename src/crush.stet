// Works out the weight that rests on each carton.
import ./geometry { Layer, Rect }
import ./job { Job }

// Loads are counted in parts of one carton's weight. This number has many small factors, so the
// usual shares are exact. Any other share is rounded up, so that a load is never underestimated.
pub const parts_per_carton = 128 * 243 * 125 * 49 * 11 * 13

// Returns the load on each carton, in the same order as `layers`. Every carton has to be supported.
pub fn loads(job: Job, layers: [Layer]) -> List<List<Int>> {
  var carried = layers.map(layer => List.filled(layer.size, 0))
  for level in reverse 1..layers.size {
    carried[level - 1] = pass_down(job, layers[level], carried[level], layers[level - 1])
  }

  carried
}

// Returns the load on each carton of `lower`, given the load on each carton of `upper`.
fn pass_down(job: Job, upper: [Rect], carried: [Int], lower: [Rect]) -> List<Int> {
  supports = upper.map(base => geometry.area_on(job, lower, base))
  lower.map(base => {
    (first, end) = geometry.nearby(job, upper, base)
    var load = 0
    for at in first..end {
      contact = geometry.contact_area(upper[at], base)
      if contact > 0 {
        load += share(parts_per_carton + carried[at], contact, supports[at])
      }
    }

    load
  })
}

pub fn share(load: Int, contact: Int, support: Int) -> Int {
  Int((i128(load) * contact + support - 1) / support)
}

pub fn is_bearable(job: Job, load: Int) -> Bool {
  i128(load) * job.carton.weight <= i128(job.carton.crush_limit) * parts_per_carton
}

pub fn are_bearable(job: Job, carried: [List<Int>]) -> Bool {
  carried.all(layer => layer.all(load => is_bearable(job, load)))
}

// Converts a load to the nearest thousandth of the user's unit of weight.
pub fn as_weight(job: Job, load: Int) -> Int {
  Int((i128(load) * job.carton.weight + parts_per_carton / 2) / parts_per_carton)
}
