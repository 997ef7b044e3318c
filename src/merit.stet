// Says which of two safe stacks is the better one.
import ./geometry { Layer, Rect }
import ./inspection { carton_count }
import ./job { Job }

// Stacks are compared by each field in turn, and more is better.
pub data Merit {
  count: Int,
  lowness: Int,    // minus the number of layers
  tidiness: Int,   // minus the most overhang
  fullness: Int,   // the cartons below the top layer, so that gaps aren't left under others
  interlock: Int,  // the cartons that tie two or more below them together
}

pub Merit is Ordered

pub fn Merit.of(job: Job, layers: [Layer]) -> Merit {
  var fullness = 0, interlock = 0
  for level in 1..layers.size {
    below = layers[level - 1]
    fullness += below.size
    interlock += layers[level].count(base => supporter_count(job, below, base) >= 2)
  }

  Merit {
    count: carton_count(layers),
    lowness: -layers.size,
    tidiness: -geometry.most_overhang(job, layers),
    fullness,
    interlock,
  }
}

fn supporter_count(job: Job, below: [Rect], base: Rect) -> Int {
  (first, end) = geometry.nearby(job, below, base)
  below[first..end].count(other => geometry.contact_area(base, other) > 0)
}
