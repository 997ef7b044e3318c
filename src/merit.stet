// Says which of two safe stacks is the better one.
import ./geometry { Layer, Rect }
import ./inspection { carton_count }
import ./job { Job }

// Stacks are compared by each field in turn, and more is better.
pub data Merit {
  count: Int,
  lowness: Int,    // minus the number of layers
  tidiness: Int,   // minus the most overhang
  fullness: Int,   // the cartons below the top layer, so that gaps aren't left under others
  interlock: Int,  // the cartons that tie two or more below them together
}

pub Merit is Ordered

pub fn Merit.of(job: Job, layers: [Layer]) -> Merit {
  var overhang = 0, fullness = 0, interlock = 0
  for level, layer in layers {
    overhang = max(overhang, geometry.most_overhang(job, layer))
    if level == 0 { continue }
    below = layers[level - 1]
    fullness += below.size
    interlock += layer.count(base => supporter_count(job, below, base) >= 2)
  }

  Merit {
    count: carton_count(layers),
    lowness: -layers.size,
    tidiness: -overhang,
    fullness,
    interlock,
  }
}

fn supporter_count(job: Job, below: [Rect], base: Rect) -> Int {
  (first, end) = geometry.nearby(job, below, base)
  below[first..end].count(other => geometry.contact_area(base, other) > 0)
}
