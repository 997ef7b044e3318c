// Finds which cartons of a layer a base touches, without looking at the rest.
part proofs/contacts

import ./geometry { Layer, Rect }
import ./job { Job }
import ./rules

// It's quicker to look at this many cartons than to divide them further.
const max_undivided = 16

// The carton at `at` in a layer supports this much of a base.
pub data Contact { at: Size, area: Int }

// The cartons in `first..end` of a layer, with a rectangle around them all.
type Cluster { first: Size, end: Size, bounds: Rect, halves: List<Cluster> }

spec fn Cluster.is_part_of(self, layer: [Rect]) -> Bool {
  @first <= @end <= layer.size
    and (every at in @first..@end { encloses(@bounds, layer[at]) })
    and (@halves.size == 0
      or (@halves.size == 2
        and @halves[0].first == @first
        and @halves[0].end == @halves[1].first
        and @halves[1].end == @end
        and @halves[0].is_part_of(layer)
        and @halves[1].is_part_of(layer)))
}

spec fn encloses(outer: Rect, inner: Rect) -> Bool {
  outer.x <= inner.x
    and inner.x + inner.length <= outer.x + outer.length
    and outer.y <= inner.y
    and inner.y + inner.width <= outer.y + outer.width
}

fn around(a: Rect, b: Rect) -> Rect {
  claim encloses(result, a) and encloses(result, b)

  (x, y) = (min(a.x, b.x), min(a.y, b.y))
  Rect {
    x,
    y,
    length: max(a.x + a.length, b.x + b.length) - x,
    width: max(a.y + a.width, b.y + b.width) - y,
  }
}

fn Cluster.new(layer: [Rect], first: Size, end: Size) -> Cluster {
  proved require first <= end <= layer.size
  claim result.first == first and result.end == end and result.is_part_of(layer)

  if end - first > max_undivided {
    middle = (first + end) / 2
    (low, high) = (Cluster(layer, first, middle), Cluster(layer, middle, end))
    return Cluster { first, end, bounds: around(low.bounds, high.bounds), halves: [low, high] }
  }

  var bounds = if first < end { layer[first] } else { Rect { x: 0, y: 0, length: 0, width: 0 } }
  for at in first..end { bounds = around(bounds, layer[at]) }

  Cluster { first, end, bounds, halves: [] }
}

fn Cluster.add_touching(self, layer: [Rect], base: Rect, edit found: List<Int>) {
  proved require @is_part_of(layer), found == rules.touching(layer[..@first], base)
  claim found == rules.touching(layer[..@end], base)

  if not geometry.touches(base, @bounds) {
    proof none_between(layer, base, @first, @end)
  } else if @halves is [low, high] {
    low.add_touching(layer, base, edit found)
    high.add_touching(layer, base, edit found)
  } else {
    for at in @first..@end {
      if geometry.touches(base, layer[at]) { found.push(at) }
    }
  }
}

// A layer in any order gets the right answers, and one in order of x and then y gets them quickly.
pub type Index { pub readonly layer: [Rect], whole: Cluster }
  claim @whole.first == 0 and @whole.end == @layer.size and @whole.is_part_of(@layer)

pub fn Index.new(layer: [Rect]) -> Index {
  claim result.layer == layer

  Index { layer, whole: Cluster(layer, 0, layer.size) }
}

// Returns the positions of the cartons that `base` touches.
pub fn Index.touching(self, base: Rect) -> List<Int> {
  claim result == rules.touching(@layer, base)

  var found = List<Int>()
  @whole.add_touching(@layer, base, edit found)
  found
}

// Returns how much of `base` lies on the layer's cartons.
pub fn Index.area_under(self, base: Rect) -> Int {
  claim result == rules.area_resting_on(@layer, base)

  touched = @touching(base)
  var area = 0
  for done, at in touched {
    invariant area == touched[..done].sum(each => area_at(@layer, base, each))

    area += geometry.contact_area(base, @layer[at])
  }

  proof only_touching_count(@layer, base, at => area_at(@layer, base, at))
  proof sums_by_position(@layer, base)
  area
}

// Returns how much of each base of `layer` is supported if it's put on top of these layers.
pub fn supports(job: Job, below: [Layer], layer: [Rect]) -> List<Int> {
  claim result.size == layer.size and every at in 0..layer.size {
    result[at] == rules.supported_area(job, below, below.size, layer[at])
  }

  top = below.last() else return layer.map(base => geometry.contact_area(base, geometry.deck(job)))
  index = Index(top)
  layer.map(base => index.area_under(base))
}

pub spec fn are_supports_at(job: Job, layers: [Layer], level: Int, areas: [Int]) -> Bool {
  0 <= level < layers.size and areas.size == layers[level].size and every at in 0..areas.size {
    areas[at] == rules.supported_area(job, layers, level, layers[level][at])
  }
}

// Returns how much of each base in a stack is supported.
pub fn stack_supports(job: Job, layers: [Layer]) -> List<List<Int>> {
  claim result.size == layers.size
  claim every level in 0..layers.size { are_supports_at(job, layers, level, result[level]) }

  var areas = List<List<Int>>()
  for level, layer in layers {
    areas.push(
      if geometry.repeats(layers, level) {
        areas[level - 2]
      } else {
        supports(job, layers[..level], layer)
      }
    )
  }

  areas
}

// Returns the cartons of `pattern` that have enough support on top of these layers.
pub fn supported(job: Job, below: [Layer], pattern: [Rect]) -> Layer {
  var layer = List<Rect>()
  for at, area in supports(job, below, pattern) {
    if job.is_enough_support(area) { layer.push(pattern[at]) }
  }

  layer
}

// Returns about how many looks at a pair of cartons it takes to find these layers' contacts. A
// carton can only touch those in a strip of a layer that's two long sides across.
pub fn effort_to_find(job: Job, layers: [Layer]) -> Int {
  layers.sum(layer => {
    in_strip = min(layer.size, layer.size * 2 * job.carton.long_side() / job.pallet.length)
    layer.size * (in_strip + 4)
  })
}
