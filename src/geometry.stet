// Rectangles as seen from above. The origin is a corner of the deck, x runs along the pallet's
// length and y along its width.
import ./job { Job }
import ./rules

pub data Rect { x: Int, y: Int, length: Int, width: Int }

// The bases of one layer's cartons. The search keeps them in order of x and then y.
pub type Layer = List<Rect>

// A distance along each of the deck's axes.
pub data Offset { x: Int, y: Int }

pub fn Rect.moved(self, dx: Int, dy: Int) -> Rect { Rect { ..self, x: @x + dx, y: @y + dy } }

pub fn moved(layers: [Layer], slide: Offset) -> List<Layer> {
  claim rules.is_slid(layers, slide, result)

  layers.map(layer => layer.map(base => base.moved(slide.x, slide.y)))
}

pub fn deck(job: Job) -> Rect {
  Rect { x: 0, y: 0, length: job.pallet.length, width: job.pallet.width }
}

pub fn touches(a: Rect, b: Rect) -> Bool {
  claim result == (rules.shared_area(a, b) > 0)

  max(a.x, b.x) < min(a.x + a.length, b.x + b.length)
    and max(a.y, b.y) < min(a.y + a.width, b.y + b.width)
}

pub fn contact_area(a: Rect, b: Rect) -> Int {
  claim result == rules.shared_area(a, b)

  width = min(a.y + a.width, b.y + b.width) - max(a.y, b.y)
  if width <= 0 { return 0 }
  length = min(a.x + a.length, b.x + b.length) - max(a.x, b.x)
  if length <= 0 { 0 } else { length * width }
}

// Returns how far `base` sticks out past the deck's edge, on its worst side.
pub fn overhang(job: Job, base: Rect) -> Int {
  along_x = max(-base.x, base.x + base.length - job.pallet.length)
  along_y = max(-base.y, base.y + base.width - job.pallet.width)
  max(max(along_x, along_y), 0)
}

// Returns whether the layer at `level` and the one under it are the same as the two under those.
// That's so for most of a tall stack, and what's known of the lower pair is true of the upper.
pub fn repeats(layers: [Layer], level: Int) -> Bool {
  3 <= level < layers.size
    and layers[level] == layers[level - 2]
    and layers[level - 1] == layers[level - 3]
}

pub fn in_order(layer: [Rect]) -> Layer { layer.sorted_by(base => (base.x, base.y)) }

fn Rect.transposed(self) -> Rect { Rect { x: @y, y: @x, length: @width, width: @length } }

pub spec fn are_transposes(a: [Rect], b: [Rect]) -> Bool {
  a.size == b.size
    and (every base in a { b.has(base.transposed()) })
    and every base in b { a.has(base.transposed()) }
}

// Returns the same stack for a deck whose length and width have changed places.
pub fn transposed(layers: [Layer]) -> List<Layer> {
  claim result.size == layers.size and rules.total_cartons(result) == rules.total_cartons(layers)
  claim every level in 0..layers.size { are_transposes(layers[level], result[level]) }

  layers.map(layer => in_order(layer.map(base => base.transposed())))
}

// Returns the `count` cartons that are nearest the deck's center, so that a partial layer doesn't
// weigh down one end of the pallet.
pub fn most_central(job: Job, layer: [Rect], count: Int) -> Layer {
  claim result.size == min(count, layer.size)
  claim if count >= layer.size { result == layer }
  claim every base in result { layer.has(base) }
  claim if rules.has_no_overlap(layer) { rules.has_no_overlap(result) }

  if count >= layer.size { return copy layer }
  by_distance = layer.sorted_by(base => {
    dx = 2 * base.x + base.length - job.pallet.length
    dy = 2 * base.y + base.width - job.pallet.width
    dx * dx + dy * dy
  })

  in_order(by_distance[..count])
}

pub fn most_overhang(job: Job, layers: [Layer]) -> Int {
  claim result == rules.most_overhang(job, layers)

  var most = 0
  for level, layer in layers {
    invariant most == rules.most_overhang(job, layers[..level])

    for base in layer { most = max(most, overhang(job, base)) }
  }

  most
}
