// Piles patterns into stacks. Each stack keeps to the support, height and weight rules, and it's
// left to the caller to see whether it crushes a carton.
import ./contacts
import ./geometry { Layer }
import ./grid
import ./job { Job }
import ./rules

// Adds the layers that `next` gives for what's there so far, until a limit is reached. A stack is
// no taller than a column may be, since more full layers than that would crush the bottom one.
pub fn pile(job: Job, next: fn([Layer]) -> Layer) -> List<Layer> {
  // A stack takes memory before it's inspected, so it has to keep to the limit too.
  claim rules.total_cartons(result) <= rules.carton_limit

  var layers = List<Layer>(), left: Int = job.most_cartons()
  while layers.size < grid.column_height(job) and left > 0 {
    invariant left >= 0 and rules.total_cartons(layers) + left == job.most_cartons()

    layer = geometry.most_central(job, next(layers), left)
    if layer.is_empty() { break }
    left -= layer.size
    layers.push(layer)
  }

  layers
}

pub fn columns(job: Job, pattern: Layer) -> List<Layer> {
  bottom = contacts.supported(job, [], pattern)
  pile(job, _ => bottom)
}

// Takes turns between two patterns, leaving out the cartons that would lack support.
pub fn alternating(job: Job, first: Layer, second: Layer) -> List<Layer> {
  pile(job, below => {
    if geometry.repeats(below, below.size - 1) { return below[below.size - 2] }
    contacts.supported(job, below, if below.size % 2 == 0 { first } else { second })
  })
}

// Makes each layer from whichever of `uppers` rests the most cartons on the one below. Once none is
// denser, the stack goes on in columns.
pub fn widening(job: Job, bottom: Layer, uppers: [Layer]) -> List<Layer> {
  pile(job, below => {
    var best: Layer = below.last() else return contacts.supported(job, [], bottom)
    if below.size >= 2 and below[below.size - 2].size == best.size { return best }
    for pattern in uppers {
      if pattern.size <= best.size { continue }
      layer = contacts.supported(job, below, pattern)
      if layer.size > best.size { best = layer }
    }

    best
  })
}

// Homes in on the most layers of a stack that are safe, from `fewest` to `most`. Taking a layer off
// never adds to a load, so if the whole stack fails, that's done by halving. The last height that
// `is_safe` accepts is the tallest.
pub fn try_heights(fewest: Int, most: Int, is_safe: fn(Int) -> Bool) {
  if is_safe(most) { return }
  var safe = fewest - 1, rejected = most
  while rejected - safe > 1 {
    height = (safe + rejected) / 2
    if is_safe(height) { safe = height } else { rejected = height }
  }
}
