// Piles patterns into stacks. Each stack keeps to the support, height and weight rules, and it's
// left to the caller to see whether it crushes a carton.
import ./geometry { Layer }
import ./grid
import ./job { Job }

// Adds the layers that `next` gives for what's there so far, until a limit is reached. A stack is
// no taller than a column may be, since more full layers than that would crush the bottom one.
fn pile(job: Job, next: fn([Layer]) -> Layer) -> List<Layer> {
  var layers = List<Layer>(), left: Int = job.cartons_by_weight()
  while layers.size < grid.column_height(job) and left > 0 {
    layer = geometry.most_central(job, next(layers), left)
    if layer.is_empty() { break }
    left -= layer.size
    layers.push(layer)
  }

  layers
}

pub fn columns(job: Job, pattern: Layer) -> List<Layer> {
  bottom = geometry.supported(job, [], pattern)
  pile(job, _ => bottom)
}
