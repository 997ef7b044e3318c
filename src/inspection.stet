// The one judge of whether a stack is safe. The search only proposes stacks, and only a Load, which
// nothing but `inspect` can make, is ever reported.
import ./contacts { Index }
import ./crush
import ./geometry { Layer, Rect }
import ./job { Job }
import ./rules

pub type Fault =
  | too_tall
  | too_heavy
  | empty_layer
  | wrong_size
  | overlap
  | overhang
  | unsupported
  | crushed

pub type Load {
  pub readonly job: Job,
  pub readonly layers: List<Layer>,       // from the bottom up
  pub readonly carried: List<List<Int>>,  // the load on each carton, as `crush.loads` gives it
}
  claim rules.is_within_limits(@job, @layers)
  claim every layer in @layers { layer.size > 0 }  // An empty one would add to the printed height.
  claim every level in 0..@layers.size { rules.is_sound_layer(@job, @layers, level) }
  claim every level in 0..@layers.size {
    every base in @layers[level] { rules.is_uncrushed(@job, @layers, level, base) }
  }
  claim @carried.size == @layers.size
    and every level in 0..@layers.size { crush.are_loads_at(@layers, level, @carried[level]) }
  claim every layer in @carried {
    every load in layer {
      load * @job.carton.weight <= @job.carton.crush_limit * crush.parts_per_carton
    }
  }

pub fn carton_count(layers: [Layer]) -> Int { layers.sum(layer => layer.size) }

pub fn Load.count(self) -> Int { carton_count(@layers) }

// These are the spec's rules, except that loads are rounded up.
pub spec fn is_acceptable(job: Job, layers: [Layer]) -> Bool {
  rules.is_within_limits(job, layers)
    and (every layer in layers { layer.size > 0 })
    and (every level in 0..layers.size { rules.is_sound_layer(job, layers, level) })
    and every level in 0..layers.size {
      every base in layers[level] {
        crush.load_rounded_up(layers, level, base) * job.carton.weight
          <= job.carton.crush_limit * crush.parts_per_carton
      }
    }
}

pub fn inspect(job: Job, take layers: List<Layer>) -> Load {
  claim succeeds == is_acceptable(job, old layers)
  claim if succeeds { result.job == job and result.layers == old layers }

  if layers.size > job.layers_by_height() { fail Fault.too_tall }
  if carton_count(layers) > job.cartons_by_weight() { fail Fault.too_heavy }
  if layers.any(layer => layer.is_empty()) { fail Fault.empty_layer }
  for level, layer in layers {
    if geometry.repeats(layers, level) { continue }
    check_placement(job, layer)
    check_no_overlap(layer)
    check_support(job, layers[..level], layer)
  }

  carried = crush.loads(job, layers)
  if not crush.are_bearable(job, carried) { fail Fault.crushed }
  prove every level in 0..layers.size {
    every at in 0..layers[level].size { rules.is_uncrushed(job, layers, level, layers[level][at]) }
  } by {
    crush.bearable_is_uncrushed(job, layers, level, layers[level][at])
  }

  Load { job, layers, carried }
}

fn check_placement(job: Job, layer: [Rect]) {
  claim succeeds == every base in layer {
    rules.is_carton(job, base) and rules.is_within_overhang(job, base)
  }

  carton = job.carton
  for base in layer {
    is_straight = base.length == carton.length and base.width == carton.width
    is_turned = base.length == carton.width and base.width == carton.length
    if not (is_straight or is_turned) { fail Fault.wrong_size }
    if geometry.overhang(job, base) > job.overhang { fail Fault.overhang }
  }
}

fn check_no_overlap(layer: [Rect]) {
  claim succeeds == rules.has_no_overlap(layer)

  index = Index(layer)
  for at, base in layer {
    if index.touching(base).any(other => other > at) { fail Fault.overlap }
  }
}

fn check_support(job: Job, below: [Layer], layer: [Rect]) {
  claim succeeds == every base in layer { rules.is_supported(job, below, below.size, base) }

  for area in contacts.supports(job, below, layer) {
    if not job.is_enough_support(area) { fail Fault.unsupported }
  }
}
