// The one judge of whether a stack is safe. The search only proposes stacks, and only a Load, which
// nothing but `inspect` can make, is ever reported.
import ./contacts { Index }
import ./crush
import ./geometry { Layer, Rect }
import ./job { Job, Way, max_cartons }
import ./rules

pub type Fault =
  | wrong_way
  | too_tall
  | too_heavy
  | too_many
  | empty_layer
  | wrong_size
  | overlap
  | overhang
  | unsupported
  | crushed

pub type Load {
  pub readonly job: Job,
  pub readonly layers: List<Layer>,       // from the bottom up
  pub readonly ways: List<Way>,           // which way up each layer's cartons are
  pub readonly carried: List<List<Int>>,  // the load on each carton, as `crush.loads` gives it
}
  claim @ways.size == @layers.size and every way in @ways { rules.is_allowed(@job, way) }
  claim rules.is_within_limits(@job, @layers, rules.height_of(@job, @ways))
  claim every layer in @layers { layer.size > 0 }  // An empty one would add to the printed height.
  claim every level in 0..@layers.size {
    rules.is_sound_layer(rules.retyped(@job, @ways[level]), @layers, level)
  }
  claim every level in 0..@layers.size {
    every base in @layers[level] {
      rules.is_uncrushed(rules.retyped(@job, @ways[level]), @layers, level, base)
    }
  }
  claim @carried.size == @layers.size
    and every level in 0..@layers.size { crush.are_loads_at(@layers, level, @carried[level]) }
  claim every level in 0..@layers.size {
    every load in @carried[level] {
      crush.is_within_limit(rules.retyped(@job, @ways[level]), load)
    }
  }

pub fn carton_count(layers: [Layer]) -> Int { layers.sum(layer => layer.size) }

pub fn Load.count(self) -> Int { carton_count(@layers) }

// These are the spec's rules, except that loads are rounded up.
pub spec fn is_acceptable(job: Job, layers: [Layer], ways: [Way]) -> Bool {
  ways.size == layers.size
    and (every way in ways { rules.is_allowed(job, way) })
    and rules.is_within_limits(job, layers, rules.height_of(job, ways))
    and (every layer in layers { layer.size > 0 })
    and (every level in 0..layers.size {
      rules.is_sound_layer(rules.retyped(job, ways[level]), layers, level)
    })
    and every level in 0..layers.size {
      bears_its_load(rules.retyped(job, ways[level]), layers, level)
    }
}

pub spec fn is_acceptable_upright(job: Job, layers: [Layer]) -> Bool {
  rules.is_within_limits(job, layers, layers.size * job.carton.height)
    and (every layer in layers { layer.size > 0 })
    and (every level in 0..layers.size { rules.is_sound_layer(job, layers, level) })
    and every level in 0..layers.size { bears_its_load(job, layers, level) }
}

pub spec fn bears_its_load(job: Job, layers: [Layer], level: Int) -> Bool {
  0 <= level < layers.size and every base in layers[level] {
    crush.is_within_limit(job, crush.load_rounded_up(layers, level, base))
  }
}

pub fn inspect(job: Job, take layers: List<Layer>, take ways: List<Way>) -> Load {
  require ways.size == layers.size
  claim succeeds == is_acceptable(job, old layers, old ways)
  claim if succeeds {
    result.job == job and result.layers == old layers and result.ways == old ways
  }

  if not ways.all(way => job.allows(way)) { fail Fault.wrong_way }
  if job.height_of(ways) > job.headroom() { fail Fault.too_tall }
  if carton_count(layers) > job.cartons_by_weight() { fail Fault.too_heavy }
  if carton_count(layers) > max_cartons { fail Fault.too_many }
  if layers.any(layer => layer.is_empty()) { fail Fault.empty_layer }
  check_layers(job, layers, ways)

  carried = crush.loads(job, layers)
  for level, way in ways {
    if not crush.are_bearable(job.retyped(way), carried[level]) { fail Fault.crushed }
  }

  prove every level in 0..layers.size {
    every at in 0..layers[level].size {
      rules.is_uncrushed(rules.retyped(job, ways[level]), layers, level, layers[level][at])
    }
  } by {
    crush.bearable_is_uncrushed(rules.retyped(job, ways[level]), layers, level, layers[level][at])
  }

  Load { job, layers, ways, carried }
}

pub fn inspect_upright(job: Job, take layers: List<Layer>) -> Load {
  claim succeeds == is_acceptable_upright(job, old layers)
  claim if succeeds {
    result.job == job and result.layers == old layers and result.is_upright()
  }

  ways = List.filled(layers.size, Way.upright)
  inspect(job, layers, ways)
}

pub spec fn Load.is_upright(self) -> Bool {
  every way in @ways { way == :upright }
}

fn check_layers(job: Job, layers: [Layer], ways: [Way]) {
  proved require ways.size == layers.size
  claim succeeds == every level in 0..layers.size {
    rules.is_sound_layer(rules.retyped(job, ways[level]), layers, level)
  }

  for level, way in ways {
    if geometry.repeats(layers, level) and way == ways[level - 2] {
      // The same layer has passed already, on the same support.
      proof repeat_is_sound(rules.retyped(job, way), layers, level)
    } else {
      check_layer(job.retyped(way), layers, level)
    }
  }
}

proof fn repeat_is_sound(job: Job, layers: [Layer], level: Int) {
  require 3 <= level < layers.size, rules.is_sound_layer(job, layers, level - 2)
  require layers[level] == layers[level - 2], layers[level - 1] == layers[level - 3]
  claim rules.is_sound_layer(job, layers, level)
}

fn check_layer(job: Job, layers: [Layer], level: Size) {
  proved require level < layers.size
  claim succeeds == rules.is_sound_layer(job, layers, level)

  check_placement(job, layers[level])
  check_no_overlap(layers[level])
  check_support(job, layers[..level], layers[level])
}

fn check_placement(job: Job, layer: [Rect]) {
  claim succeeds == every base in layer {
    rules.is_carton(job, base) and rules.is_within_overhang(job, base)
  }

  carton = job.carton
  for base in layer {
    is_straight = base.length == carton.length and base.width == carton.width
    is_turned = base.length == carton.width and base.width == carton.length
    if not (is_straight or is_turned) { fail Fault.wrong_size }
    if geometry.overhang(job, base) > job.overhang { fail Fault.overhang }
  }
}

fn check_no_overlap(layer: [Rect]) {
  claim succeeds == rules.has_no_overlap(layer)

  index = Index(layer)
  for at, base in layer {
    if index.touching(base).any(other => other > at) { fail Fault.overlap }
  }
}

fn check_support(job: Job, below: [Layer], layer: [Rect]) {
  claim succeeds == every base in layer { rules.is_supported(job, below, below.size, base) }

  for area in contacts.supports(job, below, layer) {
    if not job.is_enough_support(area) { fail Fault.unsupported }
  }
}
