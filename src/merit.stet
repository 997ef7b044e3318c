// Says which of two safe stacks is the better one.
import ./contacts { Index }
import ./geometry { Layer, Rect }
import ./inspection { Load, carton_count }
import ./job { Job }
import ./rules

// Stacks are compared by each field in turn, and more is better.
pub data Merit {
  count: Int,
  lowness: Int,    // minus the number of layers
  tidiness: Int,   // minus the most overhang
  fullness: Int,   // the cartons below the top layer, so that gaps aren't left under others
  interlock: Int,  // the cartons that tie two or more below them together
}

pub Merit is Ordered

pub spec fn Merit.measures(self, job: Job, layers: [Layer]) -> Bool {
  @count == rules.total_cartons(layers)
    and @lowness == -layers.size
    and @tidiness == -rules.most_overhang(job, layers)
    and @fullness == rules.cartons_below_top(layers)
    and @interlock == rules.bridging_cartons(layers)
}

pub fn Merit.of(job: Job, layers: [Layer]) -> Merit {
  claim result.measures(job, layers)

  var fullness = 0, interlock = 0, bridging = List.filled(layers.size, 0)
  for level in 1..layers.size {
    // `interlock` is the total so far, and `bridging` has each layer's part of it.
    invariant interlock == rules.bridging_cartons(layers[..min(level, layers.size)])
    invariant every done in 1..min(level, layers.size) {
      bridging[done]
        == layers[done].count(base => rules.supporter_count(layers[done - 1], base) >= 2)
    }

    bridging[level] = if geometry.repeats(layers, level) {
      bridging[level - 2]
    } else {
      bridging_count(layers[level - 1], layers[level])
    }

    fullness += layers[level - 1].size
    interlock += bridging[level]
  }

  Merit {
    count: carton_count(layers),
    lowness: -layers.size,
    tidiness: -geometry.most_overhang(job, layers),
    fullness,
    interlock,
  }
}

// Loads that may differ in their ways up are compared by this.
pub data Rank { count: Int, upright: Int, merit: Merit }

pub Rank is Ordered

pub spec fn Rank.measures(self, load: Load) -> Bool {
  @count == rules.total_cartons(load.layers)
    and @upright == rules.upright_cartons(load.layers, load.ways)
    and @merit.measures(load.job, load.layers)
}

pub fn Rank.of(load: Load) -> Rank {
  claim result.measures(load)

  var upright = 0
  for level, way in load.ways {
    if way == :upright { upright += load.layers[level].size }
  }

  Rank { count: load.count(), upright, merit: Merit.of(load.job, load.layers) }
}

fn bridging_count(lower: [Rect], upper: [Rect]) -> Int {
  claim result == upper.count(base => rules.supporter_count(lower, base) >= 2)

  below = Index(lower)
  upper.count(base => supporter_count(below, base) >= 2)
}

fn supporter_count(below: Index, base: Rect) -> Int {
  claim result == rules.supporter_count(below.layer, base)

  below.touching(base).size
}
