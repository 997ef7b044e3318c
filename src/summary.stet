// The facts about a load that are reported, in the user's units. Those about the slide are given if
// it was centered, and the other optional ones if the job allows cartons to be laid down.
import json { Json }
import ./centering
import ./contacts
import ./crush
import ./geometry { Layer }
import ./grid
import ./inspection { Load }
import ./job { Job, Thousandths, Way, whole_base }
import ./laying { Answer }
import ./rules

// (x, y, z) is the carton's corner that's nearest the origin, with z measured from the floor.
pub data Placement {
  layer: Int,
  x: Thousandths,
  y: Thousandths,
  z: Thousandths,
  size_x: Thousandths,
  size_y: Thousandths,
  size_z: Thousandths?,
  support_percent: Thousandths,
  load: Thousandths,
}

pub data Summary {
  count: Int,
  plain_grid_count: Int,
  upright_count: Int?,
  layer_counts: List<Int>,
  layer_ways: List<Way>?,
  height: Thousandths,
  weight: Thousandths,
  moved_x: Thousandths?,
  moved_y: Thousandths?,
  off_center_x: Thousandths?,
  off_center_y: Thousandths?,
  cartons: List<Placement>,
}

pub Summary is Json

pub fn summarize(answer: Answer) -> Summary {
  spec load = answer.load
  claim result.count == rules.total_cartons(load.layers)
  claim rules.is_no_fewer_in_any_way(load.job, result.plain_grid_count)
  claim result.layer_counts.size == load.layers.size
    and every level, layer in load.layers { result.layer_counts[level] == layer.size }

  claim result.height.units == load.job.pallet.deck_height + rules.height_of(load.job, load.ways)
  claim result.weight.units == load.job.pallet.weight + result.count * load.job.carton.weight
  claim lists_every_carton(result.cartons, load.job, load.layers, load.ways)
  claim if rules.allows_laying(load.job) {
    result.upright_count == answer.upright_count and result.layer_ways == load.ways
  } else {
    result.upright_count is none and result.layer_ways is none
  }

  claim if answer.moved is some(slide) {
    result.moved_x?.units == slide.x
      and result.moved_y?.units == slide.y
      and result.off_center_x is some(x)
      and result.off_center_y is some(y)
      and rules.is_off_center_by(load.job, load.layers, x.units, y.units)
  } else {
    result.moved_x is none
      and result.moved_y is none
      and result.off_center_x is none
      and result.off_center_y is none
  }

  job = answer.load.job
  count = answer.load.count()
  off_center = answer.moved.map(_ => centering.off_center(job, answer.load.layers))
  Summary {
    count,
    plain_grid_count: grid.best_count_in_any_way(job),
    upright_count: if job.allows_laying() { answer.upright_count } else { none },
    layer_counts: answer.load.layers.map(layer => Int(layer.size)),
    layer_ways: if job.allows_laying() { answer.load.ways } else { none },
    height: Thousandths.units(job.pallet.deck_height + job.height_of(answer.load.ways)),
    weight: Thousandths.units(job.pallet.weight + count * job.carton.weight),
    moved_x: answer.moved.map(slide => Thousandths.units(slide.x)),
    moved_y: answer.moved.map(slide => Thousandths.units(slide.y)),
    off_center_x: off_center.map(off => Thousandths.units(off.x)),
    off_center_y: off_center.map(off => Thousandths.units(off.y)),
    cartons: placements(answer.load),
  }
}

// Says that `row` is true of the carton at this place in the stack.
spec fn describes(
  row: Placement,
  job: Job,
  layers: [Layer],
  ways: [Way],
  level: Int,
  at: Int,
) -> Bool {
  if not (0 <= level < layers.size and ways.size == layers.size and 0 <= at < layers[level].size) {
    return false
  }

  base = layers[level][at]
  support = rules.supported_area(job, layers, level, base) * 100_000
  carton = rules.retyped(job, ways[level]).carton
  area = carton.length * carton.width
  row.layer == level + 1
    and row.x.units == base.x
    and row.y.units == base.y
    and row.z.units == job.pallet.deck_height + rules.height_of(job, ways[..level])
    and row.size_x.units == base.length
    and row.size_y.units == base.width
    and (if rules.allows_laying(job) {
      row.size_z is some(size) and size.units == carton.height
    } else {
      row.size_z is none
    })
    and row.support_percent.units * area <= support < (row.support_percent.units + 1) * area
    and crush.is_nearest_weight(job, crush.load_rounded_up(layers, level, base), row.load.units)
    and rules.is_not_understated(job, layers, level, base, row.load.units)
}

// Says that the rows from `first` on describe this layer's cartons, in order.
spec fn lists_layer(
  rows: [Placement],
  first: Int,
  job: Job,
  layers: [Layer],
  ways: [Way],
  level: Int,
) -> Bool {
  0 <= level < layers.size
    and 0 <= first <= rows.size - layers[level].size
    and every at in 0..layers[level].size {
      describes(rows[first + at], job, layers, ways, level, at)
    }
}

spec fn lists_every_carton(rows: [Placement], job: Job, layers: [Layer], ways: [Way]) -> Bool {
  rows.size == rules.total_cartons(layers) and every level in 0..layers.size {
    lists_layer(rows, rules.total_cartons(layers[..level]), job, layers, ways, level)
  }
}

fn placements(load: Load) -> List<Placement> {
  claim lists_every_carton(result, load.job, load.layers, load.ways)

  var cartons = List<Placement>(), z: Int = load.job.pallet.deck_height
  for level, layer in load.layers {
    invariant cartons.size == rules.total_cartons(load.layers[..level])
    invariant every done in 0..level {
      lists_layer(
        cartons,
        rules.total_cartons(load.layers[..done]),
        load.job,
        load.layers,
        load.ways,
        done,
      )
    }

    supports = contacts.supports(load.job, load.layers[..level], layer)
    spec first = cartons.size
    spec before = cartons
    for at in 0..layer.size {
      invariant cartons.size == first + at and cartons[..first] == before
      invariant every done in 0..at {
        describes(cartons[first + done], load.job, load.layers, load.ways, level, done)
      }

      cartons.push(placement(load, level, at, z, supports[at]))
    }

    z += load.job.retyped(load.ways[level]).carton.height
  }

  cartons
}

fn placement(load: Load, level: Size, at: Size, z: Int, support: Int) -> Placement {
  proved require level < load.layers.size and at < load.layers[level].size
  proved require z == load.job.pallet.deck_height + rules.height_of(load.job, load.ways[..level])
  proved require support
    == rules.supported_area(load.job, load.layers, level, load.layers[level][at])
  claim describes(result, load.job, load.layers, load.ways, level, at)

  // Rounding never makes a safe carton look unsafe.
  claim result.support_percent.units >= load.job.min_support
  claim result.load.units <= rules.retyped(load.job, load.ways[level]).carton.crush_limit

  job = load.job
  carton = job.retyped(load.ways[level]).carton
  base = load.layers[level][at]
  weight = crush.as_weight(job, load.carried[level][at])
  proof crush.nearest_is_not_understated(job, load.layers, level, base, weight)
  Placement {
    layer: level + 1,
    x: Thousandths.units(base.x),
    y: Thousandths.units(base.y),
    z: Thousandths.units(z),
    size_x: Thousandths.units(base.length),
    size_y: Thousandths.units(base.width),
    size_z: if job.allows_laying() { Thousandths.units(carton.height) } else { none },
    support_percent: Thousandths.units(Int(i128(support) * whole_base / carton.base_area())),
    load: Thousandths.units(weight),
  }
}

pub fn Summary.least_support(self) -> Thousandths {
  claim every carton in @cartons { result <= carton.support_percent }
  claim result.units == 100_000 or any carton in @cartons { result == carton.support_percent }

  var least: Thousandths = 100
  for carton in @cartons { least = min(least, carton.support_percent) }
  least
}

// Returns the most that a carton carries if it's `way` up, given each layer's way.
pub fn Summary.greatest_load(self, ways: [Way], way: Way) -> Thousandths {
  claim every carton in @cartons {
    if is_placed(carton, ways, way) { result >= carton.load }
  }

  claim result.units == 0
    or any carton in @cartons { is_placed(carton, ways, way) and result == carton.load }

  var greatest: Thousandths = 0
  for carton in @cartons {
    if ways[carton.layer - 1] == way { greatest = max(greatest, carton.load) }
  }

  greatest
}

pub spec fn is_placed(carton: Placement, ways: [Way], way: Way) -> Bool {
  1 <= carton.layer <= ways.size and ways[carton.layer - 1] == way
}
