// The facts about a load that are reported, in the user's units.
import json { Json }
import ./contacts
import ./crush
import ./geometry { Layer }
import ./grid
import ./inspection { Load }
import ./job { Job, Thousandths, whole_base }
import ./rules

// (x, y, z) is the carton's corner that's nearest the origin, with z measured from the floor.
pub data Placement {
  layer: Int,
  x: Thousandths,
  y: Thousandths,
  z: Thousandths,
  size_x: Thousandths,
  size_y: Thousandths,
  support_percent: Thousandths,
  load: Thousandths,
}

pub data Summary {
  count: Int,
  plain_grid_count: Int,
  layer_counts: List<Int>,
  height: Thousandths,
  weight: Thousandths,
  cartons: List<Placement>,
}

pub Summary is Json

pub fn summarize(load: Load) -> Summary {
  claim result.count == rules.total_cartons(load.layers)
  claim rules.is_no_fewer_than_any_grid(load.job, result.plain_grid_count)
  claim result.layer_counts.size == load.layers.size
    and every level, layer in load.layers { result.layer_counts[level] == layer.size }

  claim result.height.units
    == load.job.pallet.deck_height + load.layers.size * load.job.carton.height
  claim result.weight.units == load.job.pallet.weight + result.count * load.job.carton.weight
  claim lists_every_carton(result.cartons, load.job, load.layers)

  job = load.job
  Summary {
    count: load.count(),
    plain_grid_count: grid.best_count(job),
    layer_counts: load.layers.map(layer => Int(layer.size)),
    height: Thousandths.units(job.pallet.deck_height + load.layers.size * job.carton.height),
    weight: Thousandths.units(job.pallet.weight + load.count() * job.carton.weight),
    cartons: placements(load),
  }
}

// Says that `row` is true of the carton at this place in the stack.
spec fn describes(row: Placement, job: Job, layers: [Layer], level: Int, at: Int) -> Bool {
  if not (0 <= level < layers.size and 0 <= at < layers[level].size) { return false }
  base = layers[level][at]
  support = rules.supported_area(job, layers, level, base) * 100_000
  area = job.carton.length * job.carton.width
  row.layer == level + 1
    and row.x.units == base.x
    and row.y.units == base.y
    and row.z.units == job.pallet.deck_height + level * job.carton.height
    and row.size_x.units == base.length
    and row.size_y.units == base.width
    and row.support_percent.units * area <= support < (row.support_percent.units + 1) * area
    and crush.is_nearest_weight(job, crush.load_rounded_up(layers, level, base), row.load.units)
    and rules.is_not_understated(job, layers, level, base, row.load.units)
}

// Says that the rows from `first` on describe this layer's cartons, in order.
spec fn lists_layer(rows: [Placement], first: Int, job: Job, layers: [Layer], level: Int) -> Bool {
  0 <= level < layers.size
    and 0 <= first <= rows.size - layers[level].size
    and every at in 0..layers[level].size { describes(rows[first + at], job, layers, level, at) }
}

spec fn lists_every_carton(rows: [Placement], job: Job, layers: [Layer]) -> Bool {
  rows.size == rules.total_cartons(layers) and every level in 0..layers.size {
    lists_layer(rows, rules.total_cartons(layers[..level]), job, layers, level)
  }
}

fn placements(load: Load) -> List<Placement> {
  claim lists_every_carton(result, load.job, load.layers)

  var cartons = List<Placement>()
  for level, layer in load.layers {
    invariant cartons.size == rules.total_cartons(load.layers[..level])
    invariant every done in 0..level {
      lists_layer(cartons, rules.total_cartons(load.layers[..done]), load.job, load.layers, done)
    }

    supports = contacts.supports(load.job, load.layers[..level], layer)
    spec first = cartons.size
    spec before = cartons
    for at in 0..layer.size {
      invariant cartons.size == first + at and cartons[..first] == before
      invariant every done in 0..at {
        describes(cartons[first + done], load.job, load.layers, level, done)
      }

      cartons.push(placement(load, level, at, supports[at]))
    }
  }

  cartons
}

fn placement(load: Load, level: Size, at: Size, support: Int) -> Placement {
  proved require level < load.layers.size and at < load.layers[level].size
  proved require support
    == rules.supported_area(load.job, load.layers, level, load.layers[level][at])
  claim describes(result, load.job, load.layers, level, at)

  // Rounding never makes a safe carton look unsafe.
  claim result.support_percent.units >= load.job.min_support
  claim result.load.units <= load.job.carton.crush_limit

  job = load.job
  base = load.layers[level][at]
  weight = crush.as_weight(job, load.carried[level][at])
  proof crush.nearest_is_not_understated(job, load.layers, level, base, weight)
  Placement {
    layer: level + 1,
    x: Thousandths.units(base.x),
    y: Thousandths.units(base.y),
    z: Thousandths.units(job.pallet.deck_height + level * job.carton.height),
    size_x: Thousandths.units(base.length),
    size_y: Thousandths.units(base.width),
    support_percent: Thousandths.units(Int(i128(support) * whole_base / job.carton.base_area())),
    load: Thousandths.units(weight),
  }
}

pub fn Summary.least_support(self) -> Thousandths {
  claim every carton in @cartons { result <= carton.support_percent }
  claim result.units == 100_000 or any carton in @cartons { result == carton.support_percent }

  var least: Thousandths = 100
  for carton in @cartons { least = min(least, carton.support_percent) }
  least
}

pub fn Summary.greatest_load(self) -> Thousandths {
  claim every carton in @cartons { result >= carton.load }
  claim result.units == 0 or any carton in @cartons { result == carton.load }

  var greatest: Thousandths = 0
  for carton in @cartons { greatest = max(greatest, carton.load) }
  greatest
}
