// The facts about a load that are reported, in the user's units.
import json { Json }
import ./crush
import ./geometry
import ./grid
import ./inspection { Load }
import ./job { Thousandths, whole_base }

// (x, y, z) is the carton's corner that's nearest the origin, with z measured from the floor.
pub data Placement {
  layer: Int,
  x: Thousandths,
  y: Thousandths,
  z: Thousandths,
  size_x: Thousandths,
  size_y: Thousandths,
  support_percent: Thousandths,
  load: Thousandths,
}

pub data Summary {
  count: Int,
  plain_grid_count: Int,
  layer_counts: List<Int>,
  height: Thousandths,
  weight: Thousandths,
  cartons: List<Placement>,
}

pub Summary is Json

pub fn summarize(load: Load) -> Summary {
  job = load.job
  Summary {
    count: load.count(),
    plain_grid_count: grid.best_count(job),
    layer_counts: load.layers.map(layer => Int(layer.size)),
    height: Thousandths.units(job.pallet.deck_height + load.layers.size * job.carton.height),
    weight: Thousandths.units(job.pallet.weight + load.count() * job.carton.weight),
    cartons: placements(load),
  }
}

fn placements(load: Load) -> List<Placement> {
  job = load.job
  var cartons = List<Placement>()
  for level, layer in load.layers {
    for at, base in layer {
      support = geometry.support_on(job, load.layers[..level], base)
      cartons.push(Placement {
        layer: level + 1,
        x: Thousandths.units(base.x),
        y: Thousandths.units(base.y),
        z: Thousandths.units(job.pallet.deck_height + level * job.carton.height),
        size_x: Thousandths.units(base.length),
        size_y: Thousandths.units(base.width),
        support_percent: Thousandths.units(
          Int(i128(support) * whole_base / job.carton.base_area())
        ),
        load: Thousandths.units(crush.as_weight(job, load.carried[level][at])),
      })
    }
  }

  cartons
}
