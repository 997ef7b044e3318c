// Adds a partial layer to a load. When the crush limit isn't a whole number of cartons, columns
// have strength to spare, and a carton that straddles several of them can use it.
import ./crush
import ./geometry { Layer, Rect }
import ./inspection { Load }
import ./job { Job }

// Returns `layer` moved by half a carton in each of the ways that make it straddle its own seams.
pub fn straddling(job: Job, layer: Layer) -> List<Layer> {
  shifts = [0, job.carton.length / 2, job.carton.width / 2]
  var moved = List<Layer>()
  for dx in shifts {
    for dy in shifts { moved.push_unique(layer.map(base => base.moved(dx, dy))) }
  }

  moved
}

// Returns the cartons of `pattern` that can be put on the load, one after another. The work that
// this takes is subtracted from `effort_left`, and it stops early if that runs out.
pub fn partial_layer(load: Load, pattern: Layer, edit effort_left: Int) -> Layer {
  job = load.job
  spare_count = job.cartons_by_weight() - load.count()
  var carried = copy load.carried, layer = List<Rect>()
  for base in geometry.supported(job, load.layers, pattern) {
    if layer.size == spare_count or effort_left <= 0 { break }
    if geometry.overhang(job, base) > job.overhang { continue }
    additions = added_loads(job, load.layers, carried, base, edit effort_left) else continue
    for added in additions { carried[added.level][added.at] += added.load }
    layer.push(base)
  }

  layer
}

data Addition { level: Size, at: Size, load: Int }

// Follows the weight of one more carton down through just the cartons that it reaches. Returns none
// if that crushes one.
fn added_loads(
  job: Job,
  layers: [Layer],
  carried: [List<Int>],
  top: Rect,
  edit effort_left: Int,
) -> List<Addition>? {
  var additions = List<Addition>(), falling: List<(Rect, Int)> = [(top, crush.parts_per_carton)]
  for level, layer in reverse layers {
    var received = Map<Size, Int>()
    for (base, load) in falling {
      support = geometry.area_on(job, layer, base)
      (first, end) = geometry.nearby(job, layer, base)
      effort_left -= end - first
      for at in first..end {
        contact = geometry.contact_area(base, layer[at])
        if contact > 0 {
          received.get_or_insert(at, 0) += crush.share(load, contact, support)
        }
      }
    }

    falling.clear()
    for at, load in received {
      if not crush.is_bearable(job, carried[level][at] + load) { return none }
      additions.push(Addition { level, at, load })
      falling.push((layer[at], load))
    }
  }

  additions
}
