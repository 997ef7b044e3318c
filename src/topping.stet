// Adds a partial layer to a load. When the crush limit isn't a whole number of cartons, columns
// have strength to spare, and a carton that straddles several of them can use it.
import ./contacts { Index }
import ./crush
import ./geometry { Layer, Rect }
import ./inspection { Load }
import ./job { Job }

// About how many cartons are looked at to find a base's contacts in a large layer.
const effort_per_lookup = 12

// Returns `layer` moved by half a carton in each of the ways that make it straddle its own seams.
pub fn straddling(job: Job, layer: Layer) -> List<Layer> {
  shifts = [0, job.carton.length / 2, job.carton.width / 2]
  var moved = List<Layer>()
  for dx in shifts {
    for dy in shifts { moved.push_unique(layer.map(base => base.moved(dx, dy))) }
  }

  moved
}

// Returns the cartons of `pattern` that can be put on the load, one after another. The work that
// this takes is subtracted from `effort_left`, and it stops early if that runs out.
pub fn partial_layer(load: Load, pattern: Layer, edit effort_left: Int) -> Layer {
  job = load.job
  spare_count = job.cartons_by_weight() - load.count()
  indexes = load.layers.map(layer => Index(layer))
  var carried = copy load.carried, layer = List<Rect>()
  for base in contacts.supported(job, load.layers, pattern) {
    if layer.size == spare_count or effort_left <= 0 { break }
    if geometry.overhang(job, base) > job.overhang { continue }
    additions = added_loads(job, indexes, carried, base, edit effort_left) else continue
    for added in additions { carried[added.level][added.at] += added.load }
    layer.push(base)
  }

  layer
}

data Addition { level: Size, at: Size, load: Int }

// Follows the weight of one more carton down through just the cartons that it reaches. Returns none
// if that crushes one.
fn added_loads(
  job: Job,
  layers: [Index],
  carried: [List<Int>],
  top: Rect,
  edit effort_left: Int,
) -> List<Addition>? {
  var additions = List<Addition>(), falling: List<(Rect, Int)> = [(top, crush.parts_per_carton)]
  for level, index in reverse layers {
    layer = index.layer
    var received = Map<Size, Int>()
    for (base, load) in falling {
      touched = index.touching(base)
      support = touched.sum(at => geometry.contact_area(base, layer[at]))
      effort_left -= touched.size + min(layer.size / 2, effort_per_lookup)
      for at in touched {
        contact = geometry.contact_area(base, layer[at])
        received.get_or_insert(at, 0) += crush.share(load, contact, support)
      }
    }

    falling.clear()
    for at, load in received {
      if not crush.is_bearable(job, carried[level][at] + load) { return none }
      additions.push(Addition { level, at, load })
      falling.push((layer[at], load))
    }
  }

  additions
}
