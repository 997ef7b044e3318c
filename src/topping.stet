// Adds a partial layer to a load. When the crush limit isn't a whole number of cartons, columns
// have strength to spare, and a carton that straddles several of them can use it.
import ./contacts { Contact, Index }
import ./crush
import ./geometry { Layer, Rect }
import ./inspection { Load }
import ./job { Job, Way }

// About how many cartons are looked at to find a base's contacts in a large layer.
const effort_per_lookup = 12

// A thin carton may cross thousands of others, and keeping all such contacts would fill the memory.
const max_kept_contacts = 16

// Returns `layer` moved by half a carton in each of the ways that make it straddle its own seams.
pub fn straddling(job: Job, layer: Layer) -> List<Layer> {
  shifts = [0, job.carton.length / 2, job.carton.width / 2]
  var moved = List<Layer>()
  for dx in shifts {
    for dy in shifts { moved.push_unique(layer.map(base => base.moved(dx, dy))) }
  }

  moved
}

// Returns the cartons of `pattern` that can be put on the load `way` up, one after another. The
// work that this takes is subtracted from `effort_left`, and it stops early if that runs out.
pub fn partial_layer(load: Load, way: Way, pattern: Layer, edit effort_left: Int) -> Layer {
  job = load.job
  spare_count = job.most_cartons() - load.count()
  bases = contacts.supported(job.retyped(way), load.layers, pattern)
  var joints = List.filled_by(load.layers.size, level => {
    upper: [Rect] = if level + 1 < load.layers.size { load.layers[level + 1] } else { bases }
    Joint(job.retyped(load.ways[level]), load.layers[level], upper)
  })

  var carried = copy load.carried, layer = List<Rect>()
  for at, base in bases {
    if layer.size == spare_count or effort_left <= 0 { break }
    if geometry.overhang(job, base) > job.overhang { continue }
    additions = added_loads(edit joints, carried, at, edit effort_left) else continue
    for added in additions { carried[added.level][added.at] += added.load }
    layer.push(base)
  }

  layer
}

data Addition { level: Size, at: Size, load: Int }

// Follows the weight of one more carton, which is at `top` in its layer, down through just the
// cartons that it reaches. Returns none if that crushes one.
fn added_loads(
  edit joints: List<Joint>,
  carried: [List<Int>],
  top: Size,
  edit effort_left: Int,
) -> List<Addition>? {
  var additions = List<Addition>(), reached = List<Size>()
  var falling: List<(Size, Int)> = [(top, crush.parts_per_carton)]
  for level in reverse 0..joints.size {
    edit joint = joints[level]
    for (at, load) in falling { joint.pass_down(at, load, edit reached, edit effort_left) }

    falling.clear()
    for at in reached { falling.push((at, replace(edit joint.received[at], 0))) }
    reached.clear()
    for (at, load) in falling {
      if not crush.is_bearable(joint.lower_job, carried[level][at] + load) { return none }
      additions.push(Addition { level, at, load })
    }
  }

  additions
}

// Where one layer rests on another. The weights of many cartons pass through the same contacts, so
// those are kept once they're found.
type Joint {
  lower_job: Job,  // retyped for the lower layer's way, so that it has that crush limit
  lower: Index,
  upper: [Rect],
  contacts: List<List<Contact>>,  // for each upper carton, or empty if they aren't known
  received: List<Int>,            // what each lower carton has got of the weight being followed
}

fn Joint.new(lower_job: Job, lower: [Rect], upper: [Rect]) -> Joint {
  Joint {
    lower_job,
    lower: Index(lower),
    upper,
    contacts: List.filled(upper.size, List<Contact>()),
    received: List.filled(lower.size, 0),
  }
}

// Divides a load on the upper carton `from` among its supporters, and adds those that had received
// nothing to `reached`.
fn Joint.pass_down(
  edit self,
  from: Size,
  load: Int,
  edit reached: List<Size>,
  edit effort_left: Int,
) {
  if @contacts[from].is_empty() {
    base = @upper[from]
    @contacts[from] = @lower.touching(base)
      .map(at => Contact { at, area: geometry.contact_area(base, @lower.layer[at]) })
  }

  support = @contacts[from].sum(contact => contact.area)
  effort_left -= @contacts[from].size + min(@lower.layer.size / 2, effort_per_lookup)
  for contact in @contacts[from] {
    if @received[contact.at] == 0 { reached.push(contact.at) }
    @received[contact.at] += crush.share(load, contact.area, support)
  }

  if @contacts[from].size > max_kept_contacts { @contacts[from] = [] }
}
