// The layers that stacks are made from. With overhang, a layer that's too wide for the deck to
// support may still rest on another, so layers of several sizes are planned.
import ./axis
import ./contacts
import ./geometry { Layer, Rect }
import ./grid { Grid }
import ./job { Job, whole_base }
import ./planner { Planner }

// The planner's time and memory grow faster than its layer, so a job that has room for more than
// this in one layer gets no patterns, and keeps its plain grid.
const max_planned_cartons = 20_000

// Trying all of the upper patterns on one layer takes about this many looks at a pair of cartons.
// That lets a stage of a search try them on each of its 16 bottom layers.
const effort_for_uppers = 2_500_000

// Returns the patterns in order of how many of their cartons the deck supports, the most first.
pub fn candidates(job: Job) -> List<Layer> {
  extra = 2 * reach(job)
  room = layer_room(job)
  if room > max_planned_cartons { return [] }
  sizes_per_side = if room <= 500 { 8 } else if room <= 5000 { 5 } else { 3 }
  lengths = axis.useful_spans(job.carton, job.pallet.length, extra, sizes_per_side)
  widths = axis.useful_spans(job.carton, job.pallet.width, extra, sizes_per_side)

  planner = Planner(job.carton, lengths, widths)
  var found = Set<Layer>()
  for length in lengths {
    for width in widths {
      for layer in planner.layouts(Rect { x: 0, y: 0, length, width }) {
        if not layer.is_empty() { found.add(centered(job, layer)) }
      }
    }
  }

  found.keys().sorted_by(layer => -contacts.supported(job, [], layer).size)
}

// Returns the first of the `bottoms` and their mirror images, as many as there's the effort for.
pub fn uppers(job: Job, bottoms: [Layer]) -> List<Layer> {
  var found = Set<Layer>(), effort = 0
  for pattern in bottoms {
    if effort > effort_for_uppers { break }
    images = [pattern] + mirror_images(job, pattern)
    effort += contacts.effort_to_find(job, images)
    found.extend(images)
  }

  found.keys()
}

// Returns the centered grids that just fit within the outline of `layer`, or have one or two more
// lines, as far as the overhang allows.
pub fn grids_over(job: Job, layer: [Rect]) -> List<Layer> {
  area = outline(layer)
  (room_x, room_y) = (job.pallet.length + 2 * job.overhang, job.pallet.width + 2 * job.overhang)
  var grids = List<Grid>()
  for (length, width) in [
    (job.carton.length, job.carton.width),
    (job.carton.width, job.carton.length),
  ] {
    inner = Grid.within(area.length, area.width, length, width)
    outer = Grid.within(room_x, room_y, length, width)
    for columns in inner.columns..=min(inner.columns + 2, outer.columns) {
      for rows in inner.rows..=min(inner.rows + 2, outer.rows) {
        if 0 < columns * rows <= max_planned_cartons {
          grids.push_unique(Grid { ..inner, columns, rows })
        }
      }
    }
  }

  grids.map(each => each.centered(job))
}

// Returns how far past each edge it's worth planning, which is as far as a carton on the deck can
// stick out, and then one on top of that.
pub fn reach(job: Job) -> Int { min(job.overhang, most_growth(job)) }

// Returns how many cartons' bases would cover the deck and all that's within reach of it. No layer
// that's planned has more.
pub fn layer_room(job: Job) -> Int {
  extra = 2 * reach(job)
  (job.pallet.length + extra) * (job.pallet.width + extra) / job.carton.base_area()
}

// Returns how much longer a layer can be than what it rests on, if its end cartons have support.
pub fn most_growth(job: Job) -> Int {
  2 * job.carton.long_side() * (whole_base - job.min_support) / whole_base
}

pub fn outline(layer: [Rect]) -> Rect {
  var left = layer[0].x, right = left, front = layer[0].y, back = front
  for base in layer {
    left = min(left, base.x)
    right = max(right, base.x + base.length)
    front = min(front, base.y)
    back = max(back, base.y + base.width)
  }

  Rect { x: left, y: front, length: right - left, width: back - front }
}

pub fn centered(job: Job, layer: [Rect]) -> Layer {
  area = outline(layer)
  dx = (job.pallet.length - area.length).floor_div(2) - area.x
  dy = (job.pallet.width - area.width).floor_div(2) - area.y
  layer.map(base => base.moved(dx, dy))
}

// Returns the pattern's different mirror images, in the deck's two center lines and in both.
pub fn mirror_images(job: Job, pattern: Layer) -> List<Layer> {
  var images = List<Layer>()
  for (flips_x, flips_y) in [(true, true), (true, false), (false, true)] {
    image = geometry.in_order(pattern.map(base => Rect {
      ..base,
      x: if flips_x { job.pallet.length - base.x - base.length } else { base.x },
      y: if flips_y { job.pallet.width - base.y - base.width } else { base.y },
    }))

    if image != pattern { images.push_unique(image) }
  }

  images
}
