// A wide choice of centered layers. Their shapes come from the carton, and the deck and the
// overhang only say which are listed. So a job with a little more room keeps the layers of one with
// less, where `patterns.candidates` would plan other ones.
import ./axis
import ./geometry { Layer, Rect }
import ./grid { Grid }
import ./job { Carton, Job }
import ./patterns
import ./planner { Planner }

// A job with room for more than this in one layer gets an empty catalog.
const max_room = 1000

// Each kind of area gets no more layers once they have this many cartons in all.
const cartons_per_kind = 300_000

// How many cuts along each side are tried for a whole pinwheel. There may be thousands of areas.
const max_cuts = 28

// A bottom layer is spread out in steps, of which this many make the carton's short side.
const spreading_steps = 8

pub data Entry { layer: Layer, outline: Rect }

// Each list begins with its largest layer.
pub data Catalog { bottoms: List<Entry> = [], uppers: List<Entry> = [] }

pub fn Catalog.new(job: Job) -> Catalog {
  if patterns.layer_room(job) > max_room { return Catalog {} }
  Job { carton, pallet, .. } = job
  extra = 2 * patterns.reach(job)
  lengths = snug_spans(carton, pallet.length, extra)
  widths = snug_spans(carton, pallet.width, extra)
  if lengths.is_empty() or widths.is_empty() { return Catalog {} }
  planner = Planner(carton, [pallet.length + extra], [pallet.width + extra])

  // The areas that have no room to spare give the densest layers, so they have their own allowance.
  snug = areas(lengths, widths)
  var bottoms = Set<Layer>(), uppers = Set<Layer>()
  for kind in [snug.filter(area => planner.needs_all_of(area)), snug] {
    layers = layers_for(job, planner, kind)
    bottoms.extend(layers)
    uppers.extend(with_mirror_images(job, layers))
  }

  // A bottom layer whose blocks are moved apart can support a wider one.
  loose_lengths = loose_spans(carton, pallet.length)
  loose_widths = loose_spans(carton, pallet.width)
  loose = areas(loose_lengths, loose_widths + widths) + areas(lengths, loose_widths)
  bottoms.extend(layers_for(job, planner, loose))
  Catalog { bottoms: entries(bottoms), uppers: entries(uppers) }
}

// Returns the most cartons that one of its layers has.
pub fn Catalog.densest(self) -> Int { @bottoms.first()?.layer.size else 0 }

// Returns the sums of carton sides, from a little under the deck's side to `extra` over it.
fn snug_spans(carton: Carton, deck_side: Int, extra: Int) -> List<Int> {
  shortest = max(deck_side - carton.length - carton.width, 0)
  sums = axis.sums_of_sides(carton, deck_side + extra) else return []
  sums.filter(sum => sum > shortest).sorted()
}

// Returns the last few whole numbers of steps that fit the deck's side.
fn loose_spans(carton: Carton, deck_side: Int) -> List<Int> {
  step = carton.short_side().ceil_div(spreading_steps)
  List.filled_by(spreading_steps, back => (deck_side / step - back) * step).filter(span => span > 0)
}

fn areas(lengths: [Int], widths: [Int]) -> List<Rect> {
  lengths.flat_map(length => widths.map(width => Rect { x: 0, y: 0, length, width }))
}

// If there are too many areas, those that are most like the deck are the ones that get layers.
fn layers_for(job: Job, planner: Planner, choices: [Rect]) -> List<Layer> {
  by_likeness = choices.sorted_by(area => {
    max((area.length - job.pallet.length).abs(), (area.width - job.pallet.width).abs())
  })

  var found = Set<Layer>(), cartons = 0
  for area in by_likeness {
    if cartons > cartons_per_kind { break }
    for layer in planner.layouts(area, max_cuts) + two_blocks(job.carton, area) {
      cartons += layer.size
      if not layer.is_empty() { found.add(patterns.centered(job, layer)) }
    }
  }

  found.keys()
}

fn with_mirror_images(job: Job, layers: [Layer]) -> List<Layer> {
  var found = copy layers, cartons = 0
  for layer in layers {
    if cartons > cartons_per_kind { break }
    images = patterns.mirror_images(job, layer)
    cartons += images.size * layer.size
    found.append(images)
  }

  found
}

// Returns the layers that just fill one side of `area` with two blocks, which face different ways
// and are each centered along the other side. The planner only gives these if they're its densest.
fn two_blocks(carton: Carton, area: Rect) -> List<Layer> {
  side_by_side(carton, area.length, area.width)
    + geometry.transposed(side_by_side(carton, area.width, area.length))
}

fn side_by_side(carton: Carton, length: Int, width: Int) -> List<Layer> {
  (long, short) = (carton.long_side(), carton.short_side())
  var found = List<Layer>()
  for cut in 0..=length by long {
    if (length - cut) % short != 0 { continue }
    near = Grid.within(cut, width, long, short)
    far = Grid.within(length - cut, width, short, long)
    found.push(near.bases_at(0, -near.rows * short / 2) + far.bases_at(cut, -far.rows * long / 2))
  }

  found
}

fn entries(layers: Set<Layer>) -> List<Entry> {
  var found = layers.map(layer => Entry { layer, outline: patterns.outline(layer) })
  found.sort_by_int(entry => -entry.layer.size)
  found
}
