// Slides a load, as one piece, to bring its center of weight over the middle of the deck.
import ./geometry { Layer, Offset }
import ./inspection { Load, carton_count }
import ./job { Job }
import ./laying { Answer }

// The load has to have a carton. It's checked again in its new place.
pub fn centered(answer: Answer) -> Answer {
  load = answer.load
  slide = best_slide(load)
  moved = inspection.inspect(load.job, geometry.moved(load.layers, slide), copy load.ways) catch _ {
    panic("a slide changes nothing but the overhang and the support of the bottom layer")
  }

  Answer { load: moved, upright_count: answer.upright_count, moved: slide }
}

// The limits on overhang and support come first, so the load may stop short of the middle.
fn best_slide(load: Load) -> Offset {
  off = off_center(load.job, load.layers)
  goal = Offset { x: -off.x, y: -off.y }
  var slide = Offset { x: 0, y: 0 }

  // A move along one axis can give a corner carton the support for more along the other.
  loop {
    straight = advance(load, slide, goal)
    along_x = advance(load, straight, Offset { ..straight, x: goal.x })
    along_y = advance(load, along_x, Offset { ..along_x, y: goal.y })
    if along_y == slide { return slide }
    slide = along_y
  }
}

// Goes from a safe slide toward `goal`, as far as is safe. The safe slides on a line have no gaps
// between them, so the last one can be found by halving.
fn advance(load: Load, start: Offset, goal: Offset) -> Offset {
  if can_slide(load, goal) { return goal }
  var safe = start, blocked = goal
  while (blocked.x - safe.x).abs() > 1 or (blocked.y - safe.y).abs() > 1 {
    middle = Offset { x: (safe.x + blocked.x) / 2, y: (safe.y + blocked.y) / 2 }
    if can_slide(load, middle) { safe = middle } else { blocked = middle }
  }

  safe
}

fn can_slide(load: Load, slide: Offset) -> Bool {
  job = load.job
  bottom_job = job.retyped(load.ways[0])
  is_supported = load.layers[0].all(base => {
    area = geometry.contact_area(base.moved(slide.x, slide.y), geometry.deck(job))
    bottom_job.is_enough_support(area)
  })

  is_supported and load.layers.all(layer => {
    layer.all(base => geometry.overhang(job, base.moved(slide.x, slide.y)) <= job.overhang)
  })
}

// Returns the center of weight minus the middle of the deck. There has to be a carton.
pub fn off_center(job: Job, layers: [Layer]) -> Offset {
  // The distances are doubled, since a center may be halfway between two thousandths.
  x = layers.sum(layer => layer.sum(base => 2 * base.x + base.length - job.pallet.length))
  y = layers.sum(layer => layer.sum(base => 2 * base.y + base.width - job.pallet.width))
  count = carton_count(layers)
  Offset { x: nearest(x, 2 * count), y: nearest(y, 2 * count) }
}

// Divides and rounds, with an exact half going toward zero.
fn nearest(dividend: Int, divisor: Int) -> Int {
  require divisor > 0

  size = (2 * dividend.abs() + divisor - 1) / (2 * divisor)
  if dividend < 0 { -size } else { size }
}
