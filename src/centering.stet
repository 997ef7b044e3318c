// Slides a load, as one piece, to bring its center of weight over the middle of the deck.
part proofs/centering

import ./geometry { Layer, Offset, Rect }
import ./inspection { Load, carton_count }
import ./job { Job }
import ./laying { Answer }
import ./rules

// The load has to have a carton. It's checked again in its new place.
pub fn centered(answer: Answer) -> Answer {
  spec found = answer.load
  claim result.load.job == found.job and result.load.ways == found.ways
  claim result.upright_count == answer.upright_count
  claim rules.total_cartons(result.load.layers) == rules.total_cartons(found.layers)
  claim result.moved is some(slide)
    and rules.is_slid(found.layers, slide, result.load.layers)
    and is_best_slide(found, slide)

  // The load never ends up further off center than it was.
  claim rules.imbalance_x(found.job, result.load.layers).abs()
    <= rules.imbalance_x(found.job, found.layers).abs()
  claim rules.imbalance_y(found.job, result.load.layers).abs()
    <= rules.imbalance_y(found.job, found.layers).abs()

  // No carton of the bottom layer is pushed off the deck.
  claim found.layers.size > 0
    and rules.tips_no_carton(found.job, found.layers[0], result.load.layers[0])

  load = answer.load
  slide = best_slide(load)
  moved = inspection.inspect(load.job, geometry.moved(load.layers, slide), copy load.ways) catch _ {
    panic("a slide changes nothing but the overhang and the support of the bottom layer")
  }

  proof never_further_off(load, slide, moved.layers)
  Answer { load: moved, upright_count: answer.upright_count, moved: slide }
}

spec fn allows(load: Load, x: Int, y: Int) -> Bool {
  rules.allows_slide(load.job, load.layers, load.ways, x, y)
}

spec fn is_between(at: Int, a: Int, b: Int) -> Bool { min(a, b) <= at <= max(a, b) }

// Says that `slide` is the whole slide if the limits allow that. If not, it's a part of it that
// can't go a thousandth further along either axis.
spec fn is_best_slide(load: Load, slide: Offset) -> Bool {
  any off: Offset {
    rules.is_off_center_by(load.job, load.layers, off.x, off.y)
      and is_between(slide.x, 0, -off.x)
      and is_between(slide.y, 0, -off.y)
      and (if allows(load, -off.x, -off.y) { slide.x == -off.x and slide.y == -off.y })
      and (slide.x == -off.x or not allows(load, slide.x - off.x.sign(), slide.y))
      and (slide.y == -off.y or not allows(load, slide.x, slide.y - off.y.sign()))
  }
}

// Overhang, support and keeping cartons on the deck come first, so the load may stop short.
fn best_slide(load: Load) -> Offset {
  claim is_best_slide(load, result)
  claim result == Offset { x: 0, y: 0 } or allows(load, result.x, result.y)

  off = off_center(load.job, load.layers)
  goal = Offset { x: -off.x, y: -off.y }
  var slide = Offset { x: 0, y: 0 }

  // A move along one axis can give a corner carton the support for more along the other.
  loop {
    invariant is_between(slide.x, 0, goal.x) and is_between(slide.y, 0, goal.y)

    straight = advance(load, slide, goal)
    along_x = advance(load, straight, Offset { ..straight, x: goal.x })
    along_y = advance(load, along_x, Offset { ..along_x, y: goal.y })
    if along_y == slide { return slide }
    slide = along_y
  }
}

// Goes from a safe slide toward `goal`, as far as is safe. The safe slides on a line have no gaps
// between them, so the last one can be found by halving.
fn advance(load: Load, start: Offset, goal: Offset) -> Offset {
  claim is_between(result.x, start.x, goal.x) and is_between(result.y, start.y, goal.y)
  claim result == start or allows(load, result.x, result.y)
  claim if allows(load, goal.x, goal.y) { result == goal }
  claim if start.y == goal.y and result != goal {
    not allows(load, result.x + (goal.x - start.x).sign(), result.y)
  }

  claim if start.x == goal.x and result != goal {
    not allows(load, result.x, result.y + (goal.y - start.y).sign())
  }

  if can_slide(load, goal) { return goal }
  var safe = start, blocked = goal
  while (blocked.x - safe.x).abs() > 1 or (blocked.y - safe.y).abs() > 1 {
    invariant is_between(blocked.x, start.x, goal.x) and is_between(safe.x, start.x, blocked.x)
    invariant is_between(blocked.y, start.y, goal.y) and is_between(safe.y, start.y, blocked.y)
    invariant not allows(load, blocked.x, blocked.y)
    invariant if start != goal and (start.x == goal.x or start.y == goal.y) { safe != blocked }

    middle = Offset { x: (safe.x + blocked.x) / 2, y: (safe.y + blocked.y) / 2 }
    if can_slide(load, middle) { safe = middle } else { blocked = middle }
  }

  safe
}

fn can_slide(load: Load, slide: Offset) -> Bool {
  claim result == allows(load, slide.x, slide.y)

  job = load.job
  bottom_job = job.retyped(load.ways[0])
  is_supported = load.layers[0].all(base => {
    area = geometry.contact_area(base.moved(slide.x, slide.y), geometry.deck(job))
    bottom_job.is_enough_support(area)
  })

  stays_on_deck = load.layers[0].all(base => {
    keeps_center(base.x, base.length, job.pallet.length, slide.x)
      and keeps_center(base.y, base.width, job.pallet.width, slide.y)
  })

  is_supported and stays_on_deck and load.layers.all(layer => {
    layer.all(base => geometry.overhang(job, base.moved(slide.x, slide.y)) <= job.overhang)
  })
}

// Returns whether a move along one axis leaves a carton's center short of the edge that it moves
// toward, or just on it.
fn keeps_center(start: Int, side: Int, deck_side: Int, distance: Int) -> Bool {
  doubled_center = 2 * (start + distance) + side
  (distance >= 0 or doubled_center >= 0) and (distance <= 0 or doubled_center <= 2 * deck_side)
}

// Returns the center of weight minus the middle of the deck. There has to be a carton.
pub fn off_center(job: Job, layers: [Layer]) -> Offset {
  claim rules.total_cartons(layers) > 0 and rules.is_off_center_by(job, layers, result.x, result.y)

  // The distances are doubled, since a center may be halfway between two thousandths.
  x = layers.sum(layer => layer.sum(base => 2 * base.x + base.length - job.pallet.length))
  y = layers.sum(layer => layer.sum(base => 2 * base.y + base.width - job.pallet.width))
  count = carton_count(layers)
  Offset { x: nearest(x, 2 * count), y: nearest(y, 2 * count) }
}

// Divides and rounds, with an exact half going toward zero.
fn nearest(dividend: Int, divisor: Int) -> Int {
  require divisor > 0
  claim rules.is_nearest(result, dividend, divisor)

  size = (2 * dividend.abs() + divisor - 1) / (2 * divisor)
  if dividend < 0 { -size } else { size }
}
