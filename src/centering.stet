// Slides a load, as one piece, to bring its center of weight over the middle of the deck.
import ./geometry { Layer, Offset }
import ./inspection { carton_count }
import ./job { Job }

// Returns the center of weight minus the middle of the deck. There has to be a carton.
pub fn off_center(job: Job, layers: [Layer]) -> Offset {
  // The distances are doubled, since a center may be halfway between two thousandths.
  x = layers.sum(layer => layer.sum(base => 2 * base.x + base.length - job.pallet.length))
  y = layers.sum(layer => layer.sum(base => 2 * base.y + base.width - job.pallet.width))
  count = carton_count(layers)
  Offset { x: nearest(x, 2 * count), y: nearest(y, 2 * count) }
}

// Divides and rounds, with an exact half going toward zero.
fn nearest(dividend: Int, divisor: Int) -> Int {
  require divisor > 0

  size = (2 * dividend.abs() + divisor - 1) / (2 * divisor)
  if dividend < 0 { -size } else { size }
}
