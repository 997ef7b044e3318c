// What the engineer asks for. Every length and weight is a whole number of thousandths of their
// unit, so that comparisons with a limit are exact.
import ./rules

// These ranges keep areas, and products of a weight and a count, within the integer types.
pub const max_length = 100_000_000
pub const max_weight = 10_000_000_000

// A share of a carton's base is counted in thousandths of a percent.
pub const whole_base = 100_000

pub type Length = Int where 1 <= it <= max_length
pub type Margin = Int where 0 <= it <= max_length
pub type Weight = Int where 1 <= it <= max_weight
pub type Allowance = Int where 0 <= it <= max_weight
pub type Share = Int where 0 <= it <= whole_base

pub type Thousandths = Decimal(3)

// Shows a number of thousandths as the user would write it.
pub fn number(thousandths: Int) -> Text {
  Thousandths.units(thousandths).text().without_trailing_zeros()
}

pub data Carton {
  length: Length,
  width: Length,
  height: Length,
  weight: Weight,
  crush_limit: Allowance,
}

// The limits include the pallet's own height and weight.
pub data Pallet {
  length: Length,
  width: Length,
  height_limit: Length,
  weight_limit: Weight,
  deck_height: Margin = 0,
  weight: Allowance = 0,
}

pub data Job { carton: Carton, pallet: Pallet, overhang: Margin, min_support: Share }

pub fn Carton.long_side(self) -> Length { max(@length, @width) }
pub fn Carton.short_side(self) -> Length { min(@length, @width) }
pub fn Carton.base_area(self) -> Int { @length * @width }

// Returns the job as it would be given with either side of the deck first, and either side of the
// carton's base. It begins with the job itself.
pub fn Job.in_each_order(self) -> List<Job> {
  claim result.first() == self
  claim every other: Job { result.has(other) == rules.is_same_job(self, other) }

  carton = Carton { ..@carton, length: @carton.width, width: @carton.length }
  pallet = Pallet { ..@pallet, length: @pallet.width, width: @pallet.length }
  var jobs: List<Job> = [self]
  jobs.push_unique(Job { ..self, carton })
  jobs.push_unique(Job { ..self, pallet })
  jobs.push_unique(Job { ..self, carton, pallet })
  jobs
}

pub fn Job.layers_by_height(self) -> Size {
  max(@pallet.height_limit - @pallet.deck_height, 0) / @carton.height
}

pub fn Job.cartons_by_weight(self) -> Size {
  max(@pallet.weight_limit - @pallet.weight, 0) / @carton.weight
}

// Returns whether a carton may stand with this much of its base on something. It has to touch
// something even if no share is required.
pub fn Job.is_enough_support(self, area: Int) -> Bool {
  area > 0 and i128(area) * whole_base >= i128(@carton.base_area()) * @min_support
}
