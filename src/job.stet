// What the engineer asks for. Every length and weight is a whole number of thousandths of their
// unit, so that comparisons with a limit are exact.
import ./rules

// These ranges keep areas, and products of a weight and a count, within the integer types.
pub const max_length = 100_000_000
pub const max_weight = 10_000_000_000

// No load holds more than this, since every carton takes memory.
pub const max_cartons = 1_000_000

// A share of a carton's base is counted in thousandths of a percent.
pub const whole_base = 100_000

pub type Length = Int where 1 <= it <= max_length
pub type Margin = Int where 0 <= it <= max_length
pub type Weight = Int where 1 <= it <= max_weight
pub type Allowance = Int where 0 <= it <= max_weight
pub type SupportShare = Int where 0 <= it <= whole_base

pub type Thousandths = Decimal(3)

// Shows a number of thousandths as the user would write it.
pub fn number(thousandths: Int) -> Text {
  Thousandths.units(thousandths).text().without_trailing_zeros()
}

// On its side, the shorter of a carton's length and width is vertical, and on its end the longer.
pub table Way | label: Str {
  upright     | "upright"
  side        | "on side"
  end         | "on end"
}

// A carton may only be laid down in a way that has a crush limit.
pub data Carton {
  length: Length,
  width: Length,
  height: Length,
  weight: Weight,
  crush_limit: Allowance,
  side_crush_limit: Allowance? = none,
  end_crush_limit: Allowance? = none,
}

// The limits include the pallet's own height and weight.
pub data Pallet {
  length: Length,
  width: Length,
  height_limit: Length,
  weight_limit: Weight,
  deck_height: Margin = 0,
  weight: Allowance = 0,
}

pub data Job { carton: Carton, pallet: Pallet, overhang: Margin, min_support: SupportShare }

pub fn Carton.long_side(self) -> Length { max(@length, @width) }
pub fn Carton.short_side(self) -> Length { min(@length, @width) }
pub fn Carton.base_area(self) -> Int { @length * @width }

fn Carton.limit_for(self, way: Way) -> Allowance? {
  match way {
    :upright => @crush_limit
    :side => @side_crush_limit
    :end => @end_crush_limit
  }
}

pub fn Job.allows(self, way: Way) -> Bool {
  claim result == rules.is_allowed(self, way)

  @carton.limit_for(way) is not none
}

pub fn Job.allowed_ways(self) -> List<Way> {
  claim every way: Way { result.has(way) == rules.is_allowed(self, way) }

  Way.all.filter(way => @allows(way))
}

pub fn Job.allows_laying(self) -> Bool { @allows(:side) or @allows(:end) }

// Returns the job with its cartons only allowed to be upright, or one of these two ways up.
pub fn Job.limited_to(self, first: Way, second: Way) -> Job {
  var job = self
  if first != :side and second != :side { job.carton.side_crush_limit = none }
  if first != :end and second != :end { job.carton.end_crush_limit = none }
  job
}

// Returns the job for a carton that's upright when this one is `way` up, and has no other way.
pub fn Job.retyped(self, way: Way) -> Job {
  require @allows(way)
  claim result == rules.retyped(self, way)

  (length, width, height) = match way {
    :upright => (@carton.length, @carton.width, @carton.height)
    :side => (@carton.long_side(), @carton.height, @carton.short_side())
    :end => (@carton.short_side(), @carton.height, @carton.long_side())
  }

  crush_limit = @carton.limit_for(way) else panic("a way that's allowed has a limit")
  Job { ..self, carton: Carton { length, width, height, weight: @carton.weight, crush_limit } }
}

// Returns the height of layers that are these ways up, without the pallet's own.
pub fn Job.height_of(self, ways: [Way]) -> Int {
  claim result == rules.height_of(self, ways)

  var height = 0
  for way in ways { height += @retyped(way).carton.height }

  height
}

// Returns the job as it would be given with either side of the deck first, and either side of the
// carton's base. It begins with the job itself.
pub fn Job.in_each_order(self) -> List<Job> {
  claim result.first() == self
  claim every other: Job { result.has(other) == rules.is_same_job(self, other) }

  carton = Carton { ..@carton, length: @carton.width, width: @carton.length }
  pallet = Pallet { ..@pallet, length: @pallet.width, width: @pallet.length }
  var jobs: List<Job> = [self]
  jobs.push_unique(Job { ..self, carton })
  jobs.push_unique(Job { ..self, pallet })
  jobs.push_unique(Job { ..self, carton, pallet })
  jobs
}

pub fn Job.with_long_sides_first(self) -> Job {
  claim rules.is_same_job(self, result)

  (length, width) = (max(@pallet.length, @pallet.width), min(@pallet.length, @pallet.width))
  Job {
    ..self,
    carton: Carton { ..@carton, length: @carton.long_side(), width: @carton.short_side() },
    pallet: Pallet { ..@pallet, length, width },
  }
}

pub fn Job.headroom(self) -> Margin { max(@pallet.height_limit - @pallet.deck_height, 0) }

pub fn Job.layers_by_height(self) -> Size { @headroom() / @carton.height }

pub fn Job.cartons_by_weight(self) -> Size {
  max(@pallet.weight_limit - @pallet.weight, 0) / @carton.weight
}

pub fn Job.most_cartons(self) -> Size { min(@cartons_by_weight(), max_cartons) }

// Returns whether a carton may stand with this much of its base on something. It has to touch
// something even if no share is required.
pub fn Job.is_enough_support(self, area: Int) -> Bool {
  area > 0 and i128(area) * whole_base >= i128(@carton.base_area()) * @min_support
}
