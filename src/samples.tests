// Jobs, cartons and helpers for the tests of several modules.
import random
import ./geometry { Rect }
import ./inspection { Load }
import ./job { Allowance, Carton, Job, Length, Pallet }

// Cartons of 4 by 2 by 1 that weigh 10, on a deck of 12 by 6, with limits that are far away.
pub fn roomy_job() -> Job {
  Job {
    carton: Carton { length: 4, width: 2, height: 1, weight: 10, crush_limit: 1000 },
    pallet: Pallet { length: 12, width: 6, height_limit: 100, weight_limit: 10_000 },
    overhang: 0,
    min_support: 75_000,
  }
}

pub fn straight(x: Int, y: Int) -> Rect { Rect { x, y, length: 4, width: 2 } }
pub fn turned(x: Int, y: Int) -> Rect { Rect { x, y, length: 2, width: 4 } }

// In mm and kg, on a deck of 1200 by 1000 with room for four upright layers.
pub fn four_layer_job(length: Length, width: Length, crush_limit: Allowance = 100) -> Job {
  Job {
    carton: Carton { length, width, height: 250, weight: 10, crush_limit },
    pallet: Pallet { length: 1200, width: 1000, height_limit: 1000, weight_limit: 5000 },
    overhang: 0,
    min_support: 75_000,
  }
}

// Returns the job with either side of the deck first, and either side of the carton's base. It
// doesn't use `Job.in_each_order`, which is part of what the tests judge.
pub fn with_sides_swapped(job: Job) -> List<Job> {
  [(false, false), (false, true), (true, false), (true, true)].map(((swaps_deck, swaps_carton)) => {
    var given = job
    if swaps_deck { swap(edit given.pallet.length, edit given.pallet.width) }
    if swaps_carton { swap(edit given.carton.length, edit given.carton.width) }
    given
  })
}

pub fn layer_counts(load: Load) -> List<Int> { load.layers.map(layer => Int(layer.size)) }

type Side = Int where 2 <= it <= 9
type DeckSide = Int where 1 <= it <= 22
type Little = Int where 1 <= it <= 7
type Few = Int where 0 <= it <= 5
type Crush = Int where 0 <= it <= 20
type Percent = Int where 0 <= it <= 100
type Payload = Int where 1 <= it <= 300

// A generated job that's small enough for a slow model, and in which any of the limits may bind.
pub data SmallJob {
  length: Side,
  width: Side,
  height: Little,
  weight: Little,
  deck_length: DeckSide,
  deck_width: DeckSide,
  spare_layers: Few,
  headroom: Few,
  overhang: Few,
  support: Percent,
  crush_limit: Crush,
  payload: Payload?,
}

pub fn SmallJob.job(self) -> Job {
  Job {
    carton: Carton {
      length: @length,
      width: @width,
      height: @height,
      weight: @weight,
      crush_limit: @crush_limit,
    },
    // Generated numbers lean toward small ones, which should give large decks and tall stacks.
    pallet: Pallet {
      length: 23 - @deck_length,
      width: 23 - @deck_width,
      height_limit: 1 + (5 - @spare_layers) * @height + @headroom % @height,
      weight_limit: (@payload else 10_000) + 3,
      deck_height: 1,
      weight: 3,
    },
    overhang: @overhang,
    min_support: @support * 1000,
  }
}

// The generated limits for the other ways up of a SmallJob's carton.
pub data SmallLimits { side: Crush?, end: Crush? }

pub fn SmallJob.with_ways(self, limits: SmallLimits) -> Job {
  var job = @job()
  job.carton.side_crush_limit = limits.side
  job.carton.end_crush_limit = limits.end
  job
}

// Returns the same job in units so small that its numbers are near the ends of their ranges.
pub fn SmallJob.magnified(self) -> Job {
  (by_length, by_weight) = (2_000_003, 999_007)
  Job { carton, pallet, overhang, min_support } = @job()
  Job {
    carton: Carton {
      length: carton.length * by_length,
      width: carton.width * by_length,
      height: carton.height * by_length,
      weight: carton.weight * by_weight,
      crush_limit: carton.crush_limit * by_weight,
    },
    pallet: Pallet {
      length: pallet.length * by_length,
      width: pallet.width * by_length,
      height_limit: pallet.height_limit * by_length,
      weight_limit: pallet.weight_limit * by_weight,
      deck_height: pallet.deck_height * by_length,
      weight: pallet.weight * by_weight,
    },
    overhang: overhang * by_length,
    min_support,
  }
}

// A generated job with the sizes of a real pallet. It's made from a seed, since generated numbers
// lean toward the ends of their ranges, and real cartons don't.
pub data RealJob { seed: u64 }

// The deck's length, width, height and weight, in thousandths of a millimeter and a kilogram.
const real_pallets = [
  (1_200_000, 800_000, 144_000, 25_000),
  (1_200_000, 1_000_000, 162_000, 33_000),
  (1_219_200, 1_016_000, 120_650, 16_783),
  (1_100_000, 1_100_000, 0, 0),
  (800_000, 600_000, 144_000, 9500),
]

// Round numbers make cartons fit exactly and loads meet their limits, so they're drawn often.
fn between(edit rng: random.Rng, low: Int, high: Int, round_step: Int) -> Int {
  step = [1, round_step / 50, round_step][rng.below(3)]
  low + rng.below((high - low) / step + 1) * step
}

// Allows both of the other ways up, each with a limit of its own.
pub fn RealJob.with_ways(self) -> Job {
  var job = @job(), rng = random.new(~@seed)
  weight = job.carton.weight
  job.carton.side_crush_limit = between(edit rng, 0, 8 * weight, weight)
  job.carton.end_crush_limit = between(edit rng, 0, 8 * weight, weight)
  job
}

// Returns a tall job whose cartons are too weak on their side to fill it that way alone. They're
// small enough for a layer to have many layouts, of which few fit under a layer of the other way.
pub fn RealJob.for_two_ways(self) -> Job {
  var job = Job { ..@job(), overhang: 0, min_support: 75_000 }, rng = random.new(~@seed)
  job.carton = Carton {
    length: 1000 * (280 + rng.below(200)),
    width: 1000 * (150 + rng.below(130)),
    height: 1000 * (150 + rng.below(200)),
    weight: 1000,
    crush_limit: 100_000,
    side_crush_limit: 1000 * (3 + rng.below(6)),
  }

  job.pallet.height_limit = 2_200_000
  job.pallet.weight_limit = 10_000_000
  job
}

pub fn RealJob.job(self) -> Job {
  var rng = random.new(@seed)
  (length, width, deck_height, pallet_weight) = real_pallets[rng.below(real_pallets.size)]
  weight = between(edit rng, 500, 25_000, 500)
  Job {
    carton: Carton {
      length: between(edit rng, 250_000, 650_000, 50_000),
      width: between(edit rng, 150_000, 450_000, 50_000),
      height: between(edit rng, 150_000, 500_000, 50_000),
      weight,
      crush_limit: between(edit rng, 0, 8 * weight, weight),
    },
    pallet: Pallet {
      length,
      width,
      height_limit: between(edit rng, 800_000, 2_000_000, 100_000),
      weight_limit: between(edit rng, 100_000, 1_500_000, 100_000),
      deck_height,
      weight: pallet_weight,
    },
    overhang: if rng.below(2) == 0 { 0 } else { between(edit rng, 0, 80_000, 10_000) },
    min_support: if rng.below(2) == 0 { 75_000 } else { between(edit rng, 40_000, 100_000, 5000) },
  }
}
