// Jobs and cartons for the tests of several modules.
import ./geometry { Rect }
import ./job { Carton, Job, Pallet }

// Cartons of 4 by 2 by 1 that weigh 10, on a deck of 12 by 6, with limits that are far away.
pub fn roomy_job() -> Job {
  Job {
    carton: Carton { length: 4, width: 2, height: 1, weight: 10, crush_limit: 1000 },
    pallet: Pallet { length: 12, width: 6, height_limit: 100, weight_limit: 10_000 },
    overhang: 0,
    min_support: 75_000,
  }
}

pub fn straight(x: Int, y: Int) -> Rect { Rect { x, y, length: 4, width: 2 } }
pub fn turned(x: Int, y: Int) -> Rect { Rect { x, y, length: 2, width: 4 } }

type Side = Int where 2 <= it <= 9
type DeckSide = Int where 1 <= it <= 22
type Few = Int where 0 <= it <= 5
type Crush = Int where 0 <= it <= 20
type Percent = Int where 0 <= it <= 100
type Payload = Int where 1 <= it <= 300

// A generated job that's small enough for a slow model, and in which any of the limits may bind.
pub data SmallJob {
  length: Side,
  width: Side,
  deck_length: DeckSide,
  deck_width: DeckSide,
  spare_layers: Few,
  overhang: Few,
  support: Percent,
  crush_limit: Crush,
  payload: Payload?,
}

pub fn SmallJob.job(self) -> Job {
  Job {
    carton: Carton {
      length: @length,
      width: @width,
      height: 2,
      weight: 4,
      crush_limit: @crush_limit,
    },
    // Generated numbers lean toward small ones, which should give large decks and tall stacks.
    pallet: Pallet {
      length: 23 - @deck_length,
      width: 23 - @deck_width,
      height_limit: 12 - 2 * @spare_layers,
      weight_limit: (@payload else 10_000) + 3,
      deck_height: 1,
      weight: 3,
    },
    overhang: @overhang,
    min_support: @support * 1000,
  }
}
