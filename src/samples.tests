// Jobs and cartons for the tests of several modules.
import ./geometry { Rect }
import ./job { Carton, Job, Pallet }

// Cartons of 4 by 2 by 1 that weigh 10, on a deck of 12 by 6, with limits that are far away.
pub fn roomy_job() -> Job {
  Job {
    carton: Carton { length: 4, width: 2, height: 1, weight: 10, crush_limit: 1000 },
    pallet: Pallet { length: 12, width: 6, height_limit: 100, weight_limit: 10_000 },
    overhang: 0,
    min_support: 75_000,
  }
}

pub fn straight(x: Int, y: Int) -> Rect { Rect { x, y, length: 4, width: 2 } }
pub fn turned(x: Int, y: Int) -> Rect { Rect { x, y, length: 2, width: 4 } }
