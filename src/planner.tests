import ./job { Job, Length }
import ./model
import ./samples { RealJob, SmallJob, roomy_job }

// Returns the size of the densest layout for the job's deck, and checks that all of them are valid.
fn densest(job: Job) -> Int {
  planner = Planner(job.carton, [job.pallet.length], [job.pallet.width])
  var most = 0
  for layer in planner.layouts(geometry.deck(job)) {
    expect layer.is_empty() or model.is_valid(job, [layer])  // It's empty if no carton fits.
    most = max(most, layer.size)
  }

  most
}

fn one_layer(deck_length: Length, deck_width: Length, length: Length, width: Length) -> Job {
  var job = roomy_job()
  job.carton = Carton { ..job.carton, length, width, weight: 1 }
  job.pallet.length = deck_length
  job.pallet.width = deck_width
  job
}

// Tries a cut at every whole number.
fn best_by_every_cut(small: SmallJob) -> Int {
  deck = small.job().pallet
  var best = List.filled(deck.length + 1, List.filled(deck.width + 1, 0))
  for x in 1..=deck.length {
    for y in 1..=deck.width {
      var most = Int(
        min(x, y) >= min(small.length, small.width) and max(x, y) >= max(small.length, small.width)
      )
      for cut in 1..x { most = max(most, best[cut][y] + best[x - cut][y]) }
      for cut in 1..y { most = max(most, best[x][cut] + best[x][y - cut]) }
      best[x][y] = most
    }
  }

  best[deck.length][deck.width]
}

test "finds a layer as dense as any guillotine layer" (small: SmallJob) {
  deck = small.job().pallet
  expect densest(one_layer(deck.length, deck.width, small.length, small.width))
    >= best_by_every_cut(small)
}

test "two blocks beat either plain grid" { expect densest(one_layer(1200, 1000, 400, 300)) == 10 }

test "small cartons, which get fewer cuts, still beat either plain grid" {
  // The grids hold 27 * 32 and 38 * 23.
  expect densest(one_layer(120_000, 100_000, 4301, 3103)) > 38 * 23
}

test "a pinwheel fits four where straight cuts fit three" {
  expect densest(one_layer(5, 5, 3, 2)) == 4
}

// Each count is the most that the deck's area allows, so no layout holds more.
test "reaches the best count on decks that are known to be hard" {
  (deck_length, deck_width, length, width, count) = each(
    (22, 16, 5, 3, 23),
    (86, 82, 15, 11, 42),
    (40, 25, 7, 3, 47),
    (52, 33, 9, 4, 47),
    (56, 52, 12, 5, 48),
    (127, 85, 9, 8, 149),
  )
  expect densest(one_layer(deck_length, deck_width, length, width)) == count
}

test "skipping hopeless pinwheels never loses the best one" (real: RealJob) {
  Job { carton, pallet, .. } = real.job()
  planner = Planner(carton, [pallet.length], [pallet.width])
  x_pairs = planner.xs.cut_pairs(carton, pallet.length, max_outer_cuts)
  y_pairs = planner.ys.cut_pairs(carton, pallet.width, max_outer_cuts)
  var most = 0
  for x in x_pairs {
    for y in y_pairs {
      center = Pinwheel { left: x.near, right: x.far, front: y.near, back: y.far }
      count = pieces(geometry.deck(real.job()), :pinwheel(center)).sum(
        piece => planner.count(planner.xs.position(piece.length), planner.ys.position(piece.width))
      )
      most = max(most, count)
    }
  }

  expect (planner.pinwheel_above(0, most + 1, x_pairs, y_pairs)?.count else 0) == most
}
