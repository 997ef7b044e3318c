import ./job { Way }
import ./model
import ./samples { RealJob, SmallJob, SmallLimits, roomy_job, straight, turned }

test "an exact half is rounded toward zero" {
  expect [-7, -6, -5, -3, -2, 0, 2, 3, 5, 6, 7].map(quarters => nearest(quarters, 4))
    == [-2, -1, -1, -1, 0, 0, 0, 1, 1, 1, 2]
}

// The centers are at (2, 1), (5, 2) and (2, 1), and the middle is at (6, 3).
test "each carton counts once toward the center of weight, whatever its layer" {
  expect off_center(roomy_job(), [[straight(0, 0), turned(4, 0)], [straight(0, 0)]])
    == Offset { x: -3, y: -2 }
}

test "a found load is as far off center as the model says" (small: SmallJob, limits: SmallLimits) {
  set_time_limit(120s)
  load = laying.best_answer(small.with_ways(limits)).load
  if load.count() == 0 { return }
  expect off_center(load.job, load.layers) == model.off_center(load.job, load.layers)
}

// Returns the slide, once the model has checked it.
fn checked_slide(found: Answer) -> Offset {
  answer = centered(found)
  moved = answer.moved else panic("a centered load has a slide")
  expect answer.load.ways == found.load.ways and answer.upright_count == found.upright_count
  model.check_slide(found.load.job, found.load.layers, found.load.ways, moved, answer.load.layers)
  moved
}

fn slide_of(job: Job, layers: [Layer], way: Way = :upright) -> Offset {
  load = inspection.inspect(job, copy layers, layers.map(_ => way)) catch e { panic("{e}") }
  checked_slide(Answer { load, upright_count: 0 })
}

test "a load with room goes all the way to the middle" {
  expect slide_of(roomy_job(), [[straight(0, 4)]]) == Offset { x: 4, y: -2 }
}

// Squares of 100 on a deck of 1000 by 1000.
fn squares_job(overhang: job.Margin, min_support: job.SupportShare) -> Job {
  var squares = Job { ..roomy_job(), overhang, min_support }
  squares.carton.length = 100
  squares.carton.width = 100
  squares.pallet.length = 1000
  squares.pallet.width = 1000
  squares
}

fn square(x: Int, y: Int) -> Rect { Rect { x, y, length: 100, width: 100 } }

// The whole slide would be 150 along x and 350 along y.
test "an axis that's stopped by the overhang or the support doesn't hold back the other" {
  (overhang, support, x) = each(
    (0, 0, 0),
    (10, 75_000, 10),
    (200, 75_000, 25),
    (200, 100_000, 0),
    (200, 0, 50),  // A carton's center still has to be on the deck.
  )
  expect slide_of(squares_job(overhang, support), [
    [square(0, 0), square(0, 200), square(900, 100)],
  ]) == Offset { x, y: 350 }
}

// The whole slide would be toward the carton whose center is 10 past an edge, or else away from it.
test "a center that's past an edge already may only move toward the deck" {
  (others, x) = each((0, 0), (700, -337))
  layer: Layer = [square(others, 350), square(others, 550), square(960, 450)]
  expect slide_of(squares_job(200, 0), [layer]) == Offset { x, y: 0 }
}

test "an upper carton's center may go past the edge" {
  layers: List<Layer> = [[square(0, 450), square(900, 450)], [square(0, 450), square(940, 450)]]
  expect slide_of(squares_job(200, 0), layers + [[square(0, 450)]]) == Offset { x: 50, y: 0 }
}

test "an upper layer's overhang stops the slide too" {
  layers: List<Layer> = [[square(0, 450), square(880, 450)], [square(0, 450), square(900, 450)]]
  expect slide_of(squares_job(5, 75_000), layers + [[square(0, 450)]]) == Offset { x: 5, y: 0 }
}

// 80 by 80 of the far carton is left on the deck.
test "the two axes share the support that a corner carton can spare" {
  layers: List<Layer> = [[square(0, 0), square(900, 900)], [square(0, 0)]]
  expect slide_of(squares_job(200, 64_000), layers) == Offset { x: 20, y: 20 }
}

test "the support is a share of the face that the bottom layer rests on" {
  var laid = squares_job(200, 75_000)
  laid.carton.width = 10
  laid.carton.height = 100
  laid.carton.side_crush_limit = 1000
  layers: List<Layer> = [[square(0, 450), square(900, 450)], [square(0, 450)]]
  expect slide_of(laid, layers, :side) == Offset { x: 25, y: 0 }
}

// The cartons at opposite corners have no support to spare, and each gains along one axis what it
// loses along the other.
test "a load can move along both axes when it can't along either alone" {
  corners: Layer = [square(-50, 920), square(100, 100), square(920, -50)]
  expect slide_of(squares_job(200, 40_000), [corners]) == Offset { x: 30, y: 30 }
}

fn check_job(given: Job) {
  found = laying.best_answer(given)
  if found.load.count() > 0 { _ = checked_slide(found) }
}

test "a found load slides as the model says" (small: SmallJob, limits: SmallLimits) {
  set_time_limit(120s)
  check_job(small.with_ways(limits))
}

test "a load with very large numbers slides as the model says" (small: SmallJob) {
  set_time_limit(120s)
  check_job(small.magnified())
}

test "a real pallet's load slides as the model says" (real: RealJob) {
  set_time_limit(120s)
  check_job(real.job())
}
