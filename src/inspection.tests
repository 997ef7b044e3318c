import ./model
import ./samples { roomy_job, straight, turned }

test "cartons may touch but not overlap" {
  job = roomy_job()
  expect inspect(job, [[straight(0, 0), straight(0, 2), turned(4, 0)]]).count() == 3
  expect inspect(job, [[straight(0, 0), straight(0, 4), turned(3, 1)]]) fails Fault.overlap
  expect inspect(job, [[straight(0, 0), straight(0, 0)]]) fails Fault.overlap
}

test "a layer holds the job's cartons, in any order" {
  job = roomy_job()
  expect inspect(job, [[Rect { x: 0, y: 0, length: 2, width: 2 }]]) fails Fault.wrong_size
  expect inspect(job, [[straight(4, 0), straight(0, 0)]]).count() == 2
  expect inspect(job, [[straight(0, 0), straight(8, 0), straight(3, 0)]]) fails Fault.overlap
}

test "the overhang limit holds on each side" {
  job = Job { ..roomy_job(), overhang: 1, min_support: 0 }
  expect inspect(job, [[straight(-1, -1), straight(9, 5)]]).count() == 2
  base = each(straight(-2, 0), straight(10, 0), turned(0, -2), turned(0, 4))
  expect inspect(job, [[base]]) fails Fault.overhang
}

test "only the deck supports the bottom layer" {
  job = Job { ..roomy_job(), overhang: 2 }
  expect inspect(job, [[straight(-1, 0)]]).count() == 1
  expect inspect(job, [[straight(-2, 0)]]) fails Fault.unsupported
}

test "support adds up over the cartons below" {
  job = roomy_job()
  layers: List<Layer> = [[straight(0, 0), straight(5, 0)], [straight(2, 0)]]
  expect inspect(job, layers).count() == 3
  expect inspect(Job { ..job, min_support: 75_001 }, layers) fails Fault.unsupported
}

test "a layer that was sound lower down is checked again if it rests on a different one" {
  job = Job { ..roomy_job(), min_support: 100_000 }
  (pair, bridge): (Layer, Layer) = ([straight(0, 0), straight(4, 0)], [straight(2, 0)])
  expect inspect(job, [pair, pair, pair, bridge, bridge, bridge]).count() == 9
  expect inspect(job, [pair, pair, pair, pair, bridge, pair]) fails Fault.unsupported
}

test "no carton floats, even if no support is required" {
  job = Job { ..roomy_job(), min_support: 0 }
  expect inspect(job, [[straight(0, 0)], [straight(4, 0)]]) fails Fault.unsupported
}

test "no layer is empty, under a carton or on top" {
  expect inspect(roomy_job(), [[], [straight(0, 0)]]) fails Fault.empty_layer
  expect inspect(roomy_job(), [[straight(0, 0)], []]) fails Fault.empty_layer
}

test "the limits count the pallet's own height and weight" {
  var job = roomy_job()
  column: List<Layer> = [[straight(0, 0)], [straight(0, 0)]]
  job.pallet.deck_height = 98
  job.pallet.weight = 9980
  expect inspect(job, column).count() == 2
  job.pallet.weight += 1
  expect inspect(job, column) fails Fault.too_heavy
  job.pallet.deck_height += 1
  expect inspect(job, column) fails Fault.too_tall
}

test "a carton may carry exactly its crush limit" {
  var job = roomy_job()
  column: List<Layer> = [[straight(0, 0)], [straight(0, 0)], [straight(0, 0)]]
  job.carton.crush_limit = 20
  expect inspect(job, column).count() == 3
  job.carton.crush_limit = 19
  expect inspect(job, column) fails Fault.crushed
}

test "one crushed carton rejects the stack, even above the bottom layer" {
  var job = Job { ..roomy_job(), min_support: 50_000 }
  job.carton.crush_limit = 15
  layers: List<Layer> = [
    [straight(0, 0), straight(4, 0)],
    [straight(2, 0)],
    [turned(2, 0), turned(4, 0)],
  ]
  expect inspect(job, layers) fails Fault.crushed
  job.carton.crush_limit = 20
  expect inspect(job, layers).count() == 5
}

// The top carton's weight is split 15 to 8, and all of it comes together again at the bottom.
test "shares that don't come out even are refused at exactly the crush limit, but not under it" {
  var job = Job { ..roomy_job(), overhang: 1, min_support: 0 }
  job.carton.length = 5
  job.carton.width = 5
  job.carton.crush_limit = 30
  square = Rect { x: 0, y: 0, length: 5, width: 5 }
  layers: List<Layer> = [[square.moved(1, 0)], [square, square.moved(5, -1)], [square.moved(2, 0)]]
  expect model.is_valid(job, layers)
  expect inspect(job, layers) fails Fault.crushed
  job.carton.crush_limit = 31
  expect inspect(job, layers).count() == 4
}

type Place = Int where -2 <= it <= 10
data Drop { x: Place, y: Place, is_turned: Bool, starts_layer: Bool }

// Keeps each carton that the model accepts, so that the stacks grow and stay near the limits.
test "accepts just what the model does, with shares rounded up" (
  small: samples.SmallJob,
  drops: List<Drop>,
) {
  job = small.job()
  var layers = List<Layer>()
  for drop in drops {
    (length, width) = if drop.is_turned {
      (small.width, small.length)
    } else {
      (small.length, small.width)
    }

    var trial = layers
    if drop.starts_layer or trial.is_empty() { trial.push([]) }
    edit top = trial[trial.size - 1]
    top.push(Rect { x: drop.x, y: drop.y, length, width })
    is_accepted = (inspect(job, trial).count() > 0) catch _ { false }
    expect is_accepted
      == (model.is_valid(job, trial)
        and not model.crushes_when_rounded_up(job, trial, crush.parts_per_carton))
    if is_accepted { layers = trial }
  }
}
