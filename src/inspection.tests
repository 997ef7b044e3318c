import ./job { Carton }
import ./model
import ./samples { SmallJob, SmallLimits, roomy_job, straight, turned }

test "cartons may touch but not overlap" {
  job = roomy_job()
  expect inspect_upright(job, [[straight(0, 0), straight(0, 2), turned(4, 0)]]).count() == 3
  expect inspect_upright(job, [[straight(0, 0), straight(0, 4), turned(3, 1)]]) fails Fault.overlap
  expect inspect_upright(job, [[straight(0, 0), straight(0, 0)]]) fails Fault.overlap
}

test "a layer holds the job's cartons, in any order" {
  job = roomy_job()
  expect inspect_upright(job, [[Rect { x: 0, y: 0, length: 2, width: 2 }]]) fails Fault.wrong_size
  expect inspect_upright(job, [[straight(4, 0), straight(0, 0)]]).count() == 2
  expect inspect_upright(job, [
    [straight(0, 0), straight(8, 0), straight(3, 0)],
  ]) fails Fault.overlap
}

test "the overhang limit holds on each side" {
  job = Job { ..roomy_job(), overhang: 1, min_support: 0 }
  expect inspect_upright(job, [[straight(-1, -1), straight(9, 5)]]).count() == 2
  base = each(straight(-2, 0), straight(10, 0), turned(0, -2), turned(0, 4))
  expect inspect_upright(job, [[base]]) fails Fault.overhang
}

test "only the deck supports the bottom layer" {
  job = Job { ..roomy_job(), overhang: 2 }
  expect inspect_upright(job, [[straight(-1, 0)]]).count() == 1
  expect inspect_upright(job, [[straight(-2, 0)]]) fails Fault.unsupported
}

test "support adds up over the cartons below" {
  job = roomy_job()
  layers: List<Layer> = [[straight(0, 0), straight(5, 0)], [straight(2, 0)]]
  expect inspect_upright(job, layers).count() == 3
  expect inspect_upright(Job { ..job, min_support: 75_001 }, layers) fails Fault.unsupported
}

test "a layer that was sound lower down is checked again if it rests on a different one" {
  job = Job { ..roomy_job(), min_support: 100_000 }
  (pair, bridge): (Layer, Layer) = ([straight(0, 0), straight(4, 0)], [straight(2, 0)])
  expect inspect_upright(job, [pair, pair, pair, bridge, bridge, bridge]).count() == 9
  expect inspect_upright(job, [pair, pair, pair, pair, bridge, pair]) fails Fault.unsupported
}

test "no carton floats, even if no support is required" {
  job = Job { ..roomy_job(), min_support: 0 }
  expect inspect_upright(job, [[straight(0, 0)], [straight(4, 0)]]) fails Fault.unsupported
}

test "no layer is empty, under a carton or on top" {
  expect inspect_upright(roomy_job(), [[], [straight(0, 0)]]) fails Fault.empty_layer
  expect inspect_upright(roomy_job(), [[straight(0, 0)], []]) fails Fault.empty_layer
}

test "the limits count the pallet's own height and weight" {
  var job = roomy_job()
  column: List<Layer> = [[straight(0, 0)], [straight(0, 0)]]
  job.pallet.deck_height = 98
  job.pallet.weight = 9980
  expect inspect_upright(job, column).count() == 2
  job.pallet.weight += 1
  expect inspect_upright(job, column) fails Fault.too_heavy
  job.pallet.deck_height += 1
  expect inspect_upright(job, column) fails Fault.too_tall
}

test "a load has at most a million cartons" {
  var job = roomy_job()
  job.pallet.weight_limit = 100_000_000
  expect inspect_upright(job, [List.filled(1_000_001, straight(0, 0))]) fails Fault.too_many
}

test "a carton may carry exactly its crush limit" {
  var job = roomy_job()
  column: List<Layer> = [[straight(0, 0)], [straight(0, 0)], [straight(0, 0)]]
  job.carton.crush_limit = 20
  expect inspect_upright(job, column).count() == 3
  job.carton.crush_limit = 19
  expect inspect_upright(job, column) fails Fault.crushed
}

test "one crushed carton rejects the stack, even above the bottom layer" {
  var job = Job { ..roomy_job(), min_support: 50_000 }
  job.carton.crush_limit = 15
  layers: List<Layer> = [
    [straight(0, 0), straight(4, 0)],
    [straight(2, 0)],
    [turned(2, 0), turned(4, 0)],
  ]
  expect inspect_upright(job, layers) fails Fault.crushed
  job.carton.crush_limit = 20
  expect inspect_upright(job, layers).count() == 5
}

// The top carton's weight is split 15 to 8, and all of it comes together again at the bottom.
test "shares that don't come out even are refused at exactly the crush limit, but not under it" {
  var job = Job { ..roomy_job(), overhang: 1, min_support: 0 }
  job.carton.length = 5
  job.carton.width = 5
  job.carton.crush_limit = 30
  square = Rect { x: 0, y: 0, length: 5, width: 5 }
  layers: List<Layer> = [[square.moved(1, 0)], [square, square.moved(5, -1)], [square.moved(2, 0)]]
  expect model.is_valid(job, layers)
  expect inspect_upright(job, layers) fails Fault.crushed
  job.carton.crush_limit = 31
  expect inspect_upright(job, layers).count() == 4
}

// The roomy job's carton is 2 high on its side, and 4 on its end.
const on_side = Rect { x: 0, y: 0, length: 4, width: 1 }
const on_end = Rect { x: 0, y: 0, length: 2, width: 1 }

test "a carton is only laid down in a way that's allowed, and on that way's face" {
  var job = roomy_job()
  expect inspect(job, [[on_side]], [:side]) fails Fault.wrong_way
  job.carton.side_crush_limit = 0
  expect inspect(job, [[on_side]], [:side]).count() == 1
  expect inspect(job, [[on_end]], [:end]) fails Fault.wrong_way
  expect inspect(job, [[on_end]], [:side]) fails Fault.wrong_size
  expect inspect(job, [[on_side]], [:upright]) fails Fault.wrong_size
}

test "a layer that repeats is checked again if it's another way up" {
  var job = roomy_job()
  job.carton.side_crush_limit = 0
  column: List<Layer> = List.filled(4, [straight(0, 0)])
  expect inspect(job, column, [:upright, :upright, :upright, :side]) fails Fault.wrong_size
}

test "each layer has the height, the support and the crush limit of its own way" {
  var job = Job { ..roomy_job(), min_support: 50_000 }
  job.carton = Carton { ..job.carton, crush_limit: 0, side_crush_limit: 10, end_crush_limit: 20 }
  job.pallet.height_limit = 7
  layers: List<Layer> = [[on_end], [on_side], [straight(0, 0)]]
  ways: List<Way> = [:end, :side, :upright]
  expect inspect(job, layers, ways).count() == 3
  expect inspect(Job { ..job, min_support: 50_001 }, layers, ways) fails Fault.unsupported
  carton =
    each(Carton { ..job.carton, side_crush_limit: 9 }, Carton { ..job.carton, end_crush_limit: 19 })
  expect inspect(Job { ..job, carton }, layers, ways) fails Fault.crushed
  job.pallet.height_limit = 6
  expect inspect(job, layers, ways) fails Fault.too_tall
}

type Place = Int where -2 <= it <= 10
data Drop { x: Place, y: Place, is_turned: Bool, starts_layer: Bool }

// Keeps each carton that the model accepts, so that the stacks grow and stay near the limits. A
// drop's way only counts if it starts a layer.
fn check_drops(job: Job, drops: [(Drop, Way)], accepts: fn([Layer], [Way]) -> Bool) {
  var layers = List<Layer>(), ways = List<Way>()
  for (drop, way) in drops {
    var trial = layers, trial_ways = ways
    if drop.starts_layer or trial.is_empty() {
      trial.push([])
      trial_ways.push(way)
    }

    carton = (model.retyped(job, trial_ways[trial.size - 1]) else job).carton
    var base = Rect { x: drop.x, y: drop.y, length: carton.length, width: carton.width }
    if drop.is_turned { swap(edit base.length, edit base.width) }
    trial[trial.size - 1].push(base)
    is_accepted = accepts(trial, trial_ways)
    expect is_accepted
      == (model.is_valid_with_ways(job, trial, trial_ways)
        and not model.crushes_when_rounded_up(job, trial, trial_ways, crush.parts_per_carton))
    if is_accepted {
      layers = trial
      ways = trial_ways
    }
  }
}

test "accepts just what the model does, with shares rounded up" (
  small: SmallJob,
  drops: List<Drop>,
) {
  job = small.job()
  check_drops(job, drops.map(drop => (drop, Way.upright)), (layers, _) => {
    (inspect_upright(job, copy layers).count() > 0) catch _ { false }
  })
}

test "accepts just what the model does when layers are different ways up" (
  small: SmallJob,
  limits: SmallLimits,
  drops: List<(Drop, Way)>,
) {
  job = small.with_ways(limits)
  check_drops(job, drops, (layers, ways) => {
    (inspect(job, copy layers, copy ways).count() > 0) catch _ { false }
  })
}
