import ./catalog { Catalog }
import ./contacts
import ./inspection
import ./samples { RealJob, roomy_job, straight }

const plenty = 1_000_000_000

fn watched(job: Job, below: Footing, pattern: [Rect]) -> Footing? {
  var effort = plenty
  var next = try below.with_layer(job, pattern, 1, edit effort)
  next.watch(job)
  next
}

// Two cartons side by side, which can each bear one and a half.
fn weak_pair() -> (Job, Footing) {
  var job = roomy_job()
  job.carton.crush_limit = 15
  pair = watched(job, Footing.deck(job), [straight(0, 0), straight(4, 0)])
  (job, pair else panic("they're on the deck"))
}

test "a carton is left out if it lacks support or would crush one below" {
  (job, pair) = weak_pair()
  var effort = plenty
  second = pair.with_layer(job, pair.layer + [straight(8, 0)], 1, edit effort) else panic("two fit")
  expect second.layer == pair.layer
  expect second.with_layer(job, pair.layer, 1, edit effort) is none
  expect second.with_layer(job, [straight(2, 0)], 1, edit effort)?.layer == [straight(2, 0)]
}

test "there's no layer if it would have too few cartons, or the effort runs out" {
  (job, pair) = weak_pair()
  (least, given) = each((3, plenty), (1, 0))
  var effort = given
  expect pair.with_layer(job, pair.layer, least, edit effort) is none
}

test "the strength is what the watched cartons could still bear in columns" {
  (job, pair) = weak_pair()
  expect pair.strength(100) == 3 and pair.strength(2) == 2
  expect Footing.deck(job).strength(100) == 100
}

test "with every layer watched, it keeps just the cartons that inspection would" (
  real: RealJob,
  picks: [u16; 4],
) {
  set_time_limit(120s)
  var job = real.job()
  job.pallet.height_limit = 10_000_000
  job.pallet.weight_limit = 10_000_000_000
  job.carton.crush_limit = job.carton.crush_limit / 2 + 1
  patterns = Catalog(job).uppers
  var top = Footing.deck(job), layers = List<Layer>()
  for pick in picks {
    pattern = patterns[Int(pick) % patterns.size].layer
    var layer = List<Rect>()
    for base in contacts.supported(job, layers, pattern) {
      _ = inspection.inspect_upright(job, layers + [layer + [base]]) catch _ { continue }
      layer.push(base)
    }

    next = watched(job, top, pattern)
    expect (next?.layer else []) == layer
    top = next else continue
    layers.push(layer)
  }
}
