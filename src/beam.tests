import ./samples { roomy_job, straight }

type Place = Int where 0 <= it <= 8
type Estimate = Int where 1 <= it <= 20
type Width = Int where 1 <= it <= 4

// One carton on the deck.
fn stack_at(x: Place, estimate: Estimate) -> Stack {
  var effort = 1000
  top = Footing.deck(roomy_job()).with_layer(roomy_job(), [straight(x, 0)], 1, edit effort)
  Stack {
    below: none,
    top: top else panic("it's on the deck"),
    way: :upright,
    count: 1,
    most: 20,
    is_full: false,
    promise: Promise { estimate, count: 1 },
  }
}

test "a beam keeps the best stack for each of the best top layers" (
  offers: List<(Place, Estimate)>,
  width: Width,
  least: Estimate,
) {
  var beam = Beam(width, least), best = List.filled(9, 0)
  for (x, estimate) in offers {
    beam.offer(stack_at(x, estimate))
    best[x] = max(best[x], estimate)
  }

  expect beam.best().map(stack => stack.promise.estimate)
    == best.filter(estimate => estimate >= least).sorted().reversed().first_items(width)
  expect beam.best().all(stack => stack.promise.estimate == best[stack.top.layer[0].x])
}
