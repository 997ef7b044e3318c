import ./samples { SmallJob, roomy_job, straight, turned }
import ./search

test "draws cartons that meet, an overhanging one and the bare deck" {
  frame = Frame { deck: geometry.deck(roomy_job()), margin: 1, span: 14, columns: 28 }
  expect frame.draw([turned(0, 0), straight(2, 0), straight(9, 4)]) == """

      ··················┌───────┐
      ··················│       │
      ┌───┐·············└───────┘
      │   │····················
      │   ├───────┐············
      │   │       │············
      └───┴───────┘············


    """
}

test "any load that's found fits in its frame" (small: SmallJob) {
  set_time_limit(120s)
  layers = search.best_load(small.job()).layers
  frame = Frame.around(small.job(), layers) else panic("a small job has large cartons")
  for layer in layers { expect frame.draw(layer).contains("┌") }
}
