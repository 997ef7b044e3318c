import ./samples { roomy_job, straight }

fn row(xs: [Int]) -> Layer { xs.map(x => straight(x, 0)) }

// In each pair the first stack wins by one rule, and would lose by the next.
test "each rule outranks those after it" {
  (better, worse): (List<List<Int>>, List<List<Int>>) = each(
    ([[-1], [-1], [-1], [-1]], [[0, 4], [2]]),  // more cartons
    ([[-1, 3, 7]], [[0, 4], [2]]),              // fewer layers
    ([[0, 4], [0, 4]], [[-1, 3, 7], [1]]),      // less overhang
    ([[0, 4, 8], [0]], [[0, 4], [2, 6]]),       // fuller lower layers
    ([[0, 4], [2]], [[0, 4], [0]]),             // more cartons that bridge
  )
  expect Merit.of(roomy_job(), better.map(xs => row(xs)))
    > Merit.of(roomy_job(), worse.map(xs => row(xs)))
}

test "more cartons outrank more upright, and more upright outrank fewer layers" {
  var job = roomy_job()
  job.carton.height = 2
  job.carton.side_crush_limit = 1000
  ranks = [
    inspection.inspect(job, [row([0, 4])], [:side]),
    inspection.inspect(job, [row([0]), row([0])], [:side, :upright]),
    inspection.inspect(job, [row([0, 4, 8])], [:side]),
  ].map(load => Rank.of(load))
  expect ranks[0] < ranks[1] < ranks[2]
}
