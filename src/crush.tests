import ./samples { roomy_job, straight, turned }

fn weights(layers: [Layer]) -> List<List<Int>> {
  var job = roomy_job()
  job.carton.weight = 120
  loads(job, layers).map(layer => layer.map(load => as_weight(job, load)))
}

test "weight adds up down a column" {
  expect weights([[straight(0, 0)], [straight(0, 0)], [straight(0, 0)]]) == [[240], [120], [0]]
}

test "a load is divided by contact area, along with what it carries" {
  expect weights([[straight(0, 0), straight(4, 0)], [straight(1, 0)], [straight(1, 0)]])
    == [[180, 60], [120], [0]]
}

test "the weight over a gap goes to the supporters too" {
  expect weights([[straight(0, 0), straight(5, 0)], [straight(2, 0)]]) == [[80, 40], [0]]
}

test "one carton can carry several, and one that only touches an edge carries none" {
  expect weights([[straight(0, 0), straight(4, 0)], [turned(0, 0), turned(2, 0)]])
    == [[240, 0], [0, 0]]
}

test "a share that doesn't come out even is rounded up" {
  expect share(10, 1, 3) == 4
  expect share(9, 1, 3) == 3
}
