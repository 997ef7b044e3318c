// Shows that the order of a job's sides changes neither the winning merit nor a stack's overhang.
part of search

proof fn overhang_is_kept(job: Job, order: Job, found: [Layer], layers: [Layer]) {
  require rules.is_same_pallet(job.pallet, order.pallet), layers.size == found.size
  require if order.pallet == job.pallet {
    layers == found
  } else {
    every level in 0..found.size { geometry.are_transposes(found[level], layers[level]) }
  }

  claim rules.most_overhang(job, layers) == rules.most_overhang(order, found)

  if found.size > 0 {
    spec top = found.size - 1
    overhang_is_kept(job, order, found[..top], layers[..top])
  }
}

// Each job's winner is among the other's searches, so neither is better.
proof fn winners_tie(a: Job, b: Job) {
  require rules.is_same_job(a, b)
  claim if best_search(a) returns first {
    if best_search(b) returns second { first.best_merit == second.best_merit }
  } by {
    prove if best_search(b) returns second { a.in_each_order().has(second.job) }
    prove if best_search(a) returns first { b.in_each_order().has(first.job) }
  }
}
