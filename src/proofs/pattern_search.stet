// Shows that the order of a job's sides doesn't change the winning merit.
part of pattern_search

// Each job's winner is among the other's searches, so neither is better.
proof fn winners_tie(a: Job, b: Job) {
  require rules.is_same_job(a, b)
  claim if best_search(a) returns first {
    if best_search(b) returns second { first.best_merit == second.best_merit }
  } by {
    prove if best_search(b) returns second { a.in_each_order().has(second.job) }
    prove if best_search(a) returns first { b.in_each_order().has(first.job) }
  }
}
