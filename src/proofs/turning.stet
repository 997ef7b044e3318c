// Shows that turning a stack along with its deck doesn't change its overhang.
part of turning

proof fn overhang_is_kept(job: Job, order: Job, found: [Layer], layers: [Layer]) {
  require rules.is_same_pallet(job.pallet, order.pallet), layers.size == found.size
  require if order.pallet == job.pallet {
    layers == found
  } else {
    every level in 0..found.size { geometry.are_transposes(found[level], layers[level]) }
  }

  claim rules.most_overhang(job, layers) == rules.most_overhang(order, found)

  if found.size > 0 {
    spec top = found.size - 1
    overhang_is_kept(job, order, found[..top], layers[..top])
  }
}
