// Shows that the center of weight moves by just as much as the cartons do, and so never away
// from the middle.
part of centering

proof fn never_further_off(load: Load, slide: Offset, after: [Layer]) {
  require is_best_slide(load, slide), rules.is_slid(load.layers, slide, after)
  claim rules.total_cartons(after) == rules.total_cartons(load.layers)
  claim rules.imbalance_x(load.job, after).abs() <= rules.imbalance_x(load.job, load.layers).abs()
  claim rules.imbalance_y(load.job, after).abs() <= rules.imbalance_y(load.job, load.layers).abs()

  spec count = rules.total_cartons(load.layers)
  slide_shifts_weight(load.job, load.layers, slide, after)
  part_of_slide_helps(rules.imbalance_x(load.job, load.layers), count, slide.x)
  part_of_slide_helps(rules.imbalance_y(load.job, load.layers), count, slide.y)
}

proof fn part_of_slide_helps(imbalance: Int, count: Int, distance: Int) {
  claim every off: Int {
    if rules.is_nearest(off, imbalance, 2 * count) and is_between(distance, 0, -off) {
      (imbalance + 2 * count * distance).abs() <= imbalance.abs()
    }
  }
}

proof fn slide_shifts_weight(job: Job, found: [Layer], slide: Offset, after: [Layer]) {
  require rules.is_slid(found, slide, after)
  claim rules.total_cartons(after) == rules.total_cartons(found)
  claim rules.imbalance_x(job, after)
    == rules.imbalance_x(job, found) + 2 * rules.total_cartons(found) * slide.x
  claim rules.imbalance_y(job, after)
    == rules.imbalance_y(job, found) + 2 * rules.total_cartons(found) * slide.y

  if found.size > 0 {
    spec top = found.size - 1
    slide_shifts_weight(job, found[..top], slide, after[..top])
    slide_shifts_layer(job, found[top], slide, after[top])
  }
}

proof fn slide_shifts_layer(job: Job, found: [Rect], slide: Offset, after: [Rect]) {
  require rules.is_layer_slid(found, slide, after)
  claim after.sum(base => 2 * base.x + base.length - job.pallet.length)
    == found.sum(base => 2 * base.x + base.length - job.pallet.length) + 2 * found.size * slide.x
  claim after.sum(base => 2 * base.y + base.width - job.pallet.width)
    == found.sum(base => 2 * base.y + base.width - job.pallet.width) + 2 * found.size * slide.y

  if found.size > 0 {
    slide_shifts_layer(job, found[..found.size - 1], slide, after[..found.size - 1])
  }
}
