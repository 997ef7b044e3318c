// Shows that leaving out the cartons that a base doesn't touch changes no answer.
part of contacts

proof fn none_between(layer: [Rect], base: Rect, first: Int, end: Int) {
  require 0 <= first <= end <= layer.size
  require every at in first..end { rules.shared_area(base, layer[at]) == 0 }
  decreases end - first
  claim rules.touching(layer[..end], base) == rules.touching(layer[..first], base)

  if first < end { none_between(layer, base, first, end - 1) }
}

spec fn area_at(layer: [Rect], base: Rect, at: Int) -> Int {
  if 0 <= at < layer.size { rules.shared_area(base, layer[at]) } else { 0 }
}

proof fn sums_by_position(layer: [Rect], base: Rect) {
  claim rules.area_resting_on(layer, base)
    == range_list(0, layer.size).sum(at => area_at(layer, base, at))
}

// A sum may leave out the cartons that `base` doesn't touch, if they add nothing.
pub proof fn only_touching_count(layer: [Rect], base: Rect, amount: fn(Int) -> Int) {
  require every at in 0..layer.size { rules.shared_area(base, layer[at]) > 0 or amount(at) == 0 }
  claim rules.touching(layer, base).sum(amount) == range_list(0, layer.size).sum(amount)

  if layer.size > 0 { only_touching_count(layer[..layer.size - 1], base, amount) }
}
