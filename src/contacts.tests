import ./grid { Grid }
import ./samples { straight, turned }

type Place = Int where -5 <= it <= 45

test "finds the cartons that a look at each one would" (x: Place, y: Place, is_turned: Bool) {
  layer = geometry.in_order(
    Grid.within(40, 20, 4, 2).bases_at(0, 0) + Grid.within(38, 20, 2, 4).bases_at(1, 21)
  )
  base = if is_turned { turned(x, y) } else { straight(x, y) }
  areas = layer.map(other => geometry.contact_area(base, other))
  index = Index(layer)
  expect index.touching(base) == List.filled_by(layer.size, at => at).filter(at => areas[at] > 0)
  expect index.area_under(base) == areas.sum()
}

test "an empty layer touches nothing" { expect Index([]).touching(straight(-1, -1)).is_empty() }
