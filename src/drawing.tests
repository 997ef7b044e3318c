import ./laying
import ./model
import ./samples { RealJob, SmallJob, roomy_job, straight, turned }

test "draws cartons that meet, an overhanging one and the bare deck" {
  frame = Frame { deck: geometry.deck(roomy_job()), margin: 1, span: 14, columns: 28 }
  expect frame.draw([turned(0, 0), straight(2, 0), straight(9, 4)]) == """

      ··················┌───────┐
      ··················│       │
      ┌───┐·············└───────┘
      │   │····················
      │   ├───────┐············
      │   │       │············
      └───┴───────┘············


    """
}

// A rectangle in a drawing, by the columns and rows that its sides are in.
data Outline { left: Int, right: Int, top: Int, bottom: Int }

// Puts each side in the nearest column or row. A row is twice as tall as a column is wide.
fn outline_of(job: Job, margin: Int, columns: Int, rect: Rect) -> Outline {
  span = max(job.pallet.length, job.pallet.width) + 2 * margin
  back = job.pallet.width + margin
  Outline {
    left: nearest((margin + rect.x) * columns, span),
    right: nearest((margin + rect.x + rect.length) * columns, span),
    top: nearest((back - rect.y - rect.width) * columns, 2 * span),
    bottom: nearest((back - rect.y) * columns, 2 * span),
  }
}

fn nearest(dividend: Int, divisor: Int) -> Int {
  dividend / divisor + Int(2 * (dividend % divisor) >= divisor)
}

fn Outline.covers(self, row: Int, column: Int) -> Bool {
  @top <= row <= @bottom and @left <= column <= @right
}

fn Outline.goes_right(self, row: Int, column: Int) -> Bool {
  (row == @top or row == @bottom) and @left <= column < @right
}

fn Outline.goes_down(self, row: Int, column: Int) -> Bool {
  (column == @left or column == @right) and @top <= row < @bottom
}

// Reads the lines in each character, and compares them with the cartons' sides.
fn check_picture(picture: Str, deck: Outline, cartons: [Outline]) {
  rows = picture.lines().map(line => line.char_list())
  expect cartons.all(carton => carton.bottom < rows.size and carton.right < rows[carton.top].size)
  expect cartons.all(carton => carton.right - carton.left >= 2 and carton.bottom - carton.top >= 2)
  expect deck.bottom < rows.size
  for row, characters in rows {
    for column in 0..=max(characters.size, deck.right) {
      glyph = "{characters.get(column) else ' '}"
      expect "─└┴┌┬├┼".contains(glyph) == cartons.any(each => each.goes_right(row, column))
      expect "─┘┴┐┬┤┼".contains(glyph) == cartons.any(each => each.goes_right(row, column - 1))
      expect "│┐┌┬┤├┼".contains(glyph) == cartons.any(each => each.goes_down(row, column))
      expect "│┘└┴┤├┼".contains(glyph) == cartons.any(each => each.goes_down(row - 1, column))
      expect (glyph == "·")
        == (deck.covers(row, column) and not cartons.any(each => each.covers(row, column)))
    }
  }
}

fn check_drawings(job: Job) {
  layers = laying.best_answer(job).load.layers
  frame = Frame.around(job, layers)
  margin = model.most_overhang(job, layers)
  deck = Rect { x: 0, y: 0, length: job.pallet.length, width: job.pallet.width }
  for layer in Set.of(layers) {
    expect frame.can_draw(layer)
    check_picture(
      frame.draw(layer),
      outline_of(job, margin, frame.columns, deck),
      layer.map(base => outline_of(job, margin, frame.columns, base)),
    )
  }
}

test "a found load's drawings show each carton in its place, and no other" (small: SmallJob) {
  set_time_limit(120s)
  check_drawings(small.job())
}

test "a real pallet's drawings show each carton in its place" (real: RealJob) {
  set_time_limit(120s)
  check_drawings(real.job())
}

test "drawings show each carton in its place when some may be laid down" (real: RealJob) {
  set_time_limit(120s)
  check_drawings(real.with_ways())
}

test "cartons are drawn down to a thirtieth of the load's length" {
  var job = roomy_job()
  job.pallet.length = 60
  expect Frame.around(job, [[straight(0, 0)]]).can_draw([straight(0, 0)])
  job.pallet.length = 61
  expect not Frame.around(job, [[straight(0, 0)]]).can_draw([straight(0, 0)])
}

test "a face that's too small to draw doesn't hide the other layers" {
  var job = roomy_job()
  job.pallet.length = 60
  layers: List<Layer> = [[straight(0, 0)], [Rect { x: 0, y: 0, length: 4, width: 1 }]]
  frame = Frame.around(job, layers)
  expect layers.map(layer => frame.can_draw(layer)) == [true, false]
}
