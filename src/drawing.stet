// Draws a layer from above in box-drawing characters, with x to the right and y up. Bare deck is
// dotted.
import ./geometry { Layer, Rect }
import ./job { Job }

// The columns across the longer side of a drawing. It grows until each carton has an inside.
const min_columns = 48
const max_columns = 120

// The lines that leave a cell's center, as bits that index `glyphs`.
const west: u8 = 1
const east: u8 = 2
const north: u8 = 4
const south: u8 = 8

const glyphs: List<Text> = [
  " ", "─", "─", "─", "│", "┘", "└", "┴", "│", "┐", "┌", "┬", "│", "┤", "├", "┼",
]

// All of a load's layers are drawn in one frame, so that they line up.
pub type Frame { deck: Rect, margin: Int, span: Int, columns: Int }

// The frame has room for each layer that can be drawn. All of a layer's cartons are on one face.
pub fn Frame.around(job: Job, layers: [Layer]) -> Frame {
  margin = geometry.most_overhang(job, layers)
  span = max(job.pallet.length, job.pallet.width) + 2 * margin
  var columns = min_columns
  for layer in layers {
    needed = columns_needed(span, layer[0])
    if needed <= max_columns { columns = max(columns, needed) }
  }

  Frame { deck: geometry.deck(job), margin, span, columns }
}

fn columns_needed(span: Int, base: Rect) -> Int {
  (4 * span).ceil_div(min(base.length, base.width))
}

pub fn Frame.can_draw(self, layer: [Rect]) -> Bool { columns_needed(@span, layer[0]) <= @columns }

// A character is about twice as tall as it's wide, so a row covers twice what a column does.
fn Frame.column(self, x: Int) -> Int { ((x + @margin) * @columns + @span / 2) / @span }

fn Frame.row(self, y: Int) -> Int {
  ((@deck.width + @margin - y) * @columns + @span) / (2 * @span)
}

// Returns the first and last columns, and the first and last rows.
fn Frame.cells(self, rect: Rect) -> (Int, Int, Int, Int) {
  (@column(rect.x), @column(rect.x + rect.length), @row(rect.y + rect.width), @row(rect.y))
}

data Cell { lines: u8 = 0, is_bare_deck: Bool = false }

pub fn Frame.draw(self, layer: [Rect]) -> Text {
  blank_row = List.filled(@column(@deck.length + @margin) + 1, Cell {})
  var canvas = List.filled(@row(-@margin) + 1, blank_row)
  (left, right, top, bottom) = @cells(@deck)
  for row in top..=bottom {
    for column in left..=right { canvas[row][column].is_bare_deck = true }
  }

  for base in layer { @draw_carton(edit canvas, base) }
  canvas.map(row => "{row.map(cell => cell.glyph()).join("").trim_end()}\n").join("")
}

fn Frame.draw_carton(self, edit canvas: List<List<Cell>>, base: Rect) {
  (left, right, top, bottom) = @cells(base)
  for row in top..=bottom {
    for column in left..=right {
      edit cell = canvas[row][column]
      cell.is_bare_deck = false
      if row == top or row == bottom {
        if column > left { cell.lines |= west }
        if column < right { cell.lines |= east }
      }

      if column == left or column == right {
        if row > top { cell.lines |= north }
        if row < bottom { cell.lines |= south }
      }
    }
  }
}

fn Cell.glyph(self) -> Text {
  if @is_bare_deck { "·" } else { glyphs[@lines] }
}
