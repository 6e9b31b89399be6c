// Paints curves, shading and axes on a frame. Each cell is a Braille pattern of 2 by 4 dots.
import extra/tui { Color, Frame, Style }
import ./decimal
import ./plot { Strip }
import ./viewport { Ruler, Viewport }

// The numbers along the axes take these columns on the left, and this row at the bottom.
const left_margin = 8
const bottom_margin = 1

// The least distance between those numbers, in dots.
const x_tick_gap = 16.0
const y_tick_gap = 8.0

const shading = "░"
const muted = Style { dim: true }

// How many dots the picture has each way.
pub data Dots { across: Size, up: Size }

pub fn dots_in(columns: Size, rows: Size) -> Dots {
  Dots { across: max(columns - left_margin, 1) * 2, up: max(rows - bottom_margin, 1) * 4 }
}

pub data Layer { strips: Frozen<List<Strip>>, color: Color }

// `y` is none where the traced formula has no value.
pub data Cursor { x: F64, y: F64? }

// The rulers of a picture, and where its dots are on the frame.
pub data Grid { xs: Ruler, ys: Ruler }

pub fn Grid.new(view: Viewport, size: Dots) -> Grid {
  Grid { xs: view.x.ruler(size.across), ys: view.y.ruler(size.up) }
}

fn Grid.rows(self) -> Size { @ys.size / 4 }

fn Grid.column_of(self, x: Int) -> Int { left_margin + x / 2 }

fn Grid.row_of(self, y: Int) -> Int { (@ys.size - 1 - y) / 4 }

// The last layer is on top, and is shaded from top to bottom. If every layer were, they would hide
// each other, so the others each get a band along the top and the bottom. A pole's own branch
// often covers one of those.
pub fn paint(edit frame: Frame, grid: Grid, layers: [Layer], cursor: Cursor?) {
  paint_axes(edit frame, grid)

  var band = 0
  for at, layer in reverse layers {
    if at == layers.size - 1 {
      for row in 0..grid.rows() { paint_shading(edit frame, grid, layer, row) }
    } else if layer.strips.any(strip => strip.is_shaded) {
      paint_shading(edit frame, grid, layer, band % grid.rows())
      paint_shading(edit frame, grid, layer, grid.rows() - 1 - band % grid.rows())
      band += 1
    }
  }

  var canvas = Canvas.new(grid)
  for layer in layers {
    for x, strip in layer.strips {
      for y in strip.dots(grid.ys) { canvas.add(x, y, Style { color: layer.color }) }
    }
  }

  if cursor is some(place) { paint_cursor(edit frame, edit canvas, place) }
  canvas.paint(edit frame)
  paint_numbers(edit frame, grid)
}

fn paint_shading(edit frame: Frame, grid: Grid, layer: Layer, row: Int) {
  style = Style { color: layer.color, dim: true }
  for x, strip in layer.strips {
    if strip.is_shaded { frame.put(grid.column_of(x), row, shading, style) }
  }
}

// The cursor highlights a cell and adds no dot, since a dot could close the gap at a hole.
fn paint_cursor(edit frame: Frame, edit canvas: Canvas, cursor: Cursor) {
  grid = canvas.grid
  x = grid.xs.visible_position_of(cursor.x) else return
  for row in 0..grid.rows() by 2 { frame.put(grid.column_of(x), row, "╎", Style {}) }
  if cursor.y is some(value) and grid.ys.visible_position_of(value) is some(y) {
    canvas.highlight(x, y)
  }
}

// The axes are lines and not dots, so that they can't be taken for a curve that crosses a gap.
fn paint_axes(edit frame: Frame, grid: Grid) {
  if grid.ys.visible_position_of(0.0) is some(y) {
    frame.put(left_margin, grid.row_of(y), level_line(y).repeat(grid.xs.size / 2), muted)
  }

  if grid.xs.visible_position_of(0.0) is some(x) {
    for row in 0..grid.rows() { frame.put(grid.column_of(x), row, "│", muted) }
  }
}

// A line at about the height of this dot in its cell, so that a curve meets the axis at its root.
fn level_line(y: Int) -> Str { ["_", "─", "─", "‾"][y % 4] }

fn paint_numbers(edit frame: Frame, grid: Grid) {
  y_ticks = ticks_on(grid.ys, y_tick_gap)
  places = y_ticks.map(((_, number)) => decimal_places(number)).max() else 0
  for (y, number) in y_ticks {
    frame.put(0, grid.row_of(y), "{fitted(number, places)}{level_line(y)}", muted)
  }

  // Long numbers are spread further apart, with room for a mark and two spaces.
  longest = ticks_on(grid.xs, x_tick_gap).map(((_, number)) => number.size).max() else 0
  for (x, number) in ticks_on(grid.xs, max(x_tick_gap, F64((longest + 3) * 2))) {
    start = grid.column_of(x)
    if start + 1 + number.size <= frame.columns {
      frame.put(start, grid.rows(), "╵{number}", muted)
    }
  }
}

fn decimal_places(number: Str) -> Size { (number.cut('.').1 else "").size }

// Fits a number into the left margin. After a deep zoom it's the last digits that differ, so those
// are kept, with zeros to line them up at `places` decimal places.
fn fitted(number: Str, places: Size) -> Text {
  room = left_margin - 1
  if number.size <= room { return number.pad_start(room) }

  zeros = if number.has('e') or not number.has('.') { 0 } else { places - decimal_places(number) }
  "…{(number + "0".repeat(zeros)).last_bytes(room - 1)}"
}

fn ticks_on(ruler: Ruler, gap: F64) -> List<(Int, Text)> {
  decimal.ticks(ruler.span(), gap * ruler.dot_width())
    .map(tick => (ruler.position_of(tick), decimal.write(tick)))
    .filter(((position, _)) => position < ruler.size)
}

// A cell has the dots of every curve in it, and the style of the last.
data Cell { dots: u8 = 0, style: Style = Style {} }

type Canvas { grid: Grid, cells: List<Cell> }

// A dot's bit in a Braille pattern, by its column and then its height in the cell.
const dot_bits: [[u8; 4]; 2] = [[0x40, 0x04, 0x02, 0x01], [0x80, 0x20, 0x10, 0x08]]

fn Canvas.new(grid: Grid) -> Canvas {
  Canvas { grid, cells: List.filled(grid.xs.size / 2 * grid.rows(), Cell {}) }
}

fn Canvas.index_of(self, x: Int, y: Int) -> Int { x / 2 * @grid.rows() + @grid.row_of(y) }

fn Canvas.add(edit self, x: Int, y: Int, style: Style) {
  at = @index_of(x, y)
  @cells[at] = Cell { dots: @cells[at].dots | dot_bits[x % 2][y % 4], style }
}

fn Canvas.highlight(edit self, x: Int, y: Int) { @cells[@index_of(x, y)].style.reverse = true }

fn Canvas.paint(self, edit frame: Frame) {
  for at, cell in @cells {
    if cell.dots == 0 and not cell.style.reverse { continue }
    pattern = Char.of(0x2800 + u32(cell.dots)) else panic("every Braille pattern is a character")
    frame.put(left_margin + at / @grid.rows(), at % @grid.rows(), "{pattern}", cell.style)
  }
}
