// Paints curves, shading and axes on a frame. Each cell is a Braille pattern of 2 by 4 dots.
import extra/tui { Color, Frame, Style }
import ./decimal
import ./plot { Strip }
import ./viewport { Ruler, Viewport }

// The numbers along the axes take at least these columns on the left, and this row at the bottom.
const least_margin = 8
const bottom_margin = 1

// The least distance between those numbers, in dots.
const x_tick_gap = 16.0
const y_tick_gap = 8.0

const shading = "░"
const muted = Style { dim: true }

// How many dots the picture has each way, beside the least margin.
pub data Dots { across: Size, up: Size }

pub fn dots_in(columns: Size, rows: Size) -> Dots {
  Dots { across: max(columns - least_margin, 1) * 2, up: max(rows - bottom_margin, 1) * 4 }
}

pub data Layer { strips: Frozen<List<Strip>>, color: Color }

// `y` is none where the traced formula has no value.
pub data Cursor { x: F64, y: F64? }

// The rulers of a picture, and where its dots are on the frame. `cut` is how many dots it has given
// up on the left, to make room for long numbers.
pub data Grid { xs: Ruler, ys: Ruler, cut: Size }

// If the cursor would be cut off, the picture scrolls to it. The view isn't changed by that, so a
// zoom that makes the numbers longer can still be undone exactly.
pub fn Grid.new(view: Viewport, size: Dots) -> Grid {
  ys = view.y.ruler(size.up)
  cut = 2 * (margin_for(ys, least_margin + size.across / 2) - least_margin)
  var x = view.x
  x.scroll_to_anchor(size.across, cut)
  Grid { xs: x.ruler(size.across).without_first(cut), ys, cut }
}

// There's room for a mark and the longest number, up to a quarter of the columns.
fn margin_for(ys: Ruler, columns: Size) -> Size {
  max(min(longest_number(ys, y_tick_gap), columns / 4) + 1, least_margin)
}

fn Grid.left_margin(self) -> Size { least_margin + @cut / 2 }

fn Grid.rows(self) -> Size { @ys.size / 4 }

fn Grid.column_of(self, x: Int) -> Int { @left_margin() + x / 2 }

fn Grid.row_of(self, y: Int) -> Int { (@ys.size - 1 - y) / 4 }

// The last layer is on top.
pub fn paint(edit frame: Frame, grid: Grid, layers: [Layer], cursor: Cursor?) {
  shaded_rows = rows_to_shade(layers, grid.rows())
  columns =
    List.filled_by(grid.xs.size / 2, column => cells_of(grid, layers, shaded_rows, cursor, column))

  paint_axes(edit frame, grid)
  paint_numbers(edit frame, grid, columns.map(cells => cells[grid.rows()] is :shade(_)))
  for column, cells in columns {
    for row, cell in cells { cell.paint(edit frame, grid.left_margin() + column, row) }
  }
}

// `dots` has the dots of every curve in the cell, and the style of the last.
type Cell = blank | shade(Color) | cursor_line | dots(u8, Style)

// A dot's bit in a Braille pattern, by its column and then its height in the cell.
const dot_bits: [[u8; 4]; 2] = [[0x40, 0x04, 0x02, 0x01], [0x80, 0x20, 0x10, 0x08]]

fn Cell.pattern(self) -> u8 {
  if self is :dots(bits, _) { bits } else { 0 }
}

fn Cell.highlighted(self) -> Cell {
  style = if self is :dots(_, own) { own } else { Style {} }
  :dots(@pattern(), Style { ..style, reverse: true })
}

fn Cell.paint(self, edit frame: Frame, column: Int, row: Int) {
  match self {
    :blank => {}
    :shade(color) => frame.put(column, row, shading, Style { color, dim: true })
    :cursor_line => frame.put(column, row, "╎", Style {})
    :dots(bits, style) => {
      pattern = Char.of(0x2800 + u32(bits)) else panic("every Braille pattern is a character")
      frame.put(column, row, "{pattern}", style)
    }
  }
}

// A column of cells has two strips.
fn Layer.is_shaded_at(self, column: Int) -> Bool {
  claim result == any x in 0..@strips.size { x / 2 == column and @strips[x].is_shaded }

  @strips[2 * column].is_shaded or @strips[2 * column + 1].is_shaded
}

// Returns the rows that each layer's shading takes. The top layer has them all. If every layer did,
// they would hide each other, so the others each get a band along the top and the bottom.
fn rows_to_shade(layers: [Layer], rows: Size) -> List<List<Int>> {
  var found = List.filled(layers.size, List<Int>()), band = 0
  for at, layer in reverse layers {
    if at == layers.size - 1 {
      found[at] = List.filled_by(rows, row => row)
    } else if layer.strips.any(strip => strip.is_shaded) {
      found[at] = [band % rows, rows - 1 - band % rows]
      band += 1
    }
  }

  found
}

// Returns a column's cells from the top down, and then its cell in the bottom margin. That one is
// shaded if curves and the cursor hide all of the column's shading, as a pole's own branch can.
fn cells_of(
  grid: Grid,
  layers: [Layer],
  shaded_rows: [List<Int>],
  cursor: Cursor?,
  column: Int,
) -> List<Cell> {
  claim result.size == grid.rows() + 1

  // Whatever is drawn over it, a column shows shading exactly if a layer is shaded there.
  claim has_shade(result) == layers.any(layer => layer.is_shaded_at(column))

  // It has every dot of every layer, and no other dot.
  claim every side in 0..2 {
    every y in 0..grid.ys.size {
      is_dot_set(result, grid, side, y)
        == any layer in layers { layer.draws(2 * column + side, y, grid) }
    }
  }

  var cells = shading_of(grid, layers, shaded_rows, column)
  for at, layer in layers {
    invariant cells.size == grid.rows()
    invariant if has_shade(cells) { layers.any(each => each.is_shaded_at(column)) }
    invariant every side in 0..2 {
      every y in 0..grid.ys.size {
        is_dot_set(cells, grid, side, y)
          == any done in layers[..at] { done.draws(2 * column + side, y, grid) }
      }
    }

    add_dots(edit cells, grid, 0, layer.strips[2 * column].dots(grid.ys), layer.color)
    add_dots(edit cells, grid, 1, layer.strips[2 * column + 1].dots(grid.ys), layer.color)
  }

  if cursor is some(place) and grid.xs.visible_position_of(place.x) is some(x) and x / 2 == column {
    add_cursor(edit cells, grid, place.y)
  }

  is_hidden = not cells.any(cell => cell is :shade(_))
  shaded = layers.last_where(layer => layer.is_shaded_at(column))
  cells.push(if is_hidden and shaded is some(layer) { :shade(layer.color) } else { :blank })
  cells
}

spec fn has_shade(cells: [Cell]) -> Bool {
  any cell in cells { cell is :shade(_) }
}

spec fn is_dot_set(cells: [Cell], grid: Grid, side: Int, y: Int) -> Bool {
  0 <= side < 2
    and 0 <= y
    and cells.get((grid.ys.size - 1 - y) / 4) is some(:dots(bits, _))
    and (bits & dot_bits[side][y % 4]) != 0
}

spec fn Layer.draws(self, x: Int, y: Int, grid: Grid) -> Bool {
  0 <= x < @strips.size
    and @strips[x].dots(grid.ys) returns _
    and any dot in @strips[x].dots(grid.ys) { dot == y }
}

fn shading_of(grid: Grid, layers: [Layer], shaded_rows: [List<Int>], column: Int) -> List<Cell> {
  claim result.size == grid.rows() and every cell in result { cell is :blank | :shade(_) }
  claim if has_shade(result) { layers.any(layer => layer.is_shaded_at(column)) }

  var cells = List.filled(grid.rows(), Cell.blank)
  for at, layer in reverse layers {
    if layer.is_shaded_at(column) {
      for row in shaded_rows[at] { cells[row] = :shade(layer.color) }
    }
  }

  cells
}

fn add_dots(edit cells: [Cell], grid: Grid, side: Int, dots: [Int], color: Color) {
  proved require every y in dots { 0 <= y < grid.ys.size }
  claim if has_shade(cells) { has_shade(old cells) }
  claim gains_dots(old cells, cells, grid, side, dots)

  for at, y in dots {
    invariant if has_shade(cells) { has_shade(old cells) }
    invariant gains_dots(old cells, cells, grid, side, dots[..at])

    row = grid.row_of(y)
    cells[row] = :dots(with_dot(cells[row].pattern(), side, y % 4), Style { color })
  }
}

spec fn gains_dots(before: [Cell], after: [Cell], grid: Grid, side: Int, dots: [Int]) -> Bool {
  every half in 0..2 {
    every y in 0..grid.ys.size {
      is_dot_set(after, grid, half, y)
        == (is_dot_set(before, grid, half, y) or (half == side and dots.has(y)))
    }
  }
}

fn with_dot(bits: u8, side: Int, height: Int) -> u8 {
  claim every i in 0..2 {
    every j in 0..4 {
      ((result & dot_bits[i][j]) != 0)
        == ((bits & dot_bits[i][j]) != 0 or (i == side and j == height))
    }
  }

  bits | dot_bits[side][height]
}

// The cursor highlights a cell and adds no dot, since a dot could close the gap at a hole.
fn add_cursor(edit cells: [Cell], grid: Grid, height: F64?) {
  claim if has_shade(cells) { has_shade(old cells) }
  claim every row, cell in cells { cell.pattern() == (old cells)[row].pattern() }

  for row in 0..cells.size by 2 {
    if cells[row] is not :dots(_, _) { cells[row] = :cursor_line }
  }

  if height is some(value) and grid.ys.visible_position_of(value) is some(y) {
    cells[grid.row_of(y)] = cells[grid.row_of(y)].highlighted()
  }
}

// The axes are lines and not dots, so that they can't be taken for a curve that crosses a gap.
fn paint_axes(edit frame: Frame, grid: Grid) {
  if grid.ys.visible_position_of(0.0) is some(y) {
    frame.put(grid.left_margin(), grid.row_of(y), level_line(y).repeat(grid.xs.size / 2), muted)
  }

  if grid.xs.visible_position_of(0.0) is some(x) {
    for row in 0..grid.rows() { frame.put(grid.column_of(x), row, "│", muted) }
  }
}

// A line at about the height of this dot in its cell, so that a curve meets the axis at its root.
fn level_line(y: Int) -> Str { ["_", "─", "─", "‾"][y % 4] }

// A number is left out if shading in the bottom margin would hide a part of it.
fn paint_numbers(edit frame: Frame, grid: Grid, is_margin_shaded: [Bool]) {
  y_ticks = ticks_on(grid.ys, y_tick_gap)
  places = y_ticks.map(((_, number)) => decimal_places(number)).max() else 0
  for (y, number) in y_ticks {
    shown = fitted(number, places, room: grid.left_margin() - 1)
    frame.put(0, grid.row_of(y), "{shown}{level_line(y)}", muted)
  }

  // Long numbers are spread further apart, with room for a mark and two spaces.
  longest = longest_number(grid.xs, x_tick_gap)
  for (x, number) in ticks_on(grid.xs, max(x_tick_gap, F64((longest + 3) * 2))) {
    start = grid.column_of(x)
    is_hidden = is_margin_shaded[x / 2 + 1..].first_items(number.size).has(true)
    if start + 1 + number.size <= frame.columns and not is_hidden {
      frame.put(start, grid.rows(), "╵{number}", muted)
    }
  }
}

fn decimal_places(number: Str) -> Size { (number.cut('.').1 else "").size }

// Fits a number into the left margin. After a deep zoom it's the last digits that differ, so those
// are kept, with the sign, and with zeros to line them up at `places` decimal places.
fn fitted(number: Str, places: Size, room: Size) -> Text {
  if number.size <= room { return number.pad_start(room) }

  zeros = if number.has('e') or not number.has('.') { 0 } else { places - decimal_places(number) }
  sign = if number.starts_with("-") { "-" } else { "" }
  "{sign}…{(number + "0".repeat(zeros)).last_bytes(room - sign.size - 1)}"
}

fn longest_number(ruler: Ruler, gap: F64) -> Size {
  ticks_on(ruler, gap).map(((_, number)) => number.size).max() else 0
}

fn ticks_on(ruler: Ruler, gap: F64) -> List<(Int, Text)> {
  decimal.ticks(ruler.span(), gap * ruler.dot_width())
    .map(tick => (ruler.position_of(tick), decimal.write(tick)))
    .filter(((position, _)) => position < ruler.size)
}
