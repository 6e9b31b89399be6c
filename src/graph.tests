import random
import ./formula
import ./interval { between }
import ./samples

fn picture(texts: [Str], view: Viewport = Viewport {}) -> Text {
  var frame = Frame.new((36, 9))
  grid = Grid.new(view, dots_in(frame.columns, frame.rows))
  layers = texts.map(text => Layer {
    strips: Frozen.of(plot.plot(formula.parse(text), grid.xs, grid.ys)),
    color: :usual,
  })

  paint(edit frame, grid, layers, cursor: none)
  frame.text().lines().map(line => line.trim_end()).join("\n")
}

test "a pole is a shaded strip between two branches" {
  expect picture(["1/x"]) == """
                          ░ ⢳⡀
          1_              ░  ⠳⣄
                          ░   ⠈⠓⠦⣄⣀⡀
          0_______________░________⠉⠉⠉⠉⠓
            ⠒⠦⠤⠤⠤⣄⣀⡀      ░
         -1_       ⠉⠓⢦⡀   ░
                      ⠙⣆  ░
         -2_           ⠘⡆ ░
                  ╵-2     ╵0      ╵2
    """
}

test "the top layer is shaded at full height, and another along the edges" {
  expect picture(["sqrt(x + 2)", "sqrt(1 - x) - 1"]) == """
            ░░░░░░░       ⢀⣀⡤⠴⠒⠋⠉⠁░░░░░░
          1_⠤⣄⣀⡀     ⢀⣠⠴⠒⠋⠉   ░░░░░░░░░░
               ⠉⠉⠓⠲⣤⣞⣉    │   ░░░░░░░░░░
          0_______⡞⠁_⠈⠉⠓⠲⢤⣀___░░░░░░░░░░
                          ⠈⠙⢦⡀░░░░░░░░░░
         -1_              │  ⠙⡆░░░░░░░░░
                          │   ░░░░░░░░░░
         -2_░░░░░░░       │   ░░░░░░░░░░
                  ╵-2     ╵0      ╵2
    """
}

test "a number that's over a quarter of the width keeps its sign and its last digits" {
  var view = Viewport {}
  expect view.x.move_anchor(0.33333333) and view.y.move_anchor(-0.33333333)
  drawn = picture(["x"], view.zoomed(30, 30) else panic("it can't zoom"))
  expect ["-…3333331", "-…3333330", "-…3333329"].all(number => drawn.contains(number))
  expect drawn.contains("╵0.33333333")
}

test "the axes can be painted at every zoom" {
  for steps in -890..890 by 7 {
    expect picture(["x"], Viewport {}.zoomed(steps, steps) else panic("it can't zoom"))
      .contains("╵0")
  }
}

test "shading that's hidden moves to the bottom margin, and leaves no part of a number" {
  expect picture(["1/x - 15"]).lines()[8] == "              ╵-2     ░0      ╵2"
  expect picture(["1/(x + 1.75) - 15"]).lines()[8] == "               ░      ╵0      ╵2"
}

// Many of these fill the picture from top to bottom.
fn random_strip(edit rng: random.Rng, ys: Ruler) -> Strip {
  ranges = List.filled_by(rng.below(2), _ => {
    between(ys.value_at(rng.between(-ys.size, ys.size)), ys.value_at(rng.below(2 * ys.size)))
  })

  Strip { ranges, is_shaded: rng.chance(0.15) }
}

// Unicode numbers a Braille cell's dots like this, from the top down.
const dot_numbers = [[1, 4], [2, 5], [3, 6], [7, 8]]

fn has_dot(cell: Char, side: Int, depth: Int) -> Bool {
  cell is '\u{2800}'..='⣿' and ((Int(cell) >> (dot_numbers[depth][side] - 1)) & 1) == 1
}

fn random_view(edit rng: random.Rng) -> Viewport {
  Viewport { x: samples.random_axis(edit rng), y: samples.random_axis(edit rng) }
}

test "a number on the y axis is whole up to a quarter of the width, and always signed" (seed: Int) {
  var rng = random.new(seed), frame = Frame.new((rng.between(9, 110), rng.between(2, 12)))
  grid = Grid.new(random_view(edit rng), dots_in(frame.columns, frame.rows))
  strips = List.filled(grid.xs.size, Strip { ranges: [grid.ys.span()], is_shaded: false })
  paint(edit frame, grid, [Layer { strips: Frozen.of(strips), color: :usual }], cursor: none)
  for (y, number) in ticks_on(grid.ys, y_tick_gap) {
    (shown, some(beside)) = frame.text().lines()[grid.row_of(y)].trim().cut_text(level_line(y))
      else panic("{number} has no mark")
    expect beside == "⣿".repeat(grid.xs.size / 2)
    expect shown.starts_with("-") == number.starts_with("-")
    expect shown == number or (shown.contains("…") and 4 * number.size > frame.columns)
  }
}

test "the frame has just the strips' dots, and shading in just their shaded columns" (seed: Int) {
  var rng = random.new(seed), frame = Frame.new((rng.between(9, 80), rng.between(2, 7)))
  grid = Grid.new(random_view(edit rng), dots_in(frame.columns, frame.rows))
  Grid { xs, ys, .. } = grid
  layers = List.filled_by(rng.between(1, 3), _ => Layer {
    strips: Frozen.of(List.filled_by(xs.size, _ => random_strip(edit rng, ys))),
    color: :usual,
  })

  cursor = Cursor { x: xs.value_at(rng.below(xs.size)), y: ys.value_at(rng.below(ys.size)) }
  paint(edit frame, grid, layers, cursor)
  lines = frame.text().lines().map(line => line.pad_end(frame.columns).char_list())
  for x in 0..xs.size {
    cells = lines.map(line => line[grid.column_of(x)])
    expect cells.has('░')
      == layers.any(layer => layer.strips[x].is_shaded or layer.strips[x ^ 1].is_shaded)

    dots = layers.flat_map(layer => layer.strips[x].dots(ys))
    for depth in 0..ys.size {
      expect has_dot(cells[depth / 4], x % 2, depth % 4) == dots.has(ys.size - 1 - depth)
    }
  }
}
