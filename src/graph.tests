import ./formula

fn picture(texts: [Str], view: Viewport = Viewport {}) -> Text {
  var frame = Frame.new((36, 9))
  grid = Grid.new(view, dots_in(frame.columns, frame.rows))
  layers = texts.map(text => Layer {
    strips: Frozen.of(plot.plot(formula.parse(text), grid.xs, grid.ys)),
    color: :usual,
  })

  paint(edit frame, grid, layers, cursor: none)
  frame.text().lines().map(line => line.trim_end()).join("\n")
}

test "a pole is a shaded strip between two branches" {
  expect picture(["1/x"]) == """
                          ░ ⢳⡀
          1_              ░  ⠳⣄
                          ░   ⠈⠓⠦⣄⣀⡀
          0_______________░________⠉⠉⠉⠉⠓
            ⠒⠦⠤⠤⠤⣄⣀⡀      ░
         -1_       ⠉⠓⢦⡀   ░
                      ⠙⣆  ░
         -2_           ⠘⡆ ░
                  ╵-2     ╵0      ╵2
    """
}

test "the top layer is shaded at full height, and another along the edges" {
  expect picture(["sqrt(x + 2)", "sqrt(1 - x) - 1"]) == """
            ░░░░░░░       ⢀⣀⡤⠴⠒⠋⠉⠁░░░░░░
          1_⠤⣄⣀⡀     ⢀⣠⠴⠒⠋⠉   ░░░░░░░░░░
               ⠉⠉⠓⠲⣤⣞⣉    │   ░░░░░░░░░░
          0_______⡞⠁_⠈⠉⠓⠲⢤⣀___░░░░░░░░░░
                          ⠈⠙⢦⡀░░░░░░░░░░
         -1_              │  ⠙⡆░░░░░░░░░
                          │   ░░░░░░░░░░
         -2_░░░░░░░       │   ░░░░░░░░░░
                  ╵-2     ╵0      ╵2
    """
}

test "after a deep zoom, the margin has the last digits of each number" {
  var view = Viewport {}
  expect view.x.move_anchor(0.33333333) and view.y.move_anchor(0.33333333)
  drawn = picture(["x"], view.zoomed(30, 30) else panic("it can't zoom"))
  expect drawn.contains("…333331") and drawn.contains("…333330") and drawn.contains("…333329")
  expect drawn.contains("╵0.33333333")
}

test "the axes can be painted at every zoom" {
  for steps in -890..890 by 7 {
    expect picture(["x"], Viewport {}.zoomed(steps, steps) else panic("it can't zoom"))
      .contains("╵0")
  }
}

test "shading that's hidden moves to the bottom margin, and leaves no part of a number" {
  expect picture(["1/x - 15"]).lines()[8] == "              ╵-2     ░0      ╵2"
  expect picture(["1/(x + 1.75) - 15"]).lines()[8] == "               ░      ╵0      ╵2"
}
