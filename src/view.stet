// What the screen shows, and what each key does.
import extra/term_ui as ui
import extra/tui { Color, Frame, Run, Style }
import ./app { App }
import ./graph { Layer }
import ./plot

const colors: [Color; 6] = [:cyan, :yellow, :magenta, :green, :red, :blue]

const key_summary = "arrows move  + - zoom  0 home  q quit"

// This runs several times for each key, so the state changes only inside a handler, or in a way
// that can be repeated.
pub fn show(edit app: App) {
  legend(app)
  ui.with_size((columns, rows) => {
    app.resize(graph.dots_in(columns, rows))
    ui.canvas((edit frame) => paint(edit frame, app))
  })

  status(app)
  ui.label(key_summary, style: Style { dim: true })
  handle_keys(edit app)
}

fn handle_keys(edit app: App) {
  if ui.is_pressed(:left) { app.pan(-1, 0) }
  if ui.is_pressed(:right) { app.pan(1, 0) }
  if ui.is_pressed(:up) { app.pan(0, 1) }
  if ui.is_pressed(:down) { app.pan(0, -1) }

  if is_typed('+') or is_typed('=') { _ = app.zoom(1, 1) }
  if is_typed('-') { _ = app.zoom(-1, -1) }
  if is_typed(']') { _ = app.zoom(0, 1) }
  if is_typed('[') { _ = app.zoom(0, -1) }
  if is_typed('0') { app.go_home() }

  if is_typed('q') { ui.quit() }
}

fn is_typed(char: Char) -> Bool { ui.is_pressed(:char(char)) }

fn color_of(curve: Size) -> Color { colors[curve % colors.size] }

fn paint(edit frame: Frame, app: App) {
  grid = app.grid()
  layers = List.filled_by(app.curves.size, at => Layer {
    strips: plot.plot(app.curves[at].formula, grid.xs, grid.ys),
    color: color_of(at),
  })

  graph.paint(edit frame, grid, layers)
}

fn legend(app: App) {
  runs = List.filled_by(app.curves.size, at => Run {
    text: " {app.curves[at].text} ",
    style: Style { color: color_of(at) },
  })

  ui.styled_text(runs, wraps: false)
}

fn status(app: App) {
  ui.label(match app.notice {
    :nothing => ""
    :zoom_limit => "The view can't zoom any further."
    :edge_of_world => "The view can't go any further. Zoom out first."
  })
}
