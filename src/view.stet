// What the screen shows, and what each key does.
import extra/term_ui as ui
import extra/tui { Color, Frame, Run, Style }
import ./app { App }
import ./formula { SyntaxError }
import ./graph { Cursor, Layer }
import ./plot
import ./source { Source }
import ./status

const colors: [Color; 6] = [:cyan, :yellow, :magenta, :green, :red, :blue]

const key_summary =
  "arrows roam  + - zoom  , . trace  r root  c crossing  tab curve  ? help  q quit"

const help_rows: List<(Text, Text)> = [
  ("arrows", "roam"),
  ("+ -", "zoom in and out, around the cursor"),
  ("] [", "stretch and squash the y axis"),
  (", .", "move the cursor a dot, or further with < >"),
  ("r R", "go to the next root on the right, or the left"),
  ("c C", "go to the next crossing on the right, or the left"),
  ("enter", "bring the cursor's point to the middle"),
  ("0", "go back to the first view"),
  ("tab", "trace the next formula, or with shift the one before"),
  ("space", "keep this curve drawn ● while tracing others, or not ○"),
  ("o", "draw only this curve, or all of them again"),
  ("p P", "choose the next parameter, or the one before"),
  ("u d", "move the chosen parameter up or down a step"),
  ("n", "type a new formula, or a parameter such as a = 1"),
  ("e", "edit this formula, or empty its line to delete it"),
  ("s", "save the formulas and values to the file"),
  ("q", "quit, without saving"),
]

// Keys act on `app` at once, but the screen is drawn from `shown`, which catches up when they
// pause. So keys that pile up behind a slow plot don't each wait for a plot of their own.
pub type Display {
  app: App,
  shown: App,
  source: Source,
  keys_pressed: Int = 0,
  input: Input? = none,
}

// The line that's being typed. Each one has a name of its own, so that it starts afresh even if no
// screen was drawn since the last one closed.
data Input { name: Text, purpose: Purpose, text: Text, mistake: SyntaxError? = none }

table Purpose | prompt: Str | hint: Str {
  add         | "New: "     | "Type a formula, or a parameter such as a = 1. Enter accepts, and Esc cancels."
  replace     | "Edit: "    | "Enter accepts, and Esc cancels. An empty line deletes the formula."
}

// A timer can't go off among keys that were already waiting, so the shortest one will do.
const pause = 1ms

pub fn Display.new(app: App, source: Source) -> Display { Display { app, shown: app, source } }

fn Display.catch_up(edit self) {
  // Plotting before the copy leaves the plots in `app` too, where the next screen can reuse them.
  _ = layers_of(edit @app)
  @shown = @app
}

// This runs several times for each key, so the state changes only inside a handler, or in a way
// that can be repeated.
pub fn show(edit display: Display) {
  claim before Source.save(_, _) { last is_typed('s') returned true }

  ui.intercept_keys(_ => {
    display.keys_pressed += 1
    false
  })

  if display.keys_pressed > 0 and ui.after("key {display.keys_pressed}", pause) {
    display.catch_up()
  }

  legend(display.shown)

  // The row comes as soon as `app` needs it, so that later keys act on the smaller picture.
  if not display.app.sheet.parameters.is_empty() { parameter_row(display.shown) }
  ui.with_size((columns, rows) => {
    display.app.resize(graph.dots_in(columns, rows))
    if display.shown.size != display.app.size { display.catch_up() }
    ui.canvas((edit frame) => paint(edit frame, edit display.shown))
  })

  // This takes the same two rows, so that it doesn't move the picture.
  if edit display.input is some(input) {
    if input_line(edit input, edit display.app) { display.input = none }
    return
  }

  ui.styled_text(status.line(display.shown), wraps: false)
  ui.label(key_summary, style: Style { dim: true })
  handle_keys(edit display.app)
  if is_typed('n') { display.open_input(:add, "") }
  if is_typed('e') {
    display.open_input(:replace, display.app.sheet.curves[display.app.traced].text)
  }

  if is_typed('s') {
    display.app.report(display.source.save(display.app.sheet.contents()))
  }

  if display.app.shows_help { help(edit display.app) }
}

fn Display.open_input(edit self, purpose: Purpose, text: Str) {
  @input = Input { name: "input {@keys_pressed}", purpose, text }
}

// Returns true when the line is done with.
fn input_line(edit input: Input, edit app: App) -> Bool {
  var is_entered = false
  ui.row(height: :fixed(1), () => {
    ui.label(input.purpose.prompt, style: Style { bold: true })
    is_entered = ui.text_input(input.name, edit input.text)
  })

  if ui.has_changed(input.name, input.text) { input.mistake = none }
  if input.mistake is some(mistake) {
    ui.label("At column {mistake.column}: {mistake.message}", style: ui.theme().error)
  } else {
    ui.label(input.purpose.hint, style: Style { dim: true })
  }

  if not is_entered { return ui.is_pressed(:escape) }

  match input.purpose {
    :add => app.add_line(input.text)
    :replace => app.replace_traced(input.text)
  } catch mistake {
    input.mistake = mistake
    return false
  }

  true
}

fn handle_keys(edit app: App) {
  if ui.is_pressed(:left) { app.pan(-1, 0) }
  if ui.is_pressed(:right) { app.pan(1, 0) }
  if ui.is_pressed(:up) { app.pan(0, 1) }
  if ui.is_pressed(:down) { app.pan(0, -1) }

  if is_typed('+') or is_typed('=') { _ = app.zoom(1, 1) }
  if is_typed('-') { _ = app.zoom(-1, -1) }
  if is_typed(']') { _ = app.zoom(0, 1) }
  if is_typed('[') { _ = app.zoom(0, -1) }
  if is_typed('0') { app.go_home() }

  if is_typed(',') { app.move_cursor(-1) }
  if is_typed('.') { app.move_cursor(1) }
  if is_typed('<') { app.move_cursor(-8) }
  if is_typed('>') { app.move_cursor(8) }
  if ui.is_pressed(:enter) { app.center_on_cursor() }

  if is_typed('r') { app.jump(:root, :right) }
  if is_typed('R') { app.jump(:root, :left) }
  if is_typed('c') { app.jump(:crossing, :right) }
  if is_typed('C') { app.jump(:crossing, :left) }

  if ui.is_pressed(:tab) { app.trace_another(1) }
  if ui.is_pressed(:tab, mods: :shift) { app.trace_another(-1) }
  if is_typed(' ') { app.toggle_kept() }
  if is_typed('o') { app.toggle_others() }

  if is_typed('p') { app.choose_another(1) }
  if is_typed('P') { app.choose_another(-1) }
  if is_typed('u') { app.step(1) }
  if is_typed('d') { app.step(-1) }

  if is_typed('?') { app.shows_help = true }
  if is_typed('q') { ui.quit() }
}

fn is_typed(char: Char) -> Bool { ui.is_pressed(:char(char)) }

fn color_of(curve: Size) -> Color { colors[curve % colors.size] }

fn layers_of(edit app: App) -> List<Layer> {
  drawn = app.others_drawn() + [app.traced]
  drawn.map(at => Layer { strips: app.strips_of(at), color: color_of(at) })
}

fn paint(edit frame: Frame, edit app: App) {
  layers = layers_of(edit app)
  graph.paint(edit frame, app.grid(), layers, Cursor { x: app.cursor(), y: app.cursor_height() })
}

// Lists entries on one row, which starts late enough to show the marked one.
fn listing(name: Str, count: Size, marked: Size, entry: fn(Size) -> Run) {
  ui.component(name, () => ui.with_size(height: :fixed(1), (columns, _) => {
    if count == 0 { return }

    var first = marked, width = entry(first).text.char_count() + 2
    while first > 0 {
      width += entry(first - 1).text.char_count()
      if width > columns { break }
      first -= 1
    }

    var runs: List<Run> = if first > 0 { [Run { text: "…" }] } else { [] }
    for at in first..count { runs.push(entry(at)) }
    ui.styled_text(runs, wraps: false)
  }))
}

fn legend(app: App) {
  listing("legend", app.sheet.curves.size, app.traced, at => legend_entry(app, at))
}

fn parameter_row(app: App) {
  listing("parameters", app.sheet.parameters.size, app.chosen, at => {
    (parameter, is_chosen) = (app.sheet.parameters[at], at == app.chosen)
    Run {
      text: " {if is_chosen { "▸" } else { " " }} {parameter.letter} = {parameter.value_text()} ",
      style: Style { reverse: is_chosen },
    }
  })
}

fn legend_entry(app: App, at: Size) -> Run {
  is_traced = at == app.traced
  Run {
    text: " {if app.is_kept[at] { "●" } else { "○" }} {app.sheet.curves[at].text} ",
    style: Style {
      color: color_of(at),
      reverse: is_traced,
      dim: not (is_traced or app.is_kept[at]),
    },
  }
}

fn help(edit app: App) {
  ui.dialog("help", "Keys", width: :fixed(68), () => {
    for (keys, meaning) in help_rows { ui.label(" {keys.pad_end(8)}{meaning}") }
    ui.label("")
    ui.label(" ░ marks where a formula is undefined, or may be, or is too")
    ui.label(" large to work out. That's at full height for the traced one,")
    ui.label(" and along the edges for the others.")
    ui.label(" Esc closes this.", style: Style { dim: true })
    if ui.is_pressed(:escape) or is_typed('?') { app.shows_help = false }
    if is_typed('q') { ui.quit() }
  })
}
