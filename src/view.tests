// The Explorer, which runs the view with no terminal, and the tests of what surrounds the picture.
// The tests of each other subject have a file in screens/.
import system { FakeDisk }
import ./sheet

pub const up = "\x1b[A"
pub const down = "\x1b[B"
pub const right = "\x1b[C"
pub const left = "\x1b[D"
pub const escape = "\x1b"
pub const erase = "\x15"  // Ctrl-U

with Fs, Disk, FileInfo, FileControl = FakeDisk.new()

pub type Explorer { display: Display, pub session: ui.Session }

pub fn Explorer.new(formulas: Str, size: (Int, Int) = (80, 24)) -> Explorer {
  Fs.write_file("lesson.txt", formulas.bytes)
  var explorer = Explorer {
    display: Display.new(App.new(sheet.parse(formulas)), Source("lesson.txt", formulas)),
    session: ui.Session.new(size),
  }

  _ = explorer.press("")
  explorer
}

pub fn Explorer.app(self) -> edit App { @display.app }

// Returns the screen after these keys.
pub fn Explorer.press(edit self, keys: Str) -> Screen {
  @session.send_keys(keys, uses_alt: false)
  _ = @render()
  @session.advance(pause)
  Screen { text: @render() }
}

fn Explorer.render(edit self) -> Text {
  edit display = @display
  @session.render((edit provider) => with ui.View = edit provider { show(edit display) }).text()
}

// No key zooms along x alone.
pub fn Explorer.zoom_x(edit self, steps: Int) {
  expect @display.app.zoom(steps, 0)
  @display.catch_up()
}

// What the status line says of y at each of these whole numbers.
pub fn Explorer.heights_at(edit self, xs: [Int]) -> List<Text> {
  xs.map(x => {
    steps = x - @app().cursor().to_int_clamped()
    line = @press((if steps < 0 { "<" } else { ">" }).repeat(steps.abs())).status()
    Text(line.trim_prefix("x = {x}   y ").trim_prefix("= "))
  })
}

pub fn screen_after(formulas: Str, keys: Str) -> Screen {
  var explorer = Explorer.new(formulas)
  explorer.press(keys)
}

pub data Screen { text: Text }

pub fn Screen.contains(self, text: Str) -> Bool { @text.contains(text) }

pub fn Screen.lines(self) -> List<Str> { @text.lines() }

// The status line, or the input line that takes its place, is the last row but one.
pub fn Screen.status(self) -> Text {
  lines = @lines()
  lines[lines.size - 2].trim_end()
}

pub fn Screen.parameters(self) -> Text { @lines()[1].words().list().join(" ") }

// Whether the column of cells that has `x` shows any shading, on a screen of 80 by 24.
pub fn Screen.shows_shading_at(self, x: F64) -> Bool {
  column = 8 + (72 + (x * 8.0).round().to_int_clamped()) / 2
  @lines()[1..22].any(line => line.chars.get(column) == '░')
}

// From the top down, without their marks.
pub fn Screen.y_numbers(self) -> List<Text> {
  rows = @lines().map(line => line.trim().replace("─", "_").replace("‾", "_"))
  rows[1..rows.size - 3]
    .filter(row => row.chars.first() is some('0'..='9' | '-' | '…'))
    .map(row => Text(row.cut('_').0))
}

// Where the cursor's line is, if it's drawn.
pub fn Screen.cursor_column(self) -> Int? {
  @lines().filter_map(line => line.char_list().find('╎')).first()
}

pub fn number_after(line: Str, label: Str) -> F64? {
  (try (try line.cut_text(label).1).words().first()).trim_suffix(",").trim_suffix(".").to_float()
}

test "the screen shows the formulas, the axes and the keys" {
  screen = screen_after("y = sin(x)\nx^2", "")
  expect screen.lines()[0].contains("y = sin(x)") and screen.lines()[0].contains("x^2")
  expect screen.contains("╵-8") and screen.contains("4_") and screen.contains("q quit")
}

test "a screen of any size can be drawn" {
  var explorer = Explorer.new(each("1/x", "a = 1\na/x"), (each(1, 8, 9, 30), each(1, 3, 4, 5, 9)))
  expect explorer.press(left + up + "+") succeeds
}

test "a curve that isn't kept is drawn only while it's traced" {
  graph_after = List.filled_by(4, i => {
    screen_after("x\nsqrt(x)", ["", "\t \t", "o", "oo"][i]).lines()[1..22].join("\n")
  })

  alone = screen_after("x", "").lines()[1..22].join("\n")
  expect graph_after[0] != alone and graph_after[3] == graph_after[0]
  expect graph_after[1] == alone and graph_after[2] == alone
  expect screen_after("x\nsqrt(x)", "o\t").contains("░")
}

test "the legend scrolls to the traced formula" {
  formulas = List.filled_by(40, i => "x + {i}").join("\n")
  legend_row = screen_after(formulas, "\t".repeat(30)).lines()[0]
  expect legend_row.starts_with("…") and legend_row.contains("x + 30 ")
}

test "? shows the keys, and Esc or ? closes them" {
  expect screen_after("x", "?").contains("stretch and squash")
  expect not screen_after("x", "?").contains("…")
  expect screen_after("x", "?r+" + each("?", "\x1b")) == screen_after("x", "")
}

test "the help lists the keys that change and save a lesson, and all of it fits 80 by 24" {
  screen = screen_after("a = 1\nax", "?")
  for keys in ["p P", "u d", "n", "e", "s", "q"] { expect screen.contains("│  {keys.pad_end(8)}") }
  expect screen.contains("arrows  roam") and screen.contains("Esc closes this.")
  expect not screen.contains("…")
  expect screen_after("a = 1\nax", "?unes\x1b") == screen_after("a = 1\nax", "")
}
