// A Session runs the view with no terminal.
import io
import random
import system { FakeDisk }
import ./sheet

pub const up = "\x1b[A"
pub const down = "\x1b[B"
pub const right = "\x1b[C"
pub const left = "\x1b[D"
pub const escape = "\x1b"
pub const erase = "\x15"  // Ctrl-U

with Fs, Disk, FileInfo, FileControl = FakeDisk.new()

pub type Explorer { display: Display, pub session: ui.Session }

pub fn Explorer.new(formulas: Str, size: (Int, Int) = (80, 24)) -> Explorer {
  Fs.write_file("lesson.txt", formulas.bytes)
  var explorer = Explorer {
    display: Display.new(App.new(sheet.parse(formulas)), Source("lesson.txt", formulas)),
    session: ui.Session.new(size),
  }

  _ = explorer.press("")
  explorer
}

pub fn Explorer.app(self) -> edit App { @display.app }

// Returns the screen after these keys.
pub fn Explorer.press(edit self, keys: Str) -> Screen {
  @session.send_keys(keys, uses_alt: false)
  _ = @render()
  @session.advance(pause)
  Screen { text: @render() }
}

fn Explorer.render(edit self) -> Text {
  edit display = @display
  @session.render((edit provider) => with ui.View = edit provider { show(edit display) }).text()
}

// No key zooms along x alone.
pub fn Explorer.zoom_x(edit self, steps: Int) {
  expect @display.app.zoom(steps, 0)
  @display.catch_up()
}

// What the status line says of y at each of these whole numbers.
pub fn Explorer.heights_at(edit self, xs: [Int]) -> List<Text> {
  xs.map(x => {
    steps = x - @app().cursor().to_int_clamped()
    line = @press((if steps < 0 { "<" } else { ">" }).repeat(steps.abs())).status()
    Text(line.trim_prefix("x = {x}   y ").trim_prefix("= "))
  })
}

pub fn screen_after(formulas: Str, keys: Str) -> Screen {
  var explorer = Explorer.new(formulas)
  explorer.press(keys)
}

pub data Screen { text: Text }

pub fn Screen.contains(self, text: Str) -> Bool { @text.contains(text) }

pub fn Screen.lines(self) -> List<Str> { @text.lines() }

// The status line, or the input line that takes its place, is the last row but one.
pub fn Screen.status(self) -> Text {
  lines = @lines()
  lines[lines.size - 2].trim_end()
}

pub fn Screen.parameters(self) -> Text { @lines()[1].words().list().join(" ") }

// Whether the column of cells that has `x` shows any shading, on a screen of 80 by 24.
pub fn Screen.shows_shading_at(self, x: F64) -> Bool {
  column = 8 + (72 + (x * 8.0).round().to_int_clamped()) / 2
  @lines()[1..22].any(line => line.chars.get(column) == '░')
}

// From the top down, without their marks.
pub fn Screen.y_numbers(self) -> List<Text> {
  rows = @lines().map(line => line.trim().replace("─", "_").replace("‾", "_"))
  rows[1..rows.size - 3]
    .filter(row => row.chars.first() is some('0'..='9' | '-' | '…'))
    .map(row => Text(row.cut('_').0))
}

// Where the cursor's line is, if it's drawn.
pub fn Screen.cursor_column(self) -> Int? {
  @lines().filter_map(line => line.char_list().find('╎')).first()
}

pub fn number_after(line: Str, label: Str) -> F64? {
  (try (try line.cut_text(label).1).words().first()).trim_suffix(",").trim_suffix(".").to_float()
}

test "the screen shows the formulas, the axes and the keys" {
  screen = screen_after("y = sin(x)\nx^2", "")
  expect screen.lines()[0].contains("y = sin(x)") and screen.lines()[0].contains("x^2")
  expect screen.contains("╵-8") and screen.contains("4_") and screen.contains("q quit")
}

test "a screen of any size can be drawn" {
  var explorer = Explorer.new(each("1/x", "a = 1\na/x"), (each(1, 8, 9, 30), each(1, 3, 4, 5, 9)))
  expect explorer.press(left + up + "+") succeeds
}

test "a curve that isn't kept is drawn only while it's traced" {
  graph_after = List.filled_by(4, i => {
    screen_after("x\nsqrt(x)", ["", "\t \t", "o", "oo"][i]).lines()[1..22].join("\n")
  })

  alone = screen_after("x", "").lines()[1..22].join("\n")
  expect graph_after[0] != alone and graph_after[3] == graph_after[0]
  expect graph_after[1] == alone and graph_after[2] == alone
  expect screen_after("x\nsqrt(x)", "o\t").contains("░")
}

test "the legend scrolls to the traced formula" {
  formulas = List.filled_by(40, i => "x + {i}").join("\n")
  legend_row = screen_after(formulas, "\t".repeat(30)).lines()[0]
  expect legend_row.starts_with("…") and legend_row.contains("x + 30 ")
}

test "? shows the keys, and Esc or ? closes them" {
  expect screen_after("x", "?").contains("stretch and squash")
  expect not screen_after("x", "?").contains("…")
  expect screen_after("x", "?r+" + each("?", "\x1b")) == screen_after("x", "")
}

test "a negative parameter keeps its sign under a power" {
  expect screen_after("a = -3\na^2", "").status() == "x = 0   y = 9"
}

test "u changes the chosen parameter, and the search follows" {
  var explorer = Explorer.new("a = 1\nax^2 + c\nc = -2")
  expect explorer.press("").lines()[0].trim() == "● ax^2 + c"
  expect explorer.press("r").status() == "Confirmed root at x ≈ 1.4142135624"

  screen = explorer.press("u".repeat(10))
  expect screen.parameters() == "▸ a = 2 c = -2"
  expect screen.status().starts_with("x ≈ 1.4142135624   y ≈ 2")
  expect explorer.press("R").status() == "Confirmed root at x ≈ 1"
  expect explorer.press("p" + "u".repeat(30)).parameters() == "a = 2 ▸ c = 1"
  for key in ["r", "R"] {
    expect explorer.press(key).status().starts_with("No root ahead")
  }
}

test "a parameter steps to exactly 0, and back to the same screen" {
  var explorer = Explorer.new("a = 0.3\nx/a")
  first = explorer.press("")
  screen = explorer.press("ddd")
  expect screen.parameters() == "▸ a = 0" and screen.status() == "x = 0   y is undefined"
  for dot in -72..72 { expect screen.shows_shading_at(F64(dot) / 8.0) }
  expect explorer.press("uuu") == first
}

test "a power steps to exactly a whole number" {
  var explorer = Explorer.new("n = 1.9\nx^n")
  first = explorer.press("")
  for dot in -72..0 { expect first.shows_shading_at(F64(dot) / 8.0) }
  screen = explorer.press("u")
  expect not screen.contains("░")
    and screen.lines()[1..] == screen_after("n = 2\nx^2", "").lines()[1..]
}

test "p and P go around the parameters, and keep the chosen one in sight" {
  letters = "zabcdfghijklmnopqrstuvw".char_list()
  var explorer = Explorer.new(letters.map(letter => "{letter} = -999999.999999\n").join("") + "x")
  (key, places) = each(("p", 1), ("P", -1))
  for presses in 1..=24 {
    letter = letters[(presses * places).floor_mod(letters.size)]
    expect explorer.press(key).lines()[1].contains("▸ {letter} = -999999.999999")
  }
}

test "a step beyond six digits is refused, and needs no undoing" {
  var explorer = Explorer.new("a = 999999.8\nx + a")
  first = explorer.press("")
  screen = explorer.press("uu")
  expect screen.parameters() == "▸ a = 999999.9" and screen.status().contains("six digits")
  expect explorer.press("d") == first
}

test "with no parameters, their keys do nothing" {
  expect screen_after("x - 1", "rrpPud") == screen_after("x - 1", "rr")
}

test "after a step, a zoom closes in on the cursor's new point" {
  var explorer = Explorer.new("a = 1 step 2\nx + a")
  _ = explorer.press("u" + "+".repeat(20))
  expect explorer.app().grid().ys.visible_position_of(3.0) is not none
}

test "a formula is typed, mended, searched and deleted" {
  var explorer = Explorer.new("x^2 - 2")
  var screen = explorer.press("nsqrt(x\r")
  expect not explorer.session.has_quit() and screen.status() == "New: sqrt(x"
  expect screen.lines()[23] == "At column 7: expected )"
  expect not explorer.press(")").contains("expected")
  expect explorer.press("\r") == screen_after("x^2 - 2\nsqrt(x)", "\t")
  expect explorer.press("c").status().starts_with("Confirmed crossing at x ≈ 1.8311772072, ")

  expect explorer.press("e").status() == "Edit: sqrt(x)"
  screen = explorer.press("\x7f".repeat(7) + "\r")
  expect screen.lines()[0].trim() == "● x^2 - 2" and not screen.contains("░")
  refused = explorer.press("e{erase}\r")
  expect refused.contains("the only formula can't be deleted")
  expect explorer.press(escape) == screen

  keys = "nsqrt(x\r)\rce{"\x7f".repeat(7)}\re{erase}\r"
  expect screen_after("x^2 - 2", keys) == refused
}

test "an edit forgets the stop, and leaves the view alone" {
  var explorer = Explorer.new("x - 1")
  first = explorer.press("r")
  expect first.status() == "Confirmed root at x ≈ 1"
  screen = explorer.press("e{erase}1/(x - 1)\r")
  expect screen.status() == "x = 1   y is undefined" and screen.shows_shading_at(1.0)
  expect screen.y_numbers() == first.y_numbers() and screen.lines()[21] == first.lines()[21]
  expect explorer.press("n2x{escape}") == screen
}

test "Esc, or an empty new line, leaves even the stop or the message" {
  search = each("r", "rr")
  keys = each("n2x{escape}", "e{erase}{escape}", "n\r", "n  \r", "nx+\r{escape}")
  expect screen_after("x - 1", search + keys) == screen_after("x - 1", search)
}

test "in the input line, keys only type and edit" {
  var explorer = Explorer.new("a = 1\nax\nx^2")
  first = explorer.press("")
  screen = explorer.press("nq?+u sp{up}{down}\t{left}{left}ne")
  expect screen.status() == "New: q?+u nesp" and not explorer.session.has_quit()
  expect screen.lines()[..22] == first.lines()[..22]
}

test "a line starts afresh, however soon after the last one" {
  expect screen_after("x + 1", "e{left}{left}{escape}e0").status() == "Edit: x + 10"
}

test "an edited formula keeps its place, and whether it's kept" {
  expect screen_after("x\n2x\n3x", "\t e{erase}x^2\r\t") == screen_after("x\nx^2\n3x", "\t \t")
  expect screen_after("x\n2x", "onx^2\r") == screen_after("x\n2x\nx^2", " \t \t")
}

test "after a deletion, the next formula is traced, or else the last" {
  expect screen_after("x\n2x\n3x\n4x", "\t\t \x1b[Ze{erase}\r") == screen_after("x\n3x\n4x", "\t ")
  expect screen_after("x\n2x\n3x", "\t\te{erase}\r") == screen_after("x\n2x", "\t")
}

test "a typed parameter is chosen, and the first one makes room for its row" {
  expect screen_after("x", "na = 2\re{erase}ax\r") == screen_after("a = 2\nax", "")
  expect screen_after("a = 1\nax", "nb = 3\r") == screen_after("a = 1\nax\nb = 3", "p")
  expect screen_after("a = 1 step 2\nb = 1\nax", "pna = 3\ru")
    == screen_after("a = 5\nb = 1\nax", "")
  expect screen_after("a = 1\nax", "e{erase}a = 2\r").contains("At column 1: a parameter can't")
}

test "s saves the changes, but not over another program's" {
  var explorer = Explorer.new("# waves\na = 1 step 0.5  # height\ny = a sin(x)  # main\n")
  expect explorer.press("uncos(x)\rs").status() == "Saved the formulas and values to the file."
  saved = "# waves\na = 1.5 step 0.5  # height\ny = a sin(x)  # main\ncos(x)\n"
  expect io.read_text("lesson.txt") == saved

  io.save("lesson.txt", "{saved}x\n")
  expect not explorer.press("u").contains("Saved")
  expect explorer.press("s").status() == "The file has changed on disk, and wasn't saved."
  expect io.read_text("lesson.txt") == "{saved}x\n"
}

test "s says so if the file can't be written, and keeps the changes for another try" {
  var explorer = Explorer.new("a = 1\nax")
  Fs.free_bytes = 0
  expect explorer.press("us").status().starts_with("The file can't be written, and wasn't saved: ")
  expect io.read_text("lesson.txt") == "a = 1\nax"
  Fs.free_bytes = 1_000_000
  expect explorer.press("s").contains("Saved") and io.read_text("lesson.txt") == "a = 1.1\nax"
}

test "the help lists the new keys, and all of it fits 80 by 24" {
  screen = screen_after("a = 1\nax", "?")
  for keys in ["p P", "u d", "n", "e", "s", "q"] { expect screen.contains("│  {keys.pad_end(8)}") }
  expect screen.contains("arrows  roam") and screen.contains("Esc closes this.")
  expect not screen.contains("…")
  expect screen_after("a = 1\nax", "?unes\x1b") == screen_after("a = 1\nax", "")
}

test "in any view, stepping up and back down restores the picture" (seed: Int) {
  var rng = random.new(seed)
  var explorer = Explorer.new("a = 0.3\nb = -1 step 250\na/(x - a) + b\nx^a", (40, 10))
  for _ in 0..4 {
    key = ["+", "]", "-", ">", "r", "c", "p", "\t", "\r", "u", right, up][rng.below(12)]
    before = explorer.press(key.repeat(rng.between(1, 9)))
    steps = rng.between(1, 12)
    expect explorer.press("u".repeat(steps)) != before
    expect explorer.press("d".repeat(steps)).lines()[..8] == before.lines()[..8]
  }
}
