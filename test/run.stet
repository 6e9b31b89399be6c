// Types into the built program, PROGRAM, on a terminal of its own, and checks what it draws.
//
// Keep this to what needs the real program, such as its speed. Test whole screens with a
// ui.Session.
import exec
import io
import settings
import tasks
import extra/tui

// The running program. Its output is played on `screen`, which is a terminal emulator.
type Program { child: exec.Child, screen: tui.Pane }

fn Program.start(formulas: Str, columns: Size = 80, rows: Size = 24) -> Program {
  program = settings.program("PROGRAM") else panic("PROGRAM isn't set")
  options = exec.Start {
    input: :terminal,
    output: :terminal,
    rows,
    columns,
    input_permit: exec.any_input(),
  }

  io.save("lesson.txt", formulas)
  :started(child) = exec.start("{program} lesson.txt", options) else panic("it didn't start")
  Program { child, screen: tui.Pane.new(columns, rows, 0) }
}

fn Program.send(self, keys: Str) {
  terminal = Exec.stream(@child, :input) else panic("it has no terminal")
  terminal.add(keys.bytes)
}

// Returns none once the program has ended.
fn Program.next_output(self) -> List<u8>? {
  terminal = Exec.stream(@child, :input) else panic("it has no terminal")
  tasks.limit_waits(60s, () => terminal.next())
}

// Types the keys, and returns how long it then took to show `text`.
fn Program.press(edit self, keys: Str, text: Str) -> Duration {
  start = Clock.monotonic()
  @send(keys)
  while not @screen.frame(0).text().contains(text) {
    output = @next_output() catch _ { none }
    _ = @screen.push(output else panic("it didn't show {text}, but {@screen.frame(0).text()}"))
  }

  Clock.monotonic() - start
}

// Returns how long it took to end.
fn Program.quit(edit self) -> Duration {
  start = Clock.monotonic()
  @send("q")

  // Read to the end, since it can't end while the terminal's buffer is full.
  while @next_output() is not none {}
  if not exec.wait_for_end(@child) is :exited(0) { panic("it didn't end cleanly") }
  Clock.monotonic() - start
}

// Runs the program on these formulas. Each step is some keys, and the text that they should bring
// up.
fn play(formulas: Str, steps: [(Str, Str)]) {
  var program = Program.start(formulas)
  for (keys, text) in steps { _ = program.press(keys, text) }
  _ = program.quit()
}

const right = "\x1b[C"

fn slow_series() -> Text {
  List.filled_by(50, n => "sin({2 * n + 1}x)/{2 * n + 1}").join(" + ")
}

fn check_catches_up(wait: Duration, one_move: Duration) {
  if wait > one_move * 5 {
    panic("it took {wait} to catch up, and {one_move} for one move")
  }
}

fn hold_right_and_quit() {
  var program = Program.start(slow_series(), 200, 60)
  _ = program.press("", "╵-8")
  one_move = program.press(right, "╵24")
  for _ in 0..30 {
    program.send(right)
    _ = tasks.sleep(30ms)
  }

  check_catches_up(program.quit(), one_move)
}

fn hold_every_key_that_moves_the_view() {
  var program = Program.start(slow_series())
  one_move = program.press("", "╵-8")
  held = ["\x1b[A", "\x1b[B", right, "\x1b[D", "+", "-", "]", "[", ">", "<", ">\r", "r\r", "R\r"]
  keys = held.map(key => key.repeat(12)).join("") + "0" + right.repeat(40)
  check_catches_up(program.press(keys, "╵44"), one_move)
  _ = program.quit()
}

fn hold_a_step() {
  var program = Program.start("a = 1\na({slow_series()})")
  one_move = program.press("", "╵-8")
  check_catches_up(program.press("u".repeat(30) + "d".repeat(90), "a = -5"), one_move)
  _ = program.quit()
}

// Every letter is a parameter, and the longest formula is typed in and saved.
fn change_and_save_a_large_file() {
  letters = "abcdfghijklmnopqrstuvwz".chars.map(letter => "{letter} = 1  # {letter}\n").join("")
  many = List.filled_by(500, n => "a sin(x + {n}) + {n + 2}\n").join("")
  longest = "b".repeat(9_997) + "x-a"
  play(letters + many, [
    ("", "x = 0"),
    ("n\x1b[200~{longest}\x1b[201~\r", "y = -1"),
    ("u".repeat(30) + "r", "Confirmed root at x ≈ 4"),
    ("s", "Saved"),
  ])

  expected = letters.replace("a = 1", "a = 4") + many + longest + "\n"
  if io.read_text("lesson.txt") != expected { panic("the saved file is wrong") }
}

// Each is about as long as a formula can be: the most pieces, the most braces, and the deepest.
fn search_formulas_with_the_most_pieces() {
  stairs = List.filled_by(1_000, n => "x<{n}:{n % 7 + 2},").join("")
  islands = List.filled_by(750, n => "{n}<x<{n + 1}:9,").join("")
  terms = List.filled_by(750, n => "\{x<{n}:0,1}+").join("")
  deepest = `{x<9:`.repeat(199) + "x - 4.5" + "}".repeat(199)
  many = List.filled_by(50, n => "{n + 2_000}").join("\n")
  play("a = 1\n\{x<0.5:x+a,{stairs}3}\n\{{islands}9}\n{terms}20\n{deepest}\n{many}", [
    ("", "x = 0   y = 1"),
    ("uR", "Confirmed root at x ≈ -1.1"),
    ("c", "Confirmed crossing at x ≈ 6.5, y = 2"),
  ])
}

// Each is about as long as a formula can be: arithmetic on decimals, a polynomial whose terms
// cancel, and a flat root under the cursor.
fn search_the_longest_arithmetic_and_polynomials() {
  decimals = "x - floor(" + "a+".repeat(4_989) + "a)/499"
  play("a = 0.3\n{decimals}", [("", "x = 0"), ("ur", "Confirmed root at x ≈ 4")])

  sextic = "x^6-315x^5+41335x^4-2892225x^3+113809024x^2-2387965020x+20872566000"
  play(List.filled(140, "({sextic})").join("+"), [
    ("", "x = 0"),
    ("r".repeat(12), "No root ahead"),
    ("R", "Confirmed root at x ≈ 54"),
  ])

  var program = Program.start(List.filled(550, "(sin(x)-x+x^3/6)").join("+"))
  _ = program.press("", "x = 0")
  under_cursor = program.press("r", "root at x ≈ 0")
  check_catches_up(under_cursor, program.press("r", "root at x ≈ 0.") * 2)
  _ = program.quit()
}

fn paste_two_long_lines() {
  line = "x+".repeat(4_999) + "x"
  play("x", [
    ("", "x = 0"),
    ("n\x1b[200~{line}\r{line}\r\x1b[201~\r", "At column 10000: a line can't have a line break"),
    ("\x1b", "x = 0"),
  ])
}

fn main() {
  play("y = x^2 - 2\ny = x\n", [
    ("", "╵-8"),
    ("r", "Confirmed root at x ≈ 1.4142135624"),
    ("c", "Confirmed crossing at x ≈ 2, y ≈ 2 with y = x"),
    ("0+", "╵-3"),
  ])

  // The longest formula, the deepest one, and a file with many more.
  longest = "x".repeat(9_998) + "-1"
  deepest = "(".repeat(199) + "x" + ")".repeat(199)
  many = List.filled_by(500, n => "sin(x + {n}) + {n + 2}").join("\n")
  play("{longest}\n{deepest}\n{many}", [
    ("", "x = 0"),
    ("r", "Confirmed root at x ≈ 1"),
    ("\tC", "crossing at x ≈ -0.99"),
  ])

  search_formulas_with_the_most_pieces()
  search_the_longest_arithmetic_and_polynomials()
  paste_two_long_lines()
  change_and_save_a_large_file()
  hold_a_step()
  hold_every_key_that_moves_the_view()
  hold_right_and_quit()
}
