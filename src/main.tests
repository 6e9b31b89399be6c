// These tests run the real main on a fake terminal. Time is simulated, so waiting takes no time.
import random
import sockets { FakeSignals }
import system { FakeDisk, FakeEnv, FakeLog, FakeStdin, FakeStdout }
import unix { FakeTerminal }
import extra/tui

fn disk_with_formulas() -> FakeDisk {
  var disk = FakeDisk.new()
  disk.files["lesson.txt"] = copy "y = sin(x)\n".bytes
  disk
}

with Env = FakeEnv { vars: Map(), arguments: ["lesson.txt"] },
  Fs, Disk, FileInfo, FileControl = disk_with_formulas(),
  Log = FakeLog.new(),
  Signals = FakeSignals.new(),
  Stdin = FakeStdin { input: [], stays_open: true },
  Stdout, Console = FakeStdout.new(),
  Terminal = FakeTerminal.new()

test "q quits, and the terminal is put back" {
  // If the q were lost, the program would rightly keep running.
  run_as_written()
  Stdin.after(1s, "+")
  Stdin.after(2s, "q")
  expect main() == 0 and Terminal.mode is :normal
  expect Stdout.out.contains("y = sin(x)")
}

// Runs the program with this long between keys, and returns what it shows before it quits.
fn last_screen(keys: [Str], gap: Duration) -> Text {
  Stdout.out.clear()
  for at, key in keys { Stdin.after(1s + gap * at, key) }

  // This ends the program even while a line is being typed.
  Stdin.after(2s + gap * keys.size, "\x03")
  expect main() == 130

  (drawn, _) = Stdout.out.cut_bytes("\x1b[?1049l")  // This leaves the alternate screen.
  var screen = tui.Pane.new(Terminal.columns, Terminal.rows, 0)
  _ = screen.push(drawn)
  screen.frame(0).text()
}

test "keys that are sent all at once lead to the same screen" {
  run_as_written()
  io.save("lesson.txt", "x^2 - 2\nx")
  keys: List<Str> = ["r", "+", "+", "\x1b[C", "c", "\t", "R"]
  screen = last_screen(keys, 1s)
  expect screen.contains("Confirmed root at x ≈ 0") and last_screen(keys, 0s) == screen
}

fn one_by_one(keys: Str) -> List<Text> { keys.chars.map(key => "{key}") }

// Esc isn't followed by [, since a terminal sends those two at the start of an arrow.
const key_runs: List<List<Text>> = [["?", "\x1b", "r"], ["?", "\x1b", "\x1b[C"], ["\x1b", "+"]]
  + ["\x1b[A", "\x1b[B", "\x1b[C", "\x1b[D", "\x1b[Z"].map(key => [Text(key)])
  + ["nx^2\r", "na=1\r", "nax\r", "nb=2\r", "e+1\r", "e\x15\r", "n(\r"].map(one_by_one)
  + ["n\x1bu", "e\x1bP", "n\x1b]", "e\x1be"].map(one_by_one)
  + "+-][,.<>rRcC0o? \t\rpPudnes".chars.map(key => ["{key}"])

test "any keys lead to the same screen, however fast they're pressed" (seed: Int) {
  run_as_written()
  var rng = random.new(seed)
  (Terminal.columns, Terminal.rows) = (40, 9)
  runs = List.filled_by(rng.between(1, 10), _ => rng.below(key_runs.size))
  keys = runs.flat_map(at => key_runs[at].map(key => key[..]))
  endings = [[0ms, 1ms, 30ms][rng.below(3)], 1s].map(gap => {
    io.save("lesson.txt", "x^3 - 4x\n1/x\nsqrt(x)")
    (last_screen(keys, gap), io.read_text("lesson.txt"))
  })

  expect endings[0] == endings[1]
}

test "Esc closes the input line, whatever key is right behind it" {
  run_as_written()
  io.save("lesson.txt", "a = 1\nb = 2\nax")
  keys: List<Str> = ["n", "\x1b", each("P", "p", "]", "e", "n", "^", "_", "X"), "u", "\r", "."]
  expect last_screen(keys, 0s) == last_screen(keys, 1s)
}

test "Esc with P or ] and more behind it isn't taken for a terminal's reply" {
  run_as_written()
  io.save("lesson.txt", "a = 1\nb = 2\nax")
  keys: List<Str> = [each("n", "?", "."), "\x1b", each("P", "]"), each(">", "0", "1"), "u"]
  expect last_screen(keys, each(0ms, 30ms)) == last_screen(keys, 1s)
}

test "the first parameter's row moves the picture before the next key, however soon that is" {
  run_as_written()
  io.save("lesson.txt", "x + 4.8")
  keys: List<Str> = ["n", "a", "=", "1", "\r", "+", "+", "+"]
  expect last_screen(keys, 0s) == last_screen(keys, 1s)
}

test "a line that's wider than the screen scrolls the same, however fast it's edited" {
  run_as_written()
  (Terminal.columns, Terminal.rows) = (30, 9)
  typed = one_by_one("n" + "0123456789".repeat(4))
  keys = typed + List.filled(each(5, 30), Text(each("\x1b[D", "\x7f"))) + ["x"]
  expect last_screen(keys.map(key => key[..]), 0s) == last_screen(keys.map(key => key[..]), 1s)
}

test "only s writes to the file, and it does so even with q right behind it" {
  run_as_written()
  (keys, contents) =
    each(("unx\rq", "a = 1\nax"), ("usuq", "a = 1.1\nax"), ("ususq", "a = 1.2\nax"))
  io.save("lesson.txt", "a = 1\nax")
  Stdin.after(1s, keys)
  expect main() == 0 and io.read_text("lesson.txt") == contents
}

fn pasted(text: Str) -> Text { "\x1b[200~{text}\x1b[201~" }

test "two pasted lines are refused" {
  run_as_written()
  (opening, first, second) = each(("n", "sin(x)", "cos(x)"), ("e\x15", "x + 1 # up", "x - 1"))
  keys = opening + pasted(first + each("\n", "\r", "\r\n") + second) + "\r"
  io.save("lesson.txt", "x")
  expect last_screen([keys], 1s)
    .contains("At column {first.size + 1}: a line can't have a line break")
  expect last_screen([keys, "\x1b", "s"], 1s).contains("Saved")
    and io.read_text("lesson.txt") == "x"
}

test "one line that's pasted with its line end is accepted" {
  run_as_written()
  io.save("lesson.txt", "x")
  _ = last_screen(["n", pasted("sin(x)" + each("\n", "\r", "\r\n")), "\r", "s"], 1s)
  expect io.read_text("lesson.txt") == "x\nsin(x)\n"
}

test "the line break between two pasted lines can be deleted" {
  run_as_written()
  io.save("lesson.txt", "x")
  _ = last_screen(["n", pasted("sin(x)\ncos(x)"), "\x1b[D".repeat(6), "\x7f", "+", "\r", "s"], 1s)
  expect io.read_text("lesson.txt") == "x\nsin(x)+cos(x)\n"
}

test "a second paste goes on in the same line" {
  run_as_written()
  io.save("lesson.txt", "x")
  _ = last_screen(["n", pasted("sin(x)\n"), pasted("+1\n"), "\r", "s"], 1s)
  expect io.read_text("lesson.txt") == "x\nsin(x)+1\n"
}

// Cuts it up as a slow connection might, but not so slowly that Esc is taken for a key.
fn in_random_reads(edit rng: random.Rng, keys: Str) -> List<Text> {
  var reads = List<Text>()
  for key in keys.chars {
    if reads.is_empty() or rng.chance(0.3) { reads.push("") }
    reads[reads.size - 1].push_char(key)
  }

  reads
}

test "a paste is saved as it was written if it's one line, and is refused if it's more" (
  seed: Int,
) {
  run_as_written()
  var rng = random.new(seed)
  (Terminal.columns, Terminal.rows) = (60, 5)

  // A terminal that doesn't mark its pastes sends CR as it does Enter.
  is_marked = rng.chance(0.7)
  ends: List<Str> = if is_marked { ["\n", "\r", "\r\n", "\n\n"] } else { ["\n"] }
  breaks = ends + ["\u{2028}"]
  texts = ["x", " sin(x)", "-x", "2x # π"]
  lines = List.filled_by(rng.between(1, 3), _ => texts[rng.below(texts.size)])
  ending = if rng.chance(0.5) { ends[rng.below(ends.size)] } else { "" }
  text = lines.join(breaks[rng.below(breaks.size)]) + ending

  // It goes in front of the +1.
  (opening, kept) = if rng.chance(0.5) { ("n", "x\n") } else { ("e\x15", "") }
  keys = "{opening}1++1\x1b[D\x1b[D{if is_marked { pasted(text) } else { text }}\r"
  io.save("lesson.txt", "x\n")
  screen = last_screen(in_random_reads(edit rng, keys + "s").map(each => each[..]), 1ms)
  if lines is [only] {
    expect io.read_text("lesson.txt").replace("  #", " #") == "{kept}1+{only}+1\n"
  } else {
    expect io.read_text("lesson.txt") == "x\n" and screen.contains("1+{lines[0]}")
    expect last_screen([keys], 1s)
      .contains("At column {lines[0].char_count() + 3}: a line can't have a line break")
  }
}

test "Ctrl-C isn't a success" {
  run_as_written()
  Stdin.after(1s, "\x03")
  expect main() == 130
}

test "the terminal is put back after SIGTERM" {
  run_as_written()  // If the signal were lost, the program would rightly keep running.
  Signals.after(1s, :term)
  _ = main()
  expect Terminal.mode is :normal and Signals.exit_signal == :term
}

test "it says so if there's no terminal" {
  Terminal.attached = false
  expect main() == 1 and Log.lines.any(line => line.contains("can't use the terminal"))
}

test "each mistake in the file is reported with its place" {
  io.save("lesson.txt", "x +\nx\nfoo(x)\n")
  expect main() == 1 and Stdout.out.is_empty()
  expect Log.lines == [
    "lesson.txt:1:4: expected a number, x, a function or (",
    "lesson.txt:3:1: foo isn't x, pi, e or a known function",
  ]
}

test "arctan isn't a function" {
  io.save("lesson.txt", "arctan(x)")
  expect main() == 1 and Log.lines == ["lesson.txt:1:1: arctan isn't x, pi, e or a known function"]
}

test "mistakes in parameters keep the program from starting" {
  io.save("lesson.txt", "a = 1\na = 2\nb = 1 step 0\nh = pi/2\nx + q\ny = 2\ng = x^2\n")
  expect main() == 1 and Stdout.out.is_empty()
  expect Log.lines.map(line => Text(line.first_bytes(12)))
    == [2, 3, 4, 5].map(line => "lesson.txt:{line}")
}

test "mistakes in braces keep the program from starting" {
  lines = [
    `{x < 1: 2`,
    `{1, x < 2: 3}`,
    `{x < 2x: 1}`,
    `{x = 1: 2}`,
    `{}`,
    `sin{x > 0: x}`,
    `sin({x > 0: x})`,
  ]
  io.save("lesson.txt", lines.join("\n"))
  expect main() == 1 and Stdout.out.is_empty()
  expect Log.lines.map(line => Text(line.cut(' ').0))
    == ["1:10", "2:3", "3:7", "4:4", "5:2", "6:4"].map(place => "lesson.txt:{place}:")
}

test "it takes exactly one file" {
  (count, problem) = each((0, "too few arguments"), (2, "too many arguments"))
  Env.arguments = List.filled(count, "lesson.txt")
  expect main() == 2 and Log.lines.any(line => line.contains(problem))
}

test "it says so if the file is empty" {
  io.save("lesson.txt", "")
  expect main() == 1 and Log.lines == ["graphs: lesson.txt has no formulas"]
}

test "it says so if the file is missing" {
  io.remove("lesson.txt")
  expect main() == 1 and Log.lines.any(line => line.contains("no such file"))
}
