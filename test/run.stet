// Types into the built program, PROGRAM, on a terminal of its own, and checks what it draws.
//
// Keep this to starting, a key or two and quitting. Test whole screens with a ui.Session.
import exec
import io
import net
import settings
import tasks
import extra/tui

// Plays the program's output on `screen`, which is a terminal emulator, until that shows `text`.
fn wait_for(terminal: net.Conn, edit screen: tui.Pane, text: Str) {
  while not screen.frame(0).text().contains(text) {
    output = tasks.limit_waits(60s, () => terminal.next()) catch _ { none }
    _ = screen.push(output else panic("it didn't show {text}, but {screen.frame(0).text()}"))
  }
}

// Runs the program on these formulas. Each step is some keys, and the text that they should bring
// up.
fn play(formulas: Str, steps: [(Str, Str)]) {
  program = settings.program("PROGRAM") else panic("PROGRAM isn't set")
  options = exec.Start {
    input: :terminal,
    output: :terminal,
    rows: 24,
    columns: 80,
    input_permit: exec.any_input(),
  }

  io.save("lesson.txt", formulas)
  :started(child) = exec.start("{program} lesson.txt", options) else panic("it didn't start")
  terminal = Exec.stream(child, :input) else panic("it has no terminal")
  var screen = tui.Pane.new(80, 24, 0)
  for (keys, text) in steps {
    terminal.add(keys.bytes)
    wait_for(terminal, edit screen, text)
  }

  terminal.add("q".bytes)

  // Read to the end, since it can't end while the terminal's buffer is full.
  while tasks.limit_waits(60s, () => terminal.next()) is not none {}
  if not exec.wait_for_end(child) is :exited(0) { panic("it didn't end cleanly") }
}

fn main() {
  play("y = x^2 - 2\ny = x\n", [
    ("", "╵-8"),
    ("r", "Confirmed root at x ≈ 1.4142135624"),
    ("c", "Confirmed crossing at x ≈ 2, y ≈ 2 with y = x"),
    ("0+", "╵-3"),
  ])

  // The longest formula, the deepest one, and a file with many more.
  longest = "x".repeat(9_998) + "-1"
  deepest = "(".repeat(199) + "x" + ")".repeat(199)
  many = List.filled_by(500, n => "sin(x + {n}) + {n + 2}").join("\n")
  play("{longest}\n{deepest}\n{many}", [
    ("", "x = 0"),
    ("r", "Confirmed root at x ≈ 1"),
    ("\tC", "crossing at x ≈ -0.99"),
  ])
}
