// A Session runs the view with no terminal.
import ./sheet

const up = "\x1b[A"
const down = "\x1b[B"
const right = "\x1b[C"
const left = "\x1b[D"

type Explorer { app: App, session: ui.Session }

fn Explorer.new(formulas: Str, size: (Int, Int) = (80, 24)) -> Explorer {
  var explorer = Explorer { app: App.new(sheet.parse(formulas)), session: ui.Session.new(size) }
  _ = explorer.press("")
  explorer
}

// Returns the text on the screen after these keys.
fn Explorer.press(edit self, keys: Str) -> Text {
  @session.send_keys(keys)
  edit app = @app
  @session.render((edit provider) => with ui.View = edit provider { show(edit app) }).text()
}

fn screen_after(formulas: Str, keys: Str) -> Text {
  var explorer = Explorer.new(formulas)
  explorer.press(keys)
}

test "the screen shows the formulas, the axes and the keys" {
  screen = screen_after("y = sin(x)\nx^2", "")
  expect screen.lines()[0].contains("y = sin(x)") and screen.lines()[0].contains("x^2")
  expect screen.contains("╵-8") and screen.contains("4╶") and screen.contains("q quit")
}

test "the arrows roam, and 0 comes home" {
  home = screen_after("sin(x)", "")
  expect screen_after("sin(x)", right.repeat(10)).contains("╵16")
  expect screen_after("sin(x)", down.repeat(10)).contains("-14╶")
  expect screen_after("sin(x)", up + left + down + right) == home
  expect screen_after("sin(x)", up + left + "++]0") == home
}

test "zooming in and back out restores the screen" {
  (there, back) = each(("+", "-"), ("-", "+"), ("]", "["), ("=+]+", "-[--"))
  var explorer = Explorer.new("tan(x)\nsqrt(x)")
  before = explorer.press(left + up)
  expect explorer.press(there.repeat(9)) != before
  expect explorer.press(back.repeat(9)) == before
}

test "it says when it can't zoom any further" {
  expect screen_after("x", "+".repeat(900)).contains("can't zoom any further")
}

test "a screen of any size can be drawn" {
  var explorer = Explorer.new("1/x", (each(1, 8, 9, 30), each(1, 3, 4, 5, 9)))
  expect explorer.press(left + up + "+") succeeds
}
