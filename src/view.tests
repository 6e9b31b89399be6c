// A Session runs the view with no terminal.
import math
import ./sheet

const up = "\x1b[A"
const down = "\x1b[B"
const right = "\x1b[C"
const left = "\x1b[D"

type Explorer { app: App, session: ui.Session }

fn Explorer.new(formulas: Str, size: (Int, Int) = (80, 24)) -> Explorer {
  var explorer = Explorer { app: App.new(sheet.parse(formulas)), session: ui.Session.new(size) }
  _ = explorer.press("")
  explorer
}

// Returns the text on the screen after these keys.
fn Explorer.press(edit self, keys: Str) -> Text {
  @session.send_keys(keys)
  edit app = @app
  @session.render((edit provider) => with ui.View = edit provider { show(edit app) }).text()
}

fn screen_after(formulas: Str, keys: Str) -> Text {
  var explorer = Explorer.new(formulas)
  explorer.press(keys)
}

test "the screen shows the formulas, the axes and the keys" {
  screen = screen_after("y = sin(x)\nx^2", "")
  expect screen.lines()[0].contains("y = sin(x)") and screen.lines()[0].contains("x^2")
  expect screen.contains("╵-8") and screen.contains("4_") and screen.contains("q quit")
}

test "the arrows roam, and 0 comes home" {
  home = screen_after("sin(x)", "")
  expect screen_after("sin(x)", right.repeat(10)).contains("╵16")
  expect screen_after("sin(x)", down.repeat(10)).contains("-14_")
  expect screen_after("sin(x)", up + left + down + right) == home
  expect screen_after("sin(x)", up + left + "++]0") == home
}

test "zooming in and back out restores the screen" {
  (there, back) = each(("+", "-"), ("-", "+"), ("]", "["), ("=+]+", "-[--"))
  var explorer = Explorer.new("tan(x)\nsqrt(x)")
  before = explorer.press(left + up)
  expect explorer.press(there.repeat(9)) != before
  expect explorer.press(back.repeat(9)) == before
}

test "it says when it can't zoom any further" {
  expect screen_after("x", "+".repeat(900)).contains("can't zoom any further")
}

test "a screen of any size can be drawn" {
  var explorer = Explorer.new("1/x", (each(1, 8, 9, 30), each(1, 3, 4, 5, 9)))
  expect explorer.press(left + up + "+") succeeds
}

fn status_after(formulas: Str, keys: Str) -> Text {
  screen_after(formulas, keys).lines()[22].trim()
}

test "the cursor reads off the traced formula" {
  expect status_after("x^2\nsqrt(x)", ">>.") == "x = 2.125   y = 4.515625"
  expect status_after("x^2\nsqrt(x)", ">>\t") == "x = 2   y ≈ 1.4142135624"
  expect status_after("x^2\nx\nsqrt(x)", ",\x1b[Z") == "x = -0.125   y is undefined"
  expect status_after("sin(x)/x", "") == "x = 0   y is undefined"
}

test "the view follows the cursor off its edge" {
  expect screen_after("x", ">".repeat(30)).contains("╵28")
}

test "a zoom closes in on the cursor's point" {
  var explorer = Explorer.new("sqrt(x)")
  _ = explorer.press(">>" + "+".repeat(30))
  grid = explorer.app.grid()
  expect grid.xs.position_of(2.0) == 72 + 16 and grid.ys.position_of(2.0.sqrt()) == 40 + 11
}

test "Enter brings the cursor's point to the middle" {
  var explorer = Explorer.new("x + 1000")
  _ = explorer.press(">\r")
  grid = explorer.app.grid()
  expect grid.xs.position_of(1.0) == 72 and grid.ys.position_of(1001.0) == 40
  expect status_after("1e300", "\r") == "The view can't go any further. Zoom out first."
}

test "a curve that isn't kept is drawn only while it's traced" {
  graph_after = List.filled_by(4, i => {
    screen_after("x\nsqrt(x)", ["", "\t \t", "o", "oo"][i]).lines()[1..22].join("\n")
  })

  alone = screen_after("x", "").lines()[1..22].join("\n")
  expect graph_after[0] != alone and graph_after[3] == graph_after[0]
  expect graph_after[1] == alone and graph_after[2] == alone
  expect screen_after("x\nsqrt(x)", "o\t").contains("░")
}

test "the legend scrolls to the traced formula" {
  formulas = List.filled_by(40, i => "x + {i}").join("\n")
  legend_row = screen_after(formulas, "\t".repeat(30)).lines()[0]
  expect legend_row.starts_with("…") and legend_row.contains("x + 30 ")
}

test "r and R go from root to root, and say how sure each is" {
  cubic = "(x + 2)(x - 1)^2 (x^2 - 5)"
  expect status_after(cubic, "r") == "Possible root at x ≈ 1 (no change of sign)"
  expect status_after(cubic, "rr") == "Confirmed root at x ≈ 2.2360679775"
  expect status_after(cubic, "rrRR") == "Confirmed root at x ≈ -2"
  expect status_after(cubic, "rrr").starts_with("No root ahead, as far as x ≈ ")
  expect status_after("x^2/x", "r") == "Possible root at x ≈ 0 (the curve may break)"
  expect status_after("floor(x - 2)", "r")
    == "Possible root between x ≈ 2 and 3 (the curve may break)"
  expect status_after("1/(x - 1)", "r")
    == "No root ahead, as far as x ≈ 2048. Press again to look further."
}

test "c and C go to crossings with the curves that are drawn" {
  formulas = "x^2\ny = x + 2\n1"
  expect status_after(formulas, "c") == "Confirmed crossing at x ≈ 1, y ≈ 1 with 1"
  expect status_after(formulas, "cc") == "Confirmed crossing at x ≈ 2, y ≈ 4 with y = x + 2"
  expect status_after(formulas, "\t\t \tc").ends_with("with y = x + 2")
  expect status_after(formulas, "C").starts_with("Confirmed crossing at x ≈ -1, ")
  expect status_after(formulas, "oc") == "No other curve is drawn."
}

test "the view goes to a crossing that's off the screen" {
  var explorer = Explorer.new("2x\nx + 100")
  _ = explorer.press("c")
  grid = explorer.app.grid()
  expect grid.xs.position_of(100.0) == 72 and grid.ys.position_of(200.0) == 40
}

test "a root stays under the cursor until the cursor moves" {
  expect status_after("x - 1", "r++" + left + up) == "Confirmed root at x ≈ 1"
  expect status_after("x - 1", "r.") == "x = 1.125   y = 0.125"
  expect status_after("x - 1", "r,r") == "Confirmed root at x ≈ 1"
  expect status_after("x - 1", "r" + right.repeat(20)).starts_with("x = 11 ")
}

test "two roots that were one stop are both visited once a zoom has set them apart" {
  touches = "(x - 1)^2 (x - 1.005)^2"
  expect status_after(touches, "r") == "Possible root between x ≈ 1 and 1.005 (no change of sign)"
  expect status_after(touches, "r++++++++r") == "Possible root at x ≈ 1 (no change of sign)"
  expect status_after(touches, "r++++++++rr") == "Possible root at x ≈ 1.005 (no change of sign)"
  expect status_after("x^2 (x - 1)", "r++++++++r") == "Confirmed root at x ≈ 1"
}

test "? shows the keys, and Esc or ? closes them" {
  expect screen_after("x", "?").contains("stretch and squash")
  expect screen_after("x", "?r+" + each("?", "\x1b")) == screen_after("x", "")
}

test "after any keys, the cursor is on the screen and a zoom can be undone" (choices: List<u8>) {
  var explorer = Explorer.new("tan(x)\nsqrt(4 - x^2)\nx^3 - 1000", (24, 9))
  for choice in choices.first_items(25) {
    events = explorer.session.active_events()
    explorer.session.send_event(events[choice % events.size])
    before = explorer.press("")
    expect explorer.app.grid().xs.visible_position_of(explorer.app.cursor()) is not none
    expect explorer.press("+-").lines()[..7] == before.lines()[..7]
  }
}

// Whether the column of cells that has `x` shows any shading, on a screen of 80 by 24.
fn shows_shading_at(screen: Str, x: F64) -> Bool {
  column = 8 + (72 + (x * 8.0).round().to_int_clamped()) / 2
  screen.lines()[1..22].any(line => line.chars.get(column) == '░')
}

test "a pole is shaded even where its own branch fills the other half of each cell" {
  expect shows_shading_at(screen_after("1/x - 15", ""), 0.0)

  screen = screen_after("tan(x^2)", "")
  for turn in 0..25 {
    pole = ((F64(turn) + 0.5) * math.pi).sqrt()
    expect shows_shading_at(screen, pole) and shows_shading_at(screen, -pole)
  }
}

test "another curve doesn't hide all of the shading" {
  formulas = each("sqrt(x)\n9 sin(1e6 x)", "9 sin(1e6 x)\nsqrt(x)", "4.75\n-4.75\nsqrt(x)")
  expect shows_shading_at(screen_after(formulas, ""), -3.0)
}

test "nor does the cursor" {
  var explorer = Explorer.new("2\nx/x", (80, each(5, 23, 24)))
  expect explorer.press("").contains("░")
}
