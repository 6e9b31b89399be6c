// Moving the view and the cursor, zooming, and the numbers that they show.
import random
import system { FakeDisk }
import /src/view { Explorer, down, left, right, screen_after, up }

with Fs, Disk, FileInfo, FileControl = FakeDisk.new()

test "the arrows roam, and 0 comes home" {
  home = screen_after("sin(x)", "")
  expect screen_after("sin(x)", right.repeat(10)).contains("╵16")
  expect screen_after("sin(x)", down.repeat(10)).contains("-14_")
  expect screen_after("sin(x)", up + left + down + right) == home
  expect screen_after("sin(x)", up + left + "++]0") == home
}

test "the view follows the cursor off its edge" {
  expect screen_after("x", ">".repeat(30)).contains("╵28")
}

test "Enter brings the cursor's point to the middle" {
  var explorer = Explorer.new("x + 1000")
  _ = explorer.press(">\r")
  grid = explorer.app().grid()
  expect grid.xs.position_of(1.0) == 72 and grid.ys.position_of(1001.0) == 40
  expect screen_after("1e300", "\r").status() == "The view can't go any further. Zoom out first."
}

test "the cursor reads off the traced formula" {
  expect screen_after("x^2\nsqrt(x)", ">>.").status() == "x = 2.125   y = 4.515625"
  expect screen_after("x^2\nsqrt(x)", ">>\t").status() == "x = 2   y ≈ 1.4142135624"
  expect screen_after("x^2\nx\nsqrt(x)", ",\x1b[Z").status() == "x = -0.125   y is undefined"
  expect screen_after("sin(x)/x", "").status() == "x = 0   y is undefined"
}

test "the cursor can be on a value that's undefined, or too large for a float" {
  expect screen_after("1/x", "\r").status() == "x = 0   y is undefined"
  expect screen_after("exp(1000x)", ">\r").status() == "x = 1   y is too large to work out"
}

test "zooming in and back out restores the screen" {
  (there, back) = each(("+", "-"), ("-", "+"), ("]", "["), ("=+]+", "-[--"))
  var explorer = Explorer.new("tan(x)\nsqrt(x)")
  before = explorer.press(left + up)
  expect explorer.press(there.repeat(9)) != before
  expect explorer.press(back.repeat(9)) == before
}

test "it says when it can't zoom any further" {
  expect screen_after("x", "+".repeat(900)).contains("can't zoom any further")
}

test "a zoom closes in on the cursor's point" {
  var explorer = Explorer.new("sqrt(x)")
  _ = explorer.press(">>" + "+".repeat(30))
  grid = explorer.app().grid()
  expect grid.cut + grid.xs.position_of(2.0) == 72 + 16
  expect grid.ys.position_of(2.0.sqrt()) == 40 + 11
}

test "after any keys, the cursor is on the screen and a zoom can be undone" (choices: List<u8>) {
  var explorer = Explorer.new("tan(x)\nsqrt(4 - x^2)\nx^3 - 1000", (24, 9))
  for choice in choices.first_items(25) {
    events = explorer.session.active_events()
    explorer.session.send_event(events[choice % events.size])
    before = explorer.press("")
    expect explorer.app().grid().xs.visible_position_of(explorer.app().cursor()) is not none
    expect explorer.press("+-").lines()[..7] == before.lines()[..7]
  }
}

test "a small number on the y axis is whole, and goes again on zooming out" {
  var explorer = Explorer.new("x")
  first = explorer.press("")
  expect explorer.press("+".repeat(15)).y_numbers().last() == "-0.00015"
  expect explorer.press("-".repeat(15)) == first
}

test "the numbers on the y axis are whole after a zoom in on a crossing" {
  numbers = screen_after("x^2-3\n-x", "c" + "+".repeat(20)).y_numbers()
  expect numbers.size > 5
  expect numbers.all(number => number.starts_with("-1.3027") and not number.contains("…"))
}

test "however long the numbers get, the cursor shows and a zoom can be undone" (seed: Int) {
  var rng = random.new(seed), explorer = Explorer.new("-1.2345678", (rng.between(30, 90), 12))
  for _ in 0..6 {
    key = ["+", "]", "-", "<", ">", ",", right, left, up, down, "\r"][rng.below(11)]
    before = explorer.press(key.repeat(rng.between(1, 12)))
    steps = rng.between(1, 16)
    zoomed = explorer.press("+".repeat(steps))
    if zoomed.contains("can't zoom") { return }

    expect before.cursor_column() is not none and zoomed.cursor_column() is not none
    expect explorer.press("-".repeat(steps)).lines()[..10] == before.lines()[..10]
  }
}

test "longer numbers leave the cursor in its place, unless that's in the margin" {
  expect screen_after("-1.2345678", "+".repeat(20)).cursor_column() == 44
  expect screen_after("-1.2345678", right.repeat(10) + "+".repeat(20)).cursor_column() == 10
}

test "from a cursor that long numbers have pushed along, each key moves as far as usual" {
  (key, dots, position) = each((left, -8, 8), (right, 8, 0), (".", 0, 1), (",", -1, 0), ("c", 0, 3))
  var explorer = Explorer.new("-1.2345678\nx - 1 - 3/2^23 - 1.2345678")
  _ = explorer.press(right.repeat(10) + "+".repeat(20))
  before = explorer.app().grid()
  _ = explorer.press(key)
  xs = explorer.app().grid().xs
  expect before.cut > 0 and xs.first == before.xs.first + dots
  expect xs.position_of(explorer.app().cursor()) == position
}
