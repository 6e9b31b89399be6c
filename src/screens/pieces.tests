// Formulas in pieces, and what happens on their bounds.
import io
import system { FakeDisk }
import /src/sheet
import /src/view { Explorer, erase, screen_after }

with Fs, Disk, FileInfo, FileControl = FakeDisk.new()

fn heights_of(formulas: Str, xs: [Int]) -> List<Text> {
  var explorer = Explorer.new(formulas)
  explorer.heights_at(xs)
}

test "a formula in pieces is one curve, which is traced and searched" {
  var explorer = Explorer.new(`f(x) = {x < 1: x^2, x <= 3: 2 - x, -1}`)
  expect not explorer.press("").contains("░")
  expect explorer.heights_at([0, 1, 2, 3, 4]) == ["0", "1", "0", "-1", "-1"]
  expect explorer.press("R").status() == "Confirmed root at x ≈ 2"
}

test "the first condition that holds gives the value, even on a bound" {
  expect heights_of(`{x < 1: 2, 3}`, [1]) == ["3"] and heights_of(`{x ≤ 1: 2, 3}`, [1]) == ["2"]
  expect heights_of(`{x > -1: 1, x > -2: 2, 3}`, [0, -1, -2]) == ["1", "2", "3"]
}

test "a piece's formula doesn't matter where it doesn't apply" {
  expect not screen_after(`{x < 0: 1, sqrt(x) + 1}`, "").contains("░")
  expect heights_of(`{x < 0: 1, sqrt(x) + 1}`, [-4, 4]) == ["1", "3"]
  expect not screen_after(`{x < 1: 1/(x - 1.01), x < 2: ln(x), 1/(x - 1.99)}`, "").contains("░")
}

test "where no condition holds, there's no value and no root" {
  var explorer = Explorer.new(`{-2 <= x < 3: x - 1}`)
  screen = explorer.press("")
  for x in [-3.0, -2.0, 0.0, 2.5, 3.0] {
    expect screen.shows_shading_at(x) == (x.abs() != 2.5 and x != 0.0)
  }

  expect explorer.heights_at([-2, -3, 3, 0]) == ["-3", "is undefined", "is undefined", "-1"]
  expect explorer.press("r").status() == "Confirmed root at x ≈ 1"
  expect explorer.press("r").status().starts_with("No root ahead")
}

test "a sign that changes on a bound is never a confirmed root" {
  expect screen_after(`{x < 0.3: -1, 1}`, "r").status().starts_with("No root ahead")
  text = each(`{x < 1: x - 1, 1}`, `{x < 1: x - 1, x > 1: x - 1}`, `{x < 1: x - 1, 2x - 2}`)
  expect screen_after(text, "r").status() == "Possible root at x ≈ 1 (the curve may break)"
}

test "a piece that has no value on its own bound shades only that column" {
  text = each(`{x > 0: 1/x, 2}`, `{x > 0: ln(x), 2}`, `{x < 0: sin(x)/x, x > 0: sin(x)/x, 2}`)
  screen = screen_after(text, "")
  for x in -9..9 { expect screen.shows_shading_at(F64(x)) == (x == 0) }
  expect screen.status() == "x = 0   y = 2"
}

test "a bound moves with its parameter" {
  var explorer = Explorer.new("a = 1 step 1\n2\{x < a: x + 3, a + 3}\ny = 7")
  expect explorer.press("c").status() == "Confirmed crossing at x ≈ 0.5, y ≈ 7 with y = 7"
  expect explorer.press("dc").status().starts_with("No crossing ahead")
  expect explorer.press("C").status().starts_with("No crossing ahead")
}

test "pieces that share a parameter as their bound have no gap, whatever its value" {
  var explorer = Explorer.new("a = 0\n\{x < a: 1, a <= x < a + 1: 2, x >= a + 1: 3}")
  for _ in 0..10 { expect not explorer.press("u").contains("░") }
}

test "there's no value where a bound with no value is reached" {
  var explorer = Explorer.new("a = 0 step 1\n\{x < 0: 5, x < 1/a: 1, 2}")
  expect explorer.heights_at([-1, 0, 2]) == ["5", "is undefined", "is undefined"]
  _ = explorer.press("u")
  expect explorer.heights_at([0, 2]) == ["1", "2"]
}

test "a formula in pieces is typed, saved and opened again" {
  typed = `{x >= pi: 1, {x > 0: 2, 3}}`
  var explorer = Explorer.new("x")
  _ = explorer.press("n{typed}\r")
  expect explorer.heights_at([0, 3, 4]) == ["3", "2", "1"]
  expect explorer.press("s").contains("Saved") and io.read_text("lesson.txt") == "x\n{typed}\n"
  expect sheet.parse(io.read_text("lesson.txt")).curves == explorer.app().sheet.curves
}

test "a mistake in typed braces has its column, and can be mended" {
  var explorer = Explorer.new(`{x < 1: 2, 3}`)
  expect explorer.press("e{erase}\{x ≥ 0: 4\r").lines()[23] == "At column 10: expected , or }"
  expect explorer.press("}\r") == screen_after(`{x ≥ 0: 4}`, "")
}

test "a single point among shading has a value, but no dot" {
  screen = screen_after(`{1 <= x <= 1: 3}`, ">")
  expect screen.status() == "x = 1   y = 3"
  for dot in -72..72 { expect screen.shows_shading_at(F64(dot) / 8.0) }
  expect not screen.text.chars.any(char => char is '\u{2801}'..='\u{28ff}')
}
