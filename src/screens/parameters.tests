// Choosing and stepping parameters.
import random
import system { FakeDisk }
import /src/view { Explorer, right, screen_after, up }

with Fs, Disk, FileInfo, FileControl = FakeDisk.new()

test "u changes the chosen parameter, and the search follows" {
  var explorer = Explorer.new("a = 1\nax^2 + c\nc = -2")
  expect explorer.press("").lines()[0].trim() == "● ax^2 + c"
  expect explorer.press("r").status() == "Confirmed root at x ≈ 1.4142135624"

  screen = explorer.press("u".repeat(10))
  expect screen.parameters() == "▸ a = 2 c = -2"
  expect screen.status().starts_with("x ≈ 1.4142135624   y ≈ 2")
  expect explorer.press("R").status() == "Confirmed root at x ≈ 1"
  expect explorer.press("p" + "u".repeat(30)).parameters() == "a = 2 ▸ c = 1"
  for key in ["r", "R"] {
    expect explorer.press(key).status().starts_with("No root ahead")
  }
}

test "p and P go around the parameters, and keep the chosen one in sight" {
  letters = "zabcdfghijklmnopqrstuvw".char_list()
  var explorer = Explorer.new(letters.map(letter => "{letter} = -999999.999999\n").join("") + "x")
  (key, places) = each(("p", 1), ("P", -1))
  for presses in 1..=24 {
    letter = letters[(presses * places).floor_mod(letters.size)]
    expect explorer.press(key).lines()[1].contains("▸ {letter} = -999999.999999")
  }
}

test "with no parameters, their keys do nothing" {
  expect screen_after("x - 1", "rrpPud") == screen_after("x - 1", "rr")
}

test "a negative parameter keeps its sign under a power" {
  expect screen_after("a = -3\na^2", "").status() == "x = 0   y = 9"
}

test "a parameter steps to exactly 0, and back to the same screen" {
  var explorer = Explorer.new("a = 0.3\nx/a")
  first = explorer.press("")
  screen = explorer.press("ddd")
  expect screen.parameters() == "▸ a = 0" and screen.status() == "x = 0   y is undefined"
  for dot in -72..72 { expect screen.shows_shading_at(F64(dot) / 8.0) }
  expect explorer.press("uuu") == first
}

test "a power steps to exactly a whole number" {
  var explorer = Explorer.new("n = 1.9\nx^n")
  first = explorer.press("")
  for dot in -72..0 { expect first.shows_shading_at(F64(dot) / 8.0) }
  screen = explorer.press("u")
  expect not screen.contains("░")
    and screen.lines()[1..] == screen_after("n = 2\nx^2", "").lines()[1..]
}

test "a step beyond six digits is refused, and needs no undoing" {
  var explorer = Explorer.new("a = 999999.8\nx + a")
  first = explorer.press("")
  screen = explorer.press("uu")
  expect screen.parameters() == "▸ a = 999999.9" and screen.status().contains("six digits")
  expect explorer.press("d") == first
}

test "after a step, a zoom closes in on the cursor's new point" {
  var explorer = Explorer.new("a = 1 step 2\nx + a")
  _ = explorer.press("u" + "+".repeat(20))
  expect explorer.app().grid().ys.visible_position_of(3.0) is not none
}

test "in any view, stepping up and back down restores the picture" (seed: Int) {
  var rng = random.new(seed)
  var explorer = Explorer.new("a = 0.3\nb = -1 step 250\na/(x - a) + b\nx^a", (40, 10))
  for _ in 0..4 {
    key = ["+", "]", "-", ">", "r", "c", "p", "\t", "\r", "u", right, up][rng.below(12)]
    before = explorer.press(key.repeat(rng.between(1, 9)))
    steps = rng.between(1, 12)
    expect explorer.press("u".repeat(steps)) != before
    expect explorer.press("d".repeat(steps)).lines()[..8] == before.lines()[..8]
  }
}

test "an unknown function's name is a product, once its first letters are parameters" {
  var explorer = Explorer.new("a = 2\nr = 3\nc = 5\narctan(x)\n30tan(x)")
  for keys in [">", "\t"] {
    expect explorer.press(keys).status() == "x = 1   y ≈ 46.72223174"
  }
}

test "A = 2 and e = 0.5 are level lines, and not parameters" {
  var explorer = Explorer.new("A = 2\ne = 0.5")
  screen = explorer.press("")
  expect screen.lines()[0].words().list().join(" ") == "● A = 2 ● e = 0.5"
  expect not screen.contains("▸") and screen.status() == "x = 0   y = 2"
  for keys in ["\t", "u"] { expect explorer.press(keys).status() == "x = 0   y = 0.5" }
}
