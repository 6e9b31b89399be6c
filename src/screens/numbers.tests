// How the numbers in a formula are read and worked out.
import system { FakeDisk }
import /src/view { Explorer, screen_after }

with Fs, Disk, FileInfo, FileControl = FakeDisk.new()

test "− in a number's exponent is read as - is" {
  expect screen_after("x - 1.5e−3", "r").status() == "Confirmed root at x ≈ 0.0015"
  expect screen_after(each("2e−1", "2E−1"), "").status() == "x = 0   y ≈ 0.2"
  expect screen_after("2e − 1", "").status() == "x = 0   y ≈ 4.436563657"
}

test "arithmetic on decimals that comes to a whole number leaves no doubt" {
  (step, heights) = each(("", [3, 3, 0, -8]), ("u", [4, 4, 1, 16]))
  var explorer = Explorer.new("a = 0.3\nfloor(10a)\nceil(a/0.1)\nsign(a - 0.3)\nx^(10a)")
  var screen = explorer.press("<<{step}")
  for y in heights {
    expect screen.status() == "x = -2   y = {y}" and not screen.contains("░")
    screen = explorer.press("\t")
  }

  expect screen_after("a = 0.3\nfloor(10a)", "").lines()[1..]
    == screen_after("a = 0.3\n3", "").lines()[1..]
}

test "a bound that comes to a whole number is that number" {
  var explorer = Explorer.new("a = 0.3\n\{x < floor(10a): x - 2.5, 4}")
  expect explorer.heights_at([2, 3, 0]) == ["-0.5", "4", "-2.5"]
  expect explorer.press("r").status() == "Confirmed root at x ≈ 2.5"
  expect explorer.press("u....").status() == "x = 3   y = 0.5"
}

test "a sum is read from the left, so only brackets make its end a part of its own" {
  var explorer = Explorer.new("a = 0.3\nfloor(x + a - 0.3)\nfloor(x + (a - 0.3))")
  expect explorer.press(">>").status() == "x = 2   y may step here"
  expect explorer.press("\t").status() == "x = 2   y = 2"
}

test "a negative number has a cube root, but no power of 1/3" {
  var explorer = Explorer.new("x^(1/3)\ncbrt(x)")
  expect explorer.press("<".repeat(8)).status() == "x = -8   y is undefined"
  expect explorer.press("\t").status() == "x = -8   y ≈ -2"
}
