// Where the screen is shaded, for a pole, a gap or overflow.
import math
import system { FakeDisk }
import /src/view { Explorer, screen_after }

with Fs, Disk, FileInfo, FileControl = FakeDisk.new()

// The picture's rows, from x = 750 to the right edge, in a view that goes to about 1150.
fn far_right_of(formula: Str) -> List<Text> {
  screen_after(formula, "-".repeat(7) + "]".repeat(9))
    .lines()[1..21]
    .map(line => line.pad_end(80).char_list()[67..].map(char => "{char}").join(""))
}

test "a pole is shaded even where its own branch fills the other half of each cell" {
  expect screen_after("1/x - 15", "").shows_shading_at(0.0)

  screen = screen_after("tan(x^2)", "")
  for turn in 0..25 {
    pole = ((F64(turn) + 0.5) * math.pi).sqrt()
    expect screen.shows_shading_at(pole) and screen.shows_shading_at(-pole)
  }
}

test "another curve doesn't hide all of the shading" {
  formulas = each("sqrt(x)\n9 sin(1e6 x)", "9 sin(1e6 x)\nsqrt(x)", "4.75\n-4.75\nsqrt(x)")
  expect screen_after(formulas, "").shows_shading_at(-3.0)
}

test "nor does the cursor" {
  var explorer = Explorer.new("2\nx/x", (80, each(5, 23, 24)))
  expect explorer.press("").contains("░")
}

test "a value that overflow has left with no bound is shaded, and not filled in" {
  expect far_right_of("exp(x)/(1+exp(x))").all(row => row == "░".repeat(13))
}

test "overflow shades nothing that's still known, or known to be off the screen" {
  screen = screen_after(each("1/(1+exp(x))", "exp(x)"), "-".repeat(7) + "]".repeat(9))
  expect not screen.contains("░")
}
