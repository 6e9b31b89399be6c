// Going from one root or crossing to the next.
import random
import system { FakeDisk }
import /src/real { Real }
import /src/view { Explorer, left, number_after, right, screen_after, up }

with Fs, Disk, FileInfo, FileControl = FakeDisk.new()

// Three curves whose meetings are known exactly. Curve n is (n + 1)(x - zeros[n]) times a factor
// that they all share, which touches zero in one place, and changes sign across a pole in another.
data Family { zeros: List<F64>, touch: F64, pole: F64 }

fn Family.text(self, curve: Int) -> Text {
  "{curve + 1}(x-{@zeros[curve]})(x-{@touch})^2/(x-{@pole})"
}

fn Family.height(self, curve: Int, x: F64) -> F64 {
  F64(curve + 1) * (x - @zeros[curve]) * (x - @touch).powi(2) / (x - @pole)
}

// The one place where a curve passes through another, or through the axis if that's none.
fn Family.meeting(self, curve: Int, partner: Int?) -> F64 {
  other = partner else return @zeros[curve]
  (F64(curve + 1) * @zeros[curve] - F64(other + 1) * @zeros[other]) / F64(curve - other)
}

// Checks a status line that reports a stop, and returns the curve that it names, if any.
fn Family.check_stop(self, line: Str, traced: Int, cursor: F64) -> Int? {
  partner: Int? = [0, 1, 2].find_where(curve => line.ends_with(" with {@text(curve)}"))
  expect partner != traced and line.contains(if partner is none { " root " } else { " crossing " })

  x = number_after(line, "at x ≈ ") else panic("there's no x in {line}")
  expect x == cursor
  if line.starts_with("Confirmed") {
    expect x == @meeting(traced, partner)
    expect (number_after(line, "y ≈ ") else 0.0).is_near(@height(traced, x), 1e-6)
  } else {
    expect x == @touch or (x == @pole and partner is not none)
  }

  partner
}

const jump_keys = ["r", "R", "c", "C"]
const other_keys = ["\t", "\t", " ", "o", "++", "-", "0", ",", ">", left, right]

test "r and R go from root to root, and say how sure each is" {
  cubic = "(x + 2)(x - 1)^2 (x^2 - 5)"
  expect screen_after(cubic, "r").status() == "Possible root at x ≈ 1 (no change of sign)"
  expect screen_after(cubic, "rr").status() == "Confirmed root at x ≈ 2.2360679775"
  expect screen_after(cubic, "rrRR").status() == "Confirmed root at x ≈ -2"
  expect screen_after(cubic, "rrr").status().starts_with("No root ahead, as far as x ≈ ")
  expect screen_after("x^2/x", "r").status() == "Possible root at x ≈ 0 (the curve may break)"
  expect screen_after("floor(x - 2)", "r").status()
    == "Possible root between x ≈ 2 and 3 (the curve may break)"
  expect screen_after("1/(x - 1)", "r").status()
    == "No root ahead, as far as x ≈ 2048. Press again to look further."
}

test "c and C go to crossings with the curves that are drawn" {
  formulas = "x^2\ny = x + 2\n1"
  expect screen_after(formulas, "c").status() == "Confirmed crossing at x ≈ 1, y ≈ 1 with 1"
  expect screen_after(formulas, "cc").status()
    == "Confirmed crossing at x ≈ 2, y ≈ 4 with y = x + 2"
  expect screen_after(formulas, "\t\t \tc").status().ends_with("with y = x + 2")
  expect screen_after(formulas, "C").status().starts_with("Confirmed crossing at x ≈ -1, ")
  expect screen_after(formulas, "oc").status() == "No other curve is drawn."
}

test "the view goes to a crossing that's off the screen" {
  var explorer = Explorer.new("2x\nx + 100")
  _ = explorer.press("c")
  grid = explorer.app().grid()
  expect grid.xs.position_of(100.0) == 72 and grid.ys.position_of(200.0) == 40
}

test "a root stays under the cursor until the cursor moves" {
  expect screen_after("x - 1", "r++" + left + up).status() == "Confirmed root at x ≈ 1"
  expect screen_after("x - 1", "r.").status() == "x = 1.125   y = 0.125"
  expect screen_after("x - 1", "r,r").status() == "Confirmed root at x ≈ 1"
  expect screen_after("x - 1", "r" + right.repeat(20)).status().starts_with("x = 11 ")
}

test "a message that there's no crossing goes when the other curves come back" {
  expect screen_after("x\nx^2 - 2", "oco").status() == "x = 0   y = 0"
  expect screen_after("x\nx + 1\n5 - x", "\t\t \tcoo").status() == "x = 0   y = 0"
}

test "a confirmed root is written correctly, however far out it is, and at any zoom" (seed: Int) {
  var rng = random.new(seed)
  steps_out = rng.between(-40, 40)
  cube = (1.0 + rng.float()).ldexp(3 * steps_out)
  root = Real(cube).root(3.0).float()

  var explorer = Explorer.new("x^3 - {cube}", (60, 5))
  for (steps_in, keys) in [(-steps_out, "r"), (rng.below(36), ""), (0, ">R")] {
    explorer.zoom_x(steps_in)
    line = explorer.press(keys).status()
    tolerance = min(root * 2e-10, explorer.app().view.x.dot_width() / 50.0)
    expect number_after(line, "Confirmed root at x ≈ ") is some(x) and x.is_near(root, tolerance)
  }
}

test "after any keys, the status line is true of the traced curve, and nothing is passed" (
  seed: Int,
) {
  var rng = random.new(seed)
  family = Family {
    zeros: List.filled_by(3, _ => F64(rng.between(-3, 3))),
    touch: F64(rng.between(-3, 3)) + 0.25,
    pole: F64(rng.between(-3, 3)) + 0.75,
  }

  var explorer = Explorer.new([0, 1, 2].map(curve => family.text(curve)).join("\n"), (100, 5))
  var traced = 0, is_kept = [true; 3]
  for _ in 0..16 {
    key = if rng.chance(0.6) {
      jump_keys[rng.below(jump_keys.size)]
    } else {
      other_keys[rng.below(other_keys.size)]
    }

    before = explorer.app().cursor()
    line = explorer.press(key).status()
    others = [0, 1, 2].filter(curve => curve != traced and is_kept[curve])
    if key == "\t" { traced = (traced + 1) % 3 }
    if key == " " { is_kept[traced] = not is_kept[traced] }
    if key == "o" { is_kept = [others.is_empty(); 3] }

    is_stop = line.starts_with("Confirmed") or line.starts_with("Possible")
    named = if is_stop { family.check_stop(line, traced, explorer.app().cursor()) } else { none }

    partners: List<Int?> = match key {
      "r" | "R" => [none]
      "c" | "C" => others.map(curve => some(curve))
      else => continue
    }

    sign = if key is "r" | "c" { 1.0 } else { -1.0 }
    after = number_after(line, "as far as x ≈ ") else explorer.app().cursor()
    expect before * sign <= after * sign and (partners.has(named) or not is_stop)
    for partner in partners {
      for x in [family.touch, family.meeting(traced, partner)] {
        expect not before * sign < x * sign < after * sign
      }
    }
  }
}

test "at the edge of what a zoom can show, the cursor waits, and misses no root beyond it" {
  var explorer = Explorer.new("x - 1.5")
  _ = explorer.press(">")
  explorer.zoom_x(47)
  expect explorer.press(".").contains("The view can't go any further.")
  expect explorer.press("rr").contains("No root ahead, as far as x ≈ 1.")
  expect explorer.app().cursor() == 1.0
  explorer.zoom_x(-47)
  expect explorer.press("r").contains("Confirmed root at x ≈ 1.5")
}

test "a search that has reached the edge of what a zoom can show says to zoom out" {
  var explorer = Explorer.new(each("x - 1.5", "x - 1"))
  _ = explorer.press(">")
  explorer.zoom_x(47)
  expect explorer.press("<rr").contains("No root ahead, as far as x ≈ 1. Zoom out to look further.")
}

test "in a deep zoom, each jump gets further, until one says to zoom out" (seed: Int) {
  var rng = random.new(seed)
  (key, sign) = if rng.chance(0.5) { (["r", "c"][rng.below(2)], 1) } else { ("R", -1) }
  formula = ["x", "x^2", "x - x", "1/x", "sqrt(x)", "floor(x)", "2"][rng.below(7)]
  var explorer = Explorer.new("{formula.replace("x", "(x - {sign})")}\n0\n-(x - {sign})", (120, 5))

  // The view can then go as far as 1 or -1.
  explorer.app().move_cursor(8 * sign)
  explorer.zoom_x(47)
  explorer.app().move_cursor(-sign * rng.below(1 << rng.below(16)))

  var seen = Set<Text>()
  for _ in 0..12 {
    line = explorer.press(key).status()
    if line.ends_with("Zoom out to look further.") {
      expect number_after(line, "as far as x ≈ ") == F64(sign)
      return
    }

    expect not seen.has(line)
    seen.add(line)
  }

  panic("it never reached the edge")
}
