// What makes one stop, and how sure it is, where a root is flat, crowded or lost in overflow.
import system { FakeDisk }
import /src/interval
import /src/view { Explorer, screen_after }

with Fs, Disk, FileInfo, FileControl = FakeDisk.new()

fn Explorer.stretch(self) -> interval.Interval {
  (@app().stop else panic("the cursor isn't on a stop")).candidate.stretch
}

test "a flat root or crossing is confirmed if the sign changes there" {
  expect screen_after("sin(x)\nx", ">>C").status() == "Confirmed crossing at x ≈ 0, y ≈ 0 with x"
  expect screen_after("tan(x) - x", "r").status() == "Confirmed root at x ≈ 0"
  expect screen_after("(x - 1)^31", "r").status() == "Confirmed root at x ≈ 1"
}

test "a flat root or crossing that the cursor starts on is one stop" {
  (formulas, keys, key, verdict, x) = each(
    ("sin(x)\nx - x^3/6", "", "c", "Confirmed crossing", 0.0),
    ("sin(x)\nx - x^3/6 + x^5/120", "", "c", "Confirmed crossing", 0.0),
    ("cos(x)\n1 - x^2/2", "", "c", "Possible crossing", 0.0),
    ("exp(x)\n1+x+x^2/2", "++++", "c", "Confirmed crossing", 0.0),
    ("x^3-3x^2+3x-1", ">++++", "r", "Confirmed root", 1.0),
    ("x^3-9x^2+27x-27", ">>>+++++++++++", "r", "Confirmed root", 3.0),
  )
  (there, back) = each((Text(key), key.upper_ascii()), (key.upper_ascii(), Text(key)))
  var explorer = Explorer.new(formulas)
  expect explorer.press(keys + there).status().starts_with(verdict)
  expect explorer.stretch().has(x) and explorer.app().cursor() == x
  for next in [back, there] { expect explorer.press(next).status().starts_with("No ") }
}

test "a flat crossing is one stop from beside it too" {
  var explorer = Explorer.new("sin(x)\nx - x^3/6 + x^5/120")
  expect explorer.press(each(",c", ".C", ">++++C")).status().starts_with("Confirmed crossing")
  expect explorer.stretch().has(0.0)
  for key in ["C", "c"] {
    expect explorer.press(key).status().starts_with("No crossing")
  }
}

test "a stretch of zeros that the cursor starts in is one stop, and the cursor doesn't go back" {
  var explorer = Explorer.new("floor(x/4)")
  expect explorer.press(">r").status() == "Possible root between x ≈ 0 and 4 (the curve may break)"
  expect explorer.app().cursor() == 1.0
  expect explorer.press("R").status().starts_with("No root ahead")
}

test "two touches that are a sixth of a dot apart are a stop each" {
  var explorer = Explorer.new("x^2(x-0.02)^2")
  for (key, x) in [("r", "0"), ("r", "0.02"), ("R", "0")] {
    expect explorer.press(key).status() == "Possible root at x ≈ {x} (no change of sign)"
  }

  expect explorer.press("R").status().starts_with("No root ahead")
}

test "two roots that were one stop are both visited once a zoom has set them apart" {
  touches = "(x - 1)^2 (x - 1.005)^2"
  expect screen_after(touches, "r").status()
    == "Possible root between x ≈ 1 and 1.005 (no change of sign)"
  expect screen_after(touches, "r++++++++r").status()
    == "Possible root at x ≈ 1 (no change of sign)"
  expect screen_after(touches, "r++++++++rr").status()
    == "Possible root at x ≈ 1.005 (no change of sign)"
  expect screen_after("x^2 (x - 1)", "r++++++++r").status() == "Confirmed root at x ≈ 1"
}

test "each root of a polynomial that's multiplied out is a confirmed stop of its own" {
  (text, zoom, first, last) = each(
    ("x^6 - 315x^5 + 41335x^4 - 2892225x^3 + 113809024x^2 - 2387965020x + 20872566000", "", 50, 55),
    ("x^5 - 510x^4 + 104035x^3 - 10610550x^2 + 541060024x - 11035502400", "--", 100, 104),
  )
  var explorer = Explorer.new(text)
  _ = explorer.press(zoom)
  for root in first..=last {
    expect explorer.press("r").status() == "Confirmed root at x ≈ {root}"
    expect explorer.stretch().has(F64(root)) and explorer.stretch().width() < 0.01
  }

  expect explorer.press("r").status().starts_with("No root ahead")
}

test "a stop that's only there because of overflow says so" {
  expect screen_after("2^x\n2^(x+1)", "c")
    .status()
    .starts_with("Possible crossing between x ≈ 1024 and 2048 (too large to work out)")
}

test "a stop that would be there without overflow keeps its own reason" {
  (formulas, key, reason) = each(
    ("(x - 800.1)^2 exp(x)", "r", "no change of sign"),
    ("(x - 800.1)^2 + 1/(1 + exp(x))", "r", "no change of sign"),
    ("1/x\n2/x", "c", "the curve may break"),
    ("1/(1 + exp(x + 600))\nexp(-x - 600)", "c", "too close to tell"),
  )
  expect Explorer.new(formulas, (120, 5)).press(key).contains("({reason})")
}

test "a change of sign is still confirmed where there's overflow" {
  formula = each("(x - 800) exp(x)", "exp(720 - (x - 9.1)^2) - exp(720 - (x - 8.9)^2)")
  expect screen_after(formula, "r").status().starts_with("Confirmed root")
}
