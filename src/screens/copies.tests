// Crossings between a curve and a copy of it that's been moved up or down.
import random
import system { FakeDisk }
import /src/view { Explorer, number_after, screen_after }

with Fs, Disk, FileInfo, FileControl = FakeDisk.new()

// Writes up to two numbers before the body and two after it. Returns their total in tenths too.
fn randomly_shifted(edit rng: random.Rng, body: Str) -> (Text, Int) {
  (front, end) = (rng.below(3), rng.below(3))
  tenths = List.filled_by(front + end, _ => rng.between(-3, 3) * [1, 5, 10][rng.below(3)])
  var terms = tenths.map(n => "{if n < 0 { "-" } else { "+" }} {F64(n.abs()) / 10.0}")
  terms.insert(front, body)
  (terms.join(" ").trim_prefix("+"), tenths.sum())
}

test "a curve doesn't cross its own shifted copy" {
  var explorer = Explorer.new(
    each("2^x\n2^x+1", "tan(x)\ntan(x)+1", "1/x\n1/x-3", "y = 2^x - 1\ng(x) = 1 + 2^x")
  )
  for _ in 0..5 { expect explorer.press("c").contains("No crossing ahead") }
}

test "a shifted copy doesn't get in the way of a real crossing" {
  formulas = "2^x\n1+2^x\nx+3"
  expect screen_after(formulas, "c")
    .status()
    .starts_with("Confirmed crossing at x ≈ 2.4449075546, ")
  expect screen_after(formulas, "c").status().ends_with(" with x+3")
  expect screen_after(formulas, "cc").status().starts_with("No crossing ahead")
}

test "two ways of writing one curve still have a possible crossing" {
  expect screen_after("2^x+1\n1+2^x", "c").status().starts_with("Possible crossing")
}

test "copies of a formula have a stop exactly if their shifts total the same" (seed: Int) {
  var rng = random.new(seed)
  bodies = [
    "+ 1/x", "- 1/x", "- 2tan(x)/x", "+ tan(x) - x^2", "- (x + 1/x)", "+ e^x/0.1/x", "- 2^x",
  ]
  body = bodies[rng.below(bodies.size)]
  (first, first_total) = randomly_shifted(edit rng, body)
  (second, second_total) = randomly_shifted(edit rng, body)

  var explorer = Explorer.new("{first}\n{second}", (80, 5))
  _ = explorer.press(">".repeat(rng.below(2) * 64))
  line = explorer.press(["c", "C"][rng.below(2)]).status()
  expect line.starts_with(if first_total == second_total { "Possible" } else { "No crossing" })
}

test "the crossing of formulas that only look alike isn't passed" {
  (formulas, crossing) = each(
    ("2^x + 1\n2^(x + 1)", 0.0),
    ("1 - x\nx", 0.5),
    ("-x^2 + 2\n(-x)^2", 1.0),
    ("2(x + 1)\n2x + x", 2.0),
    ("3 - x - x\n1 - (x - x)", 1.0),
    // In each of these, two different numbers round to the same float.
    ("e^x\n2.718281828459045^x + 1", 33.6),
    ("1.1^x + 1\n1.1000000000000000001^x", 397.0),
    ("1e-998 exp(x + 2000)\n1e-999 exp(x + 2000) + 1", 298.1),
  )
  var explorer = Explorer.new(formulas, (80, 5))
  line = explorer.press("c").status()
  expect (number_after(line, "as far as x ≈ ") else explorer.app().cursor()) <= crossing
}

test "a copy that's shifted by a parameter has a crossing only while that's 0" {
  var explorer = Explorer.new("k = 1 step 1\n2^x\n2^x + k")
  expect explorer.press("c").status().starts_with("No crossing ahead")
  expect explorer.press("d").status() == "x = 0   y = 1"
  expect explorer.press("c").status().starts_with("Possible crossing")
  expect explorer.press("dc").status().starts_with("No crossing ahead")
}

test "a piece doesn't cross its own shifted copy" {
  formulas = each(
    [`{x < -1: 0, 2^x}`, "2^x + 1"],
    [`{x > 0: 1/x}`, `{x > 0: 1/x + 1}`],
    [`{x < -1: 1, tan(x)} - 3`, `{x < -2: x, tan(x)}`],
    [`{x < 1: 1, 2}`, `{x < 1: 2, 3}`],
  )
  var explorer = Explorer.new(formulas.join("\n"))
  for _ in 0..3 { expect explorer.press("c").contains("No crossing ahead") }
}

test "another piece still crosses it" {
  var explorer = Explorer.new("\{x < 1: 2^x, x < 3: x + 3, 2^x}\n2^x + 1")
  expect explorer.press("c").status().starts_with("Confirmed crossing at x ≈ 2, y ≈ 5")
  expect explorer.press("c").status().starts_with("No crossing ahead")
}
