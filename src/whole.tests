import random { Rng }
import ./enclosure
import ./sheet

// Some arithmetic, which comes to `top / bottom`, or has no value if `bottom` is 0. `plain` has
// each part that comes to a whole number written as that number.
data Sum { text: Text, plain: Text, top: i128, bottom: i128 }

fn Sum.new(text: Str, plain: Str, top: i128, bottom: i128) -> Sum {
  is_whole = bottom != 0 and top % bottom == 0
  Sum { text, plain: if is_whole { "({top / bottom})" } else { plain }, top, bottom }
}

// Each has its value in tenths.
const numbers: List<(Text, i128)> = [
  ("a", 3),
  ("b", -7),
  ("0.1", 1),
  (".30", 3),
  ("7e-1", 7),
  ("0.012E+2", 12),
  ("0.5", 5),
  ("2", 20),
  ("1e1", 100),
  ("0", 0),
]

fn random_sum(edit rng: Rng, depth: Int) -> Sum {
  if depth == 0 or rng.chance(0.15) {
    (text, tenths) = numbers[rng.below(numbers.size)]
    return Sum(text, text, tenths, 10)
  }

  a = random_sum(edit rng, depth - 1)
  if rng.chance(0.1) { return Sum("(-{a.text})", "(-{a.plain})", -a.top, a.bottom) }

  b = random_sum(edit rng, depth - 1)
  (sign, top, bottom) = match rng.below(4) {
    0 => ("+", a.top * b.bottom + b.top * a.bottom, a.bottom * b.bottom)
    1 => ("-", a.top * b.bottom - b.top * a.bottom, a.bottom * b.bottom)
    2 => ("*", a.top * b.top, a.bottom * b.bottom)
    else => ("/", a.top * b.bottom, if b.bottom == 0 { 0 } else { a.bottom * b.top })
  }

  Sum("({a.text} {sign} {b.text})", "({a.plain} {sign} {b.plain})", top, bottom)
}

fn formula_of(text: Str) -> Formula { sheet.parse("a = 0.3\nb = -0.7\n{text}").curves[0].formula }

test "arithmetic on decimals has its true value, and exactly so if that's whole" (seed: Int) {
  var rng = random.new(seed)
  for _ in 0..50 {
    sum = random_sum(edit rng, 3)
    value = enclosure.value_at(formula_of(sum.text), 0.0) else {
      expect sum.bottom == 0
      continue
    }

    expect sum.bottom != 0 and value.has(F64(Int(sum.top)) / F64(Int(sum.bottom)))
    if sum.top % sum.bottom == 0 { expect value.is_point() }
  }
}

test "a part that comes to a whole number counts as that number, wherever it stands" (seed: Int) {
  var rng = random.new(seed)
  places = ["floor(@)", "x^@", "-sin(@ x)", "pi + @", `{x < floor(@): @, {@ <= x < 9: x/@}}`]
  for _ in 0..50 {
    (sum, place) = (random_sum(edit rng, 3), places[rng.below(places.size)])
    expect formula_of(place.replace("@", sum.text)) == formula_of(place.replace("@", sum.plain))
  }
}

test "a part that's only near a whole number isn't taken for it" {
  text = each("10 * 0.30000000000000000001", "3 - 1e-90", "3 + 1e-999", "3.{"0".repeat(200)}1")
  expect enclosure.value_at(formula_of(text), 0.0) is some(value) and not value.is_point()
}

test "a whole number that isn't a float is still worked with exactly" {
  expect formula_of("(1e30 + 1) - 1e30") == formula_of("1")
  expect enclosure.value_at(formula_of("1e20 + 1"), 0.0) is some(value) and not value.is_point()
}

test "the longest arithmetic fits on the stack" {
  expect formula_of("0.1+".repeat(2_499) + "0.1") == formula_of("250")
  expect formula_of("a".repeat(10_000)) is :combine(:multiply, _, _)
}

test "arithmetic on decimals has no x, constant, function or power, but needn't have a value" {
  expect is_arithmetic(formula_of(each("1/2", "-a + 0.1b", "1/0", "1e90 * 1e90 * 1e90")))
  expect not is_arithmetic(formula_of(each("1 + x", "pi/2", "-abs(1)", "2^2", "2 * 1e-200")))
}
