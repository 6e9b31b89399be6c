import random
import ./formula { parse }
import ./interval { between, infinity }
import ./samples

pub fn over(text: Str, low: F64, high: F64) -> Enclosure {
  enclose(parse(text), between(low, high))
}

fn range_over(text: Str, low: F64, high: F64) -> Interval {
  :unbroken(arc) = over(text, low, high) else panic("{text} is broken")
  arc.range
}

fn expect_truth_at(formula: Formula, x: F64, found: Enclosure) {
  match samples.evaluate(formula, x) {
    :value(y) => expect found.ranges().any(range => samples.may_hold(range, y))
    :undefined => expect found is :broken(:gap | :division, _)
    :unsure => {}
  }
}

test "the enclosure at a point has the true value" (seed: Int) {
  var rng = random.new(seed)
  for _ in 0..20 {
    sample = samples.random_formula(edit rng, 4)
    x = F64(rng.between(-32, 32)) / 8.0
    expect_truth_at(sample, x, enclose(sample, point(x)))
  }
}

test "the enclosure over an interval has the value at each point in it" (seed: Int) {
  var rng = random.new(seed)
  for _ in 0..20 {
    sample = samples.random_formula(edit rng, 4)
    start = F64(rng.between(-32, 32)) / 8.0
    xs = between(start, start + 4.0.ldexp(-rng.below(12)))
    found = enclose(sample, xs)
    for step in 0..=8 {
      x = xs.at(F64(step) / 8.0)
      expect_truth_at(sample, x, found)

      there = enclose(sample, point(x))
      if there.is_nowhere_defined() { expect found is :broken(:gap | :division, _) }
      if there is :unbroken(arc) {
        expect found.ranges().any(range => range.overlap(arc.range) is not none)
      }
    }
  }
}

// This is what would notice if the library's functions were less accurate than is allowed for.
test "each function and power has the true value, for numbers of any size" (seed: Int) {
  var rng = random.new(seed)
  power: Formula = :combine(:power, :x, :number(point(rng.normal())))
  for sample in Function.all.map(function => Formula.call(function, :x)) + [power] {
    for most_bits in [1, 4, 60, 1000] {
      x = rng.normal().ldexp(rng.between(-most_bits, most_bits))
      expect_truth_at(sample, x, enclose(sample, point(x)))
    }
  }
}

test "the reference is nearly always exact enough to judge by" {
  var rng = random.new(1), sharp = 0
  for _ in 0..500 {
    match samples.evaluate(samples.random_formula(edit rng, 4), rng.normal()) {
      :value(y) => if y.error <= y.float().abs() * 1e-20 { sharp += 1 }
      :undefined => sharp += 1
      :unsure => {}
    }
  }

  expect sharp > 475
}

test "a spike is inside the range, however narrow it is" {
  expect range_over("exp(-1e30 (x - 0.3)^2)", 0.0, 1.0).has(1.0)
}

test "terms that cancel give a tight range" {
  expect range_over("x - x", -5.0, 5.0) == point(0.0)
  expect range_over("x^2 - 2x + 1", 0.999, 1.001).width() < 1e-5
  expect over("1 / (x^2 - 2x + 1.0001)", 0.999, 1.001) is :unbroken(_)
}

test "a division by zero is a break, whatever is done with it afterward" {
  text = each("1/x", "x/x", "0 * (1/x)", "atan(1/x)", "sin(x)/x", "x^-2", "(1/x)^0", "tan(x + 1.5)")
  expect over(text, -0.25, 0.25) is :broken(:division, _)
}

test "a division by zero inside a gap is still one" {
  expect over("sqrt(x^2 - 1) / x", -0.25, 0.25) == :broken(:division, [])
}

test "the branches of a pole stay apart" {
  expect over("1/x + 3", -0.125, 0.25).ranges()
    == [between(-infinity, -5.0), between(7.0, infinity)]
}

test "a formula with an undefined part is undefined" {
  expect over(each("0 * sqrt(x)", "1/0 + x", "ln(x)^0", "1/(x - x)"), -2.0, -1.0)
    .is_nowhere_defined()
}

test "ranges are merged where they overlap, and then where they're nearest" {
  expect merged([between(5.0, 6.0), between(0.0, 9.0), between(1.0, 2.0)]) == [between(0.0, 9.0)]
  expect merged([0.0, 10.0, 20.0, 21.0, 30.0].map(y => point(y)))
    == [point(0.0), point(10.0), between(20.0, 21.0), point(30.0)]
}

test "the longest formula fits on the stack" {
  expect value_at(parse("x".repeat(10_000)), 1.0) == point(1.0)
}
