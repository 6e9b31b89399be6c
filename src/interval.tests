// The reference here is exact arithmetic on big integers.
import big

// Every finite float is a whole number of 2^-scale.
const scale = 1200

fn exact(value: F64) -> big.Integer {
  (fraction, exponent) = value.frexp()
  digits = fraction.ldexp(53).to_int() else panic("a float has 53 bits")
  big.Integer.from_int(digits).shl(exponent - 53 + scale)
}

// Whether the bounds hold `top / bottom`, which is a count of 2^-scale. `bottom` is positive.
fn holds(bounds: Interval, top: big.Integer, bottom: big.Integer) -> Bool {
  (bounds.low == -infinity or exact(bounds.low).mul(bottom).compare(top) <= 0)
    and (bounds.high == infinity or exact(bounds.high).mul(bottom).compare(top) >= 0)
}

// Floats of every size, and many that are close in size, so that sums cancel.
data Sample { digits: Int, exponent: i16, is_ordinary: Bool }

fn Sample.value(self) -> F64 {
  (fraction, _) = F64(@digits).frexp()
  fraction.ldexp(if @is_ordinary { @exponent % 4 } else { min(@exponent % 1075, 1024) })
}

// An interval, and a number in it.
data Operand { member: Sample, other: Sample, is_open_below: Bool, is_open_above: Bool }

fn Operand.bounds(self) -> Interval {
  closed = between(@member.value(), @other.value())
  Interval {
    low: if @is_open_below { -infinity } else { closed.low },
    high: if @is_open_above { infinity } else { closed.high },
  }
}

fn check_arithmetic(a: Interval, x: F64, b: Interval, y: F64) {
  one = big.Integer.from_int(1)
  expect holds(a.plus(b), exact(x).add(exact(y)), one)
  expect holds(a.minus(b), exact(x).sub(exact(y)), one)
  expect holds(a.times(b), exact(x).mul(exact(y)), exact(1.0))
  if y != 0.0 {
    expect holds(a.over(b), exact(x * y.sign()).mul(exact(1.0)), exact(y.abs()))
  }
}

test "arithmetic on two numbers encloses the exact result" (x: Sample, y: Sample) {
  check_arithmetic(point(x.value()), x.value(), point(y.value()), y.value())
}

test "arithmetic on intervals encloses the result for their members" (a: Operand, b: Operand) {
  check_arithmetic(a.bounds(), a.member.value(), b.bounds(), b.member.value())
}

test "arithmetic holds at the edges of what floats can do" {
  edges = [
    0.0,
    5e-324,
    -5e-324,
    1e-300,
    1e-160,
    0.1,
    -3.0,
    1e160,
    F64.max_value(),
    -F64.max_value(),
  ]
  for x in edges {
    for y in edges { check_arithmetic(point(x), x, point(y), y) }
  }
}

test "a power encloses the exact result" (base: Operand, seed: u8) {
  exponent = seed % 8
  top = exact(base.member.value()).pow(exponent).mul(exact(1.0))
  expect holds(base.bounds().to_the(exponent), top, exact(1.0).pow(exponent))
}

test "a square root encloses the exact result" (sample: Sample) {
  square = exact(sample.value().abs()).mul(exact(1.0))
  bounds = point(sample.value().abs()).sqrt()
  expect exact(bounds.low).pow(2).compare(square) <= 0
  expect exact(bounds.high).pow(2).compare(square) >= 0
}

test "an exact result stays exact, and any other is one float wide" {
  expect point(1.0).minus(point(1.0).times(point(1.0))) == point(0.0)
  expect point(6.0).over(point(-3.0)) == point(-2.0)
  expect point(2.25).sqrt() == point(1.5)
  expect between(-1.0, 2.0).to_the(2) == between(0.0, 4.0)
  expect between(-1.0, 2.0).to_the(3) == between(-1.0, 8.0)
  expect point(1.0).over(point(3.0)) == between(1.0 / 3.0, next_up(1.0 / 3.0))
}

test "dividing by numbers that reach 0 from one side is unbounded on one side" {
  expect point(1.0).over(between(0.0, 2.0)) == between(0.5, infinity)
  expect point(1.0).over(between(-2.0, 0.0)) == between(-infinity, -0.5)
  expect point(1.0).over(between(-2.0, 2.0)) == all_reals
}

test "two neighboring floats can't be split" {
  tiny = between(1.0, next_up(1.0))
  expect tiny.split_at(tiny.middle()) is none
}
