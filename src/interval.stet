// Interval arithmetic with outward rounding: the result of each operation contains the exact result
// for any real numbers in its operands.
//
// A bound moves outward only if it had to be rounded. So 1 - 1 * 1 is exactly 0, and its square
// root is known to be defined.
import math

// The real numbers from `low` to `high`. An infinite bound means that there's no bound on that
// side.
pub data Interval { low: F64, high: F64 }
  where low <= high and low < F64.infinity() and high > -F64.infinity()

pub const infinity = F64.infinity()
pub const all_reals = Interval { low: -infinity, high: infinity }
pub const non_negative = Interval { low: 0.0, high: infinity }
pub const non_positive = Interval { low: -infinity, high: 0.0 }
pub const pi = between(math.pi, next_up(math.pi))

// Below this size, the error of a product or a quotient may itself be too small for a float.
const underflow_risk = 1e-290

pub fn point(value: F64) -> Interval { Interval { low: value, high: value } }

// The bounds may come in either order.
pub fn between(a: F64, b: F64) -> Interval { Interval { low: min(a, b), high: max(a, b) } }

// The floats on either side of a number that was rounded to the nearest one.
pub fn around(nearest: F64) -> Interval {
  Interval { low: next_down(nearest), high: next_up(nearest) }
}

pub fn next_up(value: F64) -> F64 { value.nextafter(infinity) }

pub fn next_down(value: F64) -> F64 { value.nextafter(-infinity) }

pub fn Interval.has(self, value: F64) -> Bool { @low <= value <= @high }

pub fn Interval.covers(self, other: Interval) -> Bool { @low <= other.low and other.high <= @high }

pub spec fn is_covered(part: Interval, ranges: [Interval]) -> Bool {
  any range in ranges { range.covers(part) }
}

pub fn Interval.is_point(self) -> Bool { @low == @high }

pub fn Interval.is_bounded(self) -> Bool { @low > -infinity and @high < infinity }

// This is rounded to the nearest float, so it's for choosing what to do, and not for a bound.
pub fn Interval.width(self) -> F64 { @high - @low }

// Returns the float that's about this fraction of the way through a bounded interval.
pub fn Interval.at(self, fraction: F64) -> F64 {
  (@low * (1.0 - fraction) + @high * fraction).clamp(@low, @high)
}

pub fn Interval.middle(self) -> F64 { @at(0.5) }

// Returns two parts that share `cut`, or none unless it's strictly inside.
pub fn Interval.split_at(self, cut: F64) -> (Interval, Interval)? {
  if not @low < cut < @high { return none }
  (Interval { low: @low, high: cut }, Interval { low: cut, high: @high })
}

// The smallest interval that covers both.
pub fn Interval.hull(self, other: Interval) -> Interval {
  Interval { low: min(@low, other.low), high: max(@high, other.high) }
}

pub fn Interval.overlap(self, other: Interval) -> Interval? {
  low = max(@low, other.low)
  high = min(@high, other.high)
  if low <= high { Interval { low, high } } else { none }
}

pub fn Interval.negated(self) -> Interval { Interval { low: -@high, high: -@low } }

pub fn Interval.abs(self) -> Interval {
  if @has(0.0) { between(0.0, max(-@low, @high)) } else { between(@low.abs(), @high.abs()) }
}

pub fn Interval.plus(self, other: Interval) -> Interval {
  Interval { low: sum(@low, other.low).low, high: sum(@high, other.high).high }
}

pub fn Interval.minus(self, other: Interval) -> Interval { @plus(other.negated()) }

pub fn Interval.times(self, other: Interval) -> Interval { over_corners(self, other, product) }

// If the divisor may be 0, this has the quotients for the rest of it, and may be unbounded.
pub fn Interval.over(self, divisor: Interval) -> Interval {
  if not divisor.has(0.0) { return over_corners(self, divisor, quotient) }

  reciprocal = if divisor.high > 0.0 and divisor.low == 0.0 {
    Interval { low: quotient(1.0, divisor.high).low, high: infinity }
  } else if divisor.low < 0.0 and divisor.high == 0.0 {
    Interval { low: -infinity, high: quotient(1.0, divisor.low).high }
  } else {
    all_reals
  }

  @times(reciprocal)
}

// This is tighter than repeated `times`, which would let the square of -1..1 be negative.
pub fn Interval.to_the(self, exponent: Size) -> Interval {
  base = if exponent % 2 == 0 { @abs() } else { self }
  Interval { low: power(base.low, exponent).low, high: power(base.high, exponent).high }
}

pub fn Interval.sqrt(self) -> Interval {
  require @low >= 0.0

  Interval { low: root(@low).low, high: root(@high).high }
}

// Encloses a function that's monotonic in each argument, whose extremes are then at the corners.
pub fn over_corners(a: Interval, b: Interval, f: fn(F64, F64) -> Interval) -> Interval {
  // Most operations in a formula have a constant on one side, and so only two corners.
  diagonal = f(a.low, b.low).hull(f(a.high, b.high))
  if a.is_point() or b.is_point() { return diagonal }
  diagonal.hull(f(a.low, b.high)).hull(f(a.high, b.low))
}

// Encloses `nearest + error`, where the error is less than the step to the next float. If it's NaN,
// its sign isn't known.
fn rounded(nearest: F64, error: F64) -> Interval {
  if not nearest.is_finite() or not error.is_finite() { return around(nearest) }

  Interval {
    low: if error < 0.0 { next_down(nearest) } else { nearest },
    high: if error > 0.0 { next_up(nearest) } else { nearest },
  }
}

// Encloses a product or a quotient of `a` and `b` that may have underflowed, and keeps its sign.
fn rounded_near_zero(nearest: F64, a: F64, b: F64) -> Interval {
  size = Interval { low: max(next_down(nearest.abs()), 0.0), high: next_up(nearest.abs()) }
  if (a < 0.0) == (b < 0.0) { size } else { size.negated() }
}

// Knuth's two-sum gives the exact error.
fn sum(a: F64, b: F64) -> Interval {
  nearest = a + b
  b_part = nearest - a
  rounded(nearest, (a - (nearest - b_part)) + (b - b_part))
}

// An infinite bound stands for large real numbers, so 0 times it is 0.
fn product(a: F64, b: F64) -> Interval {
  if a == 0.0 or b == 0.0 { return point(0.0) }

  nearest = a * b
  if nearest.abs() < underflow_risk { return rounded_near_zero(nearest, a, b) }
  rounded(nearest, a.mul_add(b, -nearest))
}

// If both are infinite, the other corners give the quotients that are larger than 0.
fn quotient(a: F64, b: F64) -> Interval {
  if a == 0.0 or not b.is_finite() { return point(0.0) }

  nearest = a / b
  if min(a.abs(), nearest.abs()) < underflow_risk { return rounded_near_zero(nearest, a, b) }
  remainder = (-nearest).mul_add(b, a)
  rounded(nearest, remainder * b.sign())
}

fn power(base: F64, exponent: Size) -> Interval {
  var square = if base.is_finite() { point(base) } else { around(base) }
  var total = point(1.0), left = exponent
  while left > 0 {
    if left % 2 == 1 { total = total.times(square) }
    left /= 2
    if left > 0 { square = square.times(square) }
  }

  total
}

fn root(square: F64) -> Interval {
  nearest = square.sqrt()
  if 0.0 < square < underflow_risk { return around(nearest) }
  rounded(nearest, (-nearest).mul_add(nearest, square))
}
