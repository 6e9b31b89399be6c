// The operators that join two parts of a formula.
import ./functions { Function }
import ./image { Image }
import ./interval { Interval, all_reals, between, non_negative, non_positive, point }

pub type Operator = add | subtract | multiply | divide | power

pub fn Operator.image(self, a: Interval, b: Interval) -> Image {
  claim (result is :broken(:division, _))
    == ((self is :divide and b.has(0.0)) or (self is :power and a.has(0.0) and b.low < 0.0))
  claim if self is :power and a.low < 0.0 and has_fraction(b) {
    result is :broken(:gap | :division, _)
  }

  match self {
    :add => :whole(a.plus(b))
    :subtract => :whole(a.minus(b))
    :multiply => :whole(a.times(b))
    :divide => divide(a, b)
    :power => if whole_number(b) is some(n) { whole_power(a, n) } else { real_power(a, b) }
  }
}

// Whether some real number in `x` isn't whole. This is for claims.
pub fn has_fraction(x: Interval) -> Bool { x.low < x.high or x.low != x.low.floor() }

// A range of values, and a range for the slope of every chord between them.
pub data Sloped { range: Interval, slope: Interval }

// Encloses the slope of the result, where its image is `:whole(y)`.
pub fn Operator.slope(self, a: Sloped, b: Sloped, y: Interval) -> Interval {
  match self {
    :add => a.slope.plus(b.slope)
    :subtract => a.slope.minus(b.slope)
    :multiply => a.slope.times(b.range).plus(a.range.times(b.slope))
    :divide => a.slope.minus(y.times(b.slope)).over(b.range)
    :power => power_slope(a, b, y)
  }
}

// The two sides of a divisor's zero give separate ranges.
fn divide(a: Interval, b: Interval) -> Image {
  if not b.has(0.0) { return :whole(a.over(b)) }

  var ranges = List<Interval>()
  if b.low < 0.0 { ranges.push(a.over(between(b.low, 0.0))) }
  if b.high > 0.0 { ranges.push(a.over(between(0.0, b.high))) }
  :broken(:division, ranges)
}

// Beyond this, floats skip whole numbers.
const max_whole = 1 << 53

fn whole_number(exponent: Interval) -> Int? {
  claim if result is some(n) { (n < 0) == (exponent.low < 0.0) }

  if not exponent.is_point() or exponent.low != exponent.low.floor() { return none }
  prove if exponent.low < 0.0 { exponent.low.floor() <= -1.0 }
  exponent.low.to_int(-max_whole, max_whole)
}

// Anything to the power 0 is 1, even 0.
fn whole_power(base: Interval, exponent: Int) -> Image {
  if exponent >= 0 { return :whole(base.to_the(exponent)) }
  if base.has(0.0) {
    return :broken(:division, divide(point(1.0), base.to_the(-exponent)).ranges())
  }

  // In the other order, a power that underflowed would look like a division by zero.
  :whole(point(1.0).over(base).to_the(-exponent))
}

// A negative number has only whole powers.
fn real_power(base: Interval, exponent: Interval) -> Image {
  if base.low > 0.0 or (base.low == 0.0 and exponent.low > 0.0) {
    return :whole(power_of_size(base, exponent))
  }

  var ranges = List<Interval>()
  if base.high > 0.0 or (base.high == 0.0 and exponent.high >= 0.0) {
    ranges.push(power_of_size(between(max(base.low, 0.0), base.high), exponent))
  }

  if base.low < 0.0 and base.overlap(non_positive) is some(negative) {
    ranges.append(powers_of_negative(negative, exponent))
  }

  :broken(if base.has(0.0) and exponent.low < 0.0 { :division } else { :gap }, ranges)
}

fn powers_of_negative(base: Interval, exponent: Interval) -> List<Interval> {
  (first, last) = (exponent.low.ceil(), exponent.high.floor())
  if first > last { return [] }
  if whole_number(between(first, last)) is some(n) { return whole_power(base, n).ranges() }

  size = power_of_size(base.abs(), between(first, last))
  [size.negated(), size]
}

// The base isn't negative. `abs` is there for -0.0, whose odd powers would be.
fn power_of_size(base: Interval, exponent: Interval) -> Interval {
  range = interval.over_corners(base, exponent, (a, b) => {
    if a == 0.0 and b > 0.0 { point(0.0) } else { functions.allowing_for_error(a.abs().pow(b)) }
  })

  range.overlap(non_negative) else panic("a power of a positive number is negative")
}

fn power_slope(base: Sloped, exponent: Sloped, y: Interval) -> Interval {
  if whole_number(exponent.range) is some(n) {
    from_base = if n > 0 { base.range.to_the(n - 1) } else { y.over(base.range) }
    return exponent.range.times(from_base).times(base.slope)
  }

  logarithm = if Function.ln.image(base.range) is :whole(range) { range } else { all_reals }
  y.times(exponent.slope.times(logarithm).plus(exponent.range.times(base.slope).over(base.range)))
}
