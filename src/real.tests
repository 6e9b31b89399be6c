// Real numbers to 160 bits, as a reference for the tests. This shares no arithmetic with the
// program. The library's own functions only give first guesses, which are then corrected.
import big { Integer }

const precision = 160

// The number is within `error` of `digits` times 2^`exponent`. An error of 0 means that it's exact,
// and one that isn't finite means that nothing is known.
pub data Real { digits: Integer, exponent: Int, error: F64 }

pub fn Real.new(value: F64) -> Real {
  (fraction, exponent) = value.frexp()
  digits = fraction.ldexp(53).to_int() else panic("{value} isn't a real number")
  Real { digits: Integer.from_int(digits), exponent: exponent - 53, error: 0.0 }
}

pub const unknown = Real { ..Real(0.0), error: F64.infinity() }
pub const one = Real(1.0)
const half = Real(0.5)

// Machin's formula.
pub const pi = small_atan(one.over(Real(5.0)), 40)
  .times(Real(16.0))
  .minus(small_atan(one.over(Real(239.0)), 40).times(Real(4.0)))

// About the nearest float.
pub fn Real.float(self) -> F64 {
  (@digits.to_float() else panic("the digits are kept short")).ldexp(@exponent)
}

// The number is no further than this from zero.
fn Real.size(self) -> F64 { padded(@float().abs() + @error) }

// Errors are worked out in floats, so this allows for their own rounding.
fn padded(error: F64) -> F64 { error * 1.000001 + 1e-322 }

fn Real.give_or_take(self, error: F64) -> Real { Real { ..self, error: padded(@error + error) } }

// Returns -1, 0 or 1, or none unless that's certain.
pub fn Real.sign(self) -> Int? {
  if @error == 0.0 or @float().abs() > 2.0 * @error { @digits.sign() } else { none }
}

// Returns false only if the number is certain to be outside.
pub fn Real.may_be_between(self, low: F64, high: F64) -> Bool {
  (not low.is_finite() or @minus(Real(low)).sign() != -1)
    and (not high.is_finite() or @minus(Real(high)).sign() != 1)
}

// Cuts an exact result down to the precision. One that's too large for a float is given up on.
fn rounded(digits: Integer, exponent: Int) -> Real {
  zeros = digits.magnitude.trailing_zeros() else return Real(0.0)
  if exponent + digits.magnitude.bit_length() > 1020 {
    return Real { ..Real(0.0), error: F64.infinity() }
  }

  extra = max(digits.magnitude.bit_length() - precision, zeros)
  error = if extra == zeros { 0.0 } else { padded(1.0.ldexp(exponent + extra)) }
  Real { digits: digits.shr(extra), exponent: exponent + extra, error }
}

// Adds the error that a result gets from its operands, unless both are exact.
fn Real.inheriting(self, a: Real, b: Real, error: F64) -> Real {
  if a.error == 0.0 and b.error == 0.0 { self } else { @give_or_take(error) }
}

pub fn Real.negated(self) -> Real { Real { ..self, digits: @digits.neg() } }

pub fn Real.abs(self) -> Real { Real { ..self, digits: @digits.abs() } }

pub fn Real.plus(self, other: Real) -> Real {
  exponent = min(@exponent, other.exponent)
  digits = @digits.shl(@exponent - exponent).add(other.digits.shl(other.exponent - exponent))
  rounded(digits, exponent).inheriting(self, other, @error + other.error)
}

pub fn Real.minus(self, other: Real) -> Real { @plus(other.negated()) }

pub fn Real.times(self, other: Real) -> Real {
  rounded(@digits.mul(other.digits), @exponent + other.exponent)
    .inheriting(self, other, @size() * other.error + other.size() * @error)
}

pub fn Real.over(self, divisor: Real) -> Real {
  if divisor.sign() is none | some(0) { return unknown }

  shift = precision + divisor.digits.magnitude.bit_length() - @digits.magnitude.bit_length()
  parts = @digits.shl(shift).div_rem_floor(divisor.digits) else panic("the divisor isn't zero")
  exponent = @exponent - shift - divisor.exponent
  var quotient = rounded(parts.quotient, exponent)
  if not parts.remainder.is_zero() { quotient = quotient.give_or_take(1.0.ldexp(exponent)) }

  least = divisor.float().abs() / 2.0
  quotient.inheriting(self, divisor, padded(@error + quotient.size() * divisor.error) / least)
}

pub fn Real.floor(self) -> Real {
  whole = rounded(@digits.shr(max(-@exponent, 0)), max(@exponent, 0))
  is_clear = @minus(whole).sign() == 1 and @minus(whole).minus(one).sign() == -1
  if @error == 0.0 or is_clear { whole } else { whole.give_or_take(@error + 1.0) }
}

pub fn Real.exp(self) -> Real {
  if @float() + 2.0 * @error < -700.0 { return Real(0.0).give_or_take(1e-300) }
  if not @size() < 705.0 { return unknown }

  halvings = max(@size().frexp().1 + 10, 0)
  small = @times(Real(1.0.ldexp(-halvings)))
  var total = one.give_or_take(0.001)
  for n in reverse 1..13 { total = one.plus(total.times(small).over(Real(F64(n)))) }
  for _ in 0..halvings { total = total.times(total) }
  total
}

// Returns the sine and the cosine.
pub fn Real.wave(self) -> (Real, Real) {
  turn = pi.plus(pi)
  turns = Real { ..@over(turn).plus(half).floor(), error: 0.0 }
  angle = @minus(turns.times(turn))
  if not angle.size() < 4.0 {
    return (Real(0.0).give_or_take(1.0), Real(0.0).give_or_take(1.0))
  }

  // This is exp(i angle), worked out as `exp` is.
  halvings = max(angle.size().frexp().1 + 10, 0)
  small = angle.times(Real(1.0.ldexp(-halvings)))
  var sine = Real(0.0).give_or_take(0.001), cosine = one.give_or_take(0.001)
  for n in reverse 1..13 {
    step = small.over(Real(F64(n)))
    (sine, cosine) = (cosine.times(step), one.minus(sine.times(step)))
  }

  for _ in 0..halvings {
    (sine, cosine) = (sine.plus(sine).times(cosine), cosine.plus(sine).times(cosine.minus(sine)))
  }

  (sine, cosine)
}

pub fn Real.ln(self) -> Real {
  if @sign() != 1 or @float() == 0.0 { return unknown }

  guess = Real(@float().ln())
  miss = @over(guess.exp()).minus(one)
  if not miss.size() < 0.5 { return unknown }
  guess.plus(miss).minus(miss.times(miss).times(half)).give_or_take(miss.size().powi(3))
}

// The number isn't negative.
pub fn Real.root(self, degree: F64) -> Real {
  if @sign() == 0 { self } else { @ln().over(Real(degree)).exp() }
}

pub fn Real.atan(self) -> Real {
  guess = Real(@float().atan())
  (sine, cosine) = guess.wave()
  guess.plus(small_atan(@times(cosine).minus(sine).over(@times(sine).plus(cosine)), 2))
}

fn small_atan(x: Real, terms: Size) -> Real {
  if not x.size() < 1.0 { return unknown }

  var total = Real(0.0), power = copy x
  for n in 0..terms {
    total = total.plus(power.over(Real(F64(2 * n + 1))))
    power = power.times(x).times(x).negated()
  }

  total.give_or_take(power.size())
}

// Whether it's `high + low` to 30 digits.
fn Real.is_about(self, high: F64, low: F64) -> Bool {
  @minus(Real(high)).minus(Real(low)).size() < high.abs() * 1e-30
}

test "values agree with mpmath's to 30 digits" {
  expect pi.is_about(3.141592653589793, 1.2246467991473532e-16)
  expect one.over(Real(3.0)).is_about(0.3333333333333333, 1.850371707708594e-17)
  expect Real(-30.5).exp().is_about(5.675685232632723e-14, -2.744021414416088e-30)
  expect Real(1e9).wave().0.is_about(0.5458434494486996, 6.1757333566640775e-18)
  expect Real(1.5).wave().1.is_about(0.0707372016677029, 3.683512075225569e-18)
  expect Real(0.1).ln().is_about(-2.3025850929940455, -1.7150243628057985e-16)
  expect Real(10.0).root(3.0).is_about(2.154434690031884, -9.273902111110189e-17)
  expect Real(-7.0).atan().is_about(-1.4288992721907328, 6.457134743238754e-17)
}

test "a sign is given only where it's certain" {
  expect Real(0.75).over(Real(-3.0)).plus(Real(0.25)).sign() == 0
  expect one.plus(Real(1e-40)).minus(one).sign() == 1
  expect pi.wave().0.sign() is none and unknown.times(Real(0.0)).sign() is none
  expect not one.over(Real(3.0)).may_be_between(0.0, 1.0 / 3.0)
}
