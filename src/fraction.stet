// Exact arithmetic on the decimal numbers in a formula. It gives up on those of extreme length or
// size, so that any formula is quick to read.
import big { Integer }
import ./operators { Operator }

// It's in its lowest terms with a positive bottom, so equal numbers are equal Fractions.
pub type Fraction { top: Integer, bottom: Integer }

pub Fraction is Equal

// The top and the bottom can each have about this many digits.
const max_digits = 100
const max_bits = max_digits * 10 / 3

// Returns none if `bottom` is zero, or the fraction is too long.
fn reduced(top: Integer, bottom: Integer) -> Fraction? {
  common = top.magnitude.gcd(bottom.magnitude).to_integer().mul_int(bottom.sign())
  lowest = Fraction {
    top: (try top.div_rem_floor(common)).quotient,
    bottom: (try bottom.div_rem_floor(common)).quotient,
  }

  bits = max(lowest.top.magnitude.bit_length(), lowest.bottom.magnitude.bit_length())
  if bits <= max_bits { lowest } else { none }
}

fn scaled(digits: Integer, base: Int, exponent: Int) -> Fraction? {
  power = Integer.from_int(base).pow(exponent.abs())
  if exponent < 0 {
    reduced(digits, power)
  } else {
    reduced(digits.mul(power), Integer.from_int(1))
  }
}

// Reads a number such as 1.5e-3.
pub fn Fraction.read(text: Str) -> Fraction? {
  lower = text.lower_ascii()
  (mantissa, exponent_text) = lower.cut('e')
  exponent = try (exponent_text else "0").to_int()
  if not -max_digits <= exponent <= max_digits { return none }

  (whole, rest) = mantissa.cut('.')
  places = rest else ""
  scaled(try Integer.parse_decimal(whole + places, max_digits), 10, exponent - places.size)
}

pub fn Fraction.of_float(value: F64) -> Fraction? {
  (part, exponent) = value.frexp()
  scaled(try Integer.from_float(part.ldexp(53)), 2, exponent - 53)
}

pub fn Fraction.negated(self) -> Fraction { Fraction { ..self, top: @top.neg() } }

// Returns none for a power, or a division by zero.
pub fn Fraction.combined(self, operator: Operator, other: Fraction) -> Fraction? {
  (a, b, c, d) = (@top, @bottom, other.top, other.bottom)
  match operator {
    :add => reduced(a.mul(d).add(c.mul(b)), b.mul(d))
    :subtract => reduced(a.mul(d).sub(c.mul(b)), b.mul(d))
    :multiply => reduced(a.mul(c), b.mul(d))
    :divide => reduced(a.mul(d), b.mul(c))
    :power => none
  }
}

// Returns none unless it's a whole number, and a float is exactly that.
pub fn Fraction.whole_float(self) -> F64? {
  value = try @top.to_float()
  if @bottom.to_int() == 1 and Integer.from_float(value) == @top { value } else { none }
}
