// Chooses and writes the decimal numbers that a person reads.
import ./interval { Interval, between, point }

// Returns a number in a bounded range that has as few digits as any, and is near its middle.
pub fn simplest(range: Interval) -> F64 {
  claim range.has(result)

  if range.has(0.0) { return 0.0 }

  middle = range.middle()
  (digits, exponent) = middle.decimal_digits() else panic("the range isn't bounded")
  for dropped in reverse 1.."{digits.abs()}".size {
    unit = 10.pow(dropped)
    rounded = F64.from_decimal((digits + digits.sign() * unit / 2) / unit, exponent + dropped)
    if range.has(rounded) { return rounded }
  }

  middle
}

// Writes a number exactly, with an exponent if it would otherwise have a long row of zeros.
pub fn write(value: F64) -> Text {
  (digits, exponent) = value.decimal_digits() else return "{value}"
  figures = "{digits.abs()}"
  magnitude = exponent + figures.size - 1
  if magnitude >= -4 and exponent <= 5 and magnitude < 16 { return value.without_exponent() }

  sign = if digits < 0 { "-" } else { "" }
  fraction = if figures.size > 1 { ".{figures[1..]}" } else { "" }
  "{sign}{figures[..1]}{fraction}e{magnitude}"
}

// Rounds a bounded range to about ten digits, or more if a dot is narrow enough to show them.
pub fn rounded(range: Interval, dot_width: F64) -> F64 {
  // It's never off by more than a hundredth of a dot.
  claim if 0.0 < dot_width < F64.infinity() {
    range.low - dot_width / 100.0 <= result <= range.high + dot_width / 100.0
  }

  slack = min(range.abs().low * 1e-10, dot_width / 100.0)
  simplest(
    between(max(range.low - slack, -F64.max_value()), min(range.high + slack, F64.max_value()))
  )
}

// Says what a value is, as in "= 0.5" or "≈ 1.414213562".
pub fn describe(range: Interval, dot_width: F64) -> Text {
  if not (range.low.is_finite() and range.high.is_finite()) { return "is too large to work out" }

  value = rounded(range, dot_width)
  if range.width() > max(dot_width, value.abs() * 1e-6) {
    return "is between {write(range.low)} and {write(range.high)}"
  }

  is_exact = range == point(value) and has_digits(value.abs(), value.abs().without_exponent())
  "{if is_exact { "=" } else { "≈" }} {write(value)}"
}

// Whether `value` is the very number that's written with these digits, whatever their exponent.
// That holds for 0.375, but no float is 0.1.
pub fn has_digits(value: F64, digits: Str) -> Bool {
  // A float that's a whole number of 2^-100 has no more than 100 decimal places.
  scaled = value.ldexp(100)
  scaled == scaled.floor() and significant(value.to_fixed(100)) == significant(digits)
}

pub fn significant(digits: Str) -> Text { digits.replace(".", "").trim_chars("0") }

// Returns the multiples of 1, 2 or 5 times a power of ten in `span`, at least `min_step` apart.
pub fn ticks(span: Interval, min_step: F64) -> List<F64> {
  exponent = min_step.log10().floor().to_int() else panic("a step is positive")
  factor = [1, 2, 5].first_where(n => F64.from_decimal(n, exponent) >= min_step) else 10
  step = F64.from_decimal(factor, exponent)
  first = (span.low / step).floor().to_int() else panic("a view has at most 2^51 dots before it")
  count = (span.width() / step).to_int() else panic("a span is bounded")
  List
    .filled_by(count + 3, i => F64.from_decimal((first + i) * factor, exponent))
    .filter(tick => span.has(tick))
}
