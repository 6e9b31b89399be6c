// The functions that a formula can call.
import ./image { Image }
import ./interval { Interval, all_reals, between, infinity, non_negative, point }

pub type Function =
  | sin
  | cos
  | tan
  | asin
  | acos
  | atan
  | exp
  | ln
  | log
  | sqrt
  | cbrt
  | abs
  | floor
  | ceil
  | sign

const unit = between(-1.0, 1.0)

// The library's sin, cos, exp and ln are within one float of the truth. The others make no promise,
// but were measured to be as close.
const library_error = 3.0

pub fn Function.image(self, x: Interval) -> Image {
  claim (result is :broken(:division, _)) == (self is :tan and has_right_angle(x))
  claim (result is :broken(:gap, _)) == @leaves_domain(x)

  match self {
    :sin => :whole(wave(x, self, peak: 0.5))
    :cos => :whole(wave(x, self, peak: 0.0))
    :tan => tangent(x)
    :asin | :acos => within(x, unit, part => @between_ends(part))
    :atan | :cbrt => :whole(@between_ends(x))
    :exp => :whole(cut_to(@between_ends(x), non_negative))
    :ln | :log => logarithm(x, self)
    :sqrt => within(x, non_negative, part => part.sqrt())
    :abs => :whole(x.abs())
    :floor => steps(x.low.floor(), x.high.floor())
    :ceil => steps(x.low.ceil(), x.high.ceil())
    :sign => steps(x.low.sign(), x.high.sign())
  }
}

// Whether `x` has a number for which the function has no value, apart from the poles of the
// tangent. This is for claims.
pub fn Function.leaves_domain(self, x: Interval) -> Bool {
  match self {
    :asin | :acos => x.low < -1.0 or x.high > 1.0
    :ln | :log => x.low <= 0.0
    :sqrt => x.low < 0.0
    :sin | :cos | :tan | :atan | :exp | :cbrt | :abs | :floor | :ceil | :sign => false
  }
}

// Encloses the slope of every chord over `x`, where the function's image is `:whole(y)`.
pub fn Function.slope(self, x: Interval, y: Interval) -> Interval {
  one = point(1.0)
  match self {
    :sin => wave(x, :cos, peak: 0.0)
    :cos => wave(x, :sin, peak: 0.5).negated()
    :tan => one.plus(y.to_the(2))
    :asin => one.over(one.minus(x.to_the(2)).sqrt())
    :acos => one.over(one.minus(x.to_the(2)).sqrt()).negated()
    :atan => one.over(one.plus(x.to_the(2)))
    :exp => y
    :ln => one.over(x)
    :log => one.over(x.times(Function.ln.value_at(10.0)))
    :sqrt => point(0.5).over(y)
    :cbrt => one.over(point(3.0).times(y.to_the(2)))
    :abs => between(if x.low >= 0.0 { 1.0 } else { -1.0 }, if x.high > 0.0 { 1.0 } else { -1.0 })
    :floor | :ceil | :sign => point(0.0)
  }
}

// The library's answer, which may be slightly off.
pub fn Function.estimate(self, x: F64) -> F64 {
  match self {
    :sin => x.sin_full_range()
    :cos => x.cos_full_range()
    :tan => x.tan()
    :asin => x.asin()
    :acos => x.acos()
    :atan => x.atan()
    :exp => x.exp()
    :ln => x.ln()
    :log => x.log10()
    :sqrt => x.sqrt()
    :cbrt => x.cbrt()
    :abs => x.abs()
    :floor => x.floor()
    :ceil => x.ceil()
    :sign => x.sign()
  }
}

// Encloses an answer from the library.
pub fn allowing_for_error(estimate: F64) -> Interval {
  if not estimate.is_finite() { return interval.around(estimate) }

  one_float = max(estimate.abs() * F64.epsilon(), interval.next_up(0.0))
  between(estimate - library_error * one_float, estimate + library_error * one_float)
}

// A whole-number answer at 0 or 1 is exact, as in sin(0), exp(0) and ln(1).
fn Function.value_at(self, x: F64) -> Interval {
  y = @estimate(x)
  is_exact = (x == 0.0 or x == 1.0) and (y == 0.0 or y == 1.0)
  if is_exact { point(y) } else { allowing_for_error(y) }
}

// This is the range if the function only rises or only falls.
fn Function.between_ends(self, x: Interval) -> Interval { @value_at(x.low).hull(@value_at(x.high)) }

// Takes off what rounding added beyond the limits of a function's values.
fn cut_to(range: Interval, limits: Interval) -> Interval {
  range.overlap(limits) else panic("a function left its own range")
}

fn within(x: Interval, domain: Interval, range_of: fn(Interval) -> Interval) -> Image {
  part = x.overlap(domain) else return :broken(:gap, [])
  if domain.covers(x) { :whole(range_of(x)) } else { :broken(:gap, [range_of(part)]) }
}

fn logarithm(x: Interval, function: Function) -> Image {
  if x.low > 0.0 { return :whole(function.between_ends(x)) }
  if x.high <= 0.0 { return :broken(:gap, []) }
  :broken(:gap, [between(-infinity, function.value_at(x.high).high)])
}

// Counts multiples of pi, starting from `origin` times pi.
fn half_turns(x: Interval, origin: F64) -> Interval { x.over(interval.pi).minus(point(origin)) }

// The wave is 1 at `peak` times pi, and then alternates between -1 and 1 at each half turn.
fn wave(x: Interval, function: Function, peak: F64) -> Interval {
  if x.is_point() { return cut_to(function.value_at(x.low), unit) }

  turns = half_turns(x, peak)
  (first, last) = (turns.low.ceil(), turns.high.floor())
  if first < last { return unit }

  ends = cut_to(function.between_ends(x), unit)
  if first > last { return ends }
  ends.hull(point(if first.floor_mod(2.0) == 0.0 { 1.0 } else { -1.0 }))
}

// Whether x / pi - 1/2 may be a whole number, which makes the cosine zero. This is for claims.
pub fn has_right_angle(x: Interval) -> Bool {
  turns = x.over(interval.pi).minus(point(0.5))
  turns.low.ceil() <= turns.high.floor()
}

// A pole of the tangent is a division by a cosine of zero.
fn tangent(x: Interval) -> Image {
  turns = half_turns(x, 0.5)
  (first_pole, last_pole) = (turns.low.ceil(), turns.high.floor())
  if first_pole > last_pole { return :whole(Function.tan.between_ends(x)) }
  if first_pole < last_pole { return :broken(:division, [all_reals]) }

  before = between(Function.tan.value_at(x.low).low, infinity)
  after = between(-infinity, Function.tan.value_at(x.high).high)
  :broken(:division, [after, before])
}

// The whole numbers from `first` to `last`.
fn steps(first: F64, last: F64) -> Image {
  if first == last { return :whole(point(first)) }
  if not last - first <= 2.0 { return :broken(:jump, [between(first, last)]) }
  :broken(:jump, [point(first), point(first).plus(point(1.0)), point(last)])
}
