// Works out ranges that enclose all of a formula's values over an interval of x.
//
// The terms of its claims are in enclosure_claims.stet.
part enclosure_claims

import ./formula { Formula, Piece, only_piece }
import ./functions { Function }
import ./image { Break, Image }
import ./interval { Interval, is_covered, point }
import ./operators { Operator, Sloped }

// What's known of a formula that's defined and continuous over the whole interval.
pub data Arc {
  range: Interval,
  slope: Interval,   // of every chord
  middle: Interval,  // the value in the middle of the interval
}

// `broken` means that it may break, and not that it must. With no ranges, it's defined nowhere.
pub type Enclosure = unbroken(Arc) | broken(Break, List<Interval>)

// Each operation can multiply the number of ranges, so the nearest ones are merged beyond this.
const max_ranges = 4

pub fn Enclosure.ranges(self) -> List<Interval> {
  match self {
    :unbroken(arc) => [arc.range]
    :broken(_, ranges) => ranges
  }
}

pub fn Enclosure.may_be_zero(self) -> Bool {
  match self {
    :unbroken(arc) => arc.range.has(0.0)
    :broken(_, ranges) => ranges.any(range => range.has(0.0))
  }
}

pub fn Enclosure.may_be_undefined(self) -> Bool { self is :broken(:gap | :division, _) }

pub fn Enclosure.may_divide_by_zero(self) -> Bool { self is :broken(:division, _) }

pub fn Enclosure.is_nowhere_defined(self) -> Bool {
  self is :broken(_, ranges) and ranges.is_empty()
}

// Returns the value at x, or none unless it's certain to be defined and on one side of any step.
pub fn value_at(formula: Formula, x: F64) -> Interval? {
  if enclose(formula, point(x)) is :unbroken(arc) { arc.range } else { none }
}

// `xs` has to be bounded.
pub fn enclose(formula: Formula, xs: Interval) -> Enclosure {
  // Nothing that's done with a quotient afterward can hide that its divisor may be zero.
  claim if has_zero_divisor(formula, xs) { result.may_divide_by_zero() }

  // Nor can anything hide that a part may be undefined.
  claim if leaves_domain(formula, xs) { result.may_be_undefined() }

  // Two pieces are never taken for one unbroken curve.
  claim if has_bound(formula, xs) { result is :broken(_, _) }

  match formula {
    :x => :unbroken(Arc { range: xs, slope: point(1.0), middle: point(xs.middle()) })
    :number(value) | :rounded(value, _) =>
      :unbroken(Arc { range: value, slope: point(0.0), middle: value })
    :negate(inner) => negate(enclose(inner, xs))
    :call(function, argument) => call(function, enclose(argument, xs))
    :combine(operator, a, b) => combine(operator, enclose(a, xs), enclose(b, xs), xs)
    :pieces(pieces) => match only_piece(pieces, xs) {
      some(at) => enclose(pieces[at].formula, xs)
      none => join(enclose_each(pieces, xs))
    }
    :undefined => :broken(:gap, [])
  }
}

// Encloses each piece over the part of `xs` where it applies.
fn enclose_each(pieces: [Piece], xs: Interval) -> List<Enclosure> {
  claim if any_has_zero_divisor(pieces, xs) { result.any(part => part.may_divide_by_zero()) }
  claim if any_leaves_domain(pieces, xs) { result.any(part => part.may_be_undefined()) }

  var found = List<Enclosure>()
  for piece in pieces {
    if piece.region.part_of(xs) is some(part) { found.push(enclose(piece.formula, part)) }
  }

  found
}

pub fn negate(inner: Enclosure) -> Enclosure {
  match inner {
    :unbroken(arc) => :unbroken(Arc {
      range: arc.range.negated(),
      slope: arc.slope.negated(),
      middle: arc.middle.negated(),
    })
    :broken(reason, ranges) => :broken(reason, ranges.map(range => range.negated()))
  }
}

pub fn call(function: Function, argument: Enclosure) -> Enclosure {
  claim if argument is :broken(_, _) { result is :broken(_, _) }
  claim if argument.may_divide_by_zero() { result.may_divide_by_zero() }
  claim if function is :tan and argument.may_be_right_angle() { result.may_divide_by_zero() }
  claim if argument.may_be_undefined() or argument.may_leave(function) { result.may_be_undefined() }

  match argument {
    :broken(reason, ranges) => gather(reason, ranges.map(range => function.image(range)))
    :unbroken(arc) => match function.image(arc.range) {
      :broken(reason, ranges) => :broken(reason, merged(ranges))
      :whole(range) => :unbroken(Arc {
        range,
        slope: function.slope(arc.range, range).times(arc.slope),
        middle: middle_within(range, function.image(arc.middle)),
      })
    }
  }
}

pub fn combine(operator: Operator, a: Enclosure, b: Enclosure, xs: Interval) -> Enclosure {
  claim if operator is :divide and b.may_be_zero() { result.may_divide_by_zero() }
  claim if operator is :power and a.may_be_zero() and b.may_be_negative() {
    result.may_divide_by_zero()
  }

  claim if a is :broken(_, _) or b is :broken(_, _) { result is :broken(_, _) }
  claim if a.may_divide_by_zero() or b.may_divide_by_zero() { result.may_divide_by_zero() }
  claim if a.may_be_undefined() or b.may_be_undefined() { result.may_be_undefined() }
  claim if operator is :power and a.may_be_negative() and b.may_be_fraction() {
    result.may_be_undefined()
  }

  if a is :unbroken(left) and b is :unbroken(right) {
    return combine_arcs(operator, left, right, xs)
  }

  images = images_of(operator, a.ranges(), b.ranges())

  // A division by zero counts even where the top is undefined, and so gives no image.
  if operator is :divide and b.may_be_zero() { return gather(:division, images) }
  gather(mildest_break(a).worse(mildest_break(b)), images)
}

fn images_of(operator: Operator, lefts: [Interval], rights: [Interval]) -> List<Image> {
  claim if operator is :power and has_zero(lefts) and has_negative(rights) { has_division(result) }
  claim if operator is :power and has_negative(lefts) and rights.any(operators.has_fraction) {
    has_undefined(result)
  }

  var images = List<Image>()
  for left in lefts {
    images.append(rights.map(right => operator.image(left, right)))
  }

  images
}

fn mildest_break(part: Enclosure) -> Break {
  if part is :broken(reason, _) { reason } else { :jump }
}

fn combine_arcs(operator: Operator, a: Arc, b: Arc, xs: Interval) -> Enclosure {
  range = match operator.image(a.range, b.range) {
    :whole(found) => found
    :broken(reason, ranges) => return :broken(reason, merged(ranges))
  }

  slope = operator.slope(a.sloped(), b.sloped(), range)
  middle = middle_within(range, operator.image(a.middle, b.middle))

  // Plain interval arithmetic forgets that both sides have the same x, so x - x isn't 0. The mean
  // value theorem gives a second range, which is much the tighter one on a narrow interval.
  by_slope = middle.plus(slope.times(xs.minus(point(xs.middle()))))
  :unbroken(Arc { range: common_part(range, by_slope), slope, middle })
}

fn Arc.sloped(self) -> Sloped { Sloped { range: @range, slope: @slope } }

fn middle_within(range: Interval, middle: Image) -> Interval {
  if middle is :whole(value) { common_part(range, value) } else { range }
}

fn common_part(a: Interval, b: Interval) -> Interval {
  a.overlap(b) else panic("two ranges that enclose the same value don't overlap")
}

// Puts together the pieces around a bound. There may be a step between them, even if each is whole.
pub fn join(parts: [Enclosure]) -> Enclosure {
  claim result is :broken(_, _)
  claim result.may_divide_by_zero() == parts.any(part => part.may_divide_by_zero())
  claim result.may_be_undefined() == parts.any(part => part.may_be_undefined())

  gather(:jump, parts.map(part => Image.broken(mildest_break(part), part.ranges())))
}

// Puts together the images of the branches of something that's already broken.
fn gather(reason: Break, images: [Image]) -> Enclosure {
  claim result is :broken(_, _)
  claim result.may_divide_by_zero() == (reason is :division or has_division(images))
  claim result.may_be_undefined() == (reason is not :jump or has_undefined(images))

  var worst = reason, ranges = List<Interval>()
  for image in images {
    if image is :broken(found, _) { worst = worst.worse(found) }
    ranges.append(image.ranges())
  }

  :broken(worst, merged(ranges))
}

// Returns at most `max_ranges` separate ranges that cover these.
fn merged(ranges: [Interval]) -> List<Interval> {
  claim every range in ranges { is_covered(range, result) }

  var apart = ranges.sorted_by(range => range.low)
  while apart.size > 1 {
    gaps = List.filled_by(apart.size - 1, i => apart[i + 1].low - apart[i].high)
    at = gaps.find_where(gap => gap <= 0.0) else gaps.find_min_by(gap => gap) else break
    if gaps[at] > 0.0 and apart.size <= max_ranges { break }
    next = apart.remove(at + 1)
    apart[at] = apart[at].hull(next)
  }

  apart
}
