// The terms in which claims speak of a formula's true curve. None of this runs.
//
// The prover has no real numbers, so the curve is described by what every enclosure of it agrees
// on. That the true curve fits the description is the one thing that's left to enclosure.tests
// and expansion.tests.
import ./enclosure { Enclosure, enclose }
import ./expansion { slope_over }
import ./formula { Formula }
import ./interval { Interval, is_covered }
import ./verdict { sign_at }

// A spot stands for a real number. It's a float, or the gap between two neighboring floats, so a
// claim about every spot also covers a spike or a pole that no float lands on.
pub spec fn is_spot(x: Interval) -> Bool {
  every cut: F64 { not x.low < cut < x.high }
}

// The formula's value at the spot `x` is the spot `y`.
pub spec fn takes(formula: Formula, x: Interval, y: Interval) -> Bool {
  is_spot(x) and every xs: Interval {
    if xs.covers(x) and enclose(formula, xs) returns found { encloses(found, y) }
  }
}

pub spec fn encloses(found: Enclosure, y: Interval) -> Bool {
  match found {
    :unbroken(arc) => arc.range.covers(y)
    :broken(_, ranges) => is_covered(y, ranges)
  }
}

// By `enclose`'s claims, that's so if any part of the formula is outside its domain, or at a pole.
pub spec fn is_undefined_at(formula: Formula, x: Interval) -> Bool {
  is_spot(x) and every xs: Interval {
    if xs.covers(x) and enclose(formula, xs) returns found { found is :broken(:gap | :division, _) }
  }
}

// By `enclose`'s claim, that's so if anywhere in the formula a divisor is zero, zero has a negative
// power, or a tangent is of a right angle.
pub spec fn divides_by_zero_at(formula: Formula, x: Interval) -> Bool {
  is_spot(x) and every xs: Interval {
    if xs.covers(x) and enclose(formula, xs) returns found { found is :broken(:division, _) }
  }
}

// The formula is zero at `x`. So a stretch where it only rises or only falls can't have the same
// sign on both sides of `x`.
pub spec fn is_root(formula: Formula, x: Interval) -> Bool {
  is_spot(x) and may_vanish(formula, x) and every xs: Interval, a: F64, b: F64 {
    if xs.low <= a <= x.low and x.high <= b <= xs.high and is_monotonic(formula, xs) {
      not has_same_sign(formula, a, b)
    }
  }
}

// Every enclosure around `x` has 0, and so do those of the parts that would then have to be 0.
pub spec fn may_vanish(formula: Formula, x: Interval) -> Bool {
  always_has_zero(formula, x) and match formula {
    :call(:exp, _) => false
    :negate(inner) | :call(:sqrt | :cbrt | :abs, inner) => may_vanish(inner, x)
    :combine(:divide | :power, first, _) => may_vanish(first, x)
    :combine(:multiply, a, b) => may_vanish(a, x) or may_vanish(b, x)
    :pieces(pieces) => any piece in pieces {
      piece.region.may_meet(x) and may_vanish(piece.formula, x)
    }
    else => true
  }
}

spec fn always_has_zero(formula: Formula, x: Interval) -> Bool {
  every xs: Interval {
    if xs.covers(x) and enclose(formula, xs) returns found { found.may_be_zero() }
  }
}

pub spec fn is_monotonic(formula: Formula, xs: Interval) -> Bool {
  enclose(formula, xs) returns _
    and enclose(formula, xs) is :unbroken(arc)
    and (not arc.slope.has(0.0)
      or (slope_over(formula, xs) returns _ and not slope_over(formula, xs).has(0.0)))
}

pub spec fn has_sign(formula: Formula, x: F64) -> Bool {
  sign_at(formula, x) returns _ and sign_at(formula, x) is not none
}

pub spec fn has_same_sign(formula: Formula, a: F64, b: F64) -> Bool {
  has_sign(formula, a) and has_sign(formula, b) and sign_at(formula, a) == sign_at(formula, b)
}

// These terms aren't empty. They hold where they should, of x and of x/x.
pub proof fn terms_apply(x: Interval) {
  require is_spot(x)

  claim takes(:x, x, x)
  claim if x.has(0.0) { is_root(:x, x) }
  claim if x.has(0.0) { is_undefined_at(:combine(:divide, :x, :x), x) }
  claim if x.has(0.0) { divides_by_zero_at(:combine(:divide, :x, :x), x) }
}
