// Follows overflow through a formula, to tell whether it's the reason that a root is only possible.
import ./enclosure { Enclosure, call, combine, enclose, join, negate }
import ./formula { Formula }
import ./interval { Interval, infinity, point }
import ./operators { Operator }

// Whether overflow is all that keeps the formula from being told apart from zero in `stretch`.
//
// This only chooses the reason, so samples will do. They crowd toward the ends, where a long
// stretch of overflow may run on from a short one that has another cause.
pub fn is_only_doubt(formula: Formula, stretch: Interval) -> Bool {
  near_low = List.filled_by(16, n => 0.5.powi(n + 1)) + [0.0]
  var is_found = false
  for fraction in near_low + near_low.map(part => 1.0 - part) {
    sample = sample_at(formula, stretch.at(fraction))
    if sample.value.may_be_zero() {
      if not sample.inherits_overflow { return false }
      is_found = true
    }
  }

  is_found
}

// A value, and whether it's the overflow of a part that keeps it from being known better.
data Sample { value: Enclosure, inherits_overflow: Bool }

// Works out the value at x as `enclose` does, and follows what overflow does to it on the way.
fn sample_at(formula: Formula, x: F64) -> Sample {
  match formula {
    :x | :number(_) | :rounded(_, _) | :undefined => Sample {
      value: enclose(formula, point(x)),
      inherits_overflow: false,
    }
    :negate(inner) => {
      part = sample_at(inner, x)
      Sample { value: negate(part.value), inherits_overflow: part.inherits_overflow }
    }
    :call(function, inner) => {
      part = sample_at(inner, x)
      Sample { value: call(function, part.value), inherits_overflow: part.has_overflow() }
    }
    :combine(operator, left, right) => {
      (a, b) = (sample_at(left, x), sample_at(right, x))
      Sample {
        value: combine(operator, a.value, b.value, point(x)),
        inherits_overflow: passes_overflow_on(operator, a, b),
      }
    }
    :pieces(pieces) => {
      parts = pieces
        .filter(piece => piece.region.may_meet(point(x)))
        .map(piece => sample_at(piece.formula, x))
      if parts is [only] { return only }
      Sample {
        value: join(parts.map(part => part.value)),
        inherits_overflow: parts.any(part => part.inherits_overflow),
      }
    }
  }
}

// Whether it passes overflow on to what's made of it: its own, or that of a part.
fn Sample.has_overflow(self) -> Bool {
  @inherits_overflow or (@spread() == infinity and not @value.may_be_undefined())
}

// A sum is as vague as its vaguer term. A factor or a divisor that's zero for its own reasons
// decides the result, however large the other part is.
fn passes_overflow_on(operator: Operator, a: Sample, b: Sample) -> Bool {
  match operator {
    :add | :subtract => (a.has_overflow() and a.spread() >= b.spread())
      or (b.has_overflow() and b.spread() >= a.spread())
    :multiply | :divide | :power => (a.has_overflow()
        and (b.has_overflow() or not b.value.may_be_zero()))
      or (b.has_overflow() and not a.value.may_be_zero())
  }
}

fn Sample.spread(self) -> F64 {
  ranges = @value.ranges()
  (ranges.map(range => range.high).max() else 0.0) - (ranges.map(range => range.low).min() else 0.0)
}
