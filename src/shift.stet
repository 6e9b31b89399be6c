// Recognizes a curve that has only been moved up or down. No range can show that the two never
// meet, once rounding, overflow or a pole has swallowed the gap between them.
import ./formula { Formula }
import ./interval { Interval, point }

// Returns a formula that's zero wherever `a` and `b` meet.
pub fn gap_between(a: Formula, b: Formula) -> Formula {
  // It's their difference, or else a number that isn't zero.
  claim identical(result, :combine(:subtract, a, b))
    or (result is :number(gap) and not gap.has(0.0))

  (first, second) = (Sum.of(a), Sum.of(b))
  gap = first.shift.minus(second.shift)
  if first.terms == second.terms and not gap.has(0.0) { return :number(gap) }
  :combine(:subtract, a, b)
}

// A formula as the total of the plain numbers that it adds, and its other terms in order.
data Sum { shift: Interval = point(0.0), terms: List<Term> = [] }

data Term { is_negative: Bool, formula: Formula }

fn Sum.of(formula: Formula) -> Sum {
  var sum = Sum {}
  sum.add(formula, is_negative: false)
  sum
}

fn Sum.add(edit self, formula: Formula, is_negative: Bool) {
  match formula {
    :number(value) | :rounded(value, _) => @shift = if is_negative {
      @shift.minus(value)
    } else {
      @shift.plus(value)
    }
    :negate(inner) => @add(inner, not is_negative)
    :combine(operator, a, b) if operator is :add | :subtract => {
      @add(a, is_negative)
      @add(b, is_negative != (operator is :subtract))
    }
    else => @terms.push(term_of(formula, is_negative))
  }
}

// The minus sign of -2x is read as part of the 2. This takes it out, to match the one in 1 - 2x.
fn term_of(formula: Formula, is_negative: Bool) -> Term {
  match formula {
    :negate(inner) => term_of(inner, not is_negative)
    :combine(operator, a, b) if operator is :multiply | :divide => {
      first = term_of(a, is_negative)
      Term { is_negative: first.is_negative, formula: :combine(operator, take first.formula, b) }
    }
    else => Term { is_negative, formula }
  }
}
