// Finds a tight slope for a formula with a polynomial whose terms nearly cancel.
//
// `enclose` takes the terms one by one, so its slope is as wide as all of theirs together. Around
// x = 53, those of (x - 50)…(x - 55) multiplied out are billions of times that of their sum. This
// first rewrites each polynomial in powers of the distance from the middle of the interval. The
// terms then cancel as numbers, before any of them is a range.
import ./enclosure { Arc, Enclosure, enclose }
import ./formula { Formula, only_piece }
import ./interval { Interval, all_reals, point }
import ./operators { Operator }

// The work grows with the square of this.
const max_degree = 24

// Encloses the slope of every chord over `xs`, which has to be bounded.
pub fn slope_over(formula: Formula, xs: Interval) -> Interval {
  if expand(formula, xs).enclosure(xs) is :unbroken(arc) { arc.slope } else { all_reals }
}

// A formula over an interval, as a polynomial if it is one. The coefficients start with the
// constant one.
type Expansion = polynomial(List<Interval>) | other(Enclosure)

// Whatever is level, such as sqrt(2), can be a coefficient.
fn Expansion.new(take found: Enclosure) -> Expansion {
  if found is :unbroken(arc) and arc.slope == point(0.0) { return :polynomial([arc.range]) }
  :other(found)
}

fn expand(formula: Formula, xs: Interval) -> Expansion {
  match formula {
    :x => :polynomial([point(xs.middle()), point(1.0)])
    :number(_) | :rounded(_, _) | :undefined => Expansion(enclose(formula, xs))
    :negate(inner) => combine(:subtract, :polynomial([point(0.0)]), expand(inner, xs), xs)
    :call(function, inner) => Expansion(enclosure.call(function, expand(inner, xs).enclosure(xs)))
    :combine(operator, a, b) => combine(operator, expand(a, xs), expand(b, xs), xs)
    :pieces(pieces) => match only_piece(pieces, xs) {
      some(at) => expand(pieces[at].formula, xs)
      none => Expansion(enclose(formula, xs))
    }
  }
}

fn combine(operator: Operator, a: Expansion, b: Expansion, xs: Interval) -> Expansion {
  if a is :polynomial(left)
      and b is :polynomial(right)
      and combine_polynomials(operator, left, right) is some(coefficients) {
    return :polynomial(coefficients)
  }

  Expansion(enclosure.combine(operator, a.enclosure(xs), b.enclosure(xs), xs))
}

// Returns none if the result isn't a polynomial, or its degree is too high.
fn combine_polynomials(operator: Operator, a: [Interval], b: [Interval]) -> List<Interval>? {
  match operator {
    :add => sum(a, b)
    :subtract => sum(a, b.map(each => each.negated()))
    :multiply => product(a, b)
    :divide => if b is [divisor] and not divisor.has(0.0) {
      a.map(each => each.over(divisor))
    } else {
      none
    }
    :power => {
      [exponent] = b else return none
      count = try exponent.low.to_int(0, max_degree)
      if exponent != point(F64(count)) { return none }

      var total: List<Interval> = [point(1.0)]
      for _ in 0..count { total = try product(total, a) }
      total
    }
  }
}

fn sum(a: [Interval], b: [Interval]) -> List<Interval> {
  var total = copy a
  total.grow_to(b.size, point(0.0))
  for n, each in b { total[n] = total[n].plus(each) }
  total
}

fn product(a: [Interval], b: [Interval]) -> List<Interval>? {
  degree = (a.size - 1) + (b.size - 1)
  if degree > max_degree { return none }

  var total = List.filled(degree + 1, point(0.0))
  for i, left in a {
    for j, right in b { total[i + j] = total[i + j].plus(left.times(right)) }
  }

  total
}

fn Expansion.enclosure(self, xs: Interval) -> Enclosure {
  coefficients = match self {
    :polynomial(found) => found
    :other(found) => return found
  }

  // This is Horner's rule, for the polynomial and its derivative together.
  distance = xs.minus(point(xs.middle()))
  var range = point(0.0), slope = point(0.0)
  for coefficient in reverse coefficients {
    slope = slope.times(distance).plus(range)
    range = range.times(distance).plus(coefficient)
  }

  :unbroken(Arc { range, slope, middle: coefficients[0] })
}
