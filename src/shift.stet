// Recognizes a curve that has only been moved up or down. No range can show that the two never
// meet, once rounding, overflow or a pole has swallowed the gap between them.
import ./enclosure { value_at }
import ./formula { Formula, Piece }
import ./interval { Interval, infinity, point }
import ./region { Cut, Region, Span }
import ./whole

// Returns a formula that's zero wherever `a` and `b` meet.
pub fn gap_between(a: Formula, b: Formula) -> Formula {
  // It's their difference, or else a number that isn't zero, or it's in pieces that each are.
  claim is_gap(result, a, b)
    or (result is :pieces(parts) and every part in parts { is_gap(part.formula, a, b) })

  if shift_between(a, b) is some(gap) { return :number(gap) }

  // Formulas with braces may be copies in some stretches and not in others.
  var pieces = List<Piece>(), rest = List<Span>(), start: Cut? = none
  for sampled in spans_between(bounds_of(a) + bounds_of(b)) {
    gap = shift_between(a.within(sampled.sample), b.within(sampled.sample)) else continue
    pieces.push(Piece(Region { spans: [sampled.span] }, :number(gap)))
    if sampled.span.start is some(end) { rest.push(Span { start, end }) }
    start = sampled.span.end
  }

  difference: Formula = :combine(:subtract, a, b)
  if pieces.is_empty() { return difference }

  if start is not none { rest.push(Span { start }) }
  :pieces(pieces + [Piece(Region { spans: rest }, difference)])
}

spec fn is_gap(formula: Formula, a: Formula, b: Formula) -> Bool {
  identical(formula, :combine(:subtract, a, b)) or (formula is :number(gap) and not gap.has(0.0))
}

// Returns how far `a` is above `b`, if it's a copy that has been moved.
fn shift_between(a: Formula, b: Formula) -> Interval? {
  (first, second) = (Sum.of(a), Sum.of(b))
  gap = first.shift.minus(second.shift)
  if first.terms == second.terms and not gap.has(0.0) { gap } else { none }
}

fn bounds_of(formula: Formula) -> List<Interval> {
  match formula {
    :x | :number(_) | :rounded(_, _) | :undefined => []
    :negate(inner) | :call(_, inner) => bounds_of(inner)
    :combine(_, a, b) => bounds_of(a) + bounds_of(b)
    :pieces(pieces) => pieces.flat_map(piece => piece.region.bounds() + bounds_of(piece.formula))
  }
}

// A span with no bound in it, so that the pieces which apply at `sample` apply throughout.
data SampledSpan { span: Span, sample: Interval }

// Returns them from left to right, or none at all if there are no bounds.
fn spans_between(bounds: [Interval]) -> List<SampledSpan> {
  var found = List<SampledSpan>(), start: Cut? = none, reached = -infinity
  for bound in bounds.sorted_by(each => each.low) {
    sample = interval.next_up(reached)
    if sample < bound.low {
      span = Span { start, end: Cut(bound.low, is_after: false) }
      found.push(SampledSpan { span, sample: point(sample) })
    }

    reached = max(reached, bound.high)
    if reached >= F64.max_value() { return found }
    start = Cut(reached, is_after: true)
  }

  if start is not none {
    found.push(SampledSpan { span: Span { start }, sample: point(interval.next_up(reached)) })
  }

  found
}

// A formula as the total of the plain numbers that it adds, and its other terms in order.
// Arithmetic on decimals is a plain number too, whether or not it's whole, so that 1/2 + 2^x and
// 0.5 + 1/2 + 2^x have the same terms.
data Sum { shift: Interval = point(0.0), terms: List<Term> = [] }

data Term { is_negative: Bool, formula: Formula }

fn Sum.of(formula: Formula) -> Sum {
  var sum = Sum {}
  sum.add(formula, is_negative: false)
  sum
}

fn Sum.add(edit self, formula: Formula, is_negative: Bool) {
  match formula {
    :number(value) | :rounded(value, _) => @add_number(value, is_negative)
    :negate(inner) => @add(inner, not is_negative)
    :combine(operator, a, b) if operator is :add | :subtract => {
      @add(a, is_negative)
      @add(b, is_negative != (operator is :subtract))
    }
    else => if whole.is_arithmetic(formula) and value_at(formula, 0.0) is some(value) {
      @add_number(value, is_negative)
    } else {
      @terms.push(term_of(formula, is_negative))
    }
  }
}

fn Sum.add_number(edit self, value: Interval, is_negative: Bool) {
  @shift = if is_negative { @shift.minus(value) } else { @shift.plus(value) }
}

// The minus sign of -2x is read as part of the 2. This takes it out, to match the one in 1 - 2x.
fn term_of(formula: Formula, is_negative: Bool) -> Term {
  match formula {
    :negate(inner) => term_of(inner, not is_negative)
    :combine(operator, a, b) if operator is :multiply | :divide => {
      first = term_of(a, is_negative)
      Term { is_negative: first.is_negative, formula: :combine(operator, take first.formula, b) }
    }
    // -0 is read as 0.
    :number(value) if value == point(0.0) => Term { is_negative: false, formula }
    else => Term { is_negative, formula }
  }
}
