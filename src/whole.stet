// Finds the parts of a formula that are just arithmetic on decimals, and come to a whole number. A
// range would leave 10 × 0.3 on both sides of 3, and so leave its floor in doubt.
import ./formula { Formula, Piece }
import ./fraction { Fraction }
import ./interval { point }

// Returns the formula as it would be read with each such part written as its number.
pub fn written_in(take formula: Formula) -> Formula { worked_out(formula).formula }

// `value` is none unless it's all arithmetic on decimals.
data Part { formula: Formula, value: Fraction? }

fn Part.new(take formula: Formula, take value: Fraction?) -> Part {
  number = value?.whole_float() else return Part { formula, value }
  size: Formula = :number(point(number.abs()))
  Part { formula: if number < 0.0 { :negate(size) } else { size }, value }
}

fn worked_out(take formula: Formula) -> Part {
  match take formula {
    :x => Part(:x, none)
    :undefined => Part(:undefined, none)
    :number(range) => Part(:number(range), Fraction.of_float(range.low))
    :rounded(range, exact) => {
      value: Fraction? = if exact is :fraction(known) { known.value } else { none }
      Part(:rounded(range, exact), value)
    }
    :negate(inner) => {
      part = worked_out(inner)
      Part(:negate(take part.formula), part.value?.negated())
    }
    :call(function, inner) => Part(:call(function, written_in(inner)), none)
    :combine(operator, left, right) => {
      (a, b) = (worked_out(left), worked_out(right))
      value = if a.value is some(first) and b.value is some(second) {
        first.combined(operator, second)
      } else {
        none
      }

      Part(:combine(operator, take a.formula, take b.formula), value)
    }
    :pieces(pieces) => Part(
      :pieces(pieces.map(piece => Piece { ..piece, formula: written_in(piece.formula) })),
      none,
    )
  }
}
