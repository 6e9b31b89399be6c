// Finds the parts of a formula that are just arithmetic on decimals, and come to a whole number. A
// range would leave 10 × 0.3 on both sides of 3, and so leave its floor in doubt.
import ./formula { Formula, Piece }
import ./fraction { Fraction }
import ./interval { point }
import ./operators { Operator }

// What arithmetic on decimals is built from.
type Arithmetic =
  | float(F64)
  | fraction(read Fraction)
  | negate(read Formula)
  | combine(Operator, read Formula, read Formula)

// This alone decides what counts as arithmetic on decimals. It doesn't look inside the operands.
fn Arithmetic.on_top_of(formula: Formula) -> Arithmetic? {
  match formula {
    :number(range) => :float(range.low)
    :rounded(_, :fraction(exact)) => :fraction(exact.value)
    :negate(inner) => :negate(inner)
    :combine(operator, a, b) => if operator is :power { none } else { :combine(operator, a, b) }
    :x | :rounded(_, _) | :call(_, _) | :pieces(_) | :undefined => none
  }
}

// Whether it's all arithmetic on decimals, even if that has no value or is too long to work out.
pub fn is_arithmetic(formula: Formula) -> Bool {
  top = Arithmetic.on_top_of(formula) else return false
  match top {
    :float(_) | :fraction(_) => true
    :negate(inner) => is_arithmetic(inner)
    :combine(_, a, b) => is_arithmetic(a) and is_arithmetic(b)
  }
}

// Returns the formula as it would be read with each such part written as its number.
pub fn written_in(formula: Formula) -> Formula { worked_out(formula).formula }

// `value` is none unless it's all arithmetic on decimals, and can be worked out.
data Part { formula: Formula, value: Fraction? }

fn Part.new(take formula: Formula, take value: Fraction?) -> Part {
  number = value?.whole_float() else return Part { formula, value }
  size: Formula = :number(point(number.abs()))
  Part { formula: if number < 0.0 { :negate(size) } else { size }, value }
}

fn worked_out(formula: Formula) -> Part {
  top = Arithmetic.on_top_of(formula) else return Part(written_inside(formula), none)
  match top {
    :float(value) => Part(formula, Fraction.of_float(value))
    :fraction(value) => Part(formula, value)
    :negate(inner) => {
      part = worked_out(inner)
      Part(:negate(take part.formula), part.value?.negated())
    }
    :combine(operator, left, right) => {
      (a, b) = (worked_out(left), worked_out(right))
      value = if a.value is some(first) and b.value is some(second) {
        first.combined(operator, second)
      } else {
        none
      }

      Part(:combine(operator, take a.formula, take b.formula), value)
    }
  }
}

// What isn't arithmetic itself may still have some inside it.
fn written_inside(formula: Formula) -> Formula {
  match formula {
    :x | :number(_) | :rounded(_, _) | :undefined => formula
    :negate(inner) => :negate(written_in(inner))
    :call(function, inner) => :call(function, written_in(inner))
    :combine(operator, a, b) => :combine(operator, written_in(a), written_in(b))
    :pieces(pieces) =>
      :pieces(pieces.map(piece => Piece { ..piece, formula: written_in(piece.formula) }))
  }
}
