// Finds the parts of a formula that are just arithmetic on decimals, and come to a whole number. A
// range would leave 10 × 0.3 on both sides of 3, and so leave its floor in doubt.
import ./formula { Formula, Piece }
import ./fraction { Fraction }
import ./interval { point }
import ./operators { Operator }

// What arithmetic on decimals is built from.
type Arithmetic =
  | float(F64)
  | fraction(read Fraction)
  | negate(read Formula)
  | combine(Operator, read Formula, read Formula)

// This alone decides what counts as arithmetic on decimals. It doesn't look inside the operands.
fn Arithmetic.on_top_of(formula: Formula) -> Arithmetic? {
  match formula {
    :number(range) => :float(range.low)
    :rounded(_, :fraction(exact)) => :fraction(exact.value)
    :negate(inner) => :negate(inner)
    :combine(operator, a, b) => if operator is :power { none } else { :combine(operator, a, b) }
    :x | :rounded(_, _) | :call(_, _) | :pieces(_) | :undefined => none
  }
}

// Whether it's all arithmetic on decimals, even if that has no value or is too long to work out.
pub fn is_arithmetic(formula: Formula) -> Bool {
  top = Arithmetic.on_top_of(formula) else return false
  match top {
    :float(_) | :fraction(_) => true
    :negate(inner) => is_arithmetic(inner)
    :combine(_, a, b) => is_arithmetic(a) and is_arithmetic(b)
  }
}

// Returns the formula as it would be read with each such part written as its number.
pub fn written_in(take formula: Formula) -> Formula {
  var written = formula
  _ = work_out(edit written)
  written
}

// Writes in the whole numbers, from the inside out. Returns the formula's value, if it's all
// arithmetic on decimals and can be worked out.
fn work_out(edit formula: Formula) -> Fraction? {
  (first, second) = work_out_operands(edit formula)
  value = match try Arithmetic.on_top_of(formula) {
    :float(number) => try Fraction.of_float(number)
    :fraction(exact) => exact
    :negate(_) => (try first).negated()
    :combine(operator, _, _) => try (try first).combined(operator, try second)
  }

  if value.whole_float() is some(number) {
    size: Formula = :number(point(number.abs()))
    formula = if number < 0.0 { :negate(size) } else { size }
  }

  value
}

fn work_out_operands(edit formula: Formula) -> (Fraction?, Fraction?) {
  match edit formula {
    :x | :number(_) | :rounded(_, _) | :undefined => (none, none)
    :negate(inner) | :call(_, inner) => (work_out(edit inner), none)
    :combine(_, a, b) => (work_out(edit a), work_out(edit b))
    :pieces(pieces) => {
      for edit piece in pieces { _ = work_out(edit piece.formula) }
      (none, none)
    }
  }
}
