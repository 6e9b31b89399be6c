// Random formulas, and a plain evaluator in floats to judge them by.
import random { Rng }
import ./formula { Formula }
import ./functions { Function }
import ./interval { point }
import ./operators { Operator }

pub fn random_formula(edit rng: Rng, depth: Int) -> Formula {
  if depth <= 0 or rng.chance(0.15) {
    return if rng.chance(0.6) { :x } else { :number(point(F64(rng.between(-8, 8)) / 2.0)) }
  }

  inner = random_formula(edit rng, depth - 1)
  match rng.below(10) {
    0 => :negate(inner)
    1..=3 => :call(Function.all[rng.below(Function.all.size)], inner)
    4 => :combine(:power, inner, :number(point(F64(rng.between(-2, 4)))))
    else => {
      operator = Operator.all[rng.below(Operator.all.size)]
      :combine(operator, inner, random_formula(edit rng, depth - 1))
    }
  }
}

// Floats can't always say: `unsure` is for a step along the way that overflowed or underflowed.
pub type Plain = value(F64) | undefined | unsure

pub fn evaluate(formula: Formula, x: F64) -> Plain {
  match formula {
    :x => :value(x)
    :number(range) => :value(range.middle())
    :negate(inner) => evaluate(:combine(:subtract, :number(point(0.0)), inner), x)
    :call(function, inner) => {
      argument = evaluate(inner, x)
      :value(a) = argument else return argument
      if function is :ln | :log and a == 0.0 { return :undefined }
      judge(function.estimate(a), may_be_zero: function is not :exp)
    }
    :combine(operator, left, right) => match (evaluate(left, x), evaluate(right, x)) {
      (:value(a), :value(b)) => operate(operator, a, b)
      (:unsure, _) | (_, :unsure) => :unsure
      else => :undefined
    }
  }
}

fn operate(operator: Operator, a: F64, b: F64) -> Plain {
  match operator {
    :add => judge(a + b, true)
    :subtract => judge(a - b, true)
    :multiply => judge(a * b, a == 0.0 or b == 0.0)
    :divide => if b == 0.0 { :undefined } else { judge(a / b, a == 0.0) }
    :power => if a == 0.0 and b < 0.0 { :undefined } else { judge(a.pow(b), a == 0.0) }
  }
}

fn judge(result: F64, may_be_zero: Bool) -> Plain {
  if result.is_nan() { return :undefined }
  if not result.is_finite() or (result == 0.0 and not may_be_zero) { return :unsure }
  :value(result)
}
