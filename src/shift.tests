import random { Rng }
import ./formula { parse }
import ./samples

// Adds numbers and signs at random. The result is often, but not always, a shifted copy.
fn altered(edit rng: Rng, formula: Formula) -> Formula {
  number: Formula = :number(point(F64(rng.between(-3, 3))))
  changed: Formula = match (rng.below(9), formula) {
    (0, _) => :combine(:add, number, formula)
    (1, _) => :combine(:add, formula, number)
    (2, _) => :combine(:subtract, formula, number)
    (3, _) => :combine(:subtract, number, formula)
    (4, _) => :negate(formula)
    (5, :combine(operator, a, b)) => :combine(operator, :negate(a), b)
    (6, :combine(operator, a, b)) => :combine(operator, a, altered(edit rng, b))
    else => return formula
  }

  altered(edit rng, changed)
}

test "a gap that's given as a number is the true one, at any x" (seed: Int) {
  var rng = random.new(seed)
  for _ in 0..30 {
    sample = samples.random_formula(edit rng, 3)
    (a, b) = (altered(edit rng, sample), altered(edit rng, sample))
    if gap_between(a, b) is :number(gap)
        and samples.evaluate(:combine(:subtract, a, b), rng.normal()) is :value(truth) {
      expect samples.may_hold(gap, truth)
    }
  }
}

test "spaces, brackets and the way that a number is spelled don't matter" {
  expect gap_between(parse("(0.1 * x² + pi)"), parse("pi + 2 + .10x^2")) is :number(gap)
    and gap.has(-2.0)
}

test "the longest formulas can be compared" {
  body = each("x".repeat(9_998), "x+".repeat(4_998) + "x")
  expect gap_between(parse(body), parse("{body}+1")) == :number(point(-1.0))
}
