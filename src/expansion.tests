import random { Rng }
import ./formula { parse }
import ./interval { between }
import ./real { Real }
import ./samples

// Random formulas seldom have a polynomial of more than a few terms.
fn random_polynomial(edit rng: Rng, depth: Int) -> Formula {
  if depth == 0 { return samples.random_formula(edit rng, rng.below(2)) }

  inner = random_polynomial(edit rng, depth - 1)
  match rng.below(6) {
    0 => :combine(:power, inner, :number(point(F64(rng.between(-2, 12)) / 2.0)))
    1 => :combine(:divide, inner, :number(point(F64(rng.between(-3, 3)))))
    else => {
      operator = [Operator.add, :subtract, :multiply][rng.below(3)]
      :combine(operator, inner, random_polynomial(edit rng, depth - 1))
    }
  }
}

test "the slope over an interval has that of each chord in it" (seed: Int) {
  var rng = random.new(seed)
  for _ in 0..20 {
    sample = if rng.chance(0.5) {
      random_polynomial(edit rng, 4)
    } else {
      samples.random_formula(edit rng, 4)
    }

    start = rng.normal().ldexp(if rng.chance(0.8) { 1 } else { rng.between(-900, 900) })
    xs = between(start, start + start.ldexp(2 - rng.below(20)))
    slope = slope_over(sample, xs)
    for (from, to) in [(0.0, 1.0), (0.0, 0.001), (0.999, 1.0), (rng.float(), rng.float())] {
      (a, b) = (xs.at(from), xs.at(to))
      match (samples.evaluate(sample, a), samples.evaluate(sample, b)) {
        (:value(first), :value(last)) =>
          expect samples.may_hold(slope, last.minus(first).over(Real(b).minus(Real(a))))
        (:undefined, _) | (_, :undefined) => expect slope == all_reals
        else => {}
      }
    }
  }
}

test "terms that cancel give a tight slope" {
  cubic = parse("x^3 - 3000x^2 + 3000000x")  // This is (x - 1000)^3, moved up.
  expect between(2.9, 3.1).covers(slope_over(cubic, between(1000.99, 1001.01)))
}

test "the longest formula can be expanded" {
  expect slope_over(parse("x".repeat(10_000)), point(1.0)).has(10_000.0)
}
