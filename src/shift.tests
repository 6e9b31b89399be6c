import random { Rng }
import ./formula { parse }
import ./enclosure { enclose }
import ./interval { between }
import ./samples

// Adds numbers and signs at random. The result is often, but not always, a shifted copy.
fn altered(edit rng: Rng, formula: Formula) -> Formula {
  number: Formula = :number(point(F64(rng.between(-3, 3))))
  changed: Formula = match (rng.below(9), formula) {
    (0, _) => :combine(:add, number, formula)
    (1, _) => :combine(:add, formula, number)
    (2, _) => :combine(:subtract, formula, number)
    (3, _) => :combine(:subtract, number, formula)
    (4, _) => :negate(formula)
    (5, :combine(operator, a, b)) => :combine(operator, :negate(a), b)
    (6, :combine(operator, a, b)) => :combine(operator, a, altered(edit rng, b))
    else => return formula
  }

  altered(edit rng, changed)
}

test "a gap that's given as a number is the true one, at any x" (seed: Int) {
  var rng = random.new(seed)
  for _ in 0..30 {
    sample = samples.random_formula(edit rng, 3)
    (a, b) = (altered(edit rng, sample), altered(edit rng, sample))
    if gap_between(a, b) is :number(gap)
        and samples.evaluate(:combine(:subtract, a, b), rng.normal()) is :value(truth) {
      expect samples.may_hold(gap, truth)
    }
  }
}

test "spaces, brackets and the way that a number is spelled don't matter" {
  expect gap_between(parse("(0.1 * x² + pi)"), parse("pi + 2 + .10x^2")) is :number(gap)
    and gap.has(-2.0)
}

test "the longest formulas can be compared" {
  body = each("x".repeat(9_998), "x+".repeat(4_998) + "x")
  expect gap_between(parse(body), parse("{body}+1")) == :number(point(-1.0))
}

test "away from their bounds, formulas have the gap that the pieces which apply would have" (
  seed: Int,
) {
  var rng = random.new(seed)
  xs = between(4.5, 5.0)  // The samples' own bounds are below this.
  for _ in 0..30 {
    sample = samples.random_formula(edit rng, 3).within(xs)
    (a, b) = (altered(edit rng, sample), altered(edit rng, sample))
    in_pieces = gap_between(
      samples.among_pieces(edit rng, a, 4.25, 6.0),
      samples.among_pieces(edit rng, b, 4.375, 5.5),
    )
    expect in_pieces.within(xs) == gap_between(a, b)
  }
}

test "a gap that's in pieces has the true one, on the bounds and between them" (seed: Int) {
  var rng = random.new(seed)
  for _ in 0..10 {
    sample = samples.random_formula(edit rng, 2)
    [a, b] = List.filled_by(2, _ => {
      copy_of_it = altered(edit rng, sample)
      samples.among_pieces(edit rng, copy_of_it, F64(rng.between(-2, 1)), F64(rng.between(-1, 2)))
    }) else panic("there are two")

    gap = gap_between(a, b)
    for half in -5..=5 {
      x = F64(half) / 2.0
      :value(truth) = samples.evaluate(:combine(:subtract, a, b), x) else continue
      expect enclose(gap, point(x)).ranges().any(range => samples.may_hold(range, truth))
    }
  }
}

test "pieces whose bounds only round alike aren't taken for copies between them" {
  (a, b) = (parse(`{x < 0.1: 0, 5}`), parse(`{x < 0.1000000000000000001: 0, 5} + 5`))
  expect enclose(gap_between(a, b), point(0.1)).may_be_zero()
}

test "a bound may be too large for a float" {
  gap = gap_between(parse(`{x < -exp(999): 1, x < exp(999): 2^x}`), parse("2^x + 1"))
  expect gap.within(between(-1e300, 1e300)) == :number(point(-1.0))
}

test "the longest formula can be compared with one in pieces" {
  body = each("x".repeat(9_990), "x+".repeat(4_990) + "x")
  gap = gap_between(parse("\{x>0:{body}}"), parse("{body}+1"))
  expect gap.within(point(1.0)) == :number(point(-1.0))
}

test "a part that comes to a whole number doesn't hide a copy" {
  (a, b, shift) = each(
    ("1 - 10 * 0.3/x", "-10 * 0.3/x", 1.0),
    ("1 - 0x + 2^x", "-0x + 2^x", 1.0),
    ("0.5 + 1/2 + 2^x", "1/2 + 2^x", 0.5),
    ("2^(3x) + 2 * 0.5", "2^(10 * 0.3x)", 1.0),
  )
  expect gap_between(parse(a), parse(b)) == :number(point(shift))
}
