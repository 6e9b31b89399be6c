import random
import ./formula { parse }
import ./samples

test "a sample has the value that `enclose` gives" (seed: Int) {
  var rng = random.new(seed)
  for _ in 0..20 {
    (sample, x) = (samples.random_formula(edit rng, 4), F64(rng.between(-8, 8)) / 2.0)
    expect sample_at(sample, x).value == enclose(sample, point(x))
  }
}

test "the longest formula fits on the stack" {
  expect not sample_at(parse("x".repeat(10_000)), 1.0).inherits_overflow
}
