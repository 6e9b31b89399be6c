import ./interval { infinity }

test "the simplest number has the fewest digits" {
  expect simplest(between(-1e-9, 5.0)) == 0.0
  expect simplest(between(0.99, 1.0001)) == 1.0
  expect simplest(between(-1.41422, -1.41419)) == -1.4142
  expect simplest(interval.around(0.3)) == 0.3
}

test "the simplest number is in the range" (a: F64, b: F64) {
  if a.is_finite() and b.is_finite() { expect between(a, b).has(simplest(between(a, b))) }
}

test "what's written reads back the same" (value: F64) {
  if value.is_finite() { expect write(value).to_float() == value }
}

test "long rows of zeros become an exponent" {
  expect [0.0, -2.5, 0.0001, 0.000015, 200000.0, -1e6, 1.25e300].map(value => write(value))
    == ["0", "-2.5", "0.0001", "1.5e-5", "200000", "-1e6", "1.25e300"]
}

test "a value is called equal only if it is" {
  expect describe(point(-0.375), 0.125) == "= -0.375"
  expect describe(point(0.1), 0.125) == "≈ 0.1"
  expect describe(point(2.0).sqrt(), 0.125) == "≈ 1.4142135624"
  expect describe(point(2.0).sqrt(), 1e-11) == "≈ 1.414213562373"
  expect describe(between(0.0, 2.0), 0.125) == "is between 0 and 2"
  expect describe(between(1e308, infinity), 0.125) == "is too large to work out"
}

test "ticks are round numbers" {
  expect ticks(between(-5.1, 4.0), 1.5) == [-4.0, -2.0, 0.0, 2.0, 4.0]
  expect ticks(between(0.25, 0.51), 0.07) == [0.3, 0.4, 0.5]
}
