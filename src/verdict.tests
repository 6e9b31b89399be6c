import ./formula { parse }
import ./interval { between }

fn around_zero(text: Str) -> Verdict { judge(parse(text), between(-0.25, 0.5)).verdict }

test "a change of sign over an unbroken stretch is confirmed" {
  expect around_zero(each("x", "-x^3", "cbrt(x)", "abs(x) - 0.3")) == :confirmed
}

test "a change of sign across a break isn't" {
  text = each("1/x", "abs(x)/x", "x^2/x", "sign(x)", "tan(x + 1.5)", "x sqrt(x^2 - 1e-40)")
  expect around_zero(text) == :possible(:may_break)
}

test "nor is a touch, or a sign that's lost in rounding" {
  expect around_zero("x^2") == :possible(:same_sign)
  expect around_zero("x + 0.25") == :possible(:unclear_sign)
  expect around_zero("sin(x)^2 + cos(x)^2 - 1") == :possible(:unclear_sign)
}
