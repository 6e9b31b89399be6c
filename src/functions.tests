import math

// A number from -8 to 8, which is often a whole one.
data Sample { whole: i8, fraction: u16 }

fn Sample.value(self) -> F64 { F64(@whole % 8) + F64(@fraction) / 65536.0 }

fn is_defined(function: Function, x: F64) -> Bool { function.estimate(x).is_finite() }

test "an image has the value at every point that's defined" (a: Sample, b: Sample, c: Sample) {
  for function in Function.all {
    x = between(a.value(), b.value()).hull(point(c.value()))
    image = function.image(x)
    for step in 0..=16 {
      inside = x.at(F64(step) / 16.0)
      if is_defined(function, inside) {
        expect image.ranges().any(range => range.has(function.estimate(inside)))
      } else {
        expect image is :broken(:gap, _)
      }
    }
  }
}

test "a slope encloses the slope of a chord" (a: Sample, b: Sample, shrink: u8) {
  x = between(a.value(), a.value() + b.value().ldexp(-Int(shrink % 12)))
  for function in Function.all {
    if function.image(x) is :whole(y) and x.width() > 0.0 {
      rise = allowing_for_error(function.estimate(x.high))
        .minus(allowing_for_error(function.estimate(x.low)))
      expect function.slope(x, y).overlap(rise.over(point(x.width()))) is not none
    }
  }
}

test "values agree with ones that were worked out to 40 digits" {
  known: List<(Function, F64, F64)> = [
    (:sin, 1e+22, -0.8522008497671888017727),
    (:sin, 3.141592653589793, 1.224646799147353177226e-16),
    (:cos, 1.5707963267948966, 6.12323399573676588613e-17),
    (:tan, 1.5, 14.10141994717171938765),
    (:asin, 0.3, 0.3046926540153974963337),
    (:acos, 0.999, 0.04472508716873345111494),
    (:atan, -7.0, -1.428899272190732696418),
    (:exp, 700.0, 1.014232054735004509455e+304),
    (:ln, 1.0000001, 9.999999505838704517752e-8),
    (:log, 2.0, 0.3010299956639811952137),
    (:sqrt, 2.0, 1.414213562373095048802),
    (:cbrt, 10.0, 2.154434690031883721759),
  ]
  for (function, x, y) in known {
    expect function.image(point(x)) is :whole(range)
      and range.has(y)
      and range.width() < y.abs() * 1e-14
  }
}

test "a wave reaches 1 and -1 only if it passes a peak" {
  expect Function.sin.image(between(1.0, 2.0)) is :whole(y) and y.high == 1.0 and y.low > 0.84
  expect Function.cos.image(between(-4.0, -3.0)) is :whole(y) and y.low == -1.0 and y.high < -0.65
  expect Function.sin.image(between(-1.0, 1.0)) is :whole(y) and y.high < 0.85
  expect Function.sin.image(all_reals) == :whole(unit)
}

test "the tangent's poles are divisions by zero, and 0 isn't between their branches" {
  pole = math.pi * F64(each(-101, -1, 1, 3, 1_000_001)) / 2.0
  expect Function.tan.image(between(pole - 1e-6, pole + 1e-6)) is :broken(:division, ranges)
    and ranges.all(range => not range.has(0.0))
  expect Function.tan.image(between(pole + 1e-6, pole + 3.14)) is :whole(_)
}

test "the edge of a domain" {
  expect Function.sqrt.image(between(0.0, 4.0)) == :whole(between(0.0, 2.0))
  expect Function.sqrt.image(between(-1.0, 4.0)) == :broken(:gap, [between(0.0, 2.0)])
  expect Function.ln.image(between(0.0, 1.0)) == :broken(:gap, [between(-infinity, 0.0)])
  expect Function.ln.image(between(-1.0, 0.0)) == :broken(:gap, [])
}

test "a step leaves out the values that it jumps over" {
  expect Function.floor.image(between(0.0, 0.9)) == :whole(point(0.0))
  expect Function.floor.image(between(0.5, 1.0)) is :broken(:jump, ranges)
    and ranges.all(range => not range.has(0.5))
}

test "an unbounded argument doesn't panic" {
  x = each(all_reals, non_negative, interval.non_positive, between(1e308, infinity))
  for function in Function.all {
    if function.image(x) is :whole(y) { expect function.slope(x, y).low < infinity }
  }
}
