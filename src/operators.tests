import ./interval { infinity }

// A multiple of 1/4, so that 0 and whole numbers come up often.
data Sample { quarters: i8 }

fn Sample.value(self) -> F64 { F64(@quarters % 20) / 4.0 }

fn in_floats(operator: Operator, a: F64, b: F64) -> F64 {
  match operator {
    :add => a + b
    :subtract => a - b
    :multiply => a * b
    :divide => a / b
    :power => a.pow(b)
  }
}

test "an image has every value, and is broken if one is undefined" (ends: [Sample; 4]) {
  (a, b) = (between(ends[0].value(), ends[1].value()), between(ends[2].value(), ends[3].value()))
  members = List.filled_by(41, i => F64(i - 20) / 4.0)
  for operator in Operator.all {
    image = operator.image(a, b)
    for x in members.filter(member => a.has(member)) {
      for y in members.filter(member => b.has(member)) {
        value = in_floats(operator, x, y)
        if value.is_finite() {
          expect image.ranges().any(range => range.has(value))
        } else if value.is_nan() and operator is :power {
          expect image is :broken(:gap | :division, _)
        } else {
          expect image is :broken(:division, _)
        }
      }
    }
  }
}

test "a slope encloses the slope of a chord" (x: Sample, y: Sample, rises: [Sample; 2]) {
  (x_rise, y_rise) = (rises[0].value() / 16.0, rises[1].value() / 16.0)
  a = Sloped { range: between(x.value(), x.value() + x_rise), slope: point(x_rise) }
  b = Sloped { range: between(y.value(), y.value() + y_rise), slope: point(y_rise) }
  for operator in Operator.all {
    if operator.image(a.range, b.range) is :whole(range) {
      start = functions.allowing_for_error(in_floats(operator, x.value(), y.value()))
      end = functions.allowing_for_error(
        in_floats(operator, x.value() + x_rise, y.value() + y_rise)
      )
      expect operator.slope(a, b, range).overlap(end.minus(start)) is not none
    }
  }
}

test "a pole has two branches, with nothing between them" {
  branches: List<Interval> = [between(-infinity, -1.0), between(0.5, infinity)]
  expect Operator.divide.image(point(1.0), between(-1.0, 2.0)) == :broken(:division, branches)
  expect Operator.power.image(between(-1.0, 2.0), point(-1.0)) == :broken(:division, branches)
  expect Operator.divide.image(point(0.0), point(0.0)) == :broken(:division, [])
}

test "a negative number has only whole powers" {
  expect Operator.power.image(point(-2.0), point(3.0)) == :whole(point(-8.0))
  expect Operator.power.image(point(-2.0), between(2.1, 2.9)) == :broken(:gap, [])
  expect Operator.power.image(point(-2.0), between(2.5, 3.5)) == :broken(:gap, [point(-8.0)])
}

test "a power that's too large for a float isn't a division by zero" {
  expect Operator.power.image(point(0.5), point(-2000.0)) is :whole(range) and range.low > 1e300
}
