import random
import ./formula { parse }
import ./interval { point }
import ./samples
import ./viewport { Axis }

// From about -5 to 5, in dots of 1/8.
fn screen() -> Ruler { Axis.new().ruler(80) }

fn column_at(text: Str, x: F64) -> Column {
  examine(parse(text), between(x - 0.0625, x + 0.0625), screen())
}

// Whether these are one range from `low` to `high`, to within a quarter of a dot.
fn is_about(ranges: [Interval], low: F64, high: F64) -> Bool {
  ranges is [range] and range.low.is_near(low, 0.03) and range.high.is_near(high, 0.03)
}

test "a column encloses every value, or says that it may be undefined" (seed: Int) {
  var rng = random.new(seed)
  for _ in 0..5 {
    sample = samples.random_formula(edit rng, 4)
    xs = screen().span_at(rng.between(24, 56))
    :defined(ranges) = examine(sample, xs, screen()) else continue
    for step in 0..=32 {
      there = enclose(sample, point(xs.at(F64(step) / 32.0)))
      expect ranges.any(range => there.ranges().any(value => range.overlap(value) is not none))
    }
  }
}

test "in any view, a defined column has every true value" (seed: Int) {
  var rng = random.new(seed)
  for _ in 0..5 {
    scene = samples.random_scene(edit rng, 4)
    xs = scene.view.x.ruler(0).span_at(rng.between(-2, 2))
    :defined(ranges) = examine(scene.formula, xs, scene.view.y.ruler(80)) else continue
    for step in 0..=16 {
      truth = samples.evaluate(scene.formula, xs.at(F64(step) / 16.0))
      expect truth is not :undefined
      if truth is :value(y) { expect ranges.any(range => samples.may_hold(range, y)) }
    }
  }
}

test "a spike survives at its true height, however narrow it is" {
  sharpness = each("1e4", "1e10", "1e20", "1e100")
  expect column_at("3 exp(-{sharpness} (x - 1.01)^2)", 1.0) is :defined(ranges)
    and is_about(ranges, 0.0, 3.0)
}

test "a range that's wide only from cancellation is narrowed" {
  expect column_at("1000 (sin(x)^2 + cos(x)^2) - 999", 1.0) is :defined(ranges)
    and is_about(ranges, 1.0, 1.0)
}

test "a tall peak isn't mistaken for a pole" {
  expect column_at("1e-6 / (x^2 - 2x + 1.000001)", 1.0) is :defined(ranges)
    and is_about(ranges, 0.0, 1.0)
}

test "a wave that's too fast to see is a band" {
  expect column_at("sin(1e6 x)", 1.0) is :defined(ranges) and is_about(ranges, -1.0, 1.0)
}

test "a step isn't filled in" {
  expect column_at("floor(x)", 1.0) is :defined(ranges)
    and ranges.has(point(0.0))
    and ranges.all(range => range == point(0.0) or range == point(1.0))
}

test "a pole's branches are kept apart" {
  expect column_at("0.001 / (x - 1.01)", 1.0) is :divided([before], [after])
    and before.low < -5.0
    and before.high < 0.0 < after.low
    and after.high > 5.0
}

test "a hole doesn't grow a false spike" {
  (text, x, y) =
    each(("sin(x)/x", 0.0, 1.0), ("(1 - cos(x))/x^2", 0.0, 0.5), ("(x^2 - 1)/(10x - 10)", 1.0, 0.2))
  expect column_at(text, x) is :divided(before, after)
    and is_about(before, y, y)
    and is_about(after, y, y)
}

test "a curve is drawn up to the edge of its domain" {
  expect column_at("sqrt(x)", -1.0) == :patchy([])
  expect column_at("sqrt(x)", 0.0) is :patchy(ranges) and is_about(ranges, 0.0, 0.25)
  expect column_at("x ln(x)", 0.0) is :patchy(ranges) and is_about(ranges, -0.173, 0.0)
}

test "an island or a gap that's narrower than a dot is found" {
  expect column_at("1000 sqrt(1e-6 - (x - 0.01)^2)", 0.0) is :patchy(ranges)
    and is_about(ranges, 0.0, 1.0)
  expect column_at("sqrt((x - 0.01)^2 - 1e-20)", 0.0) is :patchy([_, _])
}

test "a long formula has a smaller budget, and still keeps its spike" {
  series = List.filled_by(300, n => "sin({2 * n + 1}x)/{2 * n + 1}").join(" + ")
  expect column_at("{series} + 3 exp(-1e20 (x - 1.01)^2)", 1.0) is :defined([range])
    and range.covers(between(0.79, 3.78))
}

test "away from its bounds, a formula has the columns of the piece that applies" (seed: Int) {
  var rng = random.new(seed)
  for _ in 0..5 {
    (plain, xs) = (samples.random_formula(edit rng, 4), screen().span_at(rng.between(24, 56)))
    in_pieces = samples.among_pieces(edit rng, plain, xs.low - 0.001, xs.high + 0.001)
    expect examine(in_pieces, xs, screen()) == examine(plain, xs, screen())
  }
}

test "a long piece doesn't thicken another" {
  plain = "1000 (sin(x)^2 + cos(x)^2) - 999"
  expect column_at("\{x < 0: {"x".repeat(9_000)}, {plain}}", 1.0) == column_at(plain, 1.0)
}
