import random
import ./formula { parse }
import ./interval { between, infinity, point }
import ./samples
import ./viewport { Axis }

// Draws 17 by 9 dots around the origin, with # for the curve and : for shading.
fn picture(text: Str) -> Text {
  (xs, ys) = (Axis.new().ruler(17), Axis.new().ruler(9))
  strips = plot(parse(text), xs, ys)
  List.filled_by(9, row => strips.map(here => mark(here, ys, 8 - row)).join("")).join("\n")
}

fn mark(here: Strip, ys: Ruler, position: Int) -> Str {
  if here.dots(ys).has(position) { "#" } else if here.is_shaded { ":" } else { "." }
}

test "a line is one dot thick" {
  expect picture("x") == """
    ............#....
    ...........#.....
    ..........#......
    .........#.......
    ........#........
    .......#.........
    ......#..........
    .....#...........
    ....#............
    """
}

test "a pole that fits inside one dot has both branches, and they don't meet" {
  expect picture("1e-6 / (x - 0.01)") == """
    ........:#.......
    ........:#.......
    ........:#.......
    ........:#.......
    ########:########
    .......#:........
    .......#:........
    .......#:........
    .......#:........
    """
}

test "a spike, a hole and an undefined stretch" {
  expect picture("0.4 exp(-1e12 (x - 0.77)^2) * x/x + 0 sqrt(x + 0.7)") == """
    :::.....:........
    :::.....:.....#..
    :::.....:.....#..
    :::.....:.....#..
    ::######:########
    :::.....:........
    :::.....:........
    :::.....:........
    :::.....:........
    """
}

test "pieces aren't joined, a piece of one number is drawn, and a gap of one is shaded" {
  expect picture(`{x < -0.5: 0.25, 0 <= x <= 0: 0.5, x < 0.5: -0.25, x > 0.5: 0}`) == """
    ........#...:....
    ............:....
    #####.......:....
    ............:....
    ............#####
    ............:....
    ....#########....
    ............:....
    ............:....
    """
}

test "nothing is drawn in a column where a divisor is zero" (seed: Int) {
  var rng = random.new(seed)
  (xs, ys) = (Axis.new().ruler(5), Axis.new().ruler(40))

  // Every other one of these is on the edge between two columns.
  zero = F64(rng.between(-4, 4)) / 16.0 + if rng.chance(0.5) { rng.float() / 64.0 } else { 0.0 }
  divisor: Formula = :combine(:subtract, :x, :number(point(zero)))
  quotient: Formula = :combine(:divide, samples.random_formula(edit rng, 2), divisor)
  strips = plot(:combine(:add, samples.random_formula(edit rng, 2), quotient), xs, ys)
  for position, here in strips {
    if xs.span_at(position).has(zero) { expect here.is_shaded and here.dots(ys).is_empty() }
  }
}

test "every value is drawn, and every undefined place is shaded" (seed: Int) {
  var rng = random.new(seed)
  (xs, ys) = (Axis.new().ruler(12), Axis.new().ruler(40))
  sample = samples.random_formula(edit rng, 4)
  for position, here in plot(sample, xs, ys) {
    for step in 0..=8 {
      x = xs.span_at(position).at(F64(step) / 8.0)
      if samples.evaluate(sample, x) is :undefined { expect here.is_shaded }

      // A value on the screen's very edge may belong to the dot that's beyond it.
      if enclosure.value_at(sample, x) is some(y)
          and ys.span().low < y.low
          and y.high < ys.span().high
          and not here.is_shaded {
        expect here.dots(ys).any(dot => ys.span_at(dot).overlap(y) is not none)
      }
    }
  }
}

test "a line that leaves the screen at the corner of a dot is drawn up to there" {
  (xs, ys) = (Axis.new().ruler(4), Axis.new().ruler(40))
  expect plot(parse("2.5 + x"), xs, ys).map(here => here.dots(ys)) == [[38], [39], [], []]
}

test "in any view, every true value is drawn, and every undefined place is shaded" (seed: Int) {
  var rng = random.new(seed)
  scene = samples.random_scene(edit rng, 4)
  (xs, ys) = (scene.view.x.ruler(12), scene.view.y.ruler(40))
  for position, here in plot(scene.formula, xs, ys) {
    off_screen = [between(-infinity, ys.span().low), between(ys.span().high, infinity)]
    allowed = here.dots(ys).map(dot => ys.span_at(dot)) + off_screen
    for step in 0..=4 {
      match samples.evaluate(scene.formula, xs.span_at(position).at(F64(step) / 4.0)) {
        :value(y) => expect here.is_shaded or allowed.any(range => samples.may_hold(range, y))
        :undefined => expect here.is_shaded
        :unsure => {}
      }
    }
  }
}

test "in any view, a spike is drawn to its tip, and only in its own column" (seed: Int) {
  var rng = random.new(seed)
  axis = samples.random_axis(edit rng)
  (xs, ys) = (axis.ruler(5), Axis.new().ruler(40))
  spike =
    samples.moved_to(parse("2 exp(-1e{rng.between(30, 300)} x^2)"), axis.anchor, axis.dot_width())
  for position, here in plot(spike, xs, ys) {
    tip = if xs.span_at(position).has(axis.anchor) { 36 } else { 20 }
    expect not here.is_shaded
      and Set.of(here.dots(ys)) == Set.of(List.filled_by(tip - 19, i => 20 + i))
  }
}

test "in any view, each kind of pole has a gap, with each branch on its own side" (seed: Int) {
  var rng = random.new(seed), axis = samples.random_axis(edit rng)
  expect axis.step_anchor(0)
  (xs, ys) = (axis.ruler(3), Axis.new().ruler(41))
  for text in ["1/x", "x^-1", "x^-3", "tan(x - pi/2) * -1", "sign(x) abs(x)^-1.5"] {
    expect plot(samples.moved_to(parse(text), axis.anchor, axis.dot_width()), xs, ys)
        is [left, here, right]
      and here.is_shaded
      and here.dots(ys).is_empty()
      and left.ranges.all(range => range.high < 0.0)
      and right.ranges.all(range => range.low > 0.0)
      and not (left.ranges.is_empty() or right.ranges.is_empty())
  }
}

// Each of these passes the largest float somewhere between x = 5 and 1030.
const huge_parts: List<Text> = ["exp(x)", "2^x", "x^400", "exp(x^2)", "floor(exp(x))"]

// Any zoom along x from the first one out, with the middle a little way right of zero.
fn random_wide_ruler(edit rng: random.Rng) -> Ruler {
  var axis = (viewport.Viewport {}.zoomed(-rng.below(16), 0) else panic("it can't zoom")).x
  expect axis.move_anchor(rng.float().ldexp(rng.below(12)))
  axis.center_on_anchor()
  axis.ruler(6)
}

fn has_bound_at(formula: Formula, x: F64) -> Bool {
  enclose(formula, point(x)).ranges().all(y => y.width() < infinity)
}

test "a column with a value that overflow has lost is shaded, with no false dot" (seed: Int) {
  var rng = random.new(seed)
  (xs, ys) = (random_wide_ruler(edit rng), Axis.new().ruler(80))
  (text, low, high) = [
    ("H/(1 + H)", 0.0, 1.0),
    ("-H/(1 + H)", -1.0, 0.0),
    ("floor(H/(2 + H))", 0.0, 1.0),
    ("sqrt(H/(1 + H))", 0.0, 1.0),
    ("H * (1/(1 + H))", 0.0, 1.0),
  ][rng.below(5)]

  formula = parse(text.replace("H", "({huge_parts[rng.below(huge_parts.size)]})"))
  for position, here in plot(formula, xs, ys) {
    // Before the overflow, a range may be too wide, but it has a bound.
    if has_bound_at(formula, xs.value_at(position)) { continue }

    // So a step may leave stray dots in the column where the overflow begins.
    span = xs.span_at(position)
    may_stray =
      text.starts_with("floor") and [span.low, span.high].any(x => has_bound_at(formula, x))
    expect here.is_shaded
    for y in here.dots(ys).map(dot => ys.value_at(dot)) {
      expect between(low, high).has(y) or (may_stray and y == y.floor())
    }
  }
}

test "where overflow begins among steps, the column is shaded and isn't filled" {
  axis = (viewport.Viewport {}.zoomed(-4, 0) else panic("it can't zoom")).x
  (xs, ys) = (axis.ruler(7), Axis.new().ruler(80))
  from_5_to_7 = plot(parse("floor(x^400/(2 + x^400))"), xs, ys)[6]
  expect from_5_to_7.is_shaded and from_5_to_7.ranges.all(range => range.is_point())
}

test "a curve that overflows only once it's off the screen isn't shaded" (seed: Int) {
  var rng = random.new(seed)
  (xs, ys) = (random_wide_ruler(edit rng), Axis.new().ruler(80))
  text = ["H", "-H", "H + x", "1/(1 + H)", "atan(H)", "H (x - 800)"][rng.below(6)]
  full = text.replace("H", "({huge_parts[rng.below(huge_parts.size)]})")
  for position, here in plot(parse(full), xs, ys) {
    // This one has no bound around its root, and its steps hide whether it crosses the screen.
    may_be_lost = full == "(floor(exp(x))) (x - 800)" and xs.span_at(position).has(800.0)
    expect may_be_lost or not here.is_shaded
  }
}
