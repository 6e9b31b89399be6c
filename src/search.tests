import math { pi }
import random
import ./decimal
import ./formula { parse }
import ./samples

// Lists the candidates from one end of `xs` to the other, or the first 40.
fn candidates_in(formula: Formula, xs: Interval, direction: Direction) -> List<Candidate> {
  var found = List<Candidate>(), from = direction.near(xs)
  while from != direction.far(xs) and found.size < 40 {
    search = Search { xs: between(from, direction.far(xs)), direction, dot_width: 0.125 }
    outcome = next_root(formula, search)
    if outcome.candidate is some(candidate) { found.push(candidate) }
    from = direction.far(outcome.searched)
  }

  found
}

// Lists the roots from about -10 to 10 in rising order, with ? after each that's only possible.
fn roots_of(text: Str, direction: Direction) -> Text {
  var roots = candidates_in(parse(text), between(-10.01, 10.01), direction).map(candidate => {
    mark = if candidate.verdict is :confirmed { "" } else { "?" }
    "{decimal.rounded(candidate.stretch, 0.125)}{mark}"
  })

  if direction is :left { roots.reverse() }
  roots.join(" ")
}

test "roots are found from either side" {
  (text, roots) = each(
    ("x^2 - 2", "-1.4142135624 1.4142135624"),
    ("x^3 - x", "-1 0 1"),
    ("10x - 3", "0.3"),
    ("cbrt(x - 2)", "2"),
    ("x^2 - 1e-20", "-1e-10 1e-10"),
    ("2 exp(-1e12 (x - 1)^2) - 1", "0.9999991674 1.0000008326"),
    ("x exp(-100 x^2)", "0"),
    ("ln(x)", "1"),
  )
  expect roots_of(text, each(Direction.all)) == roots
}

test "a pole, a step or a near miss isn't a root" {
  text =
    each("1/x", "1/(x - 0.3) + 0.01", "floor(x) - 0.5", "x^2 + 1e-30", "exp(-100 x^2)", "1/x^2")
  expect roots_of(text, each(Direction.all)) == ""
}

test "the tangent has roots between its poles" {
  found = candidates_in(parse("tan(x)"), between(-0.1, 10.0), :right)
  expect found.size == 4
  for turn, candidate in found {
    expect candidate.verdict is :confirmed and candidate.stretch.has(F64(turn) * pi)
  }
}

test "a touch, a hole or the end of a domain is only possible" {
  (text, roots) = each(
    ("x^2", "0?"),
    ("abs(x - 0.1)", "0.1?"),
    ("cos(x) + 1", "-9.42477796? -3.14159265? 3.14159265? 9.42477796?"),
    ("x^2 / x", "0?"),
    ("sqrt(9 - x^2)", "-3? 3?"),
  )
  expect roots_of(text, each(Direction.all)) == roots
}

test "a repeated root that's multiplied out is found once" {
  (text, roots) = each(
    ("x^2 - 2x + 1", "1?"),
    ("x^3 - 3x^2 + 3x - 1", "1"),
    ("x^4 - 4x^3 + 6x^2 - 4x + 1", "1?"),
    ("x^5 - 5x^4 + 10x^3 - 10x^2 + 5x - 1", "1"),
    ("x^6 - 6x^5 + 15x^4 - 20x^3 + 15x^2 - 6x + 1", "1?"),
  )
  expect roots_of(text, each(Direction.all)) == roots
}

test "a flat root is confirmed exactly if the sign changes, wherever it is" (
  seed: Int,
  direction: Direction,
) {
  var rng = random.new(seed)
  root = if rng.chance(0.5) { F64(rng.between(-8, 8)) / 2.0 } else { rng.normal() }
  odd: List<Str> = ["sin(x) - x", "tan(x) - x", "atan(x) - x", "exp(x) - exp(-x) - 2x", "x^31"]
  even: List<Str> = ["1 - cos(x)", "exp(x) - 1 - x", "ln(1 + x) - x", "x^30"]
  search = Search { xs: between(root - 0.5, root + 0.5), direction, dot_width: 0.125 }
  for at, text in odd + even {
    expect next_root(samples.moved_to(parse(text), root, 0.125), search).candidate is some(found)
      and found.stretch.has(root)
      and found.stretch.width() < blur * search.dot_width
      and found.verdict == if at < odd.size { :confirmed } else { :possible(:same_sign) }
  }
}

test "a stretch of zeros is one candidate" {
  (text, zeros) =
    each(("floor(x)", between(0.0, 1.0)), ("sin(2x) - 2 sin(x) cos(x)", between(-5.0, 5.0)))
  expect candidates_in(parse(text), between(-5.0, 5.0), each(Direction.all)) is [only]
    and only.verdict is :possible(_)
    and only.stretch.covers(zeros)
    and only.stretch.width() < zeros.width() + 0.001
}

test "a search that runs out of steps says how far it got" {
  search = Search { xs: between(0.0, 1e6), direction: :right, dot_width: 0.125 }
  outcome = next_root(parse("sin(x)^2 + cos(x)^2 - 0.5"), search)
  expect outcome.candidate is none and 1e3 < outcome.searched.high < 1e5
}

test "a product of factors has just their roots" (eighths: List<i8>, direction: Direction) {
  roots =
    Set.of(eighths.first_items(6)).keys().map(n => F64(n) / 8.0).sorted_by(x => x * direction.sign)
  text = (["1"] + roots.map(root => "(x - {root})")).join("")
  found = candidates_in(parse(text), between(-20.0, 20.0), direction)
  expect found.size == roots.size
  for at, candidate in found {
    expect candidate.verdict is :confirmed and candidate.stretch.has(roots[at])
  }
}

// From the constant term up.
fn coefficients_of(roots: [Int]) -> List<Int> {
  var coefficients: List<Int> = [1]
  for root in roots {
    (raised, kept) = ([0] + coefficients, coefficients + [0])
    coefficients = List.filled_by(raised.size, i => raised[i] - root * kept[i])
  }

  coefficients
}

// Writes it term by term, in Horner's way, or as the gap between its even and its odd terms.
fn multiplied_out(edit rng: random.Rng, roots: [Int]) -> Text {
  coefficients = coefficients_of(roots)
  terms = List.filled_by(coefficients.size, n => (n, "{coefficients[n]}x^{n}")).reversed()
  match rng.below(3) {
    0 => terms.map(term => term.1).join(" + ")
    1 => "(".repeat(roots.size) + coefficients.reversed().map(n => "{n}").join(")x + ")
    else => [0, 1]
      .map(side => "({terms.filter(term => term.0 % 2 == side).map(term => term.1).join(" + ")})")
      .join(" - -")
  }
}

test "a polynomial has just its roots, however it's written and whatever is done with it" (
  seed: Int,
  direction: Direction,
) {
  var rng = random.new(seed)

  // Any further out, rounding would hide the sign between the roots.
  (count, furthest) = [(3, 5_000), (4, 600), (5, 150), (6, 60), (8, 15)][rng.below(5)]
  var roots: List<Int> = [rng.between(-furthest, furthest)]
  while roots.size < count { roots.push(roots[roots.size - 1] + rng.between(1, 2)) }

  uses = ["@", "@", "0.001(@)", "-(@)/7", "(@)/(2 + sin(x))", "atan(@)", `{x < -6000: 1, @}`]
  text = uses[rng.below(uses.size)].replace("@", multiplied_out(edit rng, roots))
  xs = between(F64(roots[0]) - 10.01, F64(roots[count - 1]) + 10.01)
  found = candidates_in(parse(text), xs, direction)
  if direction is :left { roots.reverse() }
  expect found.size == count
  for at, candidate in found {
    expect candidate.verdict is :confirmed and candidate.stretch.has(F64(roots[at]))
    expect candidate.stretch.width() < 0.125
  }
}

test "no root of a random formula is passed" (seed: Int, direction: Direction) {
  var rng = random.new(seed)
  sample = samples.random_formula(edit rng, 3)
  xs = between(-2.01, 2.01)
  passed_until =
    next_root(sample, Search { xs, direction, dot_width: 0.125 }).clear_until(direction)
  for step in -64..64 {
    segment = between(F64(step) / 32.0, F64(step + 1) / 32.0)
    if direction.is_before(direction.far(segment), passed_until) {
      expect judge(sample, segment).verdict is :possible(_)
      expect value_at(sample, segment.low) != point(0.0)
    }
  }
}

fn true_sign(formula: Formula, x: F64) -> Int? {
  if samples.evaluate(formula, x) is :value(y) { y.sign() } else { none }
}

test "in any view, the true sign changes at a confirmed root, and not before it" (
  seed: Int,
  direction: Direction,
) {
  var rng = random.new(seed)
  samples.Scene { formula: sample, view } = samples.random_scene(edit rng, 3)
  xs = view.x.ruler(32).span()
  outcome = next_root(sample, Search { xs, direction, dot_width: view.x.dot_width() })
  if outcome.candidate is some(candidate) and candidate.verdict is :confirmed {
    stretch = candidate.stretch
    expect samples.evaluate(sample, stretch.middle()) is not :undefined
    if true_sign(sample, stretch.low) is some(first)
        and true_sign(sample, stretch.high) is some(last) {
      expect first * last == -1
    }
  }

  passed_until = outcome.clear_until(direction)
  for step in 0..64 {
    segment = between(xs.at(F64(step) / 64.0), xs.at(F64(step + 1) / 64.0))
    if not direction.is_before(direction.far(segment), passed_until) { continue }

    first = true_sign(sample, segment.low) else continue
    expect first != 0
    if enclose(sample, segment) is :unbroken(_) { expect true_sign(sample, segment.high) != -first }
  }
}

test "whatever overflows, and whatever is done with it, that's the reason for the stop" {
  huge = each("exp(x + 700)", "2^(x + 1000)", "(x + 1)^400", "exp(720 - (x - 9)^2)")
  text = each(
    "H - 2H",
    "H/(1 + H) - 2",
    "1/(1 + H) - 0",
    "atan(H/(1 + H)) - 1.5",
    "floor(H/(2 + H)) - 3",
    "sqrt(2H - H) - 1e-99",
  )
  search = Search { xs: between(0.0, 30.0), direction: :right, dot_width: 0.125 }
  expect next_root(parse(text.replace("H", "({huge})")), search).candidate is some(found)
    and found.verdict == :possible(:too_large)
}

test "away from its bounds, a formula is searched just as the piece that applies would be" (
  seed: Int,
  direction: Direction,
) {
  var rng = random.new(seed)
  hard = ["exp(-1000 x^2)", "(x - 1) exp(-1000 x^2)", "exp(x + 710) - 2exp(x + 710)", "sin(x) - x"]
  plain = if rng.chance(0.3) {
    parse(hard[rng.below(hard.size)])
  } else {
    samples.random_formula(edit rng, 3)
  }

  search = Search { xs: between(-2.01, 2.01), direction, dot_width: 0.125 }
  expect next_root(samples.among_pieces(edit rng, plain, -2.5, 2.5), search)
    == next_root(plain, search)
}

test "a value that's too small for a float isn't a root, even on a bound" {
  text = each(`{x < 5: exp(-100 x^2), 1}`, `2{x < -5: 1, x < 5.1: exp(-100 x^2), -exp(-100 x)}`)
  expect roots_of(text, each(Direction.all)) == ""
}

test "a long piece doesn't cut short the search of another" {
  (long, plain) = ("x".repeat(9_000), "x^5 - 5x^4 + 10x^3 - 10x^2 + 5x - 1")
  expect roots_of("\{x < -9: {long} + 1, {plain}}", each(Direction.all)) == "1"
}
