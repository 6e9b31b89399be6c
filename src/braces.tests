import random { Rng }
import ./enclosure { over }
import ./formula { means, problem_with }
import ./interval { between }

test "braces stand wherever brackets can" {
  text = each("2@", "@x", "x@", "@@", "-@^2", "2^@", "@²", "1/@", "sin(@)", "f(x) = @", "g = @ + 1")
  expect means(text.replace("@", `{x + 1}`), text.replace("@", "(x + 1)"))
  expect means(text.replace("@", `{x < 1: 2}`), text.replace("@", `({x < 1: 2})`))
}

test "spaces don't matter, and ≤ and ≥ work too" {
  expect means(`{ x ≥ 3 : 1 , -1 ≤ x ≤ 2 : 2 , x ≤ exp(0) : 3 }`, `{x>=3:1,-1<=x<=2:2,x<=exp(0):3}`)
}

test "a mistake in braces is reported where it is" {
  (text, problem) = each(
    (`{x < 1: 2`, "10: expected , or }"),
    (`{x < 1: 2: 3}`, "10: expected , or }"),
    (`{1, x < 2: 3}`, "3: only the last piece can do without a condition"),
    (`{x = 1: 2}`, "4: expected <, <=, >, >= or }"),
    (`{1: 2}`, "3: expected <, <=, >, >= or }"),
    (`{}`, "2: expected a number, x, a function or ("),
    (`{x < 1: 2,}`, "11: expected a number, x, a function or ("),
    (`{x < = 1: 2}`, "6: expected a number, x, a function or ("),
    (`{x < 1}`, "7: expected :"),
    (`{x < 1 < 2: 3}`, "8: expected :"),
    (`{x < 2x: 1}`, "7: a bound can't have x or braces"),
    (`{x ≤ π exp(x): 1}`, "12: a bound can't have x or braces"),
    (`{x < {1}: 1}`, "6: a bound can't have x or braces"),
    (`{{0} < x < 1: 1}`, "2: a bound can't have x or braces"),
    (`{0 < x < x: 1}`, "10: a bound can't have x or braces"),
    (`{(x) < 1: 1}`, "3: a bound can't have x or braces"),
    (`{1 < x: 2}`, "7: {form_of_condition}"),
    (`{3 > x > 1: 2}`, "2: {form_of_condition}"),
    (`{1 < x > 3: 2}`, "8: {form_of_condition}"),
    (`{0 < 2x < 1: 2}`, "6: {form_of_condition}"),
    (`{x < 1/0: 1, x < 2: 3 +}`, "24: expected a number, x, a function or ("),
    (`sin{x > 0: x}`, "4: expected ( after sin"),
    (`x < 1`, "3: expected an operator, such as + or *"),
  )
  expect problem_with(formula.parse, text) == problem
}

test "braces nest as deeply as brackets" {
  expect problem_with(formula.parse, `{x<1:`.repeat(199) + "x" + "}".repeat(199)) == "none"
  expect problem_with(formula.parse, each(`{`, `{x<1:`, `{x<`).repeat(300))
    .ends_with("this is nested too deeply")
}

test "any text with braces is read, or refused at a place in it" (picks: List<u8>) {
  tokens = [`{`, `{x<1:`, "}", ",", ":", "x", "<", "≥", "=", "1", "1/0", "exp(", ")", "π", " "]
  text = picks.map(pick => tokens[pick % tokens.size]).join("")
  _ = formula.parse(text) catch e {
    expect 1 <= e.column <= text.char_count() + 1
    return
  }
}

test "pieces that leave no gap have a step, and no doubt" {
  text = each(
    `{x < B: 1, x >= B: 2}`,
    `{x <= B: 1, B < x < 9: 2}`,
    `{x > B: 2, -9 < x <= B: 1}`,
    `{B <= x <= B: 1, x < B: 1, x > B: 2}`,
    `{x < B: {x < B: 1, 5}, 2{x >= B: 1}}`,
  )
  expect over(text.replace("B", each("1", "0.1", "-pi/2")), -5.0, 5.0)
    == :broken(:jump, [point(1.0), point(2.0)])
}

test "a gap of one number is still a gap" {
  text = `{x < B: 1, x > B: 2}`.replace("B", each("1", "0.1", "-pi/2"))
  expect over(text, -5.0, 5.0) is :broken(:gap, _)
}

test "a bound that's never reached is no break" {
  text =
    each(`{x < 2: x, x < 1: 5}`, `{1 < x < 1: 5, x}`, `{3 < x < 1: 5, x}`, `{x < 2: x, x < 1/0: 5}`)
  expect over(text, 0.0, 1.5) == over("x", 0.0, 1.5)
}

test "a bound that's in doubt leaves the value in doubt" {
  expect over(`{x < sqrt(pi - pi): 1, 2}`, 3.0, 4.0) == :broken(:gap, [point(2.0)])
  expect over(`{x < floor(log(10)): 1, 2}`, 0.5, 0.5) == :broken(:jump, [point(1.0), point(2.0)])
}

// A plain model of braces, which tries the conditions in order, at x = n/20 for each n from -30 to
// 30. `values` has what it finds, and `text` is the formula.
data Model { text: Text, values: List<Int?> }

const last_n = 30

// Returns a bound, and its value in twentieths.
fn random_bound(edit rng: Rng) -> (Text, Int?) {
  if rng.chance(0.04) { return (["1/0", "sqrt(-1)"][rng.below(2)], none) }

  n = [-20, -10, -6, 0, 2, 10, 14][rng.below(7)]
  ("{F64(n) / 20.0}", n)
}

fn holds(a: Int, sign: Str, b: Int) -> Bool {
  match sign {
    "<" => a < b
    "<=" => a <= b
    ">" => a > b
    else => a >= b
  }
}

// Returns a condition, and whether it holds at each x, or none if a bound has no value.
fn random_condition(edit rng: Rng) -> (Text, List<Bool>?) {
  ((low_text, low), (text, bound)) = (random_bound(edit rng), random_bound(edit rng))
  (low_sign, sign) = (["<", "<="][rng.below(2)], ["<", "<=", ">", ">="][rng.below(4)])
  has_two = sign.starts_with("<") and rng.chance(0.6)
  whole = "{if has_two { "{low_text} {low_sign} " } else { "" }}x {sign} {text}"
  high = bound else return (whole, none)
  from = (if has_two { low } else { some(-99) }) else return (whole, none)
  (
    whole,
    List.filled_by(
      2 * last_n + 1,
      i => holds(from, low_sign, i - last_n) and holds(i - last_n, sign, high),
    ),
  )
}

fn random_model(edit rng: Rng, depth: Int) -> Model {
  if depth == 0 or rng.chance(0.2) {
    value = rng.below(1000)
    return Model { text: "{value}", values: List.filled(2 * last_n + 1, some(value)) }
  }

  var texts = List<Text>(), values = List<Int?>(), is_settled = List.filled(2 * last_n + 1, false)
  values.grow_to(is_settled.size, none)
  count = rng.between(1, 4)
  for number in 1..=count {
    inner = random_model(edit rng, depth - 1)
    (condition, truths) = random_condition(edit rng)
    is_plain = number == count and rng.chance(0.5)
    texts.push(if is_plain { inner.text } else { "{condition}: {inner.text}" })
    for i in 0..values.size {
      if is_settled[i] { continue }
      applies = is_plain or (truths is some(all) and all[i])
      if applies { values[i] = inner.values[i] }
      is_settled[i] = applies or truths is none
    }
  }

  Model { text: "\{{texts.join(", ")}}", values }
}

test "at each x, the first piece whose condition holds gives the value" (seed: Int) {
  var rng = random.new(seed)
  model = random_model(edit rng, 3)
  parsed = formula.parse(model.text)
  for i, value in model.values {
    n = i - last_n
    found = enclose(parsed, point(F64(n)).over(point(20.0)))
    match value {
      some(y) => expect found.ranges().any(range => range.has(F64(y)))
      none => expect found.may_be_undefined()
    }

    // Only a bound that isn't a float leaves any doubt.
    if n is not -6 | 2 | 14 {
      expect found.ranges() == [value].filter_map(y => point(F64(try y)))
      expect (found is :unbroken(_)) == (value is not none)
    }
  }
}

test "a stretch may be undefined only if the pieces really leave a gap in it" (seed: Int) {
  var rng = random.new(seed)
  model = random_model(edit rng, 3)
  parsed = formula.parse(model.text)
  for _ in 0..20 {
    // These ends are never bounds, and there's an n on each bound and between any two.
    first = 2 * rng.below(last_n - 1) + 1
    last = min(first + 2 * rng.below(12), 2 * last_n - 1)
    found = enclose(parsed, between(F64(first - last_n) / 20.0, F64(last - last_n) / 20.0))
    values = model.values[first..=last]
    expect found.may_be_undefined() == values.any(value => value is none)
    expect values.filter_map(y => y).all(y => found.ranges().any(range => range.has(F64(y))))
  }
}
