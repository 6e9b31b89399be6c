pub fn means(text: Str, spelled_out: Str) -> Bool { parse(text) == parse(spelled_out) }

// Returns the column and the message of the mistake that `reader` finds, or "none".
pub fn problem_with<T>(reader: fn(Str) -> T fails SyntaxError, text: Str) -> Text {
  _ = reader(text) catch e { return "{e.column}: {e.message}" }
  "none"
}

test "a formula is a tree" {
  two: Formula = :number(point(2.0))
  expect parse(" 2 - sin(-x) ") == :combine(:subtract, two, :call(:sin, :negate(:x)))
}

test "operators bind as they do in school" {
  expect means("1 + 2 * x - 3", "(1 + (2 * x)) - 3")
  expect means("8 / 4 / x", "(8 / 4) / x")
  expect means("-x^2", "-(x^2)")
  expect means("2^-x^2", "2^(-(x^2))")
  expect means("sin(x)^2", "(sin(x))^2")
}

test "a product needs no sign" {
  expect means("2x^2", "2 * (x^2)")
  expect means("1/2x", "(1 / 2) * x")
  expect means("(x + 1)(x - 1)", "(x + 1) * (x - 1)")
  expect means("2pixsin(x)exp(x)", "2 * pi * x * sin(x) * exp(x)")
  expect means("2e^x + 2e-x + 2e-1", "2 * e^x + 2 * e - x + 0.2")
}

test "symbols that are pasted from a document are understood" {
  expect means("−π × x² ÷ 2·x³ + x**4", "-pi * x^2 / 2 * x^3 + x^4")
}

test "a label is skipped" {
  expect means(each("y = x", "f(x) = x", "y2=x", "area ( x ) = x"), "x")
  expect problem_with(parse, each("x = 3", "sin(x) = 0", "f( = x", "f(x = x", "y = x = 3"))
    != "none"
}

test "the left side of an equation isn't taken for a label" {
  expect problem_with(parse, each("xy = 1", "xsin(x) = 1", "sinx = 0.5", "X = 3")) != "none"
}

test "nothing that's run together from x, y and functions is a label" (picks: List<u8>) {
  names = ["x", "y", "X", "Y"]
  left = picks.first_items(4).map(pick => {
    if pick < 160 { names[pick % names.size] } else { Function.all[pick % Function.all.size].name }
  })

  if left is [] | ["y" | "Y"] { return }
  for ending in ["", "2", "(x)"] {
    expect problem_with(parse, "{left.join("")}{ending} = 1") != "none"
  }
}

test "a word is a label, even if it has x or a function in it" {
  label = each("Y1", "y(x)", "e", "ex1", "max", "approx(x)", "sine", "cost(x)", "Floor", "xbar")
  expect means("{label} = x", "x")
}

test "a number is exact only if it's a float" {
  expect parse(each("0.375", ".3750", "375e-3", "00.0375E+1")) == :number(point(0.375))
  expect parse("0.0") == :number(point(0.0))
  expect parse("1e20") == :number(point(1e20))
  (text, nearest) =
    each(("0.1", 0.1), ("1.00000000000000000001", 1.0), ("9007199254740993", 9007199254740992.0))
  expect parse(text) is :rounded(range, :fraction(exact))
    and range == interval.around(nearest)
    and Fraction.read(text) == exact.value
  expect parse(each("1e-999", "1e−999")) == :rounded(interval.around(0.0), :spelling("1e-999"))
  expect parse("1.50e-200") == :rounded(interval.around(1.5e-200), :significant_digits("15"))
}

test "the constants are enclosed" {
  expect parse("pi") is :rounded(range, _) and range.low == 3.141592653589793 < range.high
  expect parse("e") is :rounded(range, _) and range.low < 2.718281828459045 < range.high
}

test "the x in a function's name isn't a use of x" {
  for function in Function.all {
    expect find_x("{function.name}(1)") is none
    expect find_x("{function.name}(x)") == function.name.size + 1
  }
}

test "a mistake is reported where it is" {
  expect problem_with(parse, "") == "1: expected a number, x, a function or ("
  expect problem_with(parse, "π + foo(x)") == "5: foo isn't x, pi, e or a known function"
  expect problem_with(parse, "sin x") == "5: expected ( after sin"
  expect problem_with(parse, "(x + 1") == "7: expected )"
  expect problem_with(parse, "x2") == "2: expected an operator, such as + or *"
  expect problem_with(parse, "x + 1e999") == "5: this isn't a number, or is too large"
  expect problem_with(parse, "(".repeat(300)) == "201: this is nested too deeply"
  expect problem_with(parse, "x".repeat(10_001)) == "1: a formula can have 10000 characters at most"
}

test "any text is read, or refused at a place in it" (picks: List<u8>, tail: Text) {
  tokens = ["x", "2", ".", "e", "-", "^", "(", ")", "sin", "π", " ", "=", "y", "/"]
  text = picks.map(pick => tokens[pick % tokens.size]).join("") + tail
  _ = parse(text) catch e {
    expect 1 <= e.column <= text.char_count() + 1
    return
  }
}
