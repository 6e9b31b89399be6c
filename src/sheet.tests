import random

test "comments, blank lines and what Windows adds are skipped" {
  curves = parse("\u{feff}y = x  # a line\r\n\r\n# a parabola\r\n  x^2").curves
  expect curves.map(curve => curve.text) == ["y = x", "x^2"]
  expect curves[0].formula == :x
}

test "lines that end in a lone carriage return aren't multiplied together" {
  expect parse("x\rx^2\r").curves.map(curve => curve.text) == ["x", "x^2"]
}

test "each of Unicode's line ends finishes a formula or a comment, and counts as one line" {
  end = each("\n", "\r\n", "\r", "\x0b", "\x0c", "\u{85}", "\u{2028}", "\u{2029}")
  lines = ["x", "(x + 1)  # a comment", "", "-x"]
  expect parse(lines.join(end)).curves.map(curve => curve.text) == ["x", "(x + 1)", "-x"]
  expect parse("{lines.join(end)}{end}x +") fails :mistakes([Mistake { line: 5, column: 4, .. }])
}

test "every line's mistake is reported" {
  expect parse("x +\nx\n\n  (x") fails :mistakes([
    Mistake { line: 1, column: 4, .. },
    Mistake { line: 4, column: 5, .. },
  ])
}

expect parse("# nothing yet\n") fails :no_formulas
expect parse("a = 1") fails :no_formulas

fn formulas_of(contents: Str) -> List<Formula> {
  parse(contents).curves.map(curve => curve.formula)
}

test "a parameter is defined anywhere in the file, and isn't a curve" {
  sheet = parse("a = 1\nax^2 + c\nc = -2 step 3  # x")
  expect sheet.curves.map(curve => curve.text) == ["ax^2 + c"]
  expect sheet.parameters
    == [Parameter { letter: 'a', value: 1 }, Parameter { letter: 'c', value: -2, step: 3 }]
}

test "a parameter means its value in brackets, wherever pi could stand" {
  value = each("2", "-3", "0.3", "-0.10", "0", "999999.999999")
  text = each("@x^2 + @x + @", "@^2", "2@", "x^-@", "@(x + 1)", "@@", "@²", "@ sin(@x)", "2e+@")
  expect formulas_of("a = {value}\n{text.replace("@", "a")}")
    == formulas_of(text.replace("@", "({value})"))
}

expect formulas_of("a = -0\nax") == formulas_of("(0)x")

test "function names and pi are read before parameters" {
  definitions = "abcilnps".chars.map(letter => "{letter} = 2\n").join("")
  formulas = "asin(x)\nabs(x)\npi\nln(x)\nexp(x)\n"
  expect formulas_of(definitions + formulas + "bsin(x)\nip\na sin(x)")
    == formulas_of(formulas + "2sin(x)\n2*2\n2sin(x)")
}

test "a line that uses x still has a label, even one that's a parameter" {
  expect formulas_of("a = 2\na = ax\ne = 3\nax = 3") == formulas_of("2x\n3\n3")
}

test "a second definition, a wrong form and an undefined letter are mistakes" {
  expect parse("a = 1\na = 2\nb = 1 step 0\nh = pi/2\nx + q\ny = 2\ng = x^2") fails :mistakes([
    Mistake { line: 2, column: 1, message: "a is already defined" },
    Mistake { line: 3, column: 12, .. },
    Mistake { line: 4, column: 5, .. },
    Mistake { line: 5, column: 5, message: "q isn't defined, as it would be by the line q = 1" },
  ])
}

test "mistakes come in order, and a faulty parameter doesn't fault its formulas" {
  expect parse("ax + bx\na = 1/2\nax\n  a = 1") fails :mistakes([
    Mistake { line: 1, column: 6, message: "b isn't defined, as it would be by the line b = 1" },
    Mistake { line: 2, column: 6, .. },
    Mistake { line: 4, column: 3, .. },
  ])
}

fn Sheet.texts(self) -> List<Text> { @curves.map(curve => curve.text) }

test "a typed formula is added last, and can use the parameters" {
  var sheet = parse("a = 2\nx")
  expect sheet.add(" g = ax  # steep") == :curve and sheet.texts() == ["x", "g = ax"]
  expect sheet.curves[1].formula == formula.parse("2x")
  expect sheet.add(each("", "  ", "# a note")) == :nothing and sheet.curves.size == 2
}

test "a typed parameter is new, or replaces the value and any step given" {
  var sheet = parse("a = 1 step 5\nax")
  expect sheet.add("b = 3") == :parameter(1) and sheet.add("a = 2") == :parameter(0)
  expect sheet.add("b = 4 step 2") == :parameter(1)
  expect sheet.parameters
    == [Parameter { letter: 'a', value: 2, step: 5 }, Parameter { letter: 'b', value: 4, step: 2 }]
  expect sheet.curves[0].formula == formula.parse("2x")
}

test "a formula is replaced in its place, or deleted by an empty line, unless it's the only one" {
  var sheet = parse("x\n2x")
  expect sheet.replace(0, "3x") and sheet.texts() == ["3x", "2x"]
  expect not sheet.replace(0, " ") and sheet.texts() == ["2x"]
  expect sheet.replace(0, "") fails SyntaxError { message: "the only formula can't be deleted", .. }
}

test "a typed mistake has its column, and changes nothing" {
  (typed, column) = each(("  sqrt(x", 9), ("π + q", 5), ("x # π\u{2028}2x", 6), ("x\x0c2", 2))
  var sheet = parse("a = 1\nx")
  expect sheet.add(typed) fails SyntaxError { column: found, .. } and found == column
  expect sheet.replace(0, typed) fails SyntaxError { column: again, .. } and again == column
  expect sheet.add("a = 2 step 0") fails SyntaxError { column: 12, .. }
  expect sheet.replace(0, each(" a = 2", " b = pi")) fails SyntaxError { column: 2, .. }
  expect sheet == parse("a = 1\nx")
}

test "an untouched sheet is written back byte for byte" {
  contents = each("\u{feff}a=1.50\tstep .5 #c\r\n\r\n  ax  \r# end", "x\u{2028}\x0c b = −0\n\n")
  expect parse(contents).contents() == contents
}

test "only the numbers that have changed are written over" {
  (before, typed, after) = each(
    (" a=1.50  step .50 # c", "a = -2", " a=-2  step .50 # c"),
    (" a=1.50  step .50 # c", "a = 1.5 step 3", " a=1.50  step 3 # c"),
    ("a = 1   # c", "a = 2 step 3", "a = 2 step 3   # c"),
    ("a = 1 step 2", "a = 1 step 0.1", "a = 1 step 0.1"),
    ("a = 1", "a = 2 # d", "a = 2  # d"),
    ("a = 1 # c", "a = 2 # d", "a = 2 # c  # d"),
  )
  var sheet = parse("{before}\nax")
  _ = sheet.add(typed)
  expect sheet.contents() == "{after}\nax"
}

test "a parameter that has been stepped up and back keeps its spelling" {
  var sheet = parse("a = 01.50\nax")
  expect sheet.step(0, 1) and sheet.contents() == "a = 1.6\nax"
  expect sheet.step(0, -1) and sheet.contents() == "a = 01.50\nax"
}

test "changed lines stay in place, deleted ones go, and their comments stay" {
  var sheet = parse("\u{feff}x\n\n  2x   # two\na = 1\n3x  # three\n4x")
  expect sheet.replace(1, "x^2 ") and not sheet.replace(2, "") and not sheet.replace(0, "")
  expect sheet.contents() == "\u{feff}\n  x^2   # two\na = 1\n# three\n4x"
}

test "new lines come last, and end as the others do" {
  end = each("\n", "\r\n", "\r")
  var sheet = parse("x{end}# the end{each("", end)}")
  for typed in ["b = 2", "", "bx # steep", "# a note"] { _ = sheet.add(typed) }
  expect sheet.step(0, 1)
  expect sheet.contents() == ["x", "# the end", "b = 2.1", "bx # steep", "# a note", ""].join(end)
}

test "the longest formula can be read back from an indented line with a comment" {
  var sheet = parse("  x  # a line")
  expect sheet.replace(0, "x".repeat(10_000))
  expect parse(sheet.contents()).texts() == sheet.texts()
}

// The formulas and parameters of a file, or the places of its mistakes.
fn reading_of(contents: Str) -> (List<Formula>, List<Parameter>, List<(Int, Int)>) {
  sheet = parse(contents) catch problem {
    :mistakes(mistakes) = problem else return ([], [], [])
    return ([], [], mistakes.map(each => (each.line, each.column)))
  }

  (sheet.curves.map(curve => curve.formula), sheet.parameters, [])
}

test "a symbol from a document means what the keyboard's does, wherever it stands" (seed: Int) {
  var rng = random.new(seed)
  symbols = [("-", "−"), ("/", "÷"), ("* ", "× "), ("* ", "· ")]
  others = ["2", "1.5", "999", "2e", "1E", "e", "x", "a", " ", "+", "^", "(x)", " step "]
  for _ in 0..100 {
    var typed: Text = ["", "y = ", "b = "][rng.below(3)], copied = copy typed
    for _ in 0..rng.between(1, 6) {
      other = others[rng.below(others.size)]
      (key, symbol) = if rng.chance(0.3) {
        symbols[rng.below(symbols.size)]
      } else {
        (other, other)
      }

      typed.add(key)
      copied.add(symbol)
    }

    expect reading_of("a = 3\n{copied}") == reading_of("a = 3\n{typed}")
  }
}
