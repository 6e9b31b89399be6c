// A file of formulas: one on each line, with # starting a comment.
import ./formula { Formula }

// `text` is the formula as it was written.
pub data Curve { text: Text, formula: Formula }

// Lines and columns count from 1.
pub data Mistake { line: Int, column: Int, message: Text }

pub type SheetError = no_formulas | mistakes(List<Mistake>)

pub type Curves = List<Curve> where it.size > 0

// Fails with the first mistake of every line that has one, so that they can be mended in one go.
pub fn parse(contents: Str) -> Curves {
  var curves = List<Curve>(), mistakes = List<Mistake>()
  for index, line in with_plain_line_ends(contents).lines() {
    (text, _) = line.cut('#')
    if text.is_blank() { continue }

    parsed = formula.parse(text) catch e {
      mistakes.push(Mistake { line: index + 1, column: e.column, message: e.message })
      continue
    }

    curves.push(Curve { text: text.trim(), formula: parsed })
  }

  if not mistakes.is_empty() { fail SheetError.mistakes(mistakes) }
  Curves.of(curves) else fail SheetError.no_formulas
}

// `lines` knows only LF and CR LF. A formula would take a lone CR for a space, and so for a
// product.
fn with_plain_line_ends(contents: Str) -> Text {
  var text: Text = contents
  for end in ["\r\n", "\r", "\x0b", "\x0c", "\u{85}", "\u{2028}", "\u{2029}"] {
    text = text.replace(end, "\n")
  }

  text
}

test "comments, blank lines and what Windows adds are skipped" {
  curves = parse("\u{feff}y = x  # a line\r\n\r\n# a parabola\r\n  x^2")
  expect curves.map(curve => curve.text) == ["y = x", "x^2"]
  expect curves[0].formula == :x
}

test "lines that end in a lone carriage return aren't multiplied together" {
  expect parse("x\rx^2\r").map(curve => curve.text) == ["x", "x^2"]
}

test "each of Unicode's line ends finishes a formula or a comment, and counts as one line" {
  end = each("\n", "\r\n", "\r", "\x0b", "\x0c", "\u{85}", "\u{2028}", "\u{2029}")
  lines = ["x", "(x + 1)  # a comment", "", "-x"]
  expect parse(lines.join(end)).map(curve => curve.text) == ["x", "(x + 1)", "-x"]
  expect parse("{lines.join(end)}{end}x +") fails :mistakes([Mistake { line: 5, column: 4, .. }])
}

test "every line's mistake is reported" {
  expect parse("x +\nx\n\n  (x") fails :mistakes([
    Mistake { line: 1, column: 4, .. },
    Mistake { line: 4, column: 5, .. },
  ])
}

expect parse("# nothing yet\n") fails :no_formulas
