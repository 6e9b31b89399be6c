// Formulas in x, and how they're read from text.
import scan { Scanner }
import ./braces
import ./decimal
import ./fraction { Fraction }
import ./functions { Function }
import ./interval { Interval, point }
import ./operators { Operator }
import ./region { Region }
import ./whole

pub type Formula =
  | x
  | number(Interval)
  // A number that isn't a float, such as 0.1.
  | rounded(Interval, Exact)
  | negate(Formula)
  | call(Function, Formula)
  | combine(Operator, Formula, Formula)
  // Between them, their regions have every x at which this part of the formula is used.
  | pieces(List<Piece>)
  // The piece for wherever no other one applies.
  | undefined

// Tells a number from others in the same range.
pub type Exact =
  | pi
  | e
  | fraction(Frozen<Fraction>)
  // A decimal that's too long or extreme for a Fraction. Its range settles the exponent.
  | significant_digits(Text)
  // A decimal that's too small for a float, so that its range settles nothing.
  | spelling(Text)

// A region may have hundreds of spans, so the copies of a formula share it.
pub data Piece { region: Frozen<Region>, formula: Formula }

pub fn Piece.new(take region: Region, take formula: Formula) -> Piece {
  Piece { region: Frozen.of(region), formula }
}

// Returns the piece that applies throughout `xs`, or none if that may take more than one.
pub fn only_piece(pieces: [Piece], xs: Interval) -> Size? {
  claim every at, piece in pieces {
    (result == at)
      == (piece.region.may_meet(xs)
        and every i, other in pieces { i == at or not other.region.may_meet(xs) })
  }

  claim if result is some(at) { at < pieces.size }

  first = try pieces.find_where(piece => piece.region.may_meet(xs))
  if pieces[first + 1..].any(piece => piece.region.may_meet(xs)) { none } else { first }
}

// How many numbers, names and operators apply in `xs`, which is about what it costs to evaluate.
pub fn Formula.size_in(self, xs: Interval) -> Int {
  match self {
    :x | :number(_) | :rounded(_, _) | :undefined => 1
    :negate(inner) | :call(_, inner) => 1 + inner.size_in(xs)
    :combine(_, a, b) => 1 + a.size_in(xs) + b.size_in(xs)
    :pieces(pieces) =>
      pieces.sum(piece => if piece.region.may_meet(xs) { piece.formula.size_in(xs) } else { 0 })
  }
}

// Puts the piece that applies in `xs` in the place of its braces, wherever there's only one.
pub fn Formula.within(self, xs: Interval) -> Formula {
  match self {
    :x | :number(_) | :rounded(_, _) | :undefined => self
    :negate(inner) => :negate(inner.within(xs))
    :call(function, inner) => :call(function, inner.within(xs))
    :combine(operator, a, b) => :combine(operator, a.within(xs), b.within(xs))
    :pieces(pieces) => if only_piece(pieces, xs) is some(at) {
      pieces[at].formula.within(xs)
    } else {
      self
    }
  }
}

// What each parameter's letter stands for.
pub type Values = Map<Char, Formula>

// What a part of a formula is read with. `region` is where the braces around it let it apply.
pub data Scope { values: read Values, region: Region }

// `column` counts characters from 1.
pub data SyntaxError { column: Int, message: Text }

// Formulas are read and evaluated by recursion. These keep that within the stack.
const max_nesting = 200
const max_characters = 10_000

const digits = ascii_set("0123456789")
const letters = ascii_set_where(c => c.is_letter())

// Reads a formula, which may follow a label such as `y =` or `f(x) =`.
pub fn parse(text: Str, values: Values = Map()) -> Formula {
  // The spaces aren't counted, since a saved formula gets those of the one that it replaced.
  if text.trim().char_count() > max_characters {
    fail SyntaxError {
      column: 1,
      message: "a formula can have {max_characters} characters at most",
    }
  }

  var input = scan.new(text)
  parse_all(edit input, Scope { values, region: Region.everywhere() }) catch e {
    problem = match e {
      scan.ParseError(found) => found
      TooDeep(_) => input.error("this is nested too deeply")
    }

    fail SyntaxError { column: problem.column, message: problem.message }
  }
}

fn parse_all(edit input: Scanner, scope: Scope) -> Formula {
  skip_label(edit input)
  formula = parse_sum(edit input, scope)
  if input.skip_to_token() is not none { fail input.error("expected an operator, such as + or *") }
  whole.written_in(formula)
}

fn skip_label(edit input: Scanner) {
  var after = input
  name = after.eat_word(letters)
  after.skip_while(digits)
  is_call = after.eat_token("(") and after.eat_token("x") and after.eat_token(")")
  has_stray_bracket = not is_call and after.text_since(0).has('(')
  if can_be_label(name) and not has_stray_bracket and after.eat_token("=") { input = after }
}

// `x = 3` and `xy = 1` are equations, whose graphs aren't those of their right sides. So apart from
// y, a label has to be more than x, y and functions run together.
fn can_be_label(name: Str) -> Bool {
  if name is "y" | "Y" { return true }

  var input = scan.new(name)
  while eat_any(edit input, ["x", "y", "X", "Y"]) or eat_function(edit input) is not none {}
  not input.rest.is_empty()
}

pub fn can_be_parameter(letter: Char) -> Bool {
  letter is 'a'..='z' and letter is not 'x' | 'y' | 'e'
}

// Returns the offset of the first use of x, even in text that can't be read as a formula. Only one
// name has an x in it, and that's blanked out letter for letter, to keep the offsets.
pub fn find_x(text: Str) -> Size? { text.replace("exp", "   ").find('x') }

fn eat_function(edit input: Scanner) -> Function? {
  for function in Function.all {
    if input.eat(function.name) { return function }
  }

  none
}

fn eat_any(edit input: Scanner, spellings: [Str]) -> Bool {
  for spelling in spellings {
    if input.eat_token(spelling) { return true }
  }

  false
}

const minus = "−"

pub fn eat_minus(edit input: Scanner) -> Bool { eat_any(edit input, ["-", minus]) }

pub fn parse_sum(edit input: Scanner, scope: Scope) -> Formula {
  var sum = parse_product(edit input, scope)
  loop {
    operator: Operator = if input.eat_token("+") {
      :add
    } else if eat_minus(edit input) {
      :subtract
    } else {
      return sum
    }

    sum = :combine(operator, sum, parse_product(edit input, scope))
  }
}

fn parse_product(edit input: Scanner, scope: Scope) -> Formula {
  var product = parse_factor(edit input, scope)
  loop {
    operator: Operator = if eat_any(edit input, ["/", "÷"]) {
      :divide
    } else if eat_any(edit input, ["*", "×", "·"]) or starts_implied_factor(input) {
      :multiply
    } else {
      return product
    }

    product = :combine(operator, product, parse_factor(edit input, scope))
  }
}

// As in 2x or (x + 1)(x - 1). A number can't be one, since x2 is more likely a slip for x^2.
fn starts_implied_factor(input: Scanner) -> Bool {
  input.rest.trim_start().chars.first() is some('a'..='z' | 'A'..='Z' | 'π' | '(' | '{')
}

// A power binds tighter than a sign, and groups from the right.
fn parse_factor(edit input: Scanner, scope: Scope) -> Formula {
  max_depth max_nesting

  if eat_minus(edit input) { return :negate(parse_factor(edit input, scope)) }
  if input.eat_token("+") { return parse_factor(edit input, scope) }

  base = parse_atom(edit input, scope)
  if eat_any(edit input, ["^", "**"]) {
    return :combine(:power, base, parse_factor(edit input, scope))
  }

  if input.eat("²") { return :combine(:power, base, :number(point(2.0))) }
  if input.eat("³") { return :combine(:power, base, :number(point(3.0))) }
  base
}

fn parse_atom(edit input: Scanner, scope: Scope) -> Formula {
  next = input.skip_to_token()
  if input.eat("(") { return parse_bracketed(edit input, scope) }
  if input.eat("\{") { return braces.parse(edit input, scope) }
  if next is some('0'..='9' | '.') { return parse_number(edit input) }

  // Names may run together, as in xsin(x). Functions go first, so that exp isn't read as e, x, p.
  if eat_function(edit input) is some(function) {
    if not input.eat_token("(") { fail input.error("expected ( after {function.name}") }
    return :call(function, parse_bracketed(edit input, scope))
  }

  if input.eat("x") { return :x }
  if input.eat("pi") or input.eat("π") { return :rounded(interval.pi, :pi) }
  if input.eat("e") { return :rounded(interval.around(1.0.exp()), :e) }

  // Parameters go last, so that defining one never changes what another formula means.
  if input.peek() is some(letter) and scope.values.get(letter) is some(value) {
    _ = input.next()
    return value
  }

  start = input.offset()
  name = input.eat_while(letters)
  if name.is_empty() { fail input.error("expected a number, x, a function or (") }
  if name.trim_suffix("x").char_list() is [letter] and can_be_parameter(letter) {
    fail input.error_at(start, "{letter} isn't defined, as it would be by the line {letter} = 1")
  }

  fail input.error_at(start, "{name} isn't x, pi, e or a known function")
}

// Reads what follows an opening bracket.
fn parse_bracketed(edit input: Scanner, scope: Scope) -> Formula {
  inner = parse_sum(edit input, scope)
  if not input.eat_token(")") { fail input.error("expected )") }
  inner
}

fn parse_number(edit input: Scanner) -> Formula {
  start = input.offset()
  input.skip_while(digits)
  if input.eat(".") { input.skip_while(digits) }
  mantissa = input.text_since(start)

  // The e in 2e^x or 2e-x is the constant.
  var after = input
  if after.eat("e") or after.eat("E") {
    _ = after.eat("-") or after.eat(minus) or after.eat("+")
    if not after.eat_while(digits).is_empty() { input = after }
  }

  written = input.text_since(start).replace(minus, "-")
  nearest =
    written.to_float() else fail input.error_at(start, "this isn't a number, or is too large")
  if decimal.has_digits(nearest, mantissa) { return :number(point(nearest)) }

  range = interval.around(nearest)
  if Fraction.read(written) is some(exact) { return :rounded(range, :fraction(Frozen.of(exact))) }

  if nearest == 0.0 { return :rounded(range, :spelling(written)) }
  :rounded(range, :significant_digits(decimal.significant(mantissa)))
}
