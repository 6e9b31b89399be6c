// Reads a formula in pieces, such as {x < 1: x^2, 1 <= x < 3: 2 - x, -1}.
//
// A bound has no x, so it's worked out here, once. Each piece is given the region that the earlier
// pieces and any outer braces leave to it.
import scan { Scanner }
import ./enclosure { enclose }
import ./formula { Formula, Piece, Scope, parse_sum }
import ./interval { all_reals, point }
import ./region { Cut, Region, Span }
import ./whole

data Braces {
  pieces: List<Piece> = [],
  rest: Region,          // The next piece is reached here.
  gaps: Region? = none,  // A bound that may have no value is reached here.
}

// Reads what follows an opening brace.
pub fn parse(edit input: Scanner, scope: Scope) -> Formula {
  var braces = Braces { rest: scope.region }
  loop {
    braces.read_piece(edit input, scope)
    if input.eat_token("}") { break }
    if not input.eat_token(",") { fail input.error("expected , or }") }
  }

  braces.add(braces.gaps else braces.rest, :undefined)
  if braces.pieces is [only] { only.formula } else { :pieces(braces.pieces) }
}

fn Braces.add(edit self, region: Region, take formula: Formula) {
  if not region.spans.is_empty() { @pieces.push(Piece(region, formula)) }
}

fn Braces.read_piece(edit self, edit input: Scanner, scope: Scope) {
  first = read_operand(edit input, Scope { ..scope, region: @rest })
  comparison = eat_comparison(edit input) else {
    if input.skip_to_token() == ',' {
      fail input.error("only the last piece can do without a condition")
    }

    if input.skip_to_token() != '}' { fail input.error("expected <, <=, >, >= or }") }
    @add(replace(edit @rest, Region.nowhere()), take first.formula)
    return
  }

  condition = @read_condition(edit input, first, comparison, scope)
  if not input.eat_token(":") { fail input.error("expected :") }

  region = @rest.inside(condition)
  @add(region, parse_sum(edit input, Scope { ..scope, region }))
  @rest = @rest.outside(condition)
}

// Reads what follows the first comparison.
fn Braces.read_condition(
  edit self,
  edit input: Scanner,
  first: Operand,
  comparison: Comparison,
  scope: Scope,
) -> Span {
  if first.is_x() {
    bound = read_operand(edit input, scope).as_bound(input)
    return if comparison.is_less {
      Span { end: @reach(bound, is_after: comparison.is_closed) }
    } else {
      Span { start: @reach(bound, is_after: not comparison.is_closed) }
    }
  }

  low = first.as_bound(input)
  if not comparison.is_less { fail input.error_at(first.start, form_of_condition) }

  middle = read_operand(edit input, scope)
  if not middle.is_x() { fail input.error_at(middle.start, form_of_condition) }

  end = input.offset()
  some(Comparison { is_less: true, is_closed }) =
    eat_comparison(edit input) else fail input.error_at(end, form_of_condition)
  high = read_operand(edit input, scope).as_bound(input)
  Span {
    start: @reach(low, is_after: not comparison.is_closed),
    end: @reach(high, is_after: is_closed),
  }
}

const form_of_condition = "a condition is like x < 1, x >= 2 or 0 <= x < 3"

// Works out a bound. If it has no value, then nor has any x that's still left.
fn Braces.reach(edit self, bound: Formula, is_after: Bool) -> Cut {
  found = enclose(bound, point(0.0))
  if found.may_be_undefined() and @gaps is none { @gaps = @rest }
  if found.is_nowhere_defined() { @rest = Region.nowhere() }

  ranges = found.ranges()
  var value = ranges.first() else all_reals
  for range in ranges { value = value.hull(range) }
  Cut { bound: Frozen.of(bound), value, is_after }
}

// It's closed if it allows the two sides to be equal.
data Comparison { is_less: Bool, is_closed: Bool }

fn eat_comparison(edit input: Scanner) -> Comparison? {
  if input.eat_token("≤") { return Comparison { is_less: true, is_closed: true } }
  if input.eat_token("≥") { return Comparison { is_less: false, is_closed: true } }
  if input.eat_token("<") {
    return Comparison { is_less: true, is_closed: input.eat("=") }
  }

  if input.eat_token(">") {
    return Comparison { is_less: false, is_closed: input.eat("=") }
  }

  none
}

// A formula, with where and how it was written.
data Operand { formula: Formula, start: Size, text: Text }

fn read_operand(edit input: Scanner, scope: Scope) -> Operand {
  _ = input.skip_to_token()
  start = input.offset()
  formula = parse_sum(edit input, scope)
  Operand { formula, start, text: input.text_since(start) }
}

fn Operand.is_x(self) -> Bool { @text.trim() == "x" }

fn Operand.as_bound(self, input: Scanner) -> Formula {
  if [formula.find_x(@text), @text.find('{')].filter_map(at => at).min() is some(at) {
    fail input.error_at(@start + at, "a bound can't have x or braces")
  }

  whole.written_in(@formula)
}
