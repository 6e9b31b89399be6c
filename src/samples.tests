// Random formulas and views, and an evaluator to judge them by, which shares no arithmetic with the
// program.
import random { Rng }
import ./formula { Formula, Piece }
import ./functions { Function }
import ./interval { Interval, point }
import ./operators { Operator }
import ./real { Real, one }
import ./region { Cut, Region, Span }
import ./viewport { Axis, Viewport }

pub fn random_formula(edit rng: Rng, depth: Int) -> Formula {
  if depth <= 0 or rng.chance(0.15) {
    return if rng.chance(0.6) { :x } else { :number(point(F64(rng.between(-8, 8)) / 2.0)) }
  }

  inner = random_formula(edit rng, depth - 1)
  match rng.below(11) {
    0 => :negate(inner)
    1..=3 => :call(Function.all[rng.below(Function.all.size)], inner)
    4 => :combine(:power, inner, :number(point(F64(rng.between(-2, 4)))))
    5 => {
      cut = Cut(F64(rng.between(-8, 8)) / [2.0, 16.0][rng.below(2)], is_after: rng.chance(0.5))
      other: Formula = if rng.chance(0.2) {
        :undefined
      } else {
        random_formula(edit rng, depth - 1)
      }

      if rng.chance(0.5) { in_two(inner, cut, other) } else { in_two(other, cut, inner) }
    }
    else => {
      operator = Operator.all[rng.below(Operator.all.size)]
      :combine(operator, inner, random_formula(edit rng, depth - 1))
    }
  }
}

fn in_two(left: Formula, cut: Cut, right: Formula) -> Formula {
  :pieces([
    Piece(Region { spans: [Span { end: cut }] }, left),
    Piece(Region { spans: [Span { start: cut }] }, right),
  ])
}

// Takes apart what `in_two` made. The reference knows no other pieces.
fn halves(pieces: [Piece]) -> (Formula, Cut, Formula) {
  [left, right] = pieces else panic("a sample has two pieces")
  (left.formula, left.region.spans[0].end else panic("the first piece ends"), right.formula)
}

// Returns a formula that's the same between `low` and `high`, where it's among random other pieces.
pub fn among_pieces(edit rng: Rng, formula: Formula, low: F64, high: F64) -> Formula {
  inner: Formula = match formula {
    :negate(part) => :negate(among_pieces(edit rng, part, low, high))
    :call(function, part) => :call(function, among_pieces(edit rng, part, low, high))
    :combine(operator, a, b) =>
      :combine(operator, among_pieces(edit rng, a, low, high), among_pieces(edit rng, b, low, high))
    else => formula
  }

  match rng.below(6) {
    0 => in_two(random_formula(edit rng, 2), Cut(low, is_after: rng.chance(0.5)), inner)
    1 => in_two(inner, Cut(high, is_after: rng.chance(0.5)), random_formula(edit rng, 2))
    else => inner
  }
}

pub data Scene { formula: Formula, view: Viewport }

// Returns a formula, and a view at any zoom and any distance from the origin that has its curve in
// the middle.
pub fn random_scene(edit rng: Rng, depth: Int) -> Scene {
  var formula = random_formula(edit rng, depth)
  x = random_axis(edit rng)
  if rng.chance(0.6) { formula = moved_to(formula, x.anchor, x.dot_width()) }

  height = if evaluate(formula, x.anchor) is :value(y) {
    y.float().clamp(-1e200, 1e200)
  } else {
    0.0
  }

  Scene { formula, view: Viewport { x, y: axis_at(height, -3 - rng.below(2) * rng.below(50)) } }
}

pub fn random_axis(edit rng: Rng) -> Axis {
  if rng.chance(0.3) {
    return axis_at(F64(rng.between(-8, 8)) / 2.0, rng.between(-50, 0))
  }

  level = if rng.chance(0.8) { rng.between(-50, 20) } else { rng.between(-900, 900) }
  axis_at(rng.normal().ldexp(level + rng.below(47)), level)
}

// Centers on `anchor`, as near to this level as can be shown there.
fn axis_at(anchor: F64, level: Int) -> Axis {
  view = Viewport {}.zoomed(Axis.new().level - level, 0) else panic("{anchor} can't be shown")
  var axis = view.x
  if not axis.move_anchor(anchor) { return axis_at(anchor, level + 1) }

  axis.center_on_anchor()
  axis
}

// Returns a formula that does around `origin`, at this zoom, what this one does in the first view.
pub fn moved_to(formula: Formula, origin: F64, dot_width: F64) -> Formula {
  match formula {
    :x => {
      offset: Formula = :combine(:subtract, :x, :number(point(origin)))
      :combine(:divide, offset, :number(point(8.0 * dot_width)))
    }
    :number(_) | :rounded(_, _) | :undefined => formula
    :negate(inner) => :negate(moved_to(inner, origin, dot_width))
    :call(function, inner) => :call(function, moved_to(inner, origin, dot_width))
    :combine(operator, a, b) =>
      :combine(operator, moved_to(a, origin, dot_width), moved_to(b, origin, dot_width))
    :pieces(pieces) => {
      (left, cut, right) = halves(pieces)
      moved = Cut(origin + cut.value.low * 8.0 * dot_width, cut.is_after)
      in_two(moved_to(left, origin, dot_width), moved, moved_to(right, origin, dot_width))
    }
  }
}

// `unsure` is for a step along the way that's too close to the edge of its domain to tell.
pub type Truth = value(Real) | undefined | unsure

pub fn may_hold(range: Interval, value: Real) -> Bool {
  value.may_be_between(range.low, range.high)
}

pub fn evaluate(formula: Formula, x: F64) -> Truth {
  match formula {
    :x => :value(Real(x))
    :number(range) | :rounded(range, _) => :value(Real(range.middle()))
    :negate(inner) => evaluate(:combine(:subtract, :number(point(0.0)), inner), x)
    :call(function, inner) => {
      argument = evaluate(inner, x)
      if argument is :value(a) { apply(function, a) } else { argument }
    }
    :combine(operator, left, right) => match (evaluate(left, x), evaluate(right, x)) {
      (:value(a), :value(b)) => operate(operator, a, b)
      (:undefined, _) | (_, :undefined) => :undefined
      else => :unsure
    }
    :pieces(pieces) => {
      (left, cut, right) = halves(pieces)
      is_left = if cut.is_after { x <= cut.value.low } else { x < cut.value.low }
      evaluate(if is_left { left } else { right }, x)
    }
    :undefined => :undefined
  }
}

fn apply(function: Function, a: Real) -> Truth {
  :value(match function {
    :sin => a.wave().0
    :cos => a.wave().1
    :tan => {
      (sine, cosine) = a.wave()
      return operate(:divide, sine, cosine)
    }
    :asin | :acos => {
      other_side = apply(:sqrt, one.minus(a.times(a)))
      :value(side) = other_side else return other_side
      angle = a.over(one.plus(side)).atan().times(Real(2.0))
      if function is :asin { angle } else { real.pi.over(Real(2.0)).minus(angle) }
    }
    :atan => a.atan()
    :exp => a.exp()
    :ln | :log => {
      if (a.sign() else return :unsure) <= 0 { return :undefined }
      if function is :ln { a.ln() } else { a.ln().over(Real(10.0).ln()) }
    }
    :sqrt => {
      if (a.sign() else return :unsure) < 0 { return :undefined }
      a.root(2.0)
    }
    :cbrt => a.abs().root(3.0).times(sign_of(a))
    :abs => a.abs()
    :floor => a.floor()
    :ceil => a.negated().floor().negated()
    :sign => sign_of(a)
  })
}

fn sign_of(a: Real) -> Real { a.sign().map(sign => Real(F64(sign))) else real.unknown }

fn operate(operator: Operator, a: Real, b: Real) -> Truth {
  match operator {
    :add => :value(a.plus(b))
    :subtract => :value(a.minus(b))
    :multiply => :value(a.times(b))
    :divide => if (b.sign() else return :unsure) == 0 { :undefined } else { :value(a.over(b)) }
    :power => power(a, b)
  }
}

// A negative number has only whole powers, and anything to the power 0 is 1.
fn power(base: Real, exponent: Real) -> Truth {
  if exponent.sign() == 0 { return :value(one) }

  sign = base.sign() else return :unsure
  if sign == 0 {
    return if (exponent.sign() else return :unsure) > 0 { :value(base) } else { :undefined }
  }

  size = base.abs().ln().times(exponent).exp()
  if sign > 0 { return :value(size) }
  if (exponent.minus(exponent.floor()).sign() else return :unsure) != 0 { return :undefined }

  half = exponent.times(Real(0.5))
  :value(if half.minus(half.floor()).sign() == 0 { size } else { size.negated() })
}
