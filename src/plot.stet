// Decides what's drawn of one formula in each column of dots.
import ./column { Column }
import ./enclosure { enclose }
import ./formula { Formula }
import ./interval { Interval, is_covered }
import ./truth { divides_by_zero_at, is_undefined_at, takes }
import ./viewport { Ruler }

// The values to draw in one column, and whether the formula may be undefined there, or too large to
// work out.
pub data Strip { ranges: List<Interval>, is_shaded: Bool }

// Returns a strip for each position of `xs`.
pub fn plot(formula: Formula, xs: Ruler, ys: Ruler) -> List<Strip> {
  claim result.size == xs.size

  // No spike is lost.
  claim every at, here in result {
    every x: Interval, y: Interval {
      if xs.span_at(at).covers(x) and takes(formula, x, y) {
        here.is_shaded or is_covered(y, here.ranges)
      }
    }
  }

  // Each undefined place is shaded, and a column that's known to be unbroken isn't, unless overflow
  // leaves it no bound on the screen.
  claim every at, here in result {
    every x: Interval {
      if xs.span_at(at).covers(x) and is_undefined_at(formula, x) { here.is_shaded }
    }
  }

  claim every at, here in result {
    if enclose(formula, xs.span_at(at)) returns :unbroken(arc)
        and not column.is_unbounded_on(ys, arc.range) {
      not here.is_shaded
    }
  }

  // The curve is never joined across a division by zero.
  claim every at, here in result {
    every x: Interval {
      if xs.span_at(at).covers(x) and divides_by_zero_at(formula, x) { here.ranges.is_empty() }
    }
  }

  // Each branch of a pole is drawn on its own side.
  claim every at, here in result {
    if column.examine(formula, xs.span_at(at - 1), ys) returns left
        and column.examine(formula, xs.span_at(at), ys) returns own
        and column.examine(formula, xs.span_at(at + 1), ys) returns right {
      identical(here.ranges[..], ranges_between(left, own, right))
    }
  }

  // There's an extra column past each edge, so that a strip doesn't change as it scrolls.
  columns = List.filled_by(xs.size + 2, i => column.examine(formula, xs.span_at(i - 1), ys))
  List.filled_by(xs.size, i => strip(columns[i], columns[i + 1], columns[i + 2]))
}

// A column's own ranges, then what's right of a pole on its left, and left of a pole on its right.
spec fn ranges_between(left: Column, here: Column, right: Column) -> [Interval] {
  from_left: [Interval] = if left is :divided(_, after) { after } else { [] }
  from_right: [Interval] = if right is :divided(before, _) { before } else { [] }
  match here {
    :defined(own) | :patchy(own) => own + from_left + from_right
    :divided(_, _) => []
  }
}

// In one column, the branches on the two sides of a pole would make a single line. So that column
// is left empty, and each branch is drawn in the neighbor on its own side.
fn strip(left: Column, here: Column, right: Column) -> Strip {
  claim identical(result.ranges[..], ranges_between(left, here, right))
  claim result.is_shaded == (here is not :defined(_))

  var ranges = match here {
    :defined(own) | :patchy(own) => copy own
    :divided(_, _) => return Strip { ranges: [], is_shaded: true }
  }

  if left is :divided(_, after) { ranges.extend(after) }
  if right is :divided(before, _) { ranges.extend(before) }
  Strip { ranges, is_shaded: here is :patchy(_) }
}

// Returns the positions of the dots to draw, in no order. Some may come twice.
pub fn Strip.dots(self, ys: Ruler) -> List<Int> {
  claim every dot in result { 0 <= dot < ys.size }
  claim if @ranges.is_empty() { result.is_empty() }

  // Every value that's on the screen has its dot.
  claim every range in @ranges {
    every y: F64 {
      if range.has(y) { shows(result, ys, y) }
    }
  }

  var dots = List<Int>()
  for at, range in @ranges {
    // Adding dots takes none away from the ranges that are done.
    invariant every done in @ranges[..at] {
      every y: F64 {
        if done.has(y) { shows(dots, ys, y) }
      }
    }

    bottom = ys.position_of(range.low)
    var top = ys.position_of(range.high)

    // A value on the edge between two dots needs only one of them.
    if top > bottom and range.high == ys.span_at(top).low { top -= 1 }
    prove every y: F64 {
      if range.has(y) { bottom <= ys.position_of(y) <= ys.position_of(range.high) }
    } by {
      viewport.positions_rise(ys, range.low, y)

      // The top is bounded in the same way as the bottom.
      viewport.positions_rise(ys, y, range.high)
    }

    spec before = dots
    for position in max(bottom, 0)..min(top + 1, ys.size) {
      invariant every dot in before { dots.has(dot) }
      invariant every dot in max(bottom, 0)..position { dots.has(dot) }

      dots.push(position)
    }
  }

  dots
}

// A value on the lower edge of its dot may be shown by the dot below.
spec fn shows(dots: [Int], ys: Ruler, y: F64) -> Bool {
  if ys.position_of(y) returns at and 0 <= at < ys.size and ys.span_at(at) returns span {
    dots.has(at) or (y <= span.low and (at == 0 or dots.has(at - 1)))
  }
}
