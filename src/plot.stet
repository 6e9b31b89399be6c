// Decides what's drawn of one formula in each column of dots.
import ./column { Column }
import ./formula { Formula }
import ./interval { Interval }
import ./viewport { Ruler }

// The values to draw in one column, and whether the formula may be undefined there.
pub data Strip { ranges: List<Interval>, is_shaded: Bool }

// Returns a strip for each position of `xs`.
pub fn plot(formula: Formula, xs: Ruler, ys: Ruler) -> List<Strip> {
  // There's an extra column past each edge, so that a strip doesn't change as it scrolls.
  columns = List.filled_by(xs.size + 2, i => column.examine(formula, xs.span_at(i - 1), ys))
  List.filled_by(xs.size, i => strip(columns[i], columns[i + 1], columns[i + 2]))
}

// In one column, the branches on the two sides of a pole would make a single line. So that column
// is left empty, and each branch is drawn in the neighbor on its own side.
fn strip(left: Column, here: Column, right: Column) -> Strip {
  // A column that may divide by zero is empty, and only a defined one is unshaded.
  claim if here is :divided(_, _) { result.ranges.is_empty() }
  claim result.is_shaded == (here is not :defined(_))

  // No other column loses a range.
  claim if here is :defined(own) | :patchy(own) {
    result.ranges.size >= own.size and identical(result.ranges[..own.size], own[..])
  }

  var ranges = match here {
    :defined(own) | :patchy(own) => copy own
    :divided(_, _) => return Strip { ranges: [], is_shaded: true }
  }

  if left is :divided(_, after) { ranges.extend(after) }
  if right is :divided(before, _) { ranges.extend(before) }
  Strip { ranges, is_shaded: here is :patchy(_) }
}

// Returns the positions of the dots to draw, in no order. Some may come twice.
pub fn Strip.dots(self, ys: Ruler) -> List<Int> {
  var dots = List<Int>()
  for range in @ranges {
    bottom = ys.position_of(range.low)
    var top = ys.position_of(range.high)

    // A value on the edge between two dots needs only one of them.
    if top > bottom and range.high == ys.span_at(top).low { top -= 1 }
    for position in max(bottom, 0)..=min(top, ys.size - 1) { dots.push(position) }
  }

  dots
}
