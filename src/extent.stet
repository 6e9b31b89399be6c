// Finds the whole of the first stop from the cursor.
//
// A search begins just behind the cursor, so it sees only a part of the suspect ground around a
// flat root that's under it or beside it. It may run out of steps before the far end too.
import ./budget
import ./enclosure { enclose, value_at }
import ./expansion
import ./formula { Formula }
import ./interval { Interval, between, point }
import ./search { Direction, Outcome, Search }
import ./verdict { judge }
import ./viewport { Axis }

// Steps of a power of two could all land on numbers so round that they hide the rounding.
const growth = 1.9
const halvings = 12

// The cursor is at the anchor of `axis`. A stop is left as it is if its search went on from an
// earlier one, whose stop it might take in. So is one that doesn't end on both sides, as that of
// two curves which are the same.
pub fn widened(formula: Formula, outcome: Outcome, axis: Axis) -> Outcome {
  proved require outcome.misses_no_root(formula) and outcome.is_judged(formula)
  claim result.misses_no_root(formula) and result.is_judged(formula) and result.includes(outcome)

  found = outcome.candidate else return outcome
  if outcome.is_simple or not outcome.searched.has(axis.anchor) { return outcome }

  low = easy_ground(formula, found.stretch.low, :left, axis) else return outcome
  high = easy_ground(formula, found.stretch.high, :right, axis) else return outcome
  whole = extended(formula, extended(formula, outcome, low, :left, axis), high, :right, axis)

  // Rounding may hide the sign anywhere short of easy ground.
  run = (whole.candidate else panic("a stop is only made wider")).stretch
  candidate = search.judge_run(formula, run, whole.searched, (high - low) / search.blur)
  Outcome { searched: whole.searched, candidate }
}

// Searches on as far as `end`, and takes what it suspects into the stop. A simple root is a stop of
// its own, and so is anything beyond easy ground.
fn extended(
  formula: Formula,
  outcome: Outcome,
  end: F64,
  direction: Direction,
  axis: Axis,
) -> Outcome {
  proved require outcome.misses_no_root(formula) and outcome.is_judged(formula)
  claim result.misses_no_root(formula) and result.is_judged(formula) and result.includes(outcome)

  // However deep the zoom is, this looks no more finely than if the rest of the way were one dot.
  dot_width = max(axis.dot_width(), (end - direction.far(outcome.searched)).abs())
  var whole = outcome
  loop {
    invariant whole.misses_no_root(formula) and whole.is_judged(formula) and whole.includes(outcome)

    start = direction.far(whole.searched)
    own = whole.candidate else break
    if whole.searched.is_point() or not direction.is_before(start, end) { break }

    rest = search.next_root(formula, Search { xs: between(start, end), direction, dot_width })
    gap = between(direction.far(own.stretch), rest.clear_until(direction))
    is_apart = rest.candidate is not none and is_easy(formula, gap.middle(), direction, axis)
    if rest.is_simple or is_apart { break }

    run = own.stretch.hull(rest.candidate?.stretch else own.stretch)
    whole = Outcome { searched: whole.searched.hull(rest.searched), candidate: judge(formula, run) }

    // Only a gap is worth another search. One that ran out of steps has had its moment.
    more = rest.candidate else break
    clear = (direction.far(rest.searched) - direction.far(more.stretch)).abs()
    if clear <= search.blur * dot_width { break }
  }

  whole
}

// Returns about the nearest place from which a search can go on without suspecting anything, or
// none if there's no such place that the view can move to.
fn easy_ground(formula: Formula, start: F64, direction: Direction, axis: Axis) -> F64? {
  var hard = start, easy = start, distance = search.blur * axis.dot_width()
  loop {
    (hard, easy) = (easy, start + direction.sign * distance)
    if not axis.world().has(easy) { return none }
    if is_easy(formula, easy, direction, axis) { break }
    distance *= growth
  }

  for _ in 0..halvings {
    middle = between(hard, easy).middle()
    if is_easy(formula, middle, direction, axis) { easy = middle } else { hard = middle }
  }

  easy
}

// Whether the search's coarsest piece is clear here, with room to spare.
fn is_easy(formula: Formula, x: F64, direction: Direction, axis: Axis) -> Bool {
  piece = between(x, x + direction.sign * budget.coarsest * axis.dot_width())
  value = value_at(formula, x) else return enclose(formula, piece).ranges().all(is_well_clear)
  is_well_clear(value.plus(expansion.slope_over(formula, piece).times(piece.minus(point(x)))))
}

// Rounding can be several times larger at one x than at the next.
fn is_well_clear(range: Interval) -> Bool { range.abs().low > 8.0 * range.width() }
