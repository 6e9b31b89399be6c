// Finds the whole of the first stop from the cursor.
//
// A search begins just behind the cursor, so it sees only a part of the suspect ground around a
// flat root that's under it or beside it. It may run out of steps before the far end too.
import ./budget
import ./enclosure { enclose, value_at }
import ./expansion
import ./formula { Formula }
import ./interval { Interval, between, point }
import ./search { Direction, Outcome, Search }
import ./verdict { Candidate, judge }
import ./viewport { Axis }

// Steps of a power of two could all land on numbers so round that they hide the rounding.
const growth = 1.9
const halvings = 12

// The outcome of a search that has found a stop.
pub data Extent { searched: Interval, candidate: Candidate, is_simple: Bool }

pub fn Extent.of(outcome: Outcome) -> Extent? {
  candidate = try outcome.candidate
  Extent { searched: outcome.searched, candidate, is_simple: outcome.is_simple }
}

pub fn Extent.outcome(self) -> Outcome {
  Outcome { searched: @searched, candidate: @candidate, is_simple: @is_simple }
}

spec fn Extent.is_true_of(self, formula: Formula) -> Bool {
  @outcome().misses_no_root(formula) and @outcome().is_judged(formula)
}

spec fn Extent.includes(self, other: Extent) -> Bool {
  @searched.covers(other.searched) and @candidate.stretch.covers(other.candidate.stretch)
}

// Takes in the suspect ground on both sides. The cursor is at the anchor of `axis`.
//
// A stop is left as it is if its search went on from an earlier one, whose stop it might take in.
// So is one that doesn't end on both sides, as that of two curves which are the same.
pub fn Extent.widen(edit self, formula: Formula, axis: Axis) {
  proved require @is_true_of(formula)
  claim @is_true_of(formula) and @includes(old self)

  if @is_simple or not @searched.has(axis.anchor) { return }

  low = easy_ground(formula, @candidate.stretch.low, :left, axis) else return
  high = easy_ground(formula, @candidate.stretch.high, :right, axis) else return
  @search_as_far_as(low, formula, :left, axis)
  @search_as_far_as(high, formula, :right, axis)

  // Rounding may hide the sign anywhere short of easy ground, so the look for one goes that far.
  @candidate = search.judge_run(formula, @candidate.stretch, @searched, reach: high - low)
}

// Takes what it suspects on the way into the stop. A simple root is a stop of its own, and so is
// anything beyond easy ground.
fn Extent.search_as_far_as(
  edit self,
  end: F64,
  formula: Formula,
  direction: Direction,
  axis: Axis,
) {
  proved require @is_true_of(formula)
  claim @is_true_of(formula) and @includes(old self)

  // However deep the zoom is, this looks no more finely than if the rest of the way were one dot.
  dot_width = max(axis.dot_width(), (end - direction.far(@searched)).abs())
  loop {
    invariant @is_true_of(formula) and @includes(old self)

    start = direction.far(@searched)
    if @searched.is_point() or not direction.is_before(start, end) { break }

    rest = search.next_root(formula, Search { xs: between(start, end), direction, dot_width })
    own = @candidate.stretch
    gap = between(direction.far(own), rest.clear_until(direction))
    is_apart = rest.candidate is not none and is_easy(formula, gap.middle(), direction, axis)
    if rest.is_simple or is_apart { break }

    @searched = @searched.hull(rest.searched)
    @candidate = judge(formula, own.hull(rest.candidate?.stretch else own))

    // Only a gap is worth another search. One that ran out of steps has had its moment.
    more = rest.candidate else break
    clear = (direction.far(rest.searched) - direction.far(more.stretch)).abs()
    if clear <= search.blur * dot_width { break }
  }
}

// Returns about the nearest place from which a search can go on without suspecting anything, or
// none if there's no such place that the view can move to.
fn easy_ground(formula: Formula, start: F64, direction: Direction, axis: Axis) -> F64? {
  var hard = start, easy = start, distance = search.blur * axis.dot_width()
  loop {
    (hard, easy) = (easy, start + direction.sign * distance)
    if not axis.world().has(easy) { return none }
    if is_easy(formula, easy, direction, axis) { break }
    distance *= growth
  }

  for _ in 0..halvings {
    middle = between(hard, easy).middle()
    if is_easy(formula, middle, direction, axis) { easy = middle } else { hard = middle }
  }

  easy
}

// Whether the search's coarsest segment is clear here, with room to spare.
fn is_easy(formula: Formula, x: F64, direction: Direction, axis: Axis) -> Bool {
  segment = between(x, x + direction.sign * budget.coarsest * axis.dot_width())
  value = value_at(formula, x) else return enclose(formula, segment).ranges().all(is_well_clear)
  is_well_clear(value.plus(expansion.slope_over(formula, segment).times(segment.minus(point(x)))))
}

// Rounding can be several times larger at one x than at the next.
fn is_well_clear(range: Interval) -> Bool { range.abs().low > 8.0 * range.width() }
