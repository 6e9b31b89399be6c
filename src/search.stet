// Finds the next place where a formula may be zero.
//
// The way ahead is cut into segments, which are taken in order. A segment is passed only when it's
// certain to have no root, so the search may stop where there's none, but can't miss one.
import ./budget { Budget, finest }
import ./enclosure { Enclosure, enclose, value_at }
import ./expansion
import ./formula { Formula }
import ./interval { Interval, between, point }
import ./truth { is_root }
import ./verdict { Candidate, judge, sign_at }

pub table Direction | sign: F64 {
  left              | -1.0
  right             | 1.0
}

// The end that a search comes to first.
pub fn Direction.near(self, xs: Interval) -> F64 {
  if self is :right { xs.low } else { xs.high }
}

pub fn Direction.far(self, xs: Interval) -> F64 {
  if self is :right { xs.high } else { xs.low }
}

pub fn Direction.is_before(self, a: F64, b: F64) -> Bool {
  if self is :right { a < b } else { b < a }
}

pub fn Direction.nearer(self, a: F64, b: F64) -> F64 {
  if @is_before(b, a) { b } else { a }
}

pub fn Direction.further(self, a: F64, b: F64) -> F64 {
  if @is_before(a, b) { b } else { a }
}

pub data Search {
  xs: Interval,
  direction: Direction,
  dot_width: F64,       // The zoom sets how finely the search looks.
  cutoff: F64? = none,  // A candidate that would start after this isn't wanted.
}

// `searched` goes from the start of the search to where it stopped. It has no root outside the
// candidate, unless it's a single point, which means that the search got nowhere. `is_simple`
// means that the candidate is known to be exactly one root.
pub data Outcome { searched: Interval, candidate: Candidate?, is_simple: Bool = false }

pub spec fn Outcome.misses_no_root(self, formula: Formula) -> Bool {
  every x: Interval {
    if is_root(formula, x) and @searched.covers(x) and not @searched.is_point() {
      @candidate is some(found) and found.stretch.covers(x)
    }
  }
}

pub spec fn Outcome.is_judged(self, formula: Formula) -> Bool {
  if @candidate is some(found) { found.is_about(formula) and @searched.covers(found.stretch) }
}

// There's no root before this.
pub fn Outcome.clear_until(self, direction: Direction) -> F64 {
  if @candidate is some(found) { direction.near(found.stretch) } else { direction.far(@searched) }
}

// Segments are cut off center, so that a root at a round number doesn't land on a cut.
const cut = 0.4871

// Rounding scatters suspect segments around a repeated root. Those within this much of a dot of
// each other are one candidate.
pub const blur = 1.0 / 16.0

type Finding =
  | clear     // It has no root.
  | one_root  // It has exactly one.
  | suspect   // It may have some, and cutting it further wouldn't help.
  | parts(Interval, Interval)

pub fn next_root(formula: Formula, search: Search) -> Outcome {
  claim search.direction.near(result.searched) == search.direction.near(search.xs)
  claim result.misses_no_root(formula)
  claim result.is_judged(formula)

  Search { direction, dot_width, .. } = search

  // A search of one point can't get past what it finds, so the next one would find it again.
  var ahead: List<Interval> = if search.xs.is_point() { [] } else { [search.xs] }
  var suspects: Interval? = none
  start = direction.near(search.xs)
  var reached = start, budget = Budget(start, dot_width)
  loop {
    invariant start == start and reached == reached and not direction.is_before(reached, start)
    invariant leads_on(ahead, reached, direction)
    invariant if suspects is some(run) { lies_between(run, start, reached) }
    invariant every x: Interval {
      if is_root(formula, x) and lies_between(x, start, reached) and start != reached {
        suspects is some(run) and run.covers(x)
      }
    }

    segment = ahead.pop() else break
    if not budget.take_step(formula.size_in(segment)) { break }

    if suspects is some(run) {
      if (reached - direction.far(run)).abs() > blur * dot_width { break }
    } else if search.cutoff is some(cutoff) and direction.is_before(cutoff, reached) {
      break
    } else {
      budget.note_progress(reached)
    }

    match inspect(formula, segment, edit budget) {
      :clear => reached = direction.far(segment)
      :suspect =>
        (suspects, reached) = (segment.hull(suspects else segment), direction.far(segment))
      :one_root if suspects is not none => break
      :one_root => return Outcome {
        searched: between(start, direction.far(segment)),
        candidate: pin_down(formula, segment),
        is_simple: true,
      }
      :parts(left, right) =>
        ahead.extend(if direction is :right { [right, left] } else { [left, right] })
    }
  }

  searched = between(start, reached)
  candidate = suspects.map(run => judge_run(formula, run, searched, reach: blur * dot_width))
  Outcome { searched, candidate }
}

// Rounding may hide the sign a little way past the last suspect segment, as it does for sin(x) - x.
// The candidate then takes in the clear ground around it, up to `reach` on each side.
pub fn judge_run(formula: Formula, run: Interval, searched: Interval, reach: F64) -> Candidate {
  proved require searched.covers(run)
  claim result.is_about(formula) and result.stretch.covers(run) and searched.covers(result.stretch)

  narrowest = judge(formula, run)
  if narrowest.verdict is not :possible(:unclear_sign | :too_large) { return narrowest }

  low = nearest_with_sign(formula, run.low, searched.low, reach)
  high = nearest_with_sign(formula, run.high, searched.high, reach)
  judge(formula, between(low, high))
}

// A look for a sign starts this much of its reach away. In a search, that's as fine as it cuts.
const first_share = finest / blur

// Looks from `start` toward `limit` for a place where the sign is certain. Returns `start` if
// there's none within `reach`.
fn nearest_with_sign(formula: Formula, start: F64, limit: F64, reach: F64) -> F64 {
  proved require start <= limit or limit <= start
  claim start <= result <= limit or limit <= result <= start

  var x = start, share = first_share
  while sign_at(formula, x) is none {
    if share > 1.0 { return start }
    further = start + (limit - start).sign() * share * reach
    x = if between(start, limit).has(further) { further } else { limit }
    share *= 2.0
  }

  x
}

spec fn lies_between(x: Interval, a: F64, b: F64) -> Bool {
  (a <= x.low and x.high <= b) or (b <= x.low and x.high <= a)
}

// From the top of the stack down, the segments follow on from `from` without a gap.
spec fn leads_on(stack: [Interval], from: F64, direction: Direction) -> Bool {
  (stack.size == 0 or direction.near(stack[stack.size - 1]) == from)
    and every i in 1..stack.size { direction.near(stack[i - 1]) == direction.far(stack[i]) }
}

fn inspect(formula: Formula, segment: Interval, edit budget: Budget) -> Finding {
  claim if result is :clear {
    every x: Interval { not (segment.covers(x) and is_root(formula, x)) }
  }

  claim if result is :one_root {
    truth.is_monotonic(formula, segment)
      and truth.has_sign(formula, segment.low)
      and truth.has_sign(formula, segment.high)
  }

  claim if result is :parts(left, right) {
    left.low == segment.low and left.high == right.low and right.high == segment.high
  }

  found = enclose(formula, segment)
  if not found.may_be_zero() or is_never_zero(formula, segment) { return :clear }

  if found is :unbroken(arc) {
    if arc.range.is_point() { return :suspect }

    var slope = arc.slope
    if budget.can_expand() and slope.has(0.0) {
      slope = expansion.slope_over(formula, segment)
      budget.note_expansion(has_helped: not slope.has(0.0))
    }

    // A curve that only rises or only falls is settled by its ends.
    if not slope.has(0.0)
        and sign_at(formula, segment.low) is some(first)
        and sign_at(formula, segment.high) is some(last) {
      return if first == last { :clear } else { :one_root }
    }
  }

  (left, right) = segment.split_at(segment.at(cut)) else return :suspect
  is_lost_in_rounding = segment.width() <= budget.dot_width
    and [segment.low, left.high, segment.high].all(x => enclose(formula, point(x)).may_be_zero())
  if segment.width() <= budget.min_width() or is_lost_in_rounding {
    :suspect
  } else {
    :parts(left, right)
  }
}

// Sees what a range can't, where a value such as exp(-x^2) is too small for a float.
fn is_never_zero(formula: Formula, xs: Interval) -> Bool {
  claim if result {
    every x: Interval { not (xs.covers(x) and truth.may_vanish(formula, x)) }
  }

  match formula {
    :call(:exp, _) => true
    :negate(inner) | :call(:sqrt | :cbrt | :abs, inner) => is_never_zero(inner, xs)
    :combine(:divide | :power, first, _) => is_never_zero(first, xs)
    :combine(:multiply, a, b) => is_never_zero(a, xs) and is_never_zero(b, xs)
    :pieces(pieces) =>
      pieces.all(piece => not piece.region.may_meet(xs) or is_never_zero(piece.formula, xs))
    else => not enclose(formula, xs).may_be_zero()
  }
}

// Shrinks a segment that has exactly one root, as far as the signs are certain.
fn pin_down(formula: Formula, segment: Interval) -> Candidate {
  proved require truth.is_monotonic(formula, segment)
    and truth.has_sign(formula, segment.low)
    and truth.has_sign(formula, segment.high)
  claim result.is_about(formula) and segment.covers(result.stretch)
  claim every x: Interval {
    if segment.covers(x) and is_root(formula, x) { result.stretch.covers(x) }
  }

  low = last_with_same_sign(formula, segment.low, segment.high)
  high = last_with_same_sign(formula, segment.high, low)

  // Each part that's cut off has the same sign at both ends, and so has no root.
  prove every x: Interval {
    if segment.covers(x) and is_root(formula, x) { low < x.high }
  }

  prove every x: Interval {
    if segment.covers(x) and is_root(formula, x) { x.low < high }
  }

  judge(formula, between(low, high))
}

fn last_with_same_sign(formula: Formula, start: F64, end: F64) -> F64 {
  claim start <= result <= end or end <= result <= start
  claim if truth.has_sign(formula, start) { truth.has_same_sign(formula, start, result) }

  sign = sign_at(formula, start)
  var same = start, other = end
  loop {
    invariant if end == end {
      start <= same <= other <= end or end <= other <= same <= start
    }

    invariant (other == other) == (end == end)

    middle = between(same, other).middle()
    if middle == same or middle == other { return same }
    if sign_at(formula, middle) == sign { same = middle } else { other = middle }
  }
}
