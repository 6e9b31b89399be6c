// Takes the cursor from one root or crossing to the next, and remembers where it has been, so that
// it neither stops twice at one place nor passes one.
import ./decimal
import ./extent { Extent }
import ./formula { Formula }
import ./interval { Interval, between }
import ./search { Direction, Outcome, Search }
import ./truth { is_root }
import ./verdict { Candidate }
import ./viewport { Axis }

// What the traced curve may meet: the x axis, or the curve at this place in the file.
pub type Partner = axis | curve(Size)

// The traced curve meets `partner` where `difference` is zero.
pub data Target { partner: Partner, difference: Formula }

pub data Stop { partner: Partner, candidate: Candidate, x: F64 }

pub type Jump = to(Stop) | none_until(F64)

// One key looks about 100 screens ahead, and the next one goes on from there.
const reach_in_dots = 16_384.0

// A root within this much of a dot is under the cursor, and so is found in either direction.
const under_cursor = 1e-6

// A search starts further back than that, since a repeated root's sign is only clear some way off.
const full_run_up = 1e-3

// A search that needn't be made again, since it found nothing or the cursor stopped at what it
// found.
data Searched { outcome: Outcome, dot_width: F64 }

// A trail is only good while nothing else moves the cursor or changes the traced curve.
pub type Trail { direction: Direction = :right, searched: Map<Partner, List<Searched>> = Map() }

pub fn Trail.new() -> Trail { Trail {} }

// Finds the nearest meeting with any of the targets. The cursor is at the anchor of `axis`.
pub fn Trail.jump(edit self, targets: [Target], axis: Axis, direction: Direction) -> Jump {
  require not targets.is_empty()

  // No root is passed, unless this stop or an earlier one reports it.
  claim every target in targets {
    if (old self).is_true_of(target.partner, target.difference) {
      (old self).reports_passed_roots(target.partner, target.difference, result, axis, direction)
    }
  }

  // A stop's verdict is about the partner that it names, and the cursor goes inside its stretch.
  claim if result is :to(stop) {
    stop.candidate.stretch.has(stop.x) and any target in targets {
      target.partner == stop.partner and stop.candidate.is_about(target.difference)
    }
  }

  // The trail learns only what's true, and counts no stop as visited that wasn't.
  claim @learns_from(old self, targets)
  claim @counts_only_visits(old self, result, axis, direction)

  @set_out(axis, direction)
  var outcomes = @look_at_all(targets, axis)
  nearest = nearest_of(outcomes, direction)
  spec first_outcomes = outcomes
  var found = Extent.of(outcomes[nearest])
  jump: Jump = match edit found {
    none => :none_until(outcomes[nearest].clear_until(direction))
    some(stop) => {
      // The cursor lands first, so that it doesn't go back to where the widened stop begins.
      x = landing(stop.candidate.stretch, outcomes, nearest, axis, direction)
      stop.widen(targets[nearest].difference, axis)
      outcomes[nearest] = stop.outcome()
      :to(Stop { partner: targets[nearest].partner, candidate: stop.candidate, x })
    }
  }

  prove every at, target in targets {
    if (old self).is_true_of(target.partner, target.difference) {
      (old self).reports_passed_roots(target.partner, target.difference, jump, axis, direction)
    }
  } by {
    prove @is_true_of(target.partner, target.difference)
    prove @accounts_for_roots(target, first_outcomes[at], axis)
    prove jump.goes_no_further_than(first_outcomes[at], target.partner, axis, direction)
  }

  @record(targets, outcomes, nearest, axis)
  jump
}

spec fn Trail.searches_for(self, partner: Partner) -> [Searched] {
  if @searched.get(partner) is some(searches) { searches } else { [] }
}

spec fn Trail.remembers(self, partner: Partner, done: Searched) -> Bool {
  any kept in @searches_for(partner) { identical(kept, done) }
}

pub spec fn Trail.is_true_of(self, partner: Partner, difference: Formula) -> Bool {
  every done in @searches_for(partner) { done.outcome.misses_no_root(difference) }
}

pub spec fn Trail.learns_from(self, before: Trail, targets: [Target]) -> Bool {
  every partner: Partner {
    every done in @searches_for(partner) {
      before.remembers(partner, done) or any target in targets {
        target.partner == partner and done.outcome.misses_no_root(target.difference)
      }
    }
  }
}

// The stops that count as visited are that of `jump`, at this zoom, and earlier ones that the
// cursor hasn't left and turned back to.
pub spec fn Trail.counts_only_visits(
  self,
  before: Trail,
  jump: Jump,
  axis: Axis,
  direction: Direction,
) -> Bool {
  @direction == direction and every partner: Partner {
    every done in @searches_for(partner) {
      if done.outcome.candidate is some(candidate) {
        is_this_stop = jump is :to(stop)
          and stop.partner == partner
          and identical(stop.candidate, candidate)
          and identical(done.dot_width, axis.dot_width())
        is_this_stop
          or (before.remembers(partner, done)
            and (direction == before.direction or candidate.stretch.has(axis.anchor)))
      }
    }
  }
}

// Each root that `jump` passes, or says isn't there, is in its own stop or in one that was visited.
pub spec fn Trail.reports_passed_roots(
  self,
  partner: Partner,
  difference: Formula,
  jump: Jump,
  axis: Axis,
  direction: Direction,
) -> Bool {
  every x: Interval {
    if is_root(difference, x) and jump.passes(x, axis, direction) {
      (jump is :to(stop) and stop.partner == partner and stop.candidate.stretch.covers(x))
        or any done in @searches_for(partner) {
          done.excuses(x, axis, direction, direction != @direction)
        }
    }
  }
}

spec fn Jump.passes(self, x: Interval, axis: Axis, direction: Direction) -> Bool {
  not direction.is_before(direction.near(x), axis.anchor) and match self {
    :to(stop) =>
      direction.is_before(direction.far(x), stop.x + -1e-6 * direction.sign * axis.dot_width())
    :none_until(end) => direction.is_before(direction.far(x), end)
  }
}

// What it passes comes before anything that this search found, or is in the stop that it goes to.
spec fn Jump.goes_no_further_than(
  self,
  outcome: Outcome,
  partner: Partner,
  axis: Axis,
  direction: Direction,
) -> Bool {
  every x: Interval {
    if @passes(x, axis, direction) {
      direction.is_before(direction.far(x), direction.far(outcome.searched))
        and if outcome.candidate is some(first) and first.stretch.covers(x) {
          self is :to(stop) and stop.partner == partner and stop.candidate.stretch.covers(x)
        }
    }
  }
}

spec fn Searched.found(self, x: Interval) -> Bool {
  @outcome.candidate is some(stop) and stop.stretch.covers(x)
}

// The cursor stopped at `x`, hasn't left and turned back, and no zoom has set the two apart.
spec fn Searched.excuses(
  self,
  x: Interval,
  axis: Axis,
  direction: Direction,
  is_turning: Bool,
) -> Bool {
  is_apart =
    direction.is_before(axis.anchor + 0.0625 * direction.sign * axis.dot_width(), direction.far(x))
  @outcome.candidate is some(stop)
    and stop.stretch.covers(x)
    and (stop.stretch.has(axis.anchor) or not is_turning)
    and not (is_apart and axis.dot_width() < @dot_width)
}

// Every root from the cursor to the end of the search is in its candidate, or was found earlier.
spec fn Trail.accounts_for_roots(self, target: Target, outcome: Outcome, axis: Axis) -> Bool {
  every x: Interval {
    if is_root(target.difference, x)
        and not @direction.is_before(@direction.near(x), axis.anchor)
        and @direction.is_before(@direction.far(x), @direction.far(outcome.searched)) {
      (outcome.candidate is some(stop) and stop.stretch.covers(x))
        or any done in @searches_for(target.partner) { done.found(x) }
    }
  }
}

spec fn Trail.is_next_for(self, target: Target, outcome: Outcome, axis: Axis) -> Bool {
  outcome.misses_no_root(target.difference)
    and outcome.is_judged(target.difference)
    and if @is_true_of(target.partner, target.difference) {
      @accounts_for_roots(target, outcome, axis)
    }
}

// Another curve's meeting may be inside the nearest stretch. The cursor then waits at its start.
fn landing(
  stretch: Interval,
  outcomes: [Outcome],
  nearest: Size,
  axis: Axis,
  direction: Direction,
) -> F64 {
  proved require every outcome in outcomes {
    not direction.is_before(outcome.clear_until(direction), direction.near(stretch))
  }

  claim stretch.has(result)
  claim every at, outcome in outcomes {
    at == nearest
      or not is_behind(
        direction.further(axis.anchor, outcome.clear_until(direction)),
        result,
        axis,
        direction,
      )
  }

  var x = resting_place(stretch, direction, axis.dot_width())
  for at, outcome in outcomes {
    invariant every i in 0..at {
      i == nearest
        or not is_behind(
          direction.further(axis.anchor, outcomes[i].clear_until(direction)),
          x,
          axis,
          direction,
        )
    }

    limit = direction.further(axis.anchor, outcome.clear_until(direction))
    if at != nearest and is_behind(limit, x, axis, direction) {
      proof step_back_is_behind(x, under_cursor, axis, direction)
      proof step_back_is_behind(limit, under_cursor, axis, direction)
      x = limit
    }
  }

  x
}

fn Trail.set_out(edit self, axis: Axis, direction: Direction) {
  claim @direction == direction
  claim every partner: Partner {
    every done in @searches_for(partner) {
      (old self).remembers(partner, done)
        and done.still_counts(axis, direction, direction != old @direction)
    }
  }

  is_turning = direction != @direction
  var kept = Map<Partner, List<Searched>>()
  for partner, searches in @searched {
    kept[partner] = searches.filter(done => done.still_counts(axis, direction, is_turning))
  }

  self = Trail { direction, searched: kept }
}

fn Searched.still_counts(self, axis: Axis, direction: Direction, is_turning: Bool) -> Bool {
  is_left_behind =
    direction.is_before(direction.far(@outcome.searched), along(axis.anchor, -1.0, axis, direction))
  if is_left_behind { return false }

  // After a turn, only the stops right under the cursor count.
  stop = @outcome.candidate else return not is_turning
  if is_turning and not stop.stretch.has(axis.anchor) { return false }

  // After a zoom in, what was one stop may be several.
  is_wide = direction.is_before(
    along(axis.anchor, search.blur, axis, direction),
    direction.far(stop.stretch),
  )
  not (is_wide and axis.dot_width() < @dot_width)
}

// A search that found something other than the stop will have to be made again.
fn Trail.record(edit self, targets: [Target], outcomes: [Outcome], nearest: Size, axis: Axis) {
  claim @adds_to(old self, targets, outcomes, nearest, axis)

  for at, outcome in outcomes {
    invariant @adds_to(old self, targets, outcomes, nearest, axis)

    if at == nearest or outcome.candidate is none {
      @searched.get_or_insert(targets[at].partner, [])
        .push(Searched { outcome, dot_width: axis.dot_width() })
    }
  }
}

spec fn Trail.adds_to(
  self,
  before: Trail,
  targets: [Target],
  outcomes: [Outcome],
  nearest: Int,
  axis: Axis,
) -> Bool {
  every partner: Partner {
    every done in @searches_for(partner) {
      before.remembers(partner, done) or any at in 0..min(targets.size, outcomes.size) {
        targets[at].partner == partner
          and identical(done.outcome, outcomes[at])
          and identical(done.dot_width, axis.dot_width())
          and (at == nearest or done.outcome.candidate is none)
      }
    }
  }
}

// Each search goes only as far as the cursor would after the ones before it.
fn Trail.look_at_all(self, targets: [Target], axis: Axis) -> List<Outcome> {
  claim result.size == targets.size
    and every at, target in targets { @is_next_for(target, result[at], axis) }

  var outcomes = List<Outcome>(), cutoff: F64? = none
  for at, target in targets {
    invariant outcomes.size == at
      and every i in 0..at { @is_next_for(targets[i], outcomes[i], axis) }

    outcome = @look_ahead(target, axis, cutoff)
    x = match outcome.candidate {
      some(candidate) => resting_place(candidate.stretch, @direction, axis.dot_width())
      none => @direction.far(outcome.searched)
    }

    cutoff = @direction.nearer(x, cutoff else x)
    outcomes.push(outcome)
  }

  outcomes
}

fn nearest_of(outcomes: [Outcome], direction: Direction) -> Size {
  claim every outcome in outcomes {
    result < outcomes.size
      and not direction.is_before(
        outcome.clear_until(direction),
        outcomes[result].clear_until(direction),
      )
  }

  var nearest: Size = 0
  for at, outcome in outcomes {
    best = outcomes[nearest].clear_until(direction)
    if direction.is_before(outcome.clear_until(direction), best) { nearest = at }
  }

  nearest
}

// If the run-up has a root of its own, that one is behind the cursor, so this tries without.
fn Trail.look_ahead(self, target: Target, axis: Axis, cutoff: F64?) -> Outcome {
  claim @is_next_for(target, result, axis)

  outcome = @search_after(full_run_up, target, axis, cutoff)
  is_passed = outcome.candidate is some(candidate)
    and is_behind(@direction.far(candidate.stretch), axis.anchor, axis, @direction)
  if is_passed { @search_after(under_cursor, target, axis, cutoff) } else { outcome }
}

// Whether a cursor at `cursor` has left `x` behind, so that it's no longer under the cursor.
fn is_behind(x: F64, cursor: F64, axis: Axis, direction: Direction) -> Bool {
  direction.is_before(x, along(cursor, -under_cursor, axis, direction))
}

fn along(x: F64, dots: F64, axis: Axis, direction: Direction) -> F64 {
  x + dots * direction.sign * axis.dot_width()
}

proof fn step_back_is_behind(x: F64, dots: F64, axis: Axis, direction: Direction) {
  require x == x, 0.0 <= dots <= 1.0

  claim if direction is :right {
    along(x, -dots, axis, direction) <= x
  } else {
    along(x, -dots, axis, direction) >= x
  }

  prove 0.0 < axis.dot_width() < F64.infinity()
  prove -1.0 <= -dots * direction.sign <= 1.0
  prove -axis.dot_width() <= -dots * direction.sign * axis.dot_width() <= axis.dot_width()
}

// Goes on from the end of any earlier searches that lead on from the cursor without a gap.
fn Trail.start_for(self, partner: Partner, run_up: F64, axis: Axis) -> F64 {
  proved require 0.0 <= run_up <= 1.0
  claim result == result
  claim @has_searched(partner, axis.anchor, result)

  proof step_back_is_behind(axis.anchor, run_up, axis, @direction)
  var start = along(axis.anchor, -run_up, axis, @direction)
  searches = @searched.get(partner) else return start
  for done in searches {
    invariant start == start and @has_searched(partner, axis.anchor, start)

    xs = done.outcome.searched
    if not @direction.is_before(@direction.further(start, axis.anchor), @direction.near(xs)) {
      start = @direction.further(start, @direction.far(xs))
    }
  }

  start
}

spec fn Trail.has_searched(self, partner: Partner, from: F64, until: F64) -> Bool {
  every x: Interval {
    if truth.is_spot(x)
        and not @direction.is_before(@direction.near(x), from)
        and @direction.is_before(@direction.near(x), until) {
      any done in @searches_for(partner) {
        done.outcome.searched.covers(x) and not done.outcome.searched.is_point()
      }
    }
  }
}

fn Trail.search_after(self, run_up: F64, target: Target, axis: Axis, cutoff: F64?) -> Outcome {
  proved require 0.0 <= run_up <= 1.0
  claim @is_next_for(target, result, axis)

  start = @start_for(target.partner, run_up, axis)
  end = along(start, reach_in_dots, axis, @direction).clamp(axis.world().low, axis.world().high)
  xs = between(start, @direction.further(start, end))
  search.next_root(target.difference, Search {
    xs,
    direction: @direction,
    dot_width: axis.dot_width(),
    cutoff,
  })
}

// The cursor goes to the roundest number in a stretch, or to the start of a long one.
fn resting_place(stretch: Interval, direction: Direction, dot_width: F64) -> F64 {
  claim stretch.has(result)

  if stretch.width() <= dot_width { return decimal.simplest(stretch) }

  start = direction.near(stretch)
  end = (start + direction.sign * dot_width / 64.0).clamp(stretch.low, stretch.high)
  decimal.simplest(between(start, end))
}
