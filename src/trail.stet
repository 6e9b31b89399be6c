// Takes the cursor from one root or crossing to the next, and remembers where it has been, so that
// it neither stops twice at one place nor passes one.
import ./decimal
import ./formula { Formula }
import ./interval { Interval, between }
import ./search { Direction, Outcome, Search }
import ./verdict { Candidate }
import ./viewport { Axis }

// What the traced curve may meet: the x axis, or the curve at this place in the file.
pub type Partner = axis | curve(Size)

// The traced curve meets `partner` where `difference` is zero.
pub data Target { partner: Partner, difference: Formula }

pub data Stop { partner: Partner, candidate: Candidate, x: F64 }

pub type Jump = to(Stop) | none_until(F64)

// One key looks about 100 screens ahead, and the next one goes on from there.
const reach_in_dots = 16_384.0

// A root within this much of a dot is under the cursor, and so is found in either direction.
const under_cursor = 1e-6

// A search starts further back than that, since a repeated root's sign is only clear some way off.
const full_run_up = 1e-3

// A search that needn't be made again, since it found nothing or the cursor stopped at what it
// found.
data Searched { outcome: Outcome, dot_width: F64 }

// A trail is only good while nothing else moves the cursor or changes the traced curve.
pub type Trail { direction: Direction = :right, searched: Map<Partner, List<Searched>> = Map() }

pub fn Trail.new() -> Trail { Trail {} }

// Finds the nearest meeting with any of the targets. The cursor is at the anchor of `axis`.
pub fn Trail.jump(edit self, targets: [Target], axis: Axis, direction: Direction) -> Jump {
  require not targets.is_empty()

  @set_out(axis, direction)
  outcomes = @look_at_all(targets, axis)
  nearest = nearest_of(outcomes, direction)
  for at, outcome in outcomes {
    if at == nearest or outcome.candidate is none { @record(targets[at].partner, outcome, axis) }
  }

  candidate =
    outcomes[nearest].candidate else return :none_until(outcomes[nearest].clear_until(direction))

  // Another curve's meeting may be inside this one's stretch. The cursor then waits at its start.
  var x = resting_place(candidate.stretch, direction, axis.dot_width())
  for at, outcome in outcomes {
    limit = direction.further(axis.anchor, outcome.clear_until(direction))
    if at != nearest and is_behind(limit, x, axis, direction) { x = limit }
  }

  :to(Stop { partner: targets[nearest].partner, candidate, x })
}

fn Trail.set_out(edit self, axis: Axis, direction: Direction) {
  is_turning = direction != @direction
  var kept = Map<Partner, List<Searched>>()
  for partner, searches in @searched {
    kept[partner] = searches.filter(done => done.still_counts(axis, direction, is_turning))
  }

  self = Trail { direction, searched: kept }
}

fn Searched.still_counts(self, axis: Axis, direction: Direction, is_turning: Bool) -> Bool {
  is_left_behind =
    direction.is_before(direction.far(@outcome.searched), along(axis.anchor, -1.0, axis, direction))
  if is_left_behind { return false }

  // After a turn, only the stops right under the cursor count.
  stop = @outcome.candidate else return not is_turning
  if is_turning and not stop.stretch.has(axis.anchor) { return false }

  // After a zoom in, what was one stop may be several.
  is_wide = direction.is_before(
    along(axis.anchor, search.blur, axis, direction),
    direction.far(stop.stretch),
  )
  not (is_wide and axis.dot_width() < @dot_width)
}

fn Trail.record(edit self, partner: Partner, outcome: Outcome, axis: Axis) {
  @searched.get_or_insert(partner, []).push(Searched { outcome, dot_width: axis.dot_width() })
}

// Each search goes only as far as the cursor would after the ones before it.
fn Trail.look_at_all(self, targets: [Target], axis: Axis) -> List<Outcome> {
  var outcomes = List<Outcome>(), cutoff: F64? = none
  for target in targets {
    outcome = @look_ahead(target, axis, cutoff)
    x = match outcome.candidate {
      some(candidate) => resting_place(candidate.stretch, @direction, axis.dot_width())
      none => @direction.far(outcome.searched)
    }

    cutoff = @direction.nearer(x, cutoff else x)
    outcomes.push(outcome)
  }

  outcomes
}

fn nearest_of(outcomes: [Outcome], direction: Direction) -> Size {
  var nearest: Size = 0
  for at, outcome in outcomes {
    best = outcomes[nearest].clear_until(direction)
    if direction.is_before(outcome.clear_until(direction), best) { nearest = at }
  }

  nearest
}

// If the run-up has a root of its own, that one is behind the cursor, so this tries without.
fn Trail.look_ahead(self, target: Target, axis: Axis, cutoff: F64?) -> Outcome {
  outcome = @search_after(full_run_up, target, axis, cutoff)
  is_passed = outcome.candidate is some(candidate)
    and is_behind(@direction.far(candidate.stretch), axis.anchor, axis, @direction)
  if is_passed { @search_after(under_cursor, target, axis, cutoff) } else { outcome }
}

// Whether a cursor at `cursor` has left `x` behind, so that it's no longer under the cursor.
fn is_behind(x: F64, cursor: F64, axis: Axis, direction: Direction) -> Bool {
  direction.is_before(x, along(cursor, -under_cursor, axis, direction))
}

fn along(x: F64, dots: F64, axis: Axis, direction: Direction) -> F64 {
  x + dots * direction.sign * axis.dot_width()
}

// Goes on from the end of any earlier searches that lead on from the cursor without a gap.
fn Trail.start_for(self, partner: Partner, run_up: F64, axis: Axis) -> F64 {
  var start = along(axis.anchor, -run_up, axis, @direction)
  searches = @searched.get(partner) else return start
  for done in searches {
    xs = done.outcome.searched
    if not @direction.is_before(@direction.further(start, axis.anchor), @direction.near(xs)) {
      start = @direction.further(start, @direction.far(xs))
    }
  }

  start
}

fn Trail.search_after(self, run_up: F64, target: Target, axis: Axis, cutoff: F64?) -> Outcome {
  start = @start_for(target.partner, run_up, axis)
  end = along(start, reach_in_dots, axis, @direction).clamp(axis.world().low, axis.world().high)
  xs = between(start, @direction.further(start, end))
  search.next_root(target.difference, Search {
    xs,
    direction: @direction,
    dot_width: axis.dot_width(),
    cutoff,
  })
}

// The cursor goes to the roundest number in a stretch, or to the start of a long one.
fn resting_place(stretch: Interval, direction: Direction, dot_width: F64) -> F64 {
  if stretch.width() <= dot_width { return decimal.simplest(stretch) }

  start = direction.near(stretch)
  decimal.simplest(between(start, start + direction.sign * dot_width / 64.0))
}
