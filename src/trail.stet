// Takes the cursor from one root or crossing to the next, and remembers where it has been, so that
// it neither stops twice at one place nor passes one.
import ./decimal
import ./formula { Formula }
import ./interval { Interval, between }
import ./search { Direction, Find, Outcome, Search }
import ./verdict { Candidate }
import ./viewport { Axis }

// What the traced curve may meet: the x axis, or the curve at this place in the file.
pub type Partner = axis | curve(Size)

// The traced curve meets `partner` where `difference` is zero.
pub data Target { partner: Partner, difference: Formula }

pub data Stop { partner: Partner, candidate: Candidate, x: F64 }

pub type Jump = to(Stop) | none_until(F64)

// One key looks about 100 screens ahead, and the next one goes on from there.
const reach_in_dots = 16_384.0

// A root within this much of a dot is under the cursor, and so is found in either direction.
const under_cursor = 1e-6

// A search starts further back than that, since a repeated root's sign is only clear some way off.
const full_run_up = 1e-3

// A trail is only good while nothing else moves the cursor or changes the traced curve.
pub type Trail {
  direction: Direction = :right,
  reached: Map<Partner, F64> = Map(),  // How far each has been searched in that direction.
  last_stops: Map<Partner, Find> = Map(),
}

pub fn Trail.new() -> Trail { Trail {} }

// Finds the nearest meeting with any of the targets. The cursor is at the anchor of `axis`.
pub fn Trail.jump(edit self, targets: [Target], axis: Axis, direction: Direction) -> Jump {
  require not targets.is_empty()

  if direction != @direction { @turn(direction, axis.anchor) }

  var nearest: (Partner, Outcome)? = none
  for target in targets {
    cutoff = nearest.map(((_, best)) => position_of(best, direction))
    outcome = @look_ahead(target, axis, cutoff)
    if outcome is :none_until(x) { @reached[target.partner] = x }
    if cutoff is some(x) and not direction.is_before(position_of(outcome, direction), x) {
      continue
    }

    nearest = (target.partner, outcome)
  }

  match nearest else panic("there's a target") {
    (_, :none_until(x)) => :none_until(x)
    (partner, :found(find)) => {
      @reached[partner] = direction.far(find.searched)
      @last_stops[partner] = find
      x = resting_place(find.candidate.stretch, direction, axis.dot_width())
      :to(Stop { partner, candidate: find.candidate, x })
    }
  }
}

// After a turn, only the stops right under the cursor count as searched.
fn Trail.turn(edit self, direction: Direction, cursor: F64) {
  @direction = direction
  @reached = Map()
  for partner, find in @last_stops {
    if find.candidate.stretch.has(cursor) { @reached[partner] = direction.far(find.searched) }
  }
}

fn position_of(outcome: Outcome, direction: Direction) -> F64 {
  match outcome {
    :found(find) => direction.near(find.candidate.stretch)
    :none_until(x) => x
  }
}

// If the run-up has a root of its own, that one is behind the cursor, so this tries without.
fn Trail.look_ahead(self, target: Target, axis: Axis, cutoff: F64?) -> Outcome {
  outcome = @search_after(full_run_up, target, axis, cutoff)
  is_behind = outcome is :found(find)
    and @direction.is_before(@direction.far(find.candidate.stretch), @behind(axis, under_cursor))
  if is_behind { @search_after(under_cursor, target, axis, cutoff) } else { outcome }
}

fn Trail.behind(self, axis: Axis, dots: F64) -> F64 {
  axis.anchor - dots * @direction.sign * axis.dot_width()
}

fn Trail.search_after(self, run_up: F64, target: Target, axis: Axis, cutoff: F64?) -> Outcome {
  var start = @behind(axis, run_up)
  if @reached.get(target.partner) is some(x) { start = @direction.further(start, x) }

  dot_width = axis.dot_width()
  end = (start + reach_in_dots * @direction.sign * dot_width).clamp(
    axis.world().low,
    axis.world().high,
  )
  xs = between(start, @direction.further(start, end))
  search.next_root(target.difference, Search { xs, direction: @direction, dot_width, cutoff })
}

// The cursor goes to the roundest number in a stretch, or to the start of a long one.
fn resting_place(stretch: Interval, direction: Direction, dot_width: F64) -> F64 {
  if stretch.width() <= dot_width { return decimal.simplest(stretch) }

  start = direction.near(stretch)
  decimal.simplest(between(start, start + direction.sign * dot_width / 64.0))
}
