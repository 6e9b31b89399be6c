// Works out what a formula does in one column of dots.
//
// The column is subdivided twice: first to close in on each break, and then to tighten the range of
// each unbroken stretch. Both have a budget. Running out of it leaves a range too wide, and never
// too narrow.
import ./enclosure { Arc, Enclosure, enclose, value_at }
import ./formula { Formula }
import ./interval { Interval, between, infinity, is_covered }
import ./truth { divides_by_zero_at, encloses, is_spot, is_undefined_at, takes }
import ./viewport { Ruler }

pub type Column =
  // The formula is defined throughout, and these ranges enclose all of its values.
  | defined(List<Interval>)
  // It may be undefined in places, or too large to work out. These are values that it's known to
  // take.
  | patchy(List<Interval>)
  // It may divide by zero. These are values that it takes before the first such place, and after
  // the last.
  | divided(before: List<Interval>, after: List<Interval>)

const splits_for_breaks = 96

// A long formula, such as a Fourier series, gets fewer, so that it doesn't freeze the screen.
fn splits_for_ranges(formula: Formula, xs: Interval) -> Int {
  (25_000 / formula.size_in(xs)).clamp(8, 256)
}

// A range is tight if it overshoots by less than this much of a dot.
const tolerance = 0.125

// A part of the column's interval of x.
data Segment { xs: Interval, enclosure: Enclosure }

pub fn examine(formula: Formula, xs: Interval, ys: Ruler) -> Column {
  // A defined column has every value, and no place where the formula is undefined.
  claim every x: Interval, y: Interval {
    if xs.covers(x) and takes(formula, x, y) and result is :defined(ranges) {
      is_covered(y, ranges)
    }
  }

  claim every x: Interval {
    if xs.covers(x) and is_undefined_at(formula, x) { result is not :defined(_) }
  }

  claim every x: Interval {
    if xs.covers(x) and divides_by_zero_at(formula, x) { result is :divided(_, _) }
  }

  // The two sides of a pole aren't mixed up.
  claim if result is :divided(before, after) {
    identical(before, values_left_of_poles(formula, xs, ys))
      and identical(after, values_right_of_poles(formula, xs, ys))
  }

  // A column isn't doubted for nothing.
  claim if enclose(formula, xs) is :unbroken(arc) and not is_unbounded_on(ys, arc.range) {
    result is :defined(_)
  }

  segments = isolate_breaks(formula, xs)
  prove every x: Interval {
    if xs.covers(x) and is_spot(x) {
      any segment in segments { segment.xs.covers(x) }
    }
  } by {
    spot_is_in_a_segment(segments, xs.low, xs.high, x)
  }

  prove if enclose(formula, xs) is :unbroken(arc) and not is_unbounded_on(ys, arc.range) {
    identical(segments[0].enclosure, enclose(formula, xs)) and not segments[0].overflows(ys)
  }

  summarize(formula, segments, ys)
}

// These two are for claims.
pub fn values_left_of_poles(formula: Formula, xs: Interval, ys: Ruler) -> List<Interval> {
  segments = isolate_breaks(formula, xs)
  first = segments.find_where(may_divide) else return []
  known_values(formula, segments[..first], ys)
}

pub fn values_right_of_poles(formula: Formula, xs: Interval, ys: Ruler) -> List<Interval> {
  segments = isolate_breaks(formula, xs)
  last = segments.find_last_where(may_divide) else return []
  known_values(formula, segments[last + 1..], ys)
}

fn summarize(formula: Formula, segments: [Segment], ys: Ruler) -> Column {
  // One doubtful segment is enough to mark the column.
  claim (result is :divided(_, _))
    == segments.any(segment => segment.enclosure.may_divide_by_zero())
  claim if segments.any(segment => segment.enclosure.may_be_undefined()) {
    result is not :defined(_)
  }

  claim if segments.all(
    segment => not segment.enclosure.may_be_undefined() and not segment.overflows(ys)
  ) {
    result is :defined(_)
  }

  claim every x: Interval, y: Interval {
    if takes(formula, x, y) and segments_have(segments, x, y) and result is :defined(ranges) {
      is_covered(y, ranges)
    }
  }

  if not segments.any(segment => segment.enclosure.may_be_undefined()) {
    found = strokes(formula, segments, ys)
    if segments.any(segment => segment.overflows(ys)) and found.any(stroke => stroke.is_lost) {
      return :patchy(found.filter_map(stroke => stroke.known))
    }

    return :defined(found.map(stroke => stroke.range))
  }

  first = segments.find_where(may_divide) else return :patchy(known_values(formula, segments, ys))
  last = segments.find_last_where(may_divide) else panic("there's a first division, but no last")
  :divided(
    known_values(formula, segments[..first], ys),
    known_values(formula, segments[last + 1..], ys),
  )
}

fn may_divide(segment: Segment) -> Bool { segment.enclosure.may_divide_by_zero() }

// Where a formula is defined, only overflow leaves a range without a bound.
fn Segment.overflows(self, ys: Ruler) -> Bool {
  @enclosure.ranges().any(range => is_unbounded_on(ys, range))
}

// Drawing this range would fill a column as far as the edge of the screen.
pub fn is_unbounded_on(ys: Ruler, range: Interval) -> Bool {
  not range.is_bounded() and range.overlap(ys.span()) is not none
}

fn segment_over(formula: Formula, xs: Interval) -> Segment {
  Segment { xs, enclosure: enclose(formula, xs) }
}

// Returns segments that cover `xs` from left to right. All the broken ones are halved in each
// round, so that one break can't use up the budget of the others.
fn isolate_breaks(formula: Formula, xs: Interval) -> List<Segment> {
  // No part of the column is left out.
  claim runs_between(result, xs.low, xs.high)
  claim are_enclosed(formula, result)
  claim if enclose(formula, xs) is :unbroken(_) {
    result.size == 1 and result[0].enclosure is :unbroken(_)
  }

  var segments: List<Segment> = [segment_over(formula, xs)], budget = splits_for_breaks
  loop {
    invariant runs_between(segments, xs.low, xs.high) and are_enclosed(formula, segments)
    invariant if enclose(formula, xs) is :unbroken(_) {
      segments.size == 1 and segments[0].enclosure is :unbroken(_)
    }

    var finer = List<Segment>()
    for at, segment in segments {
      invariant if at == 1 and segments[0].enclosure is :unbroken(_) {
        finer.size == 1 and finer[0].enclosure is :unbroken(_)
      }

      invariant if at == 0 {
        finer.is_empty()
      } else {
        runs_between(finer, xs.low, segments[at - 1].xs.high)
      }

      is_unsettled = segment.enclosure is :broken(_, ranges) and not ranges.is_empty()
      if is_unsettled
          and budget > 0
          and segment.xs.split_at(segment.xs.middle()) is some((left, right)) {
        budget -= 1
        finer.push(segment_over(formula, left))
        finer.push(segment_over(formula, right))
      } else {
        finer.push(segment)
      }
    }

    if finer.size == segments.size { return finer }
    segments = finer
  }
}

spec fn runs_between(segments: [Segment], low: F64, high: F64) -> Bool {
  segments.size > 0
    and segments[0].xs.low == low
    and segments[segments.size - 1].xs.high == high
    and every i in 1..segments.size { segments[i - 1].xs.high == segments[i].xs.low }
}

spec fn are_enclosed(formula: Formula, segments: [Segment]) -> Bool {
  every segment in segments {
    enclose(formula, segment.xs) returns _
      and identical(enclose(formula, segment.xs), segment.enclosure)
  }
}

spec fn segments_have(segments: [Segment], x: Interval, y: Interval) -> Bool {
  any segment in segments { segment.xs.covers(x) and encloses(segment.enclosure, y) }
}

proof fn spot_is_in_a_segment(segments: [Segment], low: F64, high: F64, x: Interval) {
  require runs_between(segments, low, high), is_spot(x), low <= x.low, x.high <= high
  claim any segment in segments { segment.xs.covers(x) }

  last = segments[segments.size - 1]
  if not last.xs.covers(x) {
    spot_is_in_a_segment(segments[..segments.size - 1], low, last.xs.low, x)
  }
}

// One upright line of the drawing. `range` encloses the values of a part of the column, and `known`
// is what's safe to draw beside an undefined place. There a range may stay far too wide, as that of
// sin(x)/x does. It's lost if some of it has no bound, and shows more than the curve is known to
// reach.
data Stroke { range: Interval, known: Interval?, is_lost: Bool }

spec fn strokes_have(found: [Stroke], y: Interval) -> Bool {
  any stroke in found { stroke.range.covers(y) }
}

fn known_values(formula: Formula, segments: [Segment], ys: Ruler) -> List<Interval> {
  strokes(formula, segments, ys).filter_map(stroke => stroke.known)
}

// Each run of unbroken segments is one stroke, and each branch of a broken segment is another.
fn strokes(formula: Formula, segments: [Segment], ys: Ruler) -> List<Stroke> {
  claim every x: Interval, y: Interval {
    if takes(formula, x, y) and segments_have(segments, x, y) { strokes_have(result, y) }
  }

  var found = List<Stroke>(), runs = List<List<UnbrokenSegment>>(), run = List<UnbrokenSegment>()
  for at, segment in segments {
    invariant every x: Interval, y: Interval {
      if segments_have(segments[..at], x, y) {
        strokes_have(found, y) or arcs_have(run, x, y) or any done in runs { arcs_have(done, x, y) }
      }
    }

    match segment.enclosure {
      :unbroken(arc) => run.push(UnbrokenSegment { xs: segment.xs, arc })
      :broken(reason, ranges) => {
        if not run.is_empty() { runs.push(replace(edit run, [])) }
        found.append(ranges.map(range => {
          is_known = reason is :jump and range.width() <= ys.dot_width()
          Stroke {
            range,
            known: if is_known { range } else { none },
            is_lost: is_unbounded_on(ys, range),
          }
        }))
      }
    }
  }

  if not run.is_empty() { runs.push(run) }
  found + runs.map(
    each => tighten(formula, each, ys, splits_for_ranges(formula, each[0].xs) / runs.size)
  )
}

data UnbrokenSegment { xs: Interval, arc: Arc }

spec fn arcs_have(segments: [UnbrokenSegment], x: Interval, y: Interval) -> Bool {
  any segment in segments { segment.xs.covers(x) and segment.arc.range.covers(y) }
}

// An unbroken curve is known to go at least this low and this high, and so to pass all in between.
data Reach { low: F64 = infinity, high: F64 = -infinity }

fn Reach.add(edit self, value: Interval) {
  @low = min(@low, value.high)
  @high = max(@high, value.low)
}

// Whether the range shows no more on the screen than the curve is known to reach.
fn Reach.accounts_for(self, range: Interval, ys: Ruler) -> Bool {
  window = ys.span_at(-1).hull(ys.span_at(ys.size))
  below = @low.clamp(window.low, window.high) - range.low.clamp(window.low, window.high)
  above = range.high.clamp(window.low, window.high) - @high.clamp(window.low, window.high)
  max(below, above) <= tolerance * ys.dot_width()
}

// Halves each segment whose range is wider than the curve is known to reach. Either the range
// shrinks, or it holds a spike, and a sample lands on that.
fn tighten(formula: Formula, run: [UnbrokenSegment], ys: Ruler, splits: Int) -> Stroke {
  claim every x: Interval, y: Interval {
    if takes(formula, x, y) and arcs_have(run, x, y) { result.range.covers(y) }
  }

  var reach = Reach {}
  for x in [run[0].xs.low, run[run.size - 1].xs.high] {
    if value_at(formula, x) is some(value) { reach.add(value) }
  }

  var range: Interval? = none, pending = copy run, budget = splits
  var unbounded = List<Interval>()
  while not pending.is_empty() {
    // Each value is either in the range already, or in a segment that's still to be looked at.
    invariant every x: Interval, y: Interval {
      if takes(formula, x, y) and arcs_have(run, x, y) {
        (range is some(so_far) and so_far.covers(y)) or arcs_have(pending, x, y)
      }
    }

    for segment in pending { reach.add(segment.arc.middle) }

    round = replace(edit pending, [])
    for at, segment in round {
      invariant every x: Interval, y: Interval {
        if takes(formula, x, y) and arcs_have(run, x, y) {
          (range is some(so_far) and so_far.covers(y))
            or arcs_have(pending, x, y)
            or arcs_have(round[at..], x, y)
        }
      }

      is_loose =
        not reach.accounts_for(segment.arc.range, ys) and not is_mostly_rounding(segment.arc)
      if is_loose and budget > 0 and halve(formula, segment.xs) is some((left, right)) {
        budget -= 1
        pending.push(left)
        pending.push(right)
      } else {
        range = segment.arc.range.hull(range else segment.arc.range)
        if is_unbounded_on(ys, segment.arc.range) { unbounded.push(segment.arc.range) }
      }
    }
  }

  whole = range else panic("a run has at least one segment")
  if reach.accounts_for(whole, ys) { return Stroke { range: whole, known: whole, is_lost: false } }

  is_pinned_down = reach.low - reach.high <= ys.dot_width()
  Stroke {
    range: whole,
    known: if is_pinned_down { between(reach.low, reach.high) } else { none },
    is_lost: unbounded.any(part => not reach.accounts_for(part, ys)),
  }
}

// Then a narrower interval wouldn't give a narrower range.
fn is_mostly_rounding(arc: Arc) -> Bool { arc.range.width() / 2.0 < arc.middle.width() }

// A half may seem broken though the whole isn't, since it's enclosed around another middle.
fn halve(formula: Formula, xs: Interval) -> (UnbrokenSegment, UnbrokenSegment)? {
  claim every x: Interval, y: Interval {
    if takes(formula, x, y) and xs.covers(x) and result is some((left, right)) {
      arcs_have([left, right], x, y)
    }
  }

  (left, right) = try xs.split_at(xs.middle())
  :unbroken(left_arc) = enclose(formula, left) else return none
  :unbroken(right_arc) = enclose(formula, right) else return none
  (UnbrokenSegment { xs: left, arc: left_arc }, UnbrokenSegment { xs: right, arc: right_arc })
}
