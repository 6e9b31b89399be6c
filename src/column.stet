// Works out what a formula does in one column of dots.
//
// The column is subdivided twice: first to close in on each break, and then to tighten the range of
// each unbroken stretch. Both have a budget. Running out of it leaves a range too wide, and never
// too narrow.
import ./enclosure { Arc, Enclosure, enclose, value_at }
import ./formula { Formula }
import ./interval { Interval, between, infinity, is_covered }
import ./truth { divides_by_zero_at, encloses, is_spot, is_undefined_at, takes }
import ./viewport { Ruler }

pub type Column =
  // The formula is defined throughout, and these ranges enclose all of its values.
  | defined(List<Interval>)
  // It may be undefined in places, or too large to work out. These are values that it's known to
  // take.
  | patchy(List<Interval>)
  // It may divide by zero. These are values that it takes before the first such place, and after
  // the last.
  | divided(before: List<Interval>, after: List<Interval>)

const splits_for_breaks = 96

// A long formula, such as a Fourier series, gets fewer, so that it doesn't freeze the screen.
fn splits_for_ranges(formula: Formula, xs: Interval) -> Int {
  (25_000 / formula.size_in(xs)).clamp(8, 256)
}

// A range is tight if it overshoots by less than this much of a dot.
const tolerance = 0.125

data Piece { xs: Interval, enclosure: Enclosure }

pub fn examine(formula: Formula, xs: Interval, ys: Ruler) -> Column {
  // A defined column has every value, and no place where the formula is undefined.
  claim every x: Interval, y: Interval {
    if xs.covers(x) and takes(formula, x, y) and result is :defined(ranges) {
      is_covered(y, ranges)
    }
  }

  claim every x: Interval {
    if xs.covers(x) and is_undefined_at(formula, x) { result is not :defined(_) }
  }

  claim every x: Interval {
    if xs.covers(x) and divides_by_zero_at(formula, x) { result is :divided(_, _) }
  }

  // The two sides of a pole aren't mixed up.
  claim if result is :divided(before, after) {
    identical(before, values_left_of_poles(formula, xs, ys))
      and identical(after, values_right_of_poles(formula, xs, ys))
  }

  // A column isn't doubted for nothing.
  claim if enclose(formula, xs) is :unbroken(arc) and not is_unbounded_on(ys, arc.range) {
    result is :defined(_)
  }

  pieces = isolate_breaks(formula, xs)
  prove every x: Interval {
    if xs.covers(x) and is_spot(x) {
      any piece in pieces { piece.xs.covers(x) }
    }
  } by {
    spot_is_in_a_piece(pieces, xs.low, xs.high, x)
  }

  prove if enclose(formula, xs) is :unbroken(arc) and not is_unbounded_on(ys, arc.range) {
    identical(pieces[0].enclosure, enclose(formula, xs)) and not pieces[0].overflows(ys)
  }

  summarize(formula, pieces, ys)
}

// These two are for claims.
pub fn values_left_of_poles(formula: Formula, xs: Interval, ys: Ruler) -> List<Interval> {
  pieces = isolate_breaks(formula, xs)
  first = pieces.find_where(may_divide) else return []
  known_values(formula, pieces[..first], ys)
}

pub fn values_right_of_poles(formula: Formula, xs: Interval, ys: Ruler) -> List<Interval> {
  pieces = isolate_breaks(formula, xs)
  last = pieces.find_last_where(may_divide) else return []
  known_values(formula, pieces[last + 1..], ys)
}

fn summarize(formula: Formula, pieces: [Piece], ys: Ruler) -> Column {
  // One doubtful piece is enough to mark the column.
  claim (result is :divided(_, _)) == pieces.any(piece => piece.enclosure.may_divide_by_zero())
  claim if pieces.any(piece => piece.enclosure.may_be_undefined()) { result is not :defined(_) }
  claim if pieces.all(piece => not piece.enclosure.may_be_undefined() and not piece.overflows(ys)) {
    result is :defined(_)
  }

  claim every x: Interval, y: Interval {
    if takes(formula, x, y) and pieces_have(pieces, x, y) and result is :defined(ranges) {
      is_covered(y, ranges)
    }
  }

  if not pieces.any(piece => piece.enclosure.may_be_undefined()) {
    found = stretches(formula, pieces, ys)
    if pieces.any(piece => piece.overflows(ys)) and found.any(stretch => stretch.is_lost) {
      return :patchy(found.filter_map(stretch => stretch.known))
    }

    return :defined(found.map(stretch => stretch.range))
  }

  first = pieces.find_where(may_divide) else return :patchy(known_values(formula, pieces, ys))
  last = pieces.find_last_where(may_divide) else panic("there's a first division, but no last")
  :divided(
    known_values(formula, pieces[..first], ys),
    known_values(formula, pieces[last + 1..], ys),
  )
}

fn may_divide(piece: Piece) -> Bool { piece.enclosure.may_divide_by_zero() }

// Where a formula is defined, only overflow leaves a range without a bound.
fn Piece.overflows(self, ys: Ruler) -> Bool {
  @enclosure.ranges().any(range => is_unbounded_on(ys, range))
}

// Drawing this range would fill a column as far as the edge of the screen.
pub fn is_unbounded_on(ys: Ruler, range: Interval) -> Bool {
  not range.is_bounded() and range.overlap(ys.span()) is not none
}

fn piece_over(formula: Formula, xs: Interval) -> Piece {
  Piece { xs, enclosure: enclose(formula, xs) }
}

// Returns pieces that cover `xs` from left to right. All the broken ones are halved in each round,
// so that one break can't use up the budget of the others.
fn isolate_breaks(formula: Formula, xs: Interval) -> List<Piece> {
  // No part of the column is left out.
  claim runs_between(result, xs.low, xs.high)
  claim are_enclosed(formula, result)
  claim if enclose(formula, xs) is :unbroken(_) {
    result.size == 1 and result[0].enclosure is :unbroken(_)
  }

  var pieces: List<Piece> = [piece_over(formula, xs)], budget = splits_for_breaks
  loop {
    invariant runs_between(pieces, xs.low, xs.high) and are_enclosed(formula, pieces)
    invariant if enclose(formula, xs) is :unbroken(_) {
      pieces.size == 1 and pieces[0].enclosure is :unbroken(_)
    }

    var finer = List<Piece>()
    for at, piece in pieces {
      invariant if at == 1 and pieces[0].enclosure is :unbroken(_) {
        finer.size == 1 and finer[0].enclosure is :unbroken(_)
      }

      invariant if at == 0 {
        finer.is_empty()
      } else {
        runs_between(finer, xs.low, pieces[at - 1].xs.high)
      }

      is_unsettled = piece.enclosure is :broken(_, ranges) and not ranges.is_empty()
      if is_unsettled
          and budget > 0
          and piece.xs.split_at(piece.xs.middle()) is some((left, right)) {
        budget -= 1
        finer.push(piece_over(formula, left))
        finer.push(piece_over(formula, right))
      } else {
        finer.push(piece)
      }
    }

    if finer.size == pieces.size { return finer }
    pieces = finer
  }
}

spec fn runs_between(pieces: [Piece], low: F64, high: F64) -> Bool {
  pieces.size > 0
    and pieces[0].xs.low == low
    and pieces[pieces.size - 1].xs.high == high
    and every i in 1..pieces.size { pieces[i - 1].xs.high == pieces[i].xs.low }
}

spec fn are_enclosed(formula: Formula, pieces: [Piece]) -> Bool {
  every piece in pieces {
    enclose(formula, piece.xs) returns _ and identical(enclose(formula, piece.xs), piece.enclosure)
  }
}

spec fn pieces_have(pieces: [Piece], x: Interval, y: Interval) -> Bool {
  any piece in pieces { piece.xs.covers(x) and encloses(piece.enclosure, y) }
}

proof fn spot_is_in_a_piece(pieces: [Piece], low: F64, high: F64, x: Interval) {
  require runs_between(pieces, low, high), is_spot(x), low <= x.low, x.high <= high
  claim any piece in pieces { piece.xs.covers(x) }

  last = pieces[pieces.size - 1]
  if not last.xs.covers(x) {
    spot_is_in_a_piece(pieces[..pieces.size - 1], low, last.xs.low, x)
  }
}

// `range` encloses the values of a part of the column, and `known` is what's safe to draw beside an
// undefined place. There a range may stay far too wide, as that of sin(x)/x does. It's lost if some
// of it has no bound, and shows more than the curve is known to reach.
data Stretch { range: Interval, known: Interval?, is_lost: Bool }

spec fn stretches_have(found: [Stretch], y: Interval) -> Bool {
  any stretch in found { stretch.range.covers(y) }
}

fn known_values(formula: Formula, pieces: [Piece], ys: Ruler) -> List<Interval> {
  stretches(formula, pieces, ys).filter_map(stretch => stretch.known)
}

// Each run of unbroken pieces is one stretch, and each branch of a broken piece is another.
fn stretches(formula: Formula, pieces: [Piece], ys: Ruler) -> List<Stretch> {
  claim every x: Interval, y: Interval {
    if takes(formula, x, y) and pieces_have(pieces, x, y) { stretches_have(result, y) }
  }

  var found = List<Stretch>(), runs = List<List<Span>>(), run = List<Span>()
  for at, piece in pieces {
    invariant every x: Interval, y: Interval {
      if pieces_have(pieces[..at], x, y) {
        stretches_have(found, y)
          or spans_have(run, x, y)
          or any spans in runs { spans_have(spans, x, y) }
      }
    }

    match piece.enclosure {
      :unbroken(arc) => run.push(Span { xs: piece.xs, arc })
      :broken(reason, ranges) => {
        if not run.is_empty() { runs.push(replace(edit run, [])) }
        found.append(ranges.map(range => {
          is_known = reason is :jump and range.width() <= ys.dot_width()
          Stretch {
            range,
            known: if is_known { range } else { none },
            is_lost: is_unbounded_on(ys, range),
          }
        }))
      }
    }
  }

  if not run.is_empty() { runs.push(run) }
  found + runs.map(
    spans => tighten(formula, spans, ys, splits_for_ranges(formula, spans[0].xs) / runs.size)
  )
}

data Span { xs: Interval, arc: Arc }

spec fn spans_have(spans: [Span], x: Interval, y: Interval) -> Bool {
  any span in spans { span.xs.covers(x) and span.arc.range.covers(y) }
}

// An unbroken curve is known to go at least this low and this high, and so to pass all in between.
data Reach { low: F64 = infinity, high: F64 = -infinity }

fn Reach.add(edit self, value: Interval) {
  @low = min(@low, value.high)
  @high = max(@high, value.low)
}

// Whether the range shows no more on the screen than the curve is known to reach.
fn Reach.accounts_for(self, range: Interval, ys: Ruler) -> Bool {
  window = ys.span_at(-1).hull(ys.span_at(ys.size))
  below = @low.clamp(window.low, window.high) - range.low.clamp(window.low, window.high)
  above = range.high.clamp(window.low, window.high) - @high.clamp(window.low, window.high)
  max(below, above) <= tolerance * ys.dot_width()
}

// Halves each span whose range is wider than the curve is known to reach. Either the range shrinks,
// or it holds a spike, and a sample lands on that.
fn tighten(formula: Formula, run: [Span], ys: Ruler, splits: Int) -> Stretch {
  claim every x: Interval, y: Interval {
    if takes(formula, x, y) and spans_have(run, x, y) { result.range.covers(y) }
  }

  var reach = Reach {}
  for x in [run[0].xs.low, run[run.size - 1].xs.high] {
    if value_at(formula, x) is some(value) { reach.add(value) }
  }

  var range: Interval? = none, spans = copy run, budget = splits
  var unbounded = List<Interval>()
  while not spans.is_empty() {
    // Each value is either in the range already, or in a span that's still to be looked at.
    invariant every x: Interval, y: Interval {
      if takes(formula, x, y) and spans_have(run, x, y) {
        (range is some(so_far) and so_far.covers(y)) or spans_have(spans, x, y)
      }
    }

    for span in spans { reach.add(span.arc.middle) }

    round = replace(edit spans, [])
    for at, span in round {
      invariant every x: Interval, y: Interval {
        if takes(formula, x, y) and spans_have(run, x, y) {
          (range is some(so_far) and so_far.covers(y))
            or spans_have(spans, x, y)
            or spans_have(round[at..], x, y)
        }
      }

      is_loose = not reach.accounts_for(span.arc.range, ys) and not is_mostly_rounding(span.arc)
      if is_loose and budget > 0 and halve(formula, span.xs) is some((left, right)) {
        budget -= 1
        spans.push(left)
        spans.push(right)
      } else {
        range = span.arc.range.hull(range else span.arc.range)
        if is_unbounded_on(ys, span.arc.range) { unbounded.push(span.arc.range) }
      }
    }
  }

  whole = range else panic("a run has at least one span")
  if reach.accounts_for(whole, ys) {
    return Stretch { range: whole, known: whole, is_lost: false }
  }

  is_pinned_down = reach.low - reach.high <= ys.dot_width()
  Stretch {
    range: whole,
    known: if is_pinned_down { between(reach.low, reach.high) } else { none },
    is_lost: unbounded.any(part => not reach.accounts_for(part, ys)),
  }
}

// Then a narrower interval wouldn't give a narrower range.
fn is_mostly_rounding(arc: Arc) -> Bool { arc.range.width() / 2.0 < arc.middle.width() }

// A half may seem broken though the whole isn't, since it's enclosed around another middle.
fn halve(formula: Formula, xs: Interval) -> (Span, Span)? {
  claim every x: Interval, y: Interval {
    if takes(formula, x, y) and xs.covers(x) and result is some((left, right)) {
      spans_have([left, right], x, y)
    }
  }

  (left, right) = try xs.split_at(xs.middle())
  :unbroken(left_arc) = enclose(formula, left) else return none
  :unbroken(right_arc) = enclose(formula, right) else return none
  (Span { xs: left, arc: left_arc }, Span { xs: right, arc: right_arc })
}
