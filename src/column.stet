// Works out what a formula does in one column of dots.
//
// The column is subdivided twice: first to close in on each break, and then to tighten the range of
// each unbroken stretch. Both have a budget. Running out of it leaves a range too wide, and never
// too narrow.
import ./enclosure { Arc, Enclosure, enclose, value_at }
import ./formula { Formula }
import ./interval { Interval, between, infinity }
import ./viewport { Ruler }

pub type Column =
  // The formula is defined throughout, and these ranges enclose all of its values.
  | defined(List<Interval>)
  // It may be undefined in places. These are values that it's known to take.
  | patchy(List<Interval>)
  // It may divide by zero. These are values that it takes before the first such place, and after
  // the last.
  | divided(before: List<Interval>, after: List<Interval>)

const splits_for_breaks = 96

// A long formula, such as a Fourier series, gets fewer, so that it doesn't freeze the screen.
fn splits_for_ranges(formula: Formula) -> Int { (25_000 / formula.size()).clamp(8, 256) }

// A range is tight if it overshoots by less than this much of a dot.
const tolerance = 0.125

data Piece { xs: Interval, enclosure: Enclosure }

pub fn examine(formula: Formula, xs: Interval, ys: Ruler) -> Column {
  summarize(formula, isolate_breaks(formula, xs), ys)
}

fn summarize(formula: Formula, pieces: [Piece], ys: Ruler) -> Column {
  // One doubtful piece is enough to mark the column.
  claim (result is :divided(_, _)) == pieces.any(piece => piece.enclosure.may_divide_by_zero())
  claim (result is :defined(_)) == pieces.all(piece => not piece.enclosure.may_be_undefined())

  if not pieces.any(piece => piece.enclosure.may_be_undefined()) {
    return :defined(stretches(formula, pieces, ys).map(stretch => stretch.range))
  }

  first = pieces.find_where(may_divide) else return :patchy(known_values(formula, pieces, ys))
  last = pieces.find_last_where(may_divide) else panic("there's a first division, but no last")
  :divided(
    known_values(formula, pieces[..first], ys),
    known_values(formula, pieces[last + 1..], ys),
  )
}

fn may_divide(piece: Piece) -> Bool { piece.enclosure.may_divide_by_zero() }

fn piece_over(formula: Formula, xs: Interval) -> Piece {
  Piece { xs, enclosure: enclose(formula, xs) }
}

// Returns pieces that cover `xs` from left to right. All the broken ones are halved in each round,
// so that one break can't use up the budget of the others.
fn isolate_breaks(formula: Formula, xs: Interval) -> List<Piece> {
  // No part of the column is left out.
  claim runs_between(result, xs.low, xs.high)

  var pieces: List<Piece> = [piece_over(formula, xs)], budget = splits_for_breaks
  loop {
    invariant runs_between(pieces, xs.low, xs.high)

    var finer = List<Piece>()
    for at, piece in pieces {
      invariant if at == 0 {
        finer.is_empty()
      } else {
        runs_between(finer, xs.low, pieces[at - 1].xs.high)
      }

      is_unsettled = piece.enclosure is :broken(_, ranges) and not ranges.is_empty()
      if is_unsettled
          and budget > 0
          and piece.xs.split_at(piece.xs.middle()) is some((left, right)) {
        budget -= 1
        finer.push(piece_over(formula, left))
        finer.push(piece_over(formula, right))
      } else {
        finer.push(piece)
      }
    }

    if finer.size == pieces.size { return finer }
    pieces = finer
  }
}

spec fn runs_between(pieces: [Piece], low: F64, high: F64) -> Bool {
  pieces.size > 0
    and pieces[0].xs.low == low
    and pieces[pieces.size - 1].xs.high == high
    and every i in 1..pieces.size { pieces[i - 1].xs.high == pieces[i].xs.low }
}

// `range` encloses the values of a part of the column, and `known` is what's safe to draw beside an
// undefined place. There a range may stay far too wide, as that of sin(x)/x does.
data Stretch { range: Interval, known: Interval? }

fn known_values(formula: Formula, pieces: [Piece], ys: Ruler) -> List<Interval> {
  stretches(formula, pieces, ys).filter_map(stretch => stretch.known)
}

// Each run of unbroken pieces is one stretch, and each branch of a broken piece is another.
fn stretches(formula: Formula, pieces: [Piece], ys: Ruler) -> List<Stretch> {
  var found = List<Stretch>(), runs = List<List<Span>>(), run = List<Span>()
  for piece in pieces {
    match piece.enclosure {
      :unbroken(arc) => run.push(Span { xs: piece.xs, arc })
      :broken(reason, ranges) => {
        if not run.is_empty() { runs.push(replace(edit run, [])) }
        for range in ranges {
          is_known = reason is :jump and range.width() <= ys.dot_width()
          found.push(Stretch { range, known: if is_known { range } else { none } })
        }
      }
    }
  }

  if not run.is_empty() { runs.push(run) }
  for spans in runs {
    found.push(tighten(formula, spans, ys, splits_for_ranges(formula) / runs.size))
  }

  found
}

data Span { xs: Interval, arc: Arc }

// An unbroken curve is known to go at least this low and this high, and so to pass all in between.
data Reach { low: F64 = infinity, high: F64 = -infinity }

fn Reach.add(edit self, value: Interval) {
  @low = min(@low, value.high)
  @high = max(@high, value.low)
}

// Whether the range shows no more on the screen than the curve is known to reach.
fn Reach.accounts_for(self, range: Interval, ys: Ruler) -> Bool {
  window = ys.span_at(-1).hull(ys.span_at(ys.size))
  below = @low.clamp(window.low, window.high) - range.low.clamp(window.low, window.high)
  above = range.high.clamp(window.low, window.high) - @high.clamp(window.low, window.high)
  max(below, above) <= tolerance * ys.dot_width()
}

// Halves each span whose range is wider than the curve is known to reach. Either the range shrinks,
// or it holds a spike, and a sample lands on that.
fn tighten(formula: Formula, run: [Span], ys: Ruler, splits: Int) -> Stretch {
  var reach = Reach {}
  for x in [run[0].xs.low, run[run.size - 1].xs.high] {
    if value_at(formula, x) is some(value) { reach.add(value) }
  }

  var range: Interval? = none, spans = copy run, budget = splits
  while not spans.is_empty() {
    for span in spans { reach.add(span.arc.middle) }

    for span in replace(edit spans, []) {
      is_loose = not reach.accounts_for(span.arc.range, ys) and not is_mostly_rounding(span.arc)
      if is_loose and budget > 0 and halve(formula, span.xs) is some((left, right)) {
        budget -= 1
        spans.push(left)
        spans.push(right)
      } else {
        range = span.arc.range.hull(range else span.arc.range)
      }
    }
  }

  whole = range else panic("a run has at least one span")
  if reach.accounts_for(whole, ys) { return Stretch { range: whole, known: whole } }

  is_pinned_down = reach.low - reach.high <= ys.dot_width()
  Stretch {
    range: whole,
    known: if is_pinned_down { between(reach.low, reach.high) } else { none },
  }
}

// Then a narrower interval wouldn't give a narrower range.
fn is_mostly_rounding(arc: Arc) -> Bool { arc.range.width() / 2.0 < arc.middle.width() }

// A half may seem broken though the whole isn't, since it's enclosed around another middle.
fn halve(formula: Formula, xs: Interval) -> (Span, Span)? {
  (left, right) = try xs.split_at(xs.middle())
  :unbroken(left_arc) = enclose(formula, left) else return none
  :unbroken(right_arc) = enclose(formula, right) else return none
  (Span { xs: left, arc: left_arc }, Span { xs: right, arc: right_arc })
}
