// The parts of the x axis where a piece of a formula applies.
//
// A bound is only known to within rounding. Where that hides the order of two bounds, a region may
// come out too large, and never too small.
import ./formula { Formula }
import ./interval { Interval, point }

// The place just before a bound, or just after it. So x < 1 ends at the cut before 1, and x > 1
// starts at the cut after it. `bound` tells the number from others in the same range.
pub data Cut { bound: Frozen<Formula>, value: Interval, is_after: Bool }

pub fn Cut.new(x: F64, is_after: Bool) -> Cut {
  Cut { bound: Frozen.of(Formula.number(point(x))), value: point(x), is_after }
}

// Whether it's certain to be at `other`, or to the left of it.
fn Cut.is_up_to(self, other: Cut) -> Bool {
  if @value.high < other.value.low { return true }

  is_no_larger = @value.high == other.value.low or (@value == other.value and @bound == other.bound)
  is_no_larger and (other.is_after or not @is_after)
}

fn Cut.may_be_before(self, x: F64) -> Bool { @value.low < x or (@value.low == x and not @is_after) }

fn Cut.may_be_after(self, x: F64) -> Bool { x < @value.high or (x == @value.high and @is_after) }

// The numbers between two cuts. With no cut, it goes on forever on that side.
pub data Span { start: Cut? = none, end: Cut? = none }

fn Span.is_empty(self) -> Bool {
  @start is some(start) and @end is some(end) and end.is_up_to(start)
}

fn Span.may_meet(self, xs: Interval) -> Bool {
  (@start is none or (@start is some(start) and start.may_be_before(xs.high)))
    and (@end is none or (@end is some(end) and end.may_be_after(xs.low)))
}

// An Interval has its ends, so this has the span's bounds even if the span doesn't.
fn Span.part_of(self, xs: Interval) -> Interval? {
  if not @may_meet(xs) { return none }

  low = max(xs.low, @start?.value.low else xs.low)
  high = min(xs.high, @end?.value.high else xs.high)
  if low <= high { Interval { low, high } } else { none }
}

// It keeps its own cut, unless the other's is certain to be as tight.
fn Span.narrowed_to(self, other: Span) -> Span {
  var span = self
  if other.start is some(cut) and (@start.map(own => own.is_up_to(cut)) else true) {
    span.start = cut
  }

  if other.end is some(cut) and (@end.map(own => cut.is_up_to(own)) else true) { span.end = cut }
  span
}

// A span stays whole unless it's clear what to take out. Otherwise each of a row of bounds that
// are too close to put in order would double the number of spans.
fn Span.without(self, other: Span) -> List<Span> {
  if other.start is some(start) and other.end is some(end) and not start.is_up_to(end) {
    return [self]
  }

  var parts = List<Span>()
  if other.start is some(cut) { parts.push(@narrowed_to(Span { end: cut })) }
  if other.end is some(cut) { parts.push(@narrowed_to(Span { start: cut })) }
  if parts.has(self) { [self] } else { parts.filter(part => not part.is_empty()) }
}

pub data Region { spans: List<Span> }

pub fn Region.everywhere() -> Region { Region { spans: [Span {}] } }

pub fn Region.nowhere() -> Region { Region { spans: [] } }

// The result never goes outside `condition`, even where the order of bounds is hidden.
pub fn Region.inside(self, condition: Span) -> Region {
  Region {
    spans: @spans.map(span => condition.narrowed_to(span)).filter(span => not span.is_empty()),
  }
}

pub fn Region.outside(self, condition: Span) -> Region {
  Region { spans: @spans.flat_map(span => span.without(condition)) }
}

// Returns the ranges of the bounds at which it starts and ends.
pub fn Region.bounds(self) -> List<Interval> {
  @spans.flat_map(span => [span.start, span.end].filter_map(cut => cut?.value))
}

pub fn Region.may_meet(self, xs: Interval) -> Bool { @spans.any(span => span.may_meet(xs)) }

// Returns an interval that has all of the region that's in `xs`, or none if there isn't any.
pub fn Region.part_of(self, xs: Interval) -> Interval? {
  var whole: Interval? = none
  for span in @spans {
    if span.part_of(xs) is some(part) { whole = part.hull(whole else part) }
  }

  whole
}
