// The parts of the x axis where a piece of a formula applies.
//
// A bound is only known to within rounding. Where that hides the order of two bounds, a region may
// come out too large, and never too small.
import ./formula { Formula }
import ./interval { Interval, point }

// The place just before a bound, or just after it. So x < 1 ends at the cut before 1, and x > 1
// starts at the cut after it. `bound` tells the number from others in the same range.
pub data Cut { bound: Frozen<Formula>, value: Interval, is_after: Bool }

pub fn Cut.new(x: F64, is_after: Bool) -> Cut {
  Cut { bound: Frozen.of(Formula.number(point(x))), value: point(x), is_after }
}

// Whether it's certain to be at `other`, or to the left of it.
fn Cut.is_up_to(self, other: Cut) -> Bool {
  if @value.high < other.value.low { return true }

  is_no_larger = @value.high == other.value.low or (@value == other.value and @bound == other.bound)
  is_no_larger and (other.is_after or not @is_after)
}

fn Cut.may_be_before(self, x: F64) -> Bool { @value.low < x or (@value.low == x and not @is_after) }

fn Cut.may_be_after(self, x: F64) -> Bool { x < @value.high or (x == @value.high and @is_after) }

// The numbers between two cuts. With no cut, it goes on forever on that side.
pub data Span { start: Cut? = none, end: Cut? = none }

// Whether rounding leaves no doubt of which side of each cut `x` is on.
spec fn Span.is_clear_at(self, x: F64) -> Bool {
  (if @start is some(cut) { cut.is_clear_at(x) }) and (if @end is some(cut) { cut.is_clear_at(x) })
}

spec fn Cut.is_clear_at(self, x: F64) -> Bool {
  x < @value.low or @value.high < x or (@value.low == x and x == @value.high)
}

spec fn Span.has(self, x: F64) -> Bool {
  (if @start is some(cut) {
    if cut.is_after { cut.value.low < x } else { cut.value.low <= x }
  })
    and (if @end is some(cut) {
      if cut.is_after { x <= cut.value.high } else { x < cut.value.high }
    })
}

fn Span.is_empty(self) -> Bool {
  @start is some(start) and @end is some(end) and end.is_up_to(start)
}

fn Span.may_meet(self, xs: Interval) -> Bool {
  (@start is none or (@start is some(start) and start.may_be_before(xs.high)))
    and (@end is none or (@end is some(end) and end.may_be_after(xs.low)))
}

// An Interval has its ends, so this has the span's bounds even if the span doesn't.
fn Span.part_of(self, xs: Interval) -> Interval? {
  if not @may_meet(xs) { return none }

  low = max(xs.low, @start?.value.low else xs.low)
  high = min(xs.high, @end?.value.high else xs.high)
  if low <= high { Interval { low, high } } else { none }
}

// It keeps its own cut, unless the other's is certain to be as tight.
fn Span.narrowed_to(self, other: Span) -> Span {
  claim every x: F64 {
    if @is_clear_at(x) and other.is_clear_at(x) {
      result.is_clear_at(x) and result.has(x) == (@has(x) and other.has(x))
    }
  }

  var span = self
  if other.start is some(cut) and (@start.map(own => own.is_up_to(cut)) else true) {
    span.start = cut
  }

  if other.end is some(cut) and (@end.map(own => cut.is_up_to(own)) else true) { span.end = cut }
  span
}

// A span stays whole unless it's clear what to take out. Otherwise each of a row of bounds that
// are too close to put in order would double the number of spans.
fn Span.without(self, other: Span) -> List<Span> {
  claim every x: F64 {
    if @is_clear_at(x) and other.is_clear_at(x) {
      (every part in result { part.is_clear_at(x) })
        and (any part in result { part.has(x) }) == (@has(x) and not other.has(x))
    }
  }

  if other.start is some(start) and other.end is some(end) and not start.is_up_to(end) {
    return [self]
  }

  var parts = List<Span>()
  if other.start is some(cut) { parts.push(@narrowed_to(Span { end: cut })) }
  if other.end is some(cut) { parts.push(@narrowed_to(Span { start: cut })) }
  if parts.has(self) { [self] } else { parts.filter(part => not part.is_empty()) }
}

pub data Region { spans: List<Span> }

spec fn Region.is_clear_at(self, x: F64) -> Bool {
  every span in @spans { span.is_clear_at(x) }
}

spec fn Region.has(self, x: F64) -> Bool {
  any span in @spans { span.has(x) }
}

pub fn Region.everywhere() -> Region { Region { spans: [Span {}] } }

pub fn Region.nowhere() -> Region { Region { spans: [] } }

// Returns the part of it where the condition holds. The result never goes outside `condition`, even
// where the order of bounds is hidden.
pub fn Region.inside(self, condition: Span) -> Region {
  claim every x: F64 {
    if @is_clear_at(x) and condition.is_clear_at(x) {
      result.is_clear_at(x) and result.has(x) == (@has(x) and condition.has(x))
    }
  }

  Region {
    spans: @spans.map(span => condition.narrowed_to(span)).filter(span => not span.is_empty()),
  }
}

pub fn Region.outside(self, condition: Span) -> Region {
  claim every x: F64 {
    if @is_clear_at(x) and condition.is_clear_at(x) {
      result.is_clear_at(x) and result.has(x) == (@has(x) and not condition.has(x))
    }
  }

  Region { spans: @spans.flat_map(span => span.without(condition)) }
}

// Returns the ranges of the bounds at which it starts and ends.
pub fn Region.bounds(self) -> List<Interval> {
  @spans.flat_map(span => [span.start, span.end].filter_map(cut => cut?.value))
}

pub fn Region.may_meet(self, xs: Interval) -> Bool {
  claim every x: F64 {
    if xs.has(x) and @has(x) { result }
  }

  @spans.any(span => span.may_meet(xs))
}

// Returns an interval that has all of the region that's in `xs`, or none if there isn't any.
pub fn Region.part_of(self, xs: Interval) -> Interval? {
  claim every x: F64 {
    if xs.has(x) and @has(x) { result is some(part) and part.has(x) }
  }

  var whole: Interval? = none
  for at, span in @spans {
    invariant every x: F64 {
      if xs.has(x) and any done in @spans[..at] { done.has(x) } {
        whole is some(so_far) and so_far.has(x)
      }
    }

    if span.part_of(xs) is some(part) { whole = part.hull(whole else part) }
  }

  whole
}
