import random
import ./samples

fn axis_at(anchor: F64) -> Axis {
  var axis = Axis.new()
  expect axis.move_anchor(anchor)
  axis
}

test "a new view has the origin in the middle, and 8 dots to a unit" {
  ruler = Axis.new().ruler(160)
  expect ruler.position_of(0.0) == 80 and ruler.value_at(88) == 1.0
  expect ruler.span_at(80) == between(-0.0625, 0.0625)
  expect ruler.position_of(-1e300) == -1 and ruler.position_of(interval.infinity) == 160
}

test "a value is inside the span of its dot" (thousandths: i16) {
  value = F64(thousandths) / 1000.0
  ruler = Axis.new().ruler(1000)
  expect ruler.span_at(ruler.position_of(value)).has(value)
}

test "moving the anchor doesn't move the picture" {
  expect axis_at(0.7).ruler(160) == Axis.new().ruler(160)
}

test "a zoom keeps the anchor at its place on the screen" {
  start = Viewport { x: axis_at(2.0.sqrt()), y: axis_at(-0.3) }
  steps = each(-20, -1, 1, 30)
  expect start.zoomed(steps, steps) is some(view)
    and view.x.ruler(160).position_of(2.0.sqrt()) == 91
    and view.y.ruler(80).position_of(-0.3) == 38
    and view.x.dot_width() == 0.125.ldexp(-steps)
}

test "zooming in as far as it goes and back out restores the view" {
  start = Viewport { x: axis_at(each(0.0, 0.1, -123456.789)), y: axis_at(1.0 / 3.0) }
  var view = start, steps = 0
  while view.zoomed(1, 1) is some(closer) { (view, steps) = (closer, steps + 1) }

  expect steps >= 30
  ruler = view.x.ruler(160)
  expect ruler.span_at(159).width() == ruler.dot_width()
  for _ in 0..steps { view = view.zoomed(-1, -1) else panic("it can't zoom out") }
  expect view == start
}

test "a pan leaves the anchor alone until it would leave the screen" {
  var axis = axis_at(0.3)
  expect axis.pan(40, 160) and axis.anchor == 0.3 and axis.ruler(160).first == -40
  expect axis.pan(80, 160) and axis.anchor == 5.0 and axis.ruler(160).first == 40
  expect axis.pan(-120, 160) and axis.ruler(160) == Axis.new().ruler(160)
}

test "the view stops at the edge of the world" {
  var axis = axis_at(Axis.new().world().high)
  axis.center_on_anchor()
  before = axis
  expect not axis.pan(100, 160) and not axis.move_anchor(1e300) and axis == before
}

test "in any view, dots share their edges, and a value is inside the span of its dot" (seed: Int) {
  var rng = random.new(seed)
  ruler = samples.random_axis(edit rng).ruler(40)
  for position in 0..ruler.size {
    span = ruler.span_at(position)
    expect span.high == ruler.span_at(position + 1).low and span.width() == ruler.dot_width()
    for value in [span.low, span.middle(), interval.next_down(span.high)] {
      expect ruler.position_of(value) == position
    }
  }
}
