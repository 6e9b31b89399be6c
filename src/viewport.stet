// Which part of the plane is on the screen.
//
// The plane is a grid of dots, each a power of two wide, so that every edge is an exact float. Dot
// i is centered on i times that width. Zooming changes nothing but the power, which is what makes
// it exactly reversible.
import ./interval { Interval, between }

// The limits of floats, with room to spare.
const max_level = 900
const max_dot_bits = 50

type Level = Int where -max_level <= it <= max_level

// One direction of the view.
pub type Axis {
  pub readonly level: Level = -3,  // A dot is 2^level wide.
  pub readonly anchor: F64 = 0.0,  // This stays at the same place on the screen during a zoom.
  pub readonly offset: Int = 0,    // How many dots the anchor is from the middle of the screen.
}
  claim can_show(@anchor, @level)

// Whether floats can tell the dots near `value` apart.
fn can_show(value: F64, level: Int) -> Bool {
  -max_level <= level <= max_level and value.abs() <= 1.0.ldexp(level + max_dot_bits)
}

pub fn Axis.new() -> Axis { Axis {} }

pub fn Axis.dot_width(self) -> F64 { 1.0.ldexp(@level) }

// The values that the view can move to at this zoom.
pub fn Axis.world(self) -> Interval {
  edge = 1.0.ldexp(@level + max_dot_bits)
  between(-edge, edge)
}

fn Axis.anchor_dot(self) -> Int {
  @anchor.ldexp(-@level).round_half_ceiling().to_int() else panic("an anchor can be shown")
}

pub fn Axis.ruler(self, size: Size) -> Ruler {
  Ruler { first: @anchor_dot() - @offset - size / 2, size, level: @level }
}

// Moves the anchor and leaves the picture where it is. Returns false if that's outside the world.
pub fn Axis.move_anchor(edit self, value: F64) -> Bool {
  if not can_show(value, @level) { return false }

  middle = @anchor_dot() - @offset
  @anchor = value
  @offset = @anchor_dot() - middle
  true
}

// Moves it to the middle of a dot, this many dots along.
pub fn Axis.step_anchor(edit self, dots: Int) -> Bool {
  @move_anchor(F64(@anchor_dot() + dots).ldexp(@level))
}

pub fn Axis.center_on_anchor(edit self) { @offset = 0 }

// Scrolls just far enough. Here and below, the lowest `cut` of the dots aren't on the screen.
pub fn Axis.scroll_to_anchor(edit self, size: Size, cut: Size = 0) {
  @offset = nearest_on_screen(@offset, size, cut)
}

// Moves the view, and drags the anchor along if it would leave the screen. Returns false at the
// edge of the world.
pub fn Axis.pan(edit self, dots: Int, size: Size, cut: Size = 0) -> Bool {
  offset = nearest_on_screen(@offset - dots, size, cut)
  dragged = offset - (@offset - dots)
  anchor = if dragged == 0 { @anchor } else { F64(@anchor_dot() + dragged).ldexp(@level) }
  if not can_show(anchor, @level) { return false }

  self = Axis { level: @level, anchor, offset }
  true
}

fn nearest_on_screen(offset: Int, size: Size, cut: Size) -> Int {
  offset.clamp(cut - size / 2, max(size - 1, 0) - size / 2)
}

pub data Viewport { x: Axis = Axis.new(), y: Axis = Axis.new() }

// Doubles the magnification this many times on each axis, or halves it for a negative number.
// Returns none if floats couldn't show the result.
pub fn Viewport.zoomed(self, x_steps: Int, y_steps: Int) -> Viewport? {
  claim (result is not none)
    == (can_show(@x.anchor, @x.level - x_steps) and can_show(@y.anchor, @y.level - y_steps))
  claim if result is some(view) {
    view.x.level == @x.level - x_steps and view.y.level == @y.level - y_steps
  }

  Viewport { x: try @x.zoomed(x_steps), y: try @y.zoomed(y_steps) }
}

fn Axis.zoomed(self, steps: Int) -> Axis? {
  level = @level - steps
  if can_show(@anchor, level) { Axis { ..self, level } } else { none }
}

// The dots that the screen has along one axis, at positions from 0 for the lowest value.
pub data Ruler { first: Int, size: Size, level: Level }

pub fn Ruler.without_first(self, dots: Size) -> Ruler {
  Ruler { ..self, first: @first + dots, size: @size - dots }
}

pub fn Ruler.dot_width(self) -> F64 { 1.0.ldexp(@level) }

pub fn Ruler.value_at(self, position: Int) -> F64 { F64(@first + position).ldexp(@level) }

// Neighboring dots share an edge, so no real number falls between them.
pub fn Ruler.span_at(self, position: Int) -> Interval {
  dot = F64(@first + position)
  between((dot - 0.5).ldexp(@level), (dot + 0.5).ldexp(@level))
}

pub fn Ruler.span(self) -> Interval { @span_at(0).hull(@span_at(@size - 1)) }

// Returns -1 or `size` for any value that's off the screen on that side.
pub fn Ruler.position_of(self, value: F64) -> Int {
  value.ldexp(-@level).round_half_ceiling().to_int_clamped(@first - 1, @first + @size) - @first
}

pub fn Ruler.visible_position_of(self, value: F64) -> Int? {
  position = @position_of(value)
  if 0 <= position < @size { position } else { none }
}

// Whatever a zoom does, the opposite one is allowed, and gives back the very same view.
pub proof fn zoom_is_undone(view: Viewport, x_steps: i16, y_steps: i16) {
  claim if view.zoomed(x_steps, y_steps) is some(zoomed) {
    zoomed.zoomed(-Int(x_steps), -Int(y_steps)) is some(back) and identical(back, view)
  }
}

// A higher value is never drawn lower down.
pub proof fn positions_rise(ruler: Ruler, low: F64, high: F64) {
  require low <= high

  claim ruler.position_of(low) <= ruler.position_of(high)

  prove low.ldexp(-ruler.level) <= high.ldexp(-ruler.level)

  rounding_keeps_order(low.ldexp(-ruler.level), high.ldexp(-ruler.level))
}

proof fn rounding_keeps_order(a: F64, b: F64) {
  require a <= b

  claim every low: Int, high: Int {
    if low <= high {
      a.round_half_ceiling().to_int_clamped(low, high)
        <= b.round_half_ceiling().to_int_clamped(low, high)
    }
  }

  // The prover follows rounding only between limits. Beyond these, a number is clamped anyway.
  if a <= -1e19 {
    prove a.ceil() <= (-1e19).ceil()
    prove a.ceil() - 1.0 <= a.ceil()
    prove a.round_half_ceiling() <= -9.9e18
  } else if b >= 1e19 {
    prove b.ceil() >= b
    prove b.ceil() - 1.0 >= 1e19 - 1.0
    prove b.round_half_ceiling() >= 9.9e18
  } else {
    prove a.round_half_ceiling() <= b.round_half_ceiling()
  }
}
