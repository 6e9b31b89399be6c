// The explorer's state, and what the user can do to it. This knows nothing about keys.
import ./graph { Dots, Grid }
import ./sheet { Curves }
import ./viewport { Viewport }

// What came of the last action, for the status line.
pub type Notice = nothing | zoom_limit | edge_of_world

pub type App {
  pub readonly curves: Frozen<Curves>,
  pub readonly view: Viewport = Viewport {},
  pub readonly notice: Notice = :nothing,
  size: Dots = Dots { across: 2, up: 4 },
}

pub fn App.new(take curves: Curves) -> App { App { curves: Frozen.of(curves) } }

pub fn App.grid(self) -> Grid { Grid.new(@view, @size) }

pub fn App.resize(edit self, size: Dots) { @size = size }

// Moves the view by this many steps, each of which is a few cells.
pub fn App.pan(edit self, right: Int, up: Int) {
  has_moved = @view.x.pan(right * 8, @size.across) and @view.y.pan(up * 8, @size.up)
  @notice = if has_moved { :nothing } else { :edge_of_world }
}

// Positive steps zoom in. Returns false, and leaves the view alone, at the limit.
pub fn App.zoom(edit self, x_steps: Int, y_steps: Int) -> Bool {
  zoomed = @view.zoomed(x_steps, y_steps) else {
    @notice = :zoom_limit
    return false
  }

  @view = zoomed
  @notice = :nothing
  true
}

pub fn App.go_home(edit self) {
  @view = Viewport {}
  @notice = :nothing
}
