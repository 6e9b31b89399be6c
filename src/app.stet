// The explorer's state, and what the user can do to it. This knows nothing about keys.
//
// The view is anchored on the cursor's point, so a zoom closes in on that.
import ./decimal
import ./enclosure
import ./formula { Formula }
import ./graph { Dots, Grid }
import ./plot { Strip }
import ./search { Direction }
import ./sheet { Curve, Sheet }
import ./shift { gap_between }
import ./source { Saving }
import ./trail { Jump, Partner, Stop, Target, Trail }
import ./viewport { Viewport }

// What came of the last action, for the status line.
pub type Notice =
  | nothing
  | zoom_limit
  | edge_of_world
  | no_other_curve
  | none_until(Quarry, F64)
  | step_limit
  | saving(Saving)

pub type Quarry = root | crossing

const dots_per_pan = 8

data Plot { grid: Grid, strips: Frozen<List<Strip>> }

pub type App {
  pub readonly sheet: Sheet,
  pub readonly traced: Size = 0,     // The cursor is on this curve, which is always drawn.
  pub readonly is_kept: List<Bool>,  // Whether each curve is drawn while another is traced.
  pub readonly chosen: Size = 0,     // The parameter that steps, if there are any.
  pub readonly view: Viewport = Viewport {},
  pub readonly notice: Notice = :nothing,
  pub readonly stop: Stop? = none,  // The root or crossing that the cursor is on.
  pub readonly size: Dots = Dots { across: 2, up: 4 },
  pub shows_help: Bool = false,
  trail: Trail = Trail.new(),
  plots: Map<Size, Plot> = Map(),  // The last one of each curve.
}
  claim @traced < @sheet.curves.size and @is_kept.size == @sheet.curves.size

  // A stop is never stale. Its verdict is about the traced curve, and the cursor is inside it.
  claim if @stop is some(stop) {
    stop.candidate.stretch.has(@view.x.anchor)
      and difference(@sheet.curves, @traced, stop.partner) is some(formula)
      and stop.candidate.is_about(formula)
  }

  // Nor is the trail, whatever has been traced, hidden or zoomed since it was made.
  claim every partner: Partner {
    if difference(@sheet.curves, @traced, partner) is some(formula) {
      @trail.is_true_of(partner, formula)
    }
  }

  // A message that a jump found nothing lasts only while the curves, cursor and zoom are the same.
  claim every method {
    if @notice is :no_other_curve | :none_until(_, _) {
      @traced == old @traced
        and identical(@sheet.curves, old @sheet.curves)
        and @is_kept == old @is_kept
        and identical(@view.x.anchor, old @view.x.anchor)
        and @view.x.level == old @view.x.level
    }
  }

  // A saved plot is that of its own curve, on the grid that's saved with it.
  claim every curve, last in @plots {
    curve < @sheet.curves.size
      and identical(
        last.strips[..],
        plot.plot(@sheet.curves[curve].formula, last.grid.xs, last.grid.ys)[..],
      )
  }

// This is zero where the traced curve meets `partner`. It's none unless both are in the file.
pub spec fn difference(curves: [Curve], traced: Size, partner: Partner) -> Formula? {
  own = try curves.get(traced)
  match partner {
    :axis => own.formula
    :curve(other) => {
      theirs = try curves.get(other)
      if not (gap_between(own.formula, theirs.formula) returns _) { return none }
      gap_between(own.formula, theirs.formula)
    }
  }
}

pub fn App.new(take sheet: Sheet) -> App {
  is_kept = List.filled(sheet.curves.size, true)
  App { sheet, is_kept }
}

pub fn App.grid(self) -> Grid { Grid.new(@view, @size) }

pub fn App.formula(self) -> read Formula { @sheet.curves[@traced].formula }

pub fn App.others_drawn(self) -> List<Size> {
  List.filled_by(@sheet.curves.size, at => Size(at)).filter(at => at != @traced and @is_kept[at])
}

// Returns what to draw of a curve. It's worked out again only if the view has moved.
pub fn App.strips_of(edit self, curve: Size) -> Frozen<List<Strip>> {
  claim identical(result[..], plot.plot(@sheet.curves[curve].formula, @grid().xs, @grid().ys)[..])
  claim identical(self, App { ..old self, plots: @plots })

  grid = @grid()
  if @plots.get(curve) is some(last) and last.grid == grid { return last.strips }

  strips = Frozen.of(plot.plot(@sheet.curves[curve].formula, grid.xs, grid.ys))
  @plots[curve] = Plot { grid, strips }
  strips
}

pub fn App.cursor(self) -> F64 { @view.x.anchor }

// Returns none if the traced formula has no value there, or none that floats can hold.
pub fn App.cursor_height(self) -> F64? {
  value = try enclosure.value_at(@formula(), @cursor())
  if value.width().is_finite() { decimal.simplest(value) } else { none }
}

pub fn App.resize(edit self, size: Dots) {
  if size == @size { return }

  @size = size
  @view.x.scroll_to_anchor(size.across)
  @anchor_height()
}

// Moves the view by this many steps.
pub fn App.pan(edit self, right: Int, up: Int) {
  // A move across starts from the picture as it's shown, and one up or down leaves x alone.
  cut = if right == 0 { 0 } else { @grid().cut }
  var view = @view
  view.x.scroll_to_anchor(@size.across, cut)
  has_moved =
    view.x.pan(right * dots_per_pan, @size.across, cut) and view.y.pan(up * dots_per_pan, @size.up)
  if view.x.anchor != @cursor() { @leave_trail() }
  @view = view
  @finish_move(has_moved)
}

// Positive steps zoom in. Returns false, and leaves the view alone, at the limit.
pub fn App.zoom(edit self, x_steps: Int, y_steps: Int) -> Bool {
  // A zoom changes nothing but the view and the notice, so undoing it in the view undoes it all.
  claim identical(self, App { ..old self, view: @view, notice: @notice })
  claim match (old @view).zoomed(x_steps, y_steps) {
    some(view) => result and identical(@view, view)
    none => not result and identical(@view, old @view)
  }

  zoomed = @view.zoomed(x_steps, y_steps) else {
    @notice = :zoom_limit
    return false
  }

  @view = zoomed
  @notice = :nothing
  true
}

pub fn App.go_home(edit self) {
  @leave_trail()
  @view = Viewport {}
  @finish_move(true)
}

pub fn App.move_cursor(edit self, dots: Int) {
  @leave_trail()
  @scroll_to_cursor()
  has_moved = @view.x.step_anchor(dots)
  @scroll_to_cursor()
  @finish_move(has_moved)
}

pub fn App.center_on_cursor(edit self) {
  @view.x.center_on_anchor()
  @notice = if @center_on_height() { :nothing } else { :edge_of_world }
}

// Goes this many places down the file, and around from its end.
pub fn App.trace_another(edit self, places: Int) {
  @leave_trail()
  @traced = (@traced + places).floor_mod(@sheet.curves.size)
  @finish_move(true)
}

pub fn App.toggle_kept(edit self) {
  @notice = :nothing
  @is_kept[@traced] = not @is_kept[@traced]
}

// Leaves only the traced curve, or brings all of them back if it's already alone.
pub fn App.toggle_others(edit self) {
  @notice = :nothing
  @is_kept = List.filled(@sheet.curves.size, @others_drawn().is_empty())
}

// Goes this many places along the parameters, and around from their end.
pub fn App.choose_another(edit self, places: Int) {
  if @sheet.parameters.is_empty() { return }

  @notice = :nothing
  @chosen = (@chosen + places).floor_mod(@sheet.parameters.size)
}

// Moves the chosen parameter this many steps up.
pub fn App.step(edit self, steps: i8) {
  claim if (old @sheet).parameters.get(old @chosen) is some(known) {
    match known.stepped(steps) {
      some(moved) => @sheet.has_set(old @sheet, @chosen, moved) and @starts_afresh(old self)
      none => identical(self, App { ..old self, notice: :step_limit })
    }
  }

  if @sheet.parameters.is_empty() { return }

  var changed = @sheet
  if changed.step(@chosen, steps) {
    @change_to(changed, @traced, @is_kept)
  } else {
    @notice = :step_limit
  }
}

// Takes a new formula, or a parameter's line. A mistake changes nothing.
pub fn App.add_line(edit self, typed: Str) {
  claim if fails {
    identical(self, old self)
  } else {
    @starts_afresh(old self)
      or (identical(@sheet.curves, old @sheet.curves)
        and @sheet.parameters == old @sheet.parameters)
  }

  var changed = @sheet
  match changed.add(typed) {
    :nothing => @sheet = changed
    :curve => @change_to(changed, @is_kept.size, @is_kept + [true])
    :parameter(at) => {
      @change_to(changed, @traced, @is_kept)
      @chosen = at
    }
  }
}

// Replaces the traced formula, or deletes it if the line is empty. A mistake changes nothing.
pub fn App.replace_traced(edit self, typed: Str) {
  claim if fails { identical(self, old self) } else { @starts_afresh(old self) }

  var changed = @sheet, is_kept = @is_kept
  if not changed.replace(@traced, typed) { _ = is_kept.remove(@traced) }
  @change_to(changed, min(@traced, is_kept.size - 1), is_kept)
}

pub fn App.report(edit self, saving: Saving) { @notice = :saving(saving) }

// Forgets all that was worked out from the old sheet. The picture and the cursor's x stay.
fn App.change_to(edit self, take changed: Sheet, traced: Size, take is_kept: List<Bool>) {
  proved require traced < changed.curves.size and is_kept.size == changed.curves.size

  self = App { sheet: changed, traced, is_kept, chosen: @chosen, view: @view, size: @size }
  @anchor_height()
}

spec fn App.starts_afresh(self, before: App) -> Bool {
  @stop is none
    and @notice is :nothing
    and identical(@trail, Trail.new())
    and @plots.is_empty()
    and identical(@view.x, before.view.x)
    and @view.y.ruler(@size.up) == before.view.y.ruler(before.size.up)
}

pub fn App.jump(edit self, quarry: Quarry, direction: Direction) {
  claim @traced == old @traced and identical(@sheet.curves, old @sheet.curves)
  claim match @notice {
    :nothing => @stop is some(stop)
      and @cursor() == stop.x
      and (old self).seeks(quarry, stop.partner)
      and @passed_nothing(old self, :to(stop), quarry, direction)
    :none_until(sought, x) => sought == quarry
      and @cursor() == old @cursor()
      and @passed_nothing(old self, :none_until(x), quarry, direction)
    :no_other_curve => @cursor() == old @cursor()
      and every partner: Partner { not (old self).seeks(quarry, partner) }

    // A stop that the cursor couldn't go to doesn't count as visited.
    :edge_of_world => @cursor() == old @cursor() and identical(@trail, Trail.new())
    :zoom_limit | :step_limit | :saving(_) => false
  }

  targets = @targets(quarry)
  if targets.is_empty() {
    @notice = :no_other_curve
    return
  }

  match @trail.jump(targets, @view.x, direction) {
    :to(stop) => @go_to(stop)
    :none_until(x) => @notice = :none_until(quarry, x)
  }
}

// A root is a meeting with the axis, and a crossing is one with any other curve that's drawn.
spec fn App.seeks(self, quarry: Quarry, partner: Partner) -> Bool {
  match partner {
    :axis => quarry is :root
    :curve(other) => quarry is :crossing and other != @traced and @is_kept.get(other) == true
  }
}

// Each meeting that `jump` went past is in a stop that the cursor has been to.
spec fn App.passed_nothing(
  self,
  before: App,
  jump: Jump,
  quarry: Quarry,
  direction: Direction,
) -> Bool {
  @trail.counts_only_visits(before.trail, jump, before.view.x, direction)
    and every partner: Partner {
      if before.seeks(quarry, partner)
          and difference(@sheet.curves, @traced, partner) is some(formula) {
        before.trail.reports_passed_roots(partner, formula, jump, before.view.x, direction)
      }
    }
}

fn App.targets(self, quarry: Quarry) -> List<Target> {
  claim every partner: Partner {
    @seeks(quarry, partner) == any target in result { target.partner == partner }
  }

  claim every target in result {
    identical(difference(@sheet.curves, @traced, target.partner), some(target.difference))
  }

  match quarry {
    :root => [Target { partner: :axis, difference: @formula() }]
    :crossing => {
      others = @others_drawn()
      found = others.map(other => Target {
        partner: :curve(other),
        difference: gap_between(@formula(), @sheet.curves[other].formula),
      })

      prove every other: Size { @seeks(quarry, :curve(other)) == others.has(other) }
      found
    }
  }
}

// The view moves only if the stop is off the screen.
fn App.go_to(edit self, stop: Stop) {
  proved require stop.candidate.stretch.has(stop.x)
    and difference(@sheet.curves, @traced, stop.partner) is some(formula)
    and stop.candidate.is_about(formula)

  claim @traced == old @traced and identical(@sheet.curves, old @sheet.curves)
  claim match @notice {
    :nothing =>
      identical(@stop, some(stop)) and @cursor() == stop.x and identical(@trail, old @trail)
    :edge_of_world => @cursor() == old @cursor() and identical(@trail, Trail.new())
    else => false
  }

  claim (@notice is :nothing) == (old @view).x.world().has(stop.x)

  grid = @grid()
  @scroll_to_cursor()
  if not @view.x.move_anchor(stop.x) {
    @leave_trail()
    return @finish_move(false)
  }

  @stop = stop
  if grid.xs.visible_position_of(stop.x) is none { @view.x.center_on_anchor() }

  // A crossing that's too high to show at this zoom is still reported.
  if @cursor_height() is some(y) and grid.ys.visible_position_of(y) is none {
    _ = @center_on_height()
  }

  @finish_move(true)
}

// Before the cursor moves, this keeps any scroll that long numbers have forced on the picture.
fn App.scroll_to_cursor(edit self) { @view.x.scroll_to_anchor(@size.across, @grid().cut) }

fn App.leave_trail(edit self) { (@stop, @trail) = (none, Trail.new()) }

fn App.finish_move(edit self, has_moved: Bool) {
  @notice = if has_moved { :nothing } else { :edge_of_world }
  @anchor_height()
}

// Anchors the view on the cursor's point, or at its own middle if that point is off the screen.
fn App.anchor_height(edit self) {
  ys = @grid().ys
  height = if @cursor_height() is some(y) and ys.visible_position_of(y) is not none {
    y
  } else {
    ys.value_at(ys.size / 2)
  }

  // At the very edge of the world, the old anchor stays.
  _ = @view.y.move_anchor(height)
}

// Returns false if the cursor's point is too far up or down to show at this zoom.
fn App.center_on_height(edit self) -> Bool {
  height = @cursor_height() else return true
  if not @view.y.move_anchor(height) { return false }

  @view.y.center_on_anchor()
  true
}
