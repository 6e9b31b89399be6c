// Words the line under the graph.
import extra/tui { Run, Style }
import ./app { App, difference }
import ./decimal
import ./enclosure { Enclosure, enclose }
import ./interval { Interval, between, point }
import ./trail { Stop }
import ./verdict { Doubt, Verdict, crosses_zero }

pub fn line(app: App) -> List<Run> {
  claim result.size > 0
  claim (result[0].text == "Confirmed") == (app.notice is :nothing and is_on_sign_change(app))
  claim (result[0].text == "Possible")
    == (app.notice is :nothing and app.stop is not none and not is_on_sign_change(app))

  match app.notice {
    :nothing => if app.stop is some(stop) {
      describe_stop(app, stop)
    } else {
      [Run { text: readout(app) }]
    }
    :zoom_limit => warning("The view can't zoom any further.")
    :edge_of_world => warning("The view can't go any further. Zoom out first.")
    :step_limit => warning("A parameter can't have more than six digits before the point.")
    :saving(:saved) => [Run { text: "Saved the formulas and values to the file." }]
    :saving(:has_changed) => warning("The file has changed on disk, and wasn't saved.")
    :saving(:failed(reason)) => warning("The file can't be written, and wasn't saved: {reason}.")
    :no_other_curve => warning("No other curve is drawn.")
    :none_until(quarry, x) => {
      end = decimal.write(roughly(x, app))
      advice = if x.abs() < app.view.x.world().high { "Press again" } else { "Zoom out" }
      warning("No {quarry.name} ahead, as far as x ≈ {end}. {advice} to look further.")
    }
  }
}

// The cursor is in a stop, over which the traced curve passes through its partner without a break.
spec fn is_on_sign_change(app: App) -> Bool {
  app.stop is some(stop)
    and stop.candidate.stretch.has(app.cursor())
    and difference(app.sheet.curves, app.traced, stop.partner) is some(formula)
    and crosses_zero(formula, stop.candidate.stretch)
}

fn warning(text: Str) -> List<Run> { [Run { text, style: Style { bold: true } }] }

fn readout(app: App) -> Text {
  x = point(app.cursor())
  y = enclose(app.formula(), x)
  "x {decimal.describe(x, app.view.x.dot_width())}   y {describe_height(y, app)}"
}

fn describe_height(y: Enclosure, app: App) -> Text {
  match y {
    :unbroken(arc) => decimal.describe(arc.range, app.view.y.dot_width())
    :broken(_, []) => "is undefined"
    :broken(:jump, _) => "may step here"
    :broken(:gap | :division, _) => "may be undefined"
  }
}

fn describe_stop(app: App, stop: Stop) -> List<Run> {
  verdict = stop.candidate.verdict
  place = describe_place(app, stop)
  doubt = if verdict is :possible(reason) { " ({explain(reason)})" } else { "" }
  details = match stop.partner {
    :axis => " root {place}{doubt}"
    :curve(other) => " crossing {place}{doubt} with {app.sheet.curves[other].text}"
  }

  [label(verdict), Run { text: details }]
}

table label(verdict: Verdict) -> Run {
  :confirmed   => Run { text: "Confirmed", style: Style { color: :green, bold: true } }
  :possible(_) => Run { text: "Possible", style: Style { color: :yellow, bold: true } }
}

table explain(doubt: Doubt) -> Str {
  :may_break    => "the curve may break"
  :same_sign    => "no change of sign"
  :unclear_sign => "too close to tell"
  :too_large    => "too large to work out"
}

fn describe_place(app: App, stop: Stop) -> Text {
  (stretch, dot_width) = (stop.candidate.stretch, app.view.x.dot_width())
  if stretch.width() > dot_width / 100.0 {
    return "between x ≈ {decimal.write(roughly(stretch.low, app))} and {decimal.write(roughly(stretch.high, app))}"
  }

  x = "at x ≈ {decimal.write(decimal.rounded(stretch, dot_width))}"
  if stop.partner is :curve(_) and enclose(app.formula(), stretch) is :unbroken(arc) {
    return "{x}, y {decimal.describe(arc.range, app.view.y.dot_width())}"
  }

  x
}

// The end of a stretch or a search is only worth giving to a small part of a dot.
fn roughly(x: F64, app: App) -> F64 {
  slack = app.view.x.dot_width() / 400.0
  decimal.simplest(between(x - slack, x + slack))
}
