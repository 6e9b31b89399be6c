// Makes random changes to an App, and to a plain model of its formulas and parameters.
import random { Rng }
import ./sheet

// Numbers are in millionths.
data Knob { letter: Char, value: Int, step: Int }

// A capital letter in `pattern` stands for a parameter.
data Entry { pattern: Text, is_kept: Bool = true }

data Model {
  knobs: List<Knob>,
  entries: List<Entry>,
  traced: Int = 0,
  chosen: Int = 0,
  comments: List<Text>,
}

const opening = "# waves\r\n  a = 1.0 step 0.5  # height\r\n\r\ny = a sin(x) # main\r\nx^2 - 2"

fn Model.new() -> Model {
  Model {
    knobs: [Knob { letter: 'a', value: 1_000_000, step: 500_000 }],
    entries: [Entry { pattern: "y = A sin(x)" }, Entry { pattern: "x^2 - 2" }],
    comments: ["# waves", "# height", "# main"],
  }
}

const patterns = [
  "Ax^2 + Bx - 1",
  "x/A",
  "x^B",
  "A^2",
  "2^x + K",
  "2^x",
  "g = 1/(x - K)",
  "x - A",
  `{x < A: x - B, A <= x < 1/B: 1}`,
]

const values = [0, 100_000, -300_000, 1_900_000, -2_000_000, 1, 999_999_999_999, -999_999_900_000]
const steps = [100_000, 1_000_000, 250_000, 1, 999_999_999_999]

fn spelled(millionths: Int) -> Text {
  sign = if millionths < 0 { "-" } else { "" }
  "{sign}{millionths.abs() / 1_000_000}.{(millionths.abs() % 1_000_000).zero_pad(6)}"
}

// Returns none if a letter isn't defined.
fn Model.in_brackets(self, pattern: Str) -> Text? {
  var text = ""
  for char in pattern.chars {
    text += if char is 'A'..='Z' {
      "({spelled((try @knobs.first_where(knob => knob.letter == char.lower_ascii())).value)})"
    } else {
      "{char}"
    }
  }

  text
}

// Opens a file with no parameters, in the same view.
fn Model.opened_like(self, app: App) -> App {
  texts = @entries.map(entry => @in_brackets(entry.pattern) else panic("its letters are defined"))
  App {
    sheet: sheet.parse(texts.join("\n")),
    traced: @traced,
    is_kept: @entries.map(entry => entry.is_kept),
    view: app.view,
    size: app.size,
  }
}

// Each of these returns whether it has changed a formula or a value.
fn Model.step(edit self, edit app: App, sign: i8) -> Bool {
  app.step(sign)
  edit knob = @knobs[@chosen]
  value = knob.value + knob.step * sign
  if value.abs() > 999_999_999_999 {
    expect app.notice is :step_limit
    return false
  }

  knob.value = value
  true
}

fn Model.define(edit self, edit app: App, edit rng: Rng, comment: Str) -> Bool {
  (letter, value) = ("abk".char_list()[rng.below(3)], values[rng.below(values.size)])
  step: Int? = if rng.chance(0.5) { steps[rng.below(steps.size)] } else { none }
  ending = if step is some(given) { " step {spelled(given)}" } else { "" }
  app.add_line("{letter} = {spelled(value)}{ending}{comment}")

  @chosen = @knobs.find_where(knob => knob.letter == letter) else @knobs.size
  if @chosen == @knobs.size { @knobs.push(Knob { letter, value, step: 100_000 }) }
  @knobs[@chosen] = Knob { letter, value, step: step else @knobs[@chosen].step }
  true
}

fn Model.add(edit self, edit app: App, pattern: Str, comment: Str) -> Bool {
  if @in_brackets(pattern) is none {
    expect app.add_line(pattern.lower_ascii() + comment) fails _
    return false
  }

  app.add_line(pattern.lower_ascii() + comment)
  @traced = @entries.size
  @entries.push(Entry { pattern })
  true
}

fn Model.replace(edit self, edit app: App, pattern: Str, comment: Str) -> Bool {
  if @in_brackets(pattern) is none or (pattern.is_empty() and @entries.size == 1) {
    expect app.replace_traced(pattern.lower_ascii() + comment) fails _
    return false
  }

  app.replace_traced(pattern.lower_ascii() + comment)
  @entries[@traced].pattern = pattern
  if pattern.is_empty() { _ = @entries.remove(@traced) }
  if @traced == @entries.size { @traced -= 1 }
  true
}

fn Model.change(edit self, edit app: App, edit rng: Rng) -> Bool {
  pattern = patterns[rng.below(patterns.size)]
  comment = if rng.chance(0.3) { "# note {@comments.size}." } else { "" }
  has_changed = match rng.below(7) {
    0..=2 => return @step(edit app, if rng.chance(0.5) { 1 } else { -1 })
    3 => @define(edit app, edit rng, comment)
    4 => @add(edit app, pattern, comment)
    5 => @replace(edit app, pattern, comment)
    else => @replace(edit app, "", comment)
  }

  if has_changed { @comments.push(comment) }
  has_changed
}

fn Model.roam(edit self, edit app: App, edit rng: Rng) {
  match rng.below(6) {
    0 => {
      app.trace_another(1)
      @traced = (@traced + 1) % @entries.size
    }
    1 => {
      app.choose_another(1)
      @chosen = (@chosen + 1) % @knobs.size
    }
    2 => {
      app.toggle_kept()
      @entries[@traced].is_kept = not @entries[@traced].is_kept
    }
    3 => app.pan(rng.between(-1, 1), rng.between(-1, 1))
    else => _ = app.zoom(rng.between(-1, 1), rng.between(-1, 1))
  }
}

fn small_app() -> App {
  var app = App.new(sheet.parse(opening))
  app.resize(Dots { across: 16, up: 16 })
  app
}

test "after any change, curves are drawn and searched as in a file with the values in brackets" (
  seed: Int,
) {
  var rng = random.new(seed), model = Model(), app = small_app()
  for _ in 0..8 {
    model.roam(edit app, edit rng)
    (grid, cursor) = (app.grid(), app.cursor())
    if not model.change(edit app, edit rng) { continue }

    expect app.grid() == grid and app.cursor() == cursor
    expect app.stop is none and app.notice is :nothing
    expect app.traced == model.traced and app.is_kept == model.entries.map(entry => entry.is_kept)

    // This also leaves plots, stops and a trail for the next change to forget.
    var fresh = model.opened_like(app)
    for at in 0..model.entries.size { expect app.strips_of(at) == fresh.strips_of(at) }
    (quarry, direction) = (Quarry.all[rng.below(2)], Direction.all[rng.below(2)])
    app.jump(quarry, direction)
    fresh.jump(quarry, direction)
    expect app.stop == fresh.stop and app.notice == fresh.notice and app.view == fresh.view
  }
}

test "after any changes, a saved file has the same formulas, values, steps and comments" (
  seed: Int,
) {
  var rng = random.new(seed), model = Model(), app = small_app()
  for _ in 0..20 {
    model.roam(edit app, edit rng)
    _ = model.change(edit app, edit rng)
    contents = app.sheet.contents()
    saved = sheet.parse(contents)
    expect saved.curves == app.sheet.curves and saved.parameters == app.sheet.parameters
    expect saved.curves.map(curve => curve.text)
      == model.entries.map(entry => entry.pattern.lower_ascii())
    expect model.knobs == saved.parameters.map(found => Knob {
      letter: found.letter,
      value: found.value.units,
      step: found.step.units,
    })

    expect app.chosen == model.chosen and model.comments.all(comment => contents.contains(comment))
    expect contents.starts_with("# waves\r\n  a = ") and contents.contains("\r\n\r\n")
  }
}
