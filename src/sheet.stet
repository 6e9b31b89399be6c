// A file of formulas and parameters: one on each line, with # starting a comment.
import ./formula { Formula, SyntaxError, Values }
import ./line { Line }
import ./parameter { Definition, Letter, Parameter }

// `text` is the formula as it was written. `formula` has the parameters' values in it.
pub data Curve { text: Text, formula: Formula }

// Lines and columns count from 1.
pub data Mistake { line: Int, column: Int, message: Text }

pub type SheetError = no_formulas | mistakes(List<Mistake>)

pub type Curves = List<Curve> where it.size > 0

pub type Sheet {
  pub readonly curves: Frozen<Curves>,
  pub readonly parameters: List<Parameter>,
  mark: Text,                 // The byte order mark, if the file has one.
  lines: Frozen<List<Line>>,  // A parameter's line has its first numbers, whatever they are now.
}

// Fails with the first mistake of every line that has one, so that they can be mended in one go.
pub fn parse(contents: Str) -> Sheet {
  mark = if contents.starts_with("\u{feff}") { "\u{feff}" } else { "" }
  lines = line.split(contents[mark.size..])
  texts = lines.map(each => each.text)
  var mistakes = List<Mistake>()
  parameters = parameters_in(texts, edit mistakes)
  found = curves_in(texts, parameter.values_of(parameters), edit mistakes)
  if not mistakes.is_empty() {
    fail SheetError.mistakes(mistakes.sorted_by(each => each.line))
  }

  curves = Curves.of(found) else fail SheetError.no_formulas
  Sheet { curves: Frozen.of(curves), parameters, mark, lines: Frozen.of(lines) }
}

fn parameters_in(texts: [Text], edit mistakes: List<Mistake>) -> List<Parameter> {
  var parameters = List<Parameter>()
  for index, text in texts {
    letter = parameter.letter_defined_by(text) else continue
    if parameters.any(earlier => earlier.letter == letter) {
      column = first_column(text)
      mistakes.push(Mistake { line: index + 1, column, message: "{letter} is already defined" })
      continue
    }

    definition = parameter.parse(text) catch e {
      mistakes.push(Mistake { line: index + 1, column: e.column, message: e.message })

      // The letter still counts as defined, so that its formulas aren't faulted too.
      parameters.push(Parameter { letter, value: 0 })
      continue
    }

    parameters.push(Parameter(definition else panic("the line defines {letter}")))
  }

  parameters
}

fn curves_in(texts: [Text], values: Values, edit mistakes: List<Mistake>) -> List<Curve> {
  var curves = List<Curve>()
  for index, text in texts {
    if not is_formula(text) { continue }

    parsed = formula.parse(text, values) catch e {
      mistakes.push(Mistake { line: index + 1, column: e.column, message: e.message })
      continue
    }

    curves.push(Curve { text: text.trim(), formula: parsed })
  }

  curves
}

fn is_formula(text: Str) -> Bool {
  not text.is_blank() and parameter.letter_defined_by(text) is none
}

// What a typed line has added. A curve is the last one, and a parameter has this place.
pub type Addition = nothing | curve | parameter(Size)

pub fn Sheet.add(edit self, typed: Str) -> Addition {
  added = typed_line(typed)
  if parameter.parse(added.text) is some(definition) {
    return :parameter(@define(definition, added))
  }

  if added.text.is_blank() {
    if not added.comment.is_empty() { @append(added) }
    return :nothing
  }

  curve = @read_curve(added.text)
  @curves.edit_value((edit curves) => curves.push(curve))
  @append(added)
  :curve
}

// Returns false if the line is empty, and so has deleted the curve.
pub fn Sheet.replace(edit self, at: Size, typed: Str) -> Bool {
  Line { text, comment, .. } = typed_line(typed)
  if parameter.letter_defined_by(text) is not none {
    fail SyntaxError {
      column: first_column(text),
      message: "a parameter can't replace a formula. Define it with n",
    }
  }

  var curves: List<Curve> = @curves.value
  if text.is_blank() { _ = curves.remove(at) } else { curves[at] = @read_curve(text) }
  @curves = Frozen.of(Curves.of(curves)
    else fail SyntaxError { column: 1, message: "the only formula can't be deleted" })
  @lines.edit_value((edit lines) => rewrite_formula(edit lines, at, text, comment))
  not text.is_blank()
}

// A deleted formula's line goes too, unless it has a comment.
fn rewrite_formula(edit lines: List<Line>, curve: Size, text: Str, comment: Str) {
  at = List.filled_by(lines.size, i => i).filter(i => is_formula(lines[i].text))[curve]
  lines[at].text = if text.is_blank() { "" } else { line.in_place_of(lines[at].text, text.trim()) }
  lines[at].add_comment(comment)
  if text.is_blank() and lines[at].comment.is_empty() { _ = lines.remove(at) }
}

fn Sheet.append(edit self, added: Line) {
  @lines.edit_value((edit lines) => line.append(edit lines, added))
}

// A line break is refused, since the file would take it for two lines.
fn typed_line(typed: Str) -> Line {
  if line.split(typed).first() is some(first) and not first.end.is_empty() {
    column = (first.text + first.comment).char_count() + 1
    fail SyntaxError { column, message: "a line can't have a line break" }
  }

  Line(typed)
}

fn first_column(text: Str) -> Int { text.size - text.trim_start().size + 1 }

fn Sheet.read_curve(self, text: Str) -> Curve {
  Curve { text: text.trim(), formula: formula.parse(text, parameter.values_of(@parameters)) }
}

// Returns the parameter's place.
fn Sheet.define(edit self, definition: Definition, added: Line) -> Size {
  at = @parameters.find_where(known => known.letter == definition.letter) else {
    @parameters.push(Parameter(definition))
    @append(added)
    return @parameters.size - 1
  }

  @set_parameter(at, @parameters[at].redefined(definition))
  @lines.edit_value((edit lines) => {
    edit own = lines.first_where(each => defines(each, definition.letter))
      else panic("every parameter has a line")
    own.add_comment(added.comment)
  })

  at
}

// Returns false, and changes nothing, if the value would have too many digits.
pub fn Sheet.step(edit self, at: Size, steps: i8) -> Bool {
  claim match (old @parameters)[at].stepped(steps) {
    some(moved) => result and @has_set(old self, at, moved)
    none => not result and identical(self, old self)
  }

  @set_parameter(at, @parameters[at].stepped(steps) else return false)
  true
}

// Every formula is read again, so nothing of the old value can be left in one.
fn Sheet.set_parameter(edit self, at: Size, changed: Parameter) {
  claim @has_set(old self, at, changed)

  @parameters[at] = changed
  values = parameter.values_of(@parameters)
  @curves = Frozen.of(@curves.map(curve => read_again(curve.text, values)))
}

fn read_again(text: Str, values: Values) -> Curve {
  Curve { text, formula: formula.parse(text, values) catch _ { panic("it has been read before") } }
}

// Only this parameter differs, and each curve is what its text reads as with the values of now.
pub spec fn Sheet.has_set(self, before: Sheet, at: Size, changed: Parameter) -> Bool {
  @parameters.size == before.parameters.size
    and @curves.size == before.curves.size
    and (every i, known in @parameters {
      known == if i == at { changed } else { before.parameters[i] }
    })
    and every i, curve in @curves {
      identical(curve, read_again(before.curves[i].text, parameter.values_of(@parameters)))
    }
}

// Returns what to save, which differs from what was read only where something has been changed.
pub fn Sheet.contents(self) -> Text {
  var contents = @mark
  for each in @lines {
    text = match @parameters.first_where(known => defines(each, known.letter)) {
      some(known) => known.written_over(each.text)
      none => each.text
    }

    contents.add(Line { ..each, text }.written())
  }

  contents
}

fn defines(each: Line, letter: Letter) -> Bool { parameter.letter_defined_by(each.text) == letter }
