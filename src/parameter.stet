// A letter that stands for a number, and the line that defines it, such as b = -1 step 0.25.
import scan { Scanner }
import ./formula { SyntaxError, Values }
import ./line { in_place_of }

pub type Letter = Char where formula.can_be_parameter(it)

// Decimals are exact, so that steps leave no rounding behind.
pub type Amount = Decimal(6)

pub type Value = Amount where -1_000_000 < it < 1_000_000
pub type Step = Amount where 0 < it < 1_000_000

const max_digits = 6
const default_step: Step = 0.1

pub data Parameter { letter: Letter, value: Value, step: Step = default_step }

// What one line says, which may leave the step out.
pub data Definition { letter: Letter, value: Value, step: Step? }

pub fn Parameter.new(definition: Definition) -> Parameter {
  Parameter {
    letter: definition.letter,
    value: definition.value,
    step: definition.step else default_step,
  }
}

// It keeps its step, unless the line gives one.
pub fn Parameter.redefined(self, definition: Definition) -> Parameter {
  Parameter { ..self, value: definition.value, step: definition.step else @step }
}

// Moves it this many steps up. Returns none if the value would then have too many digits.
pub fn Parameter.stepped(self, steps: i8) -> Parameter? {
  spec millionths = @value.units + @step.units * steps
  claim match result {
    some(moved) =>
      moved.value.units == millionths and moved.letter == @letter and moved.step == @step
    none => millionths <= -1_000_000_000_000 or millionths >= 1_000_000_000_000
  }

  Parameter { ..self, value: try Value.of(@value + @step * steps) }
}

// Whatever a step does, the opposite one is allowed, and gives back the very same parameter.
pub proof fn step_is_undone(parameter: Parameter, up: i8, down: i8) {
  require Int(up) + down == 0

  claim if parameter.stepped(up) is some(moved) { moved.stepped(down) == parameter }
}

pub fn Parameter.value_text(self) -> Text { write(@value) }

fn write(amount: Amount) -> Text { amount.text().without_trailing_zeros() }

// Brings the line that defined it up to date, and changes only the numbers that differ.
pub fn Parameter.written_over(self, text: Str) -> Text {
  written = (parse(text) catch _ { none }) else panic("it has been read before")
  (label, some(numbers)) = text.cut('=') else panic("a definition has =")
  (value_part, step_part) = numbers.cut_text("step")
  value: Text = if written.value == @value { value_part.trim() } else { write(@value) }
  step = step_part else {
    ending = if @step == default_step { "" } else { " step {write(@step)}" }
    return "{label}={in_place_of(value_part, value + ending)}"
  }

  new_step: Text = if written.step == @step { step } else { in_place_of(step, write(@step)) }
  "{label}={in_place_of(value_part, value)}step{new_step}"
}

// Each value is read from its digits, so that it's exactly what those would be in a formula.
pub fn values_of(parameters: [Parameter]) -> Values {
  Map.of(parameters, parameter => {
    value = formula.parse(parameter.value_text()) catch _ { panic("a decimal is a formula") }
    (Char(parameter.letter), value)
  })
}

// Returns the letter that a line is meant to define, whether or not the rest of it can be read.
pub fn letter_defined_by(text: Str) -> Letter? {
  (left, right) = text.cut('=')
  [name] = left.trim().char_list() else return none
  if formula.find_x(try right) is none { Letter.of(name) } else { none }
}

// Returns none if the line isn't meant to define a parameter.
pub fn parse(text: Str) -> Definition? {
  letter = try letter_defined_by(text)
  var input = scan.new(text)
  _ = input.eat_until('=')
  _ = input.eat("=")

  value = parse_value(edit input)
  step: Step? = if input.eat_token("step") { parse_step(edit input) } else { none }
  if input.skip_to_token() is not none {
    fail mistake_at(input, "a parameter's line is like a = 2 or b = -1 step 0.25")
  }

  Definition { letter, value, step }
}

fn parse_step(edit input: Scanner) -> Step {
  _ = input.skip_to_token()
  start = input
  Step.of(parse_value(edit input)) else fail mistake_at(start, "a step has to be more than 0")
}

const digits = ascii_set("0123456789")

fn parse_value(edit input: Scanner) -> Value {
  is_negative = formula.eat_minus(edit input)
  start = input
  whole = input.eat_while(digits)
  fraction = if input.eat(".") { input.eat_while(digits) } else { "" }
  if whole.size > max_digits or fraction.size > max_digits {
    fail mistake_at(start, "this has more than {max_digits} digits on one side of the point")
  }

  size = Amount.read(input.text_since(start.offset()))
    else fail mistake_at(start, "expected a parameter's number, such as 2 or -0.25")
  if is_negative { -size } else { size }
}

fn mistake_at(place: Scanner, message: Str) -> SyntaxError {
  SyntaxError { column: place.text_since(0).char_count() + 1, message }
}
