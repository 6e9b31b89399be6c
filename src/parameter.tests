import ./formula { problem_with }

test "a parameter has a value, and may have a step" {
  expect parse(each("a = 2", " a=2 ", "a\t= 2.", "a = 000002.000000"))
    == Definition { letter: 'a', value: 2, step: none }
  expect parse(each("b = -1 step 0.25", "b = −1.0  step  .25"))
    == Definition { letter: 'b', value: -1, step: 0.25 }
  expect parse("z = -999999.999999 step 0.000001")
    == Definition { letter: 'z', value: -999_999.999999, step: 0.000001 }
}

test "the step is 0.1 unless it's given" {
  expect parse("a = 2") is some(found) and Parameter(found).step == 0.1
}

test "other labels, and lines that use x, aren't parameters" {
  expect parse(each("x = 2", "y = 2", "e = 2", "A = 2", "ab = 2", "a1 = 2", "π = 2")) is none
  expect parse(each("f(x) = 2", "g = x^2", "g = exp(x)", "g = ex", "a", "= 2", "")) is none
}

test "any other form is a mistake" {
  right =
    each("", "pi/2", "exp(1)", "b", "+1", "--1", "1e3", "1/2", "1 2", "1,5", ".", "= 1", "(1)")
  expect problem_with(parse, "a = {right}") != "none"
    and problem_with(parse, "a = 1 step {right}") != "none"
}

test "a mistake is reported where it is" {
  expect problem_with(parse, "h = pi/2") == "5: expected a parameter's number, such as 2 or -0.25"
  expect problem_with(parse, "a = −1/2")
    == "7: a parameter's line is like a = 2 or b = -1 step 0.25"
  expect problem_with(parse, "b = 1 step {each("0", "-1", "0.0")}")
    == "12: a step has to be more than 0"
  expect problem_with(parse, "a = {each("1000000", "0000001", "0.0000001", "1.0000000")}")
    == "5: this has more than 6 digits on one side of the point"
}

test "every value is read back as it's written" (parameter: Parameter) {
  expect parse("a = {parameter.value_text()}") is some(found) and found.value == parameter.value
}

test "any text is read, or refused at a place in it" (picks: List<u8>, tail: Text) {
  tokens = ["1", "999", "0", ".", "-", "−", " ", "step", "e", "="]
  text = "a =" + picks.map(pick => tokens[pick % tokens.size]).join("") + tail
  _ = parse(text) catch e {
    expect 4 <= e.column <= text.char_count() + 1
    return
  }
}

test "a line feed doesn't restart the count of columns" {
  expect parse("a =\n") fails SyntaxError { column: 5, .. }
}

test "steps are exact, and stop at six digits" {
  expect Parameter { letter: 'a', value: 0.3 }.stepped(-3)?.value == 0
  top = Parameter { letter: 'a', value: 999_999.999998, step: 0.000001 }
  expect top.stepped(1)?.value == 999_999.999999 and top.stepped(2) is none
  expect Parameter { letter: 'a', value: -999_999.9 }.stepped(-1) is none
}
