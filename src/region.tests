import random { Rng }
import ./enclosure { value_at }
import ./formula { parse }
import ./interval { between }

fn cut_at(text: Str, is_after: Bool) -> Cut {
  value = value_at(parse(text), 0.0) else panic("{text} has no value")
  Cut { bound: Frozen.of(parse(text)), value, is_after }
}

fn below(text: Str) -> Span { Span { end: cut_at(text, is_after: false) } }

fn above(text: Str) -> Span { Span { start: cut_at(text, is_after: true) } }

fn at_least(text: Str) -> Span { Span { start: cut_at(text, is_after: false) } }

test "an open end leaves out its bound, and a closed one has it" {
  (left, rest) = (Region.everywhere().inside(below("1")), Region.everywhere().outside(below("1")))
  expect left.part_of(between(0.0, 2.0)) == between(0.0, 1.0)
  expect left.part_of(between(1.0, 2.0)) is none
  expect rest.part_of(between(0.0, 1.0)) == point(1.0)
}

test "two conditions on one bound leave nothing, or just the bound, even if it isn't a float" {
  bound = each("1", "0.1", "-pi/2")
  rest = Region.everywhere().outside(below(bound))
  expect rest.outside(at_least("( {bound} )")).spans.is_empty()
  expect rest.outside(above(bound)).part_of(between(-9.0, 9.0)) == value_at(parse(bound), 0.0)
}

test "two numbers that round alike may have a gap between them" {
  rest = Region.everywhere().outside(below("0.1")).outside(at_least("0.1000000000000000001"))
  expect rest.may_meet(point(0.1))
}

// A cut, and its true place in hundredths. It's one hundredth off its bound, which is in tenths.
fn random_cut(edit rng: Rng) -> (Cut, Int) {
  (tenths, is_after) = (rng.between(-2, 2) * 5 + rng.below(2), rng.chance(0.5))
  spelling = ["", "", " + 0.3 - 0.3", " * 0.1 * 10"][rng.below(4)]
  (cut_at("{tenths}/10{spelling}", is_after), tenths * 10 + if is_after { 1 } else { -1 })
}

test "a region has every number that it should, and no other that's clear of the bounds" (
  seed: Int,
) {
  var rng = random.new(seed), rest = Region.everywhere()
  var left = List.filled_by(61, i => 5 * (i - 30))
  for done in 1..8 {
    ((start, low), (end, high)) = (random_cut(edit rng), random_cut(edit rng))
    (condition, from, to) = match rng.below(8) {
      0 => (Span { start }, low, 999)
      1 => (Span { end }, -999, high)
      else => (Span { start, end }, low, high)
    }

    (inside, taken) = (rest.inside(condition), left.filter(x => from < x < to))
    rest = rest.outside(condition)
    left.retain(x => not taken.has(x))
    expect rest.spans.size <= done + 1
    for x in -150..=150 by 5 {
      xs = cut_at("{x}/100", is_after: false).value
      for (region, has_it) in [(inside, taken.has(x)), (rest, left.has(x))] {
        if has_it {
          expect region.may_meet(xs) and region.part_of(xs) is not none
        }

        if x % 10 != 0 { expect region.may_meet(xs) == has_it }
      }
    }
  }
}

test "bounds that can't be put in order don't multiply the spans" {
  var rest = Region.everywhere()
  for n in 1..200 {
    (start, end) = (cut_at("0.1 + {n} - {n}", false), cut_at("0.1 + {n} - {n}", true))
    rest = rest.outside(Span { start, end }).outside(Span { start: end, end: start })
  }

  expect rest.spans.size == 2
}
