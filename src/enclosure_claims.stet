// The terms that the claims in enclosure.stet use, and a claim about braces. None of this runs.
//
// The terms that call `enclose`, and their helpers, are ordinary functions only because its proof
// can't use a spec function that calls it. They say independently where a formula may break, so the
// code mustn't call them.
part of enclosure

// Somewhere in the formula is a division, a power or a tangent whose operands may give it a pole.
fn has_zero_divisor(formula: Formula, xs: Interval) -> Bool {
  match formula {
    :x | :number(_) | :rounded(_, _) | :undefined => false
    :negate(inner) => has_zero_divisor(inner, xs)
    :call(function, inner) =>
      has_zero_divisor(inner, xs) or (function is :tan and enclose(inner, xs).may_be_right_angle())
    :combine(operator, a, b) => has_zero_divisor(a, xs)
      or has_zero_divisor(b, xs)
      or (operator is :divide and enclose(b, xs).may_be_zero())
      or (operator is :power and enclose(a, xs).may_be_zero() and enclose(b, xs).may_be_negative())
    :pieces(pieces) => match only_piece(pieces, xs) {
      some(at) => has_zero_divisor(pieces[at].formula, xs)
      none => any_has_zero_divisor(pieces, xs)
    }
  }
}

// Somewhere in the formula is a function whose argument may be outside its domain, a negative
// number to a power that may not be whole, or braces in which no piece may apply.
fn leaves_domain(formula: Formula, xs: Interval) -> Bool {
  match formula {
    :x | :number(_) | :rounded(_, _) => false
    :negate(inner) => leaves_domain(inner, xs)
    :call(function, inner) => leaves_domain(inner, xs) or enclose(inner, xs).may_leave(function)
    :combine(operator, a, b) => leaves_domain(a, xs)
      or leaves_domain(b, xs)
      or (operator is :power
        and enclose(a, xs).may_be_negative()
        and enclose(b, xs).may_be_fraction())
    :pieces(pieces) => match only_piece(pieces, xs) {
      some(at) => leaves_domain(pieces[at].formula, xs)
      none => any_leaves_domain(pieces, xs)
    }
    :undefined => true
  }
}

fn any_has_zero_divisor(pieces: [Piece], xs: Interval) -> Bool {
  last = pieces.last() else return false
  any_has_zero_divisor(pieces[..pieces.size - 1], xs)
    or (last.region.part_of(xs) is some(part) and has_zero_divisor(last.formula, part))
}

fn any_leaves_domain(pieces: [Piece], xs: Interval) -> Bool {
  last = pieces.last() else return false
  any_leaves_domain(pieces[..pieces.size - 1], xs)
    or (last.region.part_of(xs) is some(part) and leaves_domain(last.formula, part))
}

// Somewhere in the formula are braces in which two pieces may apply.
spec fn has_bound(formula: Formula, xs: Interval) -> Bool {
  match formula {
    :x | :number(_) | :rounded(_, _) | :undefined => false
    :negate(inner) | :call(_, inner) => has_bound(inner, xs)
    :combine(_, a, b) => has_bound(a, xs) or has_bound(b, xs)
    :pieces(pieces) => any i, piece in pieces {
      piece.region.may_meet(xs)
        and (has_bound(piece.formula, xs) or any j in 0..i { pieces[j].region.may_meet(xs) })
    }
  }
}

fn Enclosure.may_leave(self, function: Function) -> Bool {
  @ranges().any(range => function.leaves_domain(range))
}

fn Enclosure.may_be_fraction(self) -> Bool { @ranges().any(operators.has_fraction) }

fn Enclosure.may_be_negative(self) -> Bool { @ranges().any(range => range.low < 0.0) }

fn Enclosure.may_be_right_angle(self) -> Bool { @ranges().any(functions.has_right_angle) }

spec fn has_zero(ranges: [Interval]) -> Bool {
  any range in ranges { range.has(0.0) }
}

spec fn has_negative(ranges: [Interval]) -> Bool {
  any range in ranges { range.low < 0.0 }
}

spec fn has_division(images: [Image]) -> Bool {
  any image in images { image is :broken(:division, _) }
}

spec fn has_undefined(images: [Image]) -> Bool {
  any image in images { image is :broken(:gap | :division, _) }
}

// Away from its bounds, a formula is enclosed exactly as it would be with just the pieces that
// apply.
pub proof fn other_pieces_do_not_matter(formula: Formula, xs: Interval) {
  claim if enclose(formula, xs) returns found
      and formula.within(xs) returns plain
      and enclose(plain, xs) returns alone {
    identical(found, alone)
  }

  match formula {
    :negate(inner) | :call(_, inner) => other_pieces_do_not_matter(inner, xs)
    :combine(_, a, b) => {
      other_pieces_do_not_matter(a, xs)
      other_pieces_do_not_matter(b, xs)
    }
    :pieces(pieces) => if only_piece(pieces, xs) is some(at) {
      other_pieces_do_not_matter(pieces[at].formula, xs)
    }
    else => {}
  }
}
