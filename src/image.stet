// What one function or operator makes of whole intervals: the values that it takes, and whether it
// may break on the way.
import ./interval { Interval }

// The ways in which a curve may break, from the mildest to the worst.
pub type Break =
  | jump      // It's defined everywhere, but may step, as floor(x) does.
  | gap       // It may be undefined, as sqrt(x) is below 0.
  | division  // It may divide by zero.

pub fn Break.worse(self, other: Break) -> Break {
  if Int(other) > Int(self) { other } else { self }
}

// `whole` is certain to be defined and continuous. `broken` has a range for each branch, so that
// the values between the two sides of a pole or a step are left out. With none, it's defined
// nowhere.
pub type Image = whole(Interval) | broken(Break, List<Interval>)

pub fn Image.ranges(self) -> List<Interval> {
  match self {
    :whole(range) => [range]
    :broken(_, ranges) => ranges
  }
}
