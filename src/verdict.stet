// Decides whether a candidate for a root is confirmed. The search only proposes stretches, and no
// other module can make a Candidate, so a slip in the search can't confirm a false root.
import ./enclosure { enclose, value_at }
import ./formula { Formula }
import ./interval { Interval }
import ./overflow

// Why a root is only possible.
pub type Doubt =
  | may_break     // The sign could change by a jump, or across an undefined place.
  | same_sign     // The curve may touch zero, dip through it twice or just miss it.
  | unclear_sign  // At an end of the stretch, the value is within rounding of zero.
  | too_large     // Only overflow keeps the value from being told apart from zero.

pub type Verdict = confirmed | possible(Doubt)

pub type Candidate { pub readonly stretch: Interval, pub readonly verdict: Verdict }

pub fn judge(formula: Formula, stretch: Interval) -> Candidate {
  claim identical(result.stretch, stretch)
  claim (result.verdict is :confirmed) == crosses_zero(formula, stretch)
  claim result.is_about(formula)

  verdict = verdict_on(formula, stretch)
  is_too_large = verdict is :possible(_) and overflow.is_only_doubt(formula, stretch)
  Candidate { stretch, verdict: if is_too_large { :possible(:too_large) } else { verdict } }
}

// It's confirmed exactly if this formula's sign changes over its stretch, without a break.
pub spec fn Candidate.is_about(self, formula: Formula) -> Bool {
  (@verdict is :confirmed) == crosses_zero(formula, @stretch)
}

// The sign changes over an unbroken stretch.
pub spec fn crosses_zero(formula: Formula, stretch: Interval) -> Bool {
  enclose(formula, stretch) is :unbroken(_)
    and value_at(formula, stretch.low) is some(first)
    and value_at(formula, stretch.high) is some(last)
    and ((first.high < 0.0 and last.low > 0.0) or (first.low > 0.0 and last.high < 0.0))
}

fn verdict_on(formula: Formula, stretch: Interval) -> Verdict {
  if enclose(formula, stretch) is :broken(_, _) { return :possible(:may_break) }

  first = sign_at(formula, stretch.low) else return :possible(:unclear_sign)
  last = sign_at(formula, stretch.high) else return :possible(:unclear_sign)
  if first == last { :possible(:same_sign) } else { :confirmed }
}

pub type Sign = negative | positive

// Returns none unless the sign is certain.
pub fn sign_at(formula: Formula, x: F64) -> Sign? {
  value = try value_at(formula, x)
  if value.high < 0.0 { :negative } else if value.low > 0.0 { :positive } else { none }
}
