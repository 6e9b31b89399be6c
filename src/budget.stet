// Rations the effort of one search, so that a key takes no more than a moment.
//
// A step is one look at a segment of the way ahead. The count of them settles when the search gives
// up, how finely it cuts, and whether it may expand a polynomial.

// A search ends after `max_steps`, or once it has taken `min_steps` and done `max_work`.
const min_steps = 200
const max_steps = 40_000
const max_work = 1_000_000

// These are parts of a dot. A segment that can't be cleared is cut down to `finest`. Near a
// repeated root that would take too long, so after `patience` steps in one dot, `coarsest` will do.
pub const finest = 1e-12
pub const coarsest = 1.0 / 1024.0
const patience = 2_000

// Expanding a formula's polynomials costs more than a step, and few need it. So a search earns one
// try in this many steps. A try that doesn't help is spent, and one that does leaves it several.
const steps_for_a_try = 64
const tries_after_success = 32

pub type Budget {
  pub readonly dot_width: F64,
  steps: Int = 0,  // This includes the one that's being taken.
  work: Int = 0,
  dot_start: F64,  // Where the search entered the dot that it's in.
  first_step_in_dot: Int = 1,
  tries_left: Int = 0,
}

pub fn Budget.new(start: F64, dot_width: F64) -> Budget { Budget { dot_width, dot_start: start } }

// Returns false if the search has to end instead. `work` is the size of what the step evaluates.
pub fn Budget.take_step(edit self, work: Int) -> Bool {
  @steps += 1
  @work += work
  if @steps % steps_for_a_try == 0 { @tries_left += 1 }
  @steps <= min_steps or (@steps <= max_steps and @work <= max_work)
}

// Patience starts afresh once the search has cleared a whole dot.
pub fn Budget.note_progress(edit self, reached: F64) {
  if (reached - @dot_start).abs() > @dot_width {
    (@dot_start, @first_step_in_dot) = (reached, @steps)
  }
}

// A segment that's this narrow isn't cut again.
pub fn Budget.min_width(self) -> F64 {
  @dot_width * if @steps - @first_step_in_dot < patience { finest } else { coarsest }
}

pub fn Budget.can_expand(self) -> Bool { @tries_left > 0 }

pub fn Budget.note_expansion(edit self, has_helped: Bool) {
  @tries_left = if has_helped { tries_after_success } else { @tries_left - 1 }
}
