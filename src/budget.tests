fn Budget.take_steps(edit self, count: Int) {
  for _ in 0..count { expect @take_step(1) }
}

test "a longer formula gets fewer steps, but never too few" {
  (work, steps) = each((1, 40_000), (100, 10_000), (1_000_000, 200))
  var budget = Budget(0.0, 1.0), taken = 0
  while budget.take_step(work) { taken += 1 }
  expect taken == steps
}

test "a search that's stuck in one dot cuts coarsely, until it has cleared that dot" {
  var budget = Budget(0.0, 1.0)
  budget.take_steps(patience)
  expect budget.min_width() == finest
  budget.take_steps(1)
  budget.note_progress(1.0)
  expect budget.min_width() == coarsest
  budget.note_progress(1.5)
  expect budget.min_width() == finest
}

test "a try at expanding has to be earned, and more follow only if it helps" {
  (has_helped, more) = each((false, 0), (true, tries_after_success))
  var budget = Budget(0.0, 1.0)
  budget.take_steps(steps_for_a_try - 1)
  expect not budget.can_expand()
  budget.take_steps(1)
  expect budget.can_expand()
  budget.note_expansion(has_helped)
  for _ in 0..more {
    expect budget.can_expand()
    budget.note_expansion(has_helped: false)
  }

  expect not budget.can_expand()
}
