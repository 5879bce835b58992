const talk = Excerpt { text: "\{ x = f(1, y)", opener_at: 0 }
const lost_section = Excerpt { text: "\{17,k5hv4oLNI6", opener_at: 0 }

test "talk can't spend what a section needs, and only a section that's found pays for more" {
  var budget = Budget.new()
  budget.for_slow_guesses(talk).spend(first_doubtful_savings)
  budget.earn_for_text(1_000_000)
  expect budget.for_slow_guesses(talk).is_spent()
  expect not budget.for_slow_guesses(lost_section).is_spent()

  if each(false, true) {
    budget.earn_for_scanned_section()
  } else {
    budget.earn_for_guessed_section(1)
  }

  expect not budget.for_slow_guesses(talk).is_spent()
}
