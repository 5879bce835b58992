test "what's spent or owed is earned back by reading, up to the most that can be saved" {
  var allowance = Allowance.new(0)
  allowance.earn(1 << 56)
  allowance.spend(max_savings - 1)
  expect not allowance.is_spent()
  allowance.spend(2)
  expect allowance.is_spent()

  allowance.earn(1)
  allowance.spend(work_per_byte - 2)
  expect not allowance.is_spent()
  allowance.spend(1)
  expect allowance.is_spent()
}

test "a section can only spend half of what was saved before it" {
  var allowance = Allowance.new(1000)
  for share in [500, 250, 125] {
    allowance.begin_section()
    allowance.spend(share - 1)
    expect not allowance.is_spent()
    allowance.spend(1)
    expect allowance.is_spent()
  }
}
