test "a budget grows tenfold, once, after a motif that covers under a sixteenth of the rest" {
  var budget = Budget.new(3000).divided_by(3)
  budget.adapt(10, 160)
  expect budget.allowed_bytes() == 1000
  for covered_count in [10, 10, 161] {
    budget.adapt(covered_count, 161)
    expect budget.allowed_bytes() == 10_000
  }
}
