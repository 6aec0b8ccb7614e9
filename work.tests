test "a portion that runs out only costs what it was given" {
  var budget = Budget.new(:at_most(100)), portion = budget.portion(10)
  expect portion.spend(1_000) fails Exhausted {}
  expect budget.settle(portion) == 11 and budget.spent == 11
}

test "a portion can't get round the limit" {
  var budget = Budget.new(:at_most(100))
  budget.spend(95)
  var portion = budget.portion(10)
  expect portion.spend(6) fails Exhausted {}
  expect budget.settle(portion) fails Exhausted {}
}
