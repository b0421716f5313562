import tasks

test "a budget of steps pays for exactly that many" (max_steps: u8) {
  var budget = Budget(1h, max_steps), paid = 0
  while budget.spend() { paid += 1 }
  expect paid == max_steps and budget.is_spent and not budget.spend()
}

test "a budget of time pays until then" {
  var budget = Budget(10s, none)
  _ = tasks.sleep(9s)
  expect budget.spend()
  _ = tasks.sleep(1s)
  expect not budget.spend() and budget.steps == 1
}
