// A tenant that had four servers has to take 48 steps before the quotas are worth finding.

test "the draws are narrowed each time that the steps have doubled" {
  var budget = Budget.new(4), paid = List<(Int, Int)>()
  for step in 1..=300 {
    budget.count_step()
    if budget.for_narrowing() is some(effort) { paid.push((step, effort)) }
  }

  expect paid == [(64, 64 * 32), (128, 128 * 32), (256, 256 * 32)]
}

test "a branch is paid once for each step since it began" {
  var budget = Budget.new(4)
  for _ in 0..1000 { budget.count_step() }

  var account = budget.open_account()
  for _ in 0..47 { budget.count_step() }
  expect budget.for_branch(edit account) is none

  budget.count_step()
  expect budget.for_branch(edit account) == 48 * 32
  expect budget.for_branch(edit account) is none

  for _ in 0..100 { budget.count_step() }
  expect budget.for_branch(edit account) == 100 * 32
}
