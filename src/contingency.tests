test "a contingency is rounded to the nearest cent, and a half goes up" {
  expect cents_on(72_554, 10) == 7255 and cents_on(72_555, 10) == 7256
  expect cents_on(145_000, 12.25) == 17_763
  expect cents_on(4999, 0.01) == 0 and cents_on(5000, 0.01) == 1
}

test "0% adds nothing, and 100% adds as much again" (cents: u64) {
  expect cents_on(cents, 0) == 0 and cents_on(cents, 100) == cents
}

test "the pipes get what the contingency leaves, as it's rounded" {
  expect left_for_pipes(1100, 10) == 1000

  // The contingency on 0.04 is 0.00, and on 0.05 it's 0.01.
  expect left_for_pipes(each<Money>(0.04, 0.05), 10) == 0.04
  expect left_for_pipes(0.06, 10) == 0.05
}

fn expect_most_that_fits(budget: Money, percent: Percent) {
  most = i128(left_for_pipes(budget, percent).units)
  expect most + cents_on(most, percent) <= budget.units
  expect most + 1 + cents_on(most + 1, percent) > budget.units
}

test "what's left for the pipes fits the budget, and a cent more doesn't" (
  cents: u32,
  percent: Percent,
) {
  expect_most_that_fits(Money.units(cents), percent)
}

test "that goes for the smallest budget and the largest too" {
  expect_most_that_fits(Money.units(each(0, Int.max_value())), each<Percent>(0, 0.01, 50, 100))
}
