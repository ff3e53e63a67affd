// The share that's added to the pipes' cost, for what an estimate can't foresee.
import ./money { Money }

pub type Percent = Decimal(2) where 0 <= it <= 100

// 100%, in a Percent's units.
const whole = 10_000

// The contingency on pipes that cost this much in all, to the nearest cent with a half going up.
pub fn cents_on(cents: i128, percent: Percent) -> i128 {
  claim is_contingency(cents, percent, result)

  (cents * percent.units + whole / 2).floor_div(whole)
}

// The most that the pipes may cost, for them and their contingency to be within the budget.
pub fn left_for_pipes(budget: Money, percent: Percent) -> Money {
  claim every cents: Int, extra: Int {
    if is_contingency(cents, percent, extra) {
      (cents <= result.units) == (cents + extra <= budget.units)
    }
  }

  claim if percent == 0 { result == budget }

  // Before it's rounded, the total may be over by anything less than half a cent.
  most_unrounded = i128(budget.units) * whole + whole / 2 - 1
  Money.units(Int(most_unrounded.floor_div(whole + percent.units)))
}

// Whether `extra` is that percentage of `cents`, to the nearest cent with a half going up.
pub spec fn is_contingency(cents: Int, percent: Percent, extra: Int) -> Bool {
  -5000 < extra * 10_000 - cents * percent.units <= 5000
}
