// The figures on a shopping list.
import ./contingency { Percent, is_contingency }
import ./money { Money }
import ./plan { Plan, is_solved }
import ./scope { Scope }

// The plan's total is too large to count.
pub data ExtremeTotal {}

// `product` is a position on the price list.
pub data Purchase { pipe: Text, product: Size, cost: Money }

pub type Bill {
  pub readonly purchases: List<Purchase>,
  pub readonly contingency: Money?,
  pub readonly total: Money,
}
  // The total is exactly the sum of the rows above it.
  claim @total.units == @purchases.sum(row => row.cost.units) + (@contingency?.units else 0)

pub fn Bill.of(scope: Scope, shown: Plan, percent: Percent?) -> Bill {
  proved require is_solved(shown, scope)

  claim if succeeds { is_bill_for(result, scope, shown, percent) }

  extra = contingency.cents_on(shown.merit.cents, percent else 0)
  Bill {
    purchases: purchases_of(scope, shown),
    contingency: if percent is none { none } else { counted(extra) },
    total: counted(shown.merit.cents + extra),
  }
}

// In the order that the scenarios first have the pipes.
fn purchases_of(scope: Scope, shown: Plan) -> List<Purchase> {
  proved require is_solved(shown, scope)

  claim are_purchases_for(result, scope, shown)

  purchases = shown.choices.entry_list().map(choice => {
    Purchase {
      pipe: choice.key,
      product: choice.value,
      cost: scope.sites[choice.key].costs[choice.value],
    }
  })

  pipes = scope.sites.keys()
  purchases.sorted_by(row => pipes.find(row.pipe) else panic("only a site is chosen"))
}

fn counted(cents: i128) -> Money { Money.units(Int.of(cents) else fail ExtremeTotal {}) }

pub spec fn is_bill_for(bill: Bill, scope: Scope, shown: Plan, percent: Percent?) -> Bool {
  are_purchases_for(bill.purchases, scope, shown)
    and if percent is some(given) {
      bill.contingency is some(extra) and is_contingency(shown.merit.cents, given, extra.units)
    } else {
      bill.contingency is none
    }
}

spec fn are_purchases_for(purchases: [Purchase], scope: Scope, shown: Plan) -> Bool {
  purchases.size == shown.choices.size
    and purchases.sum(row => row.cost.units) == shown.merit.cents
    and every row in purchases {
      shown.choices.get(row.pipe) == some(row.product)
        and scope.sites.get(row.pipe) is some(site)
        and site.costs.get(row.product) == some(row.cost)
    }
}
