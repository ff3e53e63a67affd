// Builds a plan by always buying what removes the most shortfall for its cost. It can get to a
// place that takes several pipes to cure, when the widest product is over the budget or does harm.
import ./plan { Change, Plan, changed }
import ./ranking { Money }
import ./scope { Scope }

// The value is the shortfall removed for each cent, when the change was last tried.
type Offer { change: Change, value: F64 }

// Returns the best plan that it passes on the way.
pub fn build(scope: Scope, budget: Money?) -> Plan {
  var offers = Heap<Offer>()
  for pipe, _ in scope.sites {
    for product in 0..scope.products.size {
      offers.push(Offer { change: Change { pipe, product }, value: F64.infinity() }, comes_first)
    }
  }

  // A change is seldom worth more after another is made, so only the leading one is tried again.
  var current = Plan.empty(scope), best = Plan.empty(scope)
  while current.merit.not_ok > 0 and offers.pop(comes_first) is some(offer) {
    next = Plan.of(scope, changed(current.choices, [offer.change]), budget) else continue
    gain = shortfall_of(current) - shortfall_of(next)
    if gain <= 0 { continue }

    // What's free or saves money counts as a cent.
    value = F64(gain) / F64(max(next.merit.cents - current.merit.cents, 1))
    if offers.peek() is some(rival) and rival.value > value {
      offers.push(Offer { ..offer, value }, comes_first)
      continue
    }

    current = next
    if current.merit.beats(best.merit) { best = current }
  }

  best
}

fn comes_first(a: Offer, b: Offer) -> Bool { a.value > b.value }

// In centimetres.
fn shortfall_of(found: Plan) -> Int { found.after.sum(survey => survey.shortfall().units) }
