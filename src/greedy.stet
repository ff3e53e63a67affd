// Finds plans to start from, by always making the change that's the best value for money. They can
// cure a place that takes several pipes, when the widest product is over the budget or does harm.
import ./money { Money }
import ./plan { Change, Plan, changed }
import ./scope { Scope }

// The value is what the change was worth when it was last tried.
type Offer { change: Change, value: F64 }

// Starts with nothing, and buys what removes the most shortfall for its cost. It returns the best
// plan that it passes on the way.
pub fn build(scope: Scope, budget: Money?) -> Plan {
  var offers = all_offers(scope), current = Plan.empty(scope), best = Plan.empty(scope)
  while current.merit.not_ok > 0 {
    current = advance(edit offers, current, scope, budget, gain_per_cent) else break
    if current.merit.beats(best.merit) { best = current }
  }

  best
}

// Makes the savings that leave the fewest more places not ok, until the plan is within the budget.
pub fn cut_back(scope: Scope, budget: Money?, take dear: Plan) -> Plan? {
  var offers = all_offers(scope), current = dear
  while not money.is_within(budget, current.merit.cents) {
    current = try advance(edit offers, current, scope, none, cures_per_cent_saved)
  }

  current
}

fn all_offers(scope: Scope) -> Heap<Offer> {
  var offers = List<Offer>()
  for pipe, _ in scope.sites {
    for product in [none] + List.filled_by(scope.products.size, i => some(Size(i))) {
      offers.push(Offer { change: Change { pipe, product }, value: F64.infinity() })
    }
  }

  Heap.of(offers, comes_first)
}

// Takes the best offer, and discards any that it finds to have no value. One is seldom worth more
// after another is taken, so only the leading one is tried again.
fn advance(
  edit offers: Heap<Offer>,
  current: Plan,
  scope: Scope,
  budget: Money?,
  value_of: fn(Plan, Plan) -> F64?,
) -> Plan? {
  while offers.pop(comes_first) is some(offer) {
    choices = changed(current.choices, [offer.change])
    if choices == current.choices { continue }
    next = Plan.of(scope, choices, budget) else continue
    value = value_of(current, next) else continue
    if not (offers.peek() is some(runner_up) and runner_up.value > value) { return next }
    offers.push(Offer { ..offer, value }, comes_first)
  }

  none
}

fn comes_first(a: Offer, b: Offer) -> Bool { a.value > b.value }

// What's free or saves money counts as costing a cent.
fn gain_per_cent(current: Plan, next: Plan) -> F64? {
  gain = shortfall_of(current) - shortfall_of(next)
  if gain > 0 {
    F64(gain) / F64(max(next.merit.cents - current.merit.cents, 1))
  } else {
    none
  }
}

// This is usually negative.
fn cures_per_cent_saved(current: Plan, next: Plan) -> F64? {
  saved = current.merit.cents - next.merit.cents
  if saved > 0 { F64(current.merit.not_ok - next.merit.not_ok) / F64(saved) } else { none }
}

// In centimetres.
fn shortfall_of(found: Plan) -> Int { found.after.sum(survey => survey.shortfall().units) }
