// Judges a choice of replacements by solving every covered scenario with all of them together.
import ./gain { Gain }
import ./harms { harms_nobody, stays_ok }
import ./money { Money }
import ./network { Network, Pipe, Product }
import ./scope { Scope }
import ./solving { Scenario }
import ./survey { Survey }

// For each pipe that's replaced, its product's position on the price list.
pub type Choices = Map<Text, Size>

// Gives a pipe a product, or with none, leaves it as it is.
pub data Change { pipe: Text, product: Size? }

pub fn changed(before: Choices, changes: [Change]) -> Choices {
  claim if changes is [only] { is_changed(before, only.pipe, only.product, result) }

  claim if changes is [only] and before.has(only.pipe) { result.size <= before.size }

  // The total only changes by what that pipe costs.
  claim if changes is [only] {
    every scope: Scope {
      total_of(scope, result) - cents_at(scope, only.pipe, only.product)
        == total_of(scope, before) - cents_at(scope, only.pipe, before.get(only.pipe))
    }
  }

  var choices = copy before
  for change in changes {
    if change.product is some(product) {
      choices[change.pipe] = product
    } else {
      _ = choices.swap_remove(change.pipe)
    }
  }

  choices
}

// Whether the choices differ only in that this pipe has this product, or none.
pub spec fn is_changed(before: Choices, pipe: Str, product: Size?, after: Choices) -> Bool {
  every name: Text {
    after.get(name) == if name == pipe { product } else { before.get(name) }
  }
}

// Of two plans, the one with fewer places not ok is better, then the cheaper, and then the one with
// fewer pipes. The cents are wider than Money, so that any two plans can be compared.
pub data Merit { not_ok: Int, cents: i128, pipes: Int }

pub fn Merit.beats(self, other: Merit) -> Bool {
  (@not_ok, @cents, @pipes) < (other.not_ok, other.cents, other.pipes)
}

// The most places that a plan of this cost and this many pipes may leave not ok, and still beat
// this one. It's -1 if no such plan can.
pub fn Merit.most_not_ok_to_beat(self, cents: i128, pipes: Int) -> Int {
  claim every not_ok: Int {
    Merit { not_ok, cents, pipes }.beats(self) == (not_ok <= result)
  }

  wins_a_tie = Merit { not_ok: @not_ok, cents, pipes }.beats(self)
  if wins_a_tie { @not_ok } else { @not_ok - 1 }
}

// `after` has each covered scenario, solved with the choices.
pub type Plan {
  pub readonly choices: Choices,
  pub readonly after: List<Survey>,
  pub readonly merit: Merit,
}
  claim @merit.not_ok == @after.sum(survey => survey.not_ok()) and @merit.pipes == @choices.size

pub fn Plan.empty(scope: Scope) -> Plan {
  claim result.choices.is_empty() and is_solved(result, scope)

  after = scope.scenarios.map(scenario => scenario.before)
  merit = Merit { not_ok: after.sum(survey => survey.not_ok()), cents: 0, pipes: 0 }
  Plan { choices: Map(), after, merit }
}

// Returns the plan if it's allowed.
pub fn Plan.of(scope: Scope, choices: Choices, budget: Money?) -> Plan? {
  claim if succeeds and result is some(plan) {
    plan.choices == choices
      and plan.merit.cents == total_of(scope, choices)
      and plan.merit.pipes == choices.size
      and is_allowed(plan, scope, budget)
  }

  // It's only refused for one of the reasons that the rules give.
  claim if succeeds and result is none {
    not choices.is_empty()
      and ((budget is some(limit) and total_of(scope, choices) > limit.units)
        or (any harmless_survey(_, _, _) returned found { found is none })
        or any gains(_, _) returned is_enough { not is_enough })
  }

  if choices.is_empty() { return Plan.empty(scope) }
  cents = cents_of(scope, choices)
  if not money.is_within(budget, cents) { return none }

  var after = List<Survey>()
  for at, scenario in scope.scenarios {
    invariant after.size == at and every i, survey in after {
      before = scope.scenarios[i].before
      is_solved_with(scope.products, choices, before, survey)
        and harms_nobody(before, survey)
        and stays_ok(before, survey)
    }

    after.push(try harmless_survey(scope, scenario, choices))
  }

  if not gains(scope, after) { return none }

  merit = Merit { not_ok: after.sum(survey => survey.not_ok()), cents, pipes: choices.size }
  Plan { choices, after, merit }
}

pub fn cents_of(scope: Scope, choices: Choices) -> i128 {
  claim result == total_of(scope, choices)
  claim every pipe, _ in choices { scope.sites.has(pipe) }

  var cents: i128 = 0
  for choice in choices.entry_list() { cents += scope.sites[choice.key].costs[choice.value].units }
  cents
}

// Returns none if the scenario isn't solved with the choices, or is harmed by them.
fn harmless_survey(scope: Scope, scenario: Scenario, choices: Choices) -> Survey? {
  claim if succeeds and result is some(after) {
    is_solved_with(scope.products, choices, scenario.before, after)
      and harms_nobody(scenario.before, after)
      and stays_ok(scenario.before, after)
  }

  claim if succeeds and result is none {
    Survey.of failed _
      or any Survey.of(_, _) returned after {
        is_solved_with(scope.products, choices, scenario.before, after)
          and not harms_nobody(scenario.before, after)
      }
  }

  before = scenario.before
  after =
    try Survey.if_solved(relaid(scope.products, choices, before.solution.network), before.minimum)
  if harms.is_harmful(before, after) { return none }
  after
}

pub fn relaid(products: [Product], choices: Choices, network: Network) -> Network {
  claim is_relaid(products, choices, network, result)

  var changed = copy network
  for i, pipe in network.pipes {
    invariant every j, was in network.pipes {
      if j < i {
        is_chosen(products, choices, was, changed.pipes[j])
      } else {
        identical(changed.pipes[j], was)
      }
    }

    if choices.get(pipe.name) is some(product) { changed.set_bore(i, products[product].bore) }
  }

  changed
}

// One scenario may lose, if the others gain more.
fn gains(scope: Scope, after: [Survey]) -> Bool {
  require after.size == scope.scenarios.size

  claim result == gains_in_all(scope, after)

  var total = Gain {}
  for i, scenario in scope.scenarios {
    invariant total.printed.units
      == scope.scenarios[..i].sum(each => each.before.missing())
        - after[..i].sum(survey => survey.missing())
    invariant identical(total.unrounded, unrounded_gain_of(scope, after, i))

    total = total.plus(Gain.between(scenario.before, after[i]))
  }

  total.is_enough()
}

pub spec fn is_allowed(plan: Plan, scope: Scope, budget: Money?) -> Bool {
  is_solved(plan, scope)
    and (every i, scenario in scope.scenarios {
      harms_nobody(scenario.before, plan.after[i]) and stays_ok(scenario.before, plan.after[i])
    })
    and if plan.choices.size > 0 {
      (if budget is some(limit) { plan.merit.cents <= limit.units })
        and gains_in_all(scope, plan.after)
    }
}

// Whether the plan's figures are those of its choices.
pub spec fn is_solved(plan: Plan, scope: Scope) -> Bool {
  (every pipe, _ in plan.choices { scope.sites.has(pipe) })
    and plan.merit.cents == total_of(scope, plan.choices)
    and plan.after.size == scope.scenarios.size
    and every i, scenario in scope.scenarios {
      is_solved_with(scope.products, plan.choices, scenario.before, plan.after[i])
    }
}

// In cents, with each pipe paid for once.
spec fn total_of(scope: Scope, choices: Choices) -> Int {
  choices.entry_list().sum(choice => cents_at(scope, choice.key, choice.value))
}

spec fn cents_at(scope: Scope, pipe: Str, product: Size?) -> Int {
  some(site) = scope.sites.get(pipe) else return 0
  if product is some(chosen) and site.costs.get(chosen) is some(cost) { cost.units } else { 0 }
}

pub spec fn is_solved_with(
  products: [Product],
  choices: Choices,
  before: Survey,
  after: Survey,
) -> Bool {
  is_relaid(products, choices, before.solution.network, after.solution.network)
    and after.minimum == before.minimum
}

// Whether the two networks differ only in that each chosen pipe has its product's bore.
spec fn is_relaid(products: [Product], choices: Choices, before: Network, after: Network) -> Bool {
  identical(after.formula, before.formula)
    and identical(after.nodes, before.nodes)
    and after.pipes.size == before.pipes.size
    and every i, was in before.pipes { is_chosen(products, choices, was, after.pipes[i]) }
}

spec fn is_chosen(products: [Product], choices: Choices, was: Pipe, now: Pipe) -> Bool {
  some(chosen) = choices.get(was.name) else return identical(now, was)
  products.get(chosen) is some(product) and identical(now, Pipe { ..was, bore: product.bore })
}

// The scenarios' shortfall falls as it's printed, and by half a centimetre or more before any
// pressure is rounded.
spec fn gains_in_all(scope: Scope, after: [Survey]) -> Bool {
  after.sum(survey => survey.missing()) < scope.scenarios.sum(scenario => scenario.before.missing())
    and unrounded_gain_of(scope, after, after.size) >= 0.005
}

// Over the first `count` scenarios.
spec fn unrounded_gain_of(scope: Scope, after: [Survey], count: Int) -> F64 {
  some(scenario) = scope.scenarios.get(count - 1) else return 0.0
  some(now) = after.get(count - 1) else return 0.0
  was = scenario.before
  unrounded_gain_of(scope, after, count - 1)
    + (was.missing_unrounded(was.readings.size) - now.missing_unrounded(now.readings.size))
}
