// Looks for the best plan. There are too many to try, so it starts from a few likely ones, and
// improves each by small changes until none helps.
import ./greedy
import ./money { ExtremeCost, Money }
import ./plan { Change, Choices, Plan, changed, is_allowed, is_changed }
import ./scope { Scope }
import ./screen { Screen }
import ./solving { Scenario }

// Changes to different pipes, which are tried together.
type Move = List<Change>

// `for_all` is the plan for all of the scenarios, if the scope leaves some out. It needn't be
// allowed.
pub fn find(scope: Scope, budget: Money?, for_all: Choices? = none) -> Plan {
  claim if succeeds { is_allowed(result, scope, budget) }
  claim if succeeds { was_held_against_empty(result, scope) }

  // The plan for all has been tried, and either isn't allowed or isn't better.
  claim if succeeds and for_all is some(choices) {
    was_held_against(result, scope, choices, budget)
  }

  // No money is wasted: each replacement has been dropped, and bought in each cheaper way, and that
  // wasn't allowed or left more places not ok.
  claim if succeeds {
    every pipe, _ in result.choices { has_no_saving(result, scope, pipe, budget) }
  }

  // Nothing about `propose` is proved, since its plan is checked here. What follows has claims that
  // it keeps the plan allowed and makes it no worse, whatever the screen rules out.
  proposed = checked(scope, budget, propose(scope, budget, for_all).choices)

  // `propose` only challenges with no budget. There the plan for all may lose to a plan that's too
  // dear, or improve into one, so it needs another chance within the budget.
  trim(scope, budget, challenge(scope, budget, proposed, for_all))
}

// Solves the proposal again, and takes it if it's better than buying nothing.
fn checked(scope: Scope, budget: Money?, proposal: Choices) -> Plan {
  claim if succeeds {
    is_allowed(result, scope, budget) and was_held_against_empty(result, scope)
  }

  allowed = Plan.of(scope, proposal, budget) else panic("the search keeps to allowed plans")
  empty = Plan.empty(scope)
  if allowed.merit.beats(empty.merit) { allowed } else { empty }
}

fn propose(scope: Scope, budget: Money?, for_all: Choices?) -> Plan {
  // A budget that this plan fits only rules out other plans, so it needs no search of its own.
  searched = search(scope, none, none)
  limited = if money.is_within(budget, searched.merit.cents) {
    searched
  } else {
    search(scope, budget, greedy.cut_back(scope, budget, searched))
  }

  // This is the plan that's shown without a budget, so it's challenged as `find` would challenge it
  // then. A budget that it fits mustn't give a worse one.
  unlimited = challenge(scope, none, searched, for_all)
  is_affordable = money.is_within(budget, unlimited.merit.cents)
  if is_affordable and unlimited.merit.beats(limited.merit) { unlimited } else { limited }
}

// The plan that's shown for all of these scenarios with no budget, less any pipe that the scope
// can't choose. There's none if one of their costs is too large to count.
pub fn find_for_all(all: [Scenario], scope: Scope) -> Choices? {
  claim if succeeds and result is none { Scope.of failed _ }
  claim if succeeds and result is some(choices) {
    any find(whole, limit, for_all) returned found {
      identical(whole.scenarios, all)
        and identical(whole.products, scope.products)
        and limit is none
        and for_all is none
        and every pipe: Text {
          choices.get(pipe) == if scope.sites.has(pipe) { found.choices.get(pipe) } else { none }
        }
    }
  }

  whole = Scope.of(all, scope.products) catch ExtremeCost(_) { return none }
  var choices = copy find(whole, none).choices
  choices.retain((pipe, _) => scope.sites.has(pipe))
  choices
}

// Goes on from the plan for all if it's allowed and better. It isn't one of the search's starts,
// since a better start can end in a worse plan.
fn challenge(scope: Scope, budget: Money?, take best: Plan, for_all: Choices?) -> Plan {
  claim if succeeds { is_no_worse(result, old best, scope, budget) }
  claim if succeeds and for_all is some(choices) {
    was_held_against(result, scope, choices, budget)
  }

  choices = for_all else return best
  found = Plan.of(scope, choices, budget) else return best
  if found.merit.beats(best.merit) { improve(scope, budget, found) } else { best }
}

// `likely` is one more plan to start from, which has to be allowed.
fn search(scope: Scope, budget: Money?, take likely: Plan?) -> Plan {
  var best = best_single(scope, budget)
  for found in [Plan.of(scope, widest(scope), budget), some(greedy.build(scope, budget)), likely] {
    trimmed = trim(scope, budget, found else continue)
    if trimmed.merit.beats(best.merit) { best = trimmed }
  }

  improve(scope, budget, best)
}

// It's the empty plan if no single replacement is better.
fn best_single(scope: Scope, budget: Money?) -> Plan {
  var screen = Screen.new(Plan.empty(scope))
  _ = make_best_move(edit screen, single_moves(Map(), scope), scope, budget)
  screen.plan
}

// The widest product, in every pipe that's narrower in some scenario.
fn widest(scope: Scope) -> Choices {
  var choices: Choices = Map()
  product = scope.products.find_min_by(each => -each.bore.diameter) else return choices
  for scenario in scope.scenarios {
    for pipe in scenario.before.solution.network.pipes {
      if scope.sites.has(pipe.name) and pipe.bore.diameter < scope.products[product].bore.diameter {
        choices[pipe.name] = product
      }
    }
  }

  choices
}

// Stops at a plan that can't be bettered by changing any one pipe, or one of its own along with any
// other.
fn improve(scope: Scope, budget: Money?, take start: Plan) -> Plan {
  claim if succeeds { is_no_worse(result, old start, scope, budget) }

  var screen = Screen.new(start)
  make_single_moves(edit screen, scope, budget)

  // The pipes take turns. One is done if no pair that it's in betters the plan as it now stands.
  var turns = scope.sites.keys(), done = Set<Text>()
  while turns.find_where(pipe => screen.plan.choices.has(pipe) and not done.has(pipe))
      is some(next) {
    pipe = turns.remove(next)
    turns.push(pipe)
    done.add(pipe)
    if make_best_move(
      edit screen,
      paired_moves(screen.plan.choices, scope, pipe, done),
      scope,
      budget,
    ) {
      make_single_moves(edit screen, scope, budget)
      done.clear()
    }
  }

  screen.plan
}

fn make_single_moves(edit screen: Screen, scope: Scope, budget: Money?) {
  claim if succeeds { is_no_worse(screen.plan, (old screen).plan, scope, budget) }

  while make_best_move(edit screen, single_moves(screen.plan.choices, scope), scope, budget) {}
}

// Each change to this pipe, with each change to a pipe that isn't done.
fn paired_moves(choices: Choices, scope: Scope, pipe: Str, done: Set<Text>) -> List<Move> {
  changes = changes_to(choices, scope)
  others = changes.filter(change => not done.has(change.pipe))
  changes.filter(change => change.pipe == pipe).flat_map(own => others.map(other => [own, other]))
}

fn single_moves(choices: Choices, scope: Scope) -> List<Move> {
  changes_to(choices, scope).map(change => [change])
}

// Every way to add a pipe, drop one or give one another product.
fn changes_to(choices: Choices, scope: Scope) -> List<Change> {
  var changes = List<Change>()
  for pipe, _ in scope.sites {
    if choices.has(pipe) { changes.push(Change { pipe, product: none }) }
    for product in 0..scope.products.size {
      if choices.get(pipe) != some(product) { changes.push(Change { pipe, product }) }
    }
  }

  changes
}

// Tries each move on the screen's plan, and goes on to the best that's better, if there is one.
fn make_best_move(edit screen: Screen, moves: [Move], scope: Scope, budget: Money?) -> Bool {
  claim if succeeds { is_no_worse(screen.plan, (old screen).plan, scope, budget) }

  var best = copy screen.plan
  for move in moves {
    choices = changed(screen.plan.choices, move)
    cents = plan.cents_of(scope, choices)
    if not money.is_within(budget, cents) { continue }

    // Solving is slow. The cost is known without it, and says how much the move has to cure to be
    // the best so far. The screen can usually tell that it won't.
    most_not_ok = best.merit.most_not_ok_to_beat(cents, choices.size)
    if most_not_ok < 0 or screen.rules_out(scope, move, most_not_ok) { continue }

    found = Plan.of(scope, choices, budget) else continue
    if found.merit.beats(best.merit) { best = found }
  }

  if not best.merit.beats(screen.plan.merit) { return false }
  screen = Screen.new(best)
  true
}

// Drops replacements and buys them cheaper, for as long as that gives a better plan. The pipes take
// turns, a size at a time, so that the first doesn't use up all of the pressure to spare.
fn trim(scope: Scope, budget: Money?, take start: Plan) -> Plan {
  claim if succeeds and is_allowed(old start, scope, budget) {
    is_allowed(result, scope, budget) and not (old start).merit.beats(result.merit)
  }

  claim if succeeds {
    every pipe, _ in result.choices { has_no_saving(result, scope, pipe, budget) }
  }

  var best = start
  loop {
    var is_improved = false
    pipes = best.choices.keys()
    spec untrimmed = best
    for at, pipe in pipes {
      invariant if not is_improved {
        identical(best, untrimmed)
          and every earlier in pipes[..at] { has_no_saving(best, scope, earlier, budget) }
      }

      if cheapened(best, scope, pipe, budget) is some(better) {
        best = better
        is_improved = true
      }
    }

    if not is_improved { return best }
  }
}

// Saves on this one pipe, by as little as it can, without leaving more places not ok.
fn cheapened(current: Plan, scope: Scope, pipe: Str, budget: Money?) -> Plan? {
  claim if succeeds and result is some(found) { is_allowed(found, scope, budget) }
  claim if succeeds and result is some(found) and is_allowed(current, scope, budget) {
    not current.merit.beats(found.merit)
  }

  // It only gives up once every saving has been refused, or has left more places not ok.
  claim if succeeds and result is none {
    every product: Size? {
      if is_saving(scope.sites[pipe].costs, current.choices[pipe], product) {
        was_saving_refused(current, scope, pipe, product, budget)
      }
    }
  }

  products = savings(scope.sites[pipe].costs, current.choices[pipe])
  for at, product in products {
    invariant every earlier in products[..at] {
      was_saving_refused(current, scope, pipe, earlier, budget)
    }

    found =
      Plan.of(scope, changed(current.choices, [Change { pipe, product }]), budget) else continue
    if found.merit.not_ok <= current.merit.not_ok { return found }
  }

  none
}

// The products that cost less than the chosen one, from the dearest down, and then none at all.
fn savings(costs: [Money], chosen: Size) -> List<Size?> {
  claim every product: Size? {
    if is_saving(costs, chosen, product) { result.has(product) }
  }

  claim every product in result { is_saving(costs, chosen, product) }

  var cheaper = List<Size>()
  for product, cost in costs {
    invariant every earlier in 0..product {
      if costs[earlier] < costs[chosen] { cheaper.has(Size(earlier)) }
    }

    if cost < costs[chosen] { cheaper.push(product) }
  }

  cheaper.sort_by(product => -costs[product])
  cheaper.map(product => some(product)) + [none]
}

// Whether these choices have been tried, and either aren't allowed or aren't better than the plan.
spec fn was_held_against(best: Plan, scope: Scope, choices: Choices, budget: Money?) -> Bool {
  any Plan.of(covered, tried, limit) returned found {
    identical(covered, scope)
      and tried == choices
      and limit == budget
      and if found is some(allowed) { not allowed.merit.beats(best.merit) }
  }
}

// Whether the empty plan has been found to be no better.
spec fn was_held_against_empty(best: Plan, scope: Scope) -> Bool {
  any Plan.empty(covered) returned empty {
    identical(covered, scope) and not empty.merit.beats(best.merit)
  }
}

// Whether `cheapened` has looked for a saving on this pipe of the plan, and found none.
spec fn has_no_saving(best: Plan, scope: Scope, pipe: Str, budget: Money?) -> Bool {
  any cheapened(judged, covered, tried, limit) returned found {
    identical(judged, best)
      and identical(covered, scope)
      and tried == pipe
      and limit == budget
      and found is none
  }
}

// Whether the plan has been tried with this product in this pipe, or with none, and that either
// isn't allowed or leaves more places not ok.
spec fn was_saving_refused(
  current: Plan,
  scope: Scope,
  pipe: Str,
  product: Size?,
  budget: Money?,
) -> Bool {
  any Plan.of(covered, tried, limit) returned found {
    identical(covered, scope)
      and is_changed(current.choices, pipe, product, tried)
      and limit == budget
      and if found is some(cheaper) { cheaper.merit.not_ok > current.merit.not_ok }
  }
}

spec fn is_no_worse(after: Plan, before: Plan, scope: Scope, budget: Money?) -> Bool {
  not before.merit.beats(after.merit)
    and if is_allowed(before, scope, budget) { is_allowed(after, scope, budget) }
}

spec fn is_saving(costs: [Money], chosen: Int, product: Size?) -> Bool {
  some(other) = product else return true
  costs.get(other) is some(cost) and costs.get(chosen) is some(paid) and cost < paid
}
