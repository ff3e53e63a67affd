// Looks for the best plan. There are too many to try, so it starts from a few likely ones, and
// improves each by small changes until none helps.
import ./plan { Choices, Plan, is_allowed }
import ./ranking { Money }
import ./scope { Scope }

// Gives a pipe a product, or with none, leaves it as it is.
data Change { pipe: Text, product: Size? }

// Changes to different pipes, which are tried together.
type Move = List<Change>

pub fn find(scope: Scope, budget: Money?) -> Plan {
  claim if succeeds { is_allowed(result, scope, budget) }

  // A budget that this plan fits only takes away rivals, so it needs no search of its own.
  unlimited = search(scope, none)
  if plan.is_within(budget, unlimited.merit.cents) { unlimited } else { search(scope, budget) }
}

fn search(scope: Scope, budget: Money?) -> Plan {
  var best = best_of(single_moves(Map(), scope), Plan.empty(scope), scope, budget)
  if Plan.of(scope, widest(scope), budget) is some(wide) {
    trimmed = trim(scope, budget, wide)
    if trimmed.merit.beats(best.merit) { best = trimmed }
  }

  improve(scope, budget, best)
}

// The widest product, in every pipe that's narrower in some scenario.
fn widest(scope: Scope) -> Choices {
  var choices: Choices = Map()
  product = scope.products.find_min_by(each => -each.bore.diameter) else return choices
  for scenario in scope.scenarios {
    for pipe in scenario.before.solution.network.pipes {
      if scope.sites.has(pipe.name) and pipe.bore.diameter < scope.products[product].bore.diameter {
        choices[pipe.name] = product
      }
    }
  }

  choices
}

// Stops at a plan that can't be bettered by changing any one pipe, or one of its own along with any
// other.
fn improve(scope: Scope, budget: Money?, take start: Plan) -> Plan {
  var best = start
  loop {
    trimmed = trim(scope, budget, best)
    best = exchange(scope, budget, trimmed)
    if not best.merit.beats(trimmed.merit) { return trimmed }
  }
}

// Goes once through those changes, and keeps the best that it finds for each of the plan's pipes.
fn exchange(scope: Scope, budget: Money?, take start: Plan) -> Plan {
  var best = best_of(single_moves(start.choices, scope), start, scope, budget), done = Set<Text>()
  for pipe, _ in scope.sites {
    if not best.choices.has(pipe) { continue }
    done.add(pipe)
    changes = changes_to(best.choices, scope)
    others = changes.filter(change => not done.has(change.pipe))
    var pairs = List<Move>()
    for own in changes.filter(change => change.pipe == pipe) {
      for other in others { pairs.push([own, other]) }
    }

    best = best_of(pairs, best, scope, budget)
  }

  best
}

fn single_moves(choices: Choices, scope: Scope) -> List<Move> {
  changes_to(choices, scope).map(change => [change])
}

// Every way to add a pipe, drop one or give one another product.
fn changes_to(choices: Choices, scope: Scope) -> List<Change> {
  var changes = List<Change>()
  for pipe, _ in scope.sites {
    if choices.has(pipe) { changes.push(Change { pipe, product: none }) }
    for product in 0..scope.products.size {
      if choices.get(pipe) != some(product) { changes.push(Change { pipe, product }) }
    }
  }

  changes
}

// Tries each move on the current plan, which it returns if none is better.
fn best_of(moves: [Move], current: Plan, scope: Scope, budget: Money?) -> Plan {
  var best = copy current
  for move in moves {
    choices = changed(current.choices, move)
    if better_than(best, scope, choices, budget) is some(better) { best = better }
  }

  best
}

// Drops replacements and buys them cheaper, for as long as that gives a better plan. The pipes take
// turns, a size at a time, so that the first doesn't use up all of the pressure to spare.
fn trim(scope: Scope, budget: Money?, take start: Plan) -> Plan {
  claim if succeeds and is_allowed(old start, scope, budget) { is_allowed(result, scope, budget) }

  var best = start
  loop {
    var is_improved = false
    for pipe in best.choices.keys() {
      if cheapened(best, scope, pipe, budget) is some(better) {
        best = better
        is_improved = true
      }
    }

    if not is_improved { return best }
  }
}

// The better plan that saves least on this one of its pipes, if there is one.
fn cheapened(current: Plan, scope: Scope, pipe: Str, budget: Money?) -> Plan? {
  costs = scope.sites[pipe].costs
  paid = costs[current.choices[pipe]]
  cheaper = List.filled_by(costs.size, i => Size(i)).filter(product => costs[product] < paid)
  for product in cheaper.sorted_by(product => -costs[product]) {
    choices = changed(current.choices, [Change { pipe, product }])
    if better_than(current, scope, choices, budget) is some(better) { return better }
  }

  better_than(current, scope, changed(current.choices, [Change { pipe, product: none }]), budget)
}

// Returns the plan of these choices if it's both allowed and better.
fn better_than(current: Plan, scope: Scope, choices: Choices, budget: Money?) -> Plan? {
  found = try Plan.of(scope, choices, budget)
  if found.merit.beats(current.merit) { found } else { none }
}

fn changed(before: Choices, changes: [Change]) -> Choices {
  var choices = copy before
  for change in changes {
    if change.product is some(product) {
      choices[change.pipe] = product
    } else {
      _ = choices.swap_remove(change.pipe)
    }
  }

  choices
}
