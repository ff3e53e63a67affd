// Tries every product in place of every open pipe, and ranks the replacements that help.
import ./gain { Gain }
import ./harms { harms_nobody, stays_ok }
import ./money { ExtremeCost, Money, is_cost }
import ./network { Bore, Network, Pipe, Product }
import ./survey { Metres, Survey }

// `after` is the whole network, solved with the new pipe, and `gain` is the shortfall that's gone.
pub data Replacement { pipe: Size, product: Product, cost: Money, gain: Metres, after: Survey }

pub fn Replacement.pipe_name(self) -> Str { @after.solution.network.pipes[@pipe].name }

pub data Ranking {
  best: List<Replacement> = [],

  // How many of the replacements that were tried ended in each way.
  helpful: Size = 0,
  useless: Size = 0,
  harmful: Size = 0,
  over_budget: Size = 0,
  not_solved: Size = 0,
}

type Trial = helpful(Replacement) | useless | harmful | over_budget | not_solved

// Keeps the `top` best: those that gain most, and of two that gain as much, the cheaper.
pub fn rank(before: Survey, products: [Product], budget: Money?, top: Int) -> Ranking {
  claim if succeeds {
    every replacement in result.best {
      is_sound(replacement, before, budget)
        and before.solution.network.pipes[replacement.pipe].is_open
        and any product in products { identical(product, replacement.product) }
    }
  }

  claim if succeeds {
    every i in 1..result.best.size { ranks_as_high(result.best[i - 1], result.best[i]) }
  }

  claim if succeeds and top >= 0 { result.best.size == min(result.helpful, top) }

  // Each one that's tried is counted once.
  claim if succeeds {
    result.helpful + result.useless + result.harmful + result.over_budget + result.not_solved
      == try_replacing.calls.size
  }

  // Every product is tried in place of every open pipe.
  claim if succeeds {
    every index, pipe in before.solution.network.pipes {
      if pipe.is_open {
        every product in products {
          any try_replacing(surveyed, tried, offered, limit) returned _ {
            identical(surveyed, before)
              and tried == index
              and identical(offered, product)
              and limit == budget
          }
        }
      }
    }
  }

  // There's no ranking once C has given a wrong answer.
  claim if succeeds {
    every Survey.of(_, _) failed reason {
      not (reason is :bad_power(error) and error.is_wrong_answer())
    }
  }

  // One that helps is only left off if the list is full of others that rank as high.
  claim if succeeds {
    every try_replacing(_, _, _, _) returned trial {
      if trial is :helpful(found) { is_listed_or_beaten(found, result.best, top) }
    }
  }

  var ranking = Ranking {}
  for index, pipe in before.solution.network.pipes {
    invariant every try_replacing(_, _, _, _) returned trial {
      if trial is :helpful(found) { is_listed_or_beaten(found, ranking.best, top) }
    }

    if not pipe.is_open { continue }
    for product in products {
      invariant every try_replacing(_, _, _, _) returned trial {
        if trial is :helpful(found) { is_listed_or_beaten(found, ranking.best, top) }
      }

      match try_replacing(before, index, product, budget) {
        :helpful(replacement) => {
          ranking.helpful += 1
          admit(edit ranking.best, replacement, top)
        }
        :useless => ranking.useless += 1
        :harmful => ranking.harmful += 1
        :over_budget => ranking.over_budget += 1
        :not_solved => ranking.not_solved += 1
      }
    }
  }

  ranking
}

// Gives a replacement its place in the list, and drops the last if that makes the list too long.
fn admit(edit best: List<Replacement>, found: Replacement, top: Int) {
  require best.size <= top

  claim best.size == min((old best).size + 1, top)
  claim is_listed_or_beaten(found, best, top)
  claim every earlier: Replacement {
    if is_listed_or_beaten(earlier, old best, top) { is_listed_or_beaten(earlier, best, top) }
  }

  best.push(found)
  best.sort_by(each => (-each.gain, each.cost))
  best.truncate(top)
}

fn try_replacing(before: Survey, pipe: Size, product: Product, budget: Money?) -> Trial {
  claim if succeeds and result is :helpful(replacement) {
    is_sound(replacement, before, budget)
      and replacement.pipe == pipe
      and identical(replacement.product, product)
  }

  // A replacement is only turned down for the reason that's given.
  claim if succeeds {
    match result {
      :helpful(_) => true
      :over_budget => budget is some(limit) and any cost: Money {
        is_cost(before.solution.network.pipes[pipe], product, cost) and cost > limit
      }
      :not_solved => Survey.of failed _
      :useless => any Survey.of(_, _) returned after {
        after.missing() >= before.missing() or not gains_unrounded(before, after)
      }
      :harmful => any Survey.of(_, _) returned after { not harms_nobody(before, after) }
    }
  }

  claim before Survey.of(changed, minimum) {
    has_one_new_bore(before.solution.network, pipe, product.bore, changed)
      and minimum == before.minimum
  }

  replaced = before.solution.network.pipes[pipe]
  cost = money.cost_of(replaced, product)
    else fail ExtremeCost { pipe: replaced.name, product: product.name }
  if not money.is_within(budget, cost.units) { return :over_budget }

  var network = copy before.solution.network
  network.set_bore(pipe, product.bore)
  after = Survey.if_solved(network, before.minimum) else return :not_solved

  gain = Gain.between(before, after)
  if not gain.is_enough() { return :useless }
  if harms.is_harmful(before, after) { return :harmful }
  :helpful(Replacement { pipe, product, cost, gain: gain.printed, after })
}

spec fn is_sound(replacement: Replacement, before: Survey, budget: Money?) -> Bool {
  after = replacement.after
  has_one_new_bore(
    before.solution.network, replacement.pipe, replacement.product.bore, after.solution.network,
  )
    and is_cost(
      before.solution.network.pipes[replacement.pipe],
      replacement.product,
      replacement.cost,
    )
    and after.minimum == before.minimum
    and replacement.gain > 0
    and replacement.gain.units == before.missing() - after.missing()
    and gains_unrounded(before, after)
    and harms_nobody(before, after)
    and stays_ok(before, after)
    and if budget is some(limit) { replacement.cost <= limit }
}

// The gain isn't an accident of rounding: the heads themselves gain half a centimetre or more.
spec fn gains_unrounded(before: Survey, after: Survey) -> Bool {
  before.missing_unrounded(before.readings.size) - after.missing_unrounded(after.readings.size)
    >= 0.005
}

// Whether the two networks differ only in that this pipe has this bore.
spec fn has_one_new_bore(before: Network, pipe: Int, bore: Bore, after: Network) -> Bool {
  identical(after.formula, before.formula)
    and identical(after.nodes, before.nodes)
    and after.pipes.size == before.pipes.size
    and 0 <= pipe < before.pipes.size
    and every i, was in before.pipes {
      identical(after.pipes[i], if i == pipe { Pipe { ..was, bore } } else { was })
    }
}

spec fn ranks_as_high(a: Replacement, b: Replacement) -> Bool {
  a.gain > b.gain or (a.gain == b.gain and a.cost <= b.cost)
}

spec fn is_listed_or_beaten(found: Replacement, best: [Replacement], top: Int) -> Bool {
  (any listed in best { identical(listed, found) })
    or (best.size == top and every listed in best { ranks_as_high(listed, found) })
}
