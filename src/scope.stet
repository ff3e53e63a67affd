// What a plan covers: some scenarios as they stand, and what can be bought for their pipes.
import ./network { Pipe, Product }
import ./ranking { ExtremeCost, Money, is_cost }
import ./survey { Survey }

pub data Scenario { name: Text, before: Survey }

// Pipes of the same name are one site. It has a cost for each product on the price list.
pub data Site { longest: Pipe, costs: List<Money> }

pub type Scope {
  pub readonly scenarios: List<Scenario>,
  pub readonly products: List<Product>,

  // By their pipes' names, in the order that the scenarios first have them.
  pub readonly sites: Map<Text, Site>,
}
  // A pipe may be chosen if it's open in some scenario, and only then.
  claim every name: Text { @sites.has(name) == is_ever_open(@scenarios, name) }

  // It's paid for at the longest length that it has in any of them.
  claim every name, site in @sites {
    is_longest(@scenarios, name, site.longest)
      and site.costs.size == @products.size
      and every i, product in @products { is_cost(site.longest, product, site.costs[i]) }
  }

spec fn is_ever_open(scenarios: [Scenario], name: Str) -> Bool {
  any scenario in scenarios {
    any pipe in scenario.before.solution.network.pipes { pipe.name == name and pipe.is_open }
  }
}

spec fn is_longest(scenarios: [Scenario], name: Str, longest: Pipe) -> Bool {
  longest.name == name
    and (any scenario in scenarios {
      any pipe in scenario.before.solution.network.pipes { identical(pipe, longest) }
    })
    and every scenario in scenarios {
      every pipe in scenario.before.solution.network.pipes {
        if pipe.name == name { pipe.length <= longest.length }
      }
    }
}

pub fn Scope.of(scenarios: [Scenario], products: [Product]) -> Scope {
  claim if succeeds {
    identical(result.scenarios, scenarios) and identical(result.products, products)
  }

  var longest = Map<Text, Pipe>(), open = Set<Text>()
  for scenario in scenarios {
    for pipe in scenario.before.solution.network.pipes {
      if pipe.is_open { open.add(pipe.name) }
      if longest.get(pipe.name) is some(known) and known.length >= pipe.length { continue }
      longest[pipe.name] = pipe
    }
  }

  var sites = Map<Text, Site>()
  for name, pipe in longest {
    if open.has(name) {
      sites[name] = Site { longest: pipe, costs: costs_of(pipe, products) }
    }
  }

  Scope { scenarios, products, sites }
}

fn costs_of(pipe: Pipe, products: [Product]) -> List<Money> {
  claim if succeeds {
    result.size == products.size
      and every i, product in products { is_cost(pipe, product, result[i]) }
  }

  var costs = List<Money>()
  for product in products {
    cost = ranking.cost_of(pipe, product)
      else fail ExtremeCost { pipe: pipe.name, product: product.name }
    costs.push(cost)
  }

  costs
}
