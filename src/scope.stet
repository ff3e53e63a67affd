// What a plan covers: some scenarios as they stand, and what can be bought for their pipes.
import ./money { ExtremeCost, Money, is_cost }
import ./network { Pipe, Product }
import ./solving { Scenario }

// Pipes of the same name are one site. It has a cost for each product on the price list.
pub data Site { longest: Pipe, costs: List<Money> }

pub type Scope {
  pub readonly scenarios: List<Scenario>,
  pub readonly products: List<Product>,

  // By their pipes' names, in the order that the scenarios first have them.
  pub readonly sites: Map<Text, Site>,
}
  // A pipe may be chosen if it's open in some scenario, and only then.
  claim every name: Text { @sites.has(name) == is_ever_open(pipes_of(@scenarios), name) }

  // It's paid for at the longest length that it has in any of them.
  claim every name, site in @sites {
    is_longest(pipes_of(@scenarios), name, site.longest)
      and site.costs.size == @products.size
      and every i, product in @products { is_cost(site.longest, product, site.costs[i]) }
      and every cost in site.costs { cost >= 0 }
  }

spec fn pipes_of(scenarios: [Scenario]) -> [Pipe] {
  scenarios.flat_map(scenario => scenario.before.solution.network.pipes)
}

spec fn is_ever_open(pipes: [Pipe], name: Str) -> Bool {
  any pipe in pipes { pipe.name == name and pipe.is_open }
}

spec fn is_longest(pipes: [Pipe], name: Str, longest: Pipe) -> Bool {
  longest.name == name
    and (any pipe in pipes { identical(pipe, longest) })
    and every pipe in pipes {
      if pipe.name == name { pipe.length <= longest.length }
    }
}

pub fn Scope.of(scenarios: [Scenario], products: [Product]) -> Scope {
  claim if succeeds {
    identical(result.scenarios, scenarios) and identical(result.products, products)
  }

  pipes = scenarios.flat_map(scenario => scenario.before.solution.network.pipes)
  open = open_names(pipes)
  longest = longest_by_name(pipes)
  var sites = Map<Text, Site>()
  for name, pipe in longest {
    invariant every other: Text {
      sites.has(other) == (open.has(other) and longest.has(other) and not _rest.has(other))
    }

    if open.has(name) {
      sites[name] = Site { longest: pipe, costs: costs_of(pipe, products) }
    }
  }

  Scope { scenarios, products, sites }
}

fn open_names(pipes: [Pipe]) -> Set<Text> {
  claim every name: Text { result.has(name) == is_ever_open(pipes, name) }

  var names = Set<Text>()
  for pipe in pipes {
    if pipe.is_open { names.add(pipe.name) }
  }

  names
}

fn longest_by_name(pipes: [Pipe]) -> Map<Text, Pipe> {
  claim every pipe in pipes { result.has(pipe.name) }
  claim every name, pipe in result { is_longest(pipes, name, pipe) }

  var longest = Map<Text, Pipe>()
  for at, pipe in pipes {
    invariant every earlier in pipes[..at] { longest.has(earlier.name) }
    invariant every name, known in longest { is_longest(pipes[..at], name, known) }

    if longest.get(pipe.name) is some(known) and known.length >= pipe.length { continue }
    longest[pipe.name] = pipe
  }

  longest
}

fn costs_of(pipe: Pipe, products: [Product]) -> List<Money> {
  claim if succeeds {
    result.size == products.size
      and every i, product in products { is_cost(pipe, product, result[i]) }
      and every cost in result { cost >= 0 }
  }

  var costs = List<Money>()
  for product in products {
    cost = money.cost_of(pipe, product)
      else fail ExtremeCost { pipe: pipe.name, product: product.name }
    costs.push(cost)
  }

  costs
}
