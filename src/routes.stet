// Routes of open pipes from the tanks, when water can't be trusted to pass some of the nodes.
import ./network { Network, is_fed }

// For each node, whether it has a route.
pub fn reached(network: Network, is_blocked: [Bool]) -> List<Bool> {
  require is_blocked.size == network.nodes.size

  claim result.size == network.nodes.size
  claim every node, is_reached in result { is_reached == has_route(network, is_blocked, node) }

  neighbours = neighbours_of(network)
  var is_reached = network.nodes.map(node => node.kind is :tank), frontier = List<Size>()
  for index, node in network.nodes {
    invariant every i in 0..index {
      if is_reached[i] { frontier.has(i) }
    }

    if node.kind is :tank { frontier.push(index) }
  }

  while frontier.pop() is some(node) {
    invariant every i, found in is_reached {
      if found { has_route(network, is_blocked, i) }
    }

    invariant every waiting in frontier { waiting < is_reached.size and is_reached[waiting] }

    // The search can only go further from a node that's still on the frontier.
    invariant every i, found in is_reached {
      if found and not frontier.has(i) {
        every other in neighbours[i] { is_reached[other] or is_blocked[other] }
      }
    }

    for at, next in neighbours[node] {
      invariant every j in 0..at {
        is_reached[neighbours[node][j]] or is_blocked[neighbours[node][j]]
      }

      invariant every i, found in is_reached {
        if found and i != node and not frontier.has(i) {
          every other in neighbours[i] { is_reached[other] or is_blocked[other] }
        }
      }

      if is_reached[next] or is_blocked[next] { continue }
      proof route_extends(network, is_blocked, node, next)
      is_reached[next] = true
      frontier.push(next)
    }
  }

  prove every steps: Steps {
    every i, found in is_reached {
      if has_route_within(network, is_blocked, i, steps.count) { found }
    }
  } by {
    none_is_missed(network, is_blocked, is_reached, steps.count)
  }

  is_reached
}

// For each node, those that are an open pipe away.
fn neighbours_of(network: Network) -> List<List<Size>> {
  claim result.size == network.nodes.size
  claim every node, others in result {
    every other in others {
      other < network.nodes.size and are_joined(network, node, other)
    }
  }

  claim every pipe in network.pipes {
    if pipe.is_open {
      result[pipe.from].has(pipe.to) and result[pipe.to].has(pipe.from)
    }
  }

  var neighbours = List.filled(network.nodes.size, List<Size>())
  for pipe in network.pipes {
    if not pipe.is_open { continue }
    neighbours[pipe.from].push(pipe.to)
    neighbours[pipe.to].push(pipe.from)
  }

  neighbours
}

// A number of pipes, with no upper limit.
pub spec data Steps { count: Int }

// Whether open pipes join the node to a tank, with no blocked node on the way or at the end. It
// doesn't matter which way the pipes point.
pub spec fn has_route(network: Network, is_blocked: [Bool], node: Int) -> Bool {
  any steps: Steps { has_route_within(network, is_blocked, node, steps.count) }
}

pub spec fn has_route_within(network: Network, is_blocked: [Bool], node: Int, steps: Int) -> Bool {
  if not 0 <= node < network.nodes.size { return false }
  if network.nodes[node].kind is :tank { return true }
  if steps <= 0 or is_blocked.get(node) == some(true) { return false }
  any pipe in network.pipes {
    pipe.is_open
      and ((pipe.to == node and has_route_within(network, is_blocked, pipe.from, steps - 1))
        or (pipe.from == node and has_route_within(network, is_blocked, pipe.to, steps - 1)))
  }
}

spec fn are_joined(network: Network, a: Int, b: Int) -> Bool {
  any pipe in network.pipes {
    pipe.is_open and ((pipe.from == a and pipe.to == b) or (pipe.from == b and pipe.to == a))
  }
}

proof fn route_of(network: Network, is_blocked: [Bool], node: Int, steps: Steps) {
  require has_route_within(network, is_blocked, node, steps.count)

  claim has_route(network, is_blocked, node)
}

proof fn route_extends(network: Network, is_blocked: [Bool], node: Int, next: Int) {
  require has_route(network, is_blocked, node), are_joined(network, node, next)
  require is_blocked.get(next) != some(true)

  claim has_route(network, is_blocked, next)

  prove every steps: Steps {
    if has_route_within(network, is_blocked, node, steps.count) {
      has_route(network, is_blocked, next)
    }
  } by {
    route_of(network, is_blocked, next, Steps { count: max(steps.count, 0) + 1 })
  }
}

// A search that has all the tanks, and can't go further along any pipe, has every node with a
// route.
proof fn none_is_missed(network: Network, is_blocked: [Bool], is_reached: [Bool], steps: Int) {
  require is_reached.size == network.nodes.size, is_blocked.size == network.nodes.size
  require every i, node in network.nodes {
    if node.kind is :tank { is_reached[i] }
  }

  require every pipe in network.pipes {
    if pipe.is_open {
      (if is_reached[pipe.from] { is_reached[pipe.to] or is_blocked[pipe.to] })
        and (if is_reached[pipe.to] { is_reached[pipe.from] or is_blocked[pipe.from] })
    }
  }

  claim every node in 0..is_reached.size {
    if has_route_within(network, is_blocked, node, steps) { is_reached[node] }
  }

  if steps > 0 { none_is_missed(network, is_blocked, is_reached, steps - 1) }
}

// With nothing blocked, every node that has water has a route.
pub proof fn fed_has_route(network: Network, is_blocked: [Bool], node: Int, steps: Int) {
  require not is_blocked.has(true), is_fed(network, node, steps)

  claim has_route(network, is_blocked, node)

  fed_within(network, is_blocked, steps)
}

proof fn fed_within(network: Network, is_blocked: [Bool], steps: Int) {
  require not is_blocked.has(true)

  claim every node in 0..network.nodes.size {
    if is_fed(network, node, steps) { has_route_within(network, is_blocked, node, steps) }
  }

  if steps > 0 { fed_within(network, is_blocked, steps - 1) }
}
