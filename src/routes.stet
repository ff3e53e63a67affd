// Routes of open pipes from the tanks, when water can't be trusted to pass some of the nodes.
import ./network { Network }

spec data Steps { count: Int }

// Whether open pipes join the node to a tank, with no blocked node on the way or at the end. It
// doesn't matter which way the pipes point.
pub spec fn has_route(network: Network, is_blocked: [Bool], node: Int) -> Bool {
  any steps: Steps { has_route_within(network, is_blocked, node, steps.count) }
}

spec fn has_route_within(network: Network, is_blocked: [Bool], node: Int, steps: Int) -> Bool {
  if not 0 <= node < network.nodes.size { return false }
  if network.nodes[node].kind is :tank { return true }
  if steps <= 0 or is_blocked.get(node) == some(true) { return false }
  any pipe in network.pipes {
    pipe.is_open
      and ((pipe.to == node and has_route_within(network, is_blocked, pipe.from, steps - 1))
        or (pipe.from == node and has_route_within(network, is_blocked, pipe.to, steps - 1)))
  }
}
