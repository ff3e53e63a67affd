// Solves a network. A Solution can only be made here, from an answer that has passed every check,
// so whatever shows one is showing a network that's really solved.
import math
import ./balance { Estimate }
import ./forest { Forest }
import ./friction { ExtremePipe, Friction, is_loss }
import ./network { Network, Node, Pipe, is_fed }
import ./powers { PowerError }

pub const flow_tolerance = 1e-6  // litres a second
pub const head_tolerance = 1e-6  // metres

// Beyond this many metres either way, a float's rounding comes close to that tolerance.
const max_head = 1e9

// Networks settle in a few dozen rounds at most, so one that needs more isn't going to.
const default_max_rounds = 200

pub type Unsolved =
  | cut_off(taps: List<Text>)
  | unbalanced_junction(name: Text)
  | unsettled_pipe(name: Text)
  | extreme_pipe(name: Text)
  | extreme_head(name: Text)
  | extreme_pressure(name: Text)
  | bad_power(PowerError)

// Whether the C library is at fault, and not the network.
pub fn Unsolved.is_wrong_answer(self) -> Bool {
  self is :bad_power(error) and error.is_wrong_answer()
}

// Flows are in litres a second. Losses and heads are in metres, and an isolated junction has no
// head.
pub type Solution {
  pub readonly network: Network,
  pub readonly forest: Forest,
  pub readonly flows: List<F64>,
  pub readonly losses: List<F64>,
  pub readonly heads: List<F64?>,
  pub readonly rounds: Size,
}
  claim @flows.size == @network.pipes.size and @losses.size == @network.pipes.size
  claim @heads.size == @network.nodes.size and @forest.depths.size == @network.nodes.size

  // What enters a junction or a tap is what leaves it or is drawn there. The claims spell out the
  // stated tolerances, so that loosening one of the constants breaks a proof.
  claim every i, node in @network.nodes {
    node.kind is :tank or adds_up(ledger(@network, @flows, i, @flows.size))
  }

  // Each pipe's loss is what the network's formula gives for its flow.
  claim every i, pipe in @network.pipes { is_loss(@network.formula, pipe, @flows[i], @losses[i]) }

  // A closed pipe carries nothing, and the head falls along an open one by its loss.
  claim every i, pipe in @network.pipes {
    match (pipe.is_open, @heads[pipe.from], @heads[pipe.to]) {
      (true, some(start), some(end)) => (start - end - @losses[i]).abs() <= 0.000001
      (false, _, _) | (true, none, none) => @flows[i] == 0.0
      else => false
    }
  }

  // Friction never gives water head, whichever way it runs.
  claim every i, flow in @flows {
    if flow > 0.0 { @losses[i] >= 0.0 } else if flow < 0.0 { @losses[i] <= 0.0 }
  }

  // No head is so large that floats of its size are further apart than the tolerance.
  claim every found in @heads {
    if found is some(head) { head.abs() <= 1e9 }
  }

  // A tank's head is its level.
  claim every i, node in @network.nodes {
    if node.kind is :tank { @heads[i] == some(node.height) }
  }

  // Every tap has a head, and open pipes join it to a tank.
  claim every i, node in @network.nodes {
    if node.kind is :tap(_) {
      @heads[i] is not none and @forest.depths[i] is some(depth) and is_fed(@network, i, depth)
    }
  }

  // A junction only has a head if water can reach it.
  claim every i, node in @network.nodes {
    if node.kind is :junction and @heads[i] is not none {
      @forest.depths[i] is some(depth) and is_fed(@network, i, depth)
    }
  }

// The sum is exact, so that a vast flow can't hide a small one.
spec fn adds_up(flows: [F64]) -> Bool {
  flows.size <= Size.max_items() and math.exact_sum(flows).abs() <= 0.000001
}

// What's drawn at the node, and then what each of the first `count` pipes brings to it or takes
// from it. Water that leaves is negative.
spec fn ledger(network: Network, flows: [F64], node: Int, count: Int) -> List<F64> {
  if count <= 0 or count > network.pipes.size or count > flows.size {
    return [if network.nodes.get(node)?.kind is some(:tap(demand)) { -F64(demand) } else { -0.0 }]
  }

  before = ledger(network, flows, node, count - 1)
  if network.pipes[count - 1].to == node { return before + [flows[count - 1]] }
  if network.pipes[count - 1].from == node { before + [-flows[count - 1]] } else { before }
}

pub fn solve(network: Network, max_rounds: Size = default_max_rounds) -> Solution {
  claim if succeeds { identical(result.network, network) }

  {
    friction = Friction.of(network)
    forest = Forest.grow(network, friction.resistances)
    refuse_cut_off_taps(network, forest)
    checked(network, forest, friction, balance.settle(network, forest, friction, max_rounds))
  } catch e {
    fail match e {
      Unsolved(reason) => reason
      ExtremePipe(pipe) => Unsolved.extreme_pipe(pipe.name)
      PowerError(error) => Unsolved.bad_power(error)
    }
  }
}

fn refuse_cut_off_taps(network: Network, forest: Forest) {
  require forest.depths.size == network.nodes.size

  claim if succeeds {
    every i, node in network.nodes {
      if node.kind is :tap(_) { forest.depths[i] is not none }
    }
  }

  var taps = List<Text>()
  for i, node in network.nodes {
    if node.kind is :tap(_) and forest.depths[i] is none { taps.push(node.name) }
  }

  if not taps.is_empty() { fail Unsolved.cut_off(taps) }
}

// Checks the estimate pipe by pipe and node by node. It makes no use of the circuits, so a loop
// that was missed would be caught too.
fn checked(
  network: Network,
  take forest: Forest,
  friction: Friction,
  estimate: Estimate,
) -> Solution {
  proved require friction.describes(network)
  proved require forest.depths.size == network.nodes.size
  proved require every i, node in network.nodes {
    if forest.depths[i] is some(depth) {
      is_fed(network, i, depth)
    } else {
      node.kind is not :tap(_)
    }
  }

  claim if succeeds { identical(result.network, network) }

  flows = estimate.flows
  losses = friction.losses(flows)
  heads: List<F64?> = List.filled_by(network.nodes.size, i => {
    if network.nodes[i].kind is :tank { return some(F64(network.nodes[i].height)) }
    if forest.depths[i] is none { none } else { some(estimate.heads[i]) }
  })

  for i, pipe in network.pipes {
    if not is_settled(pipe, flows[i], losses[i], heads) { fail Unsolved.unsettled_pipe(pipe.name) }
  }

  surpluses = surpluses_of(network, flows)
  for i, node in network.nodes {
    if node.kind is not :tank and not surpluses[i].abs() <= flow_tolerance {
      fail Unsolved.unbalanced_junction(node.name)
    }

    if heads[i] is some(head) and not head.abs() <= max_head {
      fail Unsolved.extreme_head(node.name)
    }
  }

  Solution { network, forest, flows, losses, heads, rounds: estimate.rounds }
}

fn is_settled(pipe: Pipe, flow: F64, loss: F64, heads: [F64?]) -> Bool {
  if not pipe.is_open { return flow == 0.0 }
  match (heads[pipe.from], heads[pipe.to]) {
    (some(start), some(end)) => (start - end).is_near(loss, head_tolerance)
    (none, none) => flow == 0.0
    else => false
  }
}

// What the pipes bring to each node, less what they take from it and what's drawn there.
pub fn surpluses_of(network: Network, flows: [F64]) -> List<F64> {
  require flows.size == network.pipes.size

  claim result.size == network.nodes.size
  claim every node, surplus in result {
    entries = ledger(network, flows, node, flows.size)
    entries.size <= Size.max_items() and identical(surplus, math.exact_sum(entries))
  }

  var ledgers: List<List<F64>> = network.nodes.map(node => [-node.demand()])
  for i, pipe in network.pipes {
    invariant every node, entries in ledgers { identical(entries, ledger(network, flows, node, i)) }

    ledgers[pipe.to].push(flows[i])
    ledgers[pipe.from].push(-flows[i])
  }

  ledgers.map(entries => math.exact_sum(entries))
}
