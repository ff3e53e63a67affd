// Finds a network's loops, and the paths between its tanks.
//
// A tree of pipes grows from each tank until every node that can have water is on one. Each other
// open pipe between those nodes is a *link*. A link within one tree closes a loop, and a link
// between two trees completes a path from tank to tank. Both are called *circuits*. Once the links'
// flows are chosen, there's just one way for the trees to meet every demand.
import ./network { Network, is_fed }

// How a node hangs from its parent. The direction is 1 if the pipe points at the node, or else -1.
data Branch { node: Size, parent: Size, pipe: Size, direction: F64 }

// It has its pipe's ends, as a branch has, since the solver's busiest loops would be slower if they
// looked them up among the network's pipes.
pub data Link { pipe: Size, from: Size, to: Size }

pub type Forest {
  // The number of pipes between each node and its tank, or none if the node is cut off.
  pub readonly depths: List<Size?>,

  // A parent's branch comes before its children's.
  branches: List<Branch>,
  pub readonly links: List<Link>,
}

// The trees take the pipes of least resistance first. That keeps the first flows out of the narrow
// pipes, and leaves the circuits sharing little resistance, so that correcting one hardly upsets
// another.
pub fn Forest.grow(network: Network, resistances: [F64]) -> Forest {
  claim result.depths.size == network.nodes.size
  claim every node, found in result.depths {
    if found is some(depth) { is_fed(network, node, depth) }
  }

  var pipes_at = List.filled(network.nodes.size, List<Size>())
  for index, pipe in network.pipes {
    pipes_at[pipe.from].push(index)
    pipes_at[pipe.to].push(index)
  }

  var depths: List<Size?> = network.nodes.map(node => if node.kind is :tank { 0 } else { none })
  var frontier = Heap<Size>()
  for index, node in network.nodes {
    if node.kind is :tank { offer(edit frontier, pipes_at[index], resistances) }
  }

  var branches = List<Branch>(), is_branch = List.filled(network.pipes.size, false)
  while frontier.pop((a, b) => is_easier(a, b, resistances)) is some(index) {
    // A node is only ever reached through an open pipe, from one that's a step nearer to a tank.
    invariant every node, found in depths {
      if found is some(depth) { is_fed(network, node, depth) }
    }

    pipe = network.pipes[index]
    if not pipe.is_open { continue }
    (branch, parent_depth) = match (depths[pipe.from], depths[pipe.to]) {
      (some(depth), none) =>
        (Branch { node: pipe.to, parent: pipe.from, pipe: index, direction: 1.0 }, depth)
      (none, some(depth)) =>
        (Branch { node: pipe.from, parent: pipe.to, pipe: index, direction: -1.0 }, depth)
      else => continue
    }

    depths[branch.node] = parent_depth + 1
    is_branch[index] = true
    branches.push(branch)
    offer(edit frontier, pipes_at[branch.node], resistances)
  }

  var links = List<Link>()
  for index, pipe in network.pipes {
    if pipe.is_open and not is_branch[index] and depths[pipe.from] is not none {
      links.push(Link { pipe: index, from: pipe.from, to: pipe.to })
    }
  }

  Forest { depths, branches, links }
}

fn offer(edit frontier: Heap<Size>, pipes: [Size], resistances: [F64]) {
  for pipe in pipes { frontier.push(pipe, (a, b) => is_easier(a, b, resistances)) }
}

fn is_easier(a: Size, b: Size, resistances: [F64]) -> Bool {
  resistances[a] < resistances[b] or (resistances[a] == resistances[b] and a < b)
}

// Every pipe's flow, given what's drawn at each node and the flow in each link.
pub fn Forest.flows(self, network: Network, demands: [F64], link_flows: [F64]) -> List<F64> {
  var flows = List.filled(network.pipes.size, 0.0), needs = copy demands
  for i, link in @links {
    flows[link.pipe] = link_flows[i]
    needs[link.from] += link_flows[i]
    needs[link.to] -= link_flows[i]
  }

  for branch in reverse @branches {
    flows[branch.pipe] = branch.direction * needs[branch.node]
    needs[branch.parent] += needs[branch.node]
  }

  flows
}

// Every node's head, given the tanks' levels and each pipe's loss. `levels` has an item for each
// node, and those of the tanks and of nodes that are cut off are returned as they are.
pub fn Forest.heads(self, levels: [F64], losses: [F64]) -> List<F64> {
  var heads = copy levels
  for branch in @branches {
    heads[branch.node] = heads[branch.parent] - branch.direction * losses[branch.pipe]
  }

  heads
}

// For each link's circuit, the head that's left over after its losses. It's positive if more water
// should run the way that the link points.
pub fn Forest.imbalances(self, levels: [F64], losses: [F64]) -> List<F64> {
  heads = @heads(levels, losses)
  @links.map(link => heads[link.from] - heads[link.to] - losses[link.pipe])
}

// The same, even for losses so small that taking them from a head rounds them away. Whatever the
// heads leave out of each loss is added up around the circuits by itself.
pub fn Forest.precise_imbalances(
  self,
  network: Network,
  levels: [F64],
  losses: [F64],
) -> List<F64> {
  heads = @heads(levels, losses)
  left_out = List.filled_by(losses.size, i => {
    losses[i] - (heads[network.pipes[i].from] - heads[network.pipes[i].to])
  })

  @imbalances(List.filled(levels.size, 0.0), left_out)
}

// A pipe on a walk. The direction is 1 if the walk goes the way that the pipe points, or else -1.
pub data Leg { pipe: Size, direction: F64 }

// A walk from one node to another. A loop ends where it starts, and a path joins two tanks.
pub data Circuit { start: Size, legs: List<Leg>, end: Size }

// Spells out each link's circuit, by climbing from the link's ends until they meet or reach tanks.
pub fn Forest.circuits(self, network: Network) -> List<Circuit> {
  var branch_to = List<Branch?>.filled(network.nodes.size, none)
  for branch in @branches { branch_to[branch.node] = branch }

  @links.map(link => {
    var start = link.from, end = link.to
    var down = List<Leg>(), up = List<Leg>()
    while start != end {
      if @depth(start) > @depth(end) {
        branch = branch_to[start] else panic("only a tank has no branch")
        down.push(Leg { pipe: branch.pipe, direction: branch.direction })
        start = branch.parent
      } else {
        branch = branch_to[end] else break
        up.push(Leg { pipe: branch.pipe, direction: -branch.direction })
        end = branch.parent
      }
    }

    Circuit { start, legs: down.reversed() + [Leg { pipe: link.pipe, direction: 1.0 }] + up, end }
  })
}

fn Forest.depth(self, node: Size) -> Size { @depths[node] else panic("a circuit has water") }
