// A water network: tanks, junctions and taps, and the pipes between them.

pub type Finite = F64 where it.is_finite()
pub type Positive = F64 where it.is_finite() and it > 0.0
pub type NonNegative = F64 where it.is_finite() and it >= 0.0

// Friction grows at least in proportion to the flow, which is the laminar case.
pub type FlowExponent = F64 where it.is_finite() and it >= 1.0

// The head that a pipe loses, in metres, is
//
//     factor × length × flow^flow_exponent / (diameter^diameter_exponent × roughness^roughness_exponent)
//
// with the length and the diameter in metres and the flow in cubic metres a second, since published
// coefficients are for those units.
pub data Formula {
  factor: Positive,
  flow_exponent: FlowExponent,
  diameter_exponent: Positive,
  roughness_exponent: Finite,
}

// A tap holds its demand, in litres a second.
pub type Kind = tank | junction | tap(NonNegative)

// The height is in metres above any one datum. A tank's is the level of its water.
pub data Node { name: Text, height: Finite, kind: Kind }

pub fn Node.demand(self) -> F64 {
  if @kind is :tap(demand) { demand } else { 0.0 }
}

// The inside of a pipe. The diameter is in millimetres.
pub data Bore { diameter: Positive, roughness: Positive }

// A pipe that's for sale. The price is for a metre.
pub data Product { name: Text, bore: Bore, price: NonNegative }

// The ends are positions in the network's nodes, and a flow is positive if it runs from `from` to
// `to`. The length is in metres. The original bore is the one that the pipe's own line gave it.
pub data Pipe {
  name: Text,
  from: Size,
  to: Size,
  length: Positive,
  bore: Bore,
  original_bore: Bore,
  is_open: Bool = true,
}

pub fn Pipe.new(take name: Text, from: Size, to: Size, length: Positive, bore: Bore) -> Pipe {
  Pipe { name, from, to, length, bore, original_bore: bore }
}

// Whether a scenario's `replace`, or some advice, has left it with another bore.
pub fn Pipe.is_replaced(self) -> Bool { @bore != @original_bore }

pub type Network {
  pub readonly formula: Formula,
  pub readonly nodes: List<Node> = [],
  pub readonly pipes: List<Pipe> = [],
}
  // Every pipe joins two different nodes of this network.
  claim every pipe in @pipes {
    pipe.from < @nodes.size and pipe.to < @nodes.size and pipe.from != pipe.to
  }

pub fn Network.new(formula: Formula) -> Network { Network { formula } }

pub fn Network.add_node(edit self, take node: Node) { @nodes.push(node) }

pub fn Network.add_pipe(edit self, take pipe: Pipe) {
  require pipe.from < @nodes.size, pipe.to < @nodes.size, pipe.from != pipe.to

  @pipes.push(pipe)
}

pub fn Network.set_open(edit self, pipe: Size, is_open: Bool) { @pipes[pipe].is_open = is_open }

pub fn Network.set_bore(edit self, pipe: Size, bore: Bore) { @pipes[pipe].bore = bore }

pub fn Network.set_height(edit self, node: Size, height: Finite) { @nodes[node].height = height }

pub fn Network.set_demand(edit self, tap: Size, demand: NonNegative) {
  @nodes[tap].kind = :tap(demand)
}

// Whether water can reach the node from a tank, through at most `steps` open pipes.
pub spec fn is_fed(network: Network, node: Int, steps: Int) -> Bool {
  if not 0 <= node < network.nodes.size { return false }
  if network.nodes[node].kind is :tank { return true }
  if steps <= 0 { return false }
  any pipe in network.pipes {
    pipe.is_open
      and ((pipe.to == node and is_fed(network, pipe.from, steps - 1))
        or (pipe.from == node and is_fed(network, pipe.to, steps - 1)))
  }
}
