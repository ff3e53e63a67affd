import ./samples { network_of, random_network, square_law, unit_bore }

// A loop of three pipes, a path to a second tank, a closed pipe, and a loop that's cut off.
fn sample() -> Network {
  network_of(square_law, """
    tank A level=100
    junction B height=0
    tap C height=0 demand=5
    tank D level=90
    junction E height=0
    junction F height=0
    pipe AB A B length=1 {unit_bore}
    pipe CB C B length=1 {unit_bore}
    pipe AC A C length=1 {unit_bore}
    pipe CD C D length=1 {unit_bore}
    pipe CE C E length=1 {unit_bore}
    pipe EF E F length=1 {unit_bore}
    pipe FE F E length=1 {unit_bore}
    close CE
    """)
}

const resistances = [1.0, 2.0, 9.0, 8.0, 1.0, 1.0, 1.0]

test "the trees take the easiest open pipes, and the rest are links" {
  forest = Forest.grow(sample(), resistances)
  expect forest.depths == [0, 1, 2, 0, none, none]
  expect forest.links.map(link => link.pipe) == [2, 3]
}

test "the trees carry whatever the links leave of the demand" {
  forest = Forest.grow(sample(), resistances)
  demands = [0.0, 0.0, 5.0, 0.0, 0.0, 0.0]
  expect forest.flows(sample(), demands, [0.0, 0.0]) == [5.0, -5.0, 0.0, 0.0, 0.0, 0.0, 0.0]
  expect forest.flows(sample(), demands, [3.0, 2.0]) == [4.0, -4.0, 3.0, 2.0, 0.0, 0.0, 0.0]
}

test "a loop's losses should cancel, and a path's should match its tanks' levels" {
  forest = Forest.grow(sample(), resistances)
  levels = [100.0, 0.0, 0.0, 90.0, 0.0, 0.0]
  losses = [1.0, -2.0, 4.0, 5.0, 0.0, 0.0, 0.0]
  expect forest.heads(levels, losses) == [100.0, 99.0, 97.0, 90.0, 0.0, 0.0]
  expect forest.imbalances(levels, losses) == [-1.0, 2.0]
}

test "the circuits are a loop and a path between the tanks" {
  circuits = Forest.grow(sample(), resistances).circuits(sample())
  expect circuits.map(circuit => (circuit.start, circuit.end)) == [(0, 0), (0, 3)]
  expect circuits.map(circuit => circuit.legs.map(leg => (leg.pipe, leg.direction)))
    == [[(2, 1.0), (1, 1.0), (0, -1.0)], [(0, 1.0), (1, -1.0), (3, 1.0)]]
}

test "a link's flow runs around its circuit, and nowhere else" (seed: u32) {
  network = random_network(seed, 12)
  forest = Forest.grow(network, network.pipes.map(pipe => F64(pipe.length)))
  no_demand = List.filled(network.nodes.size, 0.0)
  for i, circuit in forest.circuits(network) {
    var expected = List.filled(network.pipes.size, 0.0), at = circuit.start
    for leg in circuit.legs {
      pipe = network.pipes[leg.pipe]
      expect pipe.is_open and at == if leg.direction > 0.0 { pipe.from } else { pipe.to }
      at = if leg.direction > 0.0 { pipe.to } else { pipe.from }
      expected[leg.pipe] += leg.direction
    }

    expect at == circuit.end
    expect at == circuit.start or [at, circuit.start].all(end => network.nodes[end].kind is :tank)
    link_flows = List.filled_by(forest.links.size, link => if link == i { 1.0 } else { 0.0 })
    expect forest.flows(network, no_demand, link_flows) == expected
  }
}
