import ./network { Bore, Formula }
import ./glibc { Glibc }
import ./samples { are_near, network_of, parallel_pipes, random_network, square_law, unit_bore }

fn village(more: Str = "") -> Network { network_of(square_law, "{parallel_pipes}\n{more}") }

fn check_answer(network: Network, flows: [F64], heads: [F64]) -> Solution {
  friction = Friction.of(network)
  forest = Forest.grow(network, friction.resistances)
  refuse_cut_off_taps(network, forest)
  checked(network, forest, friction, Estimate { flows, heads, rounds: 0 })
}

test "a solution has the flows, the losses and the heads" {
  solution = solve(village())
  expect are_near(solution.flows, [2.0, -1.0], 1e-9)
    and are_near(solution.losses, [4.0, -4.0], 1e-9)
  expect solution.heads[1] is some(head) and head.is_near(96.0, 1e-9)
}

test "every tap that's cut off is named, even one that draws nothing" {
  expect solve(village("tap C height=0 demand=0\nclose Short\nclose Long")) fails :cut_off([
    "B", "C",
  ])
}

test "a junction that's cut off has no head, and the rest is solved" {
  solution = solve(village("junction C height=0\npipe BC B C length=1 {unit_bore}\nclose BC"))
  expect solution.heads[2] is none and are_near(solution.flows, [2.0, -1.0, 0.0], 1e-9)
}

test "an open pipe between isolated junctions carries nothing" {
  lines = "junction C height=0\njunction D height=9\npipe CD C D length=1 {unit_bore}"
  expect solve(village(lines)).flows[2] == 0.0
  expect check_answer(
    village(lines),
    [2.0, -1.0, 1.0],
    [100.0, 96.0, 0.0, 9.0],
  ) fails :unsettled_pipe("CD")
}

test "a network that hasn't settled is refused" {
  expect solve(village(), max_rounds: each(0, 1)) fails :unsettled_pipe("Long")
}

// With so steep a formula, each correction gains little, and it takes more of them than the
// exponent.
fn slow_to_settle(exponent: Int) -> Network {
  pipes = ["P", "Q", "R"].map(name => "pipe {name} A B length=1 {unit_bore}")
  network_of(
    "friction factor=1 flow={exponent} diameter=1 roughness=0",
    "tank A level=100\ntap B height=0 demand=3000\n{pipes.join("\n")}",
  )
}

test "the solver keeps going for 200 corrections, and then gives up" {
  expect 180 < solve(slow_to_settle(170)).rounds <= 200
  expect 200 < solve(slow_to_settle(190), max_rounds: 220).rounds
  expect solve(slow_to_settle(190)) fails :unsettled_pipe(_)
}

test "a wrong power from C leaves the network unsolved" {
  Glibc.pow.answer_next([1.0, 1.5])
  expect solve(village()) fails :bad_power(:implausible(_, _, _))
}

test "the check accepts the right answer, and refuses one whose heads are off" {
  expect check_answer(village(), [2.0, -1.0], [100.0, 96.0]) succeeds
  expect check_answer(
    village(),
    [2.0, -1.0],
    [100.0, each(96.00001, F64.nan())],
  ) fails :unsettled_pipe("Short")

  // The losses fit these heads, but the tank isn't at its level.
  expect check_answer(village(), [2.0, -1.0], [101.0, 97.0]) fails :unsettled_pipe("Short")
}

test "the check refuses an answer that loses water, though its heads balance" {
  expect check_answer(village(), [1.0, -0.5], [100.0, 99.0]) fails :unbalanced_junction("B")
}

test "the heads may be out by 0.000001 m either way, and no more" {
  sign = each(1.0, -1.0)
  expect check_answer(village(), [2.0, -1.0], [100.0, 96.0 + sign * 0.99e-6]) succeeds
  expect check_answer(village(), [2.0, -1.0], [100.0, 96.0 + sign * 1.01e-6]) fails :unsettled_pipe(
    "Short"
  )
}

// Offers an answer whose heads balance, but which brings the tap this much more than it draws.
fn check_surplus(surplus: F64) -> Solution {
  flow = 1.0 + surplus / 3.0
  check_answer(village(), [2.0 * flow, -flow], [100.0, 100.0 - 4.0 * flow * flow])
}

test "the flows may be out by 0.000001 L/s either way, and no more" {
  sign = each(1.0, -1.0)
  expect check_surplus(sign * 0.99e-6) succeeds
  expect check_surplus(sign * 1.01e-6) fails :unbalanced_junction("B")
}

test "a junction isn't called balanced because a vast flow hides a small one" {
  // No float is 1e17 + 1, so no flow in In can feed both taps.
  lines = """
    tank A level=100
    junction B height=0
    tap Small height=0 demand=1
    tap Vast height=0 demand=1e17
    pipe In A B length=1e-34 {unit_bore}
    pipe ToSmall B Small length=1 {unit_bore}
    pipe ToVast B Vast length=1e-34 {unit_bore}
    """
  expect solve(network_of(square_law, lines)) fails :unbalanced_junction("B")
}

test "the check refuses flows that meet the demand, but are shared out against the formula" {
  expect check_answer(village(), [1.5, -1.5], [100.0, 96.0]) fails :unsettled_pipe("Short")
  expect check_answer(village(), [1.5, -1.5], [100.0, 97.75]) fails :unsettled_pipe("Long")
}

test "a head may be a billion metres either way, and no more" {
  sign = each("", "-")
  expect solve(village("tank C level={sign}1000000000")) succeeds
  expect solve(village("tank C level={sign}1000000001")) fails :extreme_head("C")
}

test "the check refuses water in a closed pipe" {
  expect check_answer(village("close Long"), [2.0, -1.0], [100.0, 96.0]) fails :unsettled_pipe(
    "Long"
  )
}

// The model below is written from the spec, and uses neither C nor the solver's code.

fn model_cut_off_taps(network: Network) -> List<Text> {
  var has_water = network.nodes.map(node => node.kind is :tank)
  for _ in network.nodes {
    for pipe in network.pipes {
      if pipe.is_open and (has_water[pipe.from] or has_water[pipe.to]) {
        has_water[pipe.from] = true
        has_water[pipe.to] = true
      }
    }
  }

  var taps = List<Text>()
  for i, node in network.nodes {
    if node.kind is :tap(_) and not has_water[i] { taps.push(node.name) }
  }

  taps
}

fn model_loss(formula: Formula, pipe: Pipe, flow: F64) -> F64 {
  formula.factor * pipe.length * flow.sign() * (flow.abs() / 1000.0).pow(formula.flow_exponent)
    * (pipe.bore.diameter / 1000.0).pow(-formula.diameter_exponent)
    * pipe.bore.roughness.pow(-formula.roughness_exponent)
}

// Only one set of flows obeys both laws exactly, and this checks them to the stated tolerances.
fn expect_lawful(solution: Solution) {
  network = solution.network
  var spare = network.nodes.map(node => if node.kind is :tap(demand) { -demand } else { 0.0 })
  for i, pipe in network.pipes {
    spare[pipe.from] -= solution.flows[i]
    spare[pipe.to] += solution.flows[i]
    if pipe.is_open and solution.heads[pipe.from] is some(start) {
      loss = model_loss(network.formula, pipe, solution.flows[i])
      expect solution.heads[pipe.to] is some(end) and end.is_near(start - loss, 1e-6)
    } else {
      expect solution.flows[i] == 0.0
    }
  }

  highest_tank = network.nodes.filter(node => node.kind is :tank).max_by(node => node.height)
    else panic("there's a tank")
  for i, node in network.nodes {
    if node.kind is not :tank { expect spare[i].is_near(0.0, 1e-6) }

    // Gravity never lifts water above where it started.
    if solution.heads[i] is some(head) { expect head <= highest_tank.height + 1e-6 }
  }
}

fn expect_right_answer(network: Network) {
  cut_off = model_cut_off_taps(network)
  if cut_off.is_empty() {
    expect_lawful(solve(network, max_rounds: 40))
  } else {
    expect solve(network) fails :cut_off(taps) and taps == cut_off
  }
}

test "any network settles by the laws, unless its taps are cut off" (seed: u32) {
  expect_right_answer(random_network(seed, each(4, 30)))
}

// A pipe that loses next to nothing meets the tolerance on heads whatever it carries, so the tests
// below look at the flows themselves. Flows are printed to 0.001 L/s.

test "any network has the same flows with a billionth of the friction and of the fall" (seed: u32) {
  network = random_network(seed, 12)
  expected = solve(network) catch :cut_off(_) { return }

  share = 0.5.powi(30)
  var slight = Network.new(Formula { ..network.formula, factor: share * network.formula.factor })
  for node in network.nodes {
    slight.add_node(Node { ..node, height: 1460.0 + share * node.height })
  }

  for pipe in network.pipes { slight.add_pipe(pipe) }
  expect are_near(solve(slight, max_rounds: 60).flows, expected.flows, 0.0005)
}

test "twin stubs carry the same flow, anywhere in any network" (seed: u32, choice: u8) {
  var network = random_network(seed, 12)
  end = 1 + Int(choice) % (network.nodes.size - 1)
  network.add_node(Node { name: "New", height: 0.0, kind: :tap(each(0.002, 0.05, 2.0)) })
  bore = Bore { diameter: each(200.0, 2000.0), roughness: 140.0 }
  stub = Pipe("Stub", end, network.nodes.size - 1, 0.1, bore)
  network.add_pipe(stub)
  network.add_pipe(stub)

  solved = solve(network, max_rounds: 60) catch :cut_off(_) { return }
  [.., one, other] = solved.flows else panic("two pipes were added")
  expect one.is_near(other, 0.0005)
}
