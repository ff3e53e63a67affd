// Each answer here is worked out by hand.
import random
import ./samples { are_near, network_of, parallel_pipes, random_network, square_law, unit_bore }
import ./solution

fn estimate_for(lines: Str, max_rounds: Size = 20) -> Estimate {
  network = network_of(square_law, lines)
  friction = Friction.of(network)
  settle(network, Forest.grow(network, friction.resistances), friction, max_rounds)
}

test "a network without loops needs no correction" {
  estimate = estimate_for("""
    tank A level=100
    tap B height=0 demand=1
    tap C height=0 demand=2
    pipe AB A B length=2 {unit_bore}
    pipe BC B C length=3 {unit_bore}
    """)
  expect estimate.rounds == 0 and estimate.flows == [3.0, 2.0]
  expect are_near(estimate.heads, [100.0, 82.0, 70.0], 1e-9)
}

test "the first flows already meet demand" {
  expect estimate_for(parallel_pipes, max_rounds: 0).flows == [3.0, 0.0]
}

test "parallel pipes share the flow so that they lose the same head" {
  estimate = estimate_for(parallel_pipes)
  expect are_near(estimate.flows, [2.0, -1.0], 1e-9)
  expect are_near(estimate.heads, [100.0, 96.0], 1e-9)
}

test "a high tank feeds a tap and fills a low tank" {
  estimate = estimate_for("""
    tank High level=100
    tank Low level=83
    tap B height=0 demand=1
    pipe In High B length=1 {unit_bore}
    pipe Out Low B length=2 {unit_bore}
    """)
  expect are_near(estimate.flows, [3.0, -2.0], 1e-9)
  expect are_near(estimate.heads, [100.0, 83.0, 91.0], 1e-9)
}

test "water starts from rest between two tanks" {
  estimate = estimate_for("tank A level=10\ntank B level=19\npipe P A B length=1e-6 {unit_bore}")
  expect are_near(estimate.flows, [-3000.0], 1e-6)
}

test "twin tanks share the demand, though their outlets lose next to nothing" {
  estimate = estimate_for("""
    tank A level=100
    tank B level=100
    tap C height=0 demand=0.5
    pipe AC A C length=1e-9 {unit_bore}
    pipe BC B C length=1e-9 {unit_bore}
    """)
  expect are_near(estimate.flows, [0.25, 0.25], 0.0005)
}

test "the pipe across a symmetric loop carries nothing" {
  estimate = estimate_for("""
    tank A level=100
    junction L height=0
    junction R height=0
    tap B height=0 demand=4
    pipe AL A L length=1 {unit_bore}
    pipe AR A R length=1 {unit_bore}
    pipe LB L B length=1 {unit_bore}
    pipe RB R B length=1 {unit_bore}
    pipe LR L R length=0.5 {unit_bore}
    """)
  expect are_near(estimate.flows, [2.0, 2.0, 2.0, 2.0, 0.0], 1e-9)
}

test "a path of many short pipes settles as quickly as one long pipe" {
  var lines = "tank N0 level=100\ntank N2000 level=80\n"
  for i in 1..2000 { lines += "junction N{i} height=0\n" }
  for i in 0..2000 { lines += "pipe P{i} N{i} N{i + 1} length=0.01 {unit_bore}\n" }
  expect estimate_for(lines, max_rounds: 8).flows[0].is_near(1.0, 1e-9)
}

test "from any flows, each head settles within the error, which shrinks to nothing" (seed: u32) {
  network = random_network(seed, 20)
  solved = solution.solve(network) catch :cut_off(_) { return }
  friction = Friction.of(network)
  var rng = random.new(seed)
  spread = 10.0.pow(1.0 - 5.0 * rng.float())
  start = solved.forest.links.map(link => solved.flows[link.pipe] + spread * (rng.float() - 0.5))
  for rounds in [0, 1, 2, 200] {
    rough = rough_out(network, solved.forest, friction, copy start, Size(rounds))
    for i, found in solved.heads {
      if found is some(head) { expect head.is_near(rough.heads[i], rough.error + 1e-6) }
    }

    total_loss = math.sum_of(solved.losses, loss => loss.abs())
    if rounds == 200 { expect rough.error <= 1e-5 + 1e-8 * total_loss }
  }
}
