import ./glibc { Glibc }
import ./samples { are_near, network_of, square_law, unit_bore }

// Its flows are 2 and -1, and the tap's head is 96.
const parallel_pipes = """
  tank A level=100
  tap B height=0 demand=3
  pipe Short A B length=1 {unit_bore}
  pipe Long B A length=4 {unit_bore}
  """

fn village(more: Str = "") -> Network { network_of(square_law, "{parallel_pipes}\n{more}") }

fn check_answer(network: Network, flows: [F64], heads: [F64]) -> Solution {
  friction = Friction.of(network)
  forest = Forest.grow(network, friction.resistances)
  checked(network, forest, friction, Estimate { flows, heads, rounds: 0 })
}

test "a solution has the flows, the losses and the heads" {
  solution = solve(village())
  expect are_near(solution.flows, [2.0, -1.0], 1e-9)
    and are_near(solution.losses, [4.0, -4.0], 1e-9)
  expect solution.heads[1] is some(head) and head.is_near(96.0, 1e-9)
}

test "every tap that's cut off is named, even one that draws nothing" {
  expect solve(village("tap C height=0 demand=0\nclose Short\nclose Long")) fails :cut_off([
    "B", "C",
  ])
}

test "a junction that's cut off has no head, and the rest is solved" {
  solution = solve(village("junction C height=0\npipe BC B C length=1 {unit_bore}\nclose BC"))
  expect solution.heads[2] is none and are_near(solution.flows, [2.0, -1.0, 0.0], 1e-9)
}

test "a network that hasn't settled is refused" {
  expect solve(village(), max_rounds: each(0, 1)) fails :unsettled_pipe("Long")
}

test "a wrong power from C leaves the network unsolved" {
  Glibc.pow.answer_next([1.0, 1.5])
  expect solve(village()) fails :bad_power(:implausible(_, _, _))
}

test "the check accepts the right answer, and refuses one whose heads are off" {
  expect check_answer(village(), [2.0, -1.0], [100.0, 96.0]) succeeds
  expect check_answer(
    village(),
    [2.0, -1.0],
    [100.0, each(96.00001, F64.nan())],
  ) fails :unsettled_pipe("Short")

  // The losses fit these heads, but the tank isn't at its level.
  expect check_answer(village(), [2.0, -1.0], [101.0, 97.0]) fails :unsettled_pipe("Short")
}

test "the check refuses an answer that loses water, though its heads balance" {
  expect check_answer(village(), [1.0, -0.5], [100.0, 99.0]) fails :unbalanced_junction("B")
}

test "the check refuses water in a closed pipe" {
  expect check_answer(village("close Long"), [2.0, -1.0], [100.0, 96.0]) fails :unsettled_pipe(
    "Long"
  )
}
