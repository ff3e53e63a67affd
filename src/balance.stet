// Corrects the flows around a network's circuits until their head losses balance.
//
// This is Hardy Cross's method with all of the circuits corrected together, by Newton's method, so
// that those which share a pipe don't undo each other's corrections. It only proposes an answer,
// which may not have settled.
import math
import ./forest { Forest }
import ./friction { Friction }
import ./linear
import ./network { Network }

pub data Estimate { flows: List<F64>, heads: List<F64>, rounds: Size }

// Flows that may be far from settled. Each head will settle within `error` of where it is.
pub data Rough { link_flows: List<F64>, heads: List<F64>, error: F64 }

// The imbalance to aim for, in metres.
const goal = 1e-9

// A short, wide pipe meets that goal whatever it carries, so the flows have one too, in litres a
// second. It's a tenth of the last digit that's printed.
const flow_goal = 1e-4

// Slopes are taken as if the pipes lost at least this share of the worst imbalance between them.
// That keeps the early corrections moderate, and fades as the network settles.
const least_loss_share = 0.1

// How precisely each round's linear equations are solved.
const correction_precision = 1e-4

const max_halvings = 60

// A loss is only known to about a tenth of this share of itself, since that's how powers are
// checked.
const loss_precision = 1e-9

type Problem {
  network: read Network,
  forest: read Forest,
  friction: read Friction,
  demands: List<F64>,
  levels: List<F64>,
}

// A choice of flows for the links, and what follows from it.
type State { link_flows: List<F64>, flows: List<F64>, losses: List<F64>, imbalances: List<F64> }

pub fn settle(network: Network, forest: Forest, friction: Friction, max_rounds: Size) -> Estimate {
  problem = Problem.new(network, forest, friction)

  // The trees start out carrying all of the demand.
  var state = problem.state_at(List.filled(forest.links.size, 0.0)), rounds = 0
  while rounds < max_rounds and not problem.meets_goals(state) {
    state = problem.corrected(state) else break
    rounds += 1
  }

  Estimate { flows: state.flows, heads: forest.heads(problem.levels, state.losses), rounds }
}

// Corrects any flows for the links this many times, and says how far the heads could yet move.
//
// No head is further from where it will settle than all of the imbalances together. Take the nodes
// that will rise by more than some amount. They'll draw what they do now, so not every pipe that
// leaves them can carry more away, and across one that doesn't, the rise drops by no more than that
// pipe's imbalance. That holds for every amount, down to the tanks, which don't rise at all. The
// same goes for a fall.
pub fn rough_out(
  network: Network,
  forest: Forest,
  friction: Friction,
  take link_flows: List<F64>,
  rounds: Size,
) -> Rough {
  problem = Problem.new(network, forest, friction)
  var state = problem.state_at(link_flows)
  for _ in 0..rounds {
    if state.worst_imbalance() <= goal { break }
    state = problem.corrected(state) else break
  }

  error = math.sum_of(state.imbalances, imbalance => imbalance.abs())
    + loss_precision * math.sum_of(state.losses, loss => loss.abs())
  Rough { link_flows: state.link_flows, heads: forest.heads(problem.levels, state.losses), error }
}

fn Problem.new(network: Network, forest: Forest, friction: Friction) -> Problem {
  demands = network.nodes.map(node => node.demand())
  levels = network.nodes.map(node => F64(node.height))
  Problem { network, forest, friction, demands, levels }
}

fn State.worst_imbalance(self) -> F64 {
  var worst = 0.0
  for imbalance in @imbalances { worst = worst.max_ignoring_nan(imbalance.abs()) }
  worst
}

fn Problem.meets_goals(self, state: State) -> Bool {
  worst = state.worst_imbalance()
  if worst > goal { return false }
  if worst == 0.0 { return true }

  // Each imbalance has to be so small that adding `flow_goal` to its link's flow would outweigh it.
  nudged = @friction.losses(state.flows.map(flow => flow.abs() + flow_goal))
  for i, link in @forest.links {
    if state.imbalances[i].abs() > nudged[link.pipe] - state.losses[link.pipe].abs() {
      return false
    }
  }

  true
}

fn Problem.state_at(self, take link_flows: List<F64>) -> State {
  flows = @forest.flows(@network, @demands, link_flows)
  losses = @friction.losses(flows)
  imbalances = @forest.precise_imbalances(@network, @levels, losses)
  State { link_flows, flows, losses, imbalances }
}

// Applies as much of the correction as doesn't overshoot, or returns none if no share of it helps.
fn Problem.corrected(self, state: State) -> State? {
  correction = @correction(state)
  if not correction.all(flow => flow.is_finite()) { return none }

  // The imbalances push in the correction's direction, and push back once it has gone too far.
  push = math.dot(state.imbalances, correction)
  var share = 1.0
  for _ in 0..max_halvings {
    next = @state_at(linear.add_scaled(copy state.link_flows, share, correction))
    if math.dot(next.imbalances, correction) >= -push / 2.0 { return next }
    share /= 2.0
  }

  none
}

// The change in each link's flow that would cancel every imbalance if the slopes stayed as they
// are.
fn Problem.correction(self, state: State) -> List<F64> {
  least_loss = least_loss_share * state.worst_imbalance() / F64(state.flows.size)
  slopes = @friction.slopes(state.flows, state.losses, least_loss)
  link_slopes = @forest.links.map(link => slopes[link.pipe])

  // A correction changes no demand and no level.
  zeros = List.filled(@network.nodes.size, 0.0)
  linear.solve(state.imbalances, link_slopes, correction_precision, link_changes => {
    changes = @forest.flows(@network, zeros, link_changes)
    losses_saved = List.filled_by(changes.size, pipe => -slopes[pipe] * changes[pipe])
    @forest.imbalances(zeros, losses_saved)
  })
}
