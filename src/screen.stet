// Rules out most of the changes to a plan without solving them, since there are tens of thousands.
//
// It guesses the flows by adding up what each change does alone, and finds how high the heads can
// be. A poor guess only raises those ceilings, so a plan that's ruled out really is no good.
// Nothing here can get a plan accepted.
import ./balance { Rough }
import ./friction { Friction }
import ./harms
import ./linear
import ./plan { Change, Plan }
import ./powers { PowerError }
import ./scope { Scope }
import ./solution { Solution, Unsolved, head_tolerance }
import ./survey { Survey }

// These only affect the speed. A move that's still in doubt after so many corrections gets solved.
const max_rounds = 4
const effect_rounds = 3

// What a change does alone: its pipe's new resistance, and how far each link's flow shifts.
type Effect { pipe: Size, resistance: F64, shift: List<F64> }

// One scenario under the plan. A change has no effect if the scenario doesn't have its pipe.
type Model { friction: Friction, link_flows: List<F64>, effects: Map<Change, Effect?> = Map() }

// It keeps a model for each scenario, which it makes when it's first needed.
pub type Screen { pub readonly plan: Plan, models: List<Model> = [] }

pub fn Screen.new(take plan: Plan) -> Screen { Screen { plan } }

// Whether the plan, with these changes to different pipes, is sure to harm a place or to leave more
// than this many not ok.
pub fn Screen.rules_out(edit self, scope: Scope, changes: [Change], most_not_ok: Int) -> Bool {
  @is_hopeless(scope, changes, most_not_ok) catch e {
    if e is PowerError(error) and error.is_wrong_answer() { fail Unsolved.bad_power(error) }
    false  // The numbers are too large or too small to guess with, so it's left to the solver.
  }
}

fn Screen.is_hopeless(edit self, scope: Scope, changes: [Change], most_not_ok: Int) -> Bool {
  if @models.is_empty() {
    @models = @plan.after.map(survey => Model.of(survey.solution))
  }

  var guesses = List<Guess>(), not_ok = 0
  for round in 0..=max_rounds {
    for i, scenario in scope.scenarios {
      before = scenario.before
      solved = @plan.after[i].solution
      if round == 0 {
        guesses.push(@models[i].guess(scope, before, solved, changes))
      } else if not guesses[i].is_certain(before) {
        guesses[i].correct(solved)
      } else {
        continue
      }

      edit guess = guesses[i]
      at_best = before.readings_at(guess.heads(1.0)) else continue
      count = survey.count_not_ok(at_best)
      not_ok += count - replace(edit guess.least_not_ok, count)
      if not_ok > most_not_ok or harms.is_harmful_at(before, at_best) { return true }
    }
  }

  false
}

// One scenario with the changes, and how many of its places are sure not to be ok.
type Guess { friction: Friction, rough: Rough, least_not_ok: Int = 0 }

// The highest that the solver's heads can be, or with a direction of -1, the lowest.
fn Guess.heads(self, direction: F64) -> List<F64> {
  // The solver may itself be out by its tolerance along each pipe, and as much again by rounding.
  error = @rough.error + 2.0 * head_tolerance * F64(@friction.resistances.size)
  @rough.heads.map(head => head + direction * error)
}

fn Guess.is_certain(self, before: Survey) -> Bool {
  before.readings_at(@heads(-1.0)) is some(at_worst)
    and survey.count_not_ok(at_worst) == @least_not_ok
}

fn Guess.correct(edit self, solved: Solution) {
  @rough = balance.rough_out(solved.network, solved.forest, @friction, copy @rough.link_flows, 1)
}

fn Model.of(solved: Solution) -> Model {
  link_flows = solved.forest.links.map(link => solved.flows[link.pipe])
  Model { friction: Friction.of(solved.network), link_flows }
}

fn Model.guess(
  edit self,
  scope: Scope,
  before: Survey,
  solved: Solution,
  changes: [Change],
) -> Guess {
  var friction = copy @friction, link_flows = copy @link_flows
  for change in changes {
    if not @effects.has(change) { @effects[change] = @effect_of(scope, before, solved, change) }
    effect = @effects[change] else continue
    friction.set_resistance(effect.pipe, effect.resistance)
    link_flows = linear.add_scaled(link_flows, 1.0, effect.shift)
  }

  rough = balance.rough_out(solved.network, solved.forest, friction, link_flows, 0)
  Guess { friction, rough }
}

fn Model.effect_of(
  self,
  scope: Scope,
  before: Survey,
  solved: Solution,
  change: Change,
) -> Effect? {
  pipe = try solved.network.pipes.find_where(each => each.name == change.pipe)
  bore = if change.product is some(product) {
    scope.products[product].bore
  } else {
    before.solution.network.pipes[pipe].bore
  }

  var network = copy solved.network
  network.set_bore(pipe, bore)
  friction = Friction.of(network)
  rough = balance.rough_out(network, solved.forest, friction, copy @link_flows, effect_rounds)
  shift = linear.add_scaled(take rough.link_flows, -1.0, @link_flows)
  Effect { pipe, resistance: friction.resistances[pipe], shift }
}
