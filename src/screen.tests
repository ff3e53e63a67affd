import random
import ./glibc { Glibc }
import ./network { Bore, Product }
import ./plan { changed, relaid }
import ./samples { covering, random_network, random_village, scope_of, unit_bore }
import ./solving { Scenario }

fn random_change(edit rng: random.Rng, scope: Scope, pipe: Str) -> Change {
  product = rng.below(scope.products.size + 1)
  Change { pipe, product: if product == scope.products.size { none } else { Size(product) } }
}

// Makes random pairs of changes to a plan, and goes on from each that's allowed. For each, it
// checks the screen against solving in full.
fn expect_sound(scope: Scope, seed: u32, must_be_sharp: Bool) {
  var rng = random.new(seed), screen = Screen.new(Plan.empty(scope)), pipes = scope.sites.keys()
  for _ in 0..10 {
    rng.shuffle(edit pipes)
    var changes = List<Change>()
    for pipe in pipes.first_items(2) { changes.push(random_change(edit rng, scope, pipe)) }

    choices = changed(screen.plan.choices, changes)
    var not_ok = 0, is_harmful = false
    for scenario in scope.scenarios {
      before = scenario.before
      after = Survey.of(relaid(scope.products, choices, before.solution.network), before.minimum)
      not_ok += after.not_ok()
      if harms.is_harmful(before, after) { is_harmful = true }
    }

    if not is_harmful { expect not screen.rules_out(scope, changes, not_ok) }
    if must_be_sharp { expect screen.rules_out(scope, changes, not_ok - 1) }
    if Plan.of(scope, choices, none) is some(next) { screen = Screen.new(next) }
  }
}

test "in any village, a harmless plan is never said to leave more places not ok than it does" (
  seed: u32,
) {
  expect_sound(covering(random_village(seed, 12)), seed, false)
}

test "nor is one in any tangle of pipes" (seed: u32) {
  before = Survey.of(random_network(seed, 12), 40) catch :cut_off(_) { return }
  products = [15.0, 60.0, 400.0].map(diameter => {
    Product { name: "Any", bore: Bore { diameter, roughness: 110.0 }, price: 2.0 }
  })

  expect_sound(Scope.of([Scenario { name: "base", before }], products), seed, false)
}

test "in ordinary villages, it's sharp enough to rule out a count that's one too low" {
  seed = u32(each(0..10))
  expect_sound(covering(random_village(seed, 12)), seed, true)
}

// With Wide, the pipe loses exactly 1 m.
fn one_pipe(height: F64) -> Scope {
  scope_of("""
    tank A level=100
    tap B height={height} demand=1
    pipe P A B length=32 {unit_bore}
    product Wide diameter=2000 roughness=1 price=1
    product Blocked diameter=1e-90 roughness=1 price=1
    product Thin diameter=900 roughness=1 price=1
    """)
}

fn is_ruled_out(scope: Scope, product: Size, most_not_ok: Int) -> Bool {
  var screen = Screen.new(Plan.empty(scope))
  screen.rules_out(scope, [Change { pipe: "P", product }], most_not_ok)
}

test "a tap that only just rounds up to the minimum isn't given up on" {
  expect not is_ruled_out(one_pipe(92.005), 0, 0)
  expect is_ruled_out(one_pipe(92.0051), 0, 0)
}

test "a harm rules a plan out, however many places may be left not ok" {
  expect is_ruled_out(one_pipe(60.0), 2, 9)
}

test "a product that can't be computed is left to the solver" {
  expect not is_ruled_out(one_pipe(92.0), 1, 0)
}

test "a wrong power from C is a failure here too" {
  scope = one_pipe(92.0)
  Glibc.pow.answer_next([2.0])
  expect is_ruled_out(scope, 0, 0) fails Unsolved.bad_power(_)
}
