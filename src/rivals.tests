// A slow model of the rules on which plan is shown. It's written from the rules alone, and uses
// neither Scope nor Plan.
import ./contingency { Percent }
import ./money { Money }
import ./plan { Choices }
import ./survey { Survey }
import ./village { Village }

// The places that aren't ok, the cents with their contingency, and the pipes.
pub type Score = (Int, Int, Int)

// Returns none if the plan isn't allowed. `surveys` has each scenario as it stands.
fn model_score(
  whole: Village,
  surveys: [Survey],
  choices: Choices,
  budget: Money?,
  percent: Percent,
) -> Score? {
  var cents = 0
  for name, product in choices {
    var decimetres = 0
    for _, network in whole.scenarios {
      for pipe in network.pipes.filter(each => each.name == name) {
        decimetres = max(decimetres, whole_number(pipe.length * 10.0))
      }
    }

    cents += (whole_number(whole.products[product].price * 100_000.0) * decimetres + 5000) / 10_000
  }

  share = cents * percent.units
  cents += share / 10_000 + if share % 10_000 >= 5000 { 1 } else { 0 }

  var not_ok = 0, gain = 0, unrounded_gain = 0.0
  for before in surveys {
    network = before.solution.network
    var mended = copy network
    for i, pipe in network.pipes {
      if choices.has(pipe.name) { mended.set_bore(i, whole.products[choices[pipe.name]].bore) }
    }

    after = Survey.of(mended, whole.minimum)
    for i, found in before.readings {
      (some(was), some(now)) = (found, after.readings[i]) else continue
      match (was.status, now.status) {
        (_, :ok) => {}
        (:ok, _) | (:doubtful, :weak | :dry) | (:weak, :dry) => return none
        else => not_ok += 1
      }

      gain += was.shortfall.units - now.shortfall.units
    }

    unrounded_gain += before.unrounded_shortfall() - after.unrounded_shortfall()
  }

  is_too_dear = budget is some(limit) and cents > limit.units
  if choices.size > 0 and (is_too_dear or gain <= 0 or unrounded_gain < 0.005) { return none }
  (not_ok, cents, choices.size)
}

fn whole_number(number: F64) -> Int { number.round().to_int() else panic("it's small") }

// The plans that differ from this one in just that pipe, and the plan itself.
fn model_variants(whole: Village, choices: Choices, pipe: Str) -> List<Choices> {
  var without = copy choices
  without.retain((name, _) => name != pipe)
  [without] + List.filled_by(whole.products.size, product => {
    var given = copy without
    given[pipe] = product
    given
  })
}

fn model_rivals(whole: Village, shown: Choices) -> List<Choices> {
  pipes = whole.scenarios.values().flat_map(network => network.pipes)
  names = Set.of(pipes.filter(pipe => pipe.is_open).map(pipe => pipe.name)).keys()
  var starts: List<Choices> = [Map(), shown]
  for own, _ in shown { starts += model_variants(whole, shown, own) }

  var product = 0
  for i, each in whole.products {
    if each.bore.diameter > whole.products[product].bore.diameter { product = i }
  }

  narrower = pipes.filter(pipe => pipe.bore.diameter < whole.products[product].bore.diameter)
  wide: Choices =
    Map.of(narrower.filter(pipe => names.has(pipe.name)), pipe => (pipe.name, product))
  [wide] + starts.flat_map(start => names.flat_map(name => model_variants(whole, start, name)))
}

// Expects the plan to be allowed for all of these scenarios, and no rival to be better.
pub fn unbeaten_score(
  whole: Village,
  shown: Choices,
  more: [Choices],
  budget: Money?,
  percent: Percent = 0,
) -> Score {
  surveys = whole.scenarios.values().map(network => Survey.of(network, whole.minimum))
  score = model_score(whole, surveys, shown, budget, percent) else panic("the plan isn't allowed")

  var seen = Set<List<(Text, Size)>>()
  for rival in model_rivals(whole, shown) + more {
    // Most rivals can be reached in several ways.
    key = rival.map((pipe, product) => (pipe, product)).sorted()
    if seen.has(key) { continue }
    seen.add(key)
    if model_score(whole, surveys, rival, budget, percent) is some(other) { expect other >= score }
  }

  score
}
