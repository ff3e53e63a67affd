import random
import ./samples { network_of, random_network, square_law, unit_bore }

// The place is 4 m of friction below a tank at 100 m.
fn survey_of(place: Str) -> Survey {
  lines = """
    tank A level=100
    tap End height=0 demand=2
    {place}
    pipe P A B length=1 {unit_bore}
    pipe Q B End length=1 {unit_bore}
    """
  Survey.of(network_of(square_law, lines), 7)
}

fn reading_at(place: Str) -> Reading? { survey_of(place).readings[2] }

test "a tap is ok from the minimum up, weak below it, and dry with no pressure" {
  expect reading_at("tap B height=89 demand=0")
    == Reading { pressure: 7, status: :ok, shortfall: 0 }
  expect reading_at("tap B height=89.01 demand=0")
    == Reading { pressure: 6.99, status: :weak, shortfall: 0.01 }
  expect reading_at("tap B height=96 demand=0")
    == Reading { pressure: 0, status: :dry, shortfall: 7 }
  expect reading_at("tap B height=98 demand=0")
    == Reading { pressure: -2, status: :dry, shortfall: 9 }
}

test "a pressure is judged as it's printed" {
  expect reading_at("tap B height=89.004 demand=0")?.status == :ok
  expect reading_at("tap B height=89.006 demand=0")?.status == :weak
}

test "a junction only has to stay out of suction" {
  expect reading_at("junction B height=96") == Reading { pressure: 0, status: :ok, shortfall: 0 }
  expect reading_at("junction B height=96.01")
    == Reading { pressure: -0.01, status: :suction, shortfall: 0.01 }
  expect reading_at("junction B height=97.5")
    == Reading { pressure: -1.5, status: :suction, shortfall: 1.5 }
}

test "shortfalls add up, and pressure to spare doesn't offset them" {
  survey =
    survey_of("junction B height=97.5\ntap C height=95 demand=0\npipe R A C length=1 {unit_bore}")
  expect survey.readings[0] is none and survey.shortfall() == 3.5
  expect survey.count(:doubtful) == 1 and survey.count(:weak) == 1
  expect survey.count(:ok) == 0 and survey.count(:dry) == 0
}

test "a pressure of exactly zero isn't below zero" {
  place = each("junction B", "tap B demand=0")
  expect not survey_of("{place} height=96").is_below_zero()
  expect survey_of("{place} height=96.01").is_below_zero()
}

test "a pressure of up to a billion metres either way is read" {
  expect reading_at("junction B height=-999999903")?.pressure == 999_999_999
  expect reading_at("junction B height=1000000095")?.pressure == -999_999_999
}

test "a head that's too large to hold its metres is refused, though the pressure is ordinary" {
  // The tap has 2 m, but the floats nearest to these two heights are 16 m apart.
  lines = """
    tank A level=100000000000000009
    tap B height=100000000000000007 demand=0
    pipe P A B length=1 {unit_bore}
    """
  expect Survey.of(network_of(square_law, lines), 7) fails :extreme_head("A")
}

test "an absurd pressure is refused" {
  expect survey_of("junction B height={each("2e9", "-1e300")}") fails :extreme_pressure("B")
}

// A random network with its ground moved, so that each pressure is at a boundary or just beside
// one. The ground has no effect on the heads.
fn hilly_survey(seed: u32) -> Survey {
  var network = random_network(seed, 12), rng = random.new(seed)
  for i, found in solution.solve(network).heads {
    if network.nodes[i].kind is not :tank and found is some(head) {
      network.set_height(i, head - [-0.01, 0.0, 0.01, 6.99, 7.0, 30.0][rng.below(6)])
    }
  }

  Survey.of(network, 7)
}

// This goes by the pressures alone, and spreads outward from the tanks a pipe at a time.
fn model_clear_routes(survey: Survey) -> List<Bool> {
  network = survey.solution.network
  var is_clear = network.nodes.map(node => node.kind is :tank)
  for _ in network.nodes {
    for pipe in network.pipes {
      for (from, to) in [(pipe.from, pipe.to), (pipe.to, pipe.from)] {
        if pipe.is_open and is_clear[from] and survey.readings[to] is some(reading) {
          is_tap = network.nodes[to].kind is :tap(_)
          if reading.pressure > 0 or (reading.pressure == 0 and not is_tap) { is_clear[to] = true }
        }
      }
    }
  }

  is_clear
}

test "in any hills, the ok taps are those that have the minimum and a clear route" (seed: u32) {
  survey = hilly_survey(seed) catch :cut_off(_) { return }
  is_clear = model_clear_routes(survey)
  for i, node in survey.solution.network.nodes {
    if node.kind is :tap(_) and survey.readings[i] is some(reading) {
      expect (reading.status is :ok) == (reading.pressure >= 7 and is_clear[i])
    }
  }
}
