import ./samples { network_of, square_law, unit_bore }

// The place is 4 m of friction below a tank at 100 m.
fn survey_of(place: Str) -> Survey {
  lines = """
    tank A level=100
    tap End height=0 demand=2
    {place}
    pipe P A B length=1 {unit_bore}
    pipe Q B End length=1 {unit_bore}
    """
  Survey.of(network_of(square_law, lines), 7)
}

fn reading_at(place: Str) -> Reading? { survey_of(place).readings[2] }

test "a tap is ok from the minimum up, weak below it, and dry with no pressure" {
  expect reading_at("tap B height=89 demand=0")
    == Reading { pressure: 7, status: :ok, shortfall: 0 }
  expect reading_at("tap B height=89.01 demand=0")
    == Reading { pressure: 6.99, status: :weak, shortfall: 0.01 }
  expect reading_at("tap B height=96 demand=0")
    == Reading { pressure: 0, status: :dry, shortfall: 7 }
  expect reading_at("tap B height=98 demand=0")
    == Reading { pressure: -2, status: :dry, shortfall: 9 }
}

test "a pressure is judged as it's printed" {
  expect reading_at("tap B height=89.004 demand=0")?.status == :ok
  expect reading_at("tap B height=89.006 demand=0")?.status == :weak
}

test "a junction only has to stay out of suction" {
  expect reading_at("junction B height=96") == Reading { pressure: 0, status: :ok, shortfall: 0 }
  expect reading_at("junction B height=96.01")
    == Reading { pressure: -0.01, status: :suction, shortfall: 0.01 }
  expect reading_at("junction B height=97.5")
    == Reading { pressure: -1.5, status: :suction, shortfall: 1.5 }
}

test "shortfalls add up, and pressure to spare doesn't offset them" {
  survey =
    survey_of("junction B height=97.5\ntap C height=95 demand=0\npipe R A C length=1 {unit_bore}")
  expect survey.readings[0] is none and survey.shortfall() == 3.5
  expect survey.count(:ok) == 1 and survey.count(:weak) == 1 and survey.count(:dry) == 0
}

test "a pressure of exactly zero isn't below zero" {
  place = each("junction B", "tap B demand=0")
  expect not survey_of("{place} height=96").is_below_zero()
  expect survey_of("{place} height=96.01").is_below_zero()
}

test "a pressure of up to a billion metres either way is read" {
  expect reading_at("junction B height=-999999903")?.pressure == 999_999_999
  expect reading_at("junction B height=1000000095")?.pressure == -999_999_999
}

test "a head that's too large to hold its metres is refused, though the pressure is ordinary" {
  // The tap has 2 m, but the floats nearest to these two heights are 16 m apart.
  lines = """
    tank A level=100000000000000009
    tap B height=100000000000000007 demand=0
    pipe P A B length=1 {unit_bore}
    """
  expect Survey.of(network_of(square_law, lines), 7) fails :extreme_head("A")
}

test "an absurd pressure is refused" {
  expect survey_of("junction B height={each("2e9", "-1e300")}") fails :extreme_pressure("B")
}
