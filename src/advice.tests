import ./network { Bore, Product }
import ./samples { network_of, random_network, square_law, unit_bore }

// The place is at the end of a pipe that loses its length, from a tank at 100 m.
fn survey_with_loss(place: Str, loss: F64) -> Survey {
  lines = """
    tank A level=100
    {place}
    tap End height=0 demand=1
    pipe P A B length={loss} {unit_bore}
    pipe Q B End length=1 {unit_bore}
    """
  Survey.of(network_of(square_law, lines), 7)
}

test "a fall is the difference between two pressures as they're printed" {
  place = each("tap B height=95 demand=0", "tap B height=105 demand=0", "junction B height=105")
  (loss, new_loss, expected) = each(
    (1.0, 3.5, "B (down 2.50 m)"),
    (1.004, 1.006, "B (down 0.01 m)"),
    (0.996, 1.004, "B"),
    (1.0, 1.0, "B"),
    (3.5, 1.0, "B"),
  )
  expect still_short(survey_with_loss(place, loss), survey_with_loss(place, new_loss)) == expected
}

test "a place that isn't short goes unnamed, though its pressure falls" {
  place = each("tap B height=80 demand=0", "junction B height=95")
  expect still_short(survey_with_loss(place, 1.0), survey_with_loss(place, 3.5)) == "none"
}

// The pressure that `solve` prints for each weak tap, dry tap and junction under suction.
fn printed_short_places(survey: Survey) -> Map<Text, F64> {
  var pressures = Map<Text, F64>()
  for line in report.solved(survey).lines() {
    if line.words().list() is [name, _, _, _, pressure, "WEAK" | "DRY" | "SUCTION"] {
      pressures[name] = pressure.to_float() else panic("the cell holds a pressure")
    }
  }

  pressures
}

test "in any network, each row shows just the falls that solving again would show" (seed: u32) {
  before = Survey.of(random_network(seed, 12), 40) catch :cut_off(_) { return }
  middling = Product { name: "Any", bore: Bore { diameter: 60.0, roughness: 110.0 }, price: 2.0 }
  ranked = ranking.rank(before, [middling], none, 100)
  lines = advise(before, ranked, []).lines()
  for replacement in ranked.best {
    pipe = before.solution.network.pipes[replacement.pipe].name
    row = lines.first_where(line => line.starts_with("{pipe} ")) else panic("it's listed")
    pressures = printed_short_places(replacement.after)
    var falls = 0
    for name, was in printed_short_places(before) {
      if pressures.get(name) is some(now) and now < was {
        expect row.contains(" {name} (down {(was - now).to_fixed(2)} m)")
        falls += 1
      }
    }

    expect row.count("(down ") == falls
  }
}
