// Writes the report on which pipe to replace.
import decimal
import unicode
import ./money { Money }
import ./ranking { Ranking, Replacement }
import ./report
import ./survey { Metres, Survey, are_comparable }

// If more places than this are still short, only those that lose pressure are named.
const max_named = 3

// A place that gains or stays level has no fall.
data ShortPlace { name: Text, fall: Metres? }

// How many places are still short after a replacement, and those of them that are named.
data ShortList { count: Size, named: List<ShortPlace> }

pub fn advise(before: Survey, ranking: Ranking, warnings: [Text]) -> Text {
  proved require every replacement in ranking.best { are_comparable(before, replacement.after) }

  shortfall =
    "The shortfall, which adds up all the pressure that's missing, is {before.shortfall()} m."
  choices = if ranking.best.is_empty() {
    "No single replacement can be recommended.\n"
  } else {
    choice_table(before, ranking.best)
  }

  "{report.verdict(before)}{shortfall}\n\n{choices}\n{tally(ranking)}{report.closing(warnings)}"
}

fn choice_table(before: Survey, best: [Replacement]) -> Text {
  proved require every replacement in best { are_comparable(before, replacement.after) }

  var rows: List<List<Text>> = [
    ["Pipe", "Product", "Cost", "Gain m", "Cost per m gained", "Still short"],
  ]
  for replacement in best {
    rows.push([
      replacement.pipe_name(),
      replacement.product.name,
      "{replacement.cost}",
      "{replacement.gain}",
      cost_per_metre(replacement.cost, replacement.gain),
      still_short(before, replacement.after),
    ])
  }

  unicode.format_table(rows, [:left, :left, :right, :right, :right])
}

// A half cent goes up, as it does in a cost. With a small gain, this can be too large for Money.
fn cost_per_metre(cost: Money, gain: Metres) -> Text {
  require cost >= 0, gain > 0

  centimetres = i128(gain.units)
  decimal.text((200 * i128(cost.units) + centimetres) / (2 * centimetres), 2)
}

test cost_per_metre {
  30, 2                        => "15.00"
  2.01, 2                      => "1.01"
  1, 3                         => "0.33"
  0, 0.01                      => "0.00"
  90_000_000_000_000_000, 0.01 => "9000000000000000000.00"
}

pub fn still_short(before: Survey, after: Survey) -> Text {
  proved require are_comparable(before, after)

  ShortList { count, named } = short_list(before, after)
  names = named.map(place => {
    if place.fall is some(fall) { "{place.name} (down {fall} m)" } else { place.name }
  })

  if count == 0 { return "none" }
  if count <= max_named { return names.join(", ") }
  if names.is_empty() { "{count} places" } else { "{count} places, including {names.join(", ")}" }
}

fn short_list(before: Survey, after: Survey) -> ShortList {
  proved require are_comparable(before, after)

  // No short place loses pressure without being named, with how much it loses.
  claim every i, node in before.solution.network.nodes {
    if before.readings[i] is some(was) and after.readings[i] is some(now) {
      if was.status is :weak | :dry | :suction and now.pressure < was.pressure {
        any place in result.named {
          place.name == node.name
            and place.fall is some(fall)
            and fall.units == was.pressure.units - now.pressure.units
        }
      }
    }
  }

  var places = List<ShortPlace>()
  for i, node in after.solution.network.nodes {
    now = after.readings[i] else continue
    if not now.status.is_short { continue }
    was = before.readings[i] else panic("a new bore doesn't bring water anywhere new")
    fall: Metres? = if now.pressure < was.pressure { was.pressure - now.pressure } else { none }
    places.push(ShortPlace { name: node.name, fall })
  }

  count = places.size
  if count > max_named { places.retain(place => place.fall is not none) }
  ShortList { count, named: places }
}

fn tally(ranking: Ranking) -> Text {
  counts = [
    (ranking.helpful, "would help"),
    (ranking.useless, "would gain nothing"),
    (ranking.harmful, "would help, but leave another place weak, dry or under suction"),
    (ranking.not_solved, "could not be solved"),
    (ranking.over_budget, "would cost more than the budget, and went untried"),
  ]

  var text = "Each replacement was tried alone, by solving the whole network again:\n"
  for (count, outcome) in counts {
    if count > 0 { text += "  {count} {outcome}\n" }
  }

  text
}
