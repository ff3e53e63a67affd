// Writes the report on which pipe to replace.
import decimal
import unicode
import ./ranking { Money, Ranking, Replacement }
import ./report
import ./survey { Metres, Survey }

pub fn advise(before: Survey, ranking: Ranking) -> Text {
  shortfall =
    "The shortfall, which adds up all the pressure that's missing, is {before.shortfall()} m."
  choices = if ranking.best.is_empty() {
    "No single replacement can be recommended.\n"
  } else {
    choice_table(ranking.best)
  }

  "{report.verdict(before)}{shortfall}\n\n{choices}\n{tally(ranking)}"
}

fn choice_table(best: [Replacement]) -> Text {
  var rows: List<List<Text>> = [
    ["Pipe", "Product", "Cost", "Gain m", "Cost per m gained", "Still short"],
  ]
  for replacement in best {
    after = replacement.after
    rows.push([
      after.solution.network.pipes[replacement.pipe].name,
      replacement.product.name,
      "{replacement.cost}",
      "{replacement.gain}",
      cost_per_metre(replacement.cost, replacement.gain),
      still_short(after),
    ])
  }

  unicode.format_table(rows, [:left, :left, :right, :right, :right])
}

// A half cent goes up, as it does in a cost. With a small gain, this can be too large for Money.
fn cost_per_metre(cost: Money, gain: Metres) -> Text {
  require cost >= 0, gain > 0

  centimetres = i128(gain.units)
  decimal.text((200 * i128(cost.units) + centimetres) / (2 * centimetres), 2)
}

test cost_per_metre {
  30, 2                        => "15.00"
  2.01, 2                      => "1.01"
  1, 3                         => "0.33"
  0, 0.01                      => "0.00"
  90_000_000_000_000_000, 0.01 => "9000000000000000000.00"
}

fn still_short(after: Survey) -> Text {
  names = report.names_where(after, status => status.is_short)
  match names.size {
    0 => "none"
    1..=3 => names.join(", ")
    else => "{names.size} places"
  }
}

fn tally(ranking: Ranking) -> Text {
  counts = [
    (ranking.helpful, "would help"),
    (ranking.useless, "would gain nothing"),
    (ranking.harmful, "would help, but leave another place weak, dry or under suction"),
    (ranking.not_solved, "could not be solved"),
    (ranking.over_budget, "would cost more than the budget, and went untried"),
  ]

  var text = "Each replacement was tried alone, by solving the whole network again:\n"
  for (count, outcome) in counts {
    if count > 0 { text += "  {count} {outcome}\n" }
  }

  text
}
