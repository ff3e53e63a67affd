// Writes the report on which pipe to replace.
import unicode
import ./ranking { Ranking, Replacement }
import ./report
import ./survey { Survey }

pub fn advise(before: Survey, ranking: Ranking) -> Text {
  shortfall =
    "The shortfall, which adds up all the pressure that's missing, is {before.shortfall()} m."
  choices = if ranking.best.is_empty() {
    "No single replacement can be recommended.\n"
  } else {
    choice_table(ranking.best)
  }

  "{report.verdict(before)}{shortfall}\n\n{choices}\n{tally(ranking)}"
}

fn choice_table(best: [Replacement]) -> Text {
  var rows: List<List<Text>> = [
    ["Pipe", "Product", "Cost", "Gain m", "Cost per m gained", "Still short"],
  ]
  for replacement in best {
    after = replacement.after
    value = F64(replacement.cost.units) / F64(replacement.gain.units)
    rows.push([
      after.solution.network.pipes[replacement.pipe].name,
      replacement.product.name,
      "{replacement.cost}",
      "{replacement.gain}",
      report.fixed(value, 2),
      still_short(after),
    ])
  }

  unicode.format_table(rows, [:left, :left, :right, :right, :right])
}

fn still_short(after: Survey) -> Text {
  names = report.names_where(after, status => status is not :ok)
  match names.size {
    0 => "none"
    1..=3 => names.join(", ")
    else => "{names.size} places"
  }
}

fn tally(ranking: Ranking) -> Text {
  counts = [
    (ranking.helpful, "would help"),
    (ranking.useless, "would gain nothing"),
    (ranking.harmful, "would help, but leave another place weak, dry or under suction"),
    (ranking.not_solved, "could not be solved"),
    (ranking.over_budget, "would cost more than the budget, and went untried"),
  ]

  var text = "Each replacement was tried alone, by solving the whole network again:\n"
  for (count, outcome) in counts {
    if count > 0 { text += "  {count} {outcome}\n" }
  }

  text
}
