// Writes the report on a plan: the shopping list, and what it does for each scenario.
import unicode
import ./advice
import ./contingency { Percent }
import ./plan { Plan, is_solved }
import ./ranking { Money }
import ./report
import ./scope { Scope }

// The plan's total is too large to count.
pub data ExtremeTotal {}

pub fn describe(scope: Scope, shown: Plan, percent: Percent?) -> Text {
  proved require is_solved(shown, scope)

  purchases = if not shown.choices.is_empty() {
    purchase_table(scope, shown, percent)
  } else if shown.merit.not_ok == 0 {
    "Nothing needs replacing.\n"
  } else {
    "No plan was found.\n"
  }

  text = "{purchases}\n{scenario_table(scope, shown)}"
  is_below_zero = shown.after.any(survey => survey.is_below_zero())
  if is_below_zero { "{text}\n{report.below_zero_warning}" } else { text }
}

fn purchase_table(scope: Scope, shown: Plan, percent: Percent?) -> Text {
  var rows: List<List<Text>> = [["Pipe", "Product", "Cost"]]
  for pipe, site in scope.sites {
    if shown.choices.get(pipe) is some(product) {
      rows.push([pipe, scope.products[product].name, "{site.costs[product]}"])
    }
  }

  extra = contingency.cents_on(shown.merit.cents, percent else 0)
  if percent is not none { rows.push(["Contingency", "", "{counted(extra)}"]) }
  rows.push(["Total", "", "{counted(shown.merit.cents + extra)}"])
  unicode.format_table(rows, [:left, :left, :right])
}

fn counted(cents: i128) -> Money { Money.units(Int.of(cents) else fail ExtremeTotal {}) }

fn scenario_table(scope: Scope, shown: Plan) -> Text {
  proved require is_solved(shown, scope)

  var rows: List<List<Text>> = [
    ["Scenario", "Not ok", "After", "Shortfall m", "After", "Still short"],
  ]
  for i, scenario in scope.scenarios {
    before = scenario.before
    after = shown.after[i]
    rows.push([
      scenario.name,
      "{before.not_ok()}",
      "{after.not_ok()}",
      "{before.shortfall()}",
      "{after.shortfall()}",
      advice.still_short(before, after),
    ])
  }

  unicode.format_table(rows, [:left, :right, :right, :right, :right])
}
