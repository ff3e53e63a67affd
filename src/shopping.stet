// Writes the report on a plan: the shopping list, and what it does for each scenario.
import unicode
import ./advice
import ./bill { Bill }
import ./contingency { Percent }
import ./plan { Choices, Plan, is_solved }
import ./report
import ./scope { Scope }
import ./solving { Scenario }
import ./survey { Survey, are_comparable }

// The report for scenarios in which every place is ok as they stand.
pub fn describe_all_ok(scenarios: [Scenario]) -> Text {
  proved require every scenario in scenarios { scenario.before.not_ok() == 0 }

  table = scenario_table(scenarios, scenarios.map(scenario => scenario.before))
  "Nothing needs replacing.\n\n{table}{report.closing(already_replaced(scenarios, Map()))}"
}

// The report for scenarios that have some place to cure.
pub fn describe(scope: Scope, shown: Plan, percent: Percent?, warnings: [Text]) -> Text {
  proved require is_solved(shown, scope)

  purchases = if shown.choices.is_empty() {
    "No plan was found.\n"
  } else {
    purchase_table(scope, Bill.of(scope, shown, percent))
  }

  var text = "{purchases}\n{scenario_table(scope.scenarios, shown.after)}"
  if shown.after.any(survey => survey.is_below_zero()) { text += "\n{report.below_zero_warning}" }

  var closing = copy warnings
  if shown.merit.not_ok > 0 {
    closing.push("A plan that cures more may exist. For help that cures no place, try suggest.")
  }

  text + report.closing(closing + already_replaced(scope.scenarios, shown.choices))
}

// The line that names the replaced pipes that aren't bought, if there are any. They're in the order
// that the scenarios first have the pipes, whether or not they're replaced there.
fn already_replaced(scenarios: [Scenario], bought: Choices) -> List<Text> {
  pipes = scenarios.flat_map(scenario => scenario.before.solution.network.pipes)
  replaced = Set.of(pipes.filter(pipe => pipe.is_replaced()).map(pipe => pipe.name))
  in_order = Set.of(pipes.map(pipe => pipe.name)).keys()
  names = in_order.filter(name => replaced.has(name) and not bought.has(name))
  if names.is_empty() {
    []
  } else {
    ["Taken as already replaced, at no cost: {names.join(", ")}"]
  }
}

fn purchase_table(scope: Scope, bill: Bill) -> Text {
  var rows: List<List<Text>> = [["Pipe", "Product", "Cost"]]
  for row in bill.purchases {
    rows.push([row.pipe, scope.products[row.product].name, "{row.cost}"])
  }

  if bill.contingency is some(extra) { rows.push(["Contingency", "", "{extra}"]) }
  rows.push(["Total", "", "{bill.total}"])
  unicode.format_table(rows, [:left, :left, :right])
}

// `surveys` has each scenario once the plan is laid.
fn scenario_table(scenarios: [Scenario], surveys: [Survey]) -> Text {
  proved require surveys.size == scenarios.size
  proved require every i, scenario in scenarios { are_comparable(scenario.before, surveys[i]) }

  var rows: List<List<Text>> = [
    ["Scenario", "Not ok", "After", "Shortfall m", "After", "Still short"],
  ]
  for i, scenario in scenarios {
    before = scenario.before
    after = surveys[i]
    rows.push([
      scenario.name,
      "{before.not_ok()}",
      "{after.not_ok()}",
      "{before.shortfall()}",
      "{after.shortfall()}",
      advice.still_short(before, after),
    ])
  }

  unicode.format_table(rows, [:left, :right, :right, :right, :right])
}
