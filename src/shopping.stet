// Writes the report on a plan: the shopping list, and what it does for each scenario.
import unicode
import ./advice
import ./bill { Bill }
import ./contingency { Percent }
import ./plan { Plan, is_solved }
import ./report
import ./scope { Scope }

pub fn describe(scope: Scope, shown: Plan, percent: Percent?, warnings: [Text]) -> Text {
  proved require is_solved(shown, scope)

  purchases = if not shown.choices.is_empty() {
    purchase_table(scope, Bill.of(scope, shown, percent))
  } else if shown.merit.not_ok == 0 {
    "Nothing needs replacing.\n"
  } else {
    "No plan was found.\n"
  }

  var text = "{purchases}\n{scenario_table(scope, shown)}"
  if shown.after.any(survey => survey.is_below_zero()) { text += "\n{report.below_zero_warning}" }
  text + report.closing(warnings + caveats(scope, shown))
}

fn caveats(scope: Scope, shown: Plan) -> List<Text> {
  var lines = List<Text>()
  if shown.merit.not_ok > 0 {
    lines.push("A plan that cures more may exist. For help that cures no place, try suggest.")
  }

  replaced = taken_as_replaced(scope, shown)
  if not replaced.is_empty() {
    lines.push("Taken as already replaced, at no cost: {replaced.join(", ")}")
  }

  lines
}

// In the order that the scenarios first have the pipes, whether or not they're replaced there.
fn taken_as_replaced(scope: Scope, shown: Plan) -> List<Text> {
  pipes = scope.scenarios.flat_map(scenario => scenario.before.solution.network.pipes)
  replaced = Set.of(pipes.filter(pipe => pipe.is_replaced).map(pipe => pipe.name))
  names = Set.of(pipes.map(pipe => pipe.name)).keys()
  names.filter(name => replaced.has(name) and not shown.choices.has(name))
}

fn purchase_table(scope: Scope, bill: Bill) -> Text {
  var rows: List<List<Text>> = [["Pipe", "Product", "Cost"]]
  for row in bill.purchases {
    rows.push([row.pipe, scope.products[row.product].name, "{row.cost}"])
  }

  if bill.contingency is some(extra) { rows.push(["Contingency", "", "{extra}"]) }
  rows.push(["Total", "", "{bill.total}"])
  unicode.format_table(rows, [:left, :left, :right])
}

fn scenario_table(scope: Scope, shown: Plan) -> Text {
  proved require is_solved(shown, scope)

  var rows: List<List<Text>> = [
    ["Scenario", "Not ok", "After", "Shortfall m", "After", "Still short"],
  ]
  for i, scenario in scope.scenarios {
    before = scenario.before
    after = shown.after[i]
    rows.push([
      scenario.name,
      "{before.not_ok()}",
      "{after.not_ok()}",
      "{before.shortfall()}",
      "{after.shortfall()}",
      advice.still_short(before, after),
    ])
  }

  unicode.format_table(rows, [:left, :right, :right, :right, :right])
}
