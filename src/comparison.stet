// Solves every scenario of a village, and sets their taps' pressures side by side.
import math
import unicode { Align }
import ./report { fixed, label }
import ./solution { Unsolved }
import ./survey { Survey }
import ./village { Village, is_survey_of }

type Outcome = solved(Survey) | not_solved(Unsolved)

// `taps` has the position of each of the scenario's taps, by name.
type Column { scenario: Text, taps: Map<Text, Size>, outcome: Outcome }

pub type Comparison { columns: List<Column> }

pub fn Comparison.of(village: Village) -> Comparison {
  claim result.columns.size == village.scenarios.size
  claim every column in result.columns {
    if column.outcome is :solved(survey) { is_survey_of(survey, village, column.scenario) }
  }

  var columns = List<Column>()
  for scenario, network in village.scenarios {
    var taps = Map<Text, Size>()
    for i, node in network.nodes {
      if node.kind is :tap(_) { taps[node.name] = i }
    }

    outcome = Outcome.solved(Survey.of(network, village.minimum)) catch reason {
      Outcome.not_solved(reason)
    }

    columns.push(Column { scenario, taps, outcome })
  }

  Comparison { columns }
}

// A sentence for each scenario that isn't solved.
pub fn Comparison.failures(self) -> List<Text> {
  @columns.filter_map(column => match column.outcome {
    :solved(_) => none
    :not_solved(reason) => some(report.unsolved_scenario(column.scenario, reason))
  })
}

// Each scenario takes two columns of the table, for a figure and a note on it.
pub fn Comparison.report(self) -> Text {
  var taps = Set<Text>(), alignments: List<Align> = [:left], header: List<Text> = ["Pressure m"]
  for column in @columns {
    taps.extend(column.taps.keys())
    alignments.extend([:right, :left])
    header.extend([column.scenario, ""])
  }

  var rows = [header] + taps.map(tap => @tap_row(tap))
  rows.push([])
  rows.push(@row("Solved", "NO", _ => "yes"))
  rows.push(@row("Demand L/s", "?", survey => fixed(total_demand(survey), 3)))
  rows.push(@row("Weak taps", "?", survey => "{survey.count(:weak)}"))
  rows.push(@row("Dry taps", "?", survey => "{survey.count(:dry)}"))
  rows.push(@row("Doubtful taps", "?", survey => "{survey.count(:doubtful)}"))
  rows.push(@row("Under suction", "?", survey => "{survey.count(:suction)}"))
  rows.push(@row("Shortfall m", "?", survey => "{survey.shortfall()}"))

  table = unicode.format_table(rows, alignments)
  is_below_zero =
    @columns.any(column => column.outcome is :solved(survey) and survey.is_below_zero())
  if is_below_zero { "{table}\n{report.below_zero_warning}" } else { table }
}

fn Comparison.tap_row(self, tap: Str) -> List<Text> {
  var row: List<Text> = [tap]
  for column in @columns {
    row += match (column.taps.get(tap), column.outcome) {
      (none, _) => ["-", ""]
      (some(_), :not_solved(_)) => ["?", ""]
      (some(node), :solved(survey)) => {
        reading = survey.readings[node] else panic("every tap has a reading")
        ["{reading.pressure}", if reading.status is :ok { "" } else { label(reading.status) }]
      }
    }
  }

  row
}

fn Comparison.row(self, title: Str, if_not_solved: Str, figure: fn(Survey) -> Text) -> List<Text> {
  var row: List<Text> = [title]
  for column in @columns {
    row.push(if column.outcome is :solved(survey) { figure(survey) } else { if_not_solved })
    row.push("")
  }

  row
}

fn total_demand(survey: Survey) -> F64 {
  math.sum_of(survey.solution.network.nodes, node => node.demand())
}
