// Sets the taps' pressures in a village's scenarios side by side.
import math
import unicode { Align }
import ./network { Network }
import ./report { fixed, label }
import ./solving { Attempt }
import ./survey { Survey }
import ./village { Village, is_survey_of }

// For each scenario, `taps` has the position of each of its taps, by name.
pub type Comparison { pub readonly attempts: List<Attempt>, taps: List<Map<Text, Size>> }

pub fn Comparison.of(village: Village) -> Comparison {
  claim result.attempts.size == village.scenarios.size
  claim every attempt in result.attempts {
    if attempt.outcome is :solved(survey) { is_survey_of(survey, village, attempt.name) }
  }

  Comparison {
    attempts: solving.attempt_each(village, village.scenarios.keys()),
    taps: village.scenarios.map((_, network) => taps_of(network)),
  }
}

fn taps_of(network: Network) -> Map<Text, Size> {
  var taps = Map<Text, Size>()
  for i, node in network.nodes {
    if node.kind is :tap(_) { taps[node.name] = i }
  }

  taps
}

// Each scenario takes two columns of the table, for a figure and a note on it.
pub fn Comparison.report(self) -> Text {
  var taps = Set<Text>(), alignments: List<Align> = [:left], header: List<Text> = ["Pressure m"]
  for i, attempt in @attempts {
    taps.extend(@taps[i].keys())
    alignments.extend([:right, :left])
    header.extend([attempt.name, ""])
  }

  var rows = [header] + taps.map(tap => @tap_row(tap))
  rows.push([])
  rows.push(@row("Solved", "NO", _ => "yes"))
  rows.push(@row("Demand L/s", "?", survey => fixed(total_demand(survey), 3)))
  rows.push(@row("Weak taps", "?", survey => "{survey.count(:weak)}"))
  rows.push(@row("Dry taps", "?", survey => "{survey.count(:dry)}"))
  rows.push(@row("Doubtful taps", "?", survey => "{survey.count(:doubtful)}"))
  rows.push(@row("Under suction", "?", survey => "{survey.count(:suction)}"))
  rows.push(@row("Shortfall m", "?", survey => "{survey.shortfall()}"))

  table = unicode.format_table(rows, alignments)
  is_below_zero =
    @attempts.any(attempt => attempt.outcome is :solved(survey) and survey.is_below_zero())
  if is_below_zero { "{table}\n{report.below_zero_warning}" } else { table }
}

fn Comparison.tap_row(self, tap: Str) -> List<Text> {
  var row: List<Text> = [tap]
  for i, attempt in @attempts {
    row += match (@taps[i].get(tap), attempt.outcome) {
      (none, _) => ["-", ""]
      (some(_), :not_solved(_)) => ["?", ""]
      (some(node), :solved(survey)) => {
        reading = survey.readings[node] else panic("every tap has a reading")
        ["{reading.pressure}", if reading.status is :ok { "" } else { label(reading.status) }]
      }
    }
  }

  row
}

fn Comparison.row(self, title: Str, if_not_solved: Str, figure: fn(Survey) -> Text) -> List<Text> {
  var row: List<Text> = [title]
  for attempt in @attempts {
    row.push(if attempt.outcome is :solved(survey) { figure(survey) } else { if_not_solved })
    row.push("")
  }

  row
}

fn total_demand(survey: Survey) -> F64 {
  math.sum_of(survey.solution.network.nodes, node => node.demand())
}
