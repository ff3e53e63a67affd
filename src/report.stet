// Writes the reports. They take a Survey or a Solution, so an unsolved network has no figures.
import math { pi }
import unicode { Align }
import ./network { Pipe }
import ./solution { Solution, Unsolved, flow_tolerance, head_tolerance }
import ./survey { Status, Survey }

pub fn solved(survey: Survey) -> Text {
  solved = survey.solution
  sections = [heading(solved), tank_table(solved), place_table(survey), pipe_table(solved)]
  sections.join("\n") + "\n" + verdict(survey)
}

fn heading(solved: Solution) -> Text {
  rounds = solved.rounds.with_noun("correction", "corrections")
  flow = flow_tolerance.without_exponent()
  head = head_tolerance.without_exponent()
  "Solved after {rounds}. Flows balance within {flow} L/s, and heads within {head} m.\n"
}

fn tank_table(solved: Solution) -> Text {
  surpluses = solution.surpluses_of(solved.network, solved.flows)
  var rows: List<List<Text>> = [["Tank", "Level m", "Outflow L/s"]]
  for i, node in solved.network.nodes {
    if node.kind is not :tank { continue }
    outflow = fixed(-surpluses[i], 3)
    note = if outflow.starts_with("-") { "filling" } else { "" }
    rows.push([node.name, fixed(node.height, 2), outflow, note])
  }

  unicode.format_table(rows, [:left, :right, :right])
}

fn place_table(survey: Survey) -> Text {
  var rows: List<List<Text>> = [["Place", "Height m", "Demand L/s", "Head m", "Pressure m"]]
  for i, node in survey.solution.network.nodes {
    demand: Text = match node.kind {
      :tank => continue
      :junction => "-"
      :tap(flow) => fixed(flow, 3)
    }

    figures: List<Text> = match (survey.solution.heads[i], survey.readings[i]) {
      (some(head), some(reading)) => [fixed(head, 2), "{reading.pressure}", label(reading.status)]
      else => ["-", "-", "isolated"]
    }

    rows.push([node.name, fixed(node.height, 2), demand] + figures)
  }

  unicode.format_table(rows, [:left, :right, :right, :right, :right])
}

// Each pipe is shown the way that its water runs.
fn pipe_table(solution: Solution) -> Text {
  nodes = solution.network.nodes
  var rows: List<List<Text>> = [
    ["Pipe", "From", "To", "Bore mm", "Flow L/s", "Speed m/s", "Loss m"],
  ]
  for i, pipe in solution.network.pipes {
    flow = solution.flows[i]
    (from, to) = if flow.round_to(3) < 0.0 { (pipe.to, pipe.from) } else { (pipe.from, pipe.to) }
    figures: List<Text> = if pipe.is_open {
      [fixed(flow.abs(), 3), fixed(speed(pipe, flow), 2), fixed(solution.losses[i].abs(), 2)]
    } else {
      ["closed"]
    }

    rows.push([pipe.name, nodes[from].name, nodes[to].name, "{pipe.bore.diameter}"] + figures)
  }

  unicode.format_table(rows, [:left, :left, :left, :right, :right, :right, :right])
}

fn speed(pipe: Pipe, flow: F64) -> F64 {
  square_millimetres = pi / 4.0 * pipe.bore.diameter * pipe.bore.diameter
  flow.abs() * 1000.0 / square_millimetres
}

pub fn verdict(survey: Survey) -> Text {
  var text = ""
  for status in [Status.weak, :dry, :suction, :doubtful] {
    names = names_with(survey, status)
    if not names.is_empty() { text += "{meaning(status, survey)}: {names.join(", ")}\n" }
  }

  if text.is_empty() {
    return "Every tap has at least {survey.minimum} m of pressure.\n"
  }

  if survey.is_below_zero() { text += below_zero_warning }
  text
}

pub const below_zero_warning = """
  Gravity can't deliver these demands. The figures assume that every tap draws in full, so a
  pressure below zero is head that's missing, and the taps beyond it may not run either.

  """

// The lines that end a report go together, after one blank line.
pub fn closing(lines: [Text]) -> Text {
  if lines.is_empty() { "" } else { "\n{lines.join("\n")}\n" }
}

fn meaning(status: Status, survey: Survey) -> Text {
  match status {
    :ok => "Ok"
    :doubtful => "Doubtful taps, beyond a dry tap or suction"
    :weak => "Weak taps, under {survey.minimum} m"
    :dry => "Dry taps, with no pressure"
    :suction => "Junctions under suction"
  }
}

fn names_with(survey: Survey, status: Status) -> List<Text> {
  var names = List<Text>()
  for i, node in survey.solution.network.nodes {
    if survey.readings[i] is some(reading) and reading.status == status { names.push(node.name) }
  }

  names
}

// Lists each circuit with its pipes' losses, so that the balance can be checked by hand.
pub fn circuits(solved: Solution) -> Text {
  network = solved.network
  var text = ""
  for circuit in solved.forest.circuits(network) {
    start = network.nodes[circuit.start]
    end = network.nodes[circuit.end]
    text += if circuit.start == circuit.end {
      "Loop from {start.name}, where the losses add up to 0 m:\n"
    } else {
      fall = fixed(start.height - end.height, 3)
      "Path from {start.name} to {end.name}, where the losses add up to {fall} m:\n"
    }

    rows: List<List<Text>> = circuit.legs.map(leg => {
      ["", network.pipes[leg.pipe].name, fixed(leg.direction * solved.losses[leg.pipe], 3)]
    })

    text += unicode.format_table(rows, [:left, :left, :right])
  }

  if text.is_empty() { "There are no loops, and no paths between tanks.\n" } else { text }
}

// Trouble is in capitals, so that it stands out in a long table.
pub fn label(status: Status) -> Text {
  if status is :ok { "ok" } else { status.name.upper_ascii() }
}

// Rounding first keeps a tiny negative number from printing as -0.00.
pub fn fixed(number: F64, places: Int) -> Text { (number.round_to(places) + 0.0).to_fixed(places) }

// A sentence for each scenario that isn't solved.
pub fn explain_each(reasons: [(Text, Unsolved)]) -> Text {
  reasons.map(((name, reason)) => "{name} is not solved: {explain(reason)}").join(". ")
}

pub fn explain(reason: Unsolved) -> Text {
  hint = "check the formula and the units"
  match reason {
    :cut_off(taps) => "these taps are cut off from every tank: {taps.join(", ")}"
    :unbalanced_junction(name) => "the flows at {name} don't add up; {hint}"
    :unsettled_pipe(name) => "the head along pipe {name} won't settle; {hint}"
    :extreme_pipe(name) => "the friction in pipe {name} is beyond what can be computed; {hint}"
    :extreme_head(name) => "the head at {name} is beyond what can be checked; {hint}"
    :extreme_pressure(name) => "the pressure at {name} is beyond what can be checked; {hint}"
    :bad_power(:not_finite(base, exponent)) => "pow({base}, {exponent}) isn't finite; {hint}"
    :bad_power(:implausible(base, exponent, power)) =>
      "the C library says that pow({base}, {exponent}) is {power}, which isn't plausible"
    :bad_power(:miscounted(asked, answered)) =>
      "the C library was asked for {asked} powers, and returned {answered}"
  }
}
