// The command line. This is the only module that reads or prints anything.
import cli
import io
import system
import ./bill { ExtremeTotal }
import ./comparison { Comparison }
import ./glibc { Glibc }
import ./money { ExtremeCost }
import ./plan_command { PlanOptions }
import ./powers
import ./report
import ./solution { Unsolved }
import ./solving { UnknownScenario, UnsolvedScenarios }
import ./suggest_command { SuggestOptions }
import ./village { EmptyPriceList, Village }

// Finds the flows and pressures in a village's gravity-fed water network.
type Command =
  | solve(village: cli.File, ScenarioOptions)  // show the flows, the pressures and the weak taps
  | loops(village: cli.File, ScenarioOptions)  // show the losses around each loop and between tanks
  | compare(village: cli.File)  // show every scenario's pressures side by side
  | suggest(village: cli.File, SuggestOptions)  // rank the pipe replacements that help
  | plan(village: cli.File, PlanOptions)  // choose replacements that together help every scenario

data ScenarioOptions {
  scenario: Text = village.base,  // the scenario to use
}

Command is cli.Cli
ScenarioOptions is cli.Cli { scenario as "-s --scenario NAME" }

data BadFile { message: Text }
data LostOutput { reason: Text }

const not_solved: u8 = 1
const bad_input: u8 = 2
const output_lost: u8 = 3

// Nothing gets a power from C except through the function that checks it.
claim never uses Glibc except [powers.raise]

fn main() -> u8 {
  command = cli.read<Command>("balancer") catch e { return cli.report(e) }
  run(command) catch e {
    return match e {
      BadFile(bad) => stop(bad_input, bad.message)
      EmptyPriceList(_) => stop(bad_input, "the file has no product lines to choose from")
      UnknownScenario(unknown) =>
        stop(bad_input, "no scenario is named {unknown.name}, only: {unknown.known.join(", ")}")
      ExtremeCost(cost) =>
        stop(bad_input, "the cost of {cost.product} for pipe {cost.pipe} is too large to count")
      ExtremeTotal(_) => stop(bad_input, "the plan's total is too large to count")
      Unsolved(reason) => stop(not_solved, "not solved: {report.explain(reason)}")
      UnsolvedScenarios(unsolved) => stop(not_solved, report.explain_each(unsolved.reasons))
      LostOutput(lost) => stop(output_lost, "the output is incomplete: {lost.reason}")
    }
  }

  0
}

fn stop(exit_code: u8, message: Str) -> u8 {
  io.report(exit_code, "balancer: {system.unquoted_line(message)}")
}

fn run(command: Command) {
  match command {
    :solve(file, options) => {
      survey = solving.solve_one(read_village(file), options.scenario)
      print(report.solved(survey))
    }
    :loops(file, options) => {
      survey = solving.solve_one(read_village(file), options.scenario)
      print(report.circuits(survey.solution))
    }
    :compare(file) => compare(read_village(file))
    :suggest(file, options) => print(suggest_command.run(read_village(file), options))
    :plan(file, options) => print(plan_command.run(read_village(file), options))
  }
}

// The scenarios that are solved are shown even if others aren't.
fn compare(village: Village) {
  comparison = Comparison.of(village)
  print(comparison.report())
  solving.refuse_unsolved(comparison.attempts)
}

fn read_village(file: cli.File) -> Village {
  text = io.read_text(file.path()) catch e { fail BadFile { message: "{e.unquoted()}" } }

  Village.read(text) catch mistake {
    place = if mistake.line_number is some(number) {
      "{file.text()}:{number}"
    } else {
      "{file.text()}"
    }

    fail BadFile { message: "{place}: {mistake.message}" }
  }
}

fn print(text: Str) {
  io.write_stdout(text) catch e { fail LostOutput { reason: "{e.text()}" } }
}
