// The command line. This is the only module that reads or prints anything.
import cli
import io
import system
import ./advice
import ./comparison { Comparison }
import ./glibc { Glibc }
import ./powers
import ./ranking { ExtremeCost, Money }
import ./report
import ./solution { Unsolved }
import ./survey { Survey }
import ./village { Village, is_survey_of }

// Finds the flows and pressures in a village's gravity-fed water network.
type Command =
  | solve(village: cli.File, Choice)    // show the flows, the pressures and the weak taps
  | loops(village: cli.File, Choice)    // show the losses around each loop and between tanks
  | compare(village: cli.File)          // show every scenario's pressures side by side
  | suggest(village: cli.File, Search)  // rank the pipe replacements that help

data Choice {
  scenario: Text = village.base,  // the scenario to use
}

data Search {
  scenario: Text = village.base,  // the scenario to improve
  budget: Budget?,                // the most that a replacement may cost
  top: Top = 10,                  // how many replacements to list
}

type Budget = Money where it >= 0
type Top = Int where it >= 1

Command is cli.Cli
Choice is cli.Cli { scenario as "-s --scenario NAME" }
Search is cli.Cli { scenario as "-s --scenario NAME", budget as "--budget COST" }

data Failure { exit_code: u8, message: Text }

const not_solved: u8 = 1
const bad_input: u8 = 2
const output_lost: u8 = 3

// Nothing gets a power from C except through the function that checks it.
claim never uses Glibc except [powers.raise]

fn main() -> u8 {
  command = cli.read<Command>("balancer") catch e { return cli.report(e) }
  run(command) catch failure {
    return io.report(failure.exit_code, "balancer: {system.unquoted_line(failure.message)}")
  }

  0
}

fn run(command: Command) {
  match command {
    :solve(file, choice) => print(report.solved(survey_of(read_village(file), choice.scenario)))
    :loops(file, choice) => {
      print(report.circuits(survey_of(read_village(file), choice.scenario).solution))
    }
    :compare(file) => compare(read_village(file))
    :suggest(file, search) => suggest(read_village(file), search)
  }
}

// The scenarios that are solved are shown even if others aren't.
fn compare(village: Village) {
  comparison = Comparison.of(village)
  print(comparison.report())
  failures = comparison.failures()
  if not failures.is_empty() {
    fail Failure { exit_code: not_solved, message: failures.join(". ") }
  }
}

fn suggest(village: Village, search: Search) {
  // What `rank` guarantees is about the scenario, the price list and the budget that were asked
  // for.
  claim before ranking.rank(surveyed, products, budget, top) {
    is_survey_of(surveyed, village, search.scenario)
      and identical(products, village.products)
      and budget == search.budget
      and top == search.top
  }

  claim before advice.advise(surveyed, advised) {
    last ranking.rank(ranked_from, _, _, _) returned ranked
      and identical(ranked_from, surveyed)
      and identical(ranked, advised)
  }

  if village.products.is_empty() {
    fail Failure { exit_code: bad_input, message: "the file has no product lines to choose from" }
  }

  before = survey_of(village, search.scenario)
  if before.shortfall() == 0 {
    print("{report.verdict(before)}Nothing needs replacing.\n")
    return
  }

  ranked = ranking.rank(before, village.products, search.budget, search.top) catch e {
    fail match e {
      Unsolved(reason) => not_solved_for(reason)
      ExtremeCost(cost) => Failure {
        exit_code: bad_input,
        message: "the cost of {cost.product} for pipe {cost.pipe} is too large to count",
      }
    }
  }

  print(advice.advise(before, ranked))
}

fn read_village(file: cli.File) -> Village {
  text = io.read_text(file.path()) catch e {
    fail Failure { exit_code: bad_input, message: "{e.unquoted()}" }
  }

  Village.read(text) catch mistake {
    place = if mistake.line_number is some(number) {
      "{file.text()}:{number}"
    } else {
      "{file.text()}"
    }

    fail Failure { exit_code: bad_input, message: "{place}: {mistake.message}" }
  }
}

fn survey_of(village: Village, scenario: Str) -> Survey {
  claim if succeeds { is_survey_of(result, village, scenario) }

  network = village.scenarios.get(scenario) else {
    known = village.scenarios.keys().join(", ")
    fail Failure { exit_code: bad_input, message: "no scenario is named {scenario}, only: {known}" }
  }

  Survey.of(network, village.minimum) catch reason { fail not_solved_for(reason) }
}

fn not_solved_for(reason: Unsolved) -> Failure {
  Failure { exit_code: not_solved, message: "not solved: {report.explain(reason)}" }
}

fn print(text: Str) {
  io.write_stdout(text) catch e {
    fail Failure { exit_code: output_lost, message: "the output is incomplete: {e.text()}" }
  }
}
