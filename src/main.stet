// The command line. This is the only module that reads or prints anything.
import cli
import io
import system
import ./advice
import ./bill { Bill, ExtremeTotal }
import ./comparison { Comparison }
import ./contingency { Percent }
import ./glibc { Glibc }
import ./harms
import ./plan { Choices }
import ./powers
import ./ranking { ExtremeCost, Money }
import ./report
import ./scope { Scope }
import ./search
import ./shopping
import ./solution { Unsolved }
import ./solving { Scenario, UnknownScenario, UnsolvedScenarios }
import ./village { Village, is_survey_of }

// Finds the flows and pressures in a village's gravity-fed water network.
type Command =
  | solve(village: cli.File, ScenarioOptions)  // show the flows, the pressures and the weak taps
  | loops(village: cli.File, ScenarioOptions)  // show the losses around each loop and between tanks
  | compare(village: cli.File)  // show every scenario's pressures side by side
  | suggest(village: cli.File, SuggestOptions)  // rank the pipe replacements that help
  | plan(village: cli.File, PlanOptions)  // choose replacements that together help every scenario

data ScenarioOptions {
  scenario: Text = village.base,  // the scenario to use
}

data SuggestOptions {
  scenario: Text = village.base,  // the scenario to improve
  budget: Budget?,                // the most that a replacement may cost
  top: Top = 10,                  // how many replacements to list
}

data PlanOptions {
  scenarios: List<Text>,  // a scenario to cover, if not all of them
  budget: Budget?,        // the most that the plan may cost, with any contingency
  contingency: Percent?,  // add this percentage of the pipes' cost
}

type Budget = Money where it >= 0
type Top = Int where it >= 1

Command is cli.Cli
ScenarioOptions is cli.Cli { scenario as "-s --scenario NAME" }
SuggestOptions is cli.Cli { scenario as "-s --scenario NAME", budget as "--budget COST" }

PlanOptions is cli.Cli {
  scenarios as "-s --scenario NAME",
  budget as "--budget COST",
  contingency as "--contingency PERCENT"
}

data BadFile { message: Text }
data EmptyPriceList {}
data LostOutput { reason: Text }

const not_solved: u8 = 1
const bad_input: u8 = 2
const output_lost: u8 = 3

// Nothing gets a power from C except through the function that checks it.
claim never uses Glibc except [powers.raise]

fn main() -> u8 {
  command = cli.read<Command>("balancer") catch e { return cli.report(e) }
  run(command) catch e {
    return match e {
      BadFile(bad) => stop(bad_input, bad.message)
      EmptyPriceList(_) => stop(bad_input, "the file has no product lines to choose from")
      UnknownScenario(unknown) =>
        stop(bad_input, "no scenario is named {unknown.name}, only: {unknown.known.join(", ")}")
      ExtremeCost(cost) =>
        stop(bad_input, "the cost of {cost.product} for pipe {cost.pipe} is too large to count")
      ExtremeTotal(_) => stop(bad_input, "the plan's total is too large to count")
      Unsolved(reason) => stop(not_solved, "not solved: {report.explain(reason)}")
      UnsolvedScenarios(unsolved) => stop(not_solved, report.explain_each(unsolved.reasons))
      LostOutput(lost) => stop(output_lost, "the output is incomplete: {lost.reason}")
    }
  }

  0
}

fn stop(exit_code: u8, message: Str) -> u8 {
  io.report(exit_code, "balancer: {system.unquoted_line(message)}")
}

fn run(command: Command) {
  match command {
    :solve(file, options) =>
      print(report.solved(solving.solve_one(read_village(file), options.scenario)))
    :loops(file, options) => {
      print(report.circuits(solving.solve_one(read_village(file), options.scenario).solution))
    }
    :compare(file) => compare(read_village(file))
    :suggest(file, options) => suggest(read_village(file), options)
    :plan(file, options) => plan(read_village(file), options)
  }
}

// The scenarios that are solved are shown even if others aren't.
fn compare(village: Village) {
  comparison = Comparison.of(village)
  print(comparison.report())
  solving.refuse_unsolved(comparison.attempts)
}

fn suggest(village: Village, options: SuggestOptions) {
  // What `rank` guarantees is about the scenario, the price list and the budget that were asked
  // for.
  claim before ranking.rank(surveyed, products, budget, top) {
    is_survey_of(surveyed, village, options.scenario)
      and identical(products, village.products)
      and budget == options.budget
      and top == options.top
  }

  claim before advice.advise(surveyed, advised, _) {
    last ranking.rank(ranked_from, _, _, _) returned ranked
      and identical(ranked_from, surveyed)
      and identical(ranked, advised)
  }

  // The report is handed the warnings for what it lists, from all of the other solved scenarios.
  claim before advice.advise(_, advised, given) {
    last harms.warnings_for_each(listed, judged) returned lines
      and identical(listed, advised.best)
      and lines == given
      and last solving.solve_others(whole, skipped) returned others
      and identical(whole, village)
      and skipped == [options.scenario]
      and identical(others, judged)
  }

  refuse_empty_price_list(village)
  before = solving.solve_one(village, options.scenario)
  if before.shortfall() == 0 {
    print("{report.verdict(before)}Nothing needs replacing.\n")
    return
  }

  ranked = ranking.rank(before, village.products, options.budget, options.top)
  others = solving.solve_others(village, except: [options.scenario])
  warnings = harms.warnings_for_each(ranked.best, others)
  print(advice.advise(before, ranked, warnings))
}

fn plan(village: Village, options: PlanOptions) {
  // What `find` guarantees is about the scenarios, the price list and the budget that were asked
  // for, and it's that plan which is shown.
  claim before shopping.describe(described, shown, percent, _) {
    last search.find(covered, budget, _) returned found
      and solving.are_named(covered.scenarios, village, options.scenarios)
      and (identical(covered.products, village.products)
        or every scenario in covered.scenarios { scenario.before.not_ok() == 0 })
      and budget
        == options.budget.map(all => contingency.left_for_pipes(all, options.contingency else 0))
      and identical(covered, described)
      and identical(found, shown)
      and percent == options.contingency
  }

  // It's found against the plan for all of the scenarios, unless there's nothing to cure.
  claim before shopping.describe(described, _, _, _) {
    (every scenario in described.scenarios { scenario.before.not_ok() == 0 })
      or (last search.find(_, _, rival) returned _
        and last rival_for(whole, covered) returned known
        and identical(whole, village)
        and identical(covered, described)
        and known == rival)
  }

  // The report is handed that plan's warnings, from all of the other solved scenarios, unless
  // there's nothing to buy.
  claim before shopping.describe(described, shown, _, given) {
    shown.choices.is_empty()
      or (last harms.warnings(_, offered, choices, judged) returned lines
        and identical(offered, described.products)
        and choices == shown.choices
        and lines == given
        and last solving.solve_others(whole, skipped) returned others
        and identical(whole, village)
        and skipped == described.scenarios.map(scenario => scenario.name)
        and identical(others, judged))
  }

  // The total, with its contingency, is never over the budget.
  claim if options.budget is some(budget) {
    every Bill.of(_, _, _) returned billed { billed.total <= budget }
  }

  refuse_empty_price_list(village)
  scenarios = solving.solve_named(village, options.scenarios)

  // If every place is ok there's nothing to buy, so as in `suggest`, no cost is counted.
  is_all_ok = scenarios.all(scenario => scenario.before.not_ok() == 0)
  products = if is_all_ok { village.products[..0] } else { village.products[..] }
  covered = Scope.of(scenarios, products)

  rival: Choices = if is_all_ok { Map() } else { rival_for(village, covered) }

  // Dearer pipes always make a dearer total, so the search only needs to know what they may cost.
  for_pipes =
    options.budget.map(budget => contingency.left_for_pipes(budget, options.contingency else 0))
  found = search.find(covered, for_pipes, rival)
  names = scenarios.map(scenario => scenario.name)
  others = if found.choices.is_empty() {
    List<Scenario>()
  } else {
    solving.solve_others(village, except: names)
  }

  warnings = harms.warnings("This plan", products, found.choices, others)
  print(shopping.describe(covered, found, options.contingency, warnings))
}

// The plan for all of the scenarios that are solved. It's left empty if they're all covered, since
// the search will then find it anyway.
fn rival_for(village: Village, covered: Scope) -> Choices {
  claim if succeeds {
    covered.scenarios.size == village.scenarios.size
      or (last solving.solve_others(whole, skipped) returned all
        and identical(whole, village)
        and skipped.is_empty()
        and (all.size == covered.scenarios.size
          or (last search.rival_from(planned, chosen_for) returned rival
            and identical(planned, all)
            and identical(chosen_for, covered)
            and rival == result)))
  }

  if covered.scenarios.size == village.scenarios.size { return Map() }
  all = solving.solve_others(village, except: [])
  if all.size == covered.scenarios.size { return Map() }
  search.rival_from(all, covered)
}

fn read_village(file: cli.File) -> Village {
  text = io.read_text(file.path()) catch e { fail BadFile { message: "{e.unquoted()}" } }

  Village.read(text) catch mistake {
    place = if mistake.line_number is some(number) {
      "{file.text()}:{number}"
    } else {
      "{file.text()}"
    }

    fail BadFile { message: "{place}: {mistake.message}" }
  }
}

fn refuse_empty_price_list(village: Village) {
  if village.products.is_empty() { fail EmptyPriceList {} }
}

fn print(text: Str) {
  io.write_stdout(text) catch e { fail LostOutput { reason: "{e.text()}" } }
}
