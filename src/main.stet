// The command line. This is the only module that reads or prints anything.
import cli
import io
import system
import ./advice
import ./bill { Bill, ExtremeTotal }
import ./comparison { Comparison }
import ./contingency { Percent }
import ./glibc { Glibc }
import ./harms
import ./plan { Choices }
import ./powers
import ./ranking { ExtremeCost, Money }
import ./report
import ./scope { Scenario, Scope }
import ./search
import ./shopping
import ./solution { Unsolved }
import ./survey { Survey }
import ./village { Village, is_survey_of }

// Finds the flows and pressures in a village's gravity-fed water network.
type Command =
  | solve(village: cli.File, ScenarioOptions)  // show the flows, the pressures and the weak taps
  | loops(village: cli.File, ScenarioOptions)  // show the losses around each loop and between tanks
  | compare(village: cli.File)  // show every scenario's pressures side by side
  | suggest(village: cli.File, SuggestOptions)  // rank the pipe replacements that help
  | plan(village: cli.File, PlanOptions)  // choose replacements that together help every scenario

data ScenarioOptions {
  scenario: Text = village.base,  // the scenario to use
}

data SuggestOptions {
  scenario: Text = village.base,  // the scenario to improve
  budget: Budget?,                // the most that a replacement may cost
  top: Top = 10,                  // how many replacements to list
}

data PlanOptions {
  scenarios: List<Text>,  // a scenario to cover, if not all of them
  budget: Budget?,        // the most that the plan may cost, with any contingency
  contingency: Percent?,  // add this percentage of the pipes' cost
}

type Budget = Money where it >= 0
type Top = Int where it >= 1

Command is cli.Cli
ScenarioOptions is cli.Cli { scenario as "-s --scenario NAME" }
SuggestOptions is cli.Cli { scenario as "-s --scenario NAME", budget as "--budget COST" }

PlanOptions is cli.Cli {
  scenarios as "-s --scenario NAME",
  budget as "--budget COST",
  contingency as "--contingency PERCENT"
}

data Failure { exit_code: u8, message: Text }

const not_solved: u8 = 1
const bad_input: u8 = 2
const output_lost: u8 = 3

// Nothing gets a power from C except through the function that checks it.
claim never uses Glibc except [powers.raise]

fn main() -> u8 {
  command = cli.read<Command>("balancer") catch e { return cli.report(e) }
  run(command) catch failure {
    return io.report(failure.exit_code, "balancer: {system.unquoted_line(failure.message)}")
  }

  0
}

fn run(command: Command) {
  match command {
    :solve(file, options) => print(report.solved(survey_of(read_village(file), options.scenario)))
    :loops(file, options) => {
      print(report.circuits(survey_of(read_village(file), options.scenario).solution))
    }
    :compare(file) => compare(read_village(file))
    :suggest(file, options) => suggest(read_village(file), options)
    :plan(file, options) => plan(read_village(file), options)
  }
}

// The scenarios that are solved are shown even if others aren't.
fn compare(village: Village) {
  comparison = Comparison.of(village)
  print(comparison.report())
  refuse_unsolved(comparison.failures())
}

fn suggest(village: Village, options: SuggestOptions) {
  // What `rank` guarantees is about the scenario, the price list and the budget that were asked
  // for.
  claim before ranking.rank(surveyed, products, budget, top) {
    is_survey_of(surveyed, village, options.scenario)
      and identical(products, village.products)
      and budget == options.budget
      and top == options.top
  }

  claim before advice.advise(surveyed, advised, _) {
    last ranking.rank(ranked_from, _, _, _) returned ranked
      and identical(ranked_from, surveyed)
      and identical(ranked, advised)
  }

  // The report is handed the warnings for what it lists, from all of the other solved scenarios.
  claim before advice.advise(_, advised, given) {
    last harms.warnings_for_each(listed, judged) returned lines
      and identical(listed, advised.best)
      and lines == given
      and last solved_scenarios(whole, skipped) returned others
      and identical(whole, village)
      and skipped == [options.scenario]
      and identical(others, judged)
  }

  refuse_empty_price_list(village)
  before = survey_of(village, options.scenario)
  if before.shortfall() == 0 {
    print("{report.verdict(before)}Nothing needs replacing.\n")
    return
  }

  ranked = ranking.rank(before, village.products, options.budget, options.top) catch e {
    fail match e {
      Unsolved(reason) => not_solved_for(reason)
      ExtremeCost(cost) => extreme_cost(cost)
    }
  }

  others = solved_scenarios(village, except: [options.scenario])
  warnings = harms.warnings_for_each(ranked.best, others) catch reason {
    fail not_solved_for(reason)
  }

  print(advice.advise(before, ranked, warnings))
}

fn plan(village: Village, options: PlanOptions) {
  // What `find` guarantees is about the scenarios, the price list and the budget that were asked
  // for, and it's that plan which is shown.
  claim before shopping.describe(described, shown, percent, _) {
    last search.find(covered, budget, _) returned found
      and covers(covered.scenarios, village, options.scenarios)
      and (identical(covered.products, village.products)
        or every scenario in covered.scenarios { scenario.before.not_ok() == 0 })
      and budget
        == options.budget.map(all => contingency.left_for_pipes(all, options.contingency else 0))
      and identical(covered, described)
      and identical(found, shown)
      and percent == options.contingency
  }

  // It's found against the plan for all of the scenarios, unless there's nothing to cure.
  claim before shopping.describe(described, _, _, _) {
    (every scenario in described.scenarios { scenario.before.not_ok() == 0 })
      or (last search.find(_, _, rival) returned _
        and last rival_for(whole, covered) returned known
        and identical(whole, village)
        and identical(covered, described)
        and known == rival)
  }

  // The report is handed that plan's warnings, from all of the other solved scenarios, unless
  // there's nothing to buy.
  claim before shopping.describe(described, shown, _, given) {
    shown.choices.is_empty()
      or (last harms.warnings(_, offered, choices, judged) returned lines
        and identical(offered, described.products)
        and choices == shown.choices
        and lines == given
        and last solved_scenarios(whole, skipped) returned others
        and identical(whole, village)
        and skipped == described.scenarios.map(scenario => scenario.name)
        and identical(others, judged))
  }

  // The total, with its contingency, is never over the budget.
  claim if options.budget is some(budget) {
    every Bill.of(_, _, _) returned billed { billed.total <= budget }
  }

  refuse_empty_price_list(village)
  scenarios = covered_scenarios(village, options.scenarios)

  // If every place is ok there's nothing to buy, so as in `suggest`, no cost is counted.
  is_all_ok = scenarios.all(scenario => scenario.before.not_ok() == 0)
  products = if is_all_ok { village.products[..0] } else { village.products[..] }
  covered = Scope.of(scenarios, products) catch cost { fail extreme_cost(cost) }

  rival: Choices = if is_all_ok { Map() } else { rival_for(village, covered) }

  // Dearer pipes always make a dearer total, so the search only needs to know what they may cost.
  for_pipes =
    options.budget.map(budget => contingency.left_for_pipes(budget, options.contingency else 0))
  found = search.find(covered, for_pipes, rival) catch reason { fail not_solved_for(reason) }
  names = scenarios.map(scenario => scenario.name)
  others = if found.choices.is_empty() {
    List<Scenario>()
  } else {
    solved_scenarios(village, except: names)
  }

  warnings = harms.warnings("This plan", products, found.choices, others) catch reason {
    fail not_solved_for(reason)
  }

  text = shopping.describe(covered, found, options.contingency, warnings) catch ExtremeTotal(_) {
    fail Failure { exit_code: bad_input, message: "the plan's total is too large to count" }
  }

  print(text)
}

// The plan for all of the scenarios that are solved. It's left empty if they're all covered, since
// the search will then find it anyway.
fn rival_for(village: Village, covered: Scope) -> Choices {
  claim if succeeds {
    covered.scenarios.size == village.scenarios.size
      or (last solved_scenarios(whole, skipped) returned all
        and identical(whole, village)
        and skipped.is_empty()
        and (all.size == covered.scenarios.size
          or (last search.rival_from(planned, chosen_for) returned rival
            and identical(planned, all)
            and identical(chosen_for, covered)
            and rival == result)))
  }

  if covered.scenarios.size == village.scenarios.size { return Map() }
  all = solved_scenarios(village, except: [])
  if all.size == covered.scenarios.size { return Map() }
  search.rival_from(all, covered) catch reason { fail not_solved_for(reason) }
}

// Solves the scenarios that are named, or all of them if none is.
fn covered_scenarios(village: Village, names: [Text]) -> List<Scenario> {
  claim if succeeds { covers(result, village, names) }

  for name in names {
    if not village.scenarios.has(name) { fail unknown_scenario(village, name) }
  }

  wanted = village.scenarios.keys().filter(name => names.is_empty() or names.has(name))
  var scenarios = List<Scenario>(), failures = List<Text>()
  for at, name in wanted {
    invariant if failures.is_empty() { scenarios.map(scenario => scenario.name) == wanted[..at] }

    before = Survey.of(village.scenarios[name], village.minimum) catch reason {
      failures.push(report.unsolved_scenario(name, reason))
      continue
    }

    scenarios.push(Scenario { name, before })
  }

  refuse_unsolved(failures)
  scenarios
}

// Whether these are the named scenarios, or all if none is named, once each and in the file's
// order.
spec fn covers(scenarios: [Scenario], village: Village, names: [Text]) -> Bool {
  (every scenario in scenarios { is_survey_of(scenario.before, village, scenario.name) })
    and scenarios.map(scenario => scenario.name)
      == village.scenarios.keys().filter(name => names.is_empty() or names.has(name))
}

// The scenarios that are solved as they stand, in the file's order.
fn solved_scenarios(village: Village, except: [Text]) -> List<Scenario> {
  claim if succeeds {
    every scenario in result {
      is_survey_of(scenario.before, village, scenario.name) and not except.has(scenario.name)
    }
  }

  // No other is left out unless it has been tried, and wasn't solved.
  claim if succeeds {
    every name, network in village.scenarios {
      except.has(name)
        or (any scenario in result { scenario.name == name })
        or any Survey.of(tried, minimum) failed _ {
          identical(tried, network) and minimum == village.minimum
        }
    }
  }

  var scenarios = List<Scenario>()
  for name, network in village.scenarios {
    if except.has(name) { continue }
    found = Survey.if_solved(network, village.minimum) catch reason { fail not_solved_for(reason) }
    if found is some(before) { scenarios.push(Scenario { name, before }) }
  }

  scenarios
}

fn read_village(file: cli.File) -> Village {
  text = io.read_text(file.path()) catch e {
    fail Failure { exit_code: bad_input, message: "{e.unquoted()}" }
  }

  Village.read(text) catch mistake {
    place = if mistake.line_number is some(number) {
      "{file.text()}:{number}"
    } else {
      "{file.text()}"
    }

    fail Failure { exit_code: bad_input, message: "{place}: {mistake.message}" }
  }
}

fn survey_of(village: Village, scenario: Str) -> Survey {
  claim if succeeds { is_survey_of(result, village, scenario) }

  network = village.scenarios.get(scenario) else fail unknown_scenario(village, scenario)
  Survey.of(network, village.minimum) catch reason { fail not_solved_for(reason) }
}

fn refuse_empty_price_list(village: Village) {
  if village.products.is_empty() {
    fail Failure { exit_code: bad_input, message: "the file has no product lines to choose from" }
  }
}

fn refuse_unsolved(failures: [Text]) {
  if not failures.is_empty() {
    fail Failure { exit_code: not_solved, message: failures.join(". ") }
  }
}

fn unknown_scenario(village: Village, name: Str) -> Failure {
  known = village.scenarios.keys().join(", ")
  Failure { exit_code: bad_input, message: "no scenario is named {name}, only: {known}" }
}

fn extreme_cost(cost: ExtremeCost) -> Failure {
  message = "the cost of {cost.product} for pipe {cost.pipe} is too large to count"
  Failure { exit_code: bad_input, message }
}

fn not_solved_for(reason: Unsolved) -> Failure {
  Failure { exit_code: not_solved, message: "not solved: {report.explain(reason)}" }
}

fn print(text: Str) {
  io.write_stdout(text) catch e {
    fail Failure { exit_code: output_lost, message: "the output is incomplete: {e.text()}" }
  }
}
