// The `plan` command: chooses replacements for some scenarios together, and warns of harm in the
// others.
import cli
import ./bill { Bill }
import ./contingency { Percent }
import ./money { Budget, Money }
import ./plan { Choices, Plan }
import ./scope { Scope }
import ./search
import ./shopping
import ./solving { Scenario, are_named }
import ./village { Village }
import ./warnings

pub data PlanOptions {
  scenarios: List<Text>,  // a scenario to cover, if not all of them
  budget: Budget?,        // the most that the plan may cost, with any contingency
  contingency: Percent?,  // add this percentage of the pipes' cost
}

PlanOptions is cli.Cli {
  scenarios as "-s --scenario NAME",
  budget as "--budget COST",
  contingency as "--contingency PERCENT"
}

// Returns the report.
pub fn run(village: Village, options: PlanOptions) -> Text {
  claim before shopping.describe_all_ok(described) {
    are_named(described, village, options.scenarios)
  }

  // The report is handed the plan for just what was asked, and that plan's warnings.
  claim before shopping.describe(scope, shown, percent, lines) {
    are_named(scope.scenarios, village, options.scenarios)
      and identical(scope.products, village.products)
      and percent == options.contingency
      and was_found(shown, village, scope, options)
      and are_warnings_for(lines, shown, village, scope)
  }

  // The total, with its contingency, is never over the budget.
  claim if options.budget is some(budget) {
    every Bill.of(_, _, _) returned billed { billed.total <= budget }
  }

  village.refuse_empty_price_list()
  covered = solving.solve_named(village, options.scenarios)

  // This comes before the scope, which would refuse a cost that's too large to count.
  if covered.all(scenario => scenario.before.not_ok() == 0) {
    return shopping.describe_all_ok(covered)
  }

  scope = Scope.of(covered, village.products)
  others = solving.solve_others(village, except: covered.map(scenario => scenario.name))
  shown = search.find(scope, options.budget_for_pipes(), plan_for_all(village, scope, others))
  shopping.describe(scope, shown, options.contingency, warnings_for(shown, scope, others))
}

// Dearer pipes always make a dearer total, so the search only needs to know what they may cost.
fn PlanOptions.budget_for_pipes(self) -> Money? {
  @budget.map(budget => contingency.left_for_pipes(budget, @contingency else 0))
}

// The plan for all of the solved scenarios. With no others, that's the search's own job.
fn plan_for_all(village: Village, scope: Scope, others: [Scenario]) -> Choices? {
  claim if succeeds and not others.is_empty() {
    last search.find_for_all(all, chosen_for) returned found
      and is_permutation(all, scope.scenarios + others)
      and identical(chosen_for, scope)
      and found == result
  }

  if others.is_empty() { return none }

  // Their order settles ties, so it has to be the one that plain `plan` would use.
  search.find_for_all(solving.in_file_order(village, scope.scenarios + others), scope)
}

// The empty plan changes nothing, so there's no need to solve the others with it.
fn warnings_for(shown: Plan, scope: Scope, others: [Scenario]) -> List<Text> {
  if shown.choices.is_empty() { return [] }
  warnings.for_choices("This plan", scope.products, shown.choices, others)
}

// Whether the search gave this plan, for the budget that was asked for, and was handed the plan for
// all of the scenarios.
spec fn was_found(shown: Plan, village: Village, scope: Scope, options: PlanOptions) -> Bool {
  last search.find(searched, budget, for_all) returned found
    and identical(searched, scope)
    and budget
      == options.budget.map(all => contingency.left_for_pipes(all, options.contingency else 0))
    and identical(found, shown)
    and last plan_for_all(whole, chosen_for, others) returned known
    and identical(whole, village)
    and identical(chosen_for, scope)
    and are_uncovered(others, village, scope)
    and known == for_all
}

// Whether these are that plan's warnings, from all of the solved scenarios that it doesn't cover.
spec fn are_warnings_for(lines: [Text], shown: Plan, village: Village, scope: Scope) -> Bool {
  shown.choices.is_empty()
    or (last warnings.for_choices(_, offered, choices, others) returned given
      and identical(offered, scope.products)
      and choices == shown.choices
      and are_uncovered(others, village, scope)
      and given == lines)
}

spec fn are_uncovered(others: [Scenario], village: Village, scope: Scope) -> Bool {
  last solving.solve_others(whole, skipped) returned solved
    and identical(whole, village)
    and skipped == scope.scenarios.map(scenario => scenario.name)
    and identical(solved, others)
}
