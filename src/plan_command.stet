// The `plan` command: chooses replacements for some scenarios together, and warns of harm in the
// others.
import cli
import ./bill { Bill }
import ./contingency { Percent }
import ./harms
import ./plan { Choices }
import ./ranking { Budget }
import ./scope { Scope }
import ./search
import ./shopping
import ./solving { Scenario }
import ./village { Village }

pub data PlanOptions {
  scenarios: List<Text>,  // a scenario to cover, if not all of them
  budget: Budget?,        // the most that the plan may cost, with any contingency
  contingency: Percent?,  // add this percentage of the pipes' cost
}

PlanOptions is cli.Cli {
  scenarios as "-s --scenario NAME",
  budget as "--budget COST",
  contingency as "--contingency PERCENT"
}

// Returns the report.
pub fn run(village: Village, options: PlanOptions) -> Text {
  claim before shopping.describe_all_ok(described) {
    solving.are_named(described, village, options.scenarios)
  }

  // What `find` guarantees is about the scenarios, the price list and the budget that were asked
  // for, and it's that plan which is shown.
  claim before shopping.describe(described, shown, percent, _) {
    last search.find(covered, budget, _) returned found
      and solving.are_named(covered.scenarios, village, options.scenarios)
      and identical(covered.products, village.products)
      and budget
        == options.budget.map(all => contingency.left_for_pipes(all, options.contingency else 0))
      and identical(covered, described)
      and identical(found, shown)
      and percent == options.contingency
  }

  // It's found against the plan for all of the scenarios.
  claim before shopping.describe(described, _, _, _) {
    last search.find(_, _, rival) returned _
      and last rival_for(whole, covered) returned known
      and identical(whole, village)
      and identical(covered, described)
      and known == rival
  }

  // The report is handed that plan's warnings, from all of the other solved scenarios, unless
  // there's nothing to buy.
  claim before shopping.describe(described, shown, _, given) {
    shown.choices.is_empty()
      or (last harms.warnings(_, offered, choices, judged) returned lines
        and identical(offered, described.products)
        and choices == shown.choices
        and lines == given
        and last solving.solve_others(whole, skipped) returned others
        and identical(whole, village)
        and skipped == described.scenarios.map(scenario => scenario.name)
        and identical(others, judged))
  }

  // The total, with its contingency, is never over the budget.
  claim if options.budget is some(budget) {
    every Bill.of(_, _, _) returned billed { billed.total <= budget }
  }

  village.refuse_empty_price_list()
  scenarios = solving.solve_named(village, options.scenarios)

  // This comes before the scope, which would refuse a cost that's too large to count.
  if scenarios.all(scenario => scenario.before.not_ok() == 0) {
    return shopping.describe_all_ok(scenarios)
  }

  covered = Scope.of(scenarios, village.products)
  rival = rival_for(village, covered)

  // Dearer pipes always make a dearer total, so the search only needs to know what they may cost.
  for_pipes =
    options.budget.map(budget => contingency.left_for_pipes(budget, options.contingency else 0))
  found = search.find(covered, for_pipes, rival)
  names = scenarios.map(scenario => scenario.name)
  others = if found.choices.is_empty() {
    List<Scenario>()
  } else {
    solving.solve_others(village, except: names)
  }

  warnings = harms.warnings("This plan", covered.products, found.choices, others)
  shopping.describe(covered, found, options.contingency, warnings)
}

// The plan for all of the scenarios that are solved. It's left empty if they're all covered, since
// the search will then find it anyway.
fn rival_for(village: Village, covered: Scope) -> Choices {
  claim if succeeds {
    covered.scenarios.size == village.scenarios.size
      or (last solving.solve_others(whole, skipped) returned all
        and identical(whole, village)
        and skipped.is_empty()
        and (all.size == covered.scenarios.size
          or (last search.rival_from(planned, chosen_for) returned rival
            and identical(planned, all)
            and identical(chosen_for, covered)
            and rival == result)))
  }

  if covered.scenarios.size == village.scenarios.size { return Map() }
  all = solving.solve_others(village, except: [])
  if all.size == covered.scenarios.size { return Map() }
  search.rival_from(all, covered)
}
