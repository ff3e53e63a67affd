// The `suggest` command: ranks the replacements for one scenario, and warns of harm in the others.
import cli
import ./advice
import ./money { Budget }
import ./ranking
import ./report
import ./solving
import ./village { Village, is_survey_of }
import ./warnings

pub data SuggestOptions {
  scenario: Text = village.base,  // the scenario to improve
  budget: Budget?,                // the most that a replacement may cost
  top: Top = 10,                  // how many replacements to list
}

pub type Top = Int where it >= 1

SuggestOptions is cli.Cli { scenario as "-s --scenario NAME", budget as "--budget COST" }

// Returns the report.
pub fn run(village: Village, options: SuggestOptions) -> Text {
  // What `rank` guarantees is about the scenario, the price list and the budget that were asked
  // for.
  claim before ranking.rank(surveyed, products, budget, top) {
    is_survey_of(surveyed, village, options.scenario)
      and identical(products, village.products)
      and budget == options.budget
      and top == options.top
  }

  claim before advice.advise(surveyed, advised, _) {
    last ranking.rank(ranked_from, _, _, _) returned ranked
      and identical(ranked_from, surveyed)
      and identical(ranked, advised)
  }

  // The report is handed the warnings for what it lists, from all of the other solved scenarios.
  claim before advice.advise(_, advised, given) {
    last warnings.for_replacements(listed, judged) returned lines
      and identical(listed, advised.best)
      and lines == given
      and last solving.solve_others(whole, skipped) returned others
      and identical(whole, village)
      and skipped == [options.scenario]
      and identical(others, judged)
  }

  village.refuse_empty_price_list()
  before = solving.solve_one(village, options.scenario)
  if before.shortfall() == 0 { return "{report.verdict(before)}Nothing needs replacing.\n" }

  ranked = ranking.rank(before, village.products, options.budget, options.top)
  others = solving.solve_others(village, except: [options.scenario])
  advice.advise(before, ranked, warnings.for_replacements(ranked.best, others))
}
