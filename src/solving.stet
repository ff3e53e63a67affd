// Solves a village's scenarios as they stand, before any advice changes them.
import ./solution { Unsolved }
import ./survey { Survey }
import ./village { Village, is_survey_of }

// A scenario that's solved.
pub data Scenario { name: Text, before: Survey }

// A scenario that may not be.
pub data Attempt { name: Text, outcome: Outcome }

pub type Outcome = solved(Survey) | not_solved(Unsolved)

pub data UnknownScenario { name: Text, known: List<Text> }

// Each scenario that had to be solved and isn't, with the reason.
pub data UnsolvedScenarios { reasons: List<(Text, Unsolved)> }

pub fn solve_one(village: Village, name: Str) -> Survey {
  claim if succeeds { is_survey_of(result, village, name) }

  refuse_unknown(village, name)
  Survey.of(village.scenarios[name], village.minimum)
}

// Solves the scenarios that are named, or all of them if none is. It fails unless each is solved.
pub fn solve_named(village: Village, names: [Text]) -> List<Scenario> {
  claim if succeeds { are_named(result, village, names) }

  for name in names { refuse_unknown(village, name) }
  wanted = village.scenarios.keys().filter(name => names.is_empty() or names.has(name))
  attempts = attempt_each(village, wanted)
  refuse_unsolved(attempts)
  keep_solved(attempts)
}

// Solves the rest of the scenarios, and skips any that isn't solved. It still fails if the C
// library is wrong, since then no answer can be trusted.
pub fn solve_others(village: Village, except: [Text]) -> List<Scenario> {
  claim if succeeds { are_others(result, village, except) }

  attempts = attempt_each(village, village.scenarios.keys().filter(name => not except.has(name)))
  for attempt in attempts {
    if attempt.outcome is :not_solved(reason) and reason.is_wrong_answer() { fail reason }
  }

  keep_solved(attempts)
}

// Each name has to be one of the village's.
pub fn attempt_each(village: Village, names: [Text]) -> List<Attempt> {
  claim result.size == names.size
  claim every i, attempt in result {
    attempt.name == names[i] and match attempt.outcome {
      :solved(survey) => is_survey_of(survey, village, attempt.name)
      :not_solved(_) => has_failed(village, attempt.name)
    }
  }

  var attempts = List<Attempt>()
  for name in names {
    outcome = Outcome.solved(Survey.of(village.scenarios[name], village.minimum)) catch reason {
      Outcome.not_solved(reason)
    }

    attempts.push(Attempt { name, outcome })
  }

  attempts
}

pub fn refuse_unsolved(attempts: [Attempt]) {
  claim if succeeds {
    every attempt in attempts { attempt.outcome is :solved(_) }
  }

  var reasons = List<(Text, Unsolved)>()
  for attempt in attempts {
    if attempt.outcome is :not_solved(reason) { reasons.push((attempt.name, reason)) }
  }

  if not reasons.is_empty() { fail UnsolvedScenarios { reasons } }
}

pub fn in_file_order(village: Village, take scenarios: List<Scenario>) -> List<Scenario> {
  claim is_permutation(result, old scenarios)

  scenarios.sort_by(scenario => {
    village.scenarios.position(scenario.name) else panic("it's one of the village's")
  })

  scenarios
}

fn refuse_unknown(village: Village, name: Str) {
  if not village.scenarios.has(name) {
    fail UnknownScenario { name, known: village.scenarios.keys() }
  }
}

fn keep_solved(take attempts: List<Attempt>) -> List<Scenario> {
  claim every scenario in result {
    any attempt in old attempts {
      attempt.name == scenario.name
        and attempt.outcome is :solved(survey)
        and identical(survey, scenario.before)
    }
  }

  claim result.map(scenario => scenario.name)
    == (old attempts).filter(attempt => attempt.outcome is :solved(_)).map(attempt => attempt.name)

  var scenarios = List<Scenario>()
  for attempt in take attempts {
    Attempt { name, outcome } = take attempt
    if take outcome is :solved(before) { scenarios.push(Scenario { name, before }) }
  }

  scenarios
}

// Whether these are the named scenarios, or all if none is named, once each and in the file's
// order.
pub spec fn are_named(scenarios: [Scenario], village: Village, names: [Text]) -> Bool {
  (every scenario in scenarios { is_survey_of(scenario.before, village, scenario.name) })
    and scenarios.map(scenario => scenario.name)
      == village.scenarios.keys().filter(name => names.is_empty() or names.has(name))
}

// Whether these are the rest of the scenarios. One may only be left out if solving it has failed.
pub spec fn are_others(scenarios: [Scenario], village: Village, except: [Text]) -> Bool {
  (every scenario in scenarios {
    is_survey_of(scenario.before, village, scenario.name) and not except.has(scenario.name)
  })
    and every name, _ in village.scenarios {
      except.has(name)
        or (any scenario in scenarios { scenario.name == name })
        or has_failed(village, name)
    }
}

spec fn has_failed(village: Village, name: Str) -> Bool {
  any Survey.of(tried, minimum) failed _ {
    village.scenarios.get(name) is some(network)
      and identical(tried, network)
      and minimum == village.minimum
  }
}
