// Warns of what advice would do to the scenarios that it wasn't chosen for.
import ./harms { are_harmed, harms_nobody, stays_ok }
import ./network { Product }
import ./plan { Choices, is_solved_with }
import ./ranking { Replacement }
import ./solving { Scenario }
import ./survey { Survey }

// The scenario is no longer solved, or these places in it are harmed.
type Harm = unsolved | places(List<Text>)

// Each replacement is judged as a plan of one pipe. The lines go in the list's order.
pub fn for_replacements(listed: [Replacement], others: [Scenario]) -> List<Text> {
  claim if succeeds {
    every replacement in listed {
      any for_choices(_, products, choices, judged) returned lines {
        products is [only]
          and identical(only, replacement.product)
          and (every name: Text {
            choices.get(name) == if name == replacement.pipe_name() { some(0) } else { none }
          })
          and identical(judged, others)
          and every line in lines { result.has(line) }
      }
    }
  }

  var lines = List<Text>()
  for replacement in listed {
    (pipe, product) = (replacement.pipe_name(), replacement.product)
    var choices: Choices = Map()
    choices[pipe] = 0
    lines += for_choices("{pipe} in {product.name}", [product], choices, others)
  }

  lines
}

// A line for each scenario that the choices would harm. The subject is what the line calls them.
pub fn for_choices(
  subject: Str,
  products: [Product],
  choices: Choices,
  others: [Scenario],
) -> List<Text> {
  // Every scenario is tried, and none is harmed without a line.
  claim if succeeds {
    every scenario in others {
      any harm_to(before, offered, tried) returned found {
        identical(before, scenario.before)
          and identical(offered, products)
          and tried == choices
          and if found is some(harm) { result.has(warning(subject, scenario.name, harm)) }
      }
    }
  }

  var lines = List<Text>()
  for scenario in others {
    harm = harm_to(scenario.before, products, choices) else continue
    lines.push(warning(subject, scenario.name, harm))
  }

  lines
}

fn warning(subject: Str, scenario: Str, harm: Harm) -> Text {
  match harm {
    :unsolved => "{subject} would leave {scenario} unsolved"
    :places(names) => "{subject} would harm {scenario}: {names.join(", ")}"
  }
}

fn harm_to(before: Survey, products: [Product], choices: Choices) -> Harm? {
  claim if succeeds {
    match result {
      none => any Survey.of(_, _) returned after {
        is_solved_with(products, choices, before, after)
          and harms_nobody(before, after)
          and stays_ok(before, after)
      }
      some(:places(names)) => any Survey.of(_, _) returned after {
        is_solved_with(products, choices, before, after) and are_harmed(names, before, after)
      }
      some(:unsolved) => Survey.of failed _
    }
  }

  network = plan.relaid(products, choices, before.solution.network)
  after = Survey.if_solved(network, before.minimum) else return :unsolved
  names = harms.harmed_places(before, after)
  if names.is_empty() { none } else { :places(names) }
}
