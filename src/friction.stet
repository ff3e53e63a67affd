// The head that each pipe of a network loses to friction. Flows are in litres a second, heads are
// in metres, and every list has an item for each pipe.
import ./network { Formula, Network, Pipe }
import ./powers { is_power }

// A pipe loses its resistance times its flow, in cubic metres a second, raised to the exponent.
pub type Friction { pub readonly resistances: List<F64>, exponent: F64 }
  claim every resistance in @resistances { resistance.is_finite() and resistance > 0.0 }

// A pipe's resistance, or a part of it, is too large or too small for a float.
pub data ExtremePipe { name: Text }

const litres_per_cubic_metre = 1000.0
const millimetres_per_metre = 1000.0

// Whether the formula gives this loss for this flow through the pipe. Head is lost in the direction
// that the water runs.
pub spec fn is_loss(formula: Formula, pipe: Pipe, flow: F64, loss: F64) -> Bool {
  any resistance: F64 {
    is_resistance(formula, pipe, resistance) and any flow_power: F64 {
      is_power(flow.abs() / 1000.0, formula.flow_exponent, flow_power)
        and identical(loss, (resistance * flow_power).copysign(flow))
    }
  }
}

spec fn is_resistance(formula: Formula, pipe: Pipe, resistance: F64) -> Bool {
  any diameter_power: F64 {
    is_power(pipe.bore.diameter / 1000.0, formula.diameter_exponent, diameter_power)
      and any roughness_power: F64 {
        is_power(pipe.bore.roughness, formula.roughness_exponent, roughness_power)
          and diameter_power >= F64.smallest_normal()
          and roughness_power >= F64.smallest_normal()
          and resistance == formula.factor * pipe.length / (diameter_power * roughness_power)
      }
  }
}

// Whether this is the friction of that network's pipes, by its own formula.
pub spec fn Friction.describes(self, network: Network) -> Bool {
  identical(@exponent, F64(network.formula.flow_exponent))
    and @resistances.size == network.pipes.size
    and every i, pipe in network.pipes { is_resistance(network.formula, pipe, @resistances[i]) }
}

pub fn Friction.of(network: Network) -> Friction {
  claim if succeeds { result.describes(network) }

  formula = network.formula
  diameters = network.pipes.map(pipe => pipe.bore.diameter / millimetres_per_metre)
  diameter_powers = powers.raise(diameters, formula.diameter_exponent)
  roughnesses = network.pipes.map(pipe => F64(pipe.bore.roughness))
  roughness_powers = powers.raise(roughnesses, formula.roughness_exponent)

  var resistances = List<F64>()
  for i, pipe in network.pipes {
    resistances.push(resistance_of(formula, pipe, diameter_powers[i], roughness_powers[i]))
  }

  Friction { resistances, exponent: formula.flow_exponent }
}

fn resistance_of(formula: Formula, pipe: Pipe, diameter_power: F64, roughness_power: F64) -> F64 {
  proved require is_power(pipe.bore.diameter / 1000.0, formula.diameter_exponent, diameter_power)
  proved require is_power(pipe.bore.roughness, formula.roughness_exponent, roughness_power)

  claim if succeeds {
    result.is_finite() and result > 0.0 and is_resistance(formula, pipe, result)
  }

  dividend = formula.factor * pipe.length
  divisor = diameter_power * roughness_power
  resistance = dividend / divisor
  parts = [diameter_power, roughness_power, dividend, divisor, resistance]
  if not parts.all(is_precise) { fail ExtremePipe { name: pipe.name } }
  resistance
}

// A smaller float has lost digits, which a later product or quotient would make visible.
fn is_precise(number: F64) -> Bool { number.is_finite() and number >= F64.smallest_normal() }

pub fn Friction.set_resistance(edit self, pipe: Size, resistance: F64) {
  require resistance.is_finite(), resistance > 0.0

  @resistances[pipe] = resistance
}

// Each loss has the sign of its flow.
pub fn Friction.losses(self, flows: [F64]) -> List<F64> {
  claim if succeeds { result.size == flows.size }
  claim if succeeds {
    every i, flow in flows {
      if flow > 0.0 { result[i] >= 0.0 } else if flow < 0.0 { result[i] <= 0.0 }
    }
  }

  claim if succeeds {
    every network: Network {
      if @describes(network) and flows.size == network.pipes.size {
        every i, pipe in network.pipes { is_loss(network.formula, pipe, flows[i], result[i]) }
      }
    }
  }

  raised = powers.raise(flows.map(flow => flow.abs() / litres_per_cubic_metre), @exponent)
  List.filled_by(flows.size, i => (@resistances[i] * raised[i]).copysign(flows[i]))
}

// How fast each loss grows with its flow. Still water has a slope of zero, which would ask for an
// endless correction, so a pipe that loses less than `least_loss` is taken to lose that much.
pub fn Friction.slopes(self, flows: [F64], losses: [F64], least_loss: F64) -> List<F64> {
  least_flows = powers.raise(@resistances.map(r => least_loss / r), 1.0 / @exponent)
  List.filled_by(flows.size, i => {
    if losses[i].abs() > least_loss { return @exponent * losses[i] / flows[i] }
    @exponent * least_loss / (least_flows[i] * litres_per_cubic_metre)
  })
}
