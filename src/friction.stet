// The head that each pipe of a network loses to friction. Flows are in litres a second, heads are
// in metres, and every list has an item for each pipe.
import ./network { Network }
import ./powers

// A pipe loses its resistance times its flow, in cubic metres a second, raised to the exponent.
pub type Friction { pub readonly resistances: List<F64>, exponent: F64 }

// A pipe's resistance is too large or too small for a float.
pub data ExtremePipe { name: Text }

const litres_per_cubic_metre = 1000.0
const millimetres_per_metre = 1000.0

pub fn Friction.of(network: Network) -> Friction {
  formula = network.formula
  diameters = network.pipes.map(pipe => pipe.bore.diameter / millimetres_per_metre)
  diameter_powers = powers.raise(diameters, formula.diameter_exponent)
  roughnesses = network.pipes.map(pipe => F64(pipe.bore.roughness))
  roughness_powers = powers.raise(roughnesses, formula.roughness_exponent)

  var resistances = List<F64>()
  for i, pipe in network.pipes {
    resistance = formula.factor * pipe.length / (diameter_powers[i] * roughness_powers[i])
    if not (resistance.is_finite() and resistance > 0.0) { fail ExtremePipe { name: pipe.name } }
    resistances.push(resistance)
  }

  Friction { resistances, exponent: formula.flow_exponent }
}

// Each loss has the sign of its flow.
pub fn Friction.losses(self, flows: [F64]) -> List<F64> {
  raised = powers.raise(flows.map(flow => flow.abs() / litres_per_cubic_metre), @exponent)
  List.filled_by(flows.size, i => (@resistances[i] * raised[i]).copysign(flows[i]))
}

// How fast each loss grows with its flow. Still water has a slope of zero, which would ask for an
// endless correction, so a pipe that loses less than `least_loss` is taken to lose that much.
pub fn Friction.slopes(self, flows: [F64], losses: [F64], least_loss: F64) -> List<F64> {
  least_flows = powers.raise(@resistances.map(r => least_loss / r), 1.0 / @exponent)
  List.filled_by(flows.size, i => {
    if losses[i].abs() > least_loss { return @exponent * losses[i] / flows[i] }
    @exponent * least_loss / (least_flows[i] * litres_per_cubic_metre)
  })
}
