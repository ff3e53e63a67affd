// Raises numbers to a power in C, and trusts no result until it has been checked.
import ./glibc { Glibc }

pub type PowerError =
  | miscounted(asked: Size, answered: Size)
  | not_finite(base: F64, exponent: F64)
  | implausible(base: F64, exponent: F64, power: F64)

// How far the logarithm of a power may be from what it should be, which is the power's relative
// error. Rounding accounts for less than 1e-12.
const log_tolerance = 1e-10

// Whether `power` can be `base` raised to `exponent`. This goes by Stet's own logarithm, so it
// doesn't depend on the C library.
fn is_plausible(base: F64, exponent: F64, power: F64) -> Bool {
  if base == 0.0 { return exponent > 0.0 and power == 0.0 }
  expected_log = exponent * base.ln()

  // A power this small has lost digits or become zero, so it only has to be expected to be small.
  if power < F64.smallest_normal() {
    return power >= 0.0 and expected_log <= F64.smallest_normal().ln() + log_tolerance
  }

  power.ln().is_near(expected_log, log_tolerance)
}

// Returns each base raised to the exponent. A base is positive, or zero if the exponent is
// positive.
pub fn raise(bases: [F64], exponent: F64) -> List<F64> {
  claim if succeeds { result.size == bases.size }
  claim if succeeds {
    every i, power in result {
      power.is_finite() and power >= 0.0 and is_plausible(bases[i], exponent, power)
    }
  }

  powers = Glibc.pow(bases, exponent)
  if powers.size != bases.size { fail PowerError.miscounted(bases.size, powers.size) }
  for i, power in powers {
    if not power.is_finite() { fail PowerError.not_finite(bases[i], exponent) }
    if not is_plausible(bases[i], exponent, power) {
      fail PowerError.implausible(bases[i], exponent, power)
    }
  }

  powers
}
