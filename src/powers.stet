// Raises numbers to a power in C, and trusts no result until it has been checked.
import ./glibc { Glibc }

pub type PowerError =
  | miscounted(asked: Size, answered: Size)
  | not_finite(base: F64, exponent: F64)
  | implausible(base: F64, exponent: F64, power: F64)

// How far the logarithm of a power may be from what it should be, which is the power's relative
// error. Rounding accounts for less than 1e-12.
const log_tolerance = 1e-10

// Whether the C library is at fault. It isn't if the true power is too large for a float.
pub fn PowerError.is_wrong_answer(self) -> Bool {
  match self {
    :miscounted(_, _) | :implausible(_, _, _) => true
    :not_finite(base, exponent) => exponent * base.ln() < F64.max_value().ln() - log_tolerance
  }
}

// What the claims mean by a power: it's finite, and its logarithm is right to ten decimals. One
// that's too small for a float to hold in full may be out by as much as the smallest full one may.
// This is written apart from `is_plausible`, so that a slip there breaks a proof.
pub spec fn is_power(base: F64, exponent: F64, power: F64) -> Bool {
  if not (power.is_finite() and power >= 0.0) { return false }
  if base == 0.0 { return exponent > 0.0 and power == 0.0 }
  if power >= F64.smallest_normal() {
    (power.ln() - exponent * base.ln()).abs() <= 1e-10
  } else {
    (power - (exponent * base.ln()).exp()).abs() <= 1e-10 * F64.smallest_normal()
  }
}

// Whether `power` can be `base` raised to `exponent`. This goes by Stet's own functions, so it
// doesn't depend on the C library.
fn is_plausible(base: F64, exponent: F64, power: F64) -> Bool {
  if base == 0.0 { return exponent > 0.0 and power == 0.0 }
  expected_log = exponent * base.ln()

  // A power this small has lost digits or become zero, so its logarithm can be far out.
  if power < F64.smallest_normal() {
    return power >= 0.0 and power.is_near(expected_log.exp(), log_tolerance * F64.smallest_normal())
  }

  power.ln().is_near(expected_log, log_tolerance)
}

// Returns each base raised to the exponent. A base is positive, or zero if the exponent is
// positive.
pub fn raise(bases: [F64], exponent: F64) -> List<F64> {
  claim if succeeds { result.size == bases.size }
  claim if succeeds {
    every i, power in result { is_power(bases[i], exponent, power) }
  }

  powers = Glibc.pow(bases, exponent)
  if powers.size != bases.size { fail PowerError.miscounted(bases.size, powers.size) }
  for i, power in powers {
    if not power.is_finite() { fail PowerError.not_finite(bases[i], exponent) }
    if not is_plausible(bases[i], exponent, power) {
      fail PowerError.implausible(bases[i], exponent, power)
    }
  }

  powers
}
