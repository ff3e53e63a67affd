// How much shortfall advice removes, and whether that's enough to count.
import ./survey { Metres, Survey }

// The least that rounds to a centimetre, in metres.
const least_unrounded = 0.005

// The fall in the shortfall as it's printed, and in metres before any pressure is rounded.
pub data Gain { printed: Metres = 0, unrounded: F64 = 0.0 }

pub fn Gain.between(before: Survey, after: Survey) -> Gain {
  Gain {
    printed: before.shortfall() - after.shortfall(),
    unrounded: before.unrounded_shortfall() - after.unrounded_shortfall(),
  }
}

pub fn Gain.plus(self, other: Gain) -> Gain {
  Gain { printed: @printed + other.printed, unrounded: @unrounded + other.unrounded }
}

// Rounding each pressure can make a loss look like a gain of a centimetre or two, so the heads have
// to show it too.
pub fn Gain.is_enough(self) -> Bool { @printed > 0 and @unrounded >= least_unrounded }
