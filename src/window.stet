// A range of fluid densities, and what limits it at each end. Densities are whole kg/m3.
import ./fluid { max_density }
import ./units { Depth }

pub table Cause | label: Str {
  empty_hole    | "empty hole"
  water         | "water inflow"
  collapse      | "collapse"
  fracture      | "fracture"
  shear         | "shear by the fluid"
  joints        | "joints opening"
  heaviest      | "heaviest fluid"
}

// A fluid pressure in MPa, and the measured depth at which it applies. If it's the wall that
// fails, `angle` says where round the hole.
pub data Failure { pressure: F64, depth: Depth, angle: F64? = none }

// `failure` is none if the limit is the fluid's own, and doesn't come from the ground.
pub data Limit { density: Int, cause: Cause, failure: Failure? = none }

// Both ends are included. It's empty if the low limit is above the high one.
pub data Window { low: Limit, high: Limit }

pub fn Window.of_fluids(heaviest: Int) -> Window {
  Window {
    low: Limit { density: 0, cause: :empty_hole },
    high: Limit { density: heaviest, cause: :heaviest },
  }
}

// This is wider than any range of fluids, so neither of its limits outlasts an overlap with one.
pub const unlimited = Window {
  low: Limit { density: -1, cause: :empty_hole },
  high: Limit { density: max_density + 1, cause: :heaviest },
}

pub fn Window.has(self, density: Int) -> Bool { @low.density <= density <= @high.density }

pub fn Window.is_empty(self) -> Bool { @low.density > @high.density }

// Where two limits tie, this keeps the other window's.
pub fn Window.overlap(self, other: Window) -> Window {
  claim every density: Int {
    result.has(density) == (@has(density) and other.has(density))
  }

  @above(other.low).below(other.high)
}

pub fn Window.above(self, limit: Limit) -> Window {
  if limit.density >= @low.density { Window { ..self, low: limit } } else { self }
}

pub fn Window.below(self, limit: Limit) -> Window {
  if limit.density <= @high.density { Window { ..self, high: limit } } else { self }
}

// Returns true if some density is in both.
pub fn Window.meets(self, other: Window) -> Bool { not @overlap(other).is_empty() }

// Two parts of the hole can be reported as one if some density suits both, or none suits either.
pub fn Window.can_join(self, other: Window) -> Bool {
  claim result
    == if @is_empty() {
      other.is_empty()
    } else {
      @low.density <= other.high.density
        and other.low.density <= @high.density
        and not other.is_empty()
    }

  (@is_empty() and other.is_empty()) or @meets(other)
}

// Returns true if the wall fails in this way whatever the fluid's pressure.
pub fn Limit.is_unavoidable(self) -> Bool {
  @failure is some(failure) and not failure.pressure.is_finite()
}
