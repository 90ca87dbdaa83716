// Turns the pressures at which the ground fails into limits on the density, with the margin.
import ./fluid { Density, density_for, max_density, pressure_for }
import ./quick_check { QuickCheck }
import ./safety { is_between, quick_check_clears, reaches, stays_under }
import ./units { Depth }
import ./wall { Pressures, Strength }
import ./window { Cause, Failure, Limit, Window }

// The still fluid that fills the hole above a measured depth. Its height is in centimetres.
pub data Column { depth: Depth, height: F64, margin: Density }

// Both limits are rounded toward the safe side.
pub fn Column.at_least(self, pressure: F64, cause: Cause, angle: F64? = none) -> Limit {
  claim every density in -max_density..=max_density {
    (density + @margin >= result.density) == reaches(density, @height, pressure)
  }

  density = whole(density_for(pressure, @height).ceil()) + @margin
  Limit { density, cause, failure: Failure { pressure, depth: @depth, angle } }
}

pub fn Column.at_most(self, pressure: F64, cause: Cause, angle: F64? = none) -> Limit {
  claim every density in 0..=2 * max_density {
    (density - @margin <= result.density) == stays_under(density, @height, pressure)
  }

  density = whole(density_for(pressure, @height).floor()) - @margin
  Limit { density, cause, failure: Failure { pressure, depth: @depth, angle } }
}

pub fn Column.between(self, pressures: Pressures) -> Window {
  claim every density in 0..=max_density {
    result.has(density) == is_between(pressures, @height, @margin, density)
  }

  Window {
    low: @at_least(pressures.collapse, :collapse, pressures.collapse_angle),
    high: @at_most(pressures.shear, :shear, pressures.shear_angle),
  }.below(@at_most(pressures.fracture, :fracture, pressures.fracture_angle))
}

// Returns true only if rock of this strength has no limit that's tighter than the window's.
pub fn Column.is_cleared(self, window: Window, check: QuickCheck, strength: Strength) -> Bool {
  claim every density: Int {
    if result and window.has(density) {
      quick_check_clears(check, strength, @height, @margin, density)
    }
  }

  check.clears(
    strength,
    @pressure_at(window, window.low, -@margin),
    @pressure_at(window, window.high, @margin),
  )
}

// Returns the pressure of a fluid that's `extra` heavier than one of the window's limits. A failure
// that no fluid avoids has an infinite pressure, and always leaves its window empty.
fn Column.pressure_at(self, window: Window, limit: Limit, extra: Int) -> F64 {
  if window.is_empty() and limit.is_unavoidable() and limit.failure is some(failure) {
    return failure.pressure
  }

  pressure_for(limit.density + extra, @height)
}

// The pressure is infinite for a wall that always fails, and its density is huge near the surface.
// Every density this far beyond any fluid's has the same effect.
fn whole(density: F64) -> Int {
  require not density.is_nan()

  density.to_int_clamped(-1_000_000_000, 1_000_000_000)
}
