// Turns the pressures at which the ground fails into limits on the density, with the margin.
import ./cores { CoreTest }
import ./fluid { Density, density_for, max_density, pressure_for }
import ./quick_check { QuickCheck }
import ./safety { is_between, reaches, stays_under }
import ./units { Depth }
import ./wall { Pressures }
import ./window { Cause, Failure, Limit, Window }

// The still fluid that fills the hole above a measured depth. Its height is in centimetres.
pub data Column { depth: Depth, height: F64, margin: Density }

// Both limits are rounded toward the safe side.
pub fn Column.at_least(self, pressure: F64, cause: Cause, angle: F64? = none) -> Limit {
  claim every density in -max_density..=max_density {
    (density + @margin >= result.density) == reaches(density, @height, pressure)
  }

  density = whole(density_for(pressure, @height).ceil()) + @margin
  Limit { density, cause, failure: Failure { pressure, depth: @depth, angle } }
}

pub fn Column.at_most(self, pressure: F64, cause: Cause, angle: F64? = none) -> Limit {
  claim every density in 0..=2 * max_density {
    (density - @margin <= result.density) == stays_under(density, @height, pressure)
  }

  density = whole(density_for(pressure, @height).floor()) - @margin
  Limit { density, cause, failure: Failure { pressure, depth: @depth, angle } }
}

pub fn Column.between(self, pressures: Pressures) -> Window {
  claim every density in 0..=max_density {
    result.has(density) == is_between(pressures, @height, @margin, density)
  }

  Window {
    low: @at_least(pressures.collapse, :collapse, pressures.collapse_angle),
    high: @at_most(pressures.shear, :shear, pressures.shear_angle),
  }.below(@at_most(pressures.fracture, :fracture, pressures.fracture_angle))
}

// Returns true only if this test has no limit that's tighter than the window's.
pub fn Column.is_cleared(self, window: Window, check: QuickCheck, core: CoreTest) -> Bool {
  check.clears(
    core.strength,
    @pressure_at(window.low, -@margin),
    @pressure_at(window.high, @margin),
  )
}

// Returns the pressure of a fluid that's `extra` heavier than the limit.
fn Column.pressure_at(self, limit: Limit, extra: Int) -> F64 {
  if limit.failure is some(failure) and limit.is_unavoidable() { return failure.pressure }
  pressure_for(limit.density + extra, @height)
}

// The pressure is infinite for a wall that always fails, and its density is huge near the surface.
// Every density this far beyond any fluid's has the same effect.
fn whole(density: F64) -> Int {
  require not density.is_nan()

  density.to_int_clamped(-1_000_000_000, 1_000_000_000)
}
